// Finds the rows that may be for one customer, which the two files may know by unrelated names.
// A pair links the names and refs of its rows, but a link is never followed on to a second pair.
import bitset { BitSet }
import ./decisions { Decisions }
import ./evidence { Identity }
import ./items { Item, has_whole_groups }

// Whether one of `others` has this row's name or its ref.
pub fn is_named(row: Identity, others: [Identity], decided: Decisions) -> Bool {
  others.any(other => other.may_share_customer(row, decided))
}

pub fn is_any_named(rows: [Identity], others: [Identity], decided: Decisions) -> Bool {
  rows.any(row => is_named(row, others, decided))
}

// The rows of each pair, whether it was paired automatically, was decided or grew.
pub type Links { pairs: List<List<Identity>> }

pub fn Links.new(items: [Item]) -> Links {
  claim every pair in result.pairs {
    any item in items {
      item.source is :both(_, _) | :grouped(_) and pair == item.source.identities()
    }
  }

  claim every item in items {
    if has_whole_groups(items) and item.source is :both(_, _) | :grouped(_) {
      result.pairs.has(item.source.identities())
    }
  }

  var pairs = List<List<Identity>>()
  for at, item in items {
    invariant every done in items[..at] {
      if done.source.leads_pair() { pairs.has(done.source.identities()) }
    }

    if item.source.leads_pair() { pairs.push(item.source.identities()) }
  }

  Links { pairs }
}

// The positions of the pairs that have the name or the ref of one of these rows.
fn Links.find_pairs(self, rows: [Identity], decided: Decisions) -> BitSet {
  claim every at, pair in @pairs { result.has(at) == is_any_named(pair, rows, decided) }

  var found = BitSet()
  for at, pair in @pairs {
    if is_any_named(pair, rows, decided) { found.add(at) }
  }

  found
}

// These rows, and those of their customers' pairs.
pub fn Links.aliases(self, rows: [Identity], decided: Decisions) -> List<Identity> {
  claim every row: Identity {
    result.has(row)
      == (rows.has(row)
        or any pair in @pairs { pair.has(row) and is_any_named(pair, rows, decided) })
  }

  linked = @find_pairs(rows, decided)
  var aliases = copy rows
  for at, pair in @pairs {
    if linked.has(at) { aliases.extend(pair) }
  }

  aliases
}

// A row, and its customer's pairs. Comparing two of these is like looking for one row among the
// other's aliases, but doesn't compare every alias again.
pub type Customer { pub readonly row: Identity, pairs: BitSet }

pub fn Links.customer(self, row: Identity, decided: Decisions) -> Customer {
  Customer { row, pairs: @find_pairs([row], decided) }
}

pub fn Customer.may_be(self, other: Customer, decided: Decisions) -> Bool {
  @pairs.has_any(other.pairs) or @row.may_share_customer(other.row, decided)
}
