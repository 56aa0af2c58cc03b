// Finds whether two rows may be for one customer, by the links that a chargeback's hold follows.
import bitset { BitSet }
import ./decisions { Decisions }
import ./evidence { Identity }
import ./items { Item, has_whole_groups }

// Whether one of `others` has this row's name or its ref.
pub fn is_named(row: Identity, others: [Identity], decided: Decisions) -> Bool {
  others.any(other => other.may_share_customer(row, decided))
}

pub fn is_any_named(rows: [Identity], others: [Identity], decided: Decisions) -> Bool {
  rows.any(row => is_named(row, others, decided))
}

// These rows, and those of each pair that has one of their names or refs.
pub fn aliases(rows: [Identity], pairs: [List<Identity>], decided: Decisions) -> List<Identity> {
  claim every row: Identity {
    result.has(row)
      == (rows.has(row)
        or any pair in pairs { pair.has(row) and is_any_named(pair, rows, decided) })
  }

  rows + pairs.filter(pair => is_any_named(pair, rows, decided)).flat_map(pair => pair)
}

// The rows of each pair, once.
pub fn paired_rows(items: [Item]) -> List<List<Identity>> {
  claim every pair in result {
    any item in items {
      item.source is :both(_, _) | :grouped(_) and pair == item.source.identities()
    }
  }

  claim every item in items {
    if has_whole_groups(items) and item.source is :both(_, _) | :grouped(_) {
      result.has(item.source.identities())
    }
  }

  var pairs = List<List<Identity>>()
  for at, item in items {
    invariant every done in items[..at] {
      if done.source.leads_pair() { pairs.has(done.source.identities()) }
    }

    if item.source.leads_pair() { pairs.push(item.source.identities()) }
  }

  pairs
}

// A row, and the positions of the pairs that have its name or its ref.
pub type Customer { row: Identity, pairs: BitSet }

pub fn Customer.new(row: Identity, pairs: [List<Identity>], decided: Decisions) -> Customer {
  var own = BitSet()
  for at, pair in pairs {
    if pair.any(other => row.may_share_customer(other, decided)) { own.add(at) }
  }

  Customer { row, pairs: own }
}

// Whether the line may have taken back this refund, whatever their dates and credits.
pub fn Customer.may_repeat(self, line: Customer, decided: Decisions) -> Bool {
  not @row.is_other_order(line.row, decided)
    and (@pairs.has_any(line.pairs) or @row.may_share_customer(line.row, decided))
}
