// Finds whether two rows may be for one customer, by the links that a chargeback's hold follows.
import bitset { BitSet }
import ./decisions { Decisions }
import ./evidence { Identity }
import ./items { Item }

// The rows of each pair, once.
pub fn paired_rows(items: [Item]) -> List<List<Identity>> {
  var pairs = List<List<Identity>>()
  for item in items {
    is_first = match item.source {
      :both(_, _) => true
      :grouped(portion) => portion.line == portion.group.lines[0]
      :deal_only(_) | :line_only(_) => false
    }

    if is_first { pairs.push(item.source.identities()) }
  }

  pairs
}

// A row, and the positions of the pairs that have its name or its ref.
pub type Customer { row: Identity, pairs: BitSet }

pub fn Customer.new(row: Identity, pairs: [List<Identity>], decided: Decisions) -> Customer {
  var own = BitSet()
  for at, pair in pairs {
    if pair.any(other => row.may_share_customer(other, decided)) { own.add(at) }
  }

  Customer { row, pairs: own }
}

// Whether the line may have taken back this refund, whatever their dates and credits.
pub fn Customer.may_repeat(self, line: Customer, decided: Decisions) -> Bool {
  not @row.is_other_order(line.row, decided)
    and (@pairs.has_any(line.pairs) or @row.may_share_customer(line.row, decided))
}
