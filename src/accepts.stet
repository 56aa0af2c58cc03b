// Has the deals that the reviewer accepted corrected as missing, unless that could pay one twice.
import ./decisions { Decisions, Fault, Refusal }
import ./evidence { Identity }
import ./timeline { Item }

// An unpaired line that could have paid for a sale.
data Payment { row: Int, identity: Identity }

fn free_payments(items: [Item]) -> List<Payment> {
  var payments = List<Payment>()
  for item in items {
    if item.source is :line_only(line) and (line.credit > 0 or line.is_bonus()) {
      payments.push(Payment { row: line.label.row, identity: Identity.of_line(line) })
    }
  }

  payments
}

// Why the item's deal can't be called missing. A sale from outside the quarter doesn't pair by its
// name alone, so its line may still be free.
fn obstacle(item: Item, payments: [Payment], decided: Decisions) -> Fault? {
  match (item.source, item.hold) {
    (:both(deal, line), _) => :already_paired(deal.label.row, line.label.row)
    (:deal_only(deal), some(:unresolved)) => :may_be_paid(deal.label.row, item.possible_rows[0])
    (:deal_only(deal), some(:outside_quarter)) if deal.amount >= 0 => {
      sale = Identity.of_deal(deal)
      payment = try payments.first_where(free => sale.may_explain(free.identity, decided))
      :may_be_paid(deal.label.row, payment.row)
    }
    else => none
  }
}

// Refuses the first accept that the pairing rules out.
pub fn check(items: [Item], decided: Decisions) {
  payments = free_payments(items)
  for accept in decided.all {
    if accept.kind is not :accept { continue }
    for item in items {
      if not accept.deals.any(deal => item.source.is_for(deal)) { continue }
      if obstacle(item, payments, decided) is some(fault) {
        fail Refusal { row: accept.row, fault }
      }
    }
  }
}

// Lifts each accepted deal's own hold.
pub fn release(items: [Item], decided: Decisions) -> List<Item> {
  accepted = decided.all.filter(accept => accept.kind is :accept).flat_map(accept => accept.deals)
  items.map(item => {
    is_accepted = item.source is :deal_only(deal) and accepted.has(deal)
    Item { ..item, hold: if is_accepted { none } else { item.hold } }
  })
}
