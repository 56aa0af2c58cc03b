// Has the deals that the reviewer accepted corrected as missing, unless that could pay one twice.
import ./decisions { Decisions, Fault, Refusal }
import ./evidence { Identity }
import ./sheets { Deal, Line }
import ./timeline { Item }

// Whether the line is a sale or a bonus.
spec fn pays(line: Line) -> Bool {
  line.credit > 0 or (line.credit == 0 and line.commission != 0)
}

// Whether the item's deal is in a pair or a tie, or is a sale from outside the quarter
// that an unpaired line may have paid.
pub spec fn may_be_paid(item: Item, items: [Item], decided: Decisions) -> Bool {
  :deal_only(deal) = item.source else return item.source is :both(_, _) | :grouped(_)
  item.hold is some(:unresolved)
    or (item.hold is some(:outside_quarter) and deal.amount >= 0 and any other in items {
      other.source is :line_only(line)
        and pays(line)
        and Identity.of_deal(deal).may_explain(Identity.of_line(line), decided)
    })
}

// Whether an accept names such a deal.
pub spec fn could_pay_twice(items: [Item], decided: Decisions) -> Bool {
  any accept in decided.all {
    accept.kind is :accept and any item in items {
      item.source.has_deal_of(accept) and may_be_paid(item, items, decided)
    }
  }
}

spec fn is_accepted(item: Item, decided: Decisions) -> Bool {
  item.source is :deal_only(deal) and decided.accepts_deal(deal)
}

// Whether the only change is that the accepted deals have no hold.
pub spec fn are_released(before: [Item], after: [Item], decided: Decisions) -> Bool {
  after.size == before.size and every at, item in before {
    after[at] == if is_accepted(item, decided) { Item { ..item, hold: none } } else { item }
  }
}

// An unpaired line that could have paid for a sale.
data Payment { row: Int, identity: Identity }

fn free_payments(items: [Item]) -> List<Payment> {
  claim every payment in result {
    any item in items {
      item.source is :line_only(line) and pays(line) and payment.identity == Identity.of_line(line)
    }
  }

  claim every item in items {
    if item.source is :line_only(line) and pays(line) {
      any payment in result { payment.identity == Identity.of_line(line) }
    }
  }

  var payments = List<Payment>()
  for item in items {
    if item.source is :line_only(line) and (line.credit > 0 or line.is_bonus()) {
      payments.push(Payment { row: line.label.row, identity: Identity.of_line(line) })
    }
  }

  payments
}

// Why this deal of the item's can't be called missing. A sale from outside the quarter doesn't pair
// by its name alone, so its line may still be free.
fn obstacle(deal: Deal, item: Item, payments: [Payment], decided: Decisions) -> Fault? {
  if item.source.stated_line() is some(line) {
    return :already_paired(deal.label.row, line.label.row)
  }

  match item.hold {
    some(:unresolved) => :may_be_paid(deal.label.row, item.possible_rows[0])
    some(:outside_quarter) if deal.amount >= 0 => {
      sale = Identity.of_deal(deal)
      payment = try payments.first_where(free => sale.may_explain(free.identity, decided))
      :may_be_paid(deal.label.row, payment.row)
    }
    else => none
  }
}

// Refuses the first accept that the pairing rules out.
pub fn check(items: [Item], decided: Decisions) {
  claim fails == could_pay_twice(items, decided)

  payments = free_payments(items)
  for accept in decided.all {
    if accept.kind is not :accept { continue }
    for item in items {
      deal = accept.deals.first_where(named => item.source.is_for(named)) else continue
      if obstacle(deal, item, payments, decided) is some(fault) {
        fail Refusal { row: accept.row, fault }
      }
    }
  }
}

// Lifts each accepted deal's own hold.
pub fn release(items: [Item], decided: Decisions) -> List<Item> {
  claim are_released(items, result, decided)

  accepted = decided.all.filter(accept => accept.kind is :accept).flat_map(accept => accept.deals)
  items.map(item => {
    is_named = item.source is :deal_only(deal) and accepted.has(deal)
    Item { ..item, hold: if is_named { none } else { item.hold } }
  })
}
