// Has the deals that the reviewer accepted corrected as missing, unless that could count one twice.
import ./customers { Customer }
import ./decisions { Decisions, Fault, Refusal }
import ./evidence { Identity }
import ./sheets { Deal, Line }
import ./timeline { Item }

// Whether the line is a sale or a bonus.
spec fn pays(line: Line) -> Bool {
  line.credit > 0 or (line.credit == 0 and line.commission != 0)
}

// Whether the line is a chargeback or a deduction.
spec fn takes(line: Line) -> Bool {
  line.credit < 0 or (line.credit == 0 and line.commission < 0)
}

// Whether the item's deal is in a pair or a tie, is a sale from outside the quarter that an
// unpaired line may have paid, or is a held refund that an unpaired line may have taken back.
pub spec fn may_be_paid(item: Item, items: [Item], decided: Decisions) -> Bool {
  :deal_only(deal) = item.source else return item.source is :both(_, _) | :grouped(_)
  item.hold is some(:unresolved)
    or (item.hold is some(:outside_quarter) and deal.amount >= 0 and any other in items {
      other.source is :line_only(line)
        and pays(line)
        and Identity.of_deal(deal).may_explain(Identity.of_line(line), decided)
    })
    or (item.hold is not none and deal.amount < 0 and may_be_taken(deal, items, decided))
}

spec fn may_be_taken(refund: Deal, items: [Item], decided: Decisions) -> Bool {
  opaque

  if items.size > 1 << 48 { return true }
  pairs = customers.paired_rows(items)
  ours = Customer(Identity.of_deal(refund), pairs, decided)
  any other in items {
    other.source is :line_only(line)
      and takes(line)
      and not ours.row.rules_out(Identity.of_line(line), decided)
      and ours.may_be(Customer(Identity.of_line(line), pairs, decided), decided)
  }
}

// Whether an accept names such a deal.
pub spec fn could_pay_twice(items: [Item], decided: Decisions) -> Bool {
  any accept in decided.all {
    accept.kind is :accept and any item in items {
      item.source.has_deal_of(accept) and may_be_paid(item, items, decided)
    }
  }
}

spec fn is_accepted(item: Item, decided: Decisions) -> Bool {
  item.source is :deal_only(deal) and decided.accepts_deal(deal)
}

// Whether the only change is that the accepted deals have no hold.
pub spec fn are_released(before: [Item], after: [Item], decided: Decisions) -> Bool {
  after.size == before.size and every at, item in before {
    after[at] == if is_accepted(item, decided) { Item { ..item, hold: none } } else { item }
  }
}

// An unpaired line that could have paid for a sale.
data Payment { row: Int, identity: Identity }

fn free_payments(items: [Item]) -> List<Payment> {
  claim every payment in result {
    any item in items {
      item.source is :line_only(line) and pays(line) and payment.identity == Identity.of_line(line)
    }
  }

  claim every item in items {
    if item.source is :line_only(line) and pays(line) {
      any payment in result { payment.identity == Identity.of_line(line) }
    }
  }

  var payments = List<Payment>()
  for item in items {
    if item.source is :line_only(line) and (line.credit > 0 or line.is_bonus()) {
      payments.push(Payment { row: line.label.row, identity: Identity.of_line(line) })
    }
  }

  payments
}

// An unpaired line that could have taken back a refund.
data Deduction { row: Int, customer: Customer }

fn free_deductions(items: [Item], pairs: [List<Identity>], decided: Decisions) -> List<Deduction> {
  var deductions = List<Deduction>()
  for item in items {
    :line_only(line) = item.source else continue
    if line.credit < 0 or (line.is_bonus() and line.commission < 0) {
      customer = Customer(Identity.of_line(line), pairs, decided)
      deductions.push(Deduction { row: line.label.row, customer })
    }
  }

  deductions
}

// What an accepted deal is compared with.
data FreeLines { payments: List<Payment>, deductions: List<Deduction>, pairs: List<List<Identity>> }

// The number of the first line that may already have paid or taken back this unpaired deal. A deal
// that's held doesn't always pair by its name alone, so its line may still be free.
fn FreeLines.find(self, deal: Deal, item: Item, decided: Decisions) -> Int? {
  hold = try item.hold
  if hold is :unresolved { return item.possible_rows[0] }
  identity = Identity.of_deal(deal)
  if deal.amount < 0 {
    refund = Customer(identity, @pairs, decided)
    return @deductions.first_where(free => {
      not identity.rules_out(free.customer.row, decided) and refund.may_be(free.customer, decided)
    })?.row
  }

  if hold is not :outside_quarter { return none }
  @payments.first_where(free => identity.may_explain(free.identity, decided))?.row
}

// Why this deal of the item's can't be called missing.
fn obstacle(deal: Deal, item: Item, items: [Item], free: FreeLines, decided: Decisions) -> Fault? {
  if item.source.stated_line() is some(line) {
    return :already_paired(deal.label.row, line.label.row)
  }

  row = try free.find(deal, item, decided)
  has_no_credit = items.any(
    other => other.source is :line_only(line) and line.label.row == row and line.credit == 0
  )
  if has_no_credit {
    :may_be_uncredited(deal.label.row, row)
  } else {
    :may_be_paid(deal.label.row, row)
  }
}

// Refuses the first accept that the pairing rules out.
pub fn check(items: [Item], decided: Decisions) {
  claim fails == could_pay_twice(items, decided)

  // Finding each deduction's customer compares it with every pair, which only a refund needs.
  has_refund =
    decided.all.any(accept => accept.kind is :accept and accept.deals.any(deal => deal.amount < 0))
  pairs = if has_refund { customers.paired_rows(items) } else { [] }
  free = FreeLines {
    payments: free_payments(items),
    deductions: free_deductions(items, pairs, decided),
    pairs,
  }

  for accept in decided.all {
    if accept.kind is not :accept { continue }
    for item in items {
      deal = accept.deals.first_where(named => item.source.is_for(named)) else continue
      if obstacle(deal, item, items, free, decided) is some(fault) {
        fail Refusal { row: accept.row, fault }
      }
    }
  }
}

// Lifts each accepted deal's own hold.
pub fn release(items: [Item], decided: Decisions) -> List<Item> {
  claim are_released(items, result, decided)

  accepted = decided.all.filter(accept => accept.kind is :accept).flat_map(accept => accept.deals)
  items.map(item => {
    is_named = item.source is :deal_only(deal) and accepted.has(deal)
    Item { ..item, hold: if is_named { none } else { item.hold } }
  })
}
