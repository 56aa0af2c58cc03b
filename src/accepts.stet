// Has the deals that the reviewer accepted corrected as missing, unless that could count one twice.
import ./customers { Customer, Links }
import ./decisions { Decisions, Fault, Refusal }
import ./evidence { Identity }
import ./items { Item, Source }
import ./sheets { Deal, Line }

// Whether the line is a sale or a bonus.
spec fn pays(line: Line) -> Bool {
  line.credit > 0 or (line.credit == 0 and line.commission != 0)
}

// Whether the line is a chargeback or a deduction.
spec fn takes(line: Line) -> Bool {
  line.credit < 0 or (line.credit == 0 and line.commission < 0)
}

// Whether the item's deal is in a pair or a tie, is a sale from outside the quarter that an
// unpaired line may have paid, or is a held refund that an unpaired line may have taken back.
pub spec fn may_be_paid(item: Item, items: [Item], decided: Decisions) -> Bool {
  require items.size <= 1 << 48

  :deal_only(deal) = item.source else return item.source is :both(_, _) | :grouped(_)
  item.hold is some(:unresolved)
    or (item.hold is some(:outside_quarter) and deal.amount >= 0 and any other in items {
      other.source is :line_only(line)
        and pays(line)
        and Identity.of_deal(deal).may_explain(Identity.of_line(line), decided)
    })
    or (item.hold is not none and deal.amount < 0 and may_be_taken(deal, items, decided))
}

// Whether the line may have taken back this refund, whatever their dates and credits.
fn may_repeat(refund: Customer, line: Customer, decided: Decisions) -> Bool {
  not refund.row.is_other_order(line.row, decided) and refund.may_be(line, decided)
}

spec fn may_be_taken(refund: Deal, items: [Item], decided: Decisions) -> Bool {
  opaque

  require items.size <= 1 << 48

  links = Links(items)
  ours = links.customer(Identity.of_deal(refund), decided)
  any other in items {
    other.source is :line_only(line)
      and takes(line)
      and may_repeat(ours, links.customer(Identity.of_line(line), decided), decided)
  }
}

// Whether an accept names such a deal.
pub spec fn could_pay_twice(items: [Item], decided: Decisions) -> Bool {
  require items.size <= 1 << 48

  any accept in decided.all {
    accept.kind is :accept and any item in items {
      item.source.has_deal_of(accept) and may_be_paid(item, items, decided)
    }
  }
}

spec fn is_accepted(item: Item, decided: Decisions) -> Bool {
  item.source is :deal_only(deal) and decided.accepts_deal(deal)
}

// Whether the only change is that the accepted deals have no hold.
pub spec fn are_released(before: [Item], after: [Item], decided: Decisions) -> Bool {
  after.size == before.size and every at, item in before {
    after[at] == if is_accepted(item, decided) { Item { ..item, hold: none } } else { item }
  }
}

// An unpaired line that could have paid for a sale.
data Payment { row: Int, identity: Identity }

fn free_payments(items: [Item]) -> List<Payment> {
  claim every payment in result {
    any item in items {
      item.source is :line_only(line) and pays(line) and payment.identity == Identity.of_line(line)
    }
  }

  claim every item in items {
    if item.source is :line_only(line) and pays(line) {
      any payment in result { payment.identity == Identity.of_line(line) }
    }
  }

  var payments = List<Payment>()
  for item in items {
    if item.source is :line_only(line) and (line.credit > 0 or line.is_bonus()) {
      payments.push(Payment { row: line.label.row, identity: Identity.of_line(line) })
    }
  }

  payments
}

// An unpaired line that could have taken back a refund.
data Deduction { row: Int, customer: Customer }

// All such lines, and the pairs that their customers were found by.
data Deductions { lines: List<Deduction> = [], links: Links }

spec fn Deductions.are_of(self, items: [Item], decided: Decisions) -> Bool {
  opaque

  items.size <= 1 << 48
    and @links == Links(items)
    and (every deduction in @lines {
      any item in items {
        item.source is :line_only(line)
          and takes(line)
          and identical(deduction.customer, @links.customer(Identity.of_line(line), decided))
      }
    })
    and every item in items {
      if item.source is :line_only(line) and takes(line) {
        any deduction in @lines {
          identical(deduction.customer, @links.customer(Identity.of_line(line), decided))
        }
      }
    }
}

fn free_deductions(items: [Item], decided: Decisions) -> Deductions {
  claim result.are_of(items, decided)

  links = Links(items)
  var lines = List<Deduction>()
  for item in items {
    :line_only(line) = item.source else continue
    if line.credit < 0 or (line.is_bonus() and line.commission < 0) {
      customer = links.customer(Identity.of_line(line), decided)
      lines.push(Deduction { row: line.label.row, customer })
    }
  }

  Deductions { lines, links }
}

// The number of the first line that may have taken back this refund.
fn Deductions.find(self, refund: Deal, decided: Decisions) -> Int? {
  claim every items: List<Item> {
    if @are_of(items, decided) { (result is not none) == may_be_taken(refund, items, decided) }
  }

  ours = @links.customer(Identity.of_deal(refund), decided)
  for line in @lines {
    if may_repeat(ours, line.customer, decided) { return line.row }
  }

  none
}

// The number of a line that may already have paid this unpaired deal, or taken it back. A held deal
// doesn't always pair by its name alone, so its line may still be free.
fn rival_row(
  deal: Deal,
  item: Item,
  payments: [Payment],
  deductions: Deductions,
  decided: Decisions,
) -> Int? {
  match try item.hold {
    :unresolved => item.possible_rows[0]
    _ if deal.amount < 0 => deductions.find(deal, decided)
    :outside_quarter => {
      sale = Identity.of_deal(deal)
      payments.first_where(free => sale.may_explain(free.identity, decided))?.row
    }
    :adjustment => none
  }
}

// The reviewer is told to pair the two only if the line has a credit.
fn rival_fault(deal: Deal, row: Int, items: [Item]) -> Fault {
  has_no_credit = items.any(
    item => item.source is :line_only(line) and line.label.row == row and line.credit == 0
  )
  if has_no_credit {
    :may_be_uncredited(deal.label.row, row)
  } else {
    :may_be_paid(deal.label.row, row)
  }
}

// Refuses the first accept that the pairing rules out.
pub fn check(items: [Item], decided: Decisions) {
  claim fails == could_pay_twice(items, decided)

  payments = free_payments(items)

  // Each deduction is compared with every pair, so that's only done if a refund needs it.
  has_refund =
    decided.all.any(accept => accept.kind is :accept and accept.deals.any(deal => deal.amount < 0))
  deductions = if has_refund {
    free_deductions(items, decided)
  } else {
    Deductions { links: Links([]) }
  }

  for accept in decided.all {
    if accept.kind is not :accept { continue }
    for item in items {
      deal = accept.deals.first_where(named => item.source.is_for(named)) else continue
      if item.source.stated_line() is some(line) {
        fail Refusal { row: accept.row, fault: :already_paired(deal.label.row, line.label.row) }
      }

      prove item.source == Source.deal_only(deal)
      prove if deal.amount < 0 { deductions.are_of(items, decided) }
      if rival_row(deal, item, payments, deductions, decided) is some(row) {
        prove may_be_paid(item, items, decided)
        fail Refusal { row: accept.row, fault: rival_fault(deal, row, items) }
      }

      prove not may_be_paid(item, items, decided)
    }
  }
}

// Lifts each accepted deal's own hold.
pub fn release(items: [Item], decided: Decisions) -> List<Item> {
  claim are_released(items, result, decided)

  accepted = decided.all.filter(accept => accept.kind is :accept).flat_map(accept => accept.deals)
  items.map(item => {
    is_named = item.source is :deal_only(deal) and accepted.has(deal)
    Item { ..item, hold: if is_named { none } else { item.hold } }
  })
}
