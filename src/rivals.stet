// Finds a held deal's rival: an unpaired line that may already have paid it, or taken it back.
import ./customers { Customer, Links }
import ./decisions { Decisions }
import ./evidence { Identity }
import ./items { Item, Source }
import ./sheets { Deal, Line }

// Whether the line is a sale or a bonus.
spec fn pays(line: Line) -> Bool {
  line.credit > 0 or (line.credit == 0 and line.commission != 0)
}

// Whether the line is a chargeback or a deduction.
spec fn takes(line: Line) -> Bool {
  line.credit < 0 or (line.credit == 0 and line.commission < 0)
}

pub spec fn may_be_paid(sale: Deal, items: [Item], decided: Decisions) -> Bool {
  any other in items {
    other.source is :line_only(line)
      and pays(line)
      and Identity.of_deal(sale).may_explain(Identity.of_line(line), decided)
  }
}

pub spec fn may_be_taken(refund: Deal, items: [Item], decided: Decisions) -> Bool {
  opaque

  require items.size <= 1 << 48

  links = Links(items)
  ours = links.customer(Identity.of_deal(refund), decided)
  any other in items {
    other.source is :line_only(line)
      and takes(line)
      and may_take_back(links.customer(Identity.of_line(line), decided), ours, decided)
  }
}

// Which way a row moves money, with what's needed to compare it with another that goes that way.
type Flow = paid_out(Identity) | taken_back(Customer)

fn deal_flow(deal: Deal, links: Links, decided: Decisions) -> Flow {
  row = Identity.of_deal(deal)
  if deal.amount < 0 { :taken_back(links.customer(row, decided)) } else { :paid_out(row) }
}

// Whether the line may have taken back this refund, whatever their dates and credits.
fn may_take_back(line: Customer, refund: Customer, decided: Decisions) -> Bool {
  not refund.row.is_other_order(line.row, decided) and refund.may_be(line, decided)
}

// Whether the line may have paid this sale, or taken back this refund.
fn may_repeat(deal: Flow, line: Flow, decided: Decisions) -> Bool {
  match deal {
    :paid_out(sale) => line is :paid_out(payment) and sale.may_explain(payment, decided)
    :taken_back(refund) =>
      line is :taken_back(reversal) and may_take_back(reversal, refund, decided)
  }
}

// A line that's in no pair. It's a payment if it's a sale or a bonus, and a reversal if it's a
// chargeback or a deduction.
data FreeLine { line: Line, flow: Flow }

spec fn FreeLine.is_payment(self) -> Bool {
  pays(@line) and @flow is :paid_out(row) and row == Identity.of_line(@line)
}

spec fn FreeLine.is_reversal(self, links: Links, decided: Decisions) -> Bool {
  takes(@line)
    and @flow is :taken_back(customer)
    and identical(customer, links.customer(Identity.of_line(@line), decided))
}

// The free lines that go the same way as an accepted deal, in date order. A deduction can be there
// once for each way, since it also counts as a bonus.
pub type Rivals { lines: List<FreeLine>, links: Links }

pub spec fn Rivals.are_for(self, accepted: [Deal], items: [Item], decided: Decisions) -> Bool {
  opaque

  items.size <= 1 << 48
    and @links == Links(items)
    and (every free in @lines {
      (free.is_payment() or free.is_reversal(@links, decided))
        and any item in items { item.source == Source.line_only(free.line) }
    })
    and (every item in items {
      if item.source is :line_only(line)
          and pays(line)
          and any deal in accepted { deal.amount >= 0 } {
        any free in @lines { free.line == line and free.is_payment() }
      }
    })
    and every item in items {
      if item.source is :line_only(line)
          and takes(line)
          and any deal in accepted { deal.amount < 0 } {
        any free in @lines { free.line == line and free.is_reversal(@links, decided) }
      }
    }
}

pub fn Rivals.new(accepted: [Deal], items: [Item], decided: Decisions) -> Rivals {
  claim result.are_for(accepted, items, decided)

  // Finding a line's customer compares it with every pair, so only the lines that matter are kept.
  has_sale = accepted.any(deal => deal.amount >= 0)
  has_refund = accepted.any(deal => deal.amount < 0)
  links = Links(items)
  var lines = List<FreeLine>()
  for at, item in items {
    invariant every done in items[..at] {
      if has_sale and done.source is :line_only(line) and pays(line) {
        any free in lines { free.line == line and free.is_payment() }
      }
    }

    invariant every done in items[..at] {
      if has_refund and done.source is :line_only(line) and takes(line) {
        any free in lines { free.line == line and free.is_reversal(links, decided) }
      }
    }

    :line_only(line) = item.source else continue
    if has_sale and (line.credit > 0 or line.is_bonus()) {
      lines.push(FreeLine { line, flow: :paid_out(Identity.of_line(line)) })
    }

    if has_refund and (line.credit < 0 or (line.is_bonus() and line.commission < 0)) {
      customer = links.customer(Identity.of_line(line), decided)
      lines.push(FreeLine { line, flow: :taken_back(customer) })
    }
  }

  Rivals { lines, links }
}

// The first line that may already have paid this held deal, or taken it back.
pub fn Rivals.find(self, deal: Deal, decided: Decisions) -> Line? {
  claim every accepted: List<Deal> {
    every items: List<Item> {
      if @are_for(accepted, items, decided) and accepted.has(deal) {
        (result is not none)
          == if deal.amount < 0 {
            may_be_taken(deal, items, decided)
          } else {
            may_be_paid(deal, items, decided)
          }
      }
    }
  }

  flow = deal_flow(deal, @links, decided)
  for at, free in @lines {
    invariant every done in @lines[..at] { not may_repeat(flow, done.flow, decided) }

    if may_repeat(flow, free.flow, decided) { return free.line }
  }

  none
}
