// An item is what gets a correction or a hold: a statement line with the deals that it's paired
// with, or a row that has no partner.
import ./decisions { Decision }
import ./evidence { Identity }
import ./groups { Group }
import ./money { Money }
import ./plans { Plan }
import ./portions { Portion }
import ./sheets { Deal, Label, Line }

pub type Source =
  | both(Deal, Line)  // These were paired automatically.
  | grouped(Portion)  // This line is in a decided pair, or one that grew.
  | deal_only(Deal)
  | line_only(Line)

// The item's deal, unless it's in a group.
pub spec fn Source.deal(self) -> Deal? {
  match self {
    :both(deal, _) | :deal_only(deal) => deal
    :grouped(_) | :line_only(_) => none
  }
}

pub spec fn Source.line(self) -> Line? {
  match self {
    :both(_, line) | :line_only(line) => line
    :grouped(portion) => portion.line
    :deal_only(_) => none
  }
}

pub spec fn Source.has_deal(self, deal: Deal) -> Bool {
  @deal() == deal or (self is :grouped(portion) and portion.group.deals.has(deal))
}

pub spec fn Source.has_either(self, deal: Deal, line: Line) -> Bool {
  @has_deal(deal) or @line() == line
}

pub spec fn Source.has_line_of(self, decision: Decision) -> Bool {
  @line() is some(line) and decision.lines.has(line)
}

pub spec fn Source.has_deal_of(self, decision: Decision) -> Bool {
  any deal in decision.deals { @has_deal(deal) }
}

pub spec fn Source.has_row_of(self, group: Group) -> Bool {
  (@line() is some(line) and group.lines.has(line)) or any deal in group.deals { @has_deal(deal) }
}

// Whether the line is a bonus, or a chargeback with no listed refund as its partner. The deal list
// then says nothing about what it should have paid.
pub spec fn Source.is_unlisted_adjustment(self) -> Bool {
  @line() is some(line)
    and if line.credit == 0 { line.commission != 0 } else { line.credit < 0 and not @is_refund() }
}

spec fn Source.is_refund(self) -> Bool {
  if self is :grouped(portion) {
    portion.group.deals.size > 0 and every deal in portion.group.deals { deal.amount < 0 }
  } else {
    @deal() is some(deal) and deal.amount < 0
  }
}

// The deals that the item's credit comes from.
pub fn Source.deals(self) -> List<Deal> {
  claim every deal: Deal { result.has(deal) == @has_deal(deal) }

  match self {
    :both(deal, _) | :deal_only(deal) => [deal]
    :grouped(portion) => portion.group.deals
    :line_only(_) => []
  }
}

pub fn Source.is_for(self, wanted: Deal) -> Bool {
  claim result == @has_deal(wanted)

  match self {
    :both(deal, _) | :deal_only(deal) => deal == wanted
    :grouped(portion) => portion.group.deals.has(wanted)
    :line_only(_) => false
  }
}

pub fn Source.stated_line(self) -> read Line? {
  claim result == @line()

  match self {
    :both(_, line) | :line_only(line) => line
    :grouped(portion) => portion.line
    :deal_only(_) => none
  }
}

// A pair goes by the statement's date, since that's when the company booked it.
pub fn Source.label(self) -> read Label {
  claim result == (@line()?.label else @deal()?.label)

  match self {
    :both(_, line) | :line_only(line) => line.label
    :grouped(portion) => portion.line.label
    :deal_only(deal) => deal.label
  }
}

// Whether this is the one item that stands for its pair. A group has an item for each of its lines.
pub fn Source.leads_pair(self) -> Bool {
  match self {
    :both(_, _) => true
    :grouped(portion) => portion.group.lines.first() == portion.line
    :deal_only(_) | :line_only(_) => false
  }
}

fn identities_of(group: Group) -> List<Identity> {
  group.deals.map(deal => Identity.of_deal(deal)) + group.lines.map(line => Identity.of_line(line))
}

// Every row of the item's pair, in both files, or else its one row.
pub fn Source.identities(self) -> List<Identity> {
  match self {
    :both(deal, line) => [Identity.of_deal(deal), Identity.of_line(line)]
    :grouped(portion) => identities_of(portion.group.value)
    :deal_only(deal) => [Identity.of_deal(deal)]
    :line_only(line) => [Identity.of_line(line)]
  }
}

// The credit that the deal list supports.
pub fn Source.listed_credit(self, plan: Plan) -> Money {
  match self {
    :both(deal, _) | :deal_only(deal) => deal.credit(plan)
    :grouped(portion) => portion.due
    :line_only(_) => 0
  }
}

// The credit that the statement gave.
pub fn Source.stated_credit(self) -> Money {
  match self {
    :both(_, line) | :line_only(line) => line.credit
    :grouped(portion) => portion.line.credit
    :deal_only(_) => 0
  }
}

pub fn Source.is_reduction(self, plan: Plan) -> Bool { @listed_credit(plan) < @stated_credit() }

// Why an item gets no correction. holds.stet has the rules.
pub type Hold = unresolved | outside_quarter | adjustment

// For an unresolved deal, `possible_rows` has the statement lines that it could be, best first.
pub data Item { source: Source, hold: Hold?, possible_rows: List<Int> = [] }

// Whether each group's first line has an item, and is in no other group.
pub spec fn has_whole_groups(items: [Item]) -> Bool {
  every item in items {
    if item.source is :grouped(portion) {
      portion.group.lines.first() is some(first)
        and (any other in items { other.source.line() == first })
        and every other in items {
          if other.source.line() == first {
            other.source is :grouped(leader) and leader.group.value == portion.group.value
          }
        }
    }
  }
}
