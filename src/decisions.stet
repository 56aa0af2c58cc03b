// What a reviewer has decided about the rows of the two files, and the file that records it.
import unicode
import ./sheets { Deal, Line, Sheet }

pub type Kind = pair | apart | uphold

// `row` is the decision's line number in its own file.
pub data Decision { row: Int, kind: Kind, deals: List<Deal>, lines: List<Line>, reason: Text }

pub type Fault =
  | unknown_decision
  | no_reason
  | not_a_row(column: Text)
  | repeated_row(column: Text, row: Int)
  | one_sided
  | names_nothing
  | many_to_many
  | has_bonus
  | mixed_signs
  | paired_twice(earlier: Int)
  | paired_and_apart(earlier: Int)
  | upheld_twice(earlier: Int)

// Why the file is refused, and the line that's at fault.
pub data Refusal { row: Int, fault: Fault }

pub fn Refusal.message(self) -> Text {
  reason: Text = match @fault {
    :unknown_decision => "decision must be pair, apart or uphold"
    :no_reason => "reason can't be empty"
    :not_a_row(column) => "{column} must be line numbers of that file's rows, separated by spaces"
    :repeated_row(column, row) => "{column} has {row} twice"
    :one_sided => "a pair or an apart needs a deal and a line"
    :names_nothing => "an uphold needs a deal or a line"
    :many_to_many => "a pair can't have both several deals and several lines"
    :has_bonus => "a pair can't include a bonus"
    :mixed_signs => "a pair can't join a sale to a refund or a chargeback"
    :paired_twice(earlier) => "one of these rows is already in the pair on line {earlier}"
    :paired_and_apart(earlier) => "a deal and a line are both paired and apart, with line {earlier}"
    :upheld_twice(earlier) => "this reaches a row that's already upheld on line {earlier}"
  }

  "line {@row}: {reason}"
}

// A deal of no amount is a sale, and a line of no credit is neither a sale nor a chargeback.
fn Decision.has_mixed_signs(self) -> Bool {
  has_sale = @deals.any(deal => deal.amount >= 0) or @lines.any(line => line.credit > 0)
  has_return = @deals.any(deal => deal.amount < 0) or @lines.any(line => line.credit < 0)
  has_sale and has_return
}

// What's wrong with the decision, whatever the others say.
fn Decision.fault(self) -> Fault? {
  if @kind is :uphold {
    return if @deals.is_empty() and @lines.is_empty() { :names_nothing } else { none }
  }

  if @deals.is_empty() or @lines.is_empty() { return :one_sided }
  if @kind is :apart { return none }
  if @deals.size > 1 and @lines.size > 1 { return :many_to_many }
  if @lines.any(line => line.is_bonus()) { return :has_bonus }
  if @has_mixed_signs() { :mixed_signs } else { none }
}

fn Decision.shares_deal(self, other: Decision) -> Bool { @deals.any(deal => other.deals.has(deal)) }
fn Decision.shares_line(self, other: Decision) -> Bool { @lines.any(line => other.lines.has(line)) }

// Why the decision can't be obeyed along with an earlier one. Upholds can only be compared once the
// rows are paired.
fn Decision.clash(self, earlier: Decision) -> Fault? {
  match (@kind, earlier.kind) {
    (:pair, :pair) if @shares_deal(earlier) or @shares_line(earlier) => :paired_twice(earlier.row)
    (:pair, :apart) | (:apart, :pair) if @shares_deal(earlier) and @shares_line(earlier) =>
      :paired_and_apart(earlier.row)
    else => none
  }
}

// `all` is in the order of the file. Every deal meets every line, so the aparts are indexed, by
// their positions in `all` and their rows' line numbers.
pub type Decisions {
  pub readonly all: List<Decision> = [],
  aparts_by_deal: Map<Int, List<Size>> = Map(),
  aparts_with_line: Set<(Size, Int)> = Set(),
}

pub fn Decisions.new() -> Decisions { Decisions {} }

pub fn Decisions.pairs(self) -> List<Decision> { @all.filter(decision => decision.kind is :pair) }

// The deals that are left for automatic pairing.
pub fn Decisions.free_deals(self, deals: [Deal]) -> List<Deal> {
  pairs = @pairs()
  deals.filter(deal => not pairs.any(pair => pair.deals.has(deal)))
}

// The lines that are left for automatic pairing.
pub fn Decisions.free_lines(self, lines: [Line]) -> List<Line> {
  pairs = @pairs()
  lines.filter(line => not pairs.any(pair => pair.lines.has(line)))
}

// Whether the deal and the line with these numbers can't be the same sale.
pub fn Decisions.keeps_apart(self, deal_row: Int, line_row: Int) -> Bool {
  aparts = @aparts_by_deal.get(deal_row) else return false
  aparts.any(at => @aparts_with_line.has((at, line_row)))
}

fn Decisions.add(edit self, take decision: Decision) {
  // No decision is dropped.
  claim if succeeds { @all == old @all + [old decision] }

  if decision.fault() is some(fault) { fail Refusal { row: decision.row, fault } }
  for earlier in @all {
    if decision.clash(earlier) is some(fault) { fail Refusal { row: decision.row, fault } }
  }

  if decision.kind is :apart {
    at = @all.size
    for deal in decision.deals { @aparts_by_deal.get_or_insert(deal.label.row, []).push(at) }
    for line in decision.lines { @aparts_with_line.add((at, line.label.row)) }
  }

  @all.push(decision)
}

// Reads a cell of line numbers, and returns those rows.
fn named_rows<T: Copy>(sheet: Sheet, column: Str, by_number: Map<Int, T>) -> List<T> {
  var rows = List<T>(), seen = Set<Int>()
  for word in unicode.words(sheet.text(column)) {
    not_a_row = Refusal { row: sheet.row(), fault: :not_a_row(column) }
    number = word.parse_digits(10) else fail not_a_row
    row = by_number.get(number) else fail not_a_row
    if seen.has(number) {
      fail Refusal { row: sheet.row(), fault: :repeated_row(column, number) }
    }

    seen.add(number)
    rows.push(row)
  }

  rows
}

// The decisions name rows of `deals` and `lines`.
pub fn parse(text: Str, deals: [Deal], lines: [Line]) -> Decisions {
  deals_by_number = Map.of(deals, deal => (deal.label.row, deal))
  lines_by_number = Map.of(lines, line => (line.label.row, line))
  var sheet = sheets.open_sheet(text, ["decision", "deals", "lines", "reason"])
  var decisions = Decisions()
  while sheet.next_row() {
    row = sheet.row()
    kind = Kind.from_name(sheet.text("decision").lower_ascii())
      else fail Refusal { row, fault: :unknown_decision }
    if sheet.text("reason").is_empty() { fail Refusal { row, fault: :no_reason } }
    decisions.add(Decision {
      row,
      kind,
      deals: named_rows(sheet, "deals", deals_by_number).sorted_by(deal => deal.label.row),
      lines: named_rows(sheet, "lines", lines_by_number).sorted_by(line => line.label.row),
      reason: sheet.text("reason"),
    })
  }

  decisions
}
