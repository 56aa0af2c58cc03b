// What a reviewer has decided about the rows of the two files, and the file that records it.
import unicode
import ./sheets { Deal, Line, Sheet }

pub type Kind = pair | apart | uphold | accept

// `row` is the decision's line number in its own file.
pub data Decision { row: Int, kind: Kind, deals: List<Deal>, lines: List<Line>, reason: Text }

pub type Fault =
  | unknown_decision
  | no_reason
  | not_a_row(column: Text)
  | repeated_row(column: Text, row: Int)
  | one_sided
  | names_nothing
  | not_just_deals
  | many_to_many
  | has_bonus
  | mixed_signs
  | paired_twice(earlier: Int)
  | paired_and_apart(earlier: Int)
  | upheld_twice(earlier: Int)
  | accepted_and_decided(earlier: Int)
  | already_paired(deal: Int, line: Int)
  | may_be_credited(deal: Int, line: Int)
  | may_be_uncredited(deal: Int, line: Int)

// Why the file is refused, and the line that's at fault.
pub data Refusal { row: Int, fault: Fault }

pub fn Refusal.message(self) -> Text {
  reason: Text = match @fault {
    :unknown_decision => "decision must be pair, apart, uphold or accept"
    :no_reason => "reason can't be empty"
    :not_a_row(column) => "{column} must be line numbers of that file's rows, separated by spaces"
    :repeated_row(column, row) => "{column} has {row} twice"
    :one_sided => "a pair or an apart needs a deal and a line"
    :names_nothing => "an uphold needs a deal or a line"
    :not_just_deals => "an accept needs a deal, and can't name a line"
    :many_to_many => "a pair can't have both several deals and several lines"
    :has_bonus => "a pair can't include a bonus"
    :mixed_signs => "a pair can't join a sale to a refund or a chargeback"
    :paired_twice(earlier) => "one of these rows is already in the pair on line {earlier}"
    :paired_and_apart(earlier) => "a deal and a line are both paired and apart, with line {earlier}"
    :upheld_twice(earlier) => "this reaches a row that's already upheld on line {earlier}"
    :accepted_and_decided(earlier) =>
      "an accept shares a deal with another accept, a pair or an uphold, with line {earlier}"
    :already_paired(deal, line) =>
      "deal list line {deal} can't be accepted, since it's paired with statement line {line}"
    :may_be_credited(deal, line) =>
      "deal list line {deal} can't be accepted while it could be statement line {line}, "
        + "so pair them instead or record that they're apart"
    :may_be_uncredited(deal, line) =>
      "deal list line {deal} can't be accepted while it could be statement line {line}, "
        + "so record that they're apart if it isn't"
  }

  "line {@row}: {reason}"
}

// A deal of no amount is a sale, and a line of no credit is neither a sale nor a chargeback.
fn Decision.has_mixed_signs(self) -> Bool {
  has_sale = @deals.any(deal => deal.amount >= 0) or @lines.any(line => line.credit > 0)
  has_return = @deals.any(deal => deal.amount < 0) or @lines.any(line => line.credit < 0)
  has_sale and has_return
}

// Whether the pair has rows on both sides and no bonus, and joins no sale to a refund or a
// chargeback.
pub spec fn Decision.is_sound_pair(self) -> Bool {
  @deals.size > 0 and @lines.size > 0 and every line in @lines {
    if line.credit == 0 {
      line.commission == 0
    } else {
      every deal in @deals { (deal.amount < 0) == (line.credit < 0) }
    }
  }
}

// What's wrong with the decision, whatever the others say.
fn Decision.fault(self) -> Fault? {
  claim if @kind is :pair and result is none { @is_sound_pair() }

  if @kind is :uphold {
    return if @deals.is_empty() and @lines.is_empty() { :names_nothing } else { none }
  }

  if @kind is :accept {
    return if @deals.is_empty() or not @lines.is_empty() { :not_just_deals } else { none }
  }

  if @deals.is_empty() or @lines.is_empty() { return :one_sided }
  if @kind is :apart { return none }
  if @deals.size > 1 and @lines.size > 1 { return :many_to_many }
  if @lines.any(line => line.is_bonus()) { return :has_bonus }
  if @has_mixed_signs() { :mixed_signs } else { none }
}

fn Decision.shares_deal(self, other: Decision) -> Bool { @deals.any(deal => other.deals.has(deal)) }
fn Decision.shares_line(self, other: Decision) -> Bool { @lines.any(line => other.lines.has(line)) }

// Whether this pair or accept leaves the other decision possible.
pub spec fn Decision.allows(self, other: Decision) -> Bool {
  no_deal = every deal in @deals { not other.deals.has(deal) }
  no_line = every line in @lines { not other.lines.has(line) }
  if @kind is :accept { return no_deal or other.kind is :apart }
  match other.kind {
    :pair => no_deal and no_line
    :apart => no_deal or no_line
    :uphold => true
    :accept => no_deal
  }
}

// Why the decision can't be obeyed along with an earlier one. Upholds can only be compared once the
// rows are paired.
fn Decision.clash(self, earlier: Decision) -> Fault? {
  claim (result is none)
    == ((if @kind is :pair | :accept { @allows(earlier) })
      and if earlier.kind is :pair | :accept { earlier.allows(self) })

  match (@kind, earlier.kind) {
    (:pair, :pair) if @shares_deal(earlier) or @shares_line(earlier) => :paired_twice(earlier.row)
    (:pair, :apart) | (:apart, :pair) if @shares_deal(earlier) and @shares_line(earlier) =>
      :paired_and_apart(earlier.row)
    (:accept, :accept | :pair | :uphold) | (:pair | :uphold, :accept) if @shares_deal(earlier) =>
      :accepted_and_decided(earlier.row)
    else => none
  }
}

pub spec fn Decision.names_deal(self, row: Int) -> Bool {
  any deal in @deals { deal.label.row == row }
}

pub spec fn Decision.names_line(self, row: Int) -> Bool {
  any line in @lines { line.label.row == row }
}

// Which rows each apart names, by their line numbers. It's indexed, since every deal meets every
// line.
type Aparts { by_deal: Map<Int, List<Size>> = Map(), with_line: Set<(Size, Int)> = Set() }

spec fn Aparts.has_deal(self, at: Size, row: Int) -> Bool {
  @by_deal.get(row) is some(aparts) and aparts.has(at)
}

// `position` is the apart's place among the decisions.
fn Aparts.add(edit self, position: Size, apart: Decision) {
  claim every at: Size {
    every row: Int {
      @has_deal(at, row)
        == ((old self).has_deal(at, row) or (at == position and apart.names_deal(row)))
    }
  }

  claim every at: Size {
    every row: Int {
      @with_line.has((at, row))
        == ((old @with_line).has((at, row)) or (at == position and apart.names_line(row)))
    }
  }

  for done, deal in apart.deals {
    invariant every at: Size {
      every row: Int {
        @has_deal(at, row)
          == ((old self).has_deal(at, row)
            or (at == position and any added in apart.deals[..done] { added.label.row == row }))
      }
    }

    @by_deal.get_or_insert(deal.label.row, []).push(position)
  }

  for done, line in apart.lines {
    invariant every at: Size {
      every row: Int {
        @with_line.has((at, row))
          == ((old @with_line).has((at, row))
            or (at == position and any added in apart.lines[..done] { added.label.row == row }))
      }
    }

    @with_line.add((position, line.label.row))
  }
}

// `all` is in the order of the file.
pub type Decisions { pub readonly all: List<Decision> = [], aparts: Aparts = Aparts {} }
  claim every decision in @all {
    if decision.kind is :pair { decision.is_sound_pair() }
  }

  // No row is in two pairs, and no deal and line are both paired and apart. Only an apart may share
  // a deal with an accept.
  claim every i, decision in @all {
    every j, other in @all {
      if decision.kind is :pair | :accept and i != j { decision.allows(other) }
    }
  }

  claim every row: Int {
    every at: Size {
      @aparts.has_deal(at, row)
        == (at < @all.size and @all[at].kind is :apart and @all[at].names_deal(row))
    }
  }

  claim every row: Int {
    every at: Size {
      @aparts.with_line.has((at, row))
        == (at < @all.size and @all[at].kind is :apart and @all[at].names_line(row))
    }
  }

pub fn Decisions.new() -> Decisions { Decisions {} }

pub spec fn Decisions.accepts_deal(self, deal: Deal) -> Bool {
  any accept in @all { accept.kind is :accept and accept.deals.has(deal) }
}

// Whether each pair's lines are rows of this statement, and it names none of them twice.
pub spec fn Decisions.are_about(self, lines: [Line]) -> Bool {
  every pair in @all {
    every line in pair.lines {
      if pair.kind is :pair { pair.lines.count_of(line) == lines.count_of(line) }
    }
  }
}

// Whether an apart names both rows.
pub spec fn Decisions.parts(self, deal: Deal, line: Line) -> Bool {
  any apart in @all {
    apart.kind is :apart and apart.deals.has(deal) and apart.lines.has(line)
  }
}

// Whether the deal and the line with these numbers can't be the same sale.
pub fn Decisions.keeps_apart(self, deal_row: Int, line_row: Int) -> Bool {
  claim result == any apart in @all {
    apart.kind is :apart and apart.names_deal(deal_row) and apart.names_line(line_row)
  }

  aparts = @aparts.by_deal.get(deal_row) else return false
  aparts.any(at => @aparts.with_line.has((at, line_row)))
}

fn Decisions.add(edit self, take decision: Decision) {
  // No decision is dropped.
  claim if succeeds { @all == old @all + [old decision] }
  claim fails
    == ((old decision).fault() is not none
      or any earlier in old @all { (old decision).clash(earlier) is not none })

  if decision.fault() is some(fault) { fail Refusal { row: decision.row, fault } }
  for earlier in @all {
    if decision.clash(earlier) is some(fault) { fail Refusal { row: decision.row, fault } }
  }

  if decision.kind is :apart { @aparts.add(@all.size, decision) }

  @all.push(decision)
}

// Reads a cell of line numbers, and returns those rows.
fn named_rows<T: Copy>(sheet: Sheet, column: Str, by_number: Map<Int, T>) -> List<T> {
  var rows = List<T>(), seen = Set<Int>()
  for word in unicode.words(sheet.text(column)) {
    not_a_row = Refusal { row: sheet.row(), fault: :not_a_row(column) }
    number = word.parse_digits(10) else fail not_a_row
    row = by_number.get(number) else fail not_a_row
    if seen.has(number) {
      fail Refusal { row: sheet.row(), fault: :repeated_row(column, number) }
    }

    seen.add(number)
    rows.push(row)
  }

  rows
}

// The decisions name rows of `deals` and `lines`.
pub fn parse(text: Str, deals: [Deal], lines: [Line]) -> Decisions {
  deals_by_number = Map.of(deals, deal => (deal.label.row, deal))
  lines_by_number = Map.of(lines, line => (line.label.row, line))
  var sheet = sheets.open_sheet(text, ["decision", "deals", "lines", "reason"])
  var decisions = Decisions()
  while sheet.next_row() {
    row = sheet.row()
    kind = Kind.from_name(sheet.text("decision").lower_ascii())
      else fail Refusal { row, fault: :unknown_decision }
    if sheet.text("reason").is_empty() { fail Refusal { row, fault: :no_reason } }
    decisions.add(Decision {
      row,
      kind,
      deals: named_rows(sheet, "deals", deals_by_number).sorted_by(deal => deal.label.row),
      lines: named_rows(sheet, "lines", lines_by_number).sorted_by(line => line.label.row),
      reason: sheet.text("reason"),
    })
  }

  decisions
}
