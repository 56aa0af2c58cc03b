// Judges how plausible it is that a deal and a statement line are the same sale.
import time
import ./decisions { Decisions }
import ./money { Money }
import ./names { Likeness, Name }
import ./pairing { Candidate }
import ./plans { Plan }
import ./references { Reference }
import ./sheets { Deal, Label, Line }

// The ways that a statement may have credited a deal: by the plan, or by a common mistake.
pub table Reading     | description: Str {
  by_plan             | "credited by the plan"
  unshared            | "shared deal credited in full"
  first_year          | "later years not credited"
  all_years           | "later years credited in full"
  halved              | "only half credited"
  unshared_first_year | "share ignored, and later years not credited"
  unshared_all_years  | "share ignored, and later years credited in full"
}

fn Reading.credit(self, deal: Deal, plan: Plan) -> Money {
  later = plan.later_years_percent
  match self {
    :by_plan => deal.credit(plan)
    :unshared => plans.credit(deal.amount, deal.months, 100, later)
    :first_year => plans.credit(deal.amount, deal.months, deal.share, 0)
    :all_years => plans.credit(deal.amount, deal.months, deal.share, 100)
    :halved => deal.credit(plan).div(2, :half_up)
    :unshared_first_year => plans.credit(deal.amount, deal.months, 100, 0)
    :unshared_all_years => plans.credit(deal.amount, deal.months, 100, 100)
  }
}

// A deal's credit under each reading, in the order of `Reading.all`.
fn possible_credits(deal: Deal, plan: Plan) -> List<Money> {
  Reading.all.map(reading => reading.credit(deal, plan))
}

// A cent's difference is allowed, since the company may round the other way.
pub fn credits_agree(a: Money, b: Money) -> Bool { (a - b).abs() <= 0.01 }

fn find_reading(possible: [Money], credit: Money) -> Reading? {
  Reading.all[try possible.find_where(expected => credits_agree(expected, credit))]
}

// Returns the first reading of the deal that gives the line's credit.
pub fn explain_credit(deal: Deal, line: Line, plan: Plan) -> Reading? {
  find_reading(possible_credits(deal, plan), line.credit)
}

// The grounds for a pair, from the weakest to the strongest, and how many days apart each allows.
table Grounds                     | max_days: Int? {
  bonus_by_name                   | 31
  bonus_by_reference              | none
  misread_credit_only             | 3
  similar_name_only               | 31
  credit_only                     | 3
  same_name_only                  | 31
  similar_name_and_misread_credit | 92
  same_name_and_misread_credit    | 92
  similar_name_and_credit         | 92
  same_name_and_credit            | 92
  same_reference                  | none
}

table grounds_from(likeness: Likeness, reading: Reading?) -> Grounds? {
  :same      | some(:by_plan) => :same_name_and_credit
  :same      | some(_)        => :same_name_and_misread_credit
  :same      | none           => :same_name_only
  :similar   | some(:by_plan) => :similar_name_and_credit
  :similar   | some(_)        => :similar_name_and_misread_credit
  :similar   | none           => :similar_name_only
  :unrelated | some(:by_plan) => :credit_only
  :unrelated | some(_)        => :misread_credit_only
  :unrelated | none           => none
}

// A row's file, and its line number there.
type Row = deal(Int) | line(Int)

// A label in the form that's compared. It's worked out once, since every deal meets every line.
pub type Identity { row: Row, name: Name, reference: Reference?, date: time.Date }

fn Identity.new(row: Row, label: Label) -> Identity {
  Identity { row, name: Name(label.customer), reference: label.reference, date: label.date }
}

pub fn Identity.of_deal(deal: Deal) -> Identity { Identity(:deal(deal.label.row), deal.label) }
pub fn Identity.of_line(line: Line) -> Identity { Identity(:line(line.label.row), line.label) }

// Two rows that are apart are treated as if their references differed.
fn Identity.is_apart_from(self, other: Identity, decided: Decisions) -> Bool {
  match (@row, other.row) {
    (:deal(deal), :line(line)) | (:line(line), :deal(deal)) => decided.keeps_apart(deal, line)
    (:deal(_), :deal(_)) | (:line(_), :line(_)) => false
  }
}

pub fn Identity.may_share_customer(self, other: Identity, decided: Decisions) -> Bool {
  (@reference is not none and @reference == other.reference and not @is_apart_from(other, decided))
    or names.compare(@name, other.name) is not :unrelated
}

// Whether the rows are known to be different orders, since their refs differ or they're apart.
pub fn Identity.is_other_order(self, other: Identity, decided: Decisions) -> Bool {
  (@reference is not none and other.reference is not none and @reference != other.reference)
    or @is_apart_from(other, decided)
}

const max_days_to_explain = 31

// Whether the line could be the payment for this deal from another quarter, whatever their credits.
pub fn Identity.may_explain(self, line: Identity, decided: Decisions) -> Bool {
  time.days_between(@date, line.date).abs() <= max_days_to_explain
    and not @is_other_order(line, decided)
    and names.compare(@name, line.name) is not :unrelated
}

// More days than lie between any two dates, so that a nearer date never outweighs better grounds.
const points_per_grade = 10_000_000

// Returns none if the two can't be the same sale. A deal from another quarter was probably paid
// then, so its customer's name alone doesn't bring it into this one.
fn plausibility(
  deal: Identity,
  line: Identity,
  reading: Reading?,
  is_in_quarter: Bool,
  is_bonus: Bool,
) -> Int? {
  // A bonus ranks below every other line.
  spec best_for_bonus = Int(Grounds.bonus_by_reference) * points_per_grade
  claim if result is some(points) { is_bonus == (points <= best_for_bonus) }

  // Where both rows have a reference it decides, and a shared one outranks all other grounds.
  spec best_without_reference = Int(Grounds.same_name_and_credit) * points_per_grade
  claim if deal.reference is some(ours) and line.reference is some(theirs) {
    if ours == theirs {
      result is some(points) and (is_bonus or points > best_without_reference)
    } else {
      result is none
    }
  } else {
    if result is some(points) {
      points <= best_without_reference and (is_in_quarter or reading is not none)
    }
  }

  days = time.days_between(deal.date, line.date).abs()
  grounds = if deal.reference is some(ours) and line.reference is some(theirs) {
    if ours != theirs { return none }
    if is_bonus { Grounds.bonus_by_reference } else { Grounds.same_reference }
  } else if is_bonus {
    if not is_in_quarter or names.compare(deal.name, line.name) is :unrelated { return none }
    Grounds.bonus_by_name
  } else {
    if reading is none and not is_in_quarter { return none }
    try grounds_from(names.compare(deal.name, line.name), reading)
  }

  if grounds.max_days is some(limit) and days > limit { return none }

  // An order's items may share its reference, and then their credits tell them apart.
  extra_grades = if grounds is :same_reference { credit_grade(reading) } else { 0 }
  (Int(grounds) + extra_grades) * points_per_grade - days
}

table credit_grade(reading: Reading?) -> Int {
  some(:by_plan) => 2
  some(_)        => 1
  none           => 0
}

fn signs_fit(deal: Deal, line: Line) -> Bool {
  line.credit == 0 or (line.credit < 0) == (deal.amount < 0)
}

// How plausible a pair is, from its two rows alone, unless they're apart. A positive amount never
// pairs with a negative, and a chargeback pairs only with a refund.
spec fn judged(deal: Deal, line: Line, plan: Plan, decided: Decisions) -> Int? {
  opaque

  if (deal.amount >= 0 and line.credit < 0) or (deal.amount < 0 and line.credit > 0) { return none }
  if decided.keeps_apart(deal.label.row, line.label.row) { return none }
  reading = explain_credit(deal, line, plan)
  plausibility(
    Identity.of_deal(deal),
    Identity.of_line(line),
    reading,
    plan.covers(deal.label.date),
    line.is_bonus(),
  )
}

// Whether `candidates` has every plausible pair before this deal and line, and no other.
spec fn has_pairs_before(
  candidates: [Candidate],
  deals: [Deal],
  lines: [Line],
  plan: Plan,
  decided: Decisions,
  deal_at: Int,
  line_at: Int,
) -> Bool {
  (every found in candidates {
    found.deal < deals.size
      and found.line < lines.size
      and (found.deal < deal_at or (found.deal == deal_at and found.line < line_at))
      and judged(deals[found.deal], lines[found.line], plan, decided) == found.plausibility
      and candidates.count_of(found) == 1
  })
    and every d, deal in deals {
      every l, line in lines {
        if (d < deal_at or (d == deal_at and l < line_at))
            and judged(deal, line, plan, decided) is not none {
          any found in candidates { found.deal == d and found.line == l }
        }
      }
    }
}

pub fn find_candidates(
  deals: [Deal],
  lines: [Line],
  plan: Plan,
  decided: Decisions,
) -> List<Candidate> {
  // No partner is overlooked, which could hide a tie, and none is listed twice, which would make
  // one.
  claim has_pairs_before(result, deals, lines, plan, decided, deals.size, 0)
  claim every found in result {
    lines[found.line].credit == 0
      or (lines[found.line].credit < 0) == (deals[found.deal].amount < 0)
  }

  claim every found in result { not decided.parts(deals[found.deal], lines[found.line]) }

  line_identities = lines.map(line => Identity.of_line(line))
  var candidates = List<Candidate>()
  for deal_at, deal in deals {
    identity = Identity.of_deal(deal)
    possible = possible_credits(deal, plan)
    is_in_quarter = plan.covers(deal.label.date)
    for line_at, line in lines {
      invariant has_pairs_before(candidates, deals, lines, plan, decided, deal_at, line_at)

      if not signs_fit(deal, line) { continue }
      reading = find_reading(possible, line.credit)
      points = plausibility(
        identity,
        line_identities[line_at],
        reading,
        is_in_quarter,
        line.is_bonus(),
      ) else continue
      if decided.keeps_apart(deal.label.row, line.label.row) { continue }
      candidates.push(Candidate { deal: deal_at, line: line_at, plausibility: points })
    }
  }

  candidates
}
