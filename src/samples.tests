// Short ways to write a plan, deals, lines and decisions in tests, and to run each stage on them.
import time { Date }
import ./decisions { Decisions }
import ./disputes { Findings }
import ./items { Item }
import ./matching { Matching }
import ./money { Amount, Percent }
import ./plans { Months, Plan }
import ./rates { Level, Rates }
import ./references
import ./sheets { Deal, Label, Line }
import ./timeline

// It pays 5% up to 100,000, then 8% up to 150,000, and then 12%.
pub const plan = Plan {
  first_day: Date { year: 2026, month: 10, day: 1 },
  last_day: Date { year: 2026, month: 12, day: 31 },
  opening_sales: 0,
  later_years_percent: 25,
  rates: Rates {
    base_rate: 5,
    levels: [Level { sales: 100_000, rate: 8 }, Level { sales: 150_000, rate: 12 }],
  },
}

// `day` counts from the start of the quarter, and "Acme#7" is Acme with the reference 7.
fn label(day: Int, customer: Str) -> Label {
  (name, reference) = customer.cut('#')
  date = plan.first_day.plus_days(day) else panic("the day is near the quarter")
  Label { row: 2, date, customer: name, reference: references.parse(reference else "") }
}

pub fn sold(
  day: Int,
  customer: Str,
  amount: Amount,
  months: Months = 12,
  share: Percent = 100,
) -> Deal {
  Deal { label: label(day, customer), amount, months, share }
}

pub fn paid(day: Int, customer: Str, credit: Amount, commission: Amount = 0) -> Line {
  Line { label: label(day, customer), credit, commission }
}

// The rows of a quarter's two files.
pub data Files { deals: List<Deal>, lines: List<Line> }

// Gives each row its line number, from 2.
pub fn numbered(take deals: List<Deal>, take lines: List<Line>) -> Files {
  for at in 0..deals.size { deals[at].label.row = at + 2 }
  for at in 0..lines.size { lines[at].label.row = at + 2 }
  Files { deals, lines }
}

// Each of `rows` is a decision without its reason, such as "pair,2,2 3".
pub fn Files.decide(self, rows: [Str]) -> Decisions {
  text = "decision,deals,lines,reason\n" + rows.map(row => "{row},why\n").join("")
  decisions.parse(text, @deals, @lines)
}

// A quarter's rows under the sample plan, and the decisions about them.
pub data Quarter { deals: List<Deal>, lines: List<Line>, decided: Decisions }

// `rows` has the decisions, which name the deals and lines by their line numbers, from 2.
pub fn Quarter.new(deals: [Deal], lines: [Line], rows: [Str] = []) -> Quarter {
  files = numbered(deals, lines)
  Quarter { deals: files.deals, lines: files.lines, decided: files.decide(rows) }
}

pub fn Quarter.matched(self) -> Matching { matching.find(@deals, @lines, plan, @decided) }
pub fn Quarter.items(self) -> List<Item> { timeline.build(@deals, @lines, plan, @decided) }

pub fn Quarter.findings(self, complaint: Amount? = none) -> Findings {
  disputes.explain(@deals, @lines, plan, complaint, @decided)
}
