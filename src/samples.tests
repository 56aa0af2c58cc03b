// Short ways to write a plan, deals and lines in tests.
import time { Date }
import ./money { Amount, Percent }
import ./plans { Months, Plan }
import ./rates { Level, Rates }
import ./references
import ./sheets { Deal, Label, Line }

// It pays 5% up to 100,000, then 8% up to 150,000, and then 12%.
pub const plan = Plan {
  first_day: Date { year: 2026, month: 10, day: 1 },
  last_day: Date { year: 2026, month: 12, day: 31 },
  opening_sales: 0,
  later_years_percent: 25,
  rates: Rates {
    base_rate: 5,
    levels: [Level { sales: 100_000, rate: 8 }, Level { sales: 150_000, rate: 12 }],
  },
}

// `day` counts from the start of the quarter, and "Acme#7" is Acme with the reference 7.
fn label(day: Int, customer: Str) -> Label {
  (name, reference) = customer.cut('#')
  date = plan.first_day.plus_days(day) else panic("the day is near the quarter")
  Label { row: 2, date, customer: name, reference: references.parse(reference else "") }
}

pub fn sold(
  day: Int,
  customer: Str,
  amount: Amount,
  months: Months = 12,
  share: Percent = 100,
) -> Deal {
  Deal { label: label(day, customer), amount, months, share }
}

pub fn paid(day: Int, customer: Str, credit: Amount, commission: Amount = 0) -> Line {
  Line { label: label(day, customer), credit, commission }
}
