// The commission plan: its quarter, its rates, and how much of a contract counts as sales.
import json { Json }
import time { Date }
import ./money { Amount, Money, Percent, Percentage, whole }
import ./rates { Level, Rates }

pub data Plan {
  first_day: Date,
  last_day: Date,
  opening_sales: Amount,
  later_years_percent: Percent,
  rates: Rates,
}

pub fn Plan.covers(self, date: Date) -> Bool { @first_day <= date and date <= @last_day }

// Whether `cents` is the whole number nearest to `exact / scale`, with a half going away from zero.
spec fn is_nearest(cents: Int, exact: Int, scale: Int) -> Bool {
  twice_error = 2 * (cents * scale - exact)
  if exact < 0 { -scale <= twice_error < scale } else { -scale < twice_error <= scale }
}

// A contract's length. A century keeps the product in `credit` within 128 bits.
pub type Months = Int where 1 <= it <= 1200

// Whether `given` is the share of the first year and of what counts of the rest, rounded once.
pub spec fn is_credit(
  given: Money,
  amount: Money,
  months: Int,
  share: Percent,
  later_years_percent: Percent,
) -> Bool {
  first_year = amount.units * min(months, 12) * whole
  later_years = amount.units * (months - min(months, 12)) * later_years_percent.units
  is_nearest(given.units, (first_year + later_years) * share.units, months * whole * whole)
}

// What a contract worth `amount` in all adds to one person's sales. Its first twelve months count
// in full, and the rest at `later_years_percent`.
pub fn credit(
  amount: Amount,
  months: Months,
  share: Percent,
  later_years_percent: Percent,
) -> Money {
  // Nobody is credited with more than the contract is worth.
  claim min(amount.units, 0) <= result.units <= max(amount.units, 0)

  claim is_credit(result, amount, months, share, later_years_percent)

  // An ordinary deal counts in full.
  claim if share == 100 and (months <= 12 or later_years_percent == 100) { result == amount }

  counted_months = min(months, 12) * whole + max(months - 12, 0) * later_years_percent.units
  exact = i128(amount.units) * (share.units * counted_months)
  Money.units(Int(exact.div_round(months * whole * whole, :half_up) else never))
}

type Quota = Amount where it > 0, "must be above 0"
type QuotaPercent = Percentage where it > 0, "must be above 0"

data LevelJson { quota_percent: QuotaPercent, rate: Percent }

data PlanJson {
  first_day: Date,
  last_day: Date,
  quota: Quota,
  base_rate: Percent,
  levels: List<LevelJson>,
  later_years_percent: Percent = 0,
  opening_sales: Amount = 0,
}

PlanJson is Json

pub table Problem     | message: Str {
  ends_before_start   | "last_day is before first_day"
  level_too_large     | "a level is too large"
  levels_out_of_order | "each level must be above the one before it"
  rate_falls          | "a level's rate is lower than the one before it"
}

// Whether `level` is the written one, at the nearest cent to its percentage of the quota.
spec fn is_level(level: Level, written: LevelJson, quota: Money) -> Bool {
  level.rate == written.rate
    and is_nearest(level.sales.units, quota.units * written.quota_percent.units, whole)
}

fn from_written(written: PlanJson) -> Plan {
  claim if succeeds {
    result.first_day == written.first_day
      and result.last_day == written.last_day
      and result.opening_sales == written.opening_sales
      and result.later_years_percent == written.later_years_percent
      and result.rates.base_rate == written.base_rate
      and result.rates.levels.size == written.levels.size
      and every at, level in result.rates.levels {
        is_level(level, written.levels[at], written.quota)
      }
  }

  // Selling more never lowers the rate.
  claim if succeeds {
    every at, level in result.rates.levels {
      level.rate >= if at == 0 { result.rates.base_rate } else { result.rates.levels[at - 1].rate }
    }
  }

  if written.last_day < written.first_day { fail Problem.ends_before_start }

  var levels = List<Level>(), previous = Level { sales: 0, rate: written.base_rate }
  for level in written.levels {
    exact = written.quota.mul_div(level.quota_percent.units, whole, :half_up)
    sales = exact else fail Problem.level_too_large
    if sales <= previous.sales { fail Problem.levels_out_of_order }
    if level.rate < previous.rate { fail Problem.rate_falls }
    previous = Level { sales, rate: level.rate }
    levels.push(previous)
  }

  Plan {
    first_day: written.first_day,
    last_day: written.last_day,
    opening_sales: written.opening_sales,
    later_years_percent: written.later_years_percent,
    rates: Rates { base_rate: written.base_rate, levels },
  }
}

pub fn parse(text: Str) -> Plan { from_written(json.decode_strict<PlanJson>(text)) }
