// Commission rates that rise with sales, and what a deal earns at them.
import ./money { Money, Percent, whole }

// `rate` is paid on the sales above `sales`, as far as the next level.
pub data Level { sales: Money, rate: Percent }

pub data Rates { base_rate: Percent, levels: List<Level> }
  where every i in 0..@levels.size {
    every j in 0..i { @levels[j].sales < @levels[i].sales }
  }

// The stretch of the running sales total from `low` to `high`, which is all paid at one rate.
pub data Part { low: Money, high: Money, rate: Percent }

pub fn Part.size(self) -> Money { @high - @low }

// Whether `rate` is that of the highest level that `sales` has reached.
spec fn Rates.is_rate_at(self, sales: Money, rate: Percent) -> Bool {
  (rate == @base_rate and every level in @levels { sales < level.sales })
    or any i in 0..@levels.size {
      rate == @levels[i].rate
        and @levels[i].sales <= sales
        and (i + 1 == @levels.size or sales < @levels[i + 1].sales)
    }
}

// What the plan pays on the cent of sales that follows a total of `cents`, in millionths of a cent.
spec fn Rates.pay_on_cent(self, cents: Int) -> Int {
  claim 0 <= result <= whole

  match @levels.find_last_where(level => level.sales.units <= cents) {
    some(at) => @levels[at].rate.units
    none => @base_rate.units
  }
}

spec fn Rates.pay_between(self, low: Int, high: Int) -> Int {
  opaque

  range_list(low, high).sum(cents => @pay_on_cent(cents))
}

// What the plan pays for a deal, in cents. It's worked out a cent of sales at a time, and not from
// `divide`, so that the claims which use it don't share the code's mistakes.
pub spec fn Rates.pay(self, sales: Int, credit: Int) -> Int {
  opaque

  if credit < 0 {
    -((@pay_between(sales + credit, sales) + whole / 2) / whole)
  } else {
    (@pay_between(sales, sales + credit) + whole / 2) / whole
  }
}

proof fn pay_at_one_rate(rates: Rates, start: Int, low: Int, high: Int, rate: Int) {
  require start <= low <= high, every cents in low..high { rates.pay_on_cent(cents) == rate }
  claim rates.pay_between(start, high) == rates.pay_between(start, low) + (high - low) * rate
  decreases high - low

  if low < high { pay_at_one_rate(rates, start, low, high - 1, rate) }
}

// Divides a deal at each level that it crosses, lowest part first. `sales` is the total before it.
// A negative credit goes back down through the same levels.
pub fn Rates.divide(self, sales: Money, credit: Money) -> List<Part> {
  // No cent of the deal is lost or counted twice.
  claim result.sum(part => part.high.units - part.low.units) == max(credit.units, -credit.units)
  claim every part in result {
    min(sales, sales + credit) <= part.low < part.high <= max(sales, sales + credit)
  }

  claim every i in 1..result.size { result[i - 1].high == result[i].low }

  // No part reaches across a level, and each has its own level's rate.
  claim every part in result {
    every level in @levels { not (part.low < level.sales < part.high) }
  }

  claim every part in result { @is_rate_at(part.low, part.rate) }

  // Together, the parts earn what their cents would earn one by one.
  claim result.sum(part => (part.high.units - part.low.units) * part.rate.units)
    == @pay_between(min(sales, sales + credit).units, max(sales, sales + credit).units)

  high = max(sales, sales + credit)
  var low = min(sales, sales + credit), rate = @base_rate, parts = List<Part>()
  spec start = low.units
  for at, level in @levels {
    invariant parts.sum(part => (part.high.units - part.low.units) * part.rate.units)
      == @pay_between(start, low.units)
    invariant if at == 0 {
      rate == @base_rate
    } else {
      rate == @levels[at - 1].rate and @levels[at - 1].sales <= low
    }

    if level.sales >= high { break }
    if level.sales > low {
      proof pay_at_one_rate(self, start, low.units, level.sales.units, rate.units)
      parts.push(Part { low, high: level.sales, rate })
      low = level.sales
    }

    rate = level.rate
  }

  proof pay_at_one_rate(self, start, low.units, high.units, rate.units)
  if low < high { parts.push(Part { low, high, rate }) }
  parts
}

// What a deal earns after `sales` of earlier deals. Its parts are added exactly, and then rounded
// once, with half a cent going away from zero.
pub fn Rates.commission(self, sales: Money, credit: Money) -> Money {
  claim result.units == @pay(sales.units, credit.units)

  // A sale never costs commission or earns more than itself, and a chargeback never pays.
  claim min(credit.units, 0) <= result.units <= max(credit.units, 0)

  var exact: i128 = 0
  for part in @divide(sales, credit) { exact += i128(part.size().units) * part.rate.units }
  earned = Money.units(Int(exact.div_round(whole, :half_up) else never))
  if credit < 0 { -earned } else { earned }
}
