// Commission rates that rise with sales, and what a deal earns at them.
import ./money { Money, Percent, whole }

// `rate` is paid on the sales above `sales`, as far as the next level.
pub data Level { sales: Money, rate: Percent }

pub data Rates { base_rate: Percent, levels: List<Level> }
  where every i in 0..@levels.size {
    every j in 0..i { @levels[j].sales < @levels[i].sales }
  }

// The stretch of the running sales total from `low` to `high`, which is all paid at one rate.
pub data Part { low: Money, high: Money, rate: Percent }

pub fn Part.size(self) -> Money { @high - @low }

// Whether `rate` is that of the highest level that `sales` has reached.
spec fn Rates.is_rate_at(self, sales: Money, rate: Percent) -> Bool {
  (rate == @base_rate and every level in @levels { sales < level.sales })
    or any i in 0..@levels.size {
      rate == @levels[i].rate
        and @levels[i].sales <= sales
        and (i + 1 == @levels.size or sales < @levels[i + 1].sales)
    }
}

// Divides a deal at each level that it crosses, lowest part first. `sales` is the total before it.
// A negative credit goes back down through the same levels.
pub fn Rates.divide(self, sales: Money, credit: Money) -> List<Part> {
  // No cent of the deal is lost or counted twice.
  claim result.sum(part => part.high.units - part.low.units) == max(credit.units, -credit.units)
  claim every part in result {
    min(sales, sales + credit) <= part.low < part.high <= max(sales, sales + credit)
  }

  claim every i in 1..result.size { result[i - 1].high == result[i].low }

  // No part reaches across a level, and each has its own level's rate.
  claim every part in result {
    every level in @levels { not (part.low < level.sales < part.high) }
  }

  claim every part in result { @is_rate_at(part.low, part.rate) }

  high = max(sales, sales + credit)
  var low = min(sales, sales + credit), rate = @base_rate, parts = List<Part>()
  for at, level in @levels {
    invariant if at == 0 {
      rate == @base_rate
    } else {
      rate == @levels[at - 1].rate and @levels[at - 1].sales <= low
    }

    if level.sales >= high { break }
    if level.sales > low {
      parts.push(Part { low, high: level.sales, rate })
      low = level.sales
    }

    rate = level.rate
  }

  if low < high { parts.push(Part { low, high, rate }) }
  parts
}

// What a deal earns after `sales` of earlier deals. Its parts are added exactly, and then rounded
// once, with half a cent going away from zero.
pub fn Rates.commission(self, sales: Money, credit: Money) -> Money {
  var exact: i128 = 0
  for part in @divide(sales, credit) { exact += i128(part.size().units) * part.rate.units }
  earned = Money.units(Int(exact.div_round(whole, :half_up) else never))
  if credit < 0 { -earned } else { earned }
}
