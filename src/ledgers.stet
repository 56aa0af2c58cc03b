// Corrects a quarter's sales one at a time, and traces what each correction does to the later ones.
import ./money { Money }
import ./rates { Rates }

pub data Entry { credit: Money, commission: Money }

// The entries are in date order. A deal that the statement lacks starts as an entry of zeros.
pub data Ledger { rates: Rates, opening_sales: Money, entries: List<Entry> }

// A later entry whose commission changed. `sales` was the total before it, until the correction.
pub data Shift { at: Size, sales: Money, credit: Money, change: Money }

// What correcting the entry at `at` did. `sales` is the total before that entry.
pub data Effect { at: Size, sales: Money, was: Entry, now: Entry, shifts: List<Shift> }

pub fn Effect.added_sales(self) -> Money { @now.credit - @was.credit }
pub fn Effect.direct(self) -> Money { @now.commission - @was.commission }
pub fn Effect.on_later_deals(self) -> Money { @shifts.sum(shift => shift.change) }

pub spec fn Effect.cents(self) -> Int {
  @now.commission.units - @was.commission.units + @shifts.sum(shift => shift.change.units)
}

pub fn Effect.total(self) -> Money {
  claim result.units == @cents()

  @direct() + @on_later_deals()
}

pub spec fn Ledger.cents(self) -> Int { @entries.sum(entry => entry.commission.units) }

pub fn Ledger.commission(self) -> Money {
  claim result.units == @cents()

  @entries.sum(entry => entry.commission)
}

pub fn Ledger.sales_before(self, at: Size) -> Money {
  @opening_sales + @entries[..at].sum(entry => entry.credit)
}

// Moves the entries from `first` on, which started at `sales`, up the plan's levels by
// `added_sales`. Each gets the difference that the plan makes, so an error of its own stays for its
// own correction.
fn Ledger.shift(edit self, first: Size, sales: Money, added_sales: Money) -> List<Shift> {
  require first <= @entries.size
  claim @cents() == (old self).cents() + result.sum(shift => shift.change.units)
  claim @rates == old @rates and @opening_sales == old @opening_sales
  claim @entries.size == old @entries.size and @entries[..first] == (old @entries)[..first]
  claim every at, entry in @entries { entry.credit == (old @entries)[at].credit }
  claim every shift in result { shift.at >= first }
  claim if added_sales == 0 { result.is_empty() }

  var shifts = List<Shift>(), reached = sales
  if added_sales == 0 { return shifts }
  for at in first..@entries.size {
    credit = @entries[at].credit
    change = @rates.commission(reached + added_sales, credit) - @rates.commission(reached, credit)
    if change != 0 {
      @entries[at].commission += change
      shifts.push(Shift { at, sales: reached, credit, change })
    }

    reached += credit
  }

  shifts
}

// Gives one entry this credit, and the commission that the plan pays for it.
fn Ledger.correct(edit self, at: Size, credit: Money) -> Effect {
  claim @cents() == (old self).cents() + result.cents()
  claim @entries.size == old @entries.size and @entries[..at] == (old @entries)[..at]
  claim result.now
    == Entry { credit, commission: (old @rates).commission((old self).sales_before(at), credit) }
  claim @entries[at] == result.now

  sales = @sales_before(at)
  was = @entries[at]
  now = Entry { credit, commission: @rates.commission(sales, credit) }
  @entries[at] = now
  shifts = @shift(at + 1, sales + was.credit, credit - was.credit)
  Effect { at, sales, was, now, shifts }
}

// Corrects each entry that's given a credit, and returns the effects of those that were wrong.
pub fn Ledger.correct_in_order(edit self, credits: [Money?]) -> List<Effect> {
  require credits.size == @entries.size
  claim @entries.size == old @entries.size
  claim @cents() == (old self).cents() + result.sum(effect => effect.cents())
  claim every effect in result {
    effect.at < credits.size and credits[effect.at] == effect.now.credit
  }

  claim every i in 1..result.size { result[i - 1].at < result[i].at }
  claim every effect in result {
    every shift in effect.shifts { shift.at > effect.at }
  }

  var effects = List<Effect>()
  for at, wanted in credits {
    credit = wanted else continue
    effect = @correct(at, credit)
    if effect.was != effect.now { effects.push(effect) }
  }

  effects
}
