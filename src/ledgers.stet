// Corrects a quarter's sales one at a time, and traces what each correction does to the later ones.
part proofs/ledgers

import ./money { Money }
import ./rates { Rates }

// With `keeps_commission`, correcting an earlier entry has no effect on this one.
pub data Entry { credit: Money, commission: Money, keeps_commission: Bool = false }

// The entries are in date order. A deal that the statement lacks starts as an entry of zeros.
pub data Ledger { rates: Rates, opening_sales: Money, entries: List<Entry> }

// A later entry whose commission changed. `sales` was the total before it, until the correction.
pub data Shift { at: Size, sales: Money, credit: Money, change: Money }

// What correcting the entry at `at` did. `sales` is the total before that entry.
pub data Effect { at: Size, sales: Money, was: Entry, now: Entry, shifts: List<Shift> }

pub fn Effect.added_sales(self) -> Money { @now.credit - @was.credit }
pub fn Effect.direct(self) -> Money { @now.commission - @was.commission }
pub fn Effect.on_later_deals(self) -> Money { @shifts.sum(shift => shift.change) }

pub spec fn Effect.cents(self) -> Int {
  @now.commission.units - @was.commission.units + @shifts.sum(shift => shift.change.units)
}

pub fn Effect.total(self) -> Money {
  claim result.units == @cents()

  @direct() + @on_later_deals()
}

// What these shifts add to the entry at `at`, in cents.
spec fn gain(shifts: [Shift], at: Int) -> Int {
  shifts.sum(shift => if shift.at == at { shift.change.units } else { 0 })
}

// What the entry at `at` gains from corrections to earlier entries, in cents.
pub spec fn total_gain(effects: [Effect], at: Int) -> Int {
  effects.sum(effect => gain(effect.shifts, at))
}

pub spec fn Ledger.cents(self) -> Int { @entries.sum(entry => entry.commission.units) }

pub fn Ledger.commission(self) -> Money {
  claim result.units == @cents()

  @entries.sum(entry => entry.commission)
}

// The total of sales before the entry at `at`, in cents.
pub spec fn Ledger.sales_at(self, at: Int) -> Int {
  require 0 <= at <= @entries.size

  @opening_sales.units + @entries[..at].sum(entry => entry.credit.units)
}

// What the plan pays for the entry at `at`, if corrections add `moved` cents of sales before it.
pub spec fn Ledger.pay_at(self, at: Int, moved: Int) -> Int {
  require 0 <= at < @entries.size

  @rates.pay(@sales_at(at) + moved, @entries[at].credit.units)
}

// The entry's commission after such corrections, which still has any error of its own.
pub spec fn Ledger.commission_at(self, at: Int, moved: Int) -> Int {
  require 0 <= at < @entries.size

  stated = @entries[at].commission.units
  if @entries[at].keeps_commission { stated } else { stated + @pay_at(at, moved) - @pay_at(at, 0) }
}

// Whether `shifts` has just those entries from `first` on whose commission changes when `added`
// cents go before them on top of `moved`, each once and with that change.
pub spec fn Ledger.has_shifts(self, shifts: [Shift], first: Size, moved: Int, added: Int) -> Bool {
  (every i in 1..shifts.size { shifts[i - 1].at < shifts[i].at })
    and (every shift in shifts {
      first <= shift.at < @entries.size
        and shift.sales.units == @sales_at(shift.at) + moved
        and shift.credit == @entries[shift.at].credit
        and shift.change.units
          == @commission_at(shift.at, moved + added) - @commission_at(shift.at, moved)
        and shift.change != 0
    })
    and every at in first..@entries.size {
      if @commission_at(at, moved + added) != @commission_at(at, moved) {
        any shift in shifts { shift.at == at }
      }
    }
}

// Whether every figure in `effect` is right, after earlier corrections have added `moved` cents.
pub spec fn Ledger.has_effect(self, effect: Effect, moved: Int) -> Bool {
  added = effect.now.credit.units - effect.was.credit.units
  effect.at < @entries.size
    and effect.sales.units == @sales_at(effect.at) + moved
    and effect.was.credit == @entries[effect.at].credit
    and effect.was.commission.units == @commission_at(effect.at, moved)
    and effect.now.commission.units == @rates.pay(effect.sales.units, effect.now.credit.units)
    and @has_shifts(effect.shifts, effect.at + 1, moved, added)
}

// Whether the entries from `first` on are those of `start`, with `moved` more cents before them.
spec fn Ledger.is_moved(self, start: Ledger, first: Size, moved: Int) -> Bool {
  @rates == start.rates
    and @entries.size == start.entries.size
    and every at in first..@entries.size {
      @entries[at].credit == start.entries[at].credit
        and @entries[at].keeps_commission == start.entries[at].keeps_commission
        and @sales_at(at) == start.sales_at(at) + moved
        and @entries[at].commission.units == start.commission_at(at, moved)
    }
}

pub fn Ledger.sales_before(self, at: Size) -> Money {
  claim result.units == @sales_at(at)

  @opening_sales + @entries[..at].sum(entry => entry.credit)
}

// Whether the entry at `at` was paid more than a cent away from what the plan pays for it.
pub fn Ledger.is_off_plan(self, at: Size) -> Bool {
  entry = @entries[at]
  (entry.commission - @rates.commission(@sales_before(at), entry.credit)).abs() > 0.01
}

// Moves the entries from `first` on, which started at `sales`, up the plan's levels by
// `added_sales`. Unless it keeps its commission, each gets the difference that the plan makes, so
// an error of its own stays for its own correction.
fn Ledger.shift(edit self, first: Size, sales: Money, added_sales: Money) -> List<Shift> {
  require first <= @entries.size
  proved require sales.units == @sales_at(first)
  claim @cents() == (old self).cents() + result.sum(shift => shift.change.units)
  claim @rates == old @rates and @opening_sales == old @opening_sales
  claim @entries.size == old @entries.size and @entries[..first] == (old @entries)[..first]
  claim every at, entry in @entries {
    entry.credit == (old @entries)[at].credit
      and entry.keeps_commission == (old @entries)[at].keeps_commission
  }

  claim every shift in result { shift.at >= first }
  claim if added_sales == 0 { result.is_empty() }
  claim (old self).has_shifts(result, first, 0, added_sales.units)
  claim every at in first..@entries.size {
    @entries[at].commission.units == (old self).commission_at(at, added_sales.units)
  }

  claim every at, entry in @entries {
    entry.commission.units == (old @entries)[at].commission.units + gain(result, at)
  }

  var shifts = List<Shift>(), reached = sales
  if added_sales == 0 { return shifts }
  spec start = self
  for at in first..@entries.size {
    invariant reached.units == start.sales_at(at)

    credit = @entries[at].credit
    change = @rates.commission(reached + added_sales, credit) - @rates.commission(reached, credit)
    if change != 0 and not @entries[at].keeps_commission {
      @entries[at].commission += change
      shifts.push(Shift { at, sales: reached, credit, change })
    }

    reached += credit
  }

  shifts
}

// Gives one entry this credit, and the commission that the plan pays for it.
fn Ledger.correct(edit self, at: Size, credit: Money) -> Effect {
  claim @cents() == (old self).cents() + result.cents()
  claim @entries.size == old @entries.size and @entries[..at] == (old @entries)[..at]
  claim result.now == Entry {
    ..result.was,
    credit,
    commission: (old @rates).commission((old self).sales_before(at), credit),
  }

  claim @entries[at] == result.now
  claim every other, entry in @entries {
    if other != at {
      entry.commission.units == (old @entries)[other].commission.units + gain(result.shifts, other)
    }
  }

  claim @opening_sales == old @opening_sales
  claim result.at == at and (old self).has_effect(result, 0)
  claim @is_moved(old self, at + 1, credit.units - (old @entries)[at].credit.units)

  sales = @sales_before(at)
  was = @entries[at]
  now = Entry { ..was, credit, commission: @rates.commission(sales, credit) }
  shifts = @shift(at + 1, sales + was.credit, credit - was.credit)
  @entries[at] = now
  Effect { at, sales, was, now, shifts }
}

// What giving the entries before `at` these credits adds to sales, in cents.
pub spec fn Ledger.added_before(self, at: Int, credits: [Money?]) -> Int {
  require at <= @entries.size == credits.size
  decreases at

  if at <= 0 { return 0 }
  stated = @entries[at - 1].credit
  @added_before(at - 1, credits) + (credits[at - 1] else stated).units - stated.units
}

// Whether the entry at `at` is given another credit, or doesn't earn what the plan pays once the
// entries before it are corrected.
pub spec fn Ledger.is_wrong(self, at: Int, credits: [Money?]) -> Bool {
  require 0 <= at < @entries.size == credits.size

  moved = @added_before(at, credits)
  credits[at] is some(credit)
    and (credit != @entries[at].credit or @commission_at(at, moved) != @pay_at(at, moved))
}

// Whether the entry at `at` has `credit` and earns what the plan pays for it. With no `credit`, it
// has to keep the credit that it had in `start`, and either its commission or its error, as
// `keeps_commission` says.
pub spec fn Ledger.is_corrected(self, start: Ledger, at: Int, credit: Money?) -> Bool {
  require 0 <= at < @entries.size == start.entries.size

  was = start.entries[at]
  if credit is none and was.keeps_commission { return @entries[at] == was }
  error = if credit is none { was.commission.units - start.pay_at(at, 0) } else { 0 }
  @entries[at].credit == (credit else was.credit)
    and @entries[at].keeps_commission == was.keeps_commission
    and @entries[at].commission.units == @pay_at(at, 0) + error
}

// Whether `effects` has each wrong entry and no other, with every figure right.
pub spec fn Ledger.has_corrections(self, effects: [Effect], credits: [Money?]) -> Bool {
  @entries.size == credits.size
    and (every effect in effects {
      effect.at < credits.size
        and credits[effect.at] == effect.now.credit
        and @is_wrong(effect.at, credits)
        and @has_effect(effect, @added_before(effect.at, credits))
    })
    and every at in 0..credits.size {
      if @is_wrong(at, credits) {
        any effect in effects { effect.at == at }
      }
    }
}

// Corrects each entry that's given a credit, and returns the effects of those that were wrong.
pub fn Ledger.correct_in_order(edit self, credits: [Money?]) -> List<Effect> {
  require credits.size == @entries.size
  claim @entries.size == old @entries.size
  claim @cents() == (old self).cents() + result.sum(effect => effect.cents())
  claim every effect in result {
    effect.at < credits.size and credits[effect.at] == effect.now.credit
  }

  claim every i in 1..result.size { result[i - 1].at < result[i].at }
  claim every effect in result {
    every shift in effect.shifts { shift.at > effect.at }
  }

  // The right deals get the money, and no discrepancy goes unlisted.
  claim (old self).has_corrections(result, credits)

  // No later correction undoes an earlier one.
  claim @rates == old @rates and @opening_sales == old @opening_sales
  claim every at in 0..credits.size { @is_corrected(old self, at, credits[at]) }

  // An entry that's given no credit changes only by the effects that are listed.
  claim every at, entry in @entries {
    if credits[at] is none {
      entry.commission.units == (old @entries)[at].commission.units + total_gain(result, at)
    }
  }

  claim every at in 0..credits.size {
    @sales_at(at) == (old self).sales_at(at) + (old self).added_before(at, credits)
  }

  var effects = List<Effect>()
  spec start = self
  for at, wanted in credits {
    // The entries that are left have only been moved along the plan's levels.
    invariant @is_moved(start, at, start.added_before(at, credits))

    // Those that are done stay right.
    invariant every done in 0..at { @is_corrected(start, done, credits[done]) }
    invariant every effect in effects {
      effect.at < at
        and credits[effect.at] == effect.now.credit
        and start.is_wrong(effect.at, credits)
        and start.has_effect(effect, start.added_before(effect.at, credits))
    }

    credit = wanted else continue
    spec before = self
    effect = @correct(at, credit)
    proof effect_moves(start, before, effect, start.added_before(at, credits))
    proof stays_corrected(start, before, self, at, credits)
    if effect.was != effect.now { effects.push(effect) }
  }

  effects
}
