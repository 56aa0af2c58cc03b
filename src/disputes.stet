// Accounts for a disputed amount, as corrections, an upheld total and an unexplained remainder.
part proofs/disputes

import time { Date }
import ./accepts
import ./decisions { Decisions }
import ./groups { Groups }
import ./holds
import ./items { Hold, Item, Source }
import ./ledgers { Effect, Entry, Ledger }
import ./matching
import ./money { Amount, Money }
import ./plans { Plan }
import ./portions
import ./sheets { Deal, Line }
import ./timeline
import ./upholds

// An effect's `at` is a position in `items`. For each item, `upheld_by` has the line number of the
// uphold that reaches it, which overrides the item's own hold.
//
// The remainder isn't found by subtracting the corrections, which would hide any mistake in them.
// It's `withheld`, which is what the held items would add if the deal list were taken at its word,
// and `unsupported`, which is how far the complaint goes beyond its own deal list. What the upheld
// items would add is worked out along with `withheld`, and kept in `upheld`.
pub data Findings {
  items: List<Item>,
  upheld_by: List<Int?>,
  paid: Money,
  disputed: Money,
  corrections: List<Effect>,
  upheld: List<Effect>,
  withheld: List<Effect>,
  unsupported: Money,
}

pub fn total(effects: [Effect]) -> Money {
  claim result.units == effects.sum(effect => effect.cents())

  var sum: Money = 0
  for effect in effects { sum += effect.total() }
  sum
}

pub fn Findings.unexplained(self) -> Money { total(@withheld) + @unsupported }

// Why the item at `at` is unexplained, if it is.
pub fn Findings.hold_at(self, at: Size) -> Hold? {
  if @upheld_by[at] is none { @items[at].hold } else { none }
}

spec fn Findings.date_at(self, at: Int) -> Date {
  require 0 <= at < @items.size

  @items[at].source.label().date
}

fn stated_entry(source: Source) -> Entry {
  line = source.stated_line() else return Entry { credit: 0, commission: 0 }
  Entry { credit: line.credit, commission: line.commission }
}

// The statement's ledger. A line that's given no credit in `due` won't be corrected, so if it
// wasn't paid by the plan it keeps its commission: it may already have the rate that an earlier
// correction would give it.
fn open_ledger(items: [Item], due: [Money?], plan: Plan) -> Ledger {
  require due.size == items.size
  claim result == as_stated(items, due, plan)

  stated = Ledger {
    rates: plan.rates,
    opening_sales: plan.opening_sales,
    entries: items.map(item => stated_entry(item.source)),
  }

  entries = List.filled_by(items.size, at => {
    Entry { ..stated.entries[at], keeps_commission: due[at] is none and stated.is_off_plan(at) }
  })

  Ledger { ..stated, entries }
}

// The statement's own running total before the item at `at`, in cents.
spec fn stated_sales(items: [Item], at: Int, plan: Plan) -> Int {
  require 0 <= at <= items.size

  plan.opening_sales.units + items[..at].sum(item => item.source.line()?.credit.units else 0)
}

// The ledger as the statement has it. This and `listed` are kept apart from the code that they
// check.
spec fn as_stated(items: [Item], due: [Money?], plan: Plan) -> Ledger {
  require due.size == items.size <= 1 << 48

  entries = range_list(0, items.size).map(at => {
    credit = items[at].source.line()?.credit else 0
    commission = items[at].source.line()?.commission else 0
    error = commission.units - plan.rates.pay(stated_sales(items, at, plan), credit.units)
    Entry { credit, commission, keeps_commission: due[at] is none and not (-1 <= error <= 1) }
  })

  Ledger { rates: plan.rates, opening_sales: plan.opening_sales, entries }
}

spec fn listed(item: Item, plan: Plan) -> Money {
  if item.source is :grouped(portion) { return portion.due }
  item.source.deal()?.credit(plan) else 0
}

// Each item should be given the deal list's credit, unless it's held or upheld.
spec fn due_credits(items: [Item], upheld_by: [Int?], plan: Plan) -> [Money?] {
  require upheld_by.size == items.size

  range_list(0, items.size).map(at => {
    if items[at].hold is none and upheld_by[at] is none {
      some(listed(items[at], plan))
    } else {
      none
    }
  })
}

// What the plan pays on the whole deal list, in cents, if it's paid in the order of `items`.
spec fn owed(items: [Item], plan: Plan) -> Int {
  last = items.last() else return 0
  earlier = items[..items.size - 1]
  sales = plan.opening_sales.units + earlier.sum(item => listed(item, plan).units)
  owed(earlier, plan) + plan.rates.pay(sales, listed(last, plan).units)
}

// Whether every wrong item that isn't held or upheld is corrected, by just the amounts that the
// plan gives.
spec fn Findings.has_right_corrections(self, plan: Plan) -> Bool {
  opaque

  if not (@upheld_by.size == @items.size <= 1 << 48) { return false }
  due = due_credits(@items, @upheld_by, plan)
  as_stated(@items, due, plan).has_corrections(@corrections, due)
}

// Whether the dispute, less any unsupported part, is what the deal list earns less what was paid.
spec fn Findings.has_right_shortfall(self, plan: Plan) -> Bool {
  opaque

  @paid.units == @items.sum(item => item.source.line()?.commission.units else 0)
    and @disputed.units - @unsupported.units == owed(@items, plan) - @paid.units
}

// Whether, after the corrections, each held or upheld line earns either what it was paid or, to
// within a cent, what the plan pays for its credit.
spec fn Findings.pays_held_lines_once(self, plan: Plan) -> Bool {
  opaque

  if not (@upheld_by.size == @items.size <= 1 << 48) { return false }
  due = due_credits(@items, @upheld_by, plan)
  pays_once(as_stated(@items, due, plan), @corrections, due)
}

spec fn pays_once(stated: Ledger, corrections: [Effect], due: [Money?]) -> Bool {
  opaque

  stated.entries.size == due.size and every at, entry in stated.entries {
    gain = ledgers.total_gain(corrections, at)
    by_plan = stated.pay_at(at, stated.added_before(at, due))
    if due[at] is none {
      gain == 0 or -1 <= entry.commission.units + gain - by_plan <= 1
    }
  }
}

// Whether each correction to a fully credited group is for a line that wasn't paid what the plan
// pays on the statement's own running total.
spec fn Findings.leaves_right_splits(self, plan: Plan) -> Bool {
  opaque

  every effect in @corrections {
    if @items.get(effect.at)?.source is some(:grouped(portion))
        and portions.is_fully_credited(portion.group.value, plan) {
      portion.line.commission.units
        != plan.rates.pay(stated_sales(@items, effect.at, plan), portion.line.credit.units)
    }
  }
}

// Whether the deal is unpaired, and neither held nor upheld. If it has any credit, a correction has
// to give it that, and what the plan pays for it.
spec fn Findings.pays_as_missing(self, deal: Deal, plan: Plan) -> Bool {
  opaque

  credit = deal.credit(plan)
  @upheld_by.size == @items.size and any at, item in @items {
    item.source == Source.deal_only(deal)
      and item.hold is none
      and @upheld_by[at] is none
      and (credit == 0 or any effect in @corrections {
        effect.at == at
          and effect.now.credit == credit
          and effect.now.commission.units == plan.rates.pay(effect.sales.units, credit.units)
      })
  }
}

// `complaint` is the shortfall that the salesperson named, if they named one.
pub fn analyze(
  take items: List<Item>,
  take upheld_by: List<Int?>,
  plan: Plan,
  complaint: Amount?,
) -> Findings {
  require upheld_by.size == items.size

  // The corrections, the upheld total and the unexplained remainder add up to the disputed amount.
  claim total(result.corrections).units + total(result.upheld).units + result.unexplained().units
    == result.disputed.units
  claim if complaint is some(amount) { result.disputed == amount } else { result.unsupported == 0 }

  // An unresolved item earns no correction, and nor does any other that's held or upheld.
  claim every effect in result.corrections {
    result.items[effect.at].hold is none and result.upheld_by[effect.at] is none
  }

  // Corrections follow the timeline, so no item gets two, and each affects only later items.
  claim result.items == old items and result.upheld_by == old upheld_by
  claim every i in 1..result.corrections.size {
    result.corrections[i - 1].at < result.corrections[i].at
  }

  claim every effect in result.corrections {
    every shift in effect.shifts { effect.at < shift.at < result.items.size }
  }

  claim result.has_right_corrections(plan) and result.has_right_shortfall(plan)
  claim result.pays_held_lines_once(plan)

  // The remainder hides nothing that could have been corrected, and nothing that was upheld.
  claim every effect in result.withheld {
    result.items[effect.at].hold is not none and result.upheld_by[effect.at] is none
  }

  claim every effect in result.upheld { result.upheld_by[effect.at] is not none }

  due = List.filled_by(items.size, at => {
    is_open = items[at].hold is none and upheld_by[at] is none
    if is_open { some(items[at].source.listed_credit(plan)) } else { none }
  })

  held = List.filled_by(items.size, at => {
    if due[at] is none { some(items[at].source.listed_credit(plan)) } else { none }
  })

  var ledger = open_ledger(items, due, plan)
  paid = ledger.commission()
  spec stated = ledger
  prove due == due_credits(items, upheld_by, plan)
  corrections = ledger.correct_in_order(due)
  proof held_lines_are_paid_once(stated, ledger, corrections, items, due, plan)
  unmade = ledger.correct_in_order(held)
  upheld = unmade.filter(effect => upheld_by[effect.at] is not none)
  withheld = unmade.filter(effect => upheld_by[effect.at] is none)
  proof splits_in_two(unmade, upheld_by, upheld, withheld)

  // Each entry was corrected in just one of the two passes, and the other kept it right.
  prove every at in 0..items.size {
    ledger.entries[at].credit == listed(items[at], plan)
      and ledger.entries[at].commission.units == ledger.pay_at(at, 0)
  }

  proof pays_what_is_owed(ledger, items, plan, items.size)

  // The ledger now has just the deal list's deals, each paid by the plan.
  shortfall = ledger.commission() - paid
  disputed: Money = complaint else shortfall
  unsupported = disputed - shortfall
  Findings { items, upheld_by, paid, disputed, corrections, upheld, withheld, unsupported }
}

// Pairs the two files' rows, and accounts for the difference between them.
pub fn explain(
  deals: [Deal],
  lines: [Line],
  plan: Plan,
  complaint: Amount?,
  decided: Decisions = Decisions(),
) -> Findings {
  spec matched = matching.find(deals, lines, plan, decided)
  spec grouped = matched.grouped
  spec is_numbered = sheets.are_numbered(deals, lines)
  spec built = timeline.build(deals, lines, plan, decided)

  claim if succeeds {
    total(result.corrections).units + total(result.upheld).units + result.unexplained().units
      == result.disputed.units
  }

  claim if succeeds {
    if complaint is some(amount) { result.disputed == amount } else { result.unsupported == 0 }
  }

  claim if succeeds {
    timeline.has_each_row(result.items, deals, lines, grouped) and timeline.is_by_date(result.items)
  }

  claim if succeeds {
    matched.pairs_the_rest(deals, lines, plan, decided)
      and grouped.include_pairs(decided)
      and if decided.are_about(lines) { grouped.are_about(lines) }
  }

  // Each item is as the pairing left it, except that an accepted deal has no hold.
  claim if succeeds {
    accepts.are_released(built, result.items, decided) and every item in built {
      (timeline.is_grouped(item, grouped) or timeline.follows(item, matched))
        and holds.has_fitting_hold(item, plan)
    }
  }

  claim if succeeds {
    result.has_right_corrections(plan) and result.has_right_shortfall(plan)
  }

  claim if succeeds { result.pays_held_lines_once(plan) }

  // Every decision is obeyed, unless an accept could count a deal twice or two upholds reach one
  // row.
  claim fails
    == (accepts.could_count_twice(built, decided)
      or upholds.overlap(decided.all, accepts.release(built, decided)))
  claim if succeeds {
    result.items == accepts.release(built, decided)
      and timeline.obeys_groups(result.items, grouped, plan)
      and timeline.obeys_aparts(result.items, decided)
      and upholds.are_obeyed(decided.all, result.items, result.upheld_by)
  }

  claim if succeeds {
    every effect in result.corrections { result.upheld_by[effect.at] is none }
  }

  claim if succeeds {
    every deal in deals {
      if decided.accepts_deal(deal) { result.pays_as_missing(deal, plan) }
    }
  }

  // A split order that was rightly paid gets no correction.
  claim if succeeds { result.leaves_right_splits(plan) }

  // No deal is called missing while the statement may have paid it, or taken it back.
  claim if succeeds {
    every effect in result.corrections {
      if result.items[effect.at].source is :deal_only(_) {
        not accepts.may_be_counted(built[effect.at], built, decided)
      }
    }
  }

  // Neither a deal with two equally plausible partners nor those partners get a correction.
  claim if succeeds {
    every tied in matched.candidates {
      every effect in result.corrections {
        if is_numbered and matched.pairs.is_tied(tied, matched.candidates) {
          not result.items[effect.at].source.has_either(
            matched.deals[tied.deal],
            matched.lines[tied.line],
          )
        }
      }
    }
  }

  // No correction takes away a bonus, or undoes a chargeback that's paired with no listed refund.
  claim if succeeds {
    every effect in result.corrections {
      not result.items[effect.at].source.is_unlisted_adjustment()
    }
  }

  // A list of this quarter's deals is no reason to take off a line from another quarter.
  claim if succeeds {
    every effect in result.corrections {
      if result.items[effect.at].source is :line_only(line) {
        plan.first_day <= line.label.date <= plan.last_day
      }
    }
  }

  // Corrections are made in date order, and none reaches back to an earlier date.
  claim if succeeds {
    every i in 1..result.corrections.size {
      result.date_at(result.corrections[i - 1].at) <= result.date_at(result.corrections[i].at)
    }
  }

  claim if succeeds {
    every effect in result.corrections {
      every shift in effect.shifts { result.date_at(effect.at) <= result.date_at(shift.at) }
    }
  }

  merged = timeline.build(deals, lines, plan, decided)
  accepts.check(merged, decided)
  items = accepts.release(merged, decided)
  proof groups_stay_obeyed(merged, items, grouped, decided, plan)
  findings = analyze(items, upholds.find(items, decided), plan, complaint)
  proof accepts_are_obeyed(findings, merged, deals, lines, grouped, decided, plan)
  proof right_splits_are_left(findings, plan)
  findings
}
