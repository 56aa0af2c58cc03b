// Accounts for a disputed amount, as corrections and an unexplained remainder.
part proofs/disputes

import time { Date }
import ./decisions { Decisions }
import ./evidence
import ./ledgers { Effect, Entry, Ledger }
import ./money { Amount, Money }
import ./pairing
import ./plans { Plan }
import ./sheets { Deal, Line }
import ./timeline { Item, Source }

// An effect's `at` is a position in `items`.
//
// The remainder isn't found by subtracting the corrections, which would hide any mistake in them.
// It's `withheld`, which is what the held items would add if the deal list were taken at its word,
// and `unsupported`, which is how far the complaint goes beyond its own deal list.
pub data Findings {
  items: List<Item>,
  paid: Money,
  disputed: Money,
  corrections: List<Effect>,
  withheld: List<Effect>,
  unsupported: Money,
}

pub fn total(effects: [Effect]) -> Money {
  claim result.units == effects.sum(effect => effect.cents())

  var sum: Money = 0
  for effect in effects { sum += effect.total() }
  sum
}

pub fn Findings.unexplained(self) -> Money { total(@withheld) + @unsupported }

spec fn Findings.date_at(self, at: Int) -> Date {
  require 0 <= at < @items.size

  @items[at].source.label().date
}

fn stated_entry(source: Source) -> Entry {
  match source {
    :both(_, line) | :line_only(line) => Entry { credit: line.credit, commission: line.commission }
    :decided(portion) => Entry { credit: portion.line.credit, commission: portion.line.commission }
    :deal_only(_) => Entry { credit: 0, commission: 0 }
  }
}

// The ledger as the statement has it. This and `listed` are kept apart from the code that they
// check.
spec fn as_stated(items: [Item], plan: Plan) -> Ledger {
  require items.size <= 1 << 48

  entries = items.map(item => Entry {
    credit: item.source.line()?.credit else 0,
    commission: item.source.line()?.commission else 0,
  })

  Ledger { rates: plan.rates, opening_sales: plan.opening_sales, entries }
}

spec fn listed(item: Item, plan: Plan) -> Money {
  if item.source is :decided(portion) { return portion.due }
  item.source.deal()?.credit(plan) else 0
}

// Each item should be given the deal list's credit, unless it's held.
spec fn due_credits(items: [Item], plan: Plan) -> [Money?] {
  items.map(item => if item.hold is none { some(listed(item, plan)) } else { none })
}

// What the plan pays on the whole deal list, in cents, if it's paid in the order of `items`.
spec fn owed(items: [Item], plan: Plan) -> Int {
  last = items.last() else return 0
  earlier = items[..items.size - 1]
  sales = plan.opening_sales.units + earlier.sum(item => listed(item, plan).units)
  owed(earlier, plan) + plan.rates.pay(sales, listed(last, plan).units)
}

// Whether every wrong item that isn't held is corrected, by just the amounts that the plan gives.
spec fn Findings.has_right_corrections(self, plan: Plan) -> Bool {
  opaque

  @items.size <= 1 << 48
    and as_stated(@items, plan).has_corrections(@corrections, due_credits(@items, plan))
}

// Whether the dispute, less any unsupported part, is what the deal list earns less what was paid.
spec fn Findings.has_right_shortfall(self, plan: Plan) -> Bool {
  opaque

  @paid.units == @items.sum(item => item.source.line()?.commission.units else 0)
    and @disputed.units - @unsupported.units == owed(@items, plan) - @paid.units
}

// `complaint` is the shortfall that the salesperson named, if they named one.
pub fn analyze(take items: List<Item>, plan: Plan, complaint: Amount?) -> Findings {
  // The listed effects and the unexplained remainder add up to the disputed amount.
  claim total(result.corrections).units + result.unexplained().units == result.disputed.units
  claim if complaint is some(amount) { result.disputed == amount } else { result.unsupported == 0 }

  // An unresolved item earns no correction, and nor does any other that's held.
  claim every effect in result.corrections { result.items[effect.at].hold is none }

  // Corrections follow the timeline, so no item gets two, and each affects only later items.
  claim result.items == old items
  claim every i in 1..result.corrections.size {
    result.corrections[i - 1].at < result.corrections[i].at
  }

  claim every effect in result.corrections {
    every shift in effect.shifts { effect.at < shift.at < result.items.size }
  }

  claim result.has_right_corrections(plan) and result.has_right_shortfall(plan)

  // The remainder hides nothing that could have been corrected.
  claim every effect in result.withheld { result.items[effect.at].hold is not none }

  var ledger = Ledger {
    rates: plan.rates,
    opening_sales: plan.opening_sales,
    entries: items.map(item => stated_entry(item.source)),
  }

  paid = ledger.commission()
  due = items.map(item => {
    if item.hold is none { some(item.source.listed_credit(plan)) } else { none }
  })

  held = items.map(item => {
    if item.hold is not none { some(item.source.listed_credit(plan)) } else { none }
  })

  spec stated = ledger
  prove stated.entries == as_stated(items, plan).entries
  prove stated == as_stated(items, plan)
  prove due == due_credits(items, plan)
  corrections = ledger.correct_in_order(due)
  spec corrected = ledger
  withheld = ledger.correct_in_order(held)
  prove every at in 0..items.size {
    ledger.entries[at].credit == listed(items[at], plan)
      and ledger.entries[at].commission.units == ledger.pay_at(at, 0)
  } by {
    prove corrected.is_corrected(stated, at, due[at])
    prove ledger.is_corrected(corrected, at, held[at])
  }

  proof pays_what_is_owed(ledger, items, plan, items.size)

  // The ledger now has just the deal list's deals, each paid by the plan.
  shortfall = ledger.commission() - paid
  disputed: Money = complaint else shortfall
  Findings { items, paid, disputed, corrections, withheld, unsupported: disputed - shortfall }
}

// Pairs the two files' rows, and accounts for the difference between them.
pub fn explain(
  deals: [Deal],
  lines: [Line],
  plan: Plan,
  complaint: Amount?,
  decided: Decisions = Decisions(),
) -> Findings {
  spec candidates = evidence.find_candidates(deals, lines, plan, decided)
  spec pairs = pairing.pair_up(deals.size, lines.size, candidates)
  spec is_numbered = sheets.are_numbered(deals, lines)

  claim total(result.corrections).units + result.unexplained().units == result.disputed.units
  claim if complaint is some(amount) { result.disputed == amount } else { result.unsupported == 0 }
  claim timeline.has_each_row(result.items, deals, lines) and timeline.is_by_date(result.items)
  claim every item in result.items { item.follows(deals, lines, pairs, plan) }
  claim result.has_right_corrections(plan) and result.has_right_shortfall(plan)

  // Neither a deal with two equally plausible partners nor those partners get a correction.
  claim every tied in candidates {
    every effect in result.corrections {
      if is_numbered and pairs.is_tied(tied, candidates) {
        not result.items[effect.at].source.has_either(deals[tied.deal], lines[tied.line])
      }
    }
  }

  // No correction takes away a bonus, or undoes a chargeback that the deal list has no refund for.
  claim every effect in result.corrections {
    not result.items[effect.at].source.is_unlisted_adjustment()
  }

  // A list of this quarter's deals is no reason to take off a line from another quarter.
  claim every effect in result.corrections {
    if result.items[effect.at].source is :line_only(line) {
      plan.first_day <= line.label.date <= plan.last_day
    }
  }

  // Corrections are made in date order, and none reaches back to an earlier date.
  claim every i in 1..result.corrections.size {
    result.date_at(result.corrections[i - 1].at) <= result.date_at(result.corrections[i].at)
  }

  claim every effect in result.corrections {
    every shift in effect.shifts { result.date_at(effect.at) <= result.date_at(shift.at) }
  }

  analyze(timeline.build(deals, lines, plan, decided), plan, complaint)
}
