// Accounts for a disputed amount, as corrections and an unexplained remainder.
import time { Date }
import ./evidence
import ./ledgers { Effect, Entry, Ledger }
import ./money { Amount, Money }
import ./pairing
import ./plans { Plan }
import ./sheets { Deal, Line }
import ./timeline { Item, Source }

// An effect's `at` is a position in `items`.
//
// The remainder isn't found by subtracting the corrections, which would hide any mistake in them.
// It's `withheld`, which is what the held items would add if the deal list were taken at its word,
// and `unsupported`, which is how far the complaint goes beyond its own deal list.
pub data Findings {
  items: List<Item>,
  paid: Money,
  disputed: Money,
  corrections: List<Effect>,
  withheld: List<Effect>,
  unsupported: Money,
}

pub fn total(effects: [Effect]) -> Money {
  claim result.units == effects.sum(effect => effect.cents())

  var sum: Money = 0
  for effect in effects { sum += effect.total() }
  sum
}

pub fn Findings.unexplained(self) -> Money { total(@withheld) + @unsupported }

spec fn Findings.date_at(self, at: Int) -> Date {
  require 0 <= at < @items.size

  @items[at].source.label().date
}

fn stated_entry(source: Source) -> Entry {
  match source {
    :both(_, line) | :line_only(line) => Entry { credit: line.credit, commission: line.commission }
    :deal_only(_) => Entry { credit: 0, commission: 0 }
  }
}

// `complaint` is the shortfall that the salesperson named, if they named one.
pub fn analyze(take items: List<Item>, plan: Plan, complaint: Amount?) -> Findings {
  // The listed effects and the unexplained remainder add up to the disputed amount.
  claim total(result.corrections).units + result.unexplained().units == result.disputed.units
  claim if complaint is some(amount) { result.disputed == amount } else { result.unsupported == 0 }

  // An unresolved item earns no correction, and nor does any other that's held.
  claim every effect in result.corrections { result.items[effect.at].hold is none }

  // Corrections follow the timeline, so no item gets two, and each affects only later items.
  claim result.items == old items
  claim every i in 1..result.corrections.size {
    result.corrections[i - 1].at < result.corrections[i].at
  }

  claim every effect in result.corrections {
    every shift in effect.shifts { effect.at < shift.at < result.items.size }
  }

  var ledger = Ledger {
    rates: plan.rates,
    opening_sales: plan.opening_sales,
    entries: items.map(item => stated_entry(item.source)),
  }

  paid = ledger.commission()
  corrections = ledger.correct_in_order(items.map(item => {
    if item.hold is none { some(item.source.listed_credit(plan)) } else { none }
  }))

  withheld = ledger.correct_in_order(items.map(item => {
    if item.hold is not none { some(item.source.listed_credit(plan)) } else { none }
  }))

  // The ledger now has just the deal list's deals, each paid by the plan.
  shortfall = ledger.commission() - paid
  disputed: Money = complaint else shortfall
  Findings { items, paid, disputed, corrections, withheld, unsupported: disputed - shortfall }
}

// Pairs the two files' rows, and accounts for the difference between them.
pub fn explain(deals: [Deal], lines: [Line], plan: Plan, complaint: Amount?) -> Findings {
  spec candidates = evidence.find_candidates(deals, lines, plan)
  spec pairs = pairing.pair_up(deals.size, lines.size, candidates)
  spec is_numbered = sheets.are_numbered(deals, lines)

  // Neither a deal with two equally plausible partners nor those partners get a correction.
  claim every tied in candidates {
    every effect in result.corrections {
      if is_numbered and pairs.is_tied(tied, candidates) {
        not result.items[effect.at].source.has_either(deals[tied.deal], lines[tied.line])
      }
    }
  }

  // Corrections are made in date order, and none reaches back to an earlier date.
  claim every i in 1..result.corrections.size {
    result.date_at(result.corrections[i - 1].at) <= result.date_at(result.corrections[i].at)
  }

  claim every effect in result.corrections {
    every shift in effect.shifts { result.date_at(effect.at) <= result.date_at(shift.at) }
  }

  analyze(timeline.build(deals, lines, plan), plan, complaint)
}
