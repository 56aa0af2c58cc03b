// Why the ledger ends with what the deal list earns, and its effects add up to that.
part of disputes

proof fn pays_what_is_owed(ledger: Ledger, items: [Item], plan: Plan, count: Int) {
  require 0 <= count <= items.size == ledger.entries.size
  require ledger.rates == plan.rates, ledger.opening_sales == plan.opening_sales
  require every at in 0..items.size {
    ledger.entries[at].credit == listed(items[at], plan)
      and ledger.entries[at].commission.units == ledger.pay_at(at, 0)
  }

  claim ledger.sales_at(count)
    == plan.opening_sales.units + items[..count].sum(item => listed(item, plan).units)
  claim ledger.entries[..count].sum(entry => entry.commission.units) == owed(items[..count], plan)
  decreases count

  if count > 0 { pays_what_is_owed(ledger, items, plan, count - 1) }
}

// A line whose commission can change was within a cent of the plan, and keeps just that error.
proof fn held_lines_are_paid_once(
  stated: Ledger,
  corrected: Ledger,
  corrections: [Effect],
  items: [Item],
  due: [Money?],
  plan: Plan,
) {
  require corrected.entries.size == due.size, due.size == items.size <= 1 << 48
  require stated == as_stated(items, due, plan), corrected.rates == stated.rates
  require every at in 0..due.size {
    corrected.is_corrected(stated, at, due[at])
      and corrected.sales_at(at) == stated.sales_at(at) + stated.added_before(at, due)
      and if due[at] is none {
        corrected.entries[at].commission.units
          == stated.entries[at].commission.units + ledgers.total_gain(corrections, at)
      }
  }

  claim pays_once(stated, corrections, due)

  has_stated_sales(items, due, plan)
}

proof fn has_stated_sales(items: [Item], due: [Money?], plan: Plan) {
  require due.size == items.size <= 1 << 48
  claim every at in 0..items.size {
    as_stated(items, due, plan).sales_at(at) == stated_sales(items, at, plan)
  }
}

// Such a line is due the credit that it has, so only its commission could be wrong.
proof fn right_splits_are_left(found: Findings, plan: Plan) {
  require found.has_right_corrections(plan),
    every item in found.items { timeline.keeps_full_credit(item, plan) }
  claim found.leaves_right_splits(plan)

  has_stated_sales(found.items, due_credits(found.items, found.upheld_by, plan), plan)
}

proof fn splits_in_two(effects: [Effect], upheld_by: [Int?], upheld: [Effect], withheld: [Effect]) {
  require every effect in effects { effect.at < upheld_by.size }
  require upheld == effects.filter(effect => upheld_by[effect.at] is not none)
  require withheld == effects.filter(effect => upheld_by[effect.at] is none)
  claim upheld.sum(effect => effect.cents()) + withheld.sum(effect => effect.cents())
    == effects.sum(effect => effect.cents())
}

// No pair shares an accepted deal, so it has an item to itself.
proof fn accepted_is_alone(
  deal: Deal,
  built: [Item],
  deals: [Deal],
  lines: [Line],
  grouped: Groups,
  decided: Decisions,
  plan: Plan,
) {
  require deals.has(deal), decided.accepts_deal(deal)
  require timeline.has_each_row(built, deals, lines, grouped),
    timeline.obeys_groups(built, grouped, plan)
  require built.size <= 1 << 48, not accepts.could_count_twice(built, decided)
  claim any item in built { item.source == Source.deal_only(deal) }
}

// An uphold could reach that item only by naming its deal, and its entry starts as zeros.
proof fn accepted_is_paid(deal: Deal, at: Int, found: Findings, decided: Decisions, plan: Plan) {
  require 0 <= at < found.items.size, decided.accepts_deal(deal)
  require found.items[at].source == Source.deal_only(deal), found.items[at].hold is none
  require upholds.are_obeyed(decided.all, found.items, found.upheld_by)
  require found.has_right_corrections(plan)
  require every item in found.items {
    if item.source.has_deal(deal) { item.source is :deal_only(_) }
  }

  claim found.pays_as_missing(deal, plan)

  prove every uphold in decided.all { not upholds.reaches(uphold, found.items[at], found.items) }
  prove found.upheld_by[at] is none

  due = due_credits(found.items, found.upheld_by, plan)
  prove due[at] == deal.credit(plan)
  prove if deal.credit(plan) != 0 { as_stated(found.items, due, plan).is_wrong(at, due) }
}

proof fn accepts_are_obeyed(
  found: Findings,
  built: [Item],
  deals: [Deal],
  lines: [Line],
  grouped: Groups,
  decided: Decisions,
  plan: Plan,
) {
  require timeline.has_each_row(built, deals, lines, grouped),
    timeline.obeys_groups(built, grouped, plan)
  require every item in built {
    if item.source is :grouped(_) { timeline.is_grouped(item, grouped) }
  }

  require built.size <= 1 << 48,
    not accepts.could_count_twice(built, decided),
    accepts.are_released(built, found.items, decided)
  require upholds.are_obeyed(decided.all, found.items, found.upheld_by)
  require found.has_right_corrections(plan)
  claim every deal in deals {
    if decided.accepts_deal(deal) { found.pays_as_missing(deal, plan) }
  } by {
    accepted_is_alone(deal, built, deals, lines, grouped, decided, plan)

    prove every at, item in built {
      if item.source == Source.deal_only(deal) { found.pays_as_missing(deal, plan) }
    } by {
      accepted_is_paid(deal, at, found, decided, plan)
    }
  }

  claim every at, item in found.items {
    if item.source is :deal_only(_) and item.hold is none {
      not accepts.may_be_counted(built[at], built, decided)
    }
  }
}

// An accept lifts no grouped item's hold, and changes no item's rows.
proof fn groups_stay_obeyed(
  built: [Item],
  items: [Item],
  grouped: Groups,
  decided: Decisions,
  plan: Plan,
) {
  require timeline.obeys_groups(built, grouped, plan), accepts.are_released(built, items, decided)
  claim timeline.obeys_groups(items, grouped, plan)

  prove every at, item in built { items[at].source == item.source }
}
