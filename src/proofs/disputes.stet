// Why the ledger ends with what the deal list earns, and its effects add up to that.
part of disputes

proof fn pays_what_is_owed(ledger: Ledger, items: [Item], plan: Plan, count: Int) {
  require 0 <= count <= items.size == ledger.entries.size
  require ledger.rates == plan.rates, ledger.opening_sales == plan.opening_sales
  require every at in 0..items.size {
    ledger.entries[at].credit == listed(items[at], plan)
      and ledger.entries[at].commission.units == ledger.pay_at(at, 0)
  }

  claim ledger.sales_at(count)
    == plan.opening_sales.units + items[..count].sum(item => listed(item, plan).units)
  claim ledger.entries[..count].sum(entry => entry.commission.units) == owed(items[..count], plan)
  decreases count

  if count > 0 { pays_what_is_owed(ledger, items, plan, count - 1) }
}

proof fn splits_in_two(effects: [Effect], upheld_by: [Int?], upheld: [Effect], withheld: [Effect]) {
  require every effect in effects { effect.at < upheld_by.size }
  require upheld == effects.filter(effect => upheld_by[effect.at] is not none)
  require withheld == effects.filter(effect => upheld_by[effect.at] is none)
  claim upheld.sum(effect => effect.cents()) + withheld.sum(effect => effect.cents())
    == effects.sum(effect => effect.cents())
}
