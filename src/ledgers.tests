import ./samples

fn ledger_of(entries: [(Money, Money)], opening_sales: Money = 0) -> Ledger {
  Ledger {
    rates: samples.plan.rates,
    opening_sales,
    entries: entries.map(((credit, commission)) => Entry { credit, commission }),
  }
}

fn values(effects: [Effect]) -> List<(Money, Money)> {
  effects.map(effect => (effect.direct(), effect.on_later_deals()))
}

test "a missing deal lifts a later one over quota" {
  var ledger = ledger_of([(50_000, 2_500), (0, 0), (10_000, 500), (40_000, 2_000)])
  effects = ledger.correct_in_order([50_000, 30_000, 10_000, 40_000])
  expect values(effects) == [(1_500, 900)]
  expect effects[0].shifts == [Shift { at: 3, sales: 60_000, credit: 40_000, change: 900 }]
  expect ledger.commission() == 7_400
}

test "each correction starts from the ones before it" {
  var ledger = ledger_of([(0, 0), (0, 0), (10_000, 500)], opening_sales: 40_000)
  effects = ledger.correct_in_order([60_000, 55_000, 10_000])
  expect values(effects) == [(3_000, 300), (4_600, 400)]
}

test "taking a sale off lowers later rates" {
  var ledger = ledger_of([(100_000, 5_000), (10_000, 800)])
  effects = ledger.correct_in_order([0, 10_000])
  expect values(effects) == [(-5_000, -300)]
}

test "a deal that wasn't divided at quota is corrected, with no later effect" {
  var ledger = ledger_of([(120_000, 6_000), (10_000, 800)])
  effects = ledger.correct_in_order([120_000, 10_000])
  expect values(effects) == [(600, 0)]
}

test "an entry that's left alone keeps its own error" {
  var ledger = ledger_of([(0, 0), (10_000, 1)])
  effects = ledger.correct_in_order([100_000, none])
  expect values(effects) == [(5_000, 300)]
  expect ledger.entries[1] == Entry { credit: 10_000, commission: 301 }
}

test "a correction that's worth nothing is still listed, and a right entry isn't" {
  var ledger = ledger_of([(100, 5), (100, 5)])
  effects = ledger.correct_in_order([100, 100.01])
  expect effects.map(effect => (effect.at, effect.added_sales(), effect.total())) == [(1, 0.01, 0)]
}

test "one cent of credit can change what a later deal earns" {
  // The later deal earns 0.48 of a cent before the correction, and 0.51 after it.
  var ledger = ledger_of([(99_999.92, 5_000), (0.09, 0)])
  expect values(ledger.correct_in_order([99_999.93, 0.09])) == [(0, 0.01)]
  expect values(ledger.correct_in_order([99_999.92, 0.09])) == [(0, -0.01)]
}

fn price_afresh(credits: [Money]) -> List<Money> {
  List.filled_by(
    credits.size,
    at => samples.plan.rates.commission(credits[..at].sum(), credits[at]),
  )
}

test "each effect is the difference between pricing the quarter before and after it" (
  drawn: List<(i16, i16)>,
) {
  var credits = drawn.map(pair => Money.units(Int(pair.0) * 777))
  var prices = price_afresh(credits)
  var ledger = ledger_of(List.filled_by(drawn.size, at => (credits[at], prices[at])))
  for at, (_, corrected) in drawn {
    credits[at] = Money.units(Int(corrected) * 777)
    new_prices = price_afresh(credits)
    effect = ledger.correct(at, credits[at])
    prices[at] += effect.direct()
    for shift in effect.shifts { prices[shift.at] += shift.change }
    expect prices == new_prices
    expect ledger.entries.map(entry => entry.commission) == new_prices
  }
}
