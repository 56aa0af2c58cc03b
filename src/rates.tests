fn three_rates() -> Rates {
  Rates {
    base_rate: 5,
    levels: [Level { sales: 100_000, rate: 8 }, Level { sales: 150_000, rate: 12 }],
  }
}

test "a deal is divided at each level that it crosses" {
  expect three_rates().divide(90_000, 70_000) == [
    Part { low: 90_000, high: 100_000, rate: 5 },
    Part { low: 100_000, high: 150_000, rate: 8 },
    Part { low: 150_000, high: 160_000, rate: 12 },
  ]
  expect three_rates().commission(90_000, 70_000) == 5_700
}

test "a deal that ends or starts on a level isn't divided" {
  expect three_rates().divide(90_000, 10_000) == [Part { low: 90_000, high: 100_000, rate: 5 }]
  expect three_rates().divide(100_000, 0.01) == [Part { low: 100_000, high: 100_000.01, rate: 8 }]
  expect three_rates().divide(100_000, 0).is_empty()
}

test "a deal is rounded once, and not part by part" {
  // The parts earn 0.45 and 0.40 of a cent.
  expect three_rates().commission(99_999.91, 0.14) == 0.01
  expect three_rates().commission(0, 0.10) == 0.01
  expect three_rates().commission(0, 0.09) == 0
}

test "a chargeback takes back just what the deal earned" (
  sales: money.Amount,
  credit: money.Amount,
) {
  expect three_rates().commission(sales + credit, -credit)
    == -three_rates().commission(sales, credit)
}

test "matches paying one cent at a time" (
  base_rate: Percent,
  steps: List<(u8, Percent)>,
  start: i8,
  cents: u8,
) {
  var levels = List<Level>(), reached = 0
  for (gap, rate) in steps {
    reached += Int(gap) % 50 + 1
    levels.push(Level { sales: Money.units(reached), rate })
  }

  var exact = 0
  for cent in Int(start)..Int(start) + Int(cents) {
    exact += (levels.last_where(level => level.sales.units <= cent)?.rate else base_rate).units
  }

  expect Rates { base_rate, levels }.commission(Money.units(start), Money.units(cents))
    == Money.units((exact + 500_000) / 1_000_000)
}
