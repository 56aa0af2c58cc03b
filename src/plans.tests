const sample = """
  \{
    "first_day": "2026-10-01", "last_day": "2026-12-31", "quota": 200000, "base_rate": 5,
    "levels": [\{"quota_percent": 100, "rate": 8}, \{"quota_percent": 125, "rate": 12.5}]
  }
  """

test "levels are percentages of the quota" {
  expect parse(sample).rates == Rates {
    base_rate: 5,
    levels: [Level { sales: 200_000, rate: 8 }, Level { sales: 250_000, rate: 12.5 }],
  }
}

test "a level is rounded to the nearest cent" {
  (quota, level) = each(("100.01", "125.01"), ("100.02", "125.03"), ("100.03", "125.04"))
  expect parse(sample.replace("200000", quota)).rates.levels[1].sales.text() == level
}

test "a plan may have no levels, or a level that keeps the rate" {
  expect parse(sample.replace("12.5", "8")).rates.levels.map(level => level.rate) == [8, 8]
  expect parse(
    `{"first_day": "2026-10-01", "last_day": "2026-10-01", "quota": 1, "base_rate": 0,`
      + `"levels": []}`
  ).rates == Rates { base_rate: 0, levels: [] }
}

test "opening sales and later years count only if they're given" {
  expect parse(sample).opening_sales == 0 and parse(sample).later_years_percent == 0
  plan =
    parse(sample.replace(`"quota"`, `"opening_sales": 7.25, "later_years_percent": 40, "quota"`))
  expect plan.opening_sales == 7.25 and plan.later_years_percent == 40
}

test "the quarter includes its first and last days" {
  plan = parse(sample)
  expect plan.covers(plan.first_day) and plan.covers(plan.last_day)
  expect not plan.covers(Date { year: 2026, month: 9, day: 30 })
  expect not plan.covers(Date { year: 2027, month: 1, day: 1 })
}

test "a plan that contradicts itself is refused" {
  expect parse(sample.replace("2026-12", "2025-12")) fails Problem.ends_before_start
  expect parse(sample.replace("125", each("100", "90"))) fails Problem.levels_out_of_order
  expect parse(sample.replace("12.5", "7")) fails Problem.rate_falls
  expect parse(sample.replace("125", "900000000000000")) fails Problem.level_too_large
}

test "a level that rounds to nothing is refused" {
  expect parse(
    sample.replace(`: 100,`, `: 0.0001,`).replace("200000", "100")
  ) fails Problem.levels_out_of_order
}

test "a misspelled name or a number out of range is refused" {
  expect parse(sample.replace(`"quota"`, `"opening_sale": 1, "quota"`)) fails json.Error { .. }
  expect parse(sample.replace("200000", "0")) fails json.Error { path: "quota", .. }
  expect parse(sample.replace("12.5", "101")) fails json.Error { path: "levels[1].rate", .. }
}

test "credit follows the share and the contract's length" {
  expect credit(90_000, each(1, 6, 12), 100, each(0, 50)) == 90_000
  expect credit(90_000, 36, 100, 0) == 30_000
  expect credit(90_000, 36, 100, 25) == 45_000
  expect credit(90_000, 36, 40, 100) == 36_000
  expect credit(90_000, 18, 50, 0) == 30_000
  expect credit(-0.01, 12, 50, 0) == -0.01
  expect credit(money.max_total, 1200, 100, 100) == money.max_total
}
