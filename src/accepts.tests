import ./samples { paid, sold }

// Each row's name in date order, with its hold if the accepts leave it one.
fn holds(deals: [sheets.Deal], lines: [Line], rows: [Str]) -> Text {
  files = samples.numbered(deals, lines)
  decided = files.decide(rows)
  items = timeline.build(files.deals, files.lines, samples.plan, decided)
  check(items, decided)
  release(items, decided)
    .map(item => "{item.source.label().customer} {item.hold?.name else "open"}")
    .join(", ")
}

test "an accept lifts its own deals' holds, and no other" {
  deals = [sold(-1, "A", each(100, 0, -100)), sold(5, "B", 200), sold(92, "C", 300)]
  expect holds(deals, [], ["accept,2 3,"]) == "A open, B open, C outside_quarter"
  expect holds(deals, [], ["accept,4,"]) == "A outside_quarter, B open, C open"
}

test "a chargeback doesn't hold an accepted refund, and still holds its other reductions" {
  deals = [sold(each(-1, 0), "A", -100), sold(1, "A", -300)]
  expect holds(deals, [paid(60, "A", -70, -3)], ["accept,2,"])
    == "A open, A adjustment, A adjustment"
}

test "a deal that was paired automatically can't be accepted, even if its line is a bonus" {
  lines = [paid(50, "B", 7), each(paid(1, "A", 100, 5), paid(1, "A", 0, 5), paid(1, "A", 0))]
  expect holds([sold(0, "A", 100)], lines, ["accept,2,"]) fails Refusal {
    row: 2,
    fault: :already_paired(2, 3),
  }
}

test "a deal in a tie can't be accepted until the tie is settled" {
  deals = [sold(4, "A", 100), sold(6, "A", 100)]
  lines = [paid(50, "B", 7), paid(5, "A", 100, 5)]
  expect holds(deals, lines, [
    "accept,2,",
    each("uphold,,2", "uphold,3,3", "accept,3,"),
  ]) fails Refusal { row: 2, fault: :may_be_paid(2, 3) }
  expect holds(deals, lines, ["accept,2,", each("apart,2,3", "pair,3,3")])
    == "A open, A open, B open"
}

test "a sale outside the quarter can't be accepted while a free line may be its payment" {
  deals = [sold(-1, "A", 100)]
  lines = [paid(50, "B", 7), each(paid(30, "A", 90, 4), paid(-32, "A", 90, 4), paid(1, "A", 0, 5))]
  expect holds(deals, lines, [each("uphold,,2", "uphold,,3"), "accept,2,"]) fails Refusal {
    row: 3,
    fault: :may_be_paid(2, 3),
  }

  expect holds(deals, lines, ["accept,2,", "apart,2,3"]).contains("A open")
}

test "a line that can't be the sale's payment doesn't stop an accept" {
  deals = [sold(-1, "A#1", 100), sold(1, "A", 90)]
  line = each(paid(31, "A", 90, 4), paid(1, "A#2", 90, 4))
  expect holds(deals[..1], [line], ["accept,2,"]) == "A open, A open"
  expect holds(deals, [paid(1, "A", 90, 4)], ["accept,2,"]) == "A open, A open"
  expect holds(deals[..1], [each(paid(1, "A", -90, -4), paid(1, "A", 0))], ["accept,2,"])
    == "A open, A adjustment"
}

test "a refund outside the quarter explains no line, so none stops its accept" {
  lines = [paid(1, "A", 90, 4), paid(2, "A", -70, -3)]
  expect holds([sold(-1, "A", -100)], lines, ["accept,2,"]) == "A open, A adjustment, A adjustment"
}

test "the first accept that the pairing rules out is named" {
  deals = [sold(0, "A", 100), sold(9, "B", 300), sold(20, "C", 700)]
  expect holds(
    deals,
    [paid(0, "A", 100), paid(9, "B", 300)],
    ["accept,4,", "accept,3,", "accept,2,"],
  ) fails Refusal { row: 3, fault: :already_paired(3, 3) }
}
