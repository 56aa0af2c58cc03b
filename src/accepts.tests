import ./samples { Quarter, paid, sold }
import ./money

// Each row's name in date order, with its hold if the accepts leave it one.
fn holds(deals: [sheets.Deal], lines: [Line], rows: [Str]) -> Text {
  quarter = Quarter(deals, lines, rows)
  items = quarter.items()
  check(items, quarter.decided)
  release(items, quarter.decided)
    .map(item => "{item.source.label().customer} {item.hold?.name else "open"}")
    .join(", ")
}

test "an accept lifts its own deals' holds, and no other" {
  deals = [sold(-1, "A", each(100, 0, -100)), sold(5, "B", 200), sold(92, "C", 300)]
  expect holds(deals, [], ["accept,2 3,"]) == "A open, B open, C outside_quarter"
  expect holds(deals, [], ["accept,4,"]) == "A outside_quarter, B open, C open"
}

test "a chargeback that's apart from an accepted refund still holds its other reductions" {
  deals = [sold(each(-1, 0), "A", -100), sold(1, "A", -300)]
  expect holds(deals, [paid(60, "A", -70, -3)], ["accept,2,", "apart,2,2"])
    == "A open, A adjustment, A adjustment"
}

test "a deal that was paired automatically can't be accepted, even if its line is a bonus" {
  lines = [paid(50, "B", 7), each(paid(1, "A", 100, 5), paid(1, "A", 0, 5), paid(1, "A", 0))]
  expect holds([sold(0, "A", 100)], lines, ["accept,2,"]) fails Refusal {
    row: 2,
    fault: :already_paired(2, 3),
  }
}

test "a deal that joined a pair can't be accepted until it's apart from the line" {
  deals = [sold(5, "A#1", 60), sold(-1, "A#1", 40)]
  lines = [paid(5, "A#1", 100, 5)]
  expect holds(deals, lines, ["accept,3,"]) fails Refusal { row: 2, fault: :already_paired(3, 2) }
  expect holds(deals, lines, ["accept,3,", "apart,3,2"]) == "A open, A open"
}

test "a deal in a tie can't be accepted until the tie is settled" {
  deals = [sold(4, "A", 100), sold(6, "A", 100)]
  lines = [paid(50, "B", 7), paid(5, "A", 100, 5)]
  expect holds(deals, lines, [
    "accept,2,",
    each("uphold,,2", "uphold,3,3", "accept,3,"),
  ]) fails Refusal { row: 2, fault: :may_be_credited(2, 3) }
  expect holds(deals, lines, ["accept,2,", each("apart,2,3", "pair,3,3")])
    == "A open, A open, B open"
}

test "a sale outside the quarter can't be accepted while a free line may be its payment" {
  deals = [sold(-1, "A", 100)]
  lines = [paid(50, "B", 7), each(paid(30, "A", 90, 4), paid(-32, "A", 90, 4), paid(1, "A", 0, 5))]
  rows = [each("uphold,,2", "uphold,,3"), "accept,2,"]
  if lines[1].credit == 0 {
    expect holds(deals, lines, rows) fails Refusal { row: 3, fault: :may_be_uncredited(2, 3) }
  } else {
    expect holds(deals, lines, rows) fails Refusal { row: 3, fault: :may_be_credited(2, 3) }
  }

  expect holds(deals, lines, ["accept,2,", "apart,2,3"]).contains("A open")
}

test "a line that can't be the sale's payment doesn't stop an accept" {
  deals = [sold(-1, "A#1", 100), sold(1, "A", 90)]
  line = each(paid(31, "A", 90, 4), paid(1, "A#2", 90, 4))
  expect holds(deals[..1], [line], ["accept,2,"]) == "A open, A open"
  expect holds(deals, [paid(1, "A", 90, 4)], ["accept,2,"]) == "A open, A open"
  expect holds(deals[..1], [each(paid(1, "A", -90, -4), paid(1, "A", 0))], ["accept,2,"])
    == "A open, A adjustment"
}

test "a refund outside the quarter is stopped by its customer's chargeback, and not by a sale" {
  deals = [sold(-1, "A", -100)]
  lines = [paid(1, "A", 90, 4), paid(each(-200, 2, 300), "A", -70, -3)]
  expect holds(deals, lines, ["accept,2,"]) fails Refusal { row: 2, fault: :may_be_credited(2, 3) }
  expect holds(deals, lines, ["accept,2,", "apart,2,3"]).contains("A open")
}

test "a chargeback stops a refund's accept while it's in a tie, and not once it's paired" {
  deals = [sold(-1, "A", -100), sold(50, "A", -70), sold(52, "A", -70)]
  lines = [paid(51, "A", -70, -3)]
  expect holds(deals, lines, ["accept,2,"]) fails Refusal { row: 2, fault: :may_be_credited(2, 2) }
  expect holds(deals[..2], lines, ["accept,2,"]) == "A open, A open"
}

test "any two lines of a decided pair can link a refund to a chargeback" {
  deals = [sold(-1, "A", -100), sold(5, "B", 30)]
  lines = [paid(5, "A", 20), paid(6, "C", 10), paid(60, "C", -70, -3)]
  expect holds(deals, lines, ["accept,2,", "pair,3,2 3"]) fails Refusal {
    row: 2,
    fault: :may_be_credited(2, 4),
  }
}

test "the first accept that the pairing rules out is named" {
  deals = [sold(0, "A", 100), sold(9, "B", 300), sold(20, "C", 700)]
  expect holds(
    deals,
    [paid(0, "A", 100), paid(9, "B", 300)],
    ["accept,4,", "accept,3,", "accept,2,"],
  ) fails Refusal { row: 3, fault: :already_paired(3, 3) }
}

// No two of these are similar.
const aliases = ["Google", "Alphabet", "YouTube", "Waymo"]
type Few = Int where 0 <= it < 4

// Each is a credit and a commission: a chargeback, a deduction, a bonus and a sale.
const figures: List<(money.Amount, money.Amount)> = [(-70, -3), (0, -3), (0, 3), (70, 3)]

// An unpaired line, which is too late to pair with the refund.
data Stray { name: Few, kind: Few, has_ref: Bool, is_apart: Bool }

test "a held refund is accepted just if no unpaired line may have taken it back" (
  strays: [Stray; 3],
  pairs: [(Few, Few); 2],
  has_ref: Bool,
  is_in_quarter: Bool,
) {
  var deals: List<sheets.Deal> = [
    sold(Int(is_in_quarter) - 1, if has_ref { "Google#1" } else { "Google" }, -100),
  ]
  var lines = List<Line>(), rows: List<Text> = ["accept,2,"]
  for at, stray in strays {
    (credit, commission) = figures[stray.kind]
    lines.push(
      paid(
        60 + at,
        "{aliases[stray.name]}#{if stray.has_ref { 2 + at } else { 0 }}",
        credit,
        commission,
      )
    )
    if stray.is_apart { rows.push("apart,2,{at + 2}") }
  }

  var names: List<Int> = [0]
  for at, (listed, stated) in pairs {
    deals.push(sold(5, "{aliases[listed]}#{10 + at}", 500))
    lines.push(paid(5, "{aliases[stated]}#{10 + at}", 500, 25))
    if listed == 0 or stated == 0 { names.extend([listed, stated]) }
  }

  is_held = not is_in_quarter or strays.any(stray => stray.kind == 0 and names.has(stray.name))
  first = strays.find_where(stray => {
    stray.kind < 2
      and names.has(stray.name)
      and not stray.is_apart
      and not (has_ref and stray.has_ref)
  })

  decided = rows.map(row => row[..])
  outcome = holds(deals, lines, decided) catch Refusal(refusal) { refusal.message() }
  if is_held and first is some(at) {
    expect outcome.contains("could be statement line {at + 2},")
    expect outcome.contains("pair") == (strays[at].kind == 0)
  } else {
    expect outcome.starts_with("Google open")
  }
}
