import unicode
import ./samples { paid, sold }

fn points(deal: Deal, line: Line) -> Int? {
  find_candidates([deal], [line], samples.plan, Decisions()).first()?.plausibility
}

test "a statement's credit is traced to the share or to the later years" {
  deal = sold(0, "Acme", 90_000, months: 36, share: 40)
  credits: List<money.Amount> = [18_000.01, 45_000, 12_000, 36_000, 9_000, 30_000, 90_000]
  for at, credit in credits {
    expect explain_credit(deal, paid(0, "Acme", credit), samples.plan) == Reading.all[at]
  }

  expect explain_credit(deal, paid(0, "Acme", 18_000.02), samples.plan) is none
}

test "partners are ranked by their grounds, and only then by their dates" {
  best_first = [
    paid(400, "Zenith#so-1", 500),
    paid(10, "Zenith#SO-1", 1000),
    paid(10, "Zenith#SO-1", 7),
    paid(10, "Acme Inc", 500),
    paid(11, "Acme Inc", 500),
    paid(102, "Acme Inc", 500),
    paid(10, "Acme Europe", 500),
    paid(10, "Acme Inc", 1000),
    paid(10, "Acme Europe", 1000),
    paid(41, "Acme Inc", 7),
    paid(13, "Zenith", 500),
    paid(41, "Acme Europe", 7),
    paid(7, "Zenith", 1000),
    paid(400, "Zenith#SO-1", 0, 25),
    paid(10, "Acme Europe", 0, 25),
    paid(41, "Acme Inc", 0, 25),
  ]
  found =
    find_candidates([sold(10, "Acme#SO-1", 1000, share: 50)], best_first, samples.plan, Decisions())
  expect found.size == best_first.size
  for at in 1..found.size { expect found[at - 1].plausibility > found[at].plausibility }
}

test "a day early is as plausible as a day late" {
  deal = sold(10, "Acme", 500)
  expect points(deal, paid(9, "Acme", 500)) == points(deal, paid(11, "ACME Ltd", 500))
}

test "a line that's too far off isn't a candidate" {
  deal = sold(10, "Acme#1", 500)
  expect points(deal, paid(103, "Acme", 500)) is none
  expect points(deal, paid(42, each("Acme", "Acme Europe"), 7)) is none
  expect points(deal, paid(14, "Zenith", each(500, 250))) is none
  expect points(deal, paid(10, "Zenith", 7)) is none
  expect points(deal, paid(10, "Acme#2", 500)) is none
  expect points(deal, paid(10, "Acme#1", -500)) is none
}

test "a bonus needs the ref, or the name of a recent deal in the quarter" {
  expect points(sold(10, "Acme", each(0, 500)), paid(42, "Acme", 0, 25)) is none
  expect points(sold(10, "Acme", each(0, 500)), paid(10, "Zenith", 0, 25)) is none
  expect points(sold(10, "Acme#1", 500), paid(10, "Acme#2", 0, 25)) is none
  expect points(sold(-1, "Acme", 500), paid(1, "Acme", 0, 25)) is none
}

test "a deal from another quarter needs more than its name" {
  expect points(sold(-1, "Acme", 500), paid(1, "Acme", 7)) is none
  expect points(sold(-1, "Acme", 500), paid(1, "Acme", 500)) is not none
}

test "each ground reaches as far as README.md says, and each day further is less plausible" {
  (customer, credit, max_days) = each(
    ("Acme", 500, 92),
    ("Acme Europe", 500, 92),
    ("Acme", 1000, 92),
    ("Acme Europe", 1000, 92),
    ("Acme", 7, 31),
    ("Zenith", 500, 3),
    ("Acme Europe", 7, 31),
    ("Zenith", 1000, 3),
  )
  deal = sold(10, "Acme", 1000, share: 50)
  direction = each(-1, 1)
  by_distance = List.filled_by(
    max_days + 2,
    days => points(deal, paid(10 + direction * days, customer, Money(credit))),
  )
  expect by_distance.last() == some(none)
  found = by_distance.filter_map(plausibility => plausibility)
  expect found.size == max_days + 1
  for days in 1..found.size { expect found[days] < found[days - 1] }
}

test "a credit agrees within a cent either way" {
  deal = sold(0, "Acme", 100.01)
  expect explain_credit(deal, paid(0, "Acme", each(100.00, 100.02)), samples.plan) == :by_plan
  expect explain_credit(deal, paid(0, "Acme", each(50.00, 50.02)), samples.plan) == :halved
  expect explain_credit(deal, paid(0, "Acme", each(99.99, 49.99)), samples.plan) is none
}

test "references are compared in full" {
  expect points(sold(0, "Acme#SO-2026-0001", 500), paid(0, "Acme#SO-2026-0002", 500)) is none
}

// No two of these are the same run. The numbers come first, and the last is too large for an Int.
const runs = ["0", "1", "10", "12", "99999999999999999999", "s", "so", "o", "é", "注文"]
const separators = ["", "-", " ", "/", ". ", "_", "–"]

type Run = Int where 0 <= it < 10
type Separator = Int where 0 <= it < 7
data Style { separator: Separator, is_varied: Bool }

// Writes the runs after "X", which keeps them from being a placeholder.
fn typed(chosen: [Run], styles: [Style; 4]) -> Text {
  var text = "X", follows_number = false
  for at, run in chosen {
    style = styles[at % 4]
    is_number = runs[run][0].is_digit()
    separator = separators[style.separator]
    text += if separator.is_empty() and is_number == follows_number { "-" } else { separator }
    if style.is_varied and is_number { text += "00" }
    text += if style.is_varied { unicode.nfd(unicode.upper(runs[run])) } else { runs[run] }
    follows_number = is_number
  }

  text
}

test "two refs are the same just if they have the same runs, however they're typed" (
  ours: List<Run>,
  other: List<Run>,
  our_styles: [Style; 4],
  their_styles: [Style; 4],
) {
  theirs = each(copy ours, copy other, ours.reversed(), ours + other)
  deal = sold(0, "Google#{typed(ours, our_styles)}", 500)
  line = paid(50, "{each("Google", "Alphabet")}#{typed(theirs, their_styles)}", 500)
  expect (points(deal, line) is not none) == (ours == theirs)
}
