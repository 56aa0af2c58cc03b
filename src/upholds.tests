import ./samples { Quarter, paid, sold }

// A is paired with two lines, and B automatically. C is in a tie, and D and E have no partners.
// Returns each upheld item's name, and the line of its uphold.
fn upheld(decisions: [Str]) -> Text {
  quarter = Quarter(
    [sold(0, "A", 30), sold(10, "B", 70), sold(21, "C", 110), sold(30, "D", 170)],
    [
      paid(0, "A1", 20),
      paid(1, "A2", 10),
      paid(10, "B", 70),
      paid(20, "C East", 110),
      paid(22, "C West", 110),
      paid(40, "E", 190),
    ],
    decisions + ["pair,2,2 3"],
  )
  items = quarter.items()
  var found = List<Text>()
  for at, by in find(items, quarter.decided) {
    if by is some(row) { found.push("{items[at].source.label().customer} {row}") }
  }

  found.join(", ")
}

test "an uphold reaches every row of a named row's pair" {
  expect upheld([each("uphold,2,", "uphold,,2", "uphold,,3", "uphold,2,2 3")]) == "A1 2, A2 2"
  expect upheld([each("uphold,3,", "uphold,,4", "uphold,3,4")]) == "B 2"
  expect upheld(["uphold,,7", "uphold,3 5,"]) == "B 3, D 3, E 2"
  expect upheld([]) == ""
}

test "an uphold reaches only those rows of a tie that it names" {
  expect upheld(["uphold,4,", "uphold,,6"]) == "C 2, C West 3"
}

test "a row can't be reached by two upholds, and the later is named" {
  (first, second) = each(("2,", ",3"), (",2", ",3"), (",4", "3,"), ("5,", "4 5,"), (",7", ",7"))
  expect upheld(["uphold,{first}", "uphold,,5", "uphold,{second}"]) fails Refusal {
    row: 4,
    fault: :upheld_twice(2),
  }
}
