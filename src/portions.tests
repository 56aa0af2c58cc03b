import ./samples { paid, sold }

fn dues_of(total: Money, credits: [money.Amount]) -> List<Money> {
  fill(total, credits.map(credit => paid(0, "A", credit)))
}

test "each line keeps its credit while any is left, and the last takes the rest" {
  expect dues_of(100, [70, 30]) == [70, 30]
  expect dues_of(190, [120, 50]) == [120, 70]
  expect dues_of(30, [20, 15, 5]) == [20, 10, 0]
  expect dues_of(30, [0, 40, 0]) == [0, 30, 0]
  expect dues_of(30, [10, 0]) == [10, 20]
  expect dues_of(0, [10, 5]) == [0, 0]
}

test "a refund fills its chargebacks in the same way" {
  expect dues_of(-30, [-20, -15, -5]) == [-20, -10, 0]
  expect dues_of(-30, [-5, -5]) == [-5, -25]
}

test "lines are filled by date, and within a day by line number" {
  files = samples.numbered(
    [sold(0, "A", 50, share: 50)],
    [paid(9, "A", 10), paid(5, "A", 20), paid(5, "A", 20)],
  )
  divided = divide(groups.Groups.of(files.decide(["pair,2,4 2 3"])).all[0], samples.plan)
  expect divided.map(portion => (portion.line.label.row, portion.due.units))
    == [(3, 2000), (4, 500), (2, 0)]
}
