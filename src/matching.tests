import ./money { Money }
import ./samples { Quarter, paid, sold }

// Each group's deals and lines, by their line numbers, as in "2=2+3".
fn grown(deals: [Deal], lines: [Line], decisions: [Str] = []) -> Text {
  Quarter(deals, lines, decisions)
    .matched().grouped.all
    .map(group => {
      listed = group.deals.map(deal => "{deal.label.row}").join("+")
      "{listed}={group.lines.map(line => "{line.label.row}").join("+")}"
    })
    .join(", ")
}

test "spare rows join if all of them make the credits agree, to within a cent" {
  (cents, lines_join, deals_join) =
    each((2998, "", ""), (2999, "2=2+3+4", "2+3+4=2"), (3001, "2=2+3+4", "2+3+4=2"), (3002, "", ""))
  parts = [(5, Money(60)), (6, Money(10)), (7, Money.units(cents))]
  expect grown([sold(5, "A", 100)], parts.map(((day, credit)) => paid(day, "A", credit)))
    == lines_join
  expect grown(parts.map(((day, credit)) => sold(day, "A", credit)), [paid(5, "A", 100)])
    == deals_join
}

test "if only some of the spare rows add up, none joins without the ref" {
  expect grown([sold(5, "A", 100)], [paid(5, "A", 60), paid(6, "A", 40), paid(7, "A", 7)]) == ""
  expect grown([sold(5, "A#1", 100)], [paid(5, "A#1", 60), paid(6, "A#1", 70), paid(7, "A", 40)])
    == "2=2+3"

  // It's the ref on the pair's other row that counts.
  expect grown([sold(5, "A", 100)], [paid(5, "A#1", 60), paid(6, "A#1", 30)]) == ""
}

test "a deal outside the quarter joins only if the credits then agree" {
  deals = [sold(5, "A#1", 60), sold(each(-1, 92), "A#1", 30), sold(9, "A#1", 10)]
  expect grown(deals, [paid(5, "A#1", 100)]) == "2+3+4=2"
  expect grown(deals, [paid(5, "A#1", 101)]) == "2+4=2"
}

test "a pair doesn't grow if its credits agree, or on the side that has more" {
  expect grown([sold(5, "A#1", 100)], [paid(5, "A#1", each(99.99, 100, 130)), paid(6, "A#1", 7)])
    == ""
  expect grown([sold(5, "A#1", each(99.99, 100, 130)), sold(6, "A#1", 7)], [paid(5, "A#1", 100)])
    == ""
}

test "a row that couldn't have paired doesn't join, and doesn't stop the others" {
  stray = each(
    paid(37, "A", 7),
    paid(7, "B", 7),
    paid(7, "A#2", 7),
    paid(7, "A#1", -7),
    paid(7, "A#1", 0, 5),
  )
  expect grown([sold(5, "A#1", 100)], [paid(5, "A", 60), paid(6, "A", 40), stray]) == "2=2+3"
  expect grown([sold(5, "A#1", 100)], [paid(5, "A#1", 60), paid(6, "A#1", 40)], ["apart,2,3"]) == ""
}

test "a row that's in another pair or a tie doesn't join" {
  lines = [paid(5, "A", 60), paid(20, "A", 40)]
  expect grown([sold(5, "A", 100), sold(19, "A", 40)], lines) == ""
  expect grown([sold(5, "A", 100), sold(19, "A", 40), sold(21, "A", 40)], lines) == ""

  deals = [sold(5, "A", 60), sold(20, "A", 40)]
  expect grown(deals, [paid(5, "A", 100), paid(19, "A", 40)]) == ""
  expect grown(deals, [paid(5, "A", 100), paid(19, "A", 40), paid(21, "A", 40)]) == ""
}

test "a tie doesn't grow, and nor does a decided pair" {
  expect grown([sold(5, "A#1", 100)], [paid(6, "A#1", 60), paid(6, "A#1", 40)]) == ""
  expect grown([sold(5, "A#1", 100)], [paid(5, "A#1", 60), paid(6, "A#1", 40)], ["pair,2,2"])
    == "2=2"
}

test "if two pairs would take the same row, neither takes any" {
  lines = [paid(5, "A#1", 60), paid(6, "A#1", 10), paid(5, "A#2", 170), paid(9, "A", 30)]
  expect grown([sold(5, "A#1", 100), sold(5, "A#2", 200)], lines) == ""
  expect grown([sold(5, "A#1", 100), sold(5, "A#2", 201)], lines) == "2=2+3+5"

  deals = [sold(5, "A#1", 60), sold(6, "A#1", 10), sold(5, "A#2", 170), sold(9, "A", 30)]
  expect grown(deals, [paid(5, "A#1", 100), paid(5, "A#2", 200)]) == ""
}

test "a bonus that a joining deal would have had goes to the next deal" {
  quarter = Quarter(
    [sold(5, "A#1", 60), sold(9, "A#1", 40), sold(12, "A#2", 7)],
    [paid(5, "A#1", 100), paid(9, "A", 0, 5)],
  )
  found = quarter.matched()
  expect found.deals == quarter.deals[2..] and found.pairs.deals is [:paired(_)]
}

// There are few choices, so that rows often pair, tie and join.
type Few = Int where 0 <= it < 4
data Drawn { day: Few, customer: Few, credit: Few }

const customers = ["A", "A#1", "A#2", "B#1"]

fn Drawn.deal(self) -> Deal {
  sold(@day * @day, customers[@customer], Money(10 + 10 * @credit))
}

fn Drawn.line(self) -> Line {
  paid(@day * @day, customers[@customer], Money(10 + 10 * @credit))
}

// Each line's number, with its deal's or with none if it's in a tie.
fn Matching.partners(self) -> List<(Int, Int?)> {
  var found = List<(Int, Int?)>()
  for at, status in @pairs.lines {
    row = @lines[at].label.row
    if status is :paired(pair) { found.push((row, @deals[pair.deal].label.row)) }
    if status is :unresolved { found.push((row, none)) }
  }

  found
}

test "growing changes no other pair or tie, and no bonus changes what grows" (
  listed: [Drawn; 5],
  stated: [Drawn; 5],
  bonuses: [Drawn; 2],
) {
  (deal_count, line_count) = each((2, 5), (5, 2), (5, 5))
  deals = listed[..deal_count].map(drawn => drawn.deal())
  lines = stated[..line_count].map(drawn => drawn.line())
  files = samples.numbered(deals, lines)
  before =
    pair_the_rest(Groups.of(Decisions()), files.deals, files.lines, samples.plan, Decisions())
  after = find(files.deals, files.lines, samples.plan, Decisions())
  for (row, deal) in before.partners() {
    expect after.partners().has((row, deal)) or after.grouped.all.any(group => {
      group.lines.has(files.lines[row - 2]) and group.deals.any(own => own.label.row == deal)
    })
  }

  expect after.partners().all(partner => before.partners().has(partner))
  expect grown(
    deals,
    lines + bonuses.map(drawn => Line { ..drawn.line(), credit: 0, commission: 5 }),
  ) == grown(deals, lines)
}
