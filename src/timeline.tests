import time
import ./references
import ./samples { Quarter, paid, sold }
import ./money { Money }

// Each item as DEAL=LINE, or DEALS~LINE if it's in a group, and then its hold.
fn outline(deals: [Deal], lines: [Line], decisions: [Str] = []) -> Text {
  Quarter(deals, lines, decisions)
    .items()
    .map(item => {
      sides = match item.source {
        :both(deal, line) => "{deal.label.customer}={line.label.customer}"
        :grouped(portion) => "{portion.group.deals.map(deal => deal.label.customer).join("+")}~{portion.line.label.customer}"
        :deal_only(deal) => "{deal.label.customer}="
        :line_only(line) => "={line.label.customer}"
      }

      if item.hold is some(hold) { "{sides} {hold.name}" } else { sides }
    })
    .join(", ")
}

test "items are in the order of the statement's dates, with missing deals last in their day" {
  deals = [sold(5, "A", 10), sold(0, "B", 70), sold(2, "C", 30)]
  lines = [paid(9, "B", 70), paid(5, "E", 40), paid(5, "D", 50)]
  expect outline(deals, lines) == "C=, =E, =D, A=, B=B"
}

test "of a customer's monthly deals, the one with no line nearby is missing" {
  deals = [sold(0, "A", 10), sold(31, "a", 10), sold(62, "A", 10)]
  expect outline(deals, [paid(1, "A", 10), paid(61, "A", 10)]) == "A=A, a=, A=A"
}

test "a tie is held until a reference settles it" {
  lines = [paid(4, "A#1", 10), paid(6, "a", 10)]
  expect outline([sold(5, "A", 10)], lines) == "=A unresolved, A= unresolved, =a unresolved"
  expect outline([sold(5, "A#1", 10)], lines) == "A=A, =a"
}

test "a deal that's listed twice and paid once isn't missing" {
  expect outline([sold(5, "A", 10), sold(5, "A", 10)], [paid(5, "A", 10)])
    == "=A unresolved, A= unresolved, A= unresolved"
}

test "a deal outside the quarter counts only if the statement has it" {
  deals = [sold(-1, "A", 10), sold(-1, "B", 70), sold(92, "C", 30)]
  expect outline(deals, [paid(1, "A", 10)]) == "B= outside_quarter, A=A, C= outside_quarter"
}

test "a chargeback or a bonus that the deal list leaves out stands" {
  expect outline([], [paid(1, "A", -10), paid(2, "Bonus", 0, 500), paid(3, "B", 10)])
    == "=A adjustment, =Bonus adjustment, =B"
}

test "a bonus holds a deal that has no other line, unless their references differ" {
  expect outline([sold(1, "A#1", 10)], [paid(2, each("A", "A#1"), 0, 5)]) == "A=A adjustment"
  expect outline([sold(1, "A#1", 10)], [paid(2, "A#2", 0, 5)]) == "A=, =A adjustment"
}

test "a line with neither credit nor commission is a deal that wasn't credited" {
  expect outline([sold(1, "A", each(10, -10))], [paid(2, "A", 0, 0)]) == "A=A"
}

test "credit that a chargeback took back isn't taken again" {
  expect outline([], [paid(1, "A#1", 10), paid(9, "Reversal#1", -10)])
    == "=A adjustment, =Reversal adjustment"

  lines = [paid(1, "A", 10), paid(9, "A", -2)]
  expect outline([sold(1, "A", 8)], lines) == "A=A adjustment, =A adjustment"
  expect outline([sold(1, "A", 10)], lines) == "A=A, =A adjustment"
}

test "a chargeback that the deal list has too doesn't stop a correction" {
  deals = [sold(1, "A", 8), sold(9, "A", -2)]
  expect outline(deals, [paid(1, "A", 10), paid(9, "A", -2)]) == "A=A, A=A"
}

test "a chargeback that's in a tie may be one that only the statement has" {
  lines = [paid(0, "A", 10), paid(8, "A", -10), paid(10, "A", -10)]
  expect outline([sold(9, "A", -10)], lines)
    == "=A adjustment, =A unresolved, A= unresolved, =A unresolved"
}

test "a listed refund isn't added on top of a chargeback that it didn't pair with" {
  expect outline([sold(9, "A", -10)], [paid(55, "A", -9)]) == "A= adjustment, =A adjustment"
  expect outline([sold(9, "A", 10)], [paid(55, "A", -9)]) == "A=, =A adjustment"
}

test "only a chargeback for the same customer stops a correction" {
  expect outline([sold(9, "A", -10)], [paid(1, "A", 7), paid(55, "B", -9)])
    == "=A, A=, =B adjustment"
  expect outline([], [paid(1, "A", 7), paid(2, "A", 0, 500)]) == "=A, =A adjustment"
}

test "a chargeback's customer may be spelled another way" {
  expect outline([], [paid(1, "Acme Europe", 7), paid(9, "ACME Inc", -7)])
    == "=Acme Europe adjustment, =ACME Inc adjustment"
}

test "an unresolved deal lists the lines that are still free, best first" {
  var lines = [paid(9, "A", 10), paid(4, "A", 10), paid(6, "A", 10), paid(20, "A", 10)]
  for at in 0..lines.size { lines[at].label.row = at + 2 }
  items = build([sold(20, "A", 10), sold(5, "A", 10)], lines, samples.plan)
  rows = items.flat_map(item => item.possible_rows)
  expect rows.sorted() == [2, 3, 4] and rows.last() == 2
}

test "a chargeback may use the name or the reference that only the deal list gives a sale" {
  expect outline([sold(1, "Google#1", 8)], [paid(1, "Alphabet#1", 10), paid(9, "Google", -2)])
    == "Google=Alphabet adjustment, =Google adjustment"
  expect outline([sold(1, "A#1", 8)], [paid(1, "A", 10), paid(9, "Reversal#1", -2)])
    == "A=A adjustment, =Reversal adjustment"
}

test "a listed refund isn't added on top of a chargeback under the customer's other name" {
  deals = [sold(1, "Google#1", 10), sold(9, "Google", -2)]
  expect outline(deals, [paid(1, "Alphabet#1", 10), paid(20, "Alphabet", -2)])
    == "Google=Alphabet, Google= adjustment, =Alphabet adjustment"
}

test "a line is held only by a sale that's itself held as outside the quarter" {
  lines = [paid(1, "A", 10), paid(5, "A", 7), paid(6, "A", 8)]
  expect outline([sold(-1, "A", each(0, 30))], lines)
    == "A= outside_quarter, =A outside_quarter, =A outside_quarter, =A outside_quarter"
  expect outline([sold(-1, "A", -30)], lines) == "A= outside_quarter, =A, =A, =A"
  expect outline([sold(-1, "A", 10)], lines) == "A=A, =A, =A"
  expect outline([sold(-1, "A", 10), sold(-1, "A", 10)], lines)
    == "A= unresolved, A= unresolved, =A unresolved, =A, =A"
}

test "a pair can be corrected whatever its date, and whatever else is listed nearby" {
  expect outline([sold(-2, "A", 70), sold(1, "A", 10)], [paid(each(-1, 1), "A", 13)])
    == "A= outside_quarter, A=A"
}

test "a line at the quarter's edge that's held for another reason keeps that reason" {
  day = each(-1, 1)
  expect outline([sold(-2, "A", 30)], [paid(day, "A", 7), paid(9, "A", -2)])
    == "A= outside_quarter, =A adjustment, =A adjustment"
  expect outline([sold(-2, "A", 30)], [paid(day, "A", 0, 5)]) == "A= outside_quarter, =A adjustment"
  expect outline([sold(5, "A", 7)], [paid(day, "A", 7), paid(day, "A", 7)])
    == "=A unresolved, =A unresolved, A= unresolved"
}

// The quarter is days 0 to 91. These fall on both sides of its ends, and of 31 days from them.
const edge_days = [-32, -1, 0, 30, 31, 60, 61, 91, 92, 123]

// Two of these are the same or similar just if they have the same initial.
const edge_customers = ["Acme", "Acme Europe", "ACME Inc#1", "Acme#2", "Globex", "Globex#1"]

type EdgeDay = Int where 0 <= it < 10
type EdgeCustomer = Int where 0 <= it < 6

fn could_be_one_sale(deal: Deal, line: Line) -> Bool {
  references = [deal.label.reference, line.label.reference]
  deal.amount >= 0
    and deal.label.customer[0] == line.label.customer[0]
    and time.days_between(deal.label.date, line.label.date).abs() <= 31
    and (references.has(none) or references[0] == references[1])
}

test "an unpaired sale is taken off just if no other quarter can account for it" (
  listed: List<(EdgeDay, EdgeCustomer, i8)>,
  stated: List<(EdgeDay, EdgeCustomer)>,
) {
  deals = listed.map(
    ((day, name, size)) => sold(edge_days[day], edge_customers[name], Money(10 * Int(size)))
  )
  lines = stated.map(((day, name)) => paid(edge_days[day], edge_customers[name], 20))
  items = build(deals, lines, samples.plan)
  for item in items {
    :line_only(line) = item.source else continue
    if item.hold is some(:unresolved) { continue }
    is_held = not samples.plan.covers(line.label.date) or items.any(other => {
      other.hold is some(:outside_quarter)
        and other.source is :deal_only(deal)
        and could_be_one_sale(deal, line)
    })

    expect item.hold == if is_held { some(Hold.outside_quarter) } else { none }
  }
}

test "rows that are apart don't pair, whatever they share, but may pair with others" {
  deals = [sold(1, "A#1", 10)]
  expect outline(deals, [paid(1, "A#1", 10)], ["apart,2,2"]) == "=A, A="
  expect outline(deals, [paid(1, "A#1", 0, 5)], ["apart,2,2"]) == "=A adjustment, A="
  expect outline(deals, [paid(1, "A#1", 10), paid(9, "a", 7)], ["apart,2,2"]) == "=A, A=a"
}

test "an apart settles a tie" {
  lines = [paid(4, "A", 10), paid(6, "a", 10)]
  expect outline([sold(5, "A", 10)], lines, ["apart,2,2"]) == "=A, A=a"
}

test "an apart separates each of its deals from each of its lines, and no others" {
  deals = [sold(1, "A", 10), sold(9, "B", 70)]
  lines = [paid(1, "A", 10), paid(9, "B", 70)]
  expect outline(deals, lines, ["apart,2 3,2 3"]) == "=A, A=, =B, B="
  expect outline(deals, lines, ["apart,2,3", "apart,3,2"]) == "A=A, B=B"
}

test "a deal outside the quarter doesn't hold a line that it's apart from" {
  expect outline([sold(-1, "A", 30)], [paid(1, "A", 7), paid(2, "a", 8)], ["apart,2,2"])
    == "A= outside_quarter, =A, =a outside_quarter"
}

test "a chargeback holds a deal that it's apart from by its name, but not by its ref" {
  deals = [sold(1, "A#1", -10)]
  expect outline(deals, [paid(2, "A#1", -10)], ["apart,2,2"]) == "A= adjustment, =A adjustment"
  expect outline(deals, [paid(2, "B#1", -10)], ["apart,2,2"]) == "A=, =B adjustment"

  // An apart says nothing about two lines.
  expect outline(deals, [paid(2, "B#1", -10), paid(3, "C#1", 7)], ["apart,2,2 3"])
    == "A=, =B adjustment, =C adjustment"
}

test "an apart does just what different refs do" (
  listed: List<(EdgeDay, Bool, i8)>,
  stated: List<(EdgeDay, Bool, i8)>,
) {
  names = ["Acme", "Globex"]
  deals = listed.map(((day, name, size)) => sold(edge_days[day], names[Int(name)], Money(size % 3)))
  lines =
    stated.map(((day, name, size)) => paid(edge_days[day], names[Int(name)], Money(size % 3), 1))
  if deals.is_empty() or lines.is_empty() { return }

  var with_refs = samples.numbered(deals, lines)
  with_refs.deals[0].label.reference = references.parse("1")
  with_refs.lines[0].label.reference = references.parse("2")
  expect outline(deals, lines, ["apart,2,2"]) == outline(with_refs.deals, with_refs.lines)
}

test "a decided pair holds whatever its names, refs, credits and dates" {
  expect outline([sold(-200, "A#1", 10)], [paid(300, "B#2", 7)], ["pair,2,2"]) == "A~B"
  expect outline([sold(1, "A", 10), sold(2, "B", 5)], [paid(9, "C", 0)], ["pair,3 2,2"]) == "A+B~C"
}

test "a decided pair's rows take no part in automatic pairing" {
  deals = [sold(1, "A#1", 10), sold(2, "B#2", 70)]
  expect outline(deals, [paid(1, "A#1", 10), paid(2, "B#2", 70)], ["pair,2,3"]) == "=A, A~B, B="

  tied = [paid(4, "A", 10), paid(6, "a", 10)]
  expect outline([sold(5, "A", 10)], tied, ["pair,2,3"]) == "=A, A~a"
}

test "a decided pair's lines keep their places in the day" {
  lines = [paid(5, "B", 1), paid(5, "C", 2), paid(5, "D", 3), paid(4, "E", 4)]
  expect outline([sold(5, "F", 70), sold(0, "A", 10)], lines, ["pair,3,2 4 5"])
    == "A~E, A~B, =C, A~D, F="
}

test "a deal outside the quarter holds no line once it's paired, nor does a chargeback" {
  expect outline([sold(-1, "A", 30)], [paid(1, "A", 7), paid(2, "a", 8)], ["pair,2,2"]) == "A~A, =a"
  expect outline([sold(1, "B", -9)], [paid(1, "A", 7), paid(50, "A", -2)], ["pair,2,3"])
    == "=A, B~A"
}

test "a chargeback for any row of a decided pair holds reductions under all of its names" {
  name = each("A", "B", "C")
  lines = [paid(1, "B", 6), paid(2, "C", 6), paid(50, name, -2), paid(60, each("A", "B", "C"), 1)]
  outlined = outline([sold(1, "A", 10)], lines, ["pair,2,2 3"])
  expect outlined.starts_with("A~B, A~C adjustment, ={name} adjustment")
  expect outlined.count("adjustment") == 3

  expect outline([sold(1, "A", 10)], lines[..2] + [paid(50, "D", -2)], ["pair,2,2 3"])
    == "A~B, A~C, =D adjustment"
}

// No two of these are similar.
const aliases = ["Google", "Alphabet", "YouTube", "Waymo", "Fitbit"]
type Alias = Int where 0 <= it < 5

// A deal of 10 whose lines have more credit. With one line they pair by their ref, unless it's
// decided.
data Overpaid { deal: Alias, line: Alias, second_line: Alias?, is_decided: Bool }

fn Overpaid.names(self) -> List<Alias> { [@deal, @line] + [@second_line].filter_map(name => name) }

test "a pair's reduction is held just if a chargeback reaches one of its names, by one link at most" (
  drawn: [Overpaid; 4],
  charged: Alias,
) {
  var deals = List<Deal>(), rows = List<Text>()
  var lines: List<Line> = [paid(50, aliases[charged], -2)]
  for at, order in drawn {
    deals.push(sold(at, "{aliases[order.deal]}#{at + 1}", 10))
    var numbers = ""
    for name in order.names()[1..] {
      lines.push(paid(at, "{aliases[name]}#{at + 1}", 12))
      numbers += " {lines.size + 1}"
    }

    if order.is_decided or order.second_line is not none { rows.push("pair,{at + 2},{numbers}") }
  }

  held = [charged]
    + drawn.map(order => order.names()).filter(names => names.has(charged)).flat_map(names => names)
  for item in Quarter(deals, lines, rows.map(row => row[..])).items() {
    [deal] = item.source.deals() else continue
    expect (item.hold is some(:adjustment))
      == drawn[deal.label.row - 2].names().any(name => held.has(name))
  }
}

test "a row that joined a pair holds nothing, and a grown pair is held like a decided one" {
  refunds = [paid(5, "A#1", -6), paid(6, "A#1", -4), paid(9, "A", 7)]
  expect outline([sold(5, "A#1", -10)], refunds) == "A~A, A~A, =A"
  expect outline([sold(5, "A#1", 6), sold(-1, "A#1", 4)], [paid(5, "A#1", 10), paid(9, "A#2", 7)])
    == "A+A~A, =A"

  lines = [paid(5, "B#1", 6), paid(6, "C#1", 6), paid(50, each("A", "B", "C"), -2)]
  expect outline([sold(5, "A#1", 10)], lines).starts_with("A~B, A~C adjustment, ")
}
