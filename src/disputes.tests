import ./models/pay { Drawn, model_commission, model_pay }
import ./models/rulings { links }
import ./samples { Quarter, paid, sold }

fn findings_of(deals: [Deal], lines: [Line], complaint: Amount? = none) -> Findings {
  explain(deals, lines, samples.plan, complaint)
}

test "a missing deal explains the shortfall, and no more of a larger complaint" {
  deals = [sold(40, "C", 40_000), sold(20, "B", 30_000), sold(0, "A", 55_000)]
  lines = [paid(40, "C", 40_000, 2_000), paid(0, "A", 55_000, 2_750)]
  found = findings_of(deals, lines)
  expect found.corrections.size == 1
  expect found.corrections[0].direct() == 1_500 and found.corrections[0].on_later_deals() == 750
  expect found.paid == 4_750 and found.disputed == 2_250 and found.unexplained() == 0
  expect findings_of(deals, lines, 3_000).unexplained() == 750
  expect findings_of(deals, lines, 1_500).unexplained() == -750
}

test "an unresolved deal's value stays unexplained" {
  found = findings_of([sold(5, "A", 9_000)], [paid(4, "A", 1_000, 1), paid(6, "A", 2_000, 100)])
  expect found.corrections.is_empty()
  expect found.disputed == 349 and found.unexplained() == 349
}

test "opening sales count toward the levels" {
  plan = Plan { ..samples.plan, opening_sales: 95_000 }
  expect explain([sold(0, "A", 10_000)], [], plan, none).disputed == 650
}

test "there's nothing to dispute in two empty files" { expect findings_of([], []).disputed == 0 }

test "the disputed amount is the deal list's commission less the statement's" (
  listed: List<Drawn>,
  stated: List<Drawn>,
) {
  deals = listed.map(drawn => drawn.deal())
  lines = stated.map(drawn => drawn.line())
  found = findings_of(deals, lines)
  expect found.disputed == model_commission(deals) - lines.sum(line => line.commission)
  expect total(found.corrections) + found.unexplained() == found.disputed
  expect found.corrections.map(effect => found.items[effect.at].source.label().date).is_sorted()
}

test "the deal list's order doesn't change what's owed" (listed: List<Drawn>, stated: List<Drawn>) {
  deals = listed.map(drawn => drawn.deal())
  lines = stated.map(drawn => drawn.line())
  expect total(findings_of(deals, lines).corrections)
    == total(findings_of(deals.reversed(), lines).corrections)
}

test "a statement that was reissued with its missing deals needs no more corrections" (
  listed: List<Drawn>,
) {
  deals = listed.map(drawn => drawn.deal()).filter(deal => samples.plan.covers(deal.label.date))
  found = findings_of(deals, [])
  reissued = found.corrections.map(effect => Line {
    label: found.items[effect.at].source.label(),
    credit: effect.now.credit,
    commission: effect.now.commission,
  })

  expect findings_of(deals, reissued).corrections.is_empty()
  expect findings_of(deals, reissued).disputed == 0
}

test "a bonus isn't replaced by a deal's commission" {
  bonus = paid(5, "Acme", 0, 750)
  found = findings_of([sold(5, "Acme", 10_000)], [bonus])
  expect found.corrections.is_empty() and found.unexplained() == -250
}

test "a bonus doesn't take a deal from the line that credited it" {
  (customer, day) = each(("Acme", 8), ("Acme#1", 5))
  lines = [paid(day, customer, 9_000, 450), paid(5, customer, 0, 750)]
  found = findings_of([sold(5, customer, 10_000)], lines)
  expect total(found.corrections) == 50 and found.unexplained() == -750
}

test "a free pilot doesn't undo a bonus or a chargeback" {
  line = each(paid(7, "Q4 contest", 0, 750), paid(20, "Acme", -10_000, -500))
  expect findings_of([sold(5, "Acme", 0)], [line]).corrections.is_empty()
}

fn credited_pairs(deals: [Deal], lines: [Line]) -> List<Source> {
  findings_of(deals, lines).items
    .map(item => item.source)
    .filter(source => source is :both(_, line) and line.credit != 0)
}

test "a bonus never changes which deal another line goes with" (
  listed: List<Drawn>,
  stated: List<Drawn>,
  extra: Drawn,
) {
  deals = listed.map(drawn => drawn.deal())
  lines = stated.map(drawn => drawn.line())
  bonus = Line { ..extra.line(), credit: 0, commission: each(750, -750) }
  expect credited_pairs(deals, lines + [bonus]) == credited_pairs(deals, lines)
}

// The ways that the deal list may show less than the statement's sales.
type Reduction = smaller_sale | listed_refund | unlisted_sale

test "no credit is taken twice, whichever of its customer's names each row uses" {
  labels = ["Google", "Alphabet", "Google#1", "Alphabet#1"]
  (listed_as, stated_as) = each(
    ("Google#1", "Alphabet#1"),
    ("Google#1", "Alphabet"),
    ("Google", "Alphabet#1"),
    ("Google", "Alphabet"),
  )

  // The days are too far apart for the chargeback or the reduction to pair by a name alone.
  var deals: List<Deal> = [sold(0, listed_as, 10_000)]
  var lines: List<Line> = [paid(0, stated_as, 10_000, 500), paid(90, each(labels), -1_500, -75)]
  match each(Reduction.all) {
    :smaller_sale => deals[0].share = 80
    :listed_refund => deals.push(sold(45, each("Google", "Alphabet"), -2_000))
    :unlisted_sale => lines.push(paid(45, each("Google", "Alphabet"), 2_000, 100))
  }

  expect findings_of(deals, lines).corrections.is_empty()

  // Another customer's chargeback holds nothing.
  lines[1] = paid(90, "Hooli", -1_500, -75)
  expect total(findings_of(deals, lines).corrections) == -100
}

test "an upheld line isn't corrected, but an earlier correction changes its rate" {
  deals = [sold(0, "A", 90_000), sold(9, "B", 40_000)]
  found = Quarter(deals, [paid(9, "B", 20_000, 1_000)], ["uphold,3,"]).findings()
  expect found.corrections.size == 1 and found.corrections[0].on_later_deals() == 300
  expect total(found.upheld) == 1_600 and found.unexplained() == 0
}

test "a held line takes an effect only if it was paid within a cent of the plan" {
  (commission, effect) = each((498, 0), (499, 3), (501, 3), (502, 0), (800, 0))
  found = findings_of([sold(0, "A", 100_000)], [paid(92, "B", 100, Money.units(commission))])
  expect found.corrections[0].on_later_deals() == Money(effect)
}

test "no other row's figure has an effect on a line that keeps what it was paid" {
  deals = [sold(-1, "A", 100_000), sold(9, "B", 20_000)]
  found = Quarter(deals, [paid(9, "B", 20_000, 1_600)], ["uphold,3,"]).findings()
  expect total(found.upheld) == 0 and found.unexplained() == 5_000
}

test "upheld and held rows are valued in one date order" {
  (day, upheld, unexplained) = each((-1, 2_900, 4_500), (92, 2_000, 5_400))
  found = Quarter([sold(day, "A", 90_000), sold(9, "B", 40_000)], [], ["uphold,3,"]).findings()
  expect total(found.upheld) == Money(upheld) and found.unexplained() == Money(unexplained)
}

test "an upheld row still holds the rows that it held" {
  lines = [paid(1, "A", 700, 35), paid(9, "A", -200, -10)]
  expect Quarter([], lines, ["uphold,,3"]).findings().corrections.is_empty()
  expect Quarter([sold(-1, "A", 3_000)], lines[..1], ["uphold,2,"])
    .findings().corrections
    .is_empty()
}

test "an accept that the pairing rules out is named ahead of a row that two upholds reach" {
  rows: List<Str> = ["uphold,,2", "uphold,,2", "accept,2,"]
  quarter = Quarter([sold(0, "A", 100)], [paid(0, "A", 100, 5)], rows)
  expect quarter.findings() fails decisions.Refusal { row: 4, fault: :already_paired(2, 2) }
}

// An order in two to four parts. Its first part is on the order's day, and the others come later.
data Split {
  first: Part,
  others: OtherParts,
  is_split_on_list: Bool,
  is_refund: Bool,
  has_ref: Bool,
}

type Part = Int where 1 <= it <= 99
type OtherParts = List<Part> where 1 <= it.size <= 3

// What else happens to the order's customer.
type Trouble = nothing | chargeback | bonus | next_quarter | uphold

test "a split order that was rightly paid gets no correction, whatever is held" (
  split: Split,
  trouble: Trouble,
) {
  name = if split.has_ref { "Initech#1" } else { "Initech" }
  parts = ([split.first] + split.others).map(
    part => Money(1_000 * part * if split.is_refund { -1 } else { 1 })
  )
  (listed, stated) = if split.is_split_on_list {
    (parts, List.filled(1, parts.sum()))
  } else {
    (List.filled(1, parts.sum()), parts)
  }

  start = if trouble is :next_quarter { 91 } else { 20 }
  var deals = List<Deal>(), lines = List<Line>(), sales: Money = 0
  for at, credit in listed { deals.push(sold(start - at, name, credit)) }
  for at, credit in stated {
    lines.push(paid(start + at, name, credit, model_pay(sales + credit) - model_pay(sales)))
    sales += credit
  }

  if trouble is :bonus { lines.push(paid(start + 5, name, 0, 250)) }
  if trouble is :chargeback { lines.push(paid(start + 60, "Initech#9", -7, -0.35)) }
  rows: List<Str> = if trouble is :uphold { ["uphold,,2"] } else { [] }
  found = Quarter(deals, lines, rows).findings()
  expect found.corrections.is_empty() and found.upheld.is_empty()
  expect links(found).size == parts.size
}
