import random
import ./samples { Files, Quarter, paid, sold }

fn findings_of(deals: [Deal], lines: [Line], complaint: Amount? = none) -> Findings {
  explain(deals, lines, samples.plan, complaint)
}

test "a missing deal explains the shortfall, and no more of a larger complaint" {
  deals = [sold(40, "C", 40_000), sold(20, "B", 30_000), sold(0, "A", 55_000)]
  lines = [paid(40, "C", 40_000, 2_000), paid(0, "A", 55_000, 2_750)]
  found = findings_of(deals, lines)
  expect found.corrections.size == 1
  expect found.corrections[0].direct() == 1_500 and found.corrections[0].on_later_deals() == 750
  expect found.paid == 4_750 and found.disputed == 2_250 and found.unexplained() == 0
  expect findings_of(deals, lines, 3_000).unexplained() == 750
  expect findings_of(deals, lines, 1_500).unexplained() == -750
}

test "an unresolved deal's value stays unexplained" {
  found = findings_of([sold(5, "A", 9_000)], [paid(4, "A", 1_000, 1), paid(6, "A", 2_000, 100)])
  expect found.corrections.is_empty()
  expect found.disputed == 349 and found.unexplained() == 349
}

test "opening sales count toward the levels" {
  plan = Plan { ..samples.plan, opening_sales: 95_000 }
  expect explain([sold(0, "A", 10_000)], [], plan, none).disputed == 650
}

test "there's nothing to dispute in two empty files" { expect findings_of([], []).disputed == 0 }

// There are few choices, so that rows often pair and tie. The amounts are whole dollars under every
// reading, so that the model needn't round.
type Choice = Int where 0 <= it < 5
data Drawn { day: Choice, customer: Choice, amount: Choice, extra: Choice }

const days = [-1, 0, 1, 2, 50]
const customers = ["Acme", "Acme Europe", "Globex", "Globex#1", "Hooli#1"]
const amounts: List<Amount> = [-30_000, 0, 30_000, 60_000, 120_000]
const commissions: List<Amount> = [0, 1_500, 3_000, 4_500, -1_500]

fn Drawn.deal(self) -> Deal {
  months = if @extra >= 3 { 36 } else { 12 }
  share: money.Percent = if @extra is 2 | 3 { 50 } else { 100 }
  sold(days[@day], customers[@customer], amounts[@amount], months, share)
}

fn Drawn.line(self) -> Line {
  paid(days[@day], customers[@customer], amounts[@amount], commissions[@extra])
}

// What the sample plan pays on a deal list, worked out from its total alone.
fn model_commission(deals: [Deal]) -> Money {
  var dollars = 0
  for deal in deals {
    var credit = deal.amount.units / 100
    if deal.months == 36 { credit = credit / 3 + credit * 2 / 3 / 4 }
    dollars += if deal.share == 50 { credit / 2 } else { credit }
  }

  model_pay(Money(dollars))
}

fn model_pay(sales: Money) -> Money {
  dollars = sales.units / 100
  Money.units(5 * dollars + 3 * max(dollars - 100_000, 0) + 4 * max(dollars - 150_000, 0))
}

test "the disputed amount is the deal list's commission less the statement's" (
  listed: List<Drawn>,
  stated: List<Drawn>,
) {
  deals = listed.map(drawn => drawn.deal())
  lines = stated.map(drawn => drawn.line())
  found = findings_of(deals, lines)
  expect found.disputed == model_commission(deals) - lines.sum(line => line.commission)
  expect total(found.corrections) + found.unexplained() == found.disputed
  expect found.corrections.map(effect => found.items[effect.at].source.label().date).is_sorted()
}

test "the deal list's order doesn't change what's owed" (listed: List<Drawn>, stated: List<Drawn>) {
  deals = listed.map(drawn => drawn.deal())
  lines = stated.map(drawn => drawn.line())
  expect total(findings_of(deals, lines).corrections)
    == total(findings_of(deals.reversed(), lines).corrections)
}

test "a statement that was reissued with its missing deals needs no more corrections" (
  listed: List<Drawn>,
) {
  deals = listed.map(drawn => drawn.deal()).filter(deal => samples.plan.covers(deal.label.date))
  found = findings_of(deals, [])
  reissued = found.corrections.map(effect => Line {
    label: found.items[effect.at].source.label(),
    credit: effect.now.credit,
    commission: effect.now.commission,
  })

  expect findings_of(deals, reissued).corrections.is_empty()
  expect findings_of(deals, reissued).disputed == 0
}

test "a bonus isn't replaced by a deal's commission" {
  bonus = paid(5, "Acme", 0, 750)
  found = findings_of([sold(5, "Acme", 10_000)], [bonus])
  expect found.corrections.is_empty() and found.unexplained() == -250
}

test "a bonus doesn't take a deal from the line that credited it" {
  (customer, day) = each(("Acme", 8), ("Acme#1", 5))
  lines = [paid(day, customer, 9_000, 450), paid(5, customer, 0, 750)]
  found = findings_of([sold(5, customer, 10_000)], lines)
  expect total(found.corrections) == 50 and found.unexplained() == -750
}

test "a free pilot doesn't undo a bonus or a chargeback" {
  line = each(paid(7, "Q4 contest", 0, 750), paid(20, "Acme", -10_000, -500))
  expect findings_of([sold(5, "Acme", 0)], [line]).corrections.is_empty()
}

fn credited_pairs(deals: [Deal], lines: [Line]) -> List<Source> {
  findings_of(deals, lines).items
    .map(item => item.source)
    .filter(source => source is :both(_, line) and line.credit != 0)
}

test "a bonus never changes which deal another line goes with" (
  listed: List<Drawn>,
  stated: List<Drawn>,
  extra: Drawn,
) {
  deals = listed.map(drawn => drawn.deal())
  lines = stated.map(drawn => drawn.line())
  bonus = Line { ..extra.line(), credit: 0, commission: each(750, -750) }
  expect credited_pairs(deals, lines + [bonus]) == credited_pairs(deals, lines)
}

// The ways that the deal list may show less than the statement's sales.
type Reduction = smaller_sale | listed_refund | unlisted_sale

test "no credit is taken twice, whichever of its customer's names each row uses" {
  labels = ["Google", "Alphabet", "Google#1", "Alphabet#1"]
  (listed_as, stated_as) = each(
    ("Google#1", "Alphabet#1"),
    ("Google#1", "Alphabet"),
    ("Google", "Alphabet#1"),
    ("Google", "Alphabet"),
  )

  // The days are too far apart for the chargeback or the reduction to pair by a name alone.
  var deals: List<Deal> = [sold(0, listed_as, 10_000)]
  var lines: List<Line> = [paid(0, stated_as, 10_000, 500), paid(90, each(labels), -1_500, -75)]
  match each(Reduction.all) {
    :smaller_sale => deals[0].share = 80
    :listed_refund => deals.push(sold(45, each("Google", "Alphabet"), -2_000))
    :unlisted_sale => lines.push(paid(45, each("Google", "Alphabet"), 2_000, 100))
  }

  expect findings_of(deals, lines).corrections.is_empty()

  // Another customer's chargeback holds nothing.
  lines[1] = paid(90, "Hooli", -1_500, -75)
  expect total(findings_of(deals, lines).corrections) == -100
}

test "an upheld line isn't corrected, but an earlier correction changes its rate" {
  deals = [sold(0, "A", 90_000), sold(9, "B", 40_000)]
  found = Quarter(deals, [paid(9, "B", 20_000, 1_000)], ["uphold,3,"]).findings()
  expect found.corrections.size == 1 and found.corrections[0].on_later_deals() == 300
  expect total(found.upheld) == 1_600 and found.unexplained() == 0
}

test "a held line takes an effect only if it was paid within a cent of the plan" {
  (commission, effect) = each((498, 0), (499, 3), (501, 3), (502, 0), (800, 0))
  found = findings_of([sold(0, "A", 100_000)], [paid(92, "B", 100, Money.units(commission))])
  expect found.corrections[0].on_later_deals() == Money(effect)
}

test "no other row's figure has an effect on a line that keeps what it was paid" {
  deals = [sold(-1, "A", 100_000), sold(9, "B", 20_000)]
  found = Quarter(deals, [paid(9, "B", 20_000, 1_600)], ["uphold,3,"]).findings()
  expect total(found.upheld) == 0 and found.unexplained() == 5_000
}

test "upheld and held rows are valued in one date order" {
  (day, upheld, unexplained) = each((-1, 2_900, 4_500), (92, 2_000, 5_400))
  found = Quarter([sold(day, "A", 90_000), sold(9, "B", 40_000)], [], ["uphold,3,"]).findings()
  expect total(found.upheld) == Money(upheld) and found.unexplained() == Money(unexplained)
}

test "an upheld row still holds the rows that it held" {
  lines = [paid(1, "A", 700, 35), paid(9, "A", -200, -10)]
  expect Quarter([], lines, ["uphold,,3"]).findings().corrections.is_empty()
  expect Quarter([sold(-1, "A", 3_000)], lines[..1], ["uphold,2,"])
    .findings().corrections
    .is_empty()
}

// A decision's rows are counted round each file, so that any choice names one.
data DrawnDecision { kind: decisions.Kind, deals: [u8; 3], lines: [u8; 3], shape: Shape }
type Shape = Int where 0 <= it < 8

// How many deals and lines a decision names, at most.
const shapes = [(1, 1), (1, 2), (1, 3), (2, 1), (3, 1), (2, 2), (1, 0), (0, 1)]

// A decision as the model sees it, by its rows' line numbers.
data Ruling { kind: decisions.Kind, deals: List<Int>, lines: List<Int> }

fn drawn_rows(choices: [u8], row_count: Int) -> List<Int> {
  if row_count == 0 { return [] }
  Set.of(choices.map(choice => 2 + Int(choice) % row_count)).keys()
}

fn DrawnDecision.ruling(self, files: Files) -> Ruling {
  (deal_count, line_count) = shapes[@shape]
  Ruling {
    kind: @kind,
    deals: drawn_rows(@deals[..deal_count], files.deals.size),
    lines: drawn_rows(@lines[..line_count], files.lines.size),
  }
}

fn Ruling.text(self) -> Text {
  cells = [@deals, @lines].map(rows => rows.map(row => "{row}").join(" "))
  "{@kind.name},{cells.join(",")}"
}

fn ruled_findings(files: Files, rulings: [Ruling]) -> Findings {
  texts = rulings.map(ruling => ruling.text())
  Quarter(files.deals, files.lines, texts.map(text => text[..])).findings()
}

// Each deal and line that PAIRS would show, by their numbers.
fn links(found: Findings) -> List<(Int, Int)> {
  found.items.flat_map(item => match item.source.stated_line() {
    some(line) => item.source.deals().map(deal => (deal.label.row, line.label.row))
    none => List<(Int, Int)>()
  })
}

// The ruling, grown until it has every row of each named row's pair.
fn Ruling.reach(self, linked: [(Int, Int)]) -> Ruling {
  var reach = copy self
  for _ in 0..2 {
    for (deal, line) in linked {
      if reach.deals.has(deal) { reach.lines.push_unique(line) }
      if reach.lines.has(line) { reach.deals.push_unique(deal) }
    }
  }

  reach
}

fn Ruling.is_well_formed(self, files: Files) -> Bool {
  deals = @deals.map(row => files.deals[row - 2])
  lines = @lines.map(row => files.lines[row - 2])
  are_returns = deals.map(deal => deal.amount < 0)
    + lines.filter(line => line.credit != 0).map(line => line.credit < 0)
  match @kind {
    :uphold => deals.size + lines.size > 0
    :accept => deals.size > 0 and lines.size == 0
    :apart => min(deals.size, lines.size) > 0
    :pair => min(deals.size, lines.size) == 1
      and Set.of(are_returns).size == 1
      and lines.all(line => line.credit != 0 or line.commission == 0)
  }
}

// Whether the file has none of the faults that README.md lists.
fn can_be_obeyed(rulings: [Ruling], files: Files) -> Bool {
  if not rulings.all(ruling => ruling.is_well_formed(files)) { return false }
  pairs = rulings.filter(ruling => ruling.kind is :pair)
  if not are_disjoint(pairs) { return false }
  for apart in rulings.filter(ruling => ruling.kind is :apart) {
    if pairs.any(pair => overlap(pair.deals, apart.deals) and overlap(pair.lines, apart.lines)) {
      return false
    }
  }

  paired = ruled_findings(files, rulings.filter(ruling => ruling.kind is :pair | :apart))
  for accept in rulings.filter(ruling => ruling.kind is :accept) {
    if accept.deals.any(row => may_be_paid(row, files, rulings, paired)) { return false }
    if rulings.count(other => other.kind is not :apart and overlap(other.deals, accept.deals)) > 1 {
      return false
    }
  }

  linked = links(paired)
  are_disjoint(rulings.filter(ruling => ruling.kind is :uphold).map(ruling => ruling.reach(linked)))
}

// Whether the deal is in a pair or a tie, or a free line for its customer may have paid it or taken
// it back. The drawn customers are related just if they have the same first letter.
fn may_be_paid(row: Int, files: Files, rulings: [Ruling], paired: Findings) -> Bool {
  deal = files.deals[row - 2]
  linked = links(paired)
  if linked.any(link => link.0 == row) { return true }
  if paired.items.any(item => item.source.is_for(deal) and item.hold is some(:unresolved)) {
    return true
  }

  aparts = rulings.filter(ruling => ruling.kind is :apart and ruling.deals.has(row))
  free = files.lines.filter(line => {
    not linked.any(link => link.1 == line.label.row)
      and not aparts.any(apart => apart.lines.has(line.label.row))
  })

  if deal.amount < 0 {
    is_held = paired.items.any(item => item.source.is_for(deal) and item.hold is not none)
    return is_held and free.any(line => {
      (line.credit < 0 or (line.credit == 0 and line.commission < 0))
        and are_one_customer(deal, line, files, rulings, linked)
    })
  }

  free.any(line => {
    (line.credit > 0 or (line.credit == 0 and line.commission != 0))
      and deal.label.customer[0] == line.label.customer[0]
      and time.days_between(deal.label.date, line.label.date).abs() <= 31
  })
}

// Whether a name or a ref links the deal and the line, directly or through the rows of one pair.
fn are_one_customer(
  deal: Deal,
  line: Line,
  files: Files,
  rulings: [Ruling],
  linked: [(Int, Int)],
) -> Bool {
  if are_alike(deal.label, line.label, false) { return true }
  linked.any(link => {
    pair = Ruling { kind: :pair, deals: [link.0], lines: [] }.reach(linked)
    deals = pair.deals.map(row => files.deals[row - 2].label)
    lines = pair.lines.map(row => files.lines[row - 2].label)
    has_deal = deals.any(other => are_alike(other, deal.label, false))
      or lines.any(other => are_alike(other, deal.label, are_apart(deal.label, other, rulings)))
    has_line = lines.any(other => are_alike(other, line.label, false))
      or deals.any(other => are_alike(other, line.label, are_apart(other, line.label, rulings)))
    has_deal and has_line
  })
}

fn are_alike(a: sheets.Label, b: sheets.Label, is_apart: Bool) -> Bool {
  a.customer[0] == b.customer[0]
    or (a.reference is not none and a.reference == b.reference and not is_apart)
}

fn are_apart(deal: sheets.Label, line: sheets.Label, rulings: [Ruling]) -> Bool {
  rulings.any(
    apart => apart.kind is :apart and apart.deals.has(deal.row) and apart.lines.has(line.row)
  )
}

fn overlap(ours: [Int], theirs: [Int]) -> Bool { ours.any(row => theirs.has(row)) }

fn are_disjoint(rulings: [Ruling]) -> Bool {
  rows = rulings.flat_map(ruling => ruling.deals + ruling.lines.map(row => -row))
  Set.of(rows).size == rows.size
}

// A quarter with up to six rows a side and eight decisions.
data Review { listed: SixRows, stated: SixRows, decided: EightDecisions }
type SixRows = List<Drawn> where it.size <= 6
type EightDecisions = List<DrawnDecision> where it.size <= 8

fn Review.files(self) -> Files {
  samples.numbered(@listed.map(drawn => drawn.deal()), @stated.map(drawn => drawn.line()))
}

// The decisions that the model accepts. The program has to refuse each of the others.
fn Review.rulings(self) -> List<Ruling> {
  files = @files()
  var kept = List<Ruling>()
  for drawn in @decided {
    longer = kept + [drawn.ruling(files)]
    if can_be_obeyed(longer, files) {
      kept = longer
    } else {
      expect ruled_findings(files, longer) fails decisions.Refusal { .. }
    }
  }

  kept
}

fn Ruling.has_row_of(self, item: Item) -> Bool {
  item.source.deals().any(deal => @deals.has(deal.label.row))
    or (item.source.stated_line() is some(line) and @lines.has(line.label.row))
}

fn check_missing(deal: Deal, found: Findings) {
  at = found.items.find_where(item => item.source.is_for(deal)) else panic("each deal has an item")
  expect found.items[at].source is :deal_only(_)
  expect found.items[at].hold is none and found.upheld_by[at] is none
  expect found.corrections.filter(effect => effect.at == at).sum(effect => effect.added_sales())
    == deal.credit(samples.plan)
}

test "every decision is obeyed, or the file is refused" (review: Review) {
  files = review.files()
  rulings = review.rulings()
  found = ruled_findings(files, rulings)
  linked = links(found)
  for at, ruling in rulings {
    named = linked.filter(((deal, line)) => ruling.deals.has(deal) and ruling.lines.has(line))
    reach = ruling.reach(linked)
    match ruling.kind {
      :pair => expect reach == ruling and named.size == ruling.deals.size * ruling.lines.size
      :apart => expect named.is_empty()
      :accept => for row in ruling.deals { check_missing(files.deals[row - 2], found) }
      :uphold => for position, item in found.items {
        expect (found.upheld_by[position] == at + 2) == reach.has_row_of(item)
      }
    }
  }

  expect found.corrections.all(effect => found.upheld_by[effect.at] is none)
  expect found.items
    == ruled_findings(files, rulings.filter(ruling => ruling.kind is not :uphold)).items
}

test "no decision changes the disputed amount, and the figures add up to it" (review: Review) {
  files = review.files()
  found = ruled_findings(files, review.rulings())
  expect found.disputed == model_commission(files.deals) - files.lines.sum(line => line.commission)
  expect total(found.corrections) + total(found.upheld) + found.unexplained() == found.disputed
}

test "the decisions' order changes no figure" (review: Review, seed: u64) {
  files = review.files()
  rulings = review.rulings()
  var shuffled = copy rulings, rng = random.new(seed)
  rng.shuffle(edit shuffled)
  (ours, theirs) = (ruled_findings(files, rulings), ruled_findings(files, shuffled))
  expect Findings { ..ours, upheld_by: theirs.upheld_by } == theirs
  expect ours.upheld_by.map(by => by.map(row => rulings[row - 2]))
    == theirs.upheld_by.map(by => by.map(row => shuffled[row - 2]))
}

test "an accept that the pairing rules out is named ahead of a row that two upholds reach" {
  rows: List<Str> = ["uphold,,2", "uphold,,2", "accept,2,"]
  quarter = Quarter([sold(0, "A", 100)], [paid(0, "A", 100, 5)], rows)
  expect quarter.findings() fails decisions.Refusal { row: 4, fault: :already_paired(2, 2) }
}

// What the item at `at` earns once all the corrections are made.
fn Findings.earned(self, at: Size) -> Money {
  var earned = stated_entry(@items[at].source).commission
  for effect in @corrections {
    if effect.at == at { earned += effect.direct() }
    earned += effect.shifts.filter(shift => shift.at == at).sum(shift => shift.change)
  }

  earned
}

// The sales before the item at `at`, once all the corrections are made.
fn Findings.sales_before(self, at: Size) -> Money {
  @items[..at].sum(item => item.source.stated_credit())
    + @corrections.filter(effect => effect.at < at).sum(effect => effect.added_sales())
}

test "an accepted deal earns what the plan pays, and changes no earlier deal or other hold" (
  review: Review,
) {
  files = review.files()
  rulings = review.rulings()
  before = ruled_findings(files, rulings)
  for deal in files.deals {
    longer = rulings + [Ruling { kind: :accept, deals: [deal.label.row], lines: [] }]
    if not can_be_obeyed(longer, files) {
      expect ruled_findings(files, longer) fails decisions.Refusal { .. }
      continue
    }

    after = ruled_findings(files, longer)
    at = after.items.find_where(item => item.source.is_for(deal)) else panic("it has an item")
    var items = copy before.items
    items[at].hold = none
    expect after.items == items and after.upheld_by == before.upheld_by
    for earlier in 0..at { expect after.earned(earlier) == before.earned(earlier) }

    sales = before.sales_before(at)
    expect after.earned(at) == model_pay(sales + deal.credit(samples.plan)) - model_pay(sales)
    if before.items[at].hold is none { expect after == before }
  }
}

test "a held or upheld line earns what it was paid, or else what the plan pays" (review: Review) {
  found = ruled_findings(review.files(), review.rulings())
  for at, item in found.items {
    line = item.source.stated_line() else continue
    if item.hold is none and found.upheld_by[at] is none { continue }
    stated_sales = found.items[..at].sum(earlier => earlier.source.stated_credit())
    error = line.commission - (model_pay(stated_sales + line.credit) - model_pay(stated_sales))
    sales = found.sales_before(at)
    by_plan = model_pay(sales + line.credit) - model_pay(sales)
    expect found.earned(at) == if error == 0 { by_plan } else { line.commission }
  }
}

// An order in two to four parts. Its first part is on the order's day, and the others come later.
data Split {
  first: Part,
  others: OtherParts,
  is_split_on_list: Bool,
  is_refund: Bool,
  has_ref: Bool,
}

type Part = Int where 1 <= it <= 99
type OtherParts = List<Part> where 1 <= it.size <= 3

// What else happens to the order's customer.
type Trouble = nothing | chargeback | bonus | next_quarter | uphold

test "a split order that was rightly paid gets no correction, whatever is held" (
  split: Split,
  trouble: Trouble,
) {
  name = if split.has_ref { "Initech#1" } else { "Initech" }
  parts = ([split.first] + split.others).map(
    part => Money(1_000 * part * if split.is_refund { -1 } else { 1 })
  )
  (listed, stated) = if split.is_split_on_list {
    (parts, List.filled(1, parts.sum()))
  } else {
    (List.filled(1, parts.sum()), parts)
  }

  start = if trouble is :next_quarter { 91 } else { 20 }
  var deals = List<Deal>(), lines = List<Line>(), sales: Money = 0
  for at, credit in listed { deals.push(sold(start - at, name, credit)) }
  for at, credit in stated {
    lines.push(paid(start + at, name, credit, model_pay(sales + credit) - model_pay(sales)))
    sales += credit
  }

  if trouble is :bonus { lines.push(paid(start + 5, name, 0, 250)) }
  if trouble is :chargeback { lines.push(paid(start + 60, "Initech#9", -7, -0.35)) }
  rows: List<Str> = if trouble is :uphold { ["uphold,,2"] } else { [] }
  found = Quarter(deals, lines, rows).findings()
  expect found.corrections.is_empty() and found.upheld.is_empty()
  expect links(found).size == parts.size
}
