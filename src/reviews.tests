// Draws quarters with decisions, and compares their findings with the models.
import random
import ./decisions
import ./disputes { Findings, total }
import ./items { Item }
import ./models/pay { Drawn, model_commission, model_pay }
import ./models/rulings { Ruling, can_be_obeyed, links, ruled_findings }
import ./money { Money }
import ./samples { Files }
import ./sheets { Deal }

// A decision's rows are counted round each file, so that any choice names one.
data DrawnDecision { kind: decisions.Kind, deals: [u8; 3], lines: [u8; 3], shape: Shape }
type Shape = Int where 0 <= it < 8

// How many deals and lines a decision names, at most.
const shapes = [(1, 1), (1, 2), (1, 3), (2, 1), (3, 1), (2, 2), (1, 0), (0, 1)]

fn drawn_rows(choices: [u8], row_count: Int) -> List<Int> {
  if row_count == 0 { return [] }
  Set.of(choices.map(choice => 2 + Int(choice) % row_count)).keys()
}

fn DrawnDecision.ruling(self, files: Files) -> Ruling {
  (deal_count, line_count) = shapes[@shape]
  Ruling {
    kind: @kind,
    deals: drawn_rows(@deals[..deal_count], files.deals.size),
    lines: drawn_rows(@lines[..line_count], files.lines.size),
  }
}

// A quarter with up to six rows a side and eight decisions.
data Review { listed: SixRows, stated: SixRows, decided: EightDecisions }
type SixRows = List<Drawn> where it.size <= 6
type EightDecisions = List<DrawnDecision> where it.size <= 8

fn Review.files(self) -> Files {
  samples.numbered(@listed.map(drawn => drawn.deal()), @stated.map(drawn => drawn.line()))
}

// The decisions that the model accepts. The program has to refuse each of the others.
fn Review.rulings(self) -> List<Ruling> {
  files = @files()
  var kept = List<Ruling>()
  for drawn in @decided {
    longer = kept + [drawn.ruling(files)]
    if can_be_obeyed(longer, files) {
      kept = longer
    } else {
      expect ruled_findings(files, longer) fails decisions.Refusal { .. }
    }
  }

  kept
}

fn Ruling.has_row_of(self, item: Item) -> Bool {
  item.source.deals().any(deal => @deals.has(deal.label.row))
    or (item.source.stated_line() is some(line) and @lines.has(line.label.row))
}

fn check_missing(deal: Deal, found: Findings) {
  at = found.items.find_where(item => item.source.is_for(deal)) else panic("each deal has an item")
  expect found.items[at].source is :deal_only(_)
  expect found.items[at].hold is none and found.upheld_by[at] is none
  expect found.corrections.filter(effect => effect.at == at).sum(effect => effect.added_sales())
    == deal.credit(samples.plan)
}

test "every decision is obeyed, or the file is refused" (review: Review) {
  files = review.files()
  rulings = review.rulings()
  found = ruled_findings(files, rulings)
  linked = links(found)
  for at, ruling in rulings {
    named = linked.filter(((deal, line)) => ruling.deals.has(deal) and ruling.lines.has(line))
    reach = ruling.reach(linked)
    match ruling.kind {
      :pair => expect reach == ruling and named.size == ruling.deals.size * ruling.lines.size
      :apart => expect named.is_empty()
      :accept => for row in ruling.deals { check_missing(files.deals[row - 2], found) }
      :uphold => for position, item in found.items {
        expect (found.upheld_by[position] == at + 2) == reach.has_row_of(item)
      }
    }
  }

  expect found.corrections.all(effect => found.upheld_by[effect.at] is none)
  expect found.items
    == ruled_findings(files, rulings.filter(ruling => ruling.kind is not :uphold)).items
}

test "no decision changes the disputed amount, and the figures add up to it" (review: Review) {
  files = review.files()
  found = ruled_findings(files, review.rulings())
  expect found.disputed == model_commission(files.deals) - files.lines.sum(line => line.commission)
  expect total(found.corrections) + total(found.upheld) + found.unexplained() == found.disputed
}

test "the decisions' order changes no figure" (review: Review, seed: u64) {
  files = review.files()
  rulings = review.rulings()
  var shuffled = copy rulings, rng = random.new(seed)
  rng.shuffle(edit shuffled)
  (ours, theirs) = (ruled_findings(files, rulings), ruled_findings(files, shuffled))
  expect Findings { ..ours, upheld_by: theirs.upheld_by } == theirs
  expect ours.upheld_by.map(by => by.map(row => rulings[row - 2]))
    == theirs.upheld_by.map(by => by.map(row => shuffled[row - 2]))
}

// What the item at `at` earns once all the corrections are made.
fn earned(found: Findings, at: Size) -> Money {
  var sum: Money = found.items[at].source.stated_line()?.commission else 0
  for effect in found.corrections {
    if effect.at == at { sum += effect.direct() }
    sum += effect.shifts.filter(shift => shift.at == at).sum(shift => shift.change)
  }

  sum
}

// The sales before the item at `at`, once all the corrections are made.
fn sales_before(found: Findings, at: Size) -> Money {
  found.items[..at].sum(item => item.source.stated_credit())
    + found.corrections.filter(effect => effect.at < at).sum(effect => effect.added_sales())
}

test "an accepted deal earns what the plan pays, and changes no earlier deal or other hold" (
  review: Review,
) {
  files = review.files()
  rulings = review.rulings()
  before = ruled_findings(files, rulings)
  for deal in files.deals {
    longer = rulings + [Ruling { kind: :accept, deals: [deal.label.row], lines: [] }]
    if not can_be_obeyed(longer, files) {
      expect ruled_findings(files, longer) fails decisions.Refusal { .. }
      continue
    }

    after = ruled_findings(files, longer)
    at = after.items.find_where(item => item.source.is_for(deal)) else panic("it has an item")
    var items = copy before.items
    items[at].hold = none
    expect after.items == items and after.upheld_by == before.upheld_by
    for earlier in 0..at { expect earned(after, earlier) == earned(before, earlier) }

    sales = sales_before(before, at)
    expect earned(after, at) == model_pay(sales + deal.credit(samples.plan)) - model_pay(sales)
    if before.items[at].hold is none { expect after == before }
  }
}

test "a held or upheld line earns what it was paid, or else what the plan pays" (review: Review) {
  found = ruled_findings(review.files(), review.rulings())
  for at, item in found.items {
    line = item.source.stated_line() else continue
    if item.hold is none and found.upheld_by[at] is none { continue }
    stated_sales = found.items[..at].sum(earlier => earlier.source.stated_credit())
    error = line.commission - (model_pay(stated_sales + line.credit) - model_pay(stated_sales))
    sales = sales_before(found, at)
    by_plan = model_pay(sales + line.credit) - model_pay(sales)
    expect earned(found, at) == if error == 0 { by_plan } else { line.commission }
  }
}
