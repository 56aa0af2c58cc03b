// A model of which decisions can be obeyed, and which rows they reach. It takes the pairs and the
// holds from the program, and works out the rest from README.md's words.
import time
import ../decisions
import ../disputes { Findings }
import ../samples { Files, Quarter }
import ../sheets { Deal, Line }

// A decision as the model sees it, by its rows' line numbers.
pub data Ruling { kind: decisions.Kind, deals: List<Int>, lines: List<Int> }

fn Ruling.text(self) -> Text {
  cells = [@deals, @lines].map(rows => rows.map(row => "{row}").join(" "))
  "{@kind.name},{cells.join(",")}"
}

pub fn ruled_findings(files: Files, rulings: [Ruling]) -> Findings {
  texts = rulings.map(ruling => ruling.text())
  Quarter(files.deals, files.lines, texts.map(text => text[..])).findings()
}

// Each deal and line that PAIRS would show, by their numbers.
pub fn links(found: Findings) -> List<(Int, Int)> {
  found.items.flat_map(item => match item.source.stated_line() {
    some(line) => item.source.deals().map(deal => (deal.label.row, line.label.row))
    none => List<(Int, Int)>()
  })
}

// The ruling, grown until it has every row of each named row's pair.
pub fn Ruling.reach(self, linked: [(Int, Int)]) -> Ruling {
  var reach = copy self
  for _ in 0..2 {
    for (deal, line) in linked {
      if reach.deals.has(deal) { reach.lines.push_unique(line) }
      if reach.lines.has(line) { reach.deals.push_unique(deal) }
    }
  }

  reach
}

fn Ruling.is_well_formed(self, files: Files) -> Bool {
  deals = @deals.map(row => files.deals[row - 2])
  lines = @lines.map(row => files.lines[row - 2])
  are_returns = deals.map(deal => deal.amount < 0)
    + lines.filter(line => line.credit != 0).map(line => line.credit < 0)
  match @kind {
    :uphold => deals.size + lines.size > 0
    :accept => deals.size > 0 and lines.size == 0
    :apart => min(deals.size, lines.size) > 0
    :pair => min(deals.size, lines.size) == 1
      and Set.of(are_returns).size == 1
      and lines.all(line => line.credit != 0 or line.commission == 0)
  }
}

// Whether the file has none of the faults that README.md lists.
pub fn can_be_obeyed(rulings: [Ruling], files: Files) -> Bool {
  if not rulings.all(ruling => ruling.is_well_formed(files)) { return false }
  pairs = rulings.filter(ruling => ruling.kind is :pair)
  if not are_disjoint(pairs) { return false }
  for apart in rulings.filter(ruling => ruling.kind is :apart) {
    if pairs.any(pair => overlap(pair.deals, apart.deals) and overlap(pair.lines, apart.lines)) {
      return false
    }
  }

  paired = ruled_findings(files, rulings.filter(ruling => ruling.kind is :pair | :apart))
  for accept in rulings.filter(ruling => ruling.kind is :accept) {
    if accept.deals.any(row => may_be_counted(row, files, rulings, paired)) { return false }
    if rulings.count(other => other.kind is not :apart and overlap(other.deals, accept.deals)) > 1 {
      return false
    }
  }

  linked = links(paired)
  are_disjoint(rulings.filter(ruling => ruling.kind is :uphold).map(ruling => ruling.reach(linked)))
}

// Whether the deal is in a pair or a tie, or a free line for its customer may have paid it or taken
// it back. The drawn customers are related just if they have the same first letter.
fn may_be_counted(row: Int, files: Files, rulings: [Ruling], paired: Findings) -> Bool {
  deal = files.deals[row - 2]
  linked = links(paired)
  if linked.any(link => link.0 == row) { return true }
  if paired.items.any(item => item.source.is_for(deal) and item.hold is some(:unresolved)) {
    return true
  }

  aparts = rulings.filter(ruling => ruling.kind is :apart and ruling.deals.has(row))
  free = files.lines.filter(line => {
    not linked.any(link => link.1 == line.label.row)
      and not aparts.any(apart => apart.lines.has(line.label.row))
  })

  if deal.amount < 0 {
    is_held = paired.items.any(item => item.source.is_for(deal) and item.hold is not none)
    return is_held and free.any(line => {
      (line.credit < 0 or (line.credit == 0 and line.commission < 0))
        and are_one_customer(deal, line, files, rulings, linked)
    })
  }

  free.any(line => {
    (line.credit > 0 or (line.credit == 0 and line.commission != 0))
      and deal.label.customer[0] == line.label.customer[0]
      and time.days_between(deal.label.date, line.label.date).abs() <= 31
  })
}

// Whether a name or a ref links the deal and the line, directly or through the rows of one pair.
fn are_one_customer(
  deal: Deal,
  line: Line,
  files: Files,
  rulings: [Ruling],
  linked: [(Int, Int)],
) -> Bool {
  if are_alike(deal.label, line.label, false) { return true }
  linked.any(link => {
    pair = Ruling { kind: :pair, deals: [link.0], lines: [] }.reach(linked)
    deals = pair.deals.map(row => files.deals[row - 2].label)
    lines = pair.lines.map(row => files.lines[row - 2].label)
    has_deal = deals.any(other => are_alike(other, deal.label, false))
      or lines.any(other => are_alike(other, deal.label, are_apart(deal.label, other, rulings)))
    has_line = lines.any(other => are_alike(other, line.label, false))
      or deals.any(other => are_alike(other, line.label, are_apart(other, line.label, rulings)))
    has_deal and has_line
  })
}

fn are_alike(a: sheets.Label, b: sheets.Label, is_apart: Bool) -> Bool {
  a.customer[0] == b.customer[0]
    or (a.reference is not none and a.reference == b.reference and not is_apart)
}

fn are_apart(deal: sheets.Label, line: sheets.Label, rulings: [Ruling]) -> Bool {
  rulings.any(
    apart => apart.kind is :apart and apart.deals.has(deal.row) and apart.lines.has(line.row)
  )
}

fn overlap(ours: [Int], theirs: [Int]) -> Bool { ours.any(row => theirs.has(row)) }

fn are_disjoint(rulings: [Ruling]) -> Bool {
  rows = rulings.flat_map(ruling => ruling.deals + ruling.lines.map(row => -row))
  Set.of(rows).size == rows.size
}
