// Finds the orders that one file has in several parts, and joins each part to the order's pair.
import ./evidence
import ./groups { Group }
import ./pairing { Candidate, Pairing }
import ./plans { Plan }
import ./sheets { Deal, Label, Line }

// Some rows of each file, by their positions.
data Rows { deals: List<Size> = [], lines: List<Size> = [] }

// For each deal, whether it's in a pair or a tie before any bonus is paired. Bonuses rank last, so
// they change nothing about the other lines, and those show which deals were taken.
fn taken_deals(lines: [Line], candidates: [Candidate], pairs: Pairing) -> List<Bool> {
  var is_taken = List.filled(pairs.deals.size, false)
  for found in candidates {
    status = pairs.lines[found.line]
    if not lines[found.line].is_bonus() and (status is :unresolved or status == :paired(found)) {
      is_taken[found.deal] = true
    }
  }

  is_taken
}

// For each paired deal, the rows that could have paired with it or with its line, but are in no
// pair or tie and aren't bonuses.
fn spare_rows(lines: [Line], candidates: [Candidate], pairs: Pairing) -> List<Rows> {
  is_taken = taken_deals(lines, candidates, pairs)
  var spare = List.filled(pairs.deals.size, Rows {})
  for found in candidates {
    if lines[found.line].is_bonus() { continue }
    match pairs.lines[found.line] {
      :alone => spare[found.deal].lines.push(found.line)
      :paired(pair) => if not is_taken[found.deal] { spare[pair.deal].deals.push(found.deal) }
      :unresolved => {}
    }
  }

  spare
}

fn share_reference(a: Label, b: Label) -> Bool {
  a.reference is not none and a.reference == b.reference
}

// The spare rows that this pair would take. They're all from the file whose credit is nearer zero.
fn joiners(pair: Candidate, spare: Rows, deals: [Deal], lines: [Line], plan: Plan) -> Rows {
  deal = deals[pair.deal]
  line = lines[pair.line]
  listed = deal.credit(plan)
  if evidence.credits_agree(listed, line.credit) { return Rows {} }

  if line.credit.abs() < listed.abs() {
    stated = line.credit + spare.lines.sum(at => lines[at].credit)
    if evidence.credits_agree(listed, stated) { return Rows { lines: spare.lines } }
    return Rows { lines: spare.lines.filter(at => share_reference(lines[at].label, deal.label)) }
  }

  all_listed = listed + spare.deals.sum(at => deals[at].credit(plan))
  if evidence.credits_agree(all_listed, line.credit) { return Rows { deals: spare.deals } }
  Rows {
    deals: spare.deals.filter(at => {
      share_reference(deals[at].label, line.label) and plan.covers(deals[at].label.date)
    }),
  }
}

// A pair, and the rows that it would take.
data Split { pair: Candidate, joiners: Rows }

fn find_splits(
  deals: [Deal],
  lines: [Line],
  candidates: [Candidate],
  pairs: Pairing,
  plan: Plan,
) -> List<Split> {
  var splits = List<Split>()
  for at, spare in spare_rows(lines, candidates, pairs) {
    :paired(pair) = pairs.deals[at] else continue
    rows = joiners(pair, spare, deals, lines, plan)
    if rows != Rows {} { splits.push(Split { pair, joiners: rows }) }
  }

  splits
}

// If two pairs would take the same row, neither takes any.
fn uncontested(take splits: List<Split>, deal_count: Size, line_count: Size) -> List<Split> {
  var deal_takers = List.filled(deal_count, 0), line_takers = List.filled(line_count, 0)
  for split in splits {
    for at in split.joiners.deals { deal_takers[at] += 1 }
    for at in split.joiners.lines { line_takers[at] += 1 }
  }

  splits.retain(split => {
    split.joiners.deals.all(at => deal_takers[at] == 1)
      and split.joiners.lines.all(at => line_takers[at] == 1)
  })

  splits
}

// The rows are in their files' order, as a decided pair's are.
fn Split.group(self, deals: [Deal], lines: [Line]) -> Group {
  own_deals = @joiners.deals.map(at => deals[at]) + [deals[@pair.deal]]
  own_lines = @joiners.lines.map(at => lines[at]) + [lines[@pair.line]]
  Group {
    deals: deals.filter(deal => own_deals.has(deal)),
    lines: lines.filter(line => own_lines.has(line)),
  }
}

// Returns each automatic pair that other rows join, with those rows.
pub fn grow(
  deals: [Deal],
  lines: [Line],
  candidates: [Candidate],
  pairs: Pairing,
  plan: Plan,
) -> List<Group> {
  splits = find_splits(deals, lines, candidates, pairs, plan)
  uncontested(splits, deals.size, lines.size).map(split => split.group(deals, lines))
}
