// Finds the orders that one file has in several parts, and joins each part to the order's pair.
import ./evidence
import ./groups { Group }
import ./pairing { Candidate, Pairing, Status }
import ./plans { Plan }
import ./sheets { Deal, Label, Line }

// Some rows of each file, by their positions.
data Rows { deals: List<Size> = [], lines: List<Size> = [] }

spec fn could_pair(deal: Size, line: Size, candidates: [Candidate]) -> Bool {
  any found in candidates { found.deal == deal and found.line == line }
}

// Whether a line that's no bonus has this deal in a pair or a tie.
spec fn is_taken(deal: Int, lines: [Line], candidates: [Candidate], pairs: Pairing) -> Bool {
  any found in candidates {
    found.deal == deal
      and lines.get(found.line) is some(line)
      and not line.is_bonus()
      and (pairs.lines.get(found.line) == Status.unresolved
        or pairs.lines.get(found.line) == Status.paired(found))
  }
}

// Whether each row could have paired with the pair's other row, is in no pair or tie, and is no
// bonus.
spec fn Rows.are_spare(
  self,
  pair: Candidate,
  lines: [Line],
  candidates: [Candidate],
  pairs: Pairing,
) -> Bool {
  (every at in @deals {
    could_pair(at, pair.line, candidates) and not is_taken(at, lines, candidates, pairs)
  })
    and every at in @lines {
      could_pair(pair.deal, at, candidates)
        and pairs.lines.get(at) == Status.alone
        and lines.get(at) is some(line)
        and not line.is_bonus()
    }
}

// For each deal, whether it's in a pair or a tie before any bonus is paired. Bonuses rank last, so
// they change nothing about the other lines, and those show which deals were taken.
fn taken_deals(lines: [Line], candidates: [Candidate], pairs: Pairing) -> List<Bool> {
  claim result.size == pairs.deals.size
  claim every at, answer in result { answer == is_taken(at, lines, candidates, pairs) }

  var taken = List.filled(pairs.deals.size, false)
  for found in candidates {
    status = pairs.lines[found.line]
    if not lines[found.line].is_bonus() and (status is :unresolved or status == :paired(found)) {
      taken[found.deal] = true
    }
  }

  taken
}

// For each paired deal, the rows that could have paired with it or with its line, but are in no
// pair or tie and aren't bonuses.
fn spare_rows(lines: [Line], candidates: [Candidate], pairs: Pairing) -> List<Rows> {
  proved require pairs.is_mutual()
  claim result.size == pairs.deals.size
  claim every at, rows in result {
    if pairs.deals[at] is :paired(pair) { rows.are_spare(pair, lines, candidates, pairs) }
  }

  taken = taken_deals(lines, candidates, pairs)
  var spare = List.filled(pairs.deals.size, Rows {})
  for found in candidates {
    if lines[found.line].is_bonus() { continue }
    match pairs.lines[found.line] {
      :alone => spare[found.deal].lines.push(found.line)
      :paired(pair) => if not taken[found.deal] { spare[pair.deal].deals.push(found.deal) }
      :unresolved => {}
    }
  }

  spare
}

fn share_reference(a: Label, b: Label) -> Bool {
  a.reference is not none and a.reference == b.reference
}

// The spare rows that this pair would take. They're all from the file whose credit is nearer zero.
fn joiners(pair: Candidate, spare: Rows, deals: [Deal], lines: [Line], plan: Plan) -> Rows {
  claim result.deals.is_empty() or result.lines.is_empty()
  claim (every at in result.deals { spare.deals.has(at) })
    and every at in result.lines { spare.lines.has(at) }

  deal = deals[pair.deal]
  line = lines[pair.line]
  listed = deal.credit(plan)
  if evidence.credits_agree(listed, line.credit) { return Rows {} }

  if line.credit.abs() < listed.abs() {
    stated = line.credit + spare.lines.sum(at => lines[at].credit)
    if evidence.credits_agree(listed, stated) { return Rows { lines: spare.lines } }
    return Rows { lines: spare.lines.filter(at => share_reference(lines[at].label, deal.label)) }
  }

  all_listed = listed + spare.deals.sum(at => deals[at].credit(plan))
  if evidence.credits_agree(all_listed, line.credit) { return Rows { deals: spare.deals } }
  Rows {
    deals: spare.deals.filter(at => {
      share_reference(deals[at].label, line.label) and plan.covers(deals[at].label.date)
    }),
  }
}

// A pair, and the rows that it would take.
data Split { pair: Candidate, joiners: Rows }

spec fn Split.is_sound(self, lines: [Line], candidates: [Candidate], pairs: Pairing) -> Bool {
  pairs.has_pair(@pair)
    and lines.get(@pair.line) is some(line)
    and not line.is_bonus()
    and (@joiners.deals.is_empty() or @joiners.lines.is_empty())
    and @joiners.are_spare(@pair, lines, candidates, pairs)
}

fn find_splits(
  deals: [Deal],
  lines: [Line],
  candidates: [Candidate],
  pairs: Pairing,
  plan: Plan,
) -> List<Split> {
  proved require pairs.is_mutual()
  claim every split in result { split.is_sound(lines, candidates, pairs) }

  var splits = List<Split>()
  for at, spare in spare_rows(lines, candidates, pairs) {
    :paired(pair) = pairs.deals[at] else continue
    if lines[pair.line].is_bonus() { continue }
    rows = joiners(pair, spare, deals, lines, plan)
    if rows != Rows {} { splits.push(Split { pair, joiners: rows }) }
  }

  splits
}

// If two pairs would take the same row, neither takes any.
fn uncontested(take splits: List<Split>, deal_count: Size, line_count: Size) -> List<Split> {
  claim every split in result { (old splits).has(split) }

  var deal_takers = List.filled(deal_count, 0), line_takers = List.filled(line_count, 0)
  for split in splits {
    for at in split.joiners.deals { deal_takers[at] += 1 }
    for at in split.joiners.lines { line_takers[at] += 1 }
  }

  splits.retain(split => {
    split.joiners.deals.all(at => deal_takers[at] == 1)
      and split.joiners.lines.all(at => line_takers[at] == 1)
  })

  splits
}

// The rows are in their files' order, as a decided pair's are.
fn Split.group(self, deals: [Deal], lines: [Line]) -> Group {
  claim result.deals.size > 0 and result.lines.size > 0
  claim every line in result.lines { result.lines.count_of(line) == lines.count_of(line) }
  claim every deal in result.deals {
    deals.get(@pair.deal) == deal or any at in @joiners.deals { deals.get(at) == deal }
  }

  claim every line in result.lines {
    lines.get(@pair.line) == line or any at in @joiners.lines { lines.get(at) == line }
  }

  own_deals = @joiners.deals.map(at => deals[at]) + [deals[@pair.deal]]
  own_lines = @joiners.lines.map(at => lines[at]) + [lines[@pair.line]]
  Group {
    deals: deals.filter(deal => own_deals.has(deal)),
    lines: lines.filter(line => own_lines.has(line)),
  }
}

// Whether the group has all copies of its lines and no bonus, and each of its deals could have
// paired with each of its lines. Neither was in a tie, except with a bonus.
pub spec fn is_grown(
  group: Group,
  deals: [Deal],
  lines: [Line],
  candidates: [Candidate],
  pairs: Pairing,
) -> Bool {
  opaque

  group.deals.size > 0 and group.lines.size > 0 and every line in group.lines {
    group.lines.count_of(line) == lines.count_of(line)
      and not line.is_bonus()
      and every deal in group.deals {
        any found in candidates {
          deals.get(found.deal) == deal
            and lines.get(found.line) == line
            and not touches_tie(found, lines, candidates, pairs)
        }
      }
  }
}

// Whether either of the candidate's rows is in a tie, other than one with a bonus.
spec fn touches_tie(
  found: Candidate,
  lines: [Line],
  candidates: [Candidate],
  pairs: Pairing,
) -> Bool {
  any open in candidates {
    (open.deal == found.deal or open.line == found.line)
      and pairs.leaves_open(open)
      and lines.get(open.line) is some(line)
      and not line.is_bonus()
  }
}

// Returns each automatic pair that other rows join, with those rows.
pub fn grow(
  deals: [Deal],
  lines: [Line],
  candidates: [Candidate],
  pairs: Pairing,
  plan: Plan,
) -> List<Group> {
  proved require pairs.is_mutual(), pairs.comes_from(candidates)
  claim every group in result { is_grown(group, deals, lines, candidates, pairs) }

  splits = find_splits(deals, lines, candidates, pairs, plan)
  uncontested(splits, deals.size, lines.size).map(split => split.group(deals, lines))
}
