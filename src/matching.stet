// Sets aside the decided pairs and the split orders, and pairs the rows that are left.
part proofs/matching

import ./decisions { Decisions }
import ./evidence
import ./groups { Group, Groups }
import ./pairing { Candidate, Pairing }
import ./plans { Plan }
import ./sheets { Deal, Line }
import ./splits

// `deals` and `lines` are the rows that are in no group, and `pairs` is how they pair.
pub data Matching {
  grouped: Groups,
  deals: List<Deal>,
  lines: List<Line>,
  candidates: List<Candidate>,
  pairs: Pairing,
}

// Whether the rows that are in no group are paired by their plausibility, and in no other way.
pub spec fn Matching.pairs_the_rest(
  self,
  deals: [Deal],
  lines: [Line],
  plan: Plan,
  decided: Decisions,
) -> Bool {
  @grouped.free_deals(deals) returns _
    and @grouped.free_lines(lines) returns _
    and evidence.find_candidates(@deals, @lines, plan, decided) returns _
    and pairing.pair_up(@deals.size, @lines.size, @candidates) returns _
    and @deals == @grouped.free_deals(deals)
    and @lines == @grouped.free_lines(lines)
    and @candidates == evidence.find_candidates(@deals, @lines, plan, decided)
    and @pairs == pairing.pair_up(@deals.size, @lines.size, @candidates)
}

fn pair_the_rest(
  take grouped: Groups,
  deals: [Deal],
  lines: [Line],
  plan: Plan,
  decided: Decisions,
) -> Matching {
  claim result.grouped == old grouped and result.pairs_the_rest(deals, lines, plan, decided)

  free_deals = grouped.free_deals(deals)
  free_lines = grouped.free_lines(lines)
  candidates = evidence.find_candidates(free_deals, free_lines, plan, decided)
  pairs = pairing.pair_up(free_deals.size, free_lines.size, candidates)
  Matching { grouped, deals: free_deals, lines: free_lines, candidates, pairs }
}

pub fn find(deals: [Deal], lines: [Line], plan: Plan, decided: Decisions) -> Matching {
  claim result.pairs_the_rest(deals, lines, plan, decided)
  claim result.grouped.include_pairs(decided) and result.grouped.respect_aparts(decided)
  claim if decided.are_about(lines) { result.grouped.are_about(lines) }

  // Any other group grew from the first pairing.
  spec start = pair_the_rest(Groups.of(decided), deals, lines, plan, decided)
  claim every group in result.grouped.all {
    start.grouped.all.has(group)
      or splits.is_grown(group, start.deals, start.lines, start.candidates, start.pairs)
  }

  var grouped = Groups.of(decided)
  {
    first = pair_the_rest(grouped, deals, lines, plan, decided)
    grown = splits.grow(first.deals, first.lines, first.candidates, first.pairs, plan)
    if grown.is_empty() { return first }
    proof grown_are_sound(grown, first, deals, lines, plan, decided)

    // allow(slow-guard): checking that no row is in two groups costs far less than pairing does.
    for at, group in grown {
      invariant grouped.all == first.grouped.all + grown[..at]

      grouped.add(group)
    }
  }

  // A deal that joined a pair may have had a bonus, which is now free for another.
  pair_the_rest(grouped, deals, lines, plan, decided)
}
