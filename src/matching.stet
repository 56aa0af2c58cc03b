// Sets aside the decided pairs and the split orders, and pairs the rows that are left.
import ./decisions { Decisions }
import ./evidence
import ./groups { Groups }
import ./pairing { Candidate, Pairing }
import ./plans { Plan }
import ./sheets { Deal, Line }
import ./splits

// `deals` and `lines` are the rows that are in no group, and `pairs` is how they pair.
pub data Matching {
  grouped: Groups,
  deals: List<Deal>,
  lines: List<Line>,
  candidates: List<Candidate>,
  pairs: Pairing,
}

fn pair_the_rest(
  take grouped: Groups,
  deals: [Deal],
  lines: [Line],
  plan: Plan,
  decided: Decisions,
) -> Matching {
  free_deals = grouped.free_deals(deals)
  free_lines = grouped.free_lines(lines)
  candidates = evidence.find_candidates(free_deals, free_lines, plan, decided)
  pairs = pairing.pair_up(free_deals.size, free_lines.size, candidates)
  Matching { grouped, deals: free_deals, lines: free_lines, candidates, pairs }
}

pub fn find(deals: [Deal], lines: [Line], plan: Plan, decided: Decisions) -> Matching {
  var grouped = Groups.of(decided)
  {
    first = pair_the_rest(grouped, deals, lines, plan, decided)
    grown = splits.grow(first.deals, first.lines, first.candidates, first.pairs, plan)
    if grown.is_empty() { return first }

    // allow(slow-guard): checking that no row is in two groups costs far less than pairing does.
    for group in take grown { grouped.add(group) }
  }

  // A deal that joined a pair may have had a bonus, which is now free for another.
  pair_the_rest(grouped, deals, lines, plan, decided)
}
