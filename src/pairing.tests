fn candidate(deal: Size, line: Size, plausibility: Int) -> Candidate {
  Candidate { deal, line, plausibility }
}

test "the more plausible partner wins" {
  best = candidate(0, 1, 9)
  expect pair_up(1, 2, [candidate(0, 0, 8), best])
    == Pairing { deals: [:paired(best)], lines: [:alone, :paired(best)] }
}

test "a tie leaves all of its sides unresolved" {
  expect pair_up(1, 2, [candidate(0, 0, 5), candidate(0, 1, 5)])
    == Pairing { deals: [:unresolved], lines: [:unresolved, :unresolved] }
  expect pair_up(2, 1, [candidate(0, 0, 5), candidate(1, 0, 5)])
    == Pairing { deals: [:unresolved, :unresolved], lines: [:unresolved] }
}

test "a line that plainly belongs to another deal doesn't make a tie" {
  expect pair_up(2, 2, [candidate(0, 0, 5), candidate(0, 1, 5), candidate(1, 1, 9)]).deals
    == [:paired(candidate(0, 0, 5)), :paired(candidate(1, 1, 9))]
}

test "a deal whose only partner is in a tie isn't taken to be missing" {
  expect pair_up(2, 2, [candidate(0, 0, 5), candidate(0, 1, 5), candidate(1, 1, 2)]).deals
    == [:unresolved, :unresolved]
}

fn overlap(a: Candidate, b: Candidate) -> Bool { a.deal == b.deal or a.line == b.line }

// Keeps taking any candidate that's better than all of its remaining rivals. Whatever still has a
// candidate after that is unresolved.
fn model(size: Size, candidates: [Candidate]) -> Pairing {
  var left = copy candidates
  var deals = List.filled(size, Status.alone), lines = List.filled(size, Status.alone)
  loop {
    clear = left.filter(
      a => left.all(b => a == b or not overlap(a, b) or a.plausibility > b.plausibility)
    )
    chosen = clear.first() else break
    deals[chosen.deal] = :paired(chosen)
    lines[chosen.line] = :paired(chosen)
    left.retain(other => not overlap(chosen, other))
  }

  for tied in left {
    deals[tied.deal] = :unresolved
    lines[tied.line] = :unresolved
  }

  Pairing { deals, lines }
}

type Few = Int where 0 <= it < 5

test "matches a simple model, whatever the candidates' order" (drawn: List<(Few, Few, Few)>) {
  var candidates = List<Candidate>()
  for (deal, line, plausibility) in drawn {
    if candidates.any(other => other.deal == deal and other.line == line) { continue }
    candidates.push(candidate(deal, line, plausibility))
  }

  expect pair_up(5, 5, candidates) == model(5, candidates)
  expect pair_up(5, 5, candidates.reversed()) == model(5, candidates)
}
