// Chooses which deal goes with which statement line, and refuses to guess between equals.
part proofs/pairing

// A deal and a line that could be the same sale, each by its position in its list.
pub data Candidate { deal: Size, line: Size, plausibility: Int }

pub type Status =
  | paired(Candidate)
  | unresolved  // It's in a tie, or its best partner is.
  | alone       // Nothing that could be its partner is left.

pub data Pairing { deals: List<Status>, lines: List<Status> }

fn Status.beats(self, candidate: Candidate) -> Bool {
  self is :paired(chosen) and chosen.plausibility > candidate.plausibility
}

// Leaves both sides of a candidate unresolved.
fn Pairing.suspend(edit self, candidate: Candidate) {
  @deals[candidate.deal] = :unresolved
  @lines[candidate.line] = :unresolved
}

// Candidates have to arrive from the most plausible down. So a pair that doesn't beat this one is
// tied with it, and is undone.
fn Pairing.consider(edit self, candidate: Candidate) {
  proved require @is_mutual()
  claim @is_mutual() and @accounts_for(candidate)
  claim @deals.size == old @deals.size and @lines.size == old @lines.size
  claim every other: Candidate {
    if other.plausibility >= candidate.plausibility and (old self).accounts_for(other) {
      @accounts_for(other)
    }
  }

  claim candidate.deal < @deals.size and candidate.line < @lines.size
  claim @follows(old self, candidate)

  deal = @deals[candidate.deal]
  line = @lines[candidate.line]
  if deal.beats(candidate) or line.beats(candidate) { return }
  if deal is :alone and line is :alone {
    @deals[candidate.deal] = :paired(candidate)
    @lines[candidate.line] = :paired(candidate)
    return
  }

  if deal is :paired(rival) { @suspend(rival) }
  if line is :paired(rival) { @suspend(rival) }
  @suspend(candidate)
}

pub spec fn Pairing.has_pair(self, pair: Candidate) -> Bool {
  @deals.get(pair.deal) == Status.paired(pair) and @lines.get(pair.line) == Status.paired(pair)
}

// Partners name each other, so no two deals share a line, and no two lines share a deal.
pub spec fn Pairing.is_mutual(self) -> Bool {
  (every at, status in @deals {
    if status is :paired(pair) { pair.deal == at and @has_pair(pair) }
  })
    and every at, status in @lines {
      if status is :paired(pair) { pair.line == at and @has_pair(pair) }
    }
}

// One side of the candidate has a partner that's strictly more plausible.
pub spec fn Pairing.outranks(self, candidate: Candidate) -> Bool {
  (@deals.get(candidate.deal) is some(:paired(pair)) and pair.plausibility > candidate.plausibility)
    or (@lines.get(candidate.line) is some(:paired(pair))
      and pair.plausibility > candidate.plausibility)
}

pub spec fn Pairing.leaves_open(self, candidate: Candidate) -> Bool {
  @deals.get(candidate.deal) == Status.unresolved
    and @lines.get(candidate.line) == Status.unresolved
}

// Whether `rival` wants one of this candidate's sides, and is at least as plausible.
pub spec fn Candidate.is_rivaled_by(self, rival: Candidate) -> Bool {
  (rival.deal == @deal or rival.line == @line) and rival.plausibility >= @plausibility
}

// The candidate was chosen, or lost to a better pair, or has left both of its sides unresolved.
pub spec fn Pairing.accounts_for(self, candidate: Candidate) -> Bool {
  @has_pair(candidate) or @outranks(candidate) or @leaves_open(candidate)
}

pub spec fn Pairing.outranks_rivals(self, candidate: Candidate, candidates: [Candidate]) -> Bool {
  every rival in candidates {
    if rival != candidate and candidate.is_rivaled_by(rival) { @outranks(rival) }
  }
}

// Whether an equally plausible candidate wants one of this one's sides, and no better pair has
// settled the matter.
pub spec fn Pairing.is_tied(self, a: Candidate, candidates: [Candidate]) -> Bool {
  not @outranks(a) and any b in candidates {
    a != b
      and (a.deal == b.deal or a.line == b.line)
      and a.plausibility == b.plausibility
      and not @outranks(b)
  }
}

// Nothing is paired or left unresolved except by one of the candidates.
pub spec fn Pairing.comes_from(self, candidates: [Candidate]) -> Bool {
  (every at, status in @deals {
    match status {
      :paired(pair) => candidates.has(pair)
      :unresolved => any open in candidates { open.deal == at and @leaves_open(open) }
      :alone => true
    }
  })
    and every at, status in @lines {
      if status is :unresolved {
        any open in candidates { open.line == at and @leaves_open(open) }
      }
    }
}

pub fn pair_up(deal_count: Size, line_count: Size, candidates: [Candidate]) -> Pairing {
  claim result.deals.size == deal_count and result.lines.size == line_count
  claim every candidate in candidates {
    candidate.deal < deal_count and candidate.line < line_count
  }

  claim result.is_mutual()
  claim every candidate in candidates { result.accounts_for(candidate) }

  // A deal with two equally plausible partners stays unresolved, and so do two deals that are
  // equally plausible for one line.
  claim every a in candidates {
    every b in candidates {
      if a != b and (a.deal == b.deal or a.line == b.line) and a.plausibility == b.plausibility {
        result.deals[a.deal] is :unresolved or result.outranks(a) or result.outranks(b)
      }
    }
  }

  claim every a in candidates {
    if result.is_tied(a, candidates) { result.leaves_open(a) }
  }

  // A deal isn't taken to be missing while a line that could be its partner is free.
  claim every candidate in candidates {
    if result.deals[candidate.deal] is :alone { result.lines[candidate.line] is :paired(_) }
  }

  // Nor is a line taken to be unlisted while a deal that could be its partner is free.
  claim every candidate in candidates {
    if result.lines[candidate.line] is :alone { result.deals[candidate.deal] is :paired(_) }
  }

  // No pair is made up, and a candidate is chosen if all of its rivals lost to better pairs.
  claim result.comes_from(candidates)
  claim every a in candidates {
    if candidates.count_of(a) == 1 and result.outranks_rivals(a, candidates) { result.has_pair(a) }
  }

  var pairing = Pairing {
    deals: List.filled(deal_count, Status.alone),
    lines: List.filled(line_count, Status.alone),
  }

  ranked = candidates.sorted_by(candidate => candidate.plausibility)
  for at, candidate in reverse ranked {
    // Each candidate so far is chosen, beaten or left open.
    invariant every done in at..ranked.size { pairing.accounts_for(ranked[done]) }

    // An open one has a real rival.
    invariant pairing.is_justified(ranked[at..])

    invariant every done in at..ranked.size {
      ranked[done].deal < deal_count and ranked[done].line < line_count
    }

    spec before = pairing
    pairing.consider(candidate)
    proof stays_justified(before, pairing, ranked, at)
  }

  proof justified_in_any_order(pairing, ranked, candidates)
  pairing
}
