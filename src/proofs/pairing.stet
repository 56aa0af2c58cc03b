// Why pairing leaves a candidate unresolved only if it has a real rival.
part of pairing

spec fn Pairing.is_undone_by(self, pair: Candidate, rival: Candidate) -> Bool {
  pair.is_rivaled_by(rival) and @leaves_open(pair) and @leaves_open(rival)
}

// How considering `candidate` may change a status, which is one of its own sides if `is_own`.
spec fn Pairing.may_change(
  self,
  was: Status,
  now: Status,
  candidate: Candidate,
  is_own: Bool,
) -> Bool {
  now == was
    or (is_own and was is :alone and (now == :paired(candidate) or @leaves_open(candidate)))
    or (was is :paired(pair) and now is :unresolved and @is_undone_by(pair, candidate))
}

spec fn Pairing.follows(self, before: Pairing, candidate: Candidate) -> Bool {
  @deals.size == before.deals.size
    and @lines.size == before.lines.size
    and (every at, now in @deals {
      @may_change(before.deals[at], now, candidate, at == candidate.deal)
    })
    and (every at, now in @lines {
      @may_change(before.lines[at], now, candidate, at == candidate.line)
    })
    and if @leaves_open(candidate) {
      before.deals[candidate.deal] is not :alone or before.lines[candidate.line] is not :alone
    }
}

// Whether the candidate is listed twice, or has a rival that's also left open.
spec fn Pairing.is_contested(self, candidate: Candidate, candidates: [Candidate]) -> Bool {
  candidates.count_of(candidate) > 1
    or any rival in candidates { rival != candidate and @is_undone_by(candidate, rival) }
}

spec fn Pairing.is_justified(self, candidates: [Candidate]) -> Bool {
  opaque

  @comes_from(candidates) and every open in candidates {
    if @leaves_open(open) { @is_contested(open, candidates) }
  }
}

proof fn stays_justified(before: Pairing, after: Pairing, ranked: [Candidate], at: Size) {
  require at < ranked.size, before.is_mutual(), after.is_mutual(), after.follows(before, ranked[at])
  require every done in at + 1..ranked.size {
    before.accounts_for(ranked[done]) and ranked[done].plausibility >= ranked[at].plausibility
  }

  require before.is_justified(ranked[at + 1..])
  claim after.is_justified(ranked[at..])

  next = ranked[at]
  done = ranked[at + 1..]
  all = ranked[at..]
  prove before.comes_from(done)
  prove every open in done {
    if before.leaves_open(open) { after.leaves_open(open) }
  }

  prove after.comes_from(all)
  prove every i in 0..done.size {
    if after.leaves_open(done[i]) { after.is_contested(done[i], all) }
  }

  if after.leaves_open(next) {
    prove any rival in done { after.is_undone_by(next, rival) }
  }
}

proof fn justified_in_any_order(pairing: Pairing, ranked: [Candidate], candidates: [Candidate]) {
  require is_permutation(ranked, candidates), pairing.is_justified(ranked[0..]), pairing.is_mutual()
  require every candidate in candidates { pairing.accounts_for(candidate) }
  claim pairing.comes_from(candidates)
  claim every a in candidates {
    if candidates.count_of(a) == 1 and pairing.outranks_rivals(a, candidates) {
      pairing.has_pair(a)
    }
  }

  prove every a in candidates {
    if pairing.leaves_open(a) { pairing.is_contested(a, candidates) }
  }
}
