// Lemmas about how one correction carries into the next.
part of ledgers

// Across entries with the same credits, two ledgers' sales stay the same distance apart.
proof fn sales_move(start: Ledger, ledger: Ledger, first: Size, last: Size, moved: Int) {
  require first <= last <= ledger.entries.size == start.entries.size
  require ledger.sales_at(first) == start.sales_at(first) + moved
  require every at in first..last { ledger.entries[at].credit == start.entries[at].credit }
  claim every at in first..last + 1 { ledger.sales_at(at) == start.sales_at(at) + moved }

  prove every at in first..last + 1 { ledger.sales_at(at) == start.sales_at(at) + moved }
}

// An effect on a partly corrected ledger can be described from the ledger that it started as.
proof fn effect_moves(start: Ledger, ledger: Ledger, effect: Effect, moved: Int) {
  require ledger.is_moved(start, effect.at, moved), ledger.has_effect(effect, 0)
  claim start.has_effect(effect, moved)
}

proof fn moves_add(start: Ledger, middle: Ledger, end: Ledger, at: Size, moved: Int, added: Int) {
  require at < start.entries.size,
    middle.is_moved(start, at, moved),
    end.is_moved(middle, at + 1, added)
  claim end.is_moved(start, at + 1, moved + added)
}

// A correction at `at` leaves the earlier entries right.
proof fn stays_corrected(
  start: Ledger,
  before: Ledger,
  after: Ledger,
  at: Size,
  credits: [Money?],
) {
  require at < credits.size
  require credits.size == start.entries.size == before.entries.size == after.entries.size
  require after.rates == before.rates, after.opening_sales == before.opening_sales
  require after.entries[..at] == before.entries[..at]
  require every done in 0..at { before.is_corrected(start, done, credits[done]) }
  claim every done in 0..at { after.is_corrected(start, done, credits[done]) }
  claim after.sales_at(at) == before.sales_at(at)

  prove every done in 0..at + 1 { after.sales_at(done) == before.sales_at(done) }
}
