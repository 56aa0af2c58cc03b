// Lemmas about how one correction carries into the next.
part of ledgers

// An effect on a partly corrected ledger can be described from the ledger that it started as.
proof fn effect_moves(start: Ledger, ledger: Ledger, effect: Effect, moved: Int) {
  require ledger.is_moved(start, effect.at, moved), ledger.has_effect(effect, 0)
  claim start.has_effect(effect, moved)
}

// A correction at `at` leaves the earlier entries right.
proof fn stays_corrected(
  start: Ledger,
  before: Ledger,
  after: Ledger,
  at: Size,
  credits: [Money?],
) {
  require at < credits.size
  require credits.size == start.entries.size == before.entries.size == after.entries.size
  require after.rates == before.rates, after.opening_sales == before.opening_sales
  require after.entries[..at] == before.entries[..at]
  require every done in 0..at { before.is_corrected(start, done, credits[done]) }
  claim every done in 0..at { after.is_corrected(start, done, credits[done]) }
  claim after.sales_at(at) == before.sales_at(at)
}
