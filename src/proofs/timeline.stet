// Why each row of either file is in just one item.
part of timeline

// How many of the first `count` deals are `deal` and have no partner.
spec fn unpaired_count(deal: Deal, deals: [Deal], pairs: Pairing, count: Int) -> Int {
  range_list(0, count)
    .count(at => deals.get(at) == deal and pairs.deals.get(at) is not some(:paired(_)))
}

// Whether the deal at `at` is `deal`, and has one of the first `count` lines as its partner.
spec fn is_paired_before(deal: Deal, deals: [Deal], pairs: Pairing, at: Int, count: Int) -> Bool {
  deals.get(at) == deal and pairs.deals.get(at) is some(:paired(pair)) and pair.line < count
}

proof fn has_paired_deals(
  items: [Item],
  deal: Deal,
  deals: [Deal],
  lines: [Line],
  pairs: Pairing,
  count: Int,
) {
  require 0 <= count <= items.size == lines.size,
    pairs.lines.size == lines.size,
    pairs.deals.size == deals.size
  require pairs.is_mutual(), every at, item in items { item.is_of_line(at, deals, lines, pairs) }
  claim items[..count].count(item => item.source.deal() == deal)
    == range_list(0, deals.size).count(at => is_paired_before(deal, deals, pairs, at, count))
  claim if count == lines.size {
    items.count(item => item.source.deal() == deal) + unpaired_count(deal, deals, pairs, deals.size)
      == deals.count_of(deal)
  }

  decreases count

  if count > 0 {
    has_paired_deals(items, deal, deals, lines, pairs, count - 1)
    if pairs.lines[count - 1] is :paired(pair) {
      count_differs_at(
        range_list(0, deals.size),
        pair.deal,
        at => is_paired_before(deal, deals, pairs, at, count),
        at => is_paired_before(deal, deals, pairs, at, count - 1),
      )
    } else {
      count_same(
        range_list(0, deals.size),
        at => is_paired_before(deal, deals, pairs, at, count),
        at => is_paired_before(deal, deals, pairs, at, count - 1),
      )
    }
  }

  is_paired_or_not(deal, deals, pairs, deals.size)
}

proof fn is_paired_or_not(deal: Deal, deals: [Deal], pairs: Pairing, count: Int) {
  require 0 <= count <= deals.size == pairs.deals.size, pairs.is_mutual()
  claim range_list(0, count).count(at => is_paired_before(deal, deals, pairs, at, pairs.lines.size))
      + unpaired_count(deal, deals, pairs, count)
    == deals[..count].count_of(deal)
  decreases count

  if count > 0 { is_paired_or_not(deal, deals, pairs, count - 1) }
}

proof fn has_lines(items: [Item], line: Line, lines: [Line]) {
  require items.size == lines.size, every at, item in items { item.source.line() == lines[at] }
  claim items.count(item => item.source.line() == line) == lines.count_of(line)
}

proof fn halves_join(
  stated: [Item],
  unstated: [Item],
  deals: [Deal],
  lines: [Line],
  pairs: Pairing,
  plan: Plan,
) {
  require pairs.lines.size == lines.size == stated.size,
    pairs.deals.size == deals.size,
    pairs.is_mutual()
  require every at, item in stated { item.is_of_line(at, deals, lines, pairs) }
  require every item in unstated {
    any at in 0..deals.size { item.is_of_deal(at, deals, pairs, plan) }
  }

  require every deal: Deal {
    unstated.count(item => item.source.deal() == deal)
      == unpaired_count(deal, deals, pairs, deals.size)
  }

  claim has_each_row(stated + unstated, deals, lines)
  claim every item in stated + unstated { item.follows(deals, lines, pairs, plan) }
  claim if sheets.rows_rise(lines.map(line => line.label)) {
    keeps_order_within_days(stated + unstated)
  }

  all = stated + unstated
  prove every deal: Deal {
    all.count(item => item.source.deal() == deal) == deals.count_of(deal)
  } by {
    has_paired_deals(stated, deal, deals, lines, pairs, lines.size)
  }

  prove every line: Line {
    all.count(item => item.source.line() == line) == lines.count_of(line)
  } by {
    has_lines(stated, line, lines)
  }
}

proof fn ties_are_held(
  items: [Item],
  deals: [Deal],
  lines: [Line],
  candidates: [Candidate],
  pairs: Pairing,
  plan: Plan,
) {
  require pairs.lines.size == lines.size, pairs.deals.size == deals.size, pairs.is_mutual()
  require every item in items { item.follows(deals, lines, pairs, plan) }
  require every tied in candidates {
    if pairs.is_tied(tied, candidates) { pairs.leaves_open(tied) }
  }

  claim every tied in candidates {
    every item in items {
      if sheets.are_numbered(deals, lines)
          and pairs.is_tied(tied, candidates)
          and item.source.has_either(deals[tied.deal], lines[tied.line]) {
        item.hold is some(:unresolved)
      }
    }
  }
}

proof fn adjustments_are_held(
  items: [Item],
  deals: [Deal],
  lines: [Line],
  candidates: [Candidate],
  pairs: Pairing,
  plan: Plan,
) {
  require pairs.is_mutual(), pairs.comes_from(candidates)
  require every item in items { item.follows(deals, lines, pairs, plan) }
  require every found in candidates {
    found.deal < deals.size
      and found.line < lines.size
      and if lines[found.line].credit < 0 { deals[found.deal].amount < 0 }
  }

  claim every item in items {
    if item.source.is_unlisted_adjustment() { item.hold is not none }
  }
}
