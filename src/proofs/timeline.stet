// Why each row of either file is counted once, and the timeline obeys the decisions.
part of timeline

// How many of the first `count` deals are `deal` and have no partner.
spec fn unpaired_count(deal: Deal, deals: [Deal], pairs: Pairing, count: Int) -> Int {
  range_list(0, count)
    .count(at => deals.get(at) == deal and pairs.deals.get(at) is not some(:paired(_)))
}

// Whether the deal at `at` is `deal`, and has one of the first `count` lines as its partner.
spec fn is_paired_before(deal: Deal, deals: [Deal], pairs: Pairing, at: Int, count: Int) -> Bool {
  deals.get(at) == deal and pairs.deals.get(at) is some(:paired(pair)) and pair.line < count
}

proof fn has_paired_deals(items: [Item], deal: Deal, matched: Matching, count: Int) {
  require 0 <= count <= items.size == matched.lines.size,
    matched.pairs.lines.size == matched.lines.size,
    matched.pairs.deals.size == matched.deals.size
  require matched.pairs.is_mutual(), every at, item in items { is_of_line(item, at, matched) }
  claim items[..count].count(item => item.source.deal() == deal)
    == range_list(0, matched.deals.size)
      .count(at => is_paired_before(deal, matched.deals, matched.pairs, at, count))
  claim if count == matched.lines.size {
    items.count(item => item.source.deal() == deal)
        + unpaired_count(deal, matched.deals, matched.pairs, matched.deals.size)
      == matched.deals.count_of(deal)
  }

  decreases count

  if count > 0 {
    has_paired_deals(items, deal, matched, count - 1)
    if matched.pairs.lines[count - 1] is :paired(pair) {
      count_differs_at(
        range_list(0, matched.deals.size),
        pair.deal,
        at => is_paired_before(deal, matched.deals, matched.pairs, at, count),
        at => is_paired_before(deal, matched.deals, matched.pairs, at, count - 1),
      )
    } else {
      count_same(
        range_list(0, matched.deals.size),
        at => is_paired_before(deal, matched.deals, matched.pairs, at, count),
        at => is_paired_before(deal, matched.deals, matched.pairs, at, count - 1),
      )
    }
  }

  is_paired_or_not(deal, matched.deals, matched.pairs, matched.deals.size)
}

proof fn is_paired_or_not(deal: Deal, deals: [Deal], pairs: Pairing, count: Int) {
  require 0 <= count <= deals.size == pairs.deals.size, pairs.is_mutual()
  claim range_list(0, count).count(at => is_paired_before(deal, deals, pairs, at, pairs.lines.size))
      + unpaired_count(deal, deals, pairs, count)
    == deals[..count].count_of(deal)
  decreases count

  if count > 0 { is_paired_or_not(deal, deals, pairs, count - 1) }
}

proof fn has_lines(items: [Item], line: Line, lines: [Line]) {
  require items.size == lines.size, every at, item in items { item.source.line() == lines[at] }
  claim items.count(item => item.source.line() == line) == lines.count_of(line)
}

proof fn halves_join(stated: [Item], unstated: [Item], matched: Matching) {
  require matched.pairs.lines.size == matched.lines.size == stated.size,
    matched.pairs.deals.size == matched.deals.size,
    matched.pairs.is_mutual()
  require every at, item in stated { is_of_line(item, at, matched) }
  require every item in unstated {
    any at in 0..matched.deals.size { is_of_deal(item, at, matched) }
  }

  require every deal: Deal {
    unstated.count(item => item.source.deal() == deal)
      == unpaired_count(deal, matched.deals, matched.pairs, matched.deals.size)
  }

  claim has_just(stated + unstated, matched.deals, matched.lines)
  claim every item in stated + unstated { follows(item, matched) }

  all = stated + unstated
  prove every deal: Deal {
    all.count(item => item.source.deal() == deal) == matched.deals.count_of(deal)
  } by {
    has_paired_deals(stated, deal, matched, matched.lines.size)
  }

  prove every line: Line {
    all.count(item => item.source.line() == line) == matched.lines.count_of(line)
  } by {
    has_lines(stated, line, matched.lines)
  }
}

proof fn ties_are_held(items: [Item], matched: Matching) {
  require every deal in matched.deals { not matched.grouped.have_deal(deal) }
  require every line in matched.lines { not matched.grouped.have_line(line) }
  require matched.pairs.lines.size == matched.lines.size,
    matched.pairs.deals.size == matched.deals.size,
    matched.pairs.is_mutual()
  require every item in items { is_grouped(item, matched.grouped) or follows(item, matched) }

  require every tied in matched.candidates {
    if matched.pairs.is_tied(tied, matched.candidates) { matched.pairs.leaves_open(tied) }
  }

  claim every tied in matched.candidates {
    every item in items {
      if sheets.are_numbered(matched.deals, matched.lines)
          and matched.pairs.is_tied(tied, matched.candidates)
          and item.source.has_either(matched.deals[tied.deal], matched.lines[tied.line]) {
        item.hold is some(:unresolved)
      }
    }
  }
}

proof fn adjustments_are_held(items: [Item], matched: Matching, plan: Plan) {
  require matched.pairs.is_mutual(), matched.pairs.comes_from(matched.candidates)
  require every item in items { is_grouped(item, matched.grouped) or follows(item, matched) }

  require every item in items { holds.has_fitting_hold(item, plan) }
  require every found in matched.candidates {
    found.deal < matched.deals.size
      and found.line < matched.lines.size
      and if matched.lines[found.line].credit < 0 { matched.deals[found.deal].amount < 0 }
  }

  claim every item in items {
    if item.source.is_unlisted_adjustment() { item.hold is not none }
  }
}

proof fn groups_join(items: [Item], added: [Item], grouped: Groups, at: Size, plan: Plan) {
  require at < grouped.all.size, are_of_groups(items, grouped.all[..at], plan)
  require every item in added { is_of_group(item, grouped.all[at]) }
  require every line: Line {
    line_count(line, added) == grouped.all[at].lines.count_of(line)
  }

  require due_to(grouped.all[at], added) == portions.total_credit(grouped.all[at], plan)
  claim are_of_groups(items + added, grouped.all[..at + 1], plan)

  next = grouped.all[at]
  prove every item in items { not item.source.has_row_of(next) }
  adds_nothing(next, items)
  prove every i in 0..at {
    due_to(grouped.all[i], added) == 0
      and every line in grouped.all[i].lines { line_count(line, added) == 0 }
  }
}

proof fn adds_nothing(group: Group, items: [Item]) {
  claim if every item in items { not item.source.has_row_of(group) } {
    due_to(group, items) == 0 and every line in group.lines { line_count(line, items) == 0 }
  }
}

proof fn rows_join(
  items: [Item],
  automatic: [Item],
  settled: [Item],
  deals: [Deal],
  lines: [Line],
  matched: Matching,
  plan: Plan,
) {
  require is_permutation(items, automatic + settled)
  require has_just(automatic, matched.deals, matched.lines),
    are_of_groups(settled, matched.grouped.all, plan)
  require every deal: Deal {
    matched.deals.count_of(deal)
      == if matched.grouped.have_deal(deal) { 0 } else { deals.count_of(deal) }
  }

  require every line: Line {
    matched.lines.count_of(line)
      == if matched.grouped.have_line(line) { 0 } else { lines.count_of(line) }
  }

  claim has_each_row(items, deals, lines, matched.grouped)

  prove every item in settled { is_grouped(item, matched.grouped) }
}

proof fn groups_are_obeyed(
  items: [Item],
  automatic: [Item],
  settled: [Item],
  matched: Matching,
  plan: Plan,
) {
  require is_permutation(items, automatic + settled),
    are_of_groups(settled, matched.grouped.all, plan)
  require every item in automatic { follows(item, matched) }
  require every deal in matched.deals { not matched.grouped.have_deal(deal) }
  require every line in matched.lines { not matched.grouped.have_line(line) }
  claim obeys_groups(items, matched.grouped, plan)
  claim every item in items { is_grouped(item, matched.grouped) or follows(item, matched) }

  prove every item in settled { is_grouped(item, matched.grouped) }
  prove every group in matched.grouped.all {
    due_to(group, items) == portions.total_credit(group, plan)
      and (any item in items { is_of_group(item, group) })
      and every item in items {
        if item.source.has_row_of(group) { is_of_group(item, group) }
      }
  } by {
    prove every item in automatic { not item.source.has_row_of(group) }
    prove every item in settled {
      if item.source.has_row_of(group) { is_of_group(item, group) }
    }

    prove line_count(group.lines[0], settled) > 0
    adds_nothing(group, automatic)
  }
}

proof fn groups_are_whole(
  items: [Item],
  automatic: [Item],
  settled: [Item],
  matched: Matching,
  plan: Plan,
) {
  require is_permutation(items, automatic + settled),
    are_of_groups(settled, matched.grouped.all, plan)
  require every item in automatic { follows(item, matched) }
  require obeys_groups(items, matched.grouped, plan)
  claim has_whole_groups(items)

  prove every group in matched.grouped.all {
    any item in items { item.source.line() == group.lines[0] }
  } by {
    prove line_count(group.lines[0], settled) > 0
  }
}

proof fn aparts_are_obeyed(items: [Item], matched: Matching, decided: Decisions) {
  require matched.pairs.is_mutual(),
    matched.pairs.comes_from(matched.candidates),
    matched.grouped.respect_aparts(decided)
  require every item in items { is_grouped(item, matched.grouped) or follows(item, matched) }

  require every found in matched.candidates {
    found.deal < matched.deals.size
      and found.line < matched.lines.size
      and not decided.parts(matched.deals[found.deal], matched.lines[found.line])
  }

  claim obeys_aparts(items, decided)

  prove every item in items {
    if item.source is :both(deal, line) { not decided.parts(deal, line) }
  }
}

proof fn stays_merged(
  before: [Item],
  after: [Item],
  deals: [Deal],
  lines: [Line],
  matched: Matching,
  plan: Plan,
) {
  require is_merged(before, deals, lines, matched, plan), holds.keep_pairing(before, after)
  claim is_merged(after, deals, lines, matched, plan)

  prove every at, item in before { after[at].source == item.source }
}
