// Merges the deal list and the statement into one list of items, in date order.
part proofs/timeline

import ./decisions { Decisions }
import ./groups { Group, Groups }
import ./holds
import ./items { Hold, Item, Source, has_whole_groups }
import ./matching { Matching }
import ./pairing { Pairing, Status }
import ./plans { Plan }
import ./portions
import ./sheets { Deal, Line }

// For each unresolved deal, the numbers of the lines that it could be, best first.
fn possible_rows(matched: Matching) -> List<List<Int>> {
  pairs = matched.pairs
  var open = matched.candidates.filter(candidate => {
    pairs.deals[candidate.deal] is :unresolved and pairs.lines[candidate.line] is :unresolved
  })

  open.sort_by_int(candidate => -candidate.plausibility)

  var rows = List.filled(pairs.deals.size, List<Int>())
  for candidate in open {
    rows[candidate.deal].push(matched.lines[candidate.line].label.row)
  }

  rows
}

fn tie_hold(status: Status) -> Hold? {
  claim (result is some(:unresolved)) == (status is :unresolved)

  if status is :unresolved { :unresolved } else { none }
}

// Whether `item` is the statement's line at `at`, as the pairing leaves it.
spec fn is_of_line(item: Item, at: Int, matched: Matching) -> Bool {
  0 <= at < matched.lines.size
    and item.source.line() == matched.lines[at]
    and match matched.pairs.lines.get(at) {
      some(:paired(pair)) => item.source is :both(deal, _)
        and matched.deals.get(pair.deal) == deal
        and item.hold is not some(:unresolved)
      some(:unresolved) => item.source is :line_only(_) and item.hold is some(:unresolved)
      some(:alone) => item.source is :line_only(_) and item.hold is not some(:unresolved)
      none => false
    }
}

// Whether `item` is the deal at `at`, which the pairing leaves without a line.
spec fn is_of_deal(item: Item, at: Int, matched: Matching) -> Bool {
  item.source is :deal_only(deal)
    and matched.deals.get(at) == deal
    and match matched.pairs.deals.get(at) {
      some(:unresolved) => item.hold is some(:unresolved)
      some(:alone) => item.hold is not some(:unresolved)
      some(:paired(_)) | none => false
    }
}

fn line_items(matched: Matching) -> List<Item> {
  claim result.size == matched.lines.size
  claim every at, item in result { is_of_line(item, at, matched) }

  var items = List<Item>()
  for at, line in matched.lines {
    status = matched.pairs.lines[at]
    source: Source = if status is :paired(pair) {
      :both(matched.deals[pair.deal], line)
    } else {
      :line_only(line)
    }

    items.push(Item { source, hold: tie_hold(status) })
  }

  items
}

fn deal_items(matched: Matching) -> List<Item> {
  claim every item in result {
    any at in 0..matched.deals.size { is_of_deal(item, at, matched) }
  }

  claim every deal: Deal {
    result.count(item => item.source.deal() == deal)
      == unpaired_count(deal, matched.deals, matched.pairs, matched.deals.size)
  }

  rows = possible_rows(matched)
  var items = List<Item>()
  for at, deal in matched.deals {
    invariant every item in items {
      any done in 0..at { is_of_deal(item, done, matched) }
    }

    status = matched.pairs.deals[at]
    if status is :paired(_) { continue }
    items.push(Item { source: :deal_only(deal), hold: tie_hold(status), possible_rows: rows[at] })
  }

  items
}

fn ungrouped_items(matched: Matching) -> List<Item> {
  proved require matched.pairs.is_mutual()
  proved require matched.pairs.deals.size == matched.deals.size
  proved require matched.pairs.lines.size == matched.lines.size
  claim has_just(result, matched.deals, matched.lines)
  claim every item in result { follows(item, matched) }

  items = line_items(matched) + deal_items(matched)
  proof halves_join(line_items(matched), deal_items(matched), matched)
  items
}

// Whether the item is one of this group's lines, with all of its deals.
pub spec fn is_of_group(item: Item, group: Group) -> Bool {
  item.source is :grouped(portion)
    and portion.group.value == group
    and group.lines.has(portion.line)
    and item.hold is not some(:unresolved)
}

// Whether the item's line is due just what it has, if it's in a group that was fully credited.
pub spec fn keeps_full_credit(item: Item, plan: Plan) -> Bool {
  opaque

  if item.source is :grouped(portion) and portions.is_fully_credited(portion.group.value, plan) {
    portion.due == portion.line.credit
  }
}

// What the deal list gives the group's lines, in cents.
pub spec fn due_to(group: Group, items: [Item]) -> Int {
  items.sum(item => {
    if item.source is :grouped(portion) and group.lines.has(portion.line) {
      portion.due.units
    } else {
      0
    }
  })
}

spec fn line_count(line: Line, items: [Item]) -> Int {
  items.count(item => item.source.line() == line)
}

fn group_items(group: Group, plan: Plan) -> List<Item> {
  claim every item in result { is_of_group(item, group) }
  claim every line: Line { line_count(line, result) == group.lines.count_of(line) }
  claim if group.lines.size > 0 { due_to(group, result) == portions.total_credit(group, plan) }

  claim every item in result {
    item.source is :grouped(portion) and portions.divide(group, plan).has(portion)
  }

  portions.divide(group, plan).map(portion => Item { source: :grouped(portion), hold: none })
}

// Whether `items` has these groups and nothing else, each with all of its credit.
spec fn are_of_groups(items: [Item], all: [Group], plan: Plan) -> Bool {
  opaque

  (every item in items {
    any group in all { is_of_group(item, group) }
  })
    and every group in all {
      due_to(group, items) == portions.total_credit(group, plan)
        and every line in group.lines { line_count(line, items) == group.lines.count_of(line) }
    }
}

fn grouped_items(grouped: Groups, plan: Plan) -> List<Item> {
  claim are_of_groups(result, grouped.all, plan)
  claim every item in result {
    if item.source is :grouped(portion) {
      any group in grouped.all { portions.divide(group, plan).has(portion) }
    }
  }

  var items = List<Item>()
  for at, group in grouped.all {
    // Groups share no rows, so a later one adds nothing to what an earlier one's lines are due.
    invariant are_of_groups(items, grouped.all[..at], plan)

    added = group_items(group, plan)
    proof groups_join(items, added, grouped, at, plan)
    items.append(added)
  }

  items
}

// A statement line comes only after the lines above it.
spec fn may_precede(item: Item, later: Item) -> Bool {
  if later.source.line() is some(second) {
    item.source.line() is some(first) and first.label.row <= second.label.row
  }
}

// Within a day, the statement's lines keep their order, and deals that it lacks come after them.
spec fn keeps_order_within_days(items: [Item]) -> Bool {
  opaque

  every j in 0..items.size {
    every i in 0..j {
      if items[i].source.label().date == items[j].source.label().date {
        may_precede(items[i], items[j])
      }
    }
  }
}

pub spec fn is_by_date(items: [Item]) -> Bool {
  opaque

  every j in 0..items.size {
    every i in 0..j { items[i].source.label().date <= items[j].source.label().date }
  }
}

// Whether each of these rows appears exactly once, where none is in a group.
spec fn has_just(items: [Item], deals: [Deal], lines: [Line]) -> Bool {
  opaque

  (every deal: Deal {
    items.count(item => item.source.deal() == deal) == deals.count_of(deal)
  })
    and every line: Line {
      items.count(item => item.source.line() == line) == lines.count_of(line)
    }
}

// Whether each line appears exactly once, and so does each deal that's not in a group.
pub spec fn has_each_row(items: [Item], deals: [Deal], lines: [Line], grouped: Groups) -> Bool {
  opaque

  (every deal: Deal {
    items.count(item => item.source.deal() == deal)
      == if grouped.have_deal(deal) { 0 } else { deals.count_of(deal) }
  })
    and every line: Line {
      if grouped.are_about(lines) { line_count(line, items) == lines.count_of(line) }
    }
}

// Whether each group's rows are paired with each other and nothing else, and its lines are due
// exactly its deals' total credit.
pub spec fn obeys_groups(items: [Item], grouped: Groups, plan: Plan) -> Bool {
  opaque

  every group in grouped.all {
    due_to(group, items) == portions.total_credit(group, plan)
      and (any item in items { is_of_group(item, group) })
      and every item in items {
        if item.source.has_row_of(group) { is_of_group(item, group) }
      }
  }
}

// Whether none of an apart's deals is paired with any of its lines.
pub spec fn obeys_aparts(items: [Item], decided: Decisions) -> Bool {
  opaque

  every apart in decided.all {
    every item in items {
      if apart.kind is :apart {
        not (item.source.has_line_of(apart) and item.source.has_deal_of(apart))
      }
    }
  }
}

pub spec fn is_grouped(item: Item, grouped: Groups) -> Bool {
  any group in grouped.all { is_of_group(item, group) }
}

// Whether the item has the partner that pairing chose, and is unresolved just if pairing left it
// so.
pub spec fn follows(item: Item, matched: Matching) -> Bool {
  opaque

  (any at in 0..matched.lines.size { is_of_line(item, at, matched) })
    or any at in 0..matched.deals.size { is_of_deal(item, at, matched) }
}

fn order_in_day(source: Source) -> (Bool, Int) {
  if source is :deal_only(_) { (true, 0) } else { (false, source.label().row) }
}

fn by_date(take items: List<Item>) -> List<Item> {
  claim is_permutation(result, old items) and is_by_date(result)
  claim keeps_order_within_days(result)

  items.sort_by(item => (item.source.label().date, order_in_day(item.source)))
  items
}

// Whether `items` has each row, paired as in `matched` and in date order. Each line of a group has
// to be due what dividing that group gave it.
pub spec fn is_merged(
  items: [Item],
  deals: [Deal],
  lines: [Line],
  matched: Matching,
  plan: Plan,
) -> Bool {
  has_each_row(items, deals, lines, matched.grouped)
    and is_by_date(items)
    and keeps_order_within_days(items)
    and obeys_groups(items, matched.grouped, plan)
    and (every item in items { is_grouped(item, matched.grouped) or follows(item, matched) })
    and every item in items {
      if item.source is :grouped(portion) {
        any group in matched.grouped.all { portions.divide(group, plan).has(portion) }
      }
    }
}

// The items as the pairing leaves them, so the only holds are for ties.
fn merge(deals: [Deal], lines: [Line], plan: Plan, decided: Decisions) -> List<Item> {
  claim matching.find(deals, lines, plan, decided) returns _
  claim is_merged(result, deals, lines, matching.find(deals, lines, plan, decided), plan)
  claim has_whole_groups(result)

  matched = matching.find(deals, lines, plan, decided)
  items = by_date(ungrouped_items(matched) + grouped_items(matched.grouped, plan))
  spec automatic = ungrouped_items(matched)
  spec settled = grouped_items(matched.grouped, plan)
  proof rows_join(items, automatic, settled, deals, lines, matched, plan)
  proof groups_are_obeyed(items, automatic, settled, matched, plan)
  proof groups_are_whole(items, automatic, settled, matched, plan)
  items
}

// Pairs the rows, and returns their items in date order, each with its hold.
pub fn build(
  deals: [Deal],
  lines: [Line],
  plan: Plan,
  decided: Decisions = Decisions(),
) -> List<Item> {
  spec matched = matching.find(deals, lines, plan, decided)
  spec merged = merge(deals, lines, plan, decided)
  claim matching.find(deals, lines, plan, decided) returns _
  claim is_merged(result, deals, lines, matched, plan) and obeys_aparts(result, decided)
  claim every item in result { keeps_full_credit(item, plan) }
  claim every item in result {
    holds.has_fitting_hold(item, plan)
      and holds.respects_chargebacks(item, plan, holds.charged_back_rows(merged, decided), decided)
      and holds.respects_quarter(item, plan, holds.outside_sales(merged, plan), decided)
  }

  claim every item in result {
    if item.source.is_unlisted_adjustment() { item.hold is not none }
  }

  claim every item in result {
    if item.source is :line_only(line) and item.hold is none {
      plan.first_day <= line.label.date <= plan.last_day
    }
  }

  // Both rows of a candidate that's in a tie are held.
  claim every tied in matched.candidates {
    every item in result {
      if sheets.are_numbered(deals, lines)
          and matched.pairs.is_tied(tied, matched.candidates)
          and item.source.has_either(matched.deals[tied.deal], matched.lines[tied.line]) {
        item.hold is some(:unresolved)
      }
    }
  }

  items = holds.apply(merge(deals, lines, plan, decided), plan, decided)
  proof stays_merged(merged, items, deals, lines, matched, plan)
  proof aparts_are_obeyed(items, matched, decided)
  prove if sheets.are_numbered(deals, lines) { sheets.are_numbered(matched.deals, matched.lines) }
  proof ties_are_held(items, matched)
  proof adjustments_are_held(items, matched, plan)
  items
}
