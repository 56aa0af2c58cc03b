// Merges the deal list and the statement into one list in date order, and decides which of its
// items may be corrected.
part proofs/timeline

import ./decisions { Decision, Decisions }
import ./evidence { Identity }
import ./groups { Group, Groups }
import ./items { Hold, Item, Source, identities_of }
import ./matching { Matching }
import ./money { Money }
import ./pairing { Candidate, Pairing, Status }
import ./plans { Plan }
import ./portions { Portion }
import ./sheets { Deal, Label, Line }

fn deal_hold(status: Status, is_in_quarter: Bool) -> Hold? {
  claim (result is some(:unresolved)) == (status is :unresolved)

  if status is :unresolved { :unresolved } else if is_in_quarter { none } else { :outside_quarter }
}

// A deal list isn't expected to have chargebacks or bonuses, so leaving one out doesn't undo it.
// A bonus that has a partner may be that deal's commission, or may not, so both are held.
fn line_hold(status: Status, line: Line) -> Hold? {
  claim (result is some(:unresolved)) == (status is :unresolved)

  match status {
    :paired(_) => if line.is_bonus() { :adjustment } else { none }
    :unresolved => :unresolved
    :alone => if line.credit <= 0 { :adjustment } else { none }
  }
}

// The chargebacks that the deal list isn't known to have. One that's in a tie may be an extra.
fn unpaired_chargebacks(lines: [Line], pairs: Pairing) -> List<Identity> {
  claim every at, line in lines {
    if pairs.lines[at] is not :paired(_) and line.credit < 0 { result.has(Identity.of_line(line)) }
  }

  claim every chargeback in result {
    any at, line in lines {
      pairs.lines[at] is not :paired(_) and line.credit < 0 and chargeback == Identity.of_line(line)
    }
  }

  var chargebacks = List<Identity>()
  for at, line in lines {
    if pairs.lines[at] is not :paired(_) and line.credit < 0 {
      chargebacks.push(Identity.of_line(line))
    }
  }

  chargebacks
}

// Whether one of the chargebacks may be for this row's customer.
fn is_named(row: Identity, chargebacks: [Identity], decided: Decisions) -> Bool {
  chargebacks.any(chargeback => chargeback.may_share_customer(row, decided))
}

fn is_any_named(rows: [Identity], chargebacks: [Identity], decided: Decisions) -> Bool {
  rows.any(row => is_named(row, chargebacks, decided))
}

// Whether one of the chargebacks may be for the customer that the deal and the line both name.
fn is_either_named(deal: Deal, line: Line, chargebacks: [Identity], decided: Decisions) -> Bool {
  is_named(Identity.of_deal(deal), chargebacks, decided)
    or is_named(Identity.of_line(line), chargebacks, decided)
}

// Each unpaired chargeback, under its own label and under those of its customer's pairs, since the
// two files may know one customer by unrelated names.
fn chargeback_labels(
  deals: [Deal],
  lines: [Line],
  pairs: Pairing,
  decided: Decisions,
) -> List<Identity> {
  spec own = unpaired_chargebacks(lines, pairs)
  claim every chargeback in own { result.has(chargeback) }
  claim every at, line in lines {
    if pairs.lines[at] is :paired(pair) and is_either_named(deals[pair.deal], line, own, decided) {
      result.has(Identity.of_deal(deals[pair.deal])) and result.has(Identity.of_line(line))
    }
  }

  claim every label in result {
    own.has(label) or any at, line in lines {
      pairs.lines[at] is :paired(pair)
        and is_either_named(deals[pair.deal], line, own, decided)
        and (label == Identity.of_deal(deals[pair.deal]) or label == Identity.of_line(line))
    }
  }

  chargebacks = unpaired_chargebacks(lines, pairs)
  var labels = copy chargebacks
  for at, line in lines {
    if pairs.lines[at] is :paired(pair)
        and is_either_named(deals[pair.deal], line, chargebacks, decided) {
      labels.push(Identity.of_deal(deals[pair.deal]))
      labels.push(Identity.of_line(line))
    }
  }

  labels
}

// The labels of each group that one of the chargebacks may be for. Its rows are all one sale, so
// it's enough that any of them is named.
fn group_labels(chargebacks: [Identity], grouped: Groups, decided: Decisions) -> List<Identity> {
  claim every label: Identity {
    result.has(label) == any group in grouped.all {
      identities_of(group).has(label) and is_any_named(identities_of(group), chargebacks, decided)
    }
  }

  var labels = List<Identity>()
  for group in grouped.all {
    own = identities_of(group)
    if is_any_named(own, chargebacks, decided) { labels.extend(own) }
  }

  labels
}

// The labels under which a chargeback holds reductions. `deals` and `lines` are the free ones.
fn held_labels(
  deals: [Deal],
  lines: [Line],
  pairs: Pairing,
  grouped: Groups,
  decided: Decisions,
) -> List<Identity> {
  chargeback_labels(deals, lines, pairs, decided)
    + group_labels(unpaired_chargebacks(lines, pairs), grouped, decided)
}

// Whether a chargeback may already have taken back the credit that a correction would take.
fn may_be_charged_back(
  source: Source,
  plan: Plan,
  chargebacks: [Identity],
  decided: Decisions,
) -> Bool {
  source.is_reduction(plan) and is_any_named(source.identities(), chargebacks, decided)
}

// Whether one of the chargebacks may be for any row of the item's pair, in either file.
spec fn has_named_row(source: Source, chargebacks: [Identity], decided: Decisions) -> Bool {
  if source is :grouped(portion) {
    return (any deal in portion.group.deals {
      is_named(Identity.of_deal(deal), chargebacks, decided)
    }) or any line in portion.group.lines { is_named(Identity.of_line(line), chargebacks, decided) }
  }

  (source.deal() is some(deal) and is_named(Identity.of_deal(deal), chargebacks, decided))
    or (source.line() is some(line) and is_named(Identity.of_line(line), chargebacks, decided))
}

// Whether the item is held if a correction could repeat a chargeback, and isn't held as an
// adjustment otherwise, unless it's a chargeback or a bonus itself.
spec fn respects_chargebacks(
  item: Item,
  plan: Plan,
  chargebacks: [Identity],
  decided: Decisions,
) -> Bool {
  opaque

  listed = if item.source is :grouped(portion) {
    portion.due.units
  } else {
    item.source.deal()?.credit(plan).units else 0
  }

  stated = item.source.line()?.credit.units else 0
  could_repeat = listed < stated and has_named_row(item.source, chargebacks, decided)
  match item.hold {
    none => not could_repeat
    some(:adjustment) => could_repeat
      or item.source.is_unlisted_adjustment()
      or (item.source is :line_only(_) and stated == 0)
    some(:outside_quarter) => item.source is :deal_only(_) or not could_repeat
    some(:unresolved) => true
  }
}

// The deals that are held as outside the quarter, apart from refunds.
fn outside_sales(deals: [Deal], pairs: Pairing, plan: Plan) -> List<Identity> {
  claim every sale: Identity {
    result.has(sale) == any at, deal in deals {
      pairs.deals.get(at) is some(:alone)
        and not (plan.first_day <= deal.label.date <= plan.last_day)
        and deal.amount >= 0
        and sale == Identity.of_deal(deal)
    }
  }

  var sales = List<Identity>()
  for at, deal in deals {
    if pairs.deals[at] is :alone and not plan.covers(deal.label.date) and deal.amount >= 0 {
      sales.push(Identity.of_deal(deal))
    }
  }

  sales
}

// Whether an unpaired line may be for another quarter's sale, which the deal list can't rule out.
fn may_be_from_outside(line: Line, plan: Plan, outside: [Identity], decided: Decisions) -> Bool {
  if not plan.covers(line.label.date) { return true }
  identity = Identity.of_line(line)
  outside.any(sale => sale.may_explain(identity, decided))
}

// Whether an unpaired line is held if another quarter may account for it, and isn't held as outside
// the quarter otherwise.
spec fn respects_quarter(item: Item, plan: Plan, outside: [Identity], decided: Decisions) -> Bool {
  opaque

  :line_only(line) = item.source else return true
  is_accounted_for = not (plan.first_day <= line.label.date <= plan.last_day)
    or any sale in outside { sale.may_explain(Identity.of_line(line), decided) }
  match item.hold {
    none => not is_accounted_for
    some(:outside_quarter) => is_accounted_for
    some(:unresolved | :adjustment) => true
  }
}

fn possible_rows(candidates: [Candidate], pairs: Pairing, lines: [Line]) -> List<List<Int>> {
  var open = candidates.filter(candidate => {
    pairs.deals[candidate.deal] is :unresolved and pairs.lines[candidate.line] is :unresolved
  })

  open.sort_by_int(candidate => -candidate.plausibility)

  var rows = List.filled(pairs.deals.size, List<Int>())
  for candidate in open { rows[candidate.deal].push(lines[candidate.line].label.row) }
  rows
}

// Whether `item` is the statement's line at `at`, as the pairing leaves it.
pub spec fn is_of_line(item: Item, at: Int, deals: [Deal], lines: [Line], pairs: Pairing) -> Bool {
  0 <= at < lines.size and item.source.line() == lines[at] and match pairs.lines.get(at) {
    some(:paired(pair)) => item.source is :both(deal, _)
      and deals.get(pair.deal) == deal
      and (item.hold is some(:adjustment) or (item.hold is none and not lines[at].is_bonus()))
    some(:unresolved) => item.source is :line_only(_) and item.hold is some(:unresolved)
    some(:alone) => item.source is :line_only(_)
      and (item.hold is some(:adjustment)
        or (item.hold is none | some(:outside_quarter) and lines[at].credit > 0))
    none => false
  }
}

// Whether `item` is the deal at `at`, which the pairing leaves without a line.
pub spec fn is_of_deal(item: Item, at: Int, deals: [Deal], pairs: Pairing, plan: Plan) -> Bool {
  item.source is :deal_only(deal) and deals.get(at) == deal and match pairs.deals.get(at) {
    some(:unresolved) => item.hold is some(:unresolved)
    some(:alone) => if plan.first_day <= deal.label.date <= plan.last_day {
      item.hold is none | some(:adjustment)
    } else {
      item.hold is some(:outside_quarter)
    }
    some(:paired(_)) | none => false
  }
}

fn line_items(
  deals: [Deal],
  lines: [Line],
  pairs: Pairing,
  chargebacks: [Identity],
  outside: [Identity],
  plan: Plan,
  decided: Decisions,
) -> List<Item> {
  claim result.size == lines.size
  claim every item in result { respects_quarter(item, plan, outside, decided) }
  claim every item in result { respects_chargebacks(item, plan, chargebacks, decided) }
  claim every at, item in result { is_of_line(item, at, deals, lines, pairs) }

  var items = List<Item>()
  for at, line in lines {
    status = pairs.lines[at]
    source: Source = if status is :paired(pair) {
      :both(deals[pair.deal], line)
    } else {
      :line_only(line)
    }

    var hold = line_hold(status, line)
    if hold is none and may_be_charged_back(source, plan, chargebacks, decided) {
      hold = :adjustment
    }

    if hold is none and status is :alone and may_be_from_outside(line, plan, outside, decided) {
      hold = :outside_quarter
    }

    items.push(Item { source, hold })
  }

  items
}

fn deal_items(
  deals: [Deal],
  pairs: Pairing,
  rows: [List<Int>],
  chargebacks: [Identity],
  plan: Plan,
  decided: Decisions,
) -> List<Item> {
  claim every item in result { respects_chargebacks(item, plan, chargebacks, decided) }
  claim every item in result {
    any at in 0..deals.size { is_of_deal(item, at, deals, pairs, plan) }
  }

  claim every deal: Deal {
    result.count(item => item.source.deal() == deal)
      == unpaired_count(deal, deals, pairs, deals.size)
  }

  var items = List<Item>()
  for at, deal in deals {
    invariant every item in items {
      any done in 0..at { is_of_deal(item, done, deals, pairs, plan) }
    }

    if pairs.deals[at] is :paired(_) { continue }
    source = Source.deal_only(deal)
    var hold = deal_hold(pairs.deals[at], plan.covers(deal.label.date))
    if hold is none and may_be_charged_back(source, plan, chargebacks, decided) {
      hold = :adjustment
    }

    items.push(Item { source, hold, possible_rows: rows[at] })
  }

  items
}

// Whether the item is one of this group's lines, with all of its deals.
pub spec fn is_of_group(item: Item, group: Group) -> Bool {
  item.source is :grouped(portion)
    and portion.group.value == group
    and group.lines.has(portion.line)
    and item.hold is none | some(:adjustment)
}

// Whether the item's line is due just what it has, if it's in a group that was fully credited.
pub spec fn keeps_full_credit(item: Item, plan: Plan) -> Bool {
  opaque

  if item.source is :grouped(portion) and portions.is_fully_credited(portion.group.value, plan) {
    portion.due == portion.line.credit
  }
}

// What the deal list gives the group's lines, in cents.
pub spec fn due_to(group: Group, items: [Item]) -> Int {
  items.sum(item => {
    if item.source is :grouped(portion) and group.lines.has(portion.line) {
      portion.due.units
    } else {
      0
    }
  })
}

spec fn line_count(line: Line, items: [Item]) -> Int {
  items.count(item => item.source.line() == line)
}

fn group_items(
  group: Group,
  chargebacks: [Identity],
  plan: Plan,
  decided: Decisions,
) -> List<Item> {
  claim every item in result {
    is_of_group(item, group) and respects_chargebacks(item, plan, chargebacks, decided)
  }

  claim every line: Line { line_count(line, result) == group.lines.count_of(line) }
  claim if group.lines.size > 0 { due_to(group, result) == portions.total_credit(group, plan) }

  claim every item in result {
    item.source is :grouped(portion) and portions.divide(group, plan).has(portion)
  }

  // This is the same for each line, and a group may have thousands.
  is_charged_back = is_any_named(identities_of(group), chargebacks, decided)
  portions.divide(group, plan).map(portion => {
    source = Source.grouped(portion)
    is_held = is_charged_back and source.is_reduction(plan)
    Item { source, hold: if is_held { :adjustment } else { none } }
  })
}

// Whether `items` has these groups and nothing else, each with all of its credit.
spec fn are_of_groups(items: [Item], all: [Group], plan: Plan) -> Bool {
  opaque

  (every item in items {
    any group in all { is_of_group(item, group) }
  })
    and every group in all {
      due_to(group, items) == portions.total_credit(group, plan)
        and every line in group.lines { line_count(line, items) == group.lines.count_of(line) }
    }
}

fn grouped_items(
  grouped: Groups,
  chargebacks: [Identity],
  plan: Plan,
  decided: Decisions,
) -> List<Item> {
  claim are_of_groups(result, grouped.all, plan)
  claim every item in result {
    if item.source is :grouped(portion) {
      any group in grouped.all { portions.divide(group, plan).has(portion) }
    }
  }

  claim every item in result { respects_chargebacks(item, plan, chargebacks, decided) }

  var items = List<Item>()
  for at, group in grouped.all {
    // Groups share no rows, so a later one adds nothing to what an earlier one's lines are due.
    invariant are_of_groups(items, grouped.all[..at], plan)

    added = group_items(group, chargebacks, plan, decided)
    proof groups_join(items, added, grouped, at, plan)
    items.append(added)
  }

  items
}

// A statement line comes only after the lines above it.
spec fn may_precede(item: Item, later: Item) -> Bool {
  if later.source.line() is some(second) {
    item.source.line() is some(first) and first.label.row <= second.label.row
  }
}

// Within a day, the statement's lines keep their order, and deals that it lacks come after them.
spec fn keeps_order_within_days(items: [Item]) -> Bool {
  opaque

  every j in 0..items.size {
    every i in 0..j {
      if items[i].source.label().date == items[j].source.label().date {
        may_precede(items[i], items[j])
      }
    }
  }
}

pub spec fn is_by_date(items: [Item]) -> Bool {
  opaque

  every j in 0..items.size {
    every i in 0..j { items[i].source.label().date <= items[j].source.label().date }
  }
}

// Whether each of these rows appears exactly once, where none is in a group.
spec fn has_just(items: [Item], deals: [Deal], lines: [Line]) -> Bool {
  opaque

  (every deal: Deal {
    items.count(item => item.source.deal() == deal) == deals.count_of(deal)
  })
    and every line: Line {
      items.count(item => item.source.line() == line) == lines.count_of(line)
    }
}

// Whether each line appears exactly once, and so does each deal that's not in a group.
pub spec fn has_each_row(items: [Item], deals: [Deal], lines: [Line], grouped: Groups) -> Bool {
  opaque

  (every deal: Deal {
    items.count(item => item.source.deal() == deal)
      == if grouped.have_deal(deal) { 0 } else { deals.count_of(deal) }
  })
    and every line: Line {
      if grouped.are_about(lines) { line_count(line, items) == lines.count_of(line) }
    }
}

// Whether each group's rows are paired with each other and nothing else, and its lines are due
// exactly its deals' total credit.
pub spec fn obeys_groups(items: [Item], grouped: Groups, plan: Plan) -> Bool {
  opaque

  every group in grouped.all {
    due_to(group, items) == portions.total_credit(group, plan)
      and (any item in items { is_of_group(item, group) })
      and every item in items {
        if item.source.has_row_of(group) { is_of_group(item, group) }
      }
  }
}

// Whether none of an apart's deals is paired with any of its lines.
pub spec fn obeys_aparts(items: [Item], decided: Decisions) -> Bool {
  opaque

  every apart in decided.all {
    every item in items {
      if apart.kind is :apart {
        not (item.source.has_line_of(apart) and item.source.has_deal_of(apart))
      }
    }
  }
}

pub spec fn is_grouped(item: Item, grouped: Groups) -> Bool {
  any group in grouped.all { is_of_group(item, group) }
}

// Whether the item has the partner that pairing chose, and is unresolved just if pairing left it
// so.
pub spec fn follows(item: Item, deals: [Deal], lines: [Line], pairs: Pairing, plan: Plan) -> Bool {
  opaque

  (any at in 0..lines.size { is_of_line(item, at, deals, lines, pairs) })
    or any at in 0..deals.size { is_of_deal(item, at, deals, pairs, plan) }
}

fn order_in_day(source: Source) -> (Bool, Int) {
  if source is :deal_only(_) { (true, 0) } else { (false, source.label().row) }
}

fn by_date(take items: List<Item>) -> List<Item> {
  claim is_permutation(result, old items) and is_by_date(result)
  claim keeps_order_within_days(result)

  items.sort_by(item => (item.source.label().date, order_in_day(item.source)))
  items
}

pub fn build(
  deals: [Deal],
  lines: [Line],
  plan: Plan,
  decided: Decisions = Decisions(),
) -> List<Item> {
  spec matched = matching.find(deals, lines, plan, decided)
  spec fixed = matched.grouped
  spec left_deals = matched.deals
  spec left_lines = matched.lines
  spec found = matched.candidates
  spec chosen = matched.pairs
  claim matching.find(deals, lines, plan, decided) returns _
  claim has_each_row(result, deals, lines, fixed)
  claim is_by_date(result) and keeps_order_within_days(result)
  claim obeys_groups(result, fixed, plan) and obeys_aparts(result, decided)
  claim every item in result {
    is_grouped(item, fixed) or follows(item, left_deals, left_lines, chosen, plan)
  }

  claim every item in result {
    respects_chargebacks(
      item,
      plan,
      held_labels(left_deals, left_lines, chosen, fixed, decided),
      decided,
    )
  }

  claim every item in result {
    if item.source.is_unlisted_adjustment() { item.hold is not none }
  }

  claim every item in result {
    respects_quarter(item, plan, outside_sales(left_deals, chosen, plan), decided)
  }

  claim every item in result {
    if item.source is :line_only(line) and item.hold is none {
      plan.first_day <= line.label.date <= plan.last_day
    }
  }

  // Each line of a group is due what dividing that group gave it.
  claim every item in result {
    if item.source is :grouped(portion) {
      any group in fixed.all { portions.divide(group, plan).has(portion) }
    }
  }

  claim every item in result { keeps_full_credit(item, plan) }

  // Both rows of a candidate that's in a tie are held.
  claim every tied in found {
    every item in result {
      if sheets.are_numbered(deals, lines)
          and chosen.is_tied(tied, found)
          and item.source.has_either(left_deals[tied.deal], left_lines[tied.line]) {
        item.hold is some(:unresolved)
      }
    }
  }

  Matching { grouped, deals: free_deals, lines: free_lines, candidates, pairs } =
    matching.find(deals, lines, plan, decided)
  chargebacks = held_labels(free_deals, free_lines, pairs, grouped, decided)
  outside = outside_sales(free_deals, pairs, plan)
  rows = possible_rows(candidates, pairs, free_lines)
  stated = line_items(free_deals, free_lines, pairs, chargebacks, outside, plan, decided)
  unstated = deal_items(free_deals, pairs, rows, chargebacks, plan, decided)
  proof halves_join(stated, unstated, free_deals, free_lines, pairs, plan)
  automatic = stated + unstated
  settled = grouped_items(grouped, chargebacks, plan, decided)
  spec first = automatic
  spec second = settled
  items = by_date(automatic + settled)
  proof rows_join(items, first, second, deals, lines, free_deals, free_lines, grouped, plan)
  proof groups_are_obeyed(items, first, second, free_deals, free_lines, pairs, grouped, plan)
  proof aparts_are_obeyed(items, free_deals, free_lines, candidates, pairs, grouped, decided, plan)
  prove if sheets.are_numbered(deals, lines) { sheets.are_numbered(free_deals, free_lines) }
  proof ties_are_held(items, free_deals, free_lines, candidates, pairs, grouped, plan)
  proof adjustments_are_held(items, free_deals, free_lines, candidates, pairs, grouped, plan)
  items
}
