// Decides which items are held, and why. A held item gets no correction, and its value stays
// unexplained.
import ./customers { Links, is_any_named, is_named }
import ./decisions { Decisions }
import ./evidence { Identity }
import ./items { Hold, Item, Source, has_whole_groups }
import ./plans { Plan }
import ./sheets { Line }

// Every reason for a hold is here, and the first that fits wins.
fn find_hold(item: Item, holders: Holders, plan: Plan, decided: Decisions) -> Hold? {
  spec held = Item { ..item, hold: result }
  claim (result is some(:unresolved)) == (item.hold is some(:unresolved))
  claim if item.hold is not some(:unresolved) { has_fitting_hold(held, plan) }
  claim respects_quarter(held, plan, holders.outside_sales, decided)
  claim if holders.know_group_of(item.source, decided) {
    respects_chargebacks(held, plan, holders.charged_back, decided)
  }

  match item.source {
    // Pairing found it in a tie.
    _ if item.hold is some(:unresolved) => :unresolved

    // It was probably paid in its own quarter.
    :deal_only(deal) if not plan.covers(deal.label.date) => :outside_quarter

    // A deal list isn't expected to have chargebacks or bonuses, so leaving one out doesn't undo
    // it.
    :line_only(line) if line.credit <= 0 => :adjustment

    // The bonus may be this deal's commission, or may not.
    :both(_, line) if line.is_bonus() => :adjustment

    // A chargeback may already have taken back the credit that a correction would take.
    _ if item.source.is_reduction(plan) and holders.have_chargeback_for(item.source, decided) =>
      :adjustment

    // The line may be for another quarter's sale, which the deal list can't rule out.
    :line_only(line) if not plan.covers(line.label.date) => :outside_quarter
    :line_only(line) if holders.have_sale_for(line, decided) => :outside_quarter
    else => none
  }
}

// The unpaired rows that can hold others. A group may have thousands of lines, so it's compared
// with `charged_back` just once, and `charged_groups` has the first line of each that matched.
type Holders {
  charged_back: List<Identity>,
  charged_groups: Set<Line>,
  outside_sales: List<Identity>,
}

// Whether `charged_groups` has the right answer for this item's group, if it has one.
spec fn Holders.know_group_of(self, source: Source, decided: Decisions) -> Bool {
  :grouped(portion) = source else return true
  portion.group.lines.first() is some(first)
    and @charged_groups.has(first) == has_named_row(source, @charged_back, decided)
}

fn Holders.new(items: [Item], plan: Plan, decided: Decisions) -> Holders {
  claim result.charged_back == charged_back_rows(items, decided)
  claim result.outside_sales == outside_sales(items, plan)
  claim every item in items {
    if has_whole_groups(items) { result.know_group_of(item.source, decided) }
  }

  charged_back = charged_back_rows(items, decided)
  charged_groups = named_groups(items, charged_back, decided)
  Holders { charged_back, charged_groups, outside_sales: outside_sales(items, plan) }
}

fn Holders.have_chargeback_for(self, source: Source, decided: Decisions) -> Bool {
  if source is :grouped(portion) { return @charged_groups.has(portion.group.lines[0]) }
  is_any_named(source.identities(), @charged_back, decided)
}

fn Holders.have_sale_for(self, line: Line, decided: Decisions) -> Bool {
  identity = Identity.of_line(line)
  @outside_sales.any(sale => sale.may_explain(identity, decided))
}

// The chargebacks that the deal list isn't known to have. One that's in a tie may be an extra.
fn unpaired_chargebacks(items: [Item]) -> List<Identity> {
  claim every chargeback: Identity {
    result.has(chargeback) == any item in items {
      item.source is :line_only(line) and line.credit < 0 and chargeback == Identity.of_line(line)
    }
  }

  var chargebacks = List<Identity>()
  for item in items {
    if item.source is :line_only(line) and line.credit < 0 {
      chargebacks.push(Identity.of_line(line))
    }
  }

  chargebacks
}

// The rows under whose names and refs a chargeback holds reductions.
pub fn charged_back_rows(items: [Item], decided: Decisions) -> List<Identity> {
  chargebacks = unpaired_chargebacks(items)
  if chargebacks.is_empty() { [] } else { Links(items).aliases(chargebacks, decided) }
}

// The first line of each group that has a row under one of these names or refs.
fn named_groups(items: [Item], rows: [Identity], decided: Decisions) -> Set<Line> {
  claim every first: Line {
    result.has(first) == any item in items {
      item.source is :grouped(portion)
        and portion.line == first
        and portion.group.lines.first() == first
        and has_named_row(item.source, rows, decided)
    }
  }

  var named = Set<Line>()
  for item in items {
    if item.source is :grouped(portion)
        and item.source.leads_pair()
        and is_any_named(item.source.identities(), rows, decided) {
      named.add(portion.line)
    }
  }

  named
}

// The deals that are held as outside the quarter, apart from refunds.
pub fn outside_sales(items: [Item], plan: Plan) -> List<Identity> {
  claim every sale: Identity {
    result.has(sale) == any item in items {
      item.source is :deal_only(deal)
        and item.hold is not some(:unresolved)
        and not (plan.first_day <= deal.label.date <= plan.last_day)
        and deal.amount >= 0
        and sale == Identity.of_deal(deal)
    }
  }

  var sales = List<Identity>()
  for item in items {
    :deal_only(deal) = item.source else continue
    if item.hold is not some(:unresolved)
        and not plan.covers(deal.label.date)
        and deal.amount >= 0 {
      sales.push(Identity.of_deal(deal))
    }
  }

  sales
}

// Whether one of the chargebacks may be for any row of the item's pair, in either file.
spec fn has_named_row(source: Source, chargebacks: [Identity], decided: Decisions) -> Bool {
  if source is :grouped(portion) {
    return (any deal in portion.group.deals {
      is_named(Identity.of_deal(deal), chargebacks, decided)
    }) or any line in portion.group.lines { is_named(Identity.of_line(line), chargebacks, decided) }
  }

  (source.deal() is some(deal) and is_named(Identity.of_deal(deal), chargebacks, decided))
    or (source.line() is some(line) and is_named(Identity.of_line(line), chargebacks, decided))
}

// Whether the item is held if a correction could repeat a chargeback, and isn't held as an
// adjustment otherwise, unless it's a chargeback or a bonus itself.
pub spec fn respects_chargebacks(
  item: Item,
  plan: Plan,
  chargebacks: [Identity],
  decided: Decisions,
) -> Bool {
  opaque

  listed = if item.source is :grouped(portion) {
    portion.due.units
  } else {
    item.source.deal()?.credit(plan).units else 0
  }

  stated = item.source.line()?.credit.units else 0
  could_repeat = listed < stated and has_named_row(item.source, chargebacks, decided)
  match item.hold {
    none => not could_repeat
    some(:adjustment) => could_repeat
      or item.source.is_unlisted_adjustment()
      or (item.source is :line_only(_) and stated == 0)
    some(:outside_quarter) => item.source is :deal_only(_) or not could_repeat
    some(:unresolved) => true
  }
}

// Whether an unpaired line is held if another quarter may account for it, and isn't held as outside
// the quarter otherwise.
pub spec fn respects_quarter(
  item: Item,
  plan: Plan,
  outside: [Identity],
  decided: Decisions,
) -> Bool {
  opaque

  :line_only(line) = item.source else return true
  is_accounted_for = not (plan.first_day <= line.label.date <= plan.last_day)
    or any sale in outside { sale.may_explain(Identity.of_line(line), decided) }
  match item.hold {
    none => not is_accounted_for
    some(:outside_quarter) => is_accounted_for
    some(:unresolved | :adjustment) => true
  }
}

// Whether the item has a hold that its own rows allow, and is held if they call for it.
pub spec fn has_fitting_hold(item: Item, plan: Plan) -> Bool {
  match item.source {
    :both(_, line) => item.hold is some(:adjustment) or (item.hold is none and not line.is_bonus())
    :grouped(_) => item.hold is none | some(:adjustment)
    :line_only(line) => item.hold is some(:unresolved | :adjustment) or line.credit > 0
    :deal_only(deal) => if plan.first_day <= deal.label.date <= plan.last_day {
      item.hold is not some(:outside_quarter)
    } else {
      item.hold is some(:unresolved | :outside_quarter)
    }
  }
}

// Whether only the holds have changed, and the same items are unresolved.
pub spec fn keep_pairing(before: [Item], after: [Item]) -> Bool {
  after.size == before.size and every at, item in before {
    after[at] == Item { ..item, hold: after[at].hold }
      and (after[at].hold is some(:unresolved)) == (item.hold is some(:unresolved))
  }
}

// Gives each item its hold. Those in a tie have to be marked as unresolved already.
pub fn apply(take items: List<Item>, plan: Plan, decided: Decisions) -> List<Item> {
  proved require has_whole_groups(items)
  proved require every item in items {
    if item.hold is some(:unresolved) { item.source is :deal_only(_) | :line_only(_) }
  }

  claim keep_pairing(old items, result)
  claim every item in result { has_fitting_hold(item, plan) }
  claim every item in result {
    respects_chargebacks(item, plan, charged_back_rows(old items, decided), decided)
  }

  claim every item in result {
    respects_quarter(item, plan, outside_sales(old items, plan), decided)
  }

  holders = Holders(items, plan, decided)
  for edit item in items { item.hold = find_hold(item, holders, plan, decided) }
  items
}
