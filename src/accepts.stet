// Has the deals that the reviewer accepted corrected as missing, unless that could count one twice.
import ./decisions { Decisions, Fault, Refusal }
import ./items { Item, Source }
import ./rivals { Rivals, may_be_paid, may_be_taken }
import ./sheets { Deal, Line }

// Whether the item's deal is in a pair or a tie, is a sale from outside the quarter that an
// unpaired line may have paid, or is a held refund that an unpaired line may have taken back.
pub spec fn may_be_counted(item: Item, items: [Item], decided: Decisions) -> Bool {
  require items.size <= 1 << 48

  :deal_only(deal) = item.source else return item.source is :both(_, _) | :grouped(_)
  item.hold is some(:unresolved)
    or (item.hold is some(:outside_quarter)
      and deal.amount >= 0
      and may_be_paid(deal, items, decided))
    or (item.hold is not none and deal.amount < 0 and may_be_taken(deal, items, decided))
}

// Whether an accept names such a deal.
pub spec fn could_count_twice(items: [Item], decided: Decisions) -> Bool {
  require items.size <= 1 << 48

  any accept in decided.all {
    accept.kind is :accept and any item in items {
      item.source.has_deal_of(accept) and may_be_counted(item, items, decided)
    }
  }
}

spec fn is_accepted(item: Item, decided: Decisions) -> Bool {
  item.source is :deal_only(deal) and decided.accepts_deal(deal)
}

// Whether the only change is that the accepted deals have no hold.
pub spec fn are_released(before: [Item], after: [Item], decided: Decisions) -> Bool {
  after.size == before.size and every at, item in before {
    after[at] == if is_accepted(item, decided) { Item { ..item, hold: none } } else { item }
  }
}

// The most plausible line for an unresolved deal.
fn best_tied_line(tied: Item, items: [Item]) -> Line {
  for item in items {
    if item.source is :line_only(line) and line.label.row == tied.possible_rows[0] { return line }
  }

  panic("each line in a tie has an item")
}

// The reviewer is told to pair the two only if the line has a credit.
fn rival_fault(deal: Deal, rival: Line) -> Fault {
  if rival.credit == 0 {
    :may_be_uncredited(deal.label.row, rival.label.row)
  } else {
    :may_be_credited(deal.label.row, rival.label.row)
  }
}

fn accepted_deals(decided: Decisions) -> List<Deal> {
  claim every deal: Deal { result.has(deal) == decided.accepts_deal(deal) }

  decided.all.filter(accept => accept.kind is :accept).flat_map(accept => accept.deals)
}

// Refuses the first accept that the pairing rules out.
pub fn check(items: [Item], decided: Decisions) {
  claim fails == could_count_twice(items, decided)

  accepted = accepted_deals(decided)
  if accepted.is_empty() { return }
  rivals = Rivals(accepted, items, decided)
  for accept in decided.all {
    if accept.kind is not :accept { continue }
    for item in items {
      deal = accept.deals.first_where(named => item.source.is_for(named)) else continue
      if item.source.stated_line() is some(line) {
        fail Refusal { row: accept.row, fault: :already_paired(deal.label.row, line.label.row) }
      }

      prove item.source == Source.deal_only(deal)
      rival = match item.hold {
        some(:unresolved) => some(best_tied_line(item, items))

        // A held deal doesn't always pair by its name alone, so its line may still be free.
        some(:outside_quarter) => rivals.find(deal, decided)
        some(:adjustment) if deal.amount < 0 => rivals.find(deal, decided)
        some(:adjustment) | none => none
      }

      prove (rival is not none) == may_be_counted(item, items, decided)
      if rival is some(line) {
        fail Refusal { row: accept.row, fault: rival_fault(deal, line) }
      }
    }
  }
}

// Lifts each accepted deal's own hold.
pub fn release(items: [Item], decided: Decisions) -> List<Item> {
  claim are_released(items, result, decided)

  accepted = accepted_deals(decided)
  items.map(item => {
    is_named = item.source is :deal_only(deal) and accepted.has(deal)
    Item { ..item, hold: if is_named { none } else { item.hold } }
  })
}
