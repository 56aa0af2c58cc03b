// Finds the items that the reviewer upheld as the statement has them.
import ./decisions { Decision, Decisions, Refusal }
import ./items { Item }
import ./sheets { Deal }

fn names_line(uphold: Decision, item: Item) -> Bool {
  item.source.stated_line() is some(line) and uphold.lines.has(line)
}

// Whether the uphold names one of the item's rows, or another line that's paired with its deal.
pub spec fn reaches(uphold: Decision, item: Item, items: [Item]) -> Bool {
  opaque

  uphold.kind is :uphold
    and (item.source.has_line_of(uphold) or any deal: Deal {
      item.source.has_deal(deal) and is_reached(deal, uphold, items)
    })
}

spec fn is_reached(deal: Deal, uphold: Decision, items: [Item]) -> Bool {
  uphold.deals.has(deal) or any other in items {
    other.source.has_line_of(uphold) and other.source.has_deal(deal)
  }
}

// Whether each item is upheld by every uphold that reaches it, and by nothing else.
pub spec fn are_obeyed(decisions: [Decision], items: [Item], upheld_by: [Int?]) -> Bool {
  upheld_by.size == items.size and every at, item in items {
    (every uphold in decisions {
      if reaches(uphold, item, items) { upheld_by[at] == uphold.row }
    })
      and if upheld_by[at] is some(row) {
        any uphold in decisions { uphold.row == row and reaches(uphold, item, items) }
      }
  }
}

// Whether two upholds reach one item.
pub spec fn overlap(decisions: [Decision], items: [Item]) -> Bool {
  any j in 0..decisions.size {
    any i in 0..j {
      any item in items {
        reaches(decisions[i], item, items) and reaches(decisions[j], item, items)
      }
    }
  }
}

// The deals that the uphold names, and those that are paired with the lines that it names.
fn reached_deals(uphold: Decision, items: [Item]) -> List<Deal> {
  claim every deal: Deal { result.has(deal) == is_reached(deal, uphold, items) }

  uphold.deals
    + items.filter(item => names_line(uphold, item)).flat_map(item => item.source.deals())
}

fn mark(edit upheld_by: List<Int?>, uphold: Decision, items: [Item]) {
  require uphold.kind is :uphold, upheld_by.size == items.size
  claim fails == any at, item in items {
    reaches(uphold, item, items) and (old upheld_by)[at] is not none
  }

  claim upheld_by.size == items.size
  claim if succeeds {
    every at, item in items {
      upheld_by[at]
        == if reaches(uphold, item, items) { some(uphold.row) } else { (old upheld_by)[at] }
    }
  }

  deals = reached_deals(uphold, items)
  for at, item in items {
    is_upheld = names_line(uphold, item) or deals.any(deal => item.source.is_for(deal))
    prove is_upheld == reaches(uphold, item, items)
    if not is_upheld { continue }
    if upheld_by[at] is some(earlier) {
      fail Refusal { row: uphold.row, fault: :upheld_twice(earlier) }
    }

    upheld_by[at] = uphold.row
  }
}

// Returns, for each item, the line number of the uphold that reaches it.
pub fn find(items: [Item], decided: Decisions) -> List<Int?> {
  claim fails == overlap(decided.all, items)
  claim if succeeds { are_obeyed(decided.all, items, result) }

  var upheld_by = List<Int?>.filled(items.size, none)
  for done, uphold in decided.all {
    invariant are_obeyed(decided.all[..done], items, upheld_by)

    if uphold.kind is not :uphold { continue }
    mark(edit upheld_by, uphold, items)
  }

  upheld_by
}
