// Finds the items that the reviewer upheld as the statement has them.
import ./decisions { Decision, Decisions, Refusal }
import ./sheets { Deal }
import ./timeline { Item }

fn names_line(uphold: Decision, item: Item) -> Bool {
  item.source.line() is some(line) and uphold.lines.has(line)
}

// The deals that the uphold names, and those that are paired with the lines that it names.
fn reached_deals(uphold: Decision, items: [Item]) -> List<Deal> {
  uphold.deals
    + items.filter(item => names_line(uphold, item)).flat_map(item => item.source.deals())
}

// Returns, for each item, the line number of the uphold that reaches it.
pub fn find(items: [Item], decided: Decisions) -> List<Int?> {
  var upheld_by = List<Int?>.filled(items.size, none)
  for uphold in decided.all {
    if uphold.kind is not :uphold { continue }
    deals = reached_deals(uphold, items)
    for at, item in items {
      if not names_line(uphold, item) and not deals.any(deal => item.source.has_deal(deal)) {
        continue
      }

      if upheld_by[at] is some(earlier) {
        fail Refusal { row: uphold.row, fault: :upheld_twice(earlier) }
      }

      upheld_by[at] = uphold.row
    }
  }

  upheld_by
}
