// Divides a decided pair's credit among its lines.
import ./decisions { Decision }
import ./money { Money }
import ./plans { Plan }
import ./sheets { Deal, Line }

// One of a decided pair's `line_count` lines, and what it's due of the credit for all of `deals`.
pub data Portion { deals: List<Deal>, line: Line, due: Money, line_count: Size }

// Returns what each line is due of `total`.
fn fill(total: Money, lines: [Line]) -> List<Money> {
  claim result.size == lines.size
  claim if not lines.is_empty() { result.sum(due => due.units) == total.units }

  var dues = List<Money>(), left = total
  for at, line in lines {
    takes_the_rest = at == lines.size - 1 or left.abs() < line.credit.abs()
    due: Money = if takes_the_rest { left } else { line.credit }
    dues.push(due)
    left -= due
  }

  dues
}

// The lines are filled in the order that they're corrected.
pub fn divide(pair: Decision, plan: Plan) -> List<Portion> {
  lines = pair.lines.sorted_by(line => (line.label.date, line.label.row))
  dues = fill(pair.deals.sum(deal => deal.credit(plan)), lines)
  List.filled_by(lines.size, at => Portion {
    deals: pair.deals,
    line: lines[at],
    due: dues[at],
    line_count: lines.size,
  })
}
