// Divides a group's credit among its lines.
part proofs/portions

import ./groups { Group }
import ./money { Money }
import ./plans { Plan }
import ./sheets { Line }

// One of a group's lines, and what it's due of the credit for all of the group's deals.
pub data Portion { group: Frozen<Group>, line: Line, due: Money }

spec fn is_nearer_zero(chosen: Int, a: Int, b: Int) -> Bool {
  (chosen == a or chosen == b) and max(chosen, -chosen) == min(max(a, -a), max(b, -b))
}

// Whether each line but the last is due its credit or what's left, whichever is nearer zero.
spec fn is_filled(total: Int, lines: [Line], dues: [Money]) -> Bool {
  dues.size == lines.size and every at in 0..lines.size - 1 {
    is_nearer_zero(dues[at].units, lines[at].credit.units, total - dues[..at].sum(due => due.units))
  }
}

// Returns what each line is due of `total`.
fn fill(total: Money, lines: [Line]) -> List<Money> {
  claim result.size == lines.size
  claim if not lines.is_empty() { result.sum(due => due.units) == total.units }
  claim is_filled(total.units, lines, result)

  // No line of a sale becomes a chargeback, nor the reverse.
  claim if total >= 0 and every line in lines { line.credit >= 0 } {
    every due in result { 0 <= due <= total }
  }

  claim if total <= 0 and every line in lines { line.credit <= 0 } {
    every due in result { total <= due <= 0 }
  }

  // If the lines have just the right total, each keeps its credit.
  spec is_exact = total.units == lines.sum(line => line.credit.units)
    and ((every line in lines { line.credit >= 0 }) or every line in lines { line.credit <= 0 })
  claim if is_exact {
    every at, line in lines { result[at] == line.credit }
  }

  var dues = List<Money>(), left = total
  for at, line in lines {
    invariant dues.size == at and left.units == total.units - dues.sum(due => due.units)
    invariant if total >= 0 and every own in lines { own.credit >= 0 } {
      0 <= left <= total and every given in dues { 0 <= given <= total }
    }

    invariant if total <= 0 and every own in lines { own.credit <= 0 } {
      total <= left <= 0 and every given in dues { total <= given <= 0 }
    }

    invariant if is_exact {
      left.units == lines[at..].sum(later => later.credit.units)
        and every done in 0..at { dues[done] == lines[done].credit }
    }

    invariant every done in 0..min(at, lines.size - 1) {
      is_nearer_zero(
        dues[done].units,
        lines[done].credit.units,
        total.units - dues[..done].sum(due => due.units),
      )
    }

    takes_the_rest = at == lines.size - 1 or left.abs() < line.credit.abs()
    due: Money = if takes_the_rest { left } else { line.credit }
    dues.push(due)
    left -= due
  }

  dues
}

// The credit that the deal list gives a group's deals, in cents.
pub spec fn total_credit(group: Group, plan: Plan) -> Int {
  group.deals.sum(deal => deal.credit(plan).units)
}

// Whether the statement gave the group's lines just its deals' total credit.
pub spec fn is_fully_credited(group: Group, plan: Plan) -> Bool {
  total_credit(group, plan) == group.lines.sum(line => line.credit.units)
}

// The lines are filled in the order that they're corrected.
pub fn divide(group: Group, plan: Plan) -> List<Portion> {
  claim every line: Line {
    result.count(portion => portion.line == line) == group.lines.count_of(line)
  }

  claim every portion in result {
    portion.group.value == group and group.lines.has(portion.line)
  }

  claim if group.lines.size > 0 {
    result.sum(portion => portion.due.units) == total_credit(group, plan)
  }

  claim if group.is_sound() and is_fully_credited(group, plan) {
    every portion in result { portion.due == portion.line.credit }
  }

  claim every at in 1..result.size {
    (result[at - 1].line.label.date, result[at - 1].line.label.row)
      <= (result[at].line.label.date, result[at].line.label.row)
  }

  claim is_filled(
    total_credit(group, plan),
    result.map(portion => portion.line),
    result.map(portion => portion.due),
  )

  lines = group.lines.sorted_by(line => (line.label.date, line.label.row))
  total = group.deals.sum(deal => deal.credit(plan))
  prove total.units == total_credit(group, plan)
  dues = fill(total, lines)
  shared = Frozen.of(group)
  divided =
    List.filled_by(lines.size, at => Portion { group: shared, line: lines[at], due: dues[at] })

  prove divided.map(portion => portion.line) == lines
  prove divided.map(portion => portion.due) == dues
  proof same_totals(divided, lines, dues)
  prove every line: Line { lines.count_of(line) == group.lines.count_of(line) }
  divided
}
