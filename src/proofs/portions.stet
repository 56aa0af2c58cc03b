// Why a group's portions have its lines and its credit.
part of portions

proof fn same_totals(divided: [Portion], lines: [Line], dues: [Money]) {
  require divided.size == lines.size == dues.size
  require every at, portion in divided { portion.line == lines[at] and portion.due == dues[at] }
  claim every line: Line {
    divided.count(portion => portion.line == line) == lines.count_of(line)
  }

  claim divided.sum(portion => portion.due.units) == dues.sum(due => due.units)
}
