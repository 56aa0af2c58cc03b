// A group is a pair that may have several rows on one side: a decided pair, or a grown one.
import ./decisions { Decisions }
import ./sheets { Deal, Line }

// These rows are all one sale.
pub data Group { deals: List<Deal>, lines: List<Line> }

// Whether the group has rows on both sides and no bonus, and joins no sale to a refund or a
// chargeback.
pub spec fn Group.is_sound(self) -> Bool {
  @deals.size > 0 and @lines.size > 0 and every line in @lines {
    if line.credit == 0 {
      line.commission == 0
    } else {
      every deal in @deals { (deal.amount < 0) == (line.credit < 0) }
    }
  }
}

pub fn Group.shares_row(self, other: Group) -> Bool {
  @deals.any(deal => other.deals.has(deal)) or @lines.any(line => other.lines.has(line))
}

pub type Groups { pub readonly all: List<Group> }
  claim every group in @all { group.is_sound() }

  // No row is in two groups.
  claim every i, group in @all {
    every j, other in @all {
      if i != j { not group.shares_row(other) }
    }
  }

// Whether one of the groups has just the rows of each decided pair.
pub spec fn Groups.include_pairs(self, decided: Decisions) -> Bool {
  every pair in decided.all {
    if pair.kind is :pair { @all.has(Group { deals: pair.deals, lines: pair.lines }) }
  }
}

// Whether no group has a deal and a line that are apart.
pub spec fn Groups.respect_aparts(self, decided: Decisions) -> Bool {
  every group in @all {
    every deal in group.deals {
      every line in group.lines { not decided.parts(deal, line) }
    }
  }
}

// Whether each group's lines are rows of this statement, and it has none of them twice.
pub spec fn Groups.are_about(self, lines: [Line]) -> Bool {
  every group in @all {
    every line in group.lines { group.lines.count_of(line) == lines.count_of(line) }
  }
}

// The decided pairs.
pub fn Groups.of(decided: Decisions) -> Groups {
  claim result.include_pairs(decided) and result.respect_aparts(decided)
  claim every group in result.all {
    any pair in decided.all {
      pair.kind is :pair and group == Group { deals: pair.deals, lines: pair.lines }
    }
  }

  var all = List<Group>()
  for pair in decided.all {
    if pair.kind is :pair { all.push(Group { deals: pair.deals, lines: pair.lines }) }
  }

  Groups { all }
}

pub fn Groups.add(edit self, take group: Group) {
  proved require group.is_sound()
  require not @all.any(other => group.shares_row(other))
  claim @all == old @all + [old group]

  @all.push(group)
}

pub spec fn Groups.have_deal(self, deal: Deal) -> Bool {
  any group in @all { group.deals.has(deal) }
}

pub spec fn Groups.have_line(self, line: Line) -> Bool {
  any group in @all { group.lines.has(line) }
}

// The deals that are left for automatic pairing.
pub fn Groups.free_deals(self, deals: [Deal]) -> List<Deal> {
  claim every deal: Deal {
    result.count_of(deal) == if @have_deal(deal) { 0 } else { deals.count_of(deal) }
  }

  claim every deal in result { not @have_deal(deal) }
  claim if sheets.rows_rise(deals.map(deal => deal.label)) {
    sheets.rows_rise(result.map(deal => deal.label))
  }

  deals.filter(deal => not @all.any(group => group.deals.has(deal)))
}

// The lines that are left for automatic pairing.
pub fn Groups.free_lines(self, lines: [Line]) -> List<Line> {
  claim every line: Line {
    result.count_of(line) == if @have_line(line) { 0 } else { lines.count_of(line) }
  }

  claim every line in result { not @have_line(line) }
  claim if sheets.rows_rise(lines.map(line => line.label)) {
    sheets.rows_rise(result.map(line => line.label))
  }

  lines.filter(line => not @all.any(group => group.lines.has(line)))
}
