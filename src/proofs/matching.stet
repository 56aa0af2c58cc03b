// Why a grown pair can be treated like a decided one.
part of matching

// Its rows could all have paired, so their signs fit and none are apart.
proof fn grown_are_sound(
  grown: [Group],
  first: Matching,
  deals: [Deal],
  lines: [Line],
  plan: Plan,
  decided: Decisions,
) {
  require first.pairs_the_rest(deals, lines, plan, decided)
  require every group in grown {
    splits.is_grown(group, first.deals, first.lines, first.candidates, first.pairs)
  }

  claim every group in grown { group.is_sound() }
  claim every group in grown {
    every deal in group.deals {
      every line in group.lines { not decided.parts(deal, line) }
    }
  }

  claim every group in grown {
    every line in group.lines { group.lines.count_of(line) == lines.count_of(line) }
  }
}
