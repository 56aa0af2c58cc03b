// Writes the findings for a person to read.
import printf
import unicode
import ./decisions { Decision, Decisions }
import ./disputes { Findings }
import ./evidence
import ./items { Hold, Item, Source }
import ./ledgers { Effect }
import ./money { Money, show, show_change }
import ./plans { Plan }
import ./rates { Rates }
import ./sheets { Deal, Label, Line }

fn indented(text: Str, depth: Size) -> Text {
  text.lines().map(line => "{" ".repeat(depth)}{line}\n").join("")
}

fn summary(findings: Findings, plan: Plan) -> Text {
  var rows: List<List<Text>> = [
    ["Direct value of corrections", show(findings.corrections.sum(effect => effect.direct()))],
    ["Effect on later deals", show(findings.corrections.sum(effect => effect.on_later_deals()))],
  ]
  if findings.upheld_by.any(uphold => uphold is not none) {
    rows.push(["Upheld as stated", show(disputes.total(findings.upheld))])
  }

  rows.push(["Unexplained", show(findings.unexplained())])
  rows.push(["Disputed amount", show(findings.disputed)])

  "For {plan.first_day} to {plan.last_day}, the statement paid {show(findings.paid)}.\n\n"
    + indented(unicode.format_table(rows, [:left, :right]), 2)
}

fn location(source: Source) -> Text {
  var places = source.deals().map(deal => "deal list line {deal.label.row}")
  if source.stated_line() is some(line) { places.push("statement line {line.label.row}") }
  places.join(", ")
}

fn credit_cause(deal: Deal, line: Line, plan: Plan) -> Text {
  match evidence.explain_credit(deal, line, plan) {
    some(:by_plan) | none => "the amounts differ"
    some(mistake) => mistake.description
  }
}

fn cause(source: Source, plan: Plan) -> Text {
  match source {
    :deal_only(_) => "missing from the statement"
    :line_only(_) => "not on the deal list"
    _ if source.listed_credit(plan) == source.stated_credit() => "not paid at the plan's rates"
    :both(deal, line) => credit_cause(deal, line, plan)
    :grouped(portion) if portion.group.deals.size + portion.group.lines.size > 2 =>
      "the amounts differ"
    :grouped(portion) => credit_cause(portion.group.deals[0], portion.line, plan)
  }
}

// Shows how a credit is divided, as in "10,000.00 at 5% + 2,000.00 at 8%".
fn division(rates: Rates, sales: Money, credit: Money) -> Text {
  parts = rates.divide(sales, credit)
    .map(part => "{show(part.size())} at {money.show_percent(part.rate)}")
  if credit < 0 { "-({parts.join(" + ")})" } else { parts.join(" + ") }
}

fn heading(source: Source) -> Text {
  "{source.label().date} {printf.replace_control_chars(source.label().customer)}"
}

fn correction(effect: Effect, items: [Item], plan: Plan) -> Text {
  source = items[effect.at].source
  var rows: List<List<Text>> = [
    ["See", location(source)],
    ["Credit", "{show(effect.was.credit)} -> {show(effect.now.credit)}"],
    ["Commission", "{show(effect.was.commission)} -> {show(effect.now.commission)}"],
  ]
  if effect.now.credit != 0 {
    rows.push(["Earned as", division(plan.rates, effect.sales, effect.now.credit)])
  }

  rows.push(["Direct value", show_change(effect.direct())])
  rows.push(["Later deals", show_change(effect.on_later_deals())])

  var text =
    "{heading(source)}: {cause(source, plan)}\n" + indented(unicode.format_table(rows, []), 3)
  for shift in effect.shifts {
    text += "     {heading(items[shift.at].source)}: {show_change(shift.change)}\n"
    text += "       was {division(plan.rates, shift.sales, shift.credit)}\n"
    text += "       now {division(plan.rates, shift.sales + effect.added_sales(), shift.credit)}\n"
  }

  text
}

fn corrections(findings: Findings, plan: Plan) -> Text {
  if findings.corrections.is_empty() { return "\nThere are no corrections.\n" }
  var text = "\nCORRECTIONS, each starting from the ones before it\n"
  for at, effect in findings.corrections {
    text += "\n{at + 1}. {correction(effect, findings.items, plan)}"
  }

  text
}

table hold_title(hold: Hold) -> Str {
  :unresolved      => "Unresolved between equally plausible partners (a shared ref settles a pair)"
  :outside_quarter => "Rows dated outside the quarter, and lines they may explain"
  :adjustment      => "Chargebacks and bonuses that only the statement has, and lines they may offset"
}

fn credits(source: Source, plan: Plan) -> Text {
  match source {
    :both(_, _) | :grouped(_) =>
      "listed {show(source.listed_credit(plan))}, credited {show(source.stated_credit())}"
    :deal_only(deal) => "listed {show(deal.credit(plan))}"
    :line_only(line) => "credited {show(line.credit)}, paid {show(line.commission)}"
  }
}

const max_partners_shown = 5

fn possible_partners(rows: [Int]) -> Text {
  shown = rows.first_items(max_partners_shown).map(row => "{row}")
  more = if rows.size > shown.size { " or {rows.size - shown.size} more" } else { "" }
  "could be statement line {shown.join(" or ")}{more}"
}

fn describe(source: Source, plan: Plan) -> Text {
  "  {heading(source)} ({location(source)}): {credits(source, plan)}\n"
}

fn held_section(hold: Hold, findings: Findings, plan: Plan) -> Text {
  var items = List<Item>()
  for at, item in findings.items {
    if findings.hold_at(at) == hold { items.push(item) }
  }

  if items.is_empty() { return "" }

  effects = findings.withheld.filter(effect => findings.hold_at(effect.at) == hold)
  var text = "\n{hold_title(hold)}: {show_change(disputes.total(effects))}\n"
  for item in items {
    text += describe(item.source, plan)
    if item.source is :both(_, line) and line.is_bonus() {
      text += "    paid {show(line.commission)}, which could be a bonus or this deal's commission\n"
    }

    if not item.possible_rows.is_empty() { text += "    {possible_partners(item.possible_rows)}\n" }
  }

  text
}

fn unexplained(findings: Findings, plan: Plan) -> Text {
  var text = Hold.all.map(hold => held_section(hold, findings, plan)).join("")
  if findings.unsupported != 0 {
    direction = if findings.unsupported > 0 { "more" } else { "less" }
    text += "\nThe complaint asks for {direction} than the deal list implies: "
    text += "{show_change(findings.unsupported)}\n"
  }

  if text.is_empty() { "" } else { "\nUNEXPLAINED, with no correction made\n{text}" }
}

// The uphold, with the rows that it reaches in place of those that it names.
fn widened(uphold: Decision, findings: Findings) -> Decision {
  var deals = List<Deal>(), lines = List<Line>()
  for at, item in findings.items {
    if findings.upheld_by[at] != uphold.row { continue }
    deals.append(item.source.deals())
    if item.source.stated_line() is some(line) { lines.push(line) }
  }

  deals.sort_by(deal => deal.label.row)
  deals.dedup()
  lines.sort_by(line => line.label.row)
  Decision { ..uphold, deals, lines }
}

fn decision_rows(decision: Decision, plan: Plan) -> Text {
  decision.deals.map(deal => describe(:deal_only(deal), plan)).join("")
    + decision.lines.map(line => describe(:line_only(line), plan)).join("")
}

fn on_one_line(text: Str) -> Text {
  lines = text.lines().map(line => line.trim()).filter(line => not line.is_empty())
  printf.replace_control_chars(lines.join(" "))
}

fn decision_entry(decision: Decision, findings: Findings, plan: Plan) -> Text {
  title = "\nLine {decision.row}, {decision.kind.name}"
  reason = on_one_line(decision.reason)
  if decision.kind is not :uphold { return "{title}: {reason}\n{decision_rows(decision, plan)}" }

  effects = findings.upheld.filter(effect => findings.upheld_by[effect.at] == decision.row)
  "{title}, {show_change(disputes.total(effects))}: {reason}\n"
    + decision_rows(widened(decision, findings), plan)
}

// Each decision's rows are spelled out, so that a reader can catch a stale line number.
fn decision_list(decided: Decisions, findings: Findings, plan: Plan) -> Text {
  if decided.all.is_empty() { return "" }
  "\nDECISIONS\n" + decided.all.map(decision => decision_entry(decision, findings, plan)).join("")
}

// Every pair is listed, so that a reader can catch one that's wrong.
fn pairs(items: [Item]) -> Text {
  var rows: List<List<Text>> = [["Line", "Deal list", "Date", "Line", "Statement", "Date"]]
  for item in items {
    line = item.source.stated_line() else continue
    for deal in item.source.deals() { rows.push(label_cells(deal.label) + label_cells(line.label)) }
  }

  if rows.size == 1 { return "" }
  "\nPAIRS\n\n{indented(unicode.format_table(rows, [:right, :left, :left, :right]), 2)}"
}

fn label_cells(label: Label) -> List<Text> { ["{label.row}", label.customer, "{label.date}"] }

pub fn write(findings: Findings, decided: Decisions, plan: Plan) -> Text {
  summary(findings, plan)
    + corrections(findings, plan)
    + unexplained(findings, plan)
    + decision_list(decided, findings, plan)
    + pairs(findings.items)
}
