// Writes the findings for a person to read.
import printf
import unicode
import ./disputes { Findings }
import ./evidence
import ./ledgers { Effect }
import ./money { Money, show, show_change }
import ./plans { Plan }
import ./rates { Rates }
import ./timeline { Item, Source }

fn indented(text: Str, depth: Size) -> Text {
  text.lines().map(line => "{" ".repeat(depth)}{line}\n").join("")
}

fn summary(findings: Findings, plan: Plan) -> Text {
  rows: List<List<Text>> = [
    ["Direct value of corrections", show(findings.corrections.sum(effect => effect.direct()))],
    ["Effect on later deals", show(findings.corrections.sum(effect => effect.on_later_deals()))],
    ["Unexplained", show(findings.unexplained())],
    ["Disputed amount", show(findings.disputed)],
  ]

  "For {plan.first_day} to {plan.last_day}, the statement paid {show(findings.paid)}.\n\n"
    + indented(unicode.format_table(rows, [:left, :right]), 2)
}

fn location(source: Source) -> Text {
  match source {
    :both(deal, line) => "deal list line {deal.label.row}, statement line {line.label.row}"
    :deal_only(deal) => "deal list line {deal.label.row}"
    :line_only(line) => "statement line {line.label.row}"
  }
}

fn cause(source: Source, plan: Plan) -> Text {
  match source {
    :deal_only(_) => "missing from the statement"
    :line_only(_) => "not on the deal list"
    :both(deal, line) if deal.credit(plan) == line.credit => "not paid at the plan's rates"
    :both(deal, line) => match evidence.explain_credit(deal, line, plan) {
      some(:by_plan) | none => "the amounts differ"
      some(mistake) => mistake.description
    }
  }
}

// Shows how a credit is divided, as in "10,000.00 at 5% + 2,000.00 at 8%".
fn division(rates: Rates, sales: Money, credit: Money) -> Text {
  parts = rates.divide(sales, credit)
    .map(part => "{show(part.size())} at {money.show_percent(part.rate)}")
  if credit < 0 { "-({parts.join(" + ")})" } else { parts.join(" + ") }
}

fn heading(source: Source) -> Text {
  "{source.label().date} {printf.replace_control_chars(source.label().customer)}"
}

fn correction(effect: Effect, items: [Item], plan: Plan) -> Text {
  source = items[effect.at].source
  var rows: List<List<Text>> = [
    ["See", location(source)],
    ["Credit", "{show(effect.was.credit)} -> {show(effect.now.credit)}"],
    ["Commission", "{show(effect.was.commission)} -> {show(effect.now.commission)}"],
  ]
  if effect.now.credit != 0 {
    rows.push(["Earned as", division(plan.rates, effect.sales, effect.now.credit)])
  }

  rows.push(["Direct value", show_change(effect.direct())])
  rows.push(["Later deals", show_change(effect.on_later_deals())])

  var text =
    "{heading(source)}: {cause(source, plan)}\n" + indented(unicode.format_table(rows, []), 3)
  for shift in effect.shifts {
    text += "     {heading(items[shift.at].source)}: {show_change(shift.change)}\n"
    text += "       was {division(plan.rates, shift.sales, shift.credit)}\n"
    text += "       now {division(plan.rates, shift.sales + effect.added_sales(), shift.credit)}\n"
  }

  text
}

fn corrections(findings: Findings, plan: Plan) -> Text {
  if findings.corrections.is_empty() { return "\nThere are no corrections.\n" }
  var text = "\nCORRECTIONS, each starting from the ones before it\n"
  for at, effect in findings.corrections {
    text += "\n{at + 1}. {correction(effect, findings.items, plan)}"
  }

  text
}

pub fn write(findings: Findings, plan: Plan) -> Text {
  summary(findings, plan) + corrections(findings, plan)
}
