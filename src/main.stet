// The command: reads the files, and prints the report.
import cli
import csv
import io
import json
import system
import ./decisions { Decisions, Refusal }
import ./disputes
import ./money
import ./plans { Plan }
import ./report
import ./sheets

// Matches a salesperson's deal list to a commission statement, and explains the difference.
data Options {
  deals: cli.File,       // the deal list, as CSV with date, customer, amount, months and share
  statement: cli.File,   // the statement, as CSV with date, customer, credit and commission
  plan: cli.File,        // the commission plan, as JSON
  disputed: Text?,       // the shortfall in the complaint (default: what the deal list implies)
  decisions: cli.File?,  // the reviewer's decisions, as CSV with decision, deals, lines and reason
}

Options is cli.Cli { disputed as "--disputed AMOUNT" }

const exit_bad_input: u8 = 1
const exit_output_lost: u8 = 3

data BadInput { message: Text }

fn bad_input(file: cli.File, reason: Str) -> BadInput {
  BadInput { message: "{file.text()}: {reason}" }
}

fn read_text(file: cli.File) -> Text {
  io.read_text(file.path()) catch e { fail BadInput { message: "{e.unquoted()}" } }
}

fn read_plan(file: cli.File) -> Plan {
  text = read_text(file)
  plans.parse(text) catch e {
    match e {
      plans.Problem(problem) => fail bad_input(file, problem.message)
      json.Error(error) => fail bad_input(file, "{error}")
    }
  }
}

fn read_sheet<T: Owned>(
  file: cli.File,
  parse: fn(Str) -> T fails sheets.Problem | csv.ParseError | Refusal,
) -> T {
  text = read_text(file)
  parse(text) catch e {
    match e {
      sheets.Problem(problem) => fail bad_input(file, problem.message())
      csv.ParseError(error) => fail bad_input(file, "{error}")
      Refusal(refusal) => fail bad_input(file, refusal.message())
    }
  }
}

fn investigate(options: Options, complaint: money.Amount?) -> Text {
  plan = read_plan(options.plan)
  deals = read_sheet(options.deals, sheets.parse_deals)
  lines = read_sheet(options.statement, sheets.parse_statement)
  decided = match options.decisions {
    some(file) => read_sheet(file, text => decisions.parse(text, deals, lines))
    none => Decisions()
  }

  findings = disputes.explain(deals, lines, plan, complaint, decided) catch refusal {
    file = options.decisions else panic("only a decision can be refused")
    fail bad_input(file, refusal.message())
  }

  report.write(findings, decided, plan)
}

fn Options.complaint(self) -> money.Amount? {
  text = try @disputed
  amount = money.parse_amount(text)
    else fail cli.invalid("dispute", "--disputed must be an amount such as 1,234.50")
  amount
}

fn main() -> u8 {
  options = cli.read<Options>("dispute") catch e { return cli.report(e) }
  complaint = options.complaint() catch e { return cli.report(e) }
  text = investigate(options, complaint) catch e {
    return io.report(exit_bad_input, "dispute: {system.unquoted_line(e.message)}")
  }

  io.with_stdout(print => print(text)) catch e {
    return io.report(exit_output_lost, "dispute: the report is incomplete: {e}")
  }

  0
}
