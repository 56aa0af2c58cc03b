// Reads CSV files by their headings, including the salesperson's deal list and the company's
// statement.
import csv
import time { Date }
import unicode
import ./money { Amount, Money, Percent, Percentage }
import ./plans { Months }
import ./references { Reference }

// What identifies a row in either file. `row` is its line number there.
pub data Label { row: Int, date: Date, customer: Text, reference: Reference? = none }

// Whether the labels are in the order of a file's rows, so that no two are the same.
pub spec fn rows_rise(labels: [Label]) -> Bool {
  every j in 0..labels.size {
    every i in 0..j { labels[i].row < labels[j].row }
  }
}

// A row of the deal list. `amount` is the whole contract's value, before any sharing.
pub data Deal { label: Label, amount: Amount, months: Months = 12, share: Percent = 100 }

// A row of the statement. `credit` is what the company counted as this person's sales.
pub data Line { label: Label, credit: Amount, commission: Amount }

// A bonus is a payment, or a deduction, that comes with no credit.
pub fn Line.is_bonus(self) -> Bool { @credit == 0 and @commission != 0 }

pub spec fn are_numbered(deals: [Deal], lines: [Line]) -> Bool {
  opaque

  rows_rise(deals.map(deal => deal.label)) and rows_rise(lines.map(line => line.label))
}

pub fn Deal.credit(self, plan: plans.Plan) -> Money {
  claim plans.is_credit(result, @amount, @months, @share, plan.later_years_percent)

  plans.credit(@amount, @months, @share, plan.later_years_percent)
}

pub table Expected | description: Str {
  date             | "a date such as 2026-10-31"
  name             | "a name"
  amount           | "an amount such as 1,234.50"
  months           | "a whole number from 1 to 1200"
  share            | "a percentage such as 50%"
}

pub type Problem =
  | missing_column(Text)
  | bad_cell(row: Int, column: Text, Expected)
  | too_large(row: Int)

pub fn Problem.message(self) -> Text {
  match self {
    :missing_column(column) => "there's no column named {column}"
    :bad_cell(row, column, expected) => "line {row}: {column} must be {expected.description}"
    :too_large(row) => "line {row}: the amounts add up to more than {money.show(money.max_total)}"
  }
}

fn parse_months(text: Str) -> Months? {
  if text.is_empty() { 12 } else { Months.of(try text.to_int()) }
}

// A bare 0.5 or 1 is refused, since it's as likely to be a fraction as a percentage.
fn parse_share(text: Str) -> Percent? {
  if text.is_empty() { return 100 }
  number = try Percentage.read(text.trim_suffix("%").trim())
  if 0 < number <= 1 and not text.ends_with("%") { return none }
  Percent.of(number)
}

fn parse_name(text: Str) -> Text? {
  if text.is_empty() { none } else { text }
}

// `columns` has the positions of the columns that are read. The others' headings may be anything,
// and may repeat, which csv.named_reader wouldn't allow.
pub type Sheet { reader: csv.Reader, width: Size, columns: Map<Text, Size> }

pub fn open_sheet(text: Str, required: [Str], optional: [Str] = []) -> Sheet {
  from text

  var reader = csv.reader(text, ','), columns = Map<Text, Size>()
  headings = if reader.next() { copy reader.row } else { [] }
  for at, heading in headings {
    name = unicode.trim(heading).lower_ascii()
    if not required.has(name) and not optional.has(name) { continue }
    if columns.has(name) {
      fail csv.ParseError { line: reader.line, kind: :duplicate_column }
    }

    columns[name] = at
  }

  for column in required {
    if not columns.has(column) { fail Problem.missing_column(column) }
  }

  Sheet { reader, width: headings.size, columns }
}

// A placeholder for a ref counts as an empty cell.
fn Sheet.is_blank_at(self, at: Size) -> Bool {
  if @columns.get("ref") == at { @reference() is none } else { @reader.row[at].is_blank() }
}

// Skips the rows of empty cells that spreadsheets often leave.
pub fn Sheet.next_row(edit self) -> Bool {
  while @reader.next() {
    if @reader.row.size != @width {
      fail csv.ParseError { line: @reader.line, kind: :wrong_cell_count }
    }

    for at in 0..@width {
      if not @is_blank_at(at) { return true }
    }
  }

  false
}

fn Sheet.get(self, column: Str) -> Str? {
  from self

  unicode.trim(@reader.row[try @columns.get(column)])
}

pub fn Sheet.row(self) -> Int { @reader.line }

// The cell in one of the required columns.
pub fn Sheet.text(self, column: Str) -> Str {
  from self

  @get(column) else panic("the columns were checked")
}

fn Sheet.reference(self) -> Reference? { references.parse(try @get("ref")) }

fn cell<T: Owned>(sheet: Sheet, column: Str, expected: Expected, parse: fn(Str) -> T?) -> T {
  parse(sheet.text(column)) else fail Problem.bad_cell(sheet.reader.line, column, expected)
}

// Reads an amount, and adds its size to the file's `total`.
fn amount_cell(sheet: Sheet, column: Str, edit total: Money) -> Amount {
  amount = cell(sheet, column, :amount, money.parse_amount)
  total += max(amount, -amount)
  if total > money.max_total { fail Problem.too_large(sheet.reader.line) }
  amount
}

fn read_label(sheet: Sheet) -> Label {
  Label {
    row: sheet.reader.line,
    date: cell(sheet, "date", :date, text => Date.read(text)),
    customer: cell(sheet, "customer", :name, parse_name),
    reference: sheet.reference(),
  }
}

// The months and share columns are required, though their cells may be empty. If they were
// optional, a misspelled heading would silently give every deal its full value.
pub fn parse_deals(text: Str) -> List<Deal> {
  var sheet = open_sheet(text, ["date", "customer", "amount", "months", "share"], ["ref"])
  var deals = List<Deal>(), total: Money = 0
  while sheet.next_row() {
    deals.push(Deal {
      label: read_label(sheet),
      amount: amount_cell(sheet, "amount", edit total),
      months: cell(sheet, "months", :months, parse_months),
      share: cell(sheet, "share", :share, parse_share),
    })
  }

  deals
}

pub fn parse_statement(text: Str) -> List<Line> {
  var sheet = open_sheet(text, ["date", "customer", "credit", "commission"], ["ref"])
  var lines = List<Line>(), total: Money = 0
  while sheet.next_row() {
    lines.push(Line {
      label: read_label(sheet),
      credit: amount_cell(sheet, "credit", edit total),
      commission: amount_cell(sheet, "commission", edit total),
    })
  }

  lines
}
