const header = "date,customer,amount,months,share\n"
const date = Date { year: 2026, month: 10, day: 5 }

test "columns are found in any order and case, and others are ignored" {
  text = "\u{feff}Share,Notes, Ref ,Months,Amount,Customer,Date\r\n"
    + `50%,call back,SO-1,36,"$90,000.00","Acme, Inc.",2026-10-05`
  label = Label { row: 2, date, customer: "Acme, Inc.", reference: references.parse("SO-1") }
  expect parse_deals(text) == [Deal { label, amount: 90_000, months: 36, share: 50 }]
}

test "empty cells mean one year and full credit, and empty rows are skipped" {
  expect parse_deals("{header},,,,\n2026-10-05, Acme ,10,,\n") == [
    Deal { label: Label { row: 3, date, customer: "Acme" }, amount: 10, months: 12, share: 100 },
  ]
}

test "a statement may have a chargeback" {
  expect parse_statement("date,customer,credit,commission\n2026-10-05,Acme,(100),-5\n")
    == [Line { label: Label { row: 2, date, customer: "Acme" }, credit: -100, commission: -5 }]
}

test "a missing column is reported even if there are no rows" {
  expect parse_deals("date,customer,amount,months,split\n") fails Problem.missing_column("share")
  expect parse_statement(header) fails Problem.missing_column("credit")
  expect parse_statement("") fails Problem.missing_column("date")
}

test "a bad cell is reported with its line and column" {
  expect parse_deals("{header}10/5/26,A,1,,") fails Problem.bad_cell(2, "date", :date)
  expect parse_deals("{header}2026-10-05, ,1,,") fails Problem.bad_cell(2, "customer", :name)
  expect parse_deals("{header}2026-10-05,A,,,") fails Problem.bad_cell(2, "amount", :amount)
  expect parse_deals("{header}2026-10-05,A,1,0,") fails Problem.bad_cell(2, "months", :months)
  expect parse_deals("{header}2026-10-05,A,1,,101") fails Problem.bad_cell(2, "share", :share)
}

test "a share that could be a fraction needs its percent sign" {
  expect parse_share(each("0.5", "1")) is none
  expect parse_share("0.5%") == 0.5
  expect parse_share("0") == 0 and parse_share("1.01") == 1.01
  expect parse_share(each("50", "50%", "50 %")) == 50
}

test "amounts that are too large together are refused" {
  rows = "2026-10-05,A,600000000000000,,\n2026-10-05,A,-600000000000000,,\n"
  expect parse_deals(header + rows) fails Problem.too_large(3)
}

test "a statement's credits and commissions count toward one limit" {
  first = "date,customer,credit,commission\n2026-10-05,A,500000000000000,-500000000000000\n"
  expect parse_statement(first).size == 1
  expect parse_statement(
    "{first}2026-10-05,A,{each("0.01,0", "0,0.01")}\n"
  ) fails Problem.too_large(3)
  expect Problem.too_large(3).message()
    == "line 3: the amounts add up to more than 1,000,000,000,000,000.00"
}

test "a row with an empty first cell isn't skipped" {
  expect parse_deals("ref,{header},2026-10-05,A,1,,\n").size == 1
  expect parse_deals("{header},A,1,,") fails Problem.bad_cell(2, "date", :date)
}

test "spaces of any kind around a cell are ignored, and a blank ref is no ref" {
  space = each(" ", "\u{a0}")
  expect parse_deals("ref,{header}{space},2026-10-05,A,{space}1{space},,\n")
    == [Deal { label: Label { row: 2, date, customer: "A" }, amount: 1 }]
}

// The claims about ties tell rows apart by their numbers.
test "each row has its own number, which is its line in the file" (rows: List<(Bool, Bool)>) {
  var text = "date,customer,amount,months,share,credit,commission\n", expected = List<Int>()
  for (follows_blank, has_two_lines) in rows {
    if follows_blank { text += "\n,,,,,,\n" }
    expected.push(text.count("\n") + 1)
    text += "2026-10-05,{if has_two_lines { "\"A\nB\"" } else { "A" }},1,,,1,1\n"
  }

  expect parse_deals(text).map(deal => deal.label.row) == expected
  expect parse_statement(text).map(line => line.label.row) == expected
}

test "an ignored column may be repeated" {
  expect parse_deals("Owner,{each("Owner", "owner")},{header}x,y,2026-10-05,A,1,,\n").size == 1
}

test "a heading may end in a no-break space, as a cell may" {
  expect parse_deals("ref\u{a0},{header}SO-1,2026-10-05,A,1,,\n")[0].label.reference
    == references.parse("SO-1")
}

type Position = Int where 0 <= it < 7

test "other columns and the spaces around headings change nothing" (
  others: List<(Position, Position)>,
) {
  other_headings = ["", " ", "Owner", "owner", "Notes", "amount due", "Ref 2"]
  space = each("", " ", "\t", "\u{a0}", "\u{3000}")
  var headings: List<Text> = "ref,date,customer,amount,months,share,credit,commission".split(',')
    .list()
    .map(name => "{space}{name}{space}")
  var cells: List<Text> = ["SO-1", "2026-10-05", "A", "10", "24", "50", "7", "2"]
  for (at, heading) in others {
    headings.insert(at, other_headings[heading])
    cells.insert(at, "x")
  }

  text = "{headings.join(",")}\n{cells.join(",")}\n"
  label = Label { row: 2, date, customer: "A", reference: references.parse("SO-1") }
  expect parse_deals(text) == [Deal { label, amount: 10, months: 24, share: 50 }]
  expect parse_statement(text) == [Line { label, credit: 7, commission: 2 }]
}

test "a column that's read can't be repeated" {
  heading = each("Amount", "date", " share", "REF")
  expect parse_deals("ref,{heading},{header}") fails csv.ParseError {
    line: 1,
    kind: :duplicate_column,
  }
}

test "a row has to be as wide as the header" {
  expect parse_deals("{header}2026-10-05,A,1,{each("", ",,")}\n") fails csv.ParseError {
    line: 2,
    kind: :wrong_cell_count,
  }
}

test "a row with nothing but a placeholder ref is skipped, as an empty row is" {
  expect parse_deals("ref,{header}#N/A,,,,,\n").is_empty()
  expect parse_deals("ref,{header}SO-1,,,,,\n") fails Problem.bad_cell(2, "date", :date)
}
