import ./samples { Files, paid, sold }

// In each file, lines 2 and 3 are sales, 4 is negative and 5 is zero. Statement line 6 is a bonus.
fn sample() -> Files {
  samples.numbered(
    [sold(0, "A", 10), sold(1, "B", 20), sold(2, "C", -5), sold(3, "D", 0)],
    [paid(0, "A", 10), paid(1, "B", 20), paid(2, "C", -5), paid(3, "D", 0), paid(4, "E", 0, 7)],
  )
}

fn read_rows(text: Str) -> List<Decision> {
  files = sample()
  parse(text, files.deals, files.lines).all
}

// The refusal's message, or nothing if the decisions are accepted.
fn refusal_of(rows: [Str]) -> Text {
  decided = sample().decide(rows) catch Refusal(refusal) { return refusal.message() }
  expect decided.all.size == rows.size
  ""
}

const header = "decision,deals,lines,reason\n"

test "decisions are read like the other files, in any case" {
  word = each("pair", " PAIR ", "Pair")
  text = "\u{feff}Reason,ref, Lines ,REF,Deals,Decision\r\n,,,,,\r\n"
    + "\" Two, really \",x, 3  02 ,y,2,{word}"
  Files { deals, lines } = sample()
  expect read_rows(text) == [
    Decision { row: 3, kind: :pair, deals: deals[..1], lines: lines[..2], reason: "Two, really" },
  ]
}

test "a file may have no decisions, but needs its columns" {
  expect read_rows(header).is_empty()
  expect read_rows("decision,deals,lines\n") fails sheets.Problem.missing_column("reason")
}

test "a decision has to be known, and needs a reason" {
  expect refusal_of([each(",2,2", "merge,2,2", "pairs,2,2")])
    == "line 2: decision must be pair, apart, uphold or accept"
  expect read_rows("{header}uphold,2,,{each("", " ", "\u{a0}")}") fails Refusal {
    row: 2,
    fault: :no_reason,
  }
}

test "a number has to be a row of its own file, and can't be repeated" {
  cell = each("0", "1", "6", "-2", "+2", "2.0", "2-3", `"2,3"`, "2 x", "99999999999999999999")
  expect refusal_of(["uphold,{cell},2"])
    == "line 2: deals must be line numbers of that file's rows, separated by spaces"
  expect refusal_of(["uphold,,6", "uphold,,7"]).starts_with("line 3: lines must be")
  expect refusal_of(["apart,2,2 3 02"]) == "line 2: lines has 2 twice"
}

test "a number is a row's line in its file, and not its position" {
  deals = sheets.parse_deals("date,customer,amount,months,share\n,,,,\n2026-10-05,A,1,,\n")
  files = Files { deals, lines: [] }
  expect files.decide(["uphold,3,"]).all[0].deals == deals
  expect files.decide(["uphold,2,"]) fails Refusal { row: 2, fault: :not_a_row("deals") }
}

test "each decision has to name enough rows" {
  expect refusal_of(["{each("pair", "apart")},{each("2,", ",2", ",")}"])
    == "line 2: a pair or an apart needs a deal and a line"
  expect refusal_of(["uphold,,"]) == "line 2: an uphold needs a deal or a line"
  expect refusal_of([each("uphold,2,", "uphold,,2", "uphold,2 4,2 4 6", "apart,2 4,2 4 6")]) == ""
}

test "a pair has one row on one side, and no bonus" {
  expect refusal_of([each("pair,2,3", "pair,2 3,2", "pair,2,2 3")]) == ""
  expect refusal_of(["pair,2 3,2 3"])
    == "line 2: a pair can't have both several deals and several lines"
  expect refusal_of([each("pair,2,6", "pair,2,2 6")]) == "line 2: a pair can't include a bonus"
}

test "a pair can't join a sale to a refund or a chargeback" {
  expect refusal_of(["pair,{each("2,4", "4,2", "2,2 4", "2 4,2", "2 4,5", "5,4", "4 5,4")}"])
    == "line 2: a pair can't join a sale to a refund or a chargeback"
  expect refusal_of(["pair,{each("4,4", "4,4 5", "2,2 5", "2 5,2", "5,5")}"]) == ""
}

test "a row can't be in two pairs" {
  expect refusal_of(["pair,2,2", "uphold,2,2", each("pair,2,3", "pair,3,2", "pair,2,2")])
    == "line 4: one of these rows is already in the pair on line 2"
  expect refusal_of(["pair,2,3", "pair,3,2"]) == ""
}

test "a deal and a line can't be both paired and apart, in either order" {
  rows: List<Str> = ["pair,2,2 3", "apart,2 3,3 4"]
  expect refusal_of(each(copy rows, rows.reversed()))
    == "line 3: a deal and a line are both paired and apart, with line 2"
  expect refusal_of(["pair,2,2", "apart,2,3", "apart,3,2", "apart,3,2"]) == ""
}

test "an accept names deals, and no lines" {
  expect refusal_of([each("accept,2,", "ACCEPT,2 4 5,", " Accept ,3, ")]) == ""
  expect refusal_of(["accept,{each(",", ",2", "2,2")}"])
    == "line 2: an accept needs a deal, and can't name a line"
}

test "only an apart may share a deal with an accept, in either order" {
  rows: List<Str> = ["accept,2 3,", "uphold,4,", each("accept,3 5,", "pair,3,2", "uphold,3,")]
  expect refusal_of(each(copy rows, rows.reversed()))
    == "line 4: an accept shares a deal with another accept, a pair or an uphold, with line 2"
  expect refusal_of(["apart,2,2", "accept,2,", "apart,2,3", "accept,5,", "pair,3,2"]) == ""
}
