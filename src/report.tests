import ./samples { Quarter, paid, sold }

fn report_of(
  deals: [Deal],
  lines: [Line],
  complaint: money.Amount? = none,
  decisions: [Str] = [],
) -> Text {
  quarter = Quarter(deals, lines, decisions)
  write(quarter.findings(complaint), quarter.decided, samples.plan)
}

test "a correction shows its direct value and each later deal that it changes" {
  report = report_of([sold(0, "A", 70_000), sold(9, "B", 40_000)], [paid(9, "B", 40_000, 2_000)])
  expect report.starts_with("""
    For 2026-10-01 to 2026-12-31, the statement paid 2,000.00.

      Direct value of corrections  3,500.00
      Effect on later deals          300.00
      Unexplained                      0.00
      Disputed amount              3,800.00

    CORRECTIONS, each starting from the ones before it

    1. 2026-10-01 A: missing from the statement
       See           deal list line 2
       Credit        0.00 -> 70,000.00
       Commission    0.00 -> 3,500.00
       Earned as     70,000.00 at 5%
       Direct value  +3,500.00
       Later deals   +300.00
         2026-10-10 B: +300.00
           was 40,000.00 at 5%
           now 30,000.00 at 5% + 10,000.00 at 8%
    """)
}

test "each division starts from the sales before that deal" {
  deals = [sold(0, "A", 90_000), sold(1, "B", 30_000), sold(2, "C", 40_000), sold(3, "D", -15_000)]
  lines = [paid(0, "A", 90_000, 4_500), paid(1, "B", 5_000, 250), paid(2, "C", 40_000, 3_050)]
  report = report_of(deals, lines)
  expect report.contains("""
       Credit        5,000.00 -> 30,000.00
       Commission    250.00 -> 2,100.00
       Earned as     10,000.00 at 5% + 20,000.00 at 8%
       Direct value  +1,850.00
       Later deals   +550.00
         2026-10-03 C: +550.00
           was 5,000.00 at 5% + 35,000.00 at 8%
           now 30,000.00 at 8% + 10,000.00 at 12%

    2. 2026-10-04 D: missing from the statement
       See           deal list line 5
       Credit        0.00 -> -15,000.00
       Commission    0.00 -> -1,600.00
       Earned as     -(5,000.00 at 8% + 10,000.00 at 12%)
    """)
}

test "each kind of discrepancy is named" {
  line = paid(0, "A", 100, 5)
  expect report_of([], [line]).contains("A: not on the deal list")
  expect report_of([sold(0, "A", 130)], [line]).contains("A: the amounts differ")
  expect report_of([sold(0, "A", 100.01)], [line]).contains("A: the amounts differ")
  expect report_of([sold(0, "A", 100, share: 30)], [line])
    .contains("A: shared deal credited in full")
  expect report_of([sold(0, "A", 300, months: 36)], [line]).contains("A: later years not credited")
  expect report_of([sold(0, "A", 100)], [paid(0, "A", 100, 4)])
    .contains("A: not paid at the plan's rates")
  expect report_of([sold(0, "A", 100)], [line]).contains("There are no corrections.")
}

test "a customer's name can't forge a line or control the terminal" {
  report = report_of([sold(each(0, -1), "A\nDisputed\u{1b}[2J", 100)], [paid(0, "B", each(7, 100))])
  expect not report.contains("\nDisputed") and not report.contains("\u{1b}")
}

expect division(samples.plan.rates, 100_010, -30) == "-(20.00 at 5% + 10.00 at 8%)"

expect possible_partners([2, 3, 4, 5, 6, 7, 8])
  == "could be statement line 2 or 3 or 4 or 5 or 6 or 2 more"

test "the remainder is broken down by its reasons" {
  deals = [sold(-1, "Old", 1_000), sold(5, "A", 200)]
  lines = [paid(4, "A", 200, 10), paid(6, "A", 200, 10), paid(9, "Bonus", 0, 75)]
  expect report_of(deals, lines, 100) == """
    For 2026-10-01 to 2026-12-31, the statement paid 95.00.

      Direct value of corrections    0.00
      Effect on later deals          0.00
      Unexplained                  100.00
      Disputed amount              100.00

    There are no corrections.

    UNEXPLAINED, with no correction made

    Unresolved between equally plausible partners (a shared ref settles a pair): -10.00
      2026-10-05 A (statement line 2): credited 200.00, paid 10.00
      2026-10-06 A (deal list line 3): listed 200.00
        could be statement line 2 or 3
      2026-10-07 A (statement line 3): credited 200.00, paid 10.00

    Rows dated outside the quarter, and lines they may explain: +50.00
      2026-09-30 Old (deal list line 2): listed 1,000.00

    Chargebacks and bonuses that only the statement has, and lines they may offset: -75.00
      2026-10-10 Bonus (statement line 4): credited 0.00, paid 75.00

    The complaint asks for more than the deal list implies: +135.00

    """
}

test "a held row shows its credits, and a held pair is still listed as a pair" {
  deals = [sold(-1, "Old", 1_000, share: 50), sold(1, "A", 80)]
  expect report_of(deals, [paid(1, "A", 100, 5), paid(9, "A", -20, -1)], 5).ends_with("""
    Rows dated outside the quarter, and lines they may explain: +25.00
      2026-09-30 Old (deal list line 2): listed 500.00

    Chargebacks and bonuses that only the statement has, and lines they may offset: 0.00
      2026-10-02 A (deal list line 3, statement line 2): listed 80.00, credited 100.00
      2026-10-10 A (statement line 3): credited -20.00, paid -1.00

    The complaint asks for less than the deal list implies: -20.00

    PAIRS

      Line  Deal list  Date        Line  Statement  Date
         3  A          2026-10-02     2  A          2026-10-02

    """)
}

test "a deal that's held with a bonus shows what was paid" {
  expect report_of([sold(1, "A", 1_000)], [paid(9, "A", 0, 75)]).contains("""
    Chargebacks and bonuses that only the statement has, and lines they may offset: -25.00
      2026-10-10 A (deal list line 2, statement line 2): listed 1,000.00, credited 0.00
        paid 75.00, which could be a bonus or this deal's commission
    """)
}

test "every unresolved row is listed, however many there are" {
  report = report_of(List.filled(9, sold(0, "A", 10)), List.filled(9, paid(0, "A", 10)))
  for row in 2..11 {
    expect report.count("(deal list line {row})") == 1
    expect report.count("(statement line {row})") == 1
  }
}

// Adds up the amounts that end the lines that begin with any of `starts`.
fn printed_sum(report: Str, starts: [Str]) -> Money {
  var sum: Money = 0
  for line in report.lines() {
    if not starts.any(start => line.starts_with(start)) { continue }
    figure = line.words().last() else panic("it has words")
    sum += (Money.read(figure.replace(",", "")) else panic("it's an amount"))
  }

  sum
}

type Few = Int where 0 <= it < 4

test "the printed figures add up to the disputed amount" (
  listed: List<(Few, Few, i8)>,
  stated: List<(Few, Few, i8, i32)>,
  complaint: money.Amount?,
) {
  deals = listed.map(
    ((day, name, size)) => sold(day - 1, "{name}", Money.units(Int(size) * 1_234_567), 17, 33.3333)
  )
  lines = stated.map(
    ((day, name, size, cents)) => paid(
      day,
      "{name}",
      Money.units(Int(size) * 765_433),
      Money.units(cents),
    )
  )
  report = report_of(deals, lines, complaint)
  direct = printed_sum(report, ["   Direct value"])
  later = printed_sum(report, ["     2026-"])
  remainder = printed_sum(report, ["Unresolved", "Rows dated", "Chargebacks", "The complaint"])
  expect direct + later + remainder == printed_sum(report, ["  Disputed amount"])
  expect direct == printed_sum(report, ["  Direct value of corrections"])
  expect later == printed_sum(report, ["   Later deals"])
  expect later == printed_sum(report, ["  Effect on later deals"])
  expect remainder == printed_sum(report, ["  Unexplained"])
}

const placeholders = ["N/A", "#n/a", "na", "None", "(NONE)", "TBD", "t.b.d.", "-", "?", "0", "00-0"]

// A row's day, customer, amount and ref, and then the placeholder to use if it has no ref.
data TypedRow { day: Few, customer: Few, amount: Few, reference: Few, placeholder: u8 }

// A file that serves as either input. Customer 0 stands for a row that's otherwise empty.
fn typed_file(rows: [TypedRow], blanks: [Str]) -> Text {
  var text = "ref,date,customer,amount,months,share,credit,commission\n"
  for row in rows {
    blank = blanks[Int(row.placeholder) % blanks.size]
    if row.customer == 0 {
      text += "{blank},,,,,,,\n"
      continue
    }

    reference: Text = if row.reference < 2 { blank } else { "SO-{row.reference}" }
    date = ["2026-09-30", "2026-10-01", "2026-10-20", "2026-12-01"][row.day]
    amount = [-100, 0, 100, 300][row.amount]
    text += "{reference},{date},Store {row.customer},{amount},,,{amount},5\n"
  }

  text
}

test "a placeholder ref gives the same report as an empty one" (
  listed: List<TypedRow>,
  stated: List<TypedRow>,
) {
  reports = [placeholders[..], [""][..]].map(
    blanks => report_of(
      sheets.parse_deals(typed_file(listed, blanks)),
      sheets.parse_statement(typed_file(stated, blanks)),
    )
  )

  expect reports[0] == reports[1]
}

test "only a pair of two rows traces a changed credit to a mistake" {
  deals = [sold(0, "A", 200), sold(0, "B", 40)]
  lines = [paid(1, "C", 100, 5), paid(0, "D", 60, 2)]
  expect report_of(deals, lines, decisions: ["pair,2,2"]).contains("C: only half credited")
  expect report_of(deals, lines, decisions: ["pair,3 2,2"]).contains("""
    C: the amounts differ
       See           deal list line 2, deal list line 3, statement line 2
       Credit        100.00 -> 240.00
    """)

  split = report_of(deals, lines, decisions: ["pair,2,2 3"])
  expect split.contains("C: the amounts differ") and split.contains("100.00 -> 140.00")
  expect split.contains("D: not paid at the plan's rates")
}

test "a held line of a decided pair shows what it's due, and each deal has a row in PAIRS" {
  deals = [sold(3, "A", 50), sold(1, "B", 30)]
  expect report_of(deals, [paid(1, "C", 100, 5), paid(9, "B", -20, -1)], decisions: ["pair,3 2,2"])
    .contains(
      "C (deal list line 2, deal list line 3, statement line 2): listed 80.00, credited 100"
    )
  expect report_of(deals, [paid(1, "C", 80, 4)], decisions: ["pair,3 2,2"]).ends_with("""
      Line  Deal list  Date        Line  Statement  Date
         2  A          2026-10-04     2  C          2026-10-02
         3  B          2026-10-02     2  C          2026-10-02

    """)
}

test "upheld rows leave the remainder, and the rest of their tie stays in it" {
  lines = [paid(4, "A", 200, 10), paid(6, "A", 200, 10), paid(9, "Bonus", 0, 75)]
  expect report_of([sold(5, "A", 200)], lines, decisions: ["uphold,,3 4"]).contains("""
      Effect on later deals          0.00
      Upheld as stated             -85.00
      Unexplained                    0.00
      Disputed amount              -85.00

    There are no corrections.

    UNEXPLAINED, with no correction made

    Unresolved between equally plausible partners (a shared ref settles a pair): 0.00
      2026-10-05 A (statement line 2): credited 200.00, paid 10.00
      2026-10-06 A (deal list line 2): listed 200.00
        could be statement line 2 or 3

    DECISIONS
    """)
}

test "the summary has an upheld total just if there's an uphold, even one that's worth nothing" {
  (deals, lines) = ([sold(0, "A", 100)], [paid(0, "A", 100, 5)])
  expect report_of(deals, lines, decisions: ["uphold,2,"]).contains("as stated             0.00")
  expect not report_of(deals, lines, decisions: ["pair,2,2"]).contains("Upheld")
}

test "an uphold lists each row that it reaches once, deals first and by line number" {
  deals = [sold(9, "A", 100), sold(0, "B", 300, share: 50)]
  lines = [paid(7, "C", 60, 3), paid(3, "D", 60, 3)]
  expect report_of(deals, lines, decisions: ["uphold,3,3", "pair,2,3 2"]).contains("""
    Line 2, uphold, +6.50: why
      2026-10-10 A (deal list line 2): listed 100.00
      2026-10-01 B (deal list line 3): listed 150.00
      2026-10-08 C (statement line 2): credited 60.00, paid 3.00
      2026-10-04 D (statement line 3): credited 60.00, paid 3.00

    Line 3, pair: why
    """)
}

test "a reason can't forge a line or control the terminal" {
  expect on_one_line("Signed late. \r\n\nSee  email") == "Signed late. See  email"
  expect on_one_line("A\rB\u{1b}[2J") == "A\u{fffd}B\u{fffd}[2J"
}
