import ./samples { paid, sold }
import ./sheets { Deal, Line }

fn report_of(deals: [Deal], lines: [Line], complaint: money.Amount? = none) -> Text {
  plan = samples.plan
  write(disputes.analyze(timeline.build(deals, lines, plan), plan, complaint), plan)
}

test "a correction shows its direct value and each later deal that it changes" {
  report = report_of([sold(0, "A", 70_000), sold(9, "B", 40_000)], [paid(9, "B", 40_000, 2_000)])
  expect report.starts_with("""
    For 2026-10-01 to 2026-12-31, the statement paid 2,000.00.

      Direct value of corrections  3,500.00
      Effect on later deals          300.00
      Unexplained                      0.00
      Disputed amount              3,800.00

    CORRECTIONS, each starting from the ones before it

    1. 2026-10-01 A: missing from the statement
       See           deal list line 2
       Credit        0.00 -> 70,000.00
       Commission    0.00 -> 3,500.00
       Earned as     70,000.00 at 5%
       Direct value  +3,500.00
       Later deals   +300.00
         2026-10-10 B: +300.00
           was 40,000.00 at 5%
           now 30,000.00 at 5% + 10,000.00 at 8%
    """)
}

test "each kind of discrepancy is named" {
  line = paid(0, "A", 100, 5)
  expect report_of([], [line]).contains("A: not on the deal list")
  expect report_of([sold(0, "A", 130)], [line]).contains("A: the amounts differ")
  expect report_of([sold(0, "A", 100, share: 30)], [line])
    .contains("A: shared deal credited in full")
  expect report_of([sold(0, "A", 300, months: 36)], [line]).contains("A: later years not credited")
  expect report_of([sold(0, "A", 100)], [paid(0, "A", 100, 4)])
    .contains("A: not paid at the plan's rates")
  expect report_of([sold(0, "A", 100)], [line]).contains("There are no corrections.")
}

test "a customer's name can't forge a line or control the terminal" {
  report = report_of([sold(each(0, -1), "A\nDisputed\u{1b}[2J", 100)], [paid(0, "B", each(7, 100))])
  expect not report.contains("\nDisputed") and not report.contains("\u{1b}")
}

expect division(samples.plan.rates, 100_010, -30) == "-(20.00 at 5% + 10.00 at 8%)"
