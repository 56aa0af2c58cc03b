// What the command prints for the decision `accept`.
import server/scenarios
import ../main { check_refusal, check_report }

test "an accepted deal from before the quarter raises later deals' rates" with scenarios {
  listed = """
    2026-09-30,Initech,40000,,,
    2026-10-12,Acme,150000,,,
    2026-11-16,Globex,70000,,,
    """
  stated = """
    2026-10-13,Acme Inc,150000,7500,
    2026-11-17,Globex LLC,70000,4100,
    """
  decided = "accept,2,,The manager moved it into this quarter"
  stdout = """
    For 2026-10-01 to 2026-12-31, the statement paid 11,600.00.

      Direct value of corrections  2,000.00
      Effect on later deals        1,200.00
      Unexplained                      0.00
      Disputed amount              3,200.00

    CORRECTIONS, each starting from the ones before it

    1. 2026-09-30 Initech: missing from the statement
       See           deal list line 2
       Credit        0.00 -> 40,000.00
       Commission    0.00 -> 2,000.00
       Earned as     40,000.00 at 5%
       Direct value  +2,000.00
       Later deals   +1,200.00
         2026-11-17 Globex LLC: +1,200.00
           was 50,000.00 at 5% + 20,000.00 at 8%
           now 10,000.00 at 5% + 60,000.00 at 8%

    DECISIONS

    Line 2, accept: The manager moved it into this quarter
      2026-09-30 Initech (deal list line 2): listed 40,000.00

    PAIRS

      Line  Deal list  Date        Line  Statement   Date
         3  Acme       2026-10-12     2  Acme Inc    2026-10-13
         4  Globex     2026-11-16     3  Globex LLC  2026-11-17

    """
  check_report(listed, stated, stdout, decided)
}

test "a deal after the quarter is accepted, and another stays unexplained" with scenarios {
  listed = """
    2026-10-12,Acme,150000,,,
    2026-11-16,Globex,70000,,,
    2027-01-02,Hooli,360000,36,50%,
    2027-01-06,Wonka,10000,,,
    """
  stated = """
    2026-10-13,Acme Inc,150000,7500,
    2026-11-17,Globex LLC,70000,4100,
    """
  decided = "ACCEPT,4,,Signed late because of our own delay"
  stdout = """
    For 2026-10-01 to 2026-12-31, the statement paid 11,600.00.

      Direct value of corrections  7,600.00
      Effect on later deals            0.00
      Unexplained                  1,400.00
      Disputed amount              9,000.00

    CORRECTIONS, each starting from the ones before it

    1. 2027-01-02 Hooli: missing from the statement
       See           deal list line 4
       Credit        0.00 -> 90,000.00
       Commission    0.00 -> 7,600.00
       Earned as     80,000.00 at 8% + 10,000.00 at 12%
       Direct value  +7,600.00
       Later deals   0.00

    UNEXPLAINED, with no correction made

    Rows dated outside the quarter, and lines they may explain: +1,200.00
      2027-01-06 Wonka (deal list line 5): listed 10,000.00

    The complaint asks for more than the deal list implies: +200.00

    DECISIONS

    Line 2, accept: Signed late because of our own delay
      2027-01-02 Hooli (deal list line 4): listed 90,000.00

    PAIRS

      Line  Deal list  Date        Line  Statement   Date
         2  Acme       2026-10-12     2  Acme Inc    2026-10-13
         3  Globex     2026-11-16     3  Globex LLC  2026-11-17

    """
  check_report(listed, stated, stdout, decided, "--disputed 9000")
}

test "an accept may name several deals, and one that's already missing" with scenarios {
  listed = """
    2026-09-29,Initech,20000,,,
    2026-10-12,Acme,150000,,,
    2026-11-16,Globex,70000,,,
    2026-12-01,Hooli,10000,,,
    2027-01-06,Wonka,10000,,,
    """
  stated = """
    2026-10-13,Acme Inc,150000,7500,
    2026-11-17,Globex LLC,70000,4100,
    """
  decided = """
    uphold,6,,It belongs to next quarter
    accept,5 2,,Both contracts were checked
    """
  stdout = """
    For 2026-10-01 to 2026-12-31, the statement paid 11,600.00.

      Direct value of corrections  1,800.00
      Effect on later deals          600.00
      Upheld as stated               800.00
      Unexplained                      0.00
      Disputed amount              3,200.00

    CORRECTIONS, each starting from the ones before it

    1. 2026-09-29 Initech: missing from the statement
       See           deal list line 2
       Credit        0.00 -> 20,000.00
       Commission    0.00 -> 1,000.00
       Earned as     20,000.00 at 5%
       Direct value  +1,000.00
       Later deals   +600.00
         2026-11-17 Globex LLC: +600.00
           was 50,000.00 at 5% + 20,000.00 at 8%
           now 30,000.00 at 5% + 40,000.00 at 8%

    2. 2026-12-01 Hooli: missing from the statement
       See           deal list line 5
       Credit        0.00 -> 10,000.00
       Commission    0.00 -> 800.00
       Earned as     10,000.00 at 8%
       Direct value  +800.00
       Later deals   0.00

    DECISIONS

    Line 2, uphold, +800.00: It belongs to next quarter
      2027-01-06 Wonka (deal list line 6): listed 10,000.00

    Line 3, accept: Both contracts were checked
      2026-09-29 Initech (deal list line 2): listed 20,000.00
      2026-12-01 Hooli (deal list line 5): listed 10,000.00

    PAIRS

      Line  Deal list  Date        Line  Statement   Date
         3  Acme       2026-10-12     2  Acme Inc    2026-10-13
         4  Globex     2026-11-16     3  Globex LLC  2026-11-17

    """
  check_report(listed, stated, stdout, decided)
}

test "an accepted refund lowers the commission" with scenarios {
  listed = """
    2026-09-28,Initech,-30000,,,
    2026-10-12,Acme,150000,,,
    2026-11-16,Globex,70000,,,
    """
  stated = """
    2026-10-13,Acme Inc,150000,7500,
    2026-11-17,Globex LLC,70000,4100,
    """
  decided = "accept,2,,The refund was missed last quarter"
  stdout = """
    For 2026-10-01 to 2026-12-31, the statement paid 11,600.00.

      Direct value of corrections  -1,500.00
      Effect on later deals          -600.00
      Unexplained                       0.00
      Disputed amount              -2,100.00

    CORRECTIONS, each starting from the ones before it

    1. 2026-09-28 Initech: missing from the statement
       See           deal list line 2
       Credit        0.00 -> -30,000.00
       Commission    0.00 -> -1,500.00
       Earned as     -(30,000.00 at 5%)
       Direct value  -1,500.00
       Later deals   -600.00
         2026-11-17 Globex LLC: -600.00
           was 50,000.00 at 5% + 20,000.00 at 8%
           now 70,000.00 at 5%

    DECISIONS

    Line 2, accept: The refund was missed last quarter
      2026-09-28 Initech (deal list line 2): listed -30,000.00

    PAIRS

      Line  Deal list  Date        Line  Statement   Date
         3  Acme       2026-10-12     2  Acme Inc    2026-10-13
         4  Globex     2026-11-16     3  Globex LLC  2026-11-17

    """
  check_report(listed, stated, stdout, decided)
}

test "a deal can be accepted once it's apart from its automatic partner" with scenarios {
  listed = """
    2026-09-30,Initech,12000,,,
    2026-10-12,Acme,150000,,,
    """
  stated = """
    2026-10-01,Wonka Ltd,12000,600,
    2026-10-13,Acme Inc,150000,7500,
    """
  decided = """
    accept,2,,The manager moved it into this quarter
    apart,2,2,Different customers
    uphold,,2,Left off the list
    """
  stdout = """
    For 2026-10-01 to 2026-12-31, the statement paid 8,100.00.

      Direct value of corrections   600.00
      Effect on later deals           0.00
      Upheld as stated             -600.00
      Unexplained                     0.00
      Disputed amount                 0.00

    CORRECTIONS, each starting from the ones before it

    1. 2026-09-30 Initech: missing from the statement
       See           deal list line 2
       Credit        0.00 -> 12,000.00
       Commission    0.00 -> 600.00
       Earned as     12,000.00 at 5%
       Direct value  +600.00
       Later deals   0.00

    DECISIONS

    Line 2, accept: The manager moved it into this quarter
      2026-09-30 Initech (deal list line 2): listed 12,000.00

    Line 3, apart: Different customers
      2026-09-30 Initech (deal list line 2): listed 12,000.00
      2026-10-01 Wonka Ltd (statement line 2): credited 12,000.00, paid 600.00

    Line 4, uphold, -600.00: Left off the list
      2026-10-01 Wonka Ltd (statement line 2): credited 12,000.00, paid 600.00

    PAIRS

      Line  Deal list  Date        Line  Statement  Date
         3  Acme       2026-10-12     3  Acme Inc   2026-10-13

    """
  check_report(listed, stated, stdout, decided)
}

test "a deal that was paired automatically can't be accepted" with scenarios {
  listed = """
    2026-10-12,Acme,150000,,,
    2026-11-16,Globex,70000,,,
    """
  stated = """
    2026-10-13,Acme Inc,150000,7500,
    2026-11-17,Globex LLC,70000,4100,
    """
  decided = "accept,3,,The contract was checked"
  message = "line 2: deal list line 3 can't be accepted, since it's paired with statement line 3"
  check_refusal(listed, stated, decided, message)
}

test "an accept can't name a line" with scenarios {
  listed = """
    2026-09-30,Initech,40000,,,
    2026-10-12,Acme,150000,,,
    2026-11-16,Globex,70000,,,
    """
  stated = """
    2026-10-13,Acme Inc,150000,7500,
    2026-11-17,Globex LLC,70000,4100,
    """
  decided = "accept,2,2,The manager moved it into this quarter"
  message = "line 2: an accept needs a deal, and can't name a line"
  check_refusal(listed, stated, decided, message)
}

test "a deal can't be both accepted and upheld" with scenarios {
  listed = """
    2026-09-30,Initech,40000,,,
    2026-10-12,Acme,150000,,,
    2026-11-16,Globex,70000,,,
    """
  stated = """
    2026-10-13,Acme Inc,150000,7500,
    2026-11-17,Globex LLC,70000,4100,
    """
  decided = """
    accept,2,,The manager moved it into this quarter
    uphold,2,,It was paid last quarter
    """
  message = "line 3: an accept shares a deal with another accept, a pair or an uphold, with line 2"
  check_refusal(listed, stated, decided, message)
}

test "an accept can't pay a deal that the statement may have paid in part" with scenarios {
  check_refusal(
    "2026-09-30,Initech,40000,,,",
    "2026-10-01,Acme,100,5,\n2026-10-02,Initech,38000,1900,",
    "accept,2,,The manager moved it into this quarter",
    "line 2: deal list line 2 can't be accepted while it could be statement line 3, "
      + "so pair them instead or record that they're apart",
  )
}

test "an accepted refund can't repeat a chargeback, even an upheld one" with scenarios {
  listed = """
    2026-09-30,Acme,-30000,,,
    2026-10-01,Globex,80000,,,
    """
  stated = """
    2026-10-01,Globex,80000,4000,
    2026-10-02,Acme,-28000,-1400,
    """
  decided = """
    uphold,,3,A real return
    accept,2,,The refund was missed last quarter
    """
  message = "line 3: deal list line 2 can't be accepted while it could be statement line 3, "
    + "so pair them instead or record that they're apart"
  check_refusal(listed, stated, decided, message)
}

test "a refund can be accepted past chargebacks that are apart or have other refs" with scenarios {
  listed = """
    2026-10-05,Acme,80000,,,
    2026-11-05,Acme,-10000,,,SO-4
    """
  stated = """
    2026-10-05,Acme,80000,4000,
    2026-12-20,Acme,-9500,-475,
    2026-12-22,Acme,-2000,-100,SO-7
    """
  decided = """
    accept,3,,The credit note was checked
    apart,3,3,Another return
    """
  stdout = """
    For 2026-10-01 to 2026-12-31, the statement paid 3,425.00.

      Direct value of corrections  -500.00
      Effect on later deals           0.00
      Unexplained                   575.00
      Disputed amount                75.00

    CORRECTIONS, each starting from the ones before it

    1. 2026-11-05 Acme: missing from the statement
       See           deal list line 3
       Credit        0.00 -> -10,000.00
       Commission    0.00 -> -500.00
       Earned as     -(10,000.00 at 5%)
       Direct value  -500.00
       Later deals   0.00

    UNEXPLAINED, with no correction made

    Chargebacks and bonuses that only the statement has, and lines they may offset: +575.00
      2026-12-20 Acme (statement line 3): credited -9,500.00, paid -475.00
      2026-12-22 Acme (statement line 4): credited -2,000.00, paid -100.00

    DECISIONS

    Line 2, accept: The credit note was checked
      2026-11-05 Acme (deal list line 3): listed -10,000.00

    Line 3, apart: Another return
      2026-11-05 Acme (deal list line 3): listed -10,000.00
      2026-12-20 Acme (statement line 3): credited -9,500.00, paid -475.00

    PAIRS

      Line  Deal list  Date        Line  Statement  Date
         2  Acme       2026-10-05     2  Acme       2026-10-05

    """
  check_report(listed, stated, stdout, decided)
}

test "a refused accept doesn't suggest pairing with a line that has no credit" with scenarios {
  (listed, stated) = each(
    ("2026-09-30,Acme,-30000,,,", "2026-12-20,Acme,0,-1400,"),
    ("2026-09-30,Acme,30000,,,", "2026-10-02,Acme,0,1400,"),
    ("2026-10-05,Acme,30000,,,", "2026-10-05,Acme,0,1400,\n2026-10-05,Acme,0,1400,"),
    ("2026-10-05,Acme,30000,,,\n2026-10-05,Acme,30000,,,", "2026-10-05,Acme,0,0,"),
  )
  message = "line 2: deal list line 2 can't be accepted while it could be statement line 2, "
    + "so record that they're apart if it isn't"
  check_refusal(listed, stated, "accept,2,,It was missed", message)
}
