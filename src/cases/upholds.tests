// What the command prints for the decision `uphold`.
import server/scenarios
import ../main { check_refusal, check_report }

test "upheld rows get no correction, and have their own total" with scenarios {
  listed = """
    2026-10-05,Acme,180000,,,
    2026-10-14,Initech,15000,,,
    2026-11-09,Globex,40000,,,
    2026-12-01,Hooli,10000,,,
    """
  stated = """
    2026-10-06,Acme,180000,9000,
    2026-11-10,Globex,20000,1000,
    2026-12-15,Q4 contest,0,750,
    """
  decided = """
    uphold,5,,Not signed until January
    uphold,4,,Shared with the west region
    uphold,,4,Contest prize
    """
  stdout = """
    For 2026-10-01 to 2026-12-31, the statement paid 10,750.00.

      Direct value of corrections    750.00
      Effect on later deals          450.00
      Upheld as stated             1,650.00
      Unexplained                  1,150.00
      Disputed amount              4,000.00

    CORRECTIONS, each starting from the ones before it

    1. 2026-10-14 Initech: missing from the statement
       See           deal list line 3
       Credit        0.00 -> 15,000.00
       Commission    0.00 -> 750.00
       Earned as     15,000.00 at 5%
       Direct value  +750.00
       Later deals   +450.00
         2026-11-10 Globex: +450.00
           was 20,000.00 at 5%
           now 5,000.00 at 5% + 15,000.00 at 8%

    UNEXPLAINED, with no correction made

    The complaint asks for more than the deal list implies: +1,150.00

    DECISIONS

    Line 2, uphold, +800.00: Not signed until January
      2026-12-01 Hooli (deal list line 5): listed 10,000.00

    Line 3, uphold, +1,600.00: Shared with the west region
      2026-11-09 Globex (deal list line 4): listed 40,000.00
      2026-11-10 Globex (statement line 3): credited 20,000.00, paid 1,000.00

    Line 4, uphold, -750.00: Contest prize
      2026-12-15 Q4 contest (statement line 4): credited 0.00, paid 750.00

    PAIRS

      Line  Deal list  Date        Line  Statement  Date
         2  Acme       2026-10-05     2  Acme       2026-10-06
         4  Globex     2026-11-09     3  Globex     2026-11-10

    """
  check_report(listed, stated, stdout, decided, "--disputed 4000")
}

test "a false pair is parted, and its line upheld" with scenarios {
  listed = "2026-10-05,Initech,10000,,,"
  stated = "2026-10-06,Hooli,10000,500,"
  decided = """
    apart,2,2,Different customers
    uphold,,2,Left off the list by mistake
    """
  stdout = """
    For 2026-10-01 to 2026-12-31, the statement paid 500.00.

      Direct value of corrections   500.00
      Effect on later deals           0.00
      Upheld as stated             -500.00
      Unexplained                     0.00
      Disputed amount                 0.00

    CORRECTIONS, each starting from the ones before it

    1. 2026-10-05 Initech: missing from the statement
       See           deal list line 2
       Credit        0.00 -> 10,000.00
       Commission    0.00 -> 500.00
       Earned as     10,000.00 at 5%
       Direct value  +500.00
       Later deals   0.00

    DECISIONS

    Line 2, apart: Different customers
      2026-10-05 Initech (deal list line 2): listed 10,000.00
      2026-10-06 Hooli (statement line 2): credited 10,000.00, paid 500.00

    Line 3, uphold, -500.00: Left off the list by mistake
      2026-10-06 Hooli (statement line 2): credited 10,000.00, paid 500.00

    """
  check_report(listed, stated, stdout, decided)
}

test "an upheld chargeback still holds a decided pair's reduction" with scenarios {
  listed = """
    2026-11-20,Umbrella,12000,,,
    2026-10-05,Acme,9000,,,
    """
  stated = """
    2026-10-06,Acme,6000,300,
    2026-10-07,Acme,4000,200,
    2026-11-19,Umbrella East,12000,600,
    2026-11-21,Umbrella West,12000,600,
    2026-12-01,Acme,-1000,-50,
    """
  decided = """
    pair,2,4,The east office signed
    pair,3,2 3,Two orders
    uphold,,6,Seats returned
    """
  stdout = """
    For 2026-10-01 to 2026-12-31, the statement paid 1,650.00.

      Direct value of corrections  -600.00
      Effect on later deals           0.00
      Upheld as stated               50.00
      Unexplained                   -50.00
      Disputed amount              -600.00

    CORRECTIONS, each starting from the ones before it

    1. 2026-11-21 Umbrella West: not on the deal list
       See           statement line 5
       Credit        12,000.00 -> 0.00
       Commission    600.00 -> 0.00
       Direct value  -600.00
       Later deals   0.00

    UNEXPLAINED, with no correction made

    Chargebacks and bonuses that only the statement has, and lines they may offset: -50.00
      2026-10-07 Acme (deal list line 3, statement line 3): listed 3,000.00, credited 4,000.00

    DECISIONS

    Line 2, pair: The east office signed
      2026-11-20 Umbrella (deal list line 2): listed 12,000.00
      2026-11-19 Umbrella East (statement line 4): credited 12,000.00, paid 600.00

    Line 3, pair: Two orders
      2026-10-05 Acme (deal list line 3): listed 9,000.00
      2026-10-06 Acme (statement line 2): credited 6,000.00, paid 300.00
      2026-10-07 Acme (statement line 3): credited 4,000.00, paid 200.00

    Line 4, uphold, +50.00: Seats returned
      2026-12-01 Acme (statement line 6): credited -1,000.00, paid -50.00

    PAIRS

      Line  Deal list  Date        Line  Statement      Date
         3  Acme       2026-10-05     2  Acme           2026-10-06
         3  Acme       2026-10-05     3  Acme           2026-10-07
         2  Umbrella   2026-11-20     4  Umbrella East  2026-11-19

    """
  check_report(listed, stated, stdout, decided)
}

test "an upheld line that was already paid at the higher rate doesn't get it again" with scenarios {
  listed = """
    2026-10-05,Initech,200000,,,
    2026-11-20,Umbrella,50000,,,
    2026-12-01,Hooli,10000,,,
    """
  stated = """
    2026-11-20,Umbrella,50000,4000,
    2026-12-01,Hooli,10000,500.01,
    """
  decided = """
    uphold,,2 3,Both were checked
    """
  stdout = """
    For 2026-10-01 to 2026-12-31, the statement paid 4,500.01.

      Direct value of corrections  10,000.00
      Effect on later deals           300.00
      Upheld as stated                 -0.01
      Unexplained                       0.00
      Disputed amount              10,299.99

    CORRECTIONS, each starting from the ones before it

    1. 2026-10-05 Initech: missing from the statement
       See           deal list line 2
       Credit        0.00 -> 200,000.00
       Commission    0.00 -> 10,000.00
       Earned as     200,000.00 at 5%
       Direct value  +10,000.00
       Later deals   +300.00
         2026-12-01 Hooli: +300.00
           was 10,000.00 at 5%
           now 10,000.00 at 8%

    DECISIONS

    Line 2, uphold, -0.01: Both were checked
      2026-11-20 Umbrella (deal list line 3): listed 50,000.00
      2026-12-01 Hooli (deal list line 4): listed 10,000.00
      2026-11-20 Umbrella (statement line 2): credited 50,000.00, paid 4,000.00
      2026-12-01 Hooli (statement line 3): credited 10,000.00, paid 500.01

    PAIRS

      Line  Deal list  Date        Line  Statement  Date
         3  Umbrella   2026-11-20     2  Umbrella   2026-11-20
         4  Hooli      2026-12-01     3  Hooli      2026-12-01

    """
  check_report(listed, stated, stdout, decided)
}

test "two upholds can't reach one automatic pair" with scenarios {
  check_refusal(
    "2026-10-05,Acme,10000,,,",
    "2026-10-06,Acme,9000,450,",
    "uphold,2,,Discounted\nuphold,,2,As booked",
    "line 3: this reaches a row that's already upheld on line 2",
  )
}
