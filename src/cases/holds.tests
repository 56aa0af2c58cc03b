// What the command prints for rows that are held.
import server/scenarios
import ../main { check_report }

test "a line isn't taken off when its deal is listed just before the quarter" with scenarios {
  listed = "2026-09-29,Acme,10000,,,"
  stated = "2026-10-01,Acme,9000,450,"
  stdout = """
    For 2026-10-01 to 2026-12-31, the statement paid 450.00.

      Direct value of corrections   0.00
      Effect on later deals         0.00
      Unexplained                  50.00
      Disputed amount              50.00

    There are no corrections.

    UNEXPLAINED, with no correction made

    Rows dated outside the quarter, and lines they may explain: +50.00
      2026-09-29 Acme (deal list line 2): listed 10,000.00
      2026-10-01 Acme (statement line 2): credited 9,000.00, paid 450.00

    """
  check_report(listed, stated, stdout)
}

test "a line dated before the quarter stands, and still counts toward the levels" with scenarios {
  listed = """
    2026-10-20,Globex,195000,,,
    2026-11-16,Initech,10000,,,
    """
  stated = """
    2026-09-28,Acme,9000,450,
    2026-10-20,Globex,195000,9870,
    """
  stdout = """
    For 2026-10-01 to 2026-12-31, the statement paid 10,320.00.

      Direct value of corrections   800.00
      Effect on later deals           0.00
      Unexplained                  -720.00
      Disputed amount                80.00

    CORRECTIONS, each starting from the ones before it

    1. 2026-11-16 Initech: missing from the statement
       See           deal list line 3
       Credit        0.00 -> 10,000.00
       Commission    0.00 -> 800.00
       Earned as     10,000.00 at 8%
       Direct value  +800.00
       Later deals   0.00

    UNEXPLAINED, with no correction made

    Rows dated outside the quarter, and lines they may explain: -720.00
      2026-09-28 Acme (statement line 2): credited 9,000.00, paid 450.00

    PAIRS

      Line  Deal list  Date        Line  Statement  Date
         2  Globex     2026-10-20     3  Globex     2026-10-20

    """
  check_report(listed, stated, stdout)
}

test "a deal outside the quarter holds its customer's lines for 31 days" with scenarios {
  listed = """
    2026-09-30,Acme,10000,,,
    2027-01-04,Globex,20000,,,SO-7
    2027-01-05,Initech,30000,,,
    """
  stated = """
    2026-10-31,Acme Europe,9000,450,
    2026-11-01,Acme,8000,400,
    2026-12-30,Globex,7000,350,SO-8
    2026-12-30,Initech,6000,300,
    """
  stdout = """
    For 2026-10-01 to 2026-12-31, the statement paid 1,500.00.

      Direct value of corrections   -750.00
      Effect on later deals            0.00
      Unexplained                  2,250.00
      Disputed amount              1,500.00

    CORRECTIONS, each starting from the ones before it

    1. 2026-11-01 Acme: not on the deal list
       See           statement line 3
       Credit        8,000.00 -> 0.00
       Commission    400.00 -> 0.00
       Direct value  -400.00
       Later deals   0.00

    2. 2026-12-30 Globex: not on the deal list
       See           statement line 4
       Credit        7,000.00 -> 0.00
       Commission    350.00 -> 0.00
       Direct value  -350.00
       Later deals   0.00

    UNEXPLAINED, with no correction made

    Rows dated outside the quarter, and lines they may explain: +2,250.00
      2026-09-30 Acme (deal list line 2): listed 10,000.00
      2026-10-31 Acme Europe (statement line 2): credited 9,000.00, paid 450.00
      2026-12-30 Initech (statement line 5): credited 6,000.00, paid 300.00
      2027-01-04 Globex (deal list line 3): listed 20,000.00
      2027-01-05 Initech (deal list line 4): listed 30,000.00

    """
  check_report(listed, stated, stdout)
}

test "a chargeback isn't taken twice under a third name" with scenarios {
  listed = """
    2026-10-05,Google,10000,,,SO-1
    2026-10-20,Google,80000,,,SO-2
    """
  stated = """
    2026-10-05,Alphabet,10000,500,SO-1
    2026-10-20,YouTube,100000,5000,SO-2
    2026-11-05,Alphabet,-20000,-1000,
    """
  stdout = """
    For 2026-10-01 to 2026-12-31, the statement paid 4,500.00.

      Direct value of corrections  0.00
      Effect on later deals        0.00
      Unexplained                  0.00
      Disputed amount              0.00

    There are no corrections.

    UNEXPLAINED, with no correction made

    Chargebacks and bonuses that only the statement has, and lines they may offset: 0.00
      2026-10-20 YouTube (deal list line 3, statement line 3): listed 80,000.00, credited 100,000.00
      2026-11-05 Alphabet (statement line 4): credited -20,000.00, paid -1,000.00

    PAIRS

      Line  Deal list  Date        Line  Statement  Date
         2  Google     2026-10-05     2  Alphabet   2026-10-05
         3  Google     2026-10-20     3  YouTube    2026-10-20

    """
  check_report(listed, stated, stdout)
}

test "a deal is held with a bonus, and an order's parts on one day tie" with scenarios {
  listed = """
    2026-10-05,Acme,20000,,,
    2026-11-02,Initech,100000,,,SO-1
    """
  stated = """
    2026-10-12,Acme Inc,0,750,
    2026-11-03,Initech,60000,3000,SO-1
    2026-11-03,Initech,40000,2000,SO-1
    """
  stdout = """
    For 2026-10-01 to 2026-12-31, the statement paid 5,750.00.

      Direct value of corrections    0.00
      Effect on later deals          0.00
      Unexplained                  250.00
      Disputed amount              250.00

    There are no corrections.

    UNEXPLAINED, with no correction made

    Unresolved between equally plausible partners (a shared ref settles a pair): 0.00
      2026-11-02 Initech (deal list line 3): listed 100,000.00
        could be statement line 3 or 4
      2026-11-03 Initech (statement line 3): credited 60,000.00, paid 3,000.00
      2026-11-03 Initech (statement line 4): credited 40,000.00, paid 2,000.00

    Chargebacks and bonuses that only the statement has, and lines they may offset: +250.00
      2026-10-12 Acme Inc (deal list line 2, statement line 2): listed 20,000.00, credited 0.00
        paid 750.00, which could be a bonus or this deal's commission

    PAIRS

      Line  Deal list  Date        Line  Statement  Date
         2  Acme       2026-10-05     2  Acme Inc   2026-10-12

    """
  check_report(listed, stated, stdout)
}
