// What the command prints for orders that one file has in several parts.
import server/scenarios
import ../main { check_report }

test "a split order isn't paid again when one of its lines would be held" with scenarios {
  listed = """
    2026-10-20,Initech,100000,,,SO-1
    2026-12-20,Globex,50000,,,SO-2
    """
  stated = """
    2026-10-21,Initech,60000,3000,SO-1
    2026-10-25,Initech,40000,2000,SO-1
    2026-12-01,Initech,-500,-25,SO-9
    2026-12-21,Globex,30000,1500,SO-2
    2027-01-02,Globex,15000,750,SO-2
    """
  stdout = """
    For 2026-10-01 to 2026-12-31, the statement paid 7,225.00.

      Direct value of corrections  250.00
      Effect on later deals          0.00
      Unexplained                   25.00
      Disputed amount              275.00

    CORRECTIONS, each starting from the ones before it

    1. 2027-01-02 Globex: the amounts differ
       See           deal list line 3, statement line 6
       Credit        15,000.00 -> 20,000.00
       Commission    750.00 -> 1,000.00
       Earned as     20,000.00 at 5%
       Direct value  +250.00
       Later deals   0.00

    UNEXPLAINED, with no correction made

    Chargebacks and bonuses that only the statement has, and lines they may offset: +25.00
      2026-12-01 Initech (statement line 4): credited -500.00, paid -25.00

    PAIRS

      Line  Deal list  Date        Line  Statement  Date
         2  Initech    2026-10-20     2  Initech    2026-10-21
         2  Initech    2026-10-20     3  Initech    2026-10-25
         3  Globex     2026-12-20     5  Globex     2026-12-21
         3  Globex     2026-12-20     6  Globex     2027-01-02

    """
  check_report(listed, stated, stdout)
}

test "two deals or two refunds on one line need no correction" with scenarios {
  listed = """
    2026-10-20,Initech,60000,,,SO-1
    2026-10-22,Initech,40000,,,SO-1
    2026-11-01,Initech,-20000,,,SO-1
    2026-11-03,Initech,-10000,,,SO-1
    """
  stated = """
    2026-10-22,Initech,100000,5000,SO-1
    2026-10-30,Initech,0,250,
    2026-11-03,Initech,-30000,-1500,SO-1
    2026-12-01,Initech,-500,-25,SO-9
    """
  stdout = """
    For 2026-10-01 to 2026-12-31, the statement paid 3,725.00.

      Direct value of corrections     0.00
      Effect on later deals           0.00
      Unexplained                  -225.00
      Disputed amount              -225.00

    There are no corrections.

    UNEXPLAINED, with no correction made

    Chargebacks and bonuses that only the statement has, and lines they may offset: -225.00
      2026-10-30 Initech (statement line 3): credited 0.00, paid 250.00
      2026-12-01 Initech (statement line 5): credited -500.00, paid -25.00

    PAIRS

      Line  Deal list  Date        Line  Statement  Date
         2  Initech    2026-10-20     2  Initech    2026-10-22
         3  Initech    2026-10-22     2  Initech    2026-10-22
         4  Initech    2026-11-01     4  Initech    2026-11-03
         5  Initech    2026-11-03     4  Initech    2026-11-03

    """
  check_report(listed, stated, stdout)
}

test "an uphold reaches all of a split order, and other splits need a decision" with scenarios {
  listed = """
    2026-10-05,Initech,100000,,,
    2026-11-09,Globex,50000,,,
    2026-12-01,Hooli,20000,,,
    """
  stated = """
    2026-10-05,Initech,60000,3000,
    2026-10-15,Initech Inc,40000,2000,
    2026-11-09,Globex,30000,1500,
    2026-11-19,Globex,7000,350,
    2026-12-01,Hooli,12000,600,
    2026-12-08,Hooli,8000,400,
    """
  decided = """
    uphold,,3,The second installment
    apart,4,7,Another order
    """
  stdout = """
    For 2026-10-01 to 2026-12-31, the statement paid 7,850.00.

      Direct value of corrections  650.00
      Effect on later deals          0.00
      Upheld as stated               0.00
      Unexplained                    0.00
      Disputed amount              650.00

    CORRECTIONS, each starting from the ones before it

    1. 2026-11-09 Globex: the amounts differ
       See           deal list line 3, statement line 4
       Credit        30,000.00 -> 50,000.00
       Commission    1,500.00 -> 2,500.00
       Earned as     50,000.00 at 5%
       Direct value  +1,000.00
       Later deals   0.00

    2. 2026-11-19 Globex: not on the deal list
       See           statement line 5
       Credit        7,000.00 -> 0.00
       Commission    350.00 -> 0.00
       Direct value  -350.00
       Later deals   0.00

    3. 2026-12-01 Hooli: the amounts differ
       See           deal list line 4, statement line 6
       Credit        12,000.00 -> 20,000.00
       Commission    600.00 -> 1,000.00
       Earned as     20,000.00 at 5%
       Direct value  +400.00
       Later deals   0.00

    4. 2026-12-08 Hooli: not on the deal list
       See           statement line 7
       Credit        8,000.00 -> 0.00
       Commission    400.00 -> 0.00
       Direct value  -400.00
       Later deals   0.00

    DECISIONS

    Line 2, uphold, 0.00: The second installment
      2026-10-05 Initech (deal list line 2): listed 100,000.00
      2026-10-05 Initech (statement line 2): credited 60,000.00, paid 3,000.00
      2026-10-15 Initech Inc (statement line 3): credited 40,000.00, paid 2,000.00

    Line 3, apart: Another order
      2026-12-01 Hooli (deal list line 4): listed 20,000.00
      2026-12-08 Hooli (statement line 7): credited 8,000.00, paid 400.00

    PAIRS

      Line  Deal list  Date        Line  Statement    Date
         2  Initech    2026-10-05     2  Initech      2026-10-05
         2  Initech    2026-10-05     3  Initech Inc  2026-10-15
         3  Globex     2026-11-09     4  Globex       2026-11-09
         4  Hooli      2026-12-01     6  Hooli        2026-12-01

    """
  check_report(listed, stated, stdout, decided)
}

test "a line that two orders would take joins neither" with scenarios {
  listed = """
    2026-10-05,Acme,50000,,,SO-1
    2026-10-06,Acme,70000,,,SO-2
    """
  stated = """
    2026-10-05,Acme,40000,2000,SO-1
    2026-10-06,Acme,60000,3000,SO-2
    2026-10-20,Acme,10000,500,
    """
  stdout = """
    For 2026-10-01 to 2026-12-31, the statement paid 5,500.00.

      Direct value of corrections  500.00
      Effect on later deals          0.00
      Unexplained                    0.00
      Disputed amount              500.00

    CORRECTIONS, each starting from the ones before it

    1. 2026-10-05 Acme: the amounts differ
       See           deal list line 2, statement line 2
       Credit        40,000.00 -> 50,000.00
       Commission    2,000.00 -> 2,500.00
       Earned as     50,000.00 at 5%
       Direct value  +500.00
       Later deals   0.00

    2. 2026-10-06 Acme: the amounts differ
       See           deal list line 3, statement line 3
       Credit        60,000.00 -> 70,000.00
       Commission    3,000.00 -> 3,500.00
       Earned as     70,000.00 at 5%
       Direct value  +500.00
       Later deals   0.00

    3. 2026-10-20 Acme: not on the deal list
       See           statement line 4
       Credit        10,000.00 -> 0.00
       Commission    500.00 -> 0.00
       Direct value  -500.00
       Later deals   0.00

    PAIRS

      Line  Deal list  Date        Line  Statement  Date
         2  Acme       2026-10-05     2  Acme       2026-10-05
         3  Acme       2026-10-06     3  Acme       2026-10-06

    """
  check_report(listed, stated, stdout)
}

test "an apart keeps an extra chargeback under a refund's ref standing" with scenarios {
  listed = """
    2026-10-05,Acme,100000,,,SO-1
    2026-11-02,Acme,-10000,,,SO-1
    """
  stated = """
    2026-10-05,Acme,100000,5000,SO-1
    2026-11-02,Acme,-6000,-300,SO-1
    2026-11-09,Acme,-4000,-200,SO-1
    2026-12-01,Acme,-20000,-1000,SO-1
    """
  decided = "apart,3,5,A later cancellation"
  stdout = """
    For 2026-10-01 to 2026-12-31, the statement paid 3,500.00.

      Direct value of corrections      0.00
      Effect on later deals            0.00
      Unexplained                  1,000.00
      Disputed amount              1,000.00

    There are no corrections.

    UNEXPLAINED, with no correction made

    Chargebacks and bonuses that only the statement has, and lines they may offset: +1,000.00
      2026-12-01 Acme (statement line 5): credited -20,000.00, paid -1,000.00

    DECISIONS

    Line 2, apart: A later cancellation
      2026-11-02 Acme (deal list line 3): listed -10,000.00
      2026-12-01 Acme (statement line 5): credited -20,000.00, paid -1,000.00

    PAIRS

      Line  Deal list  Date        Line  Statement  Date
         2  Acme       2026-10-05     2  Acme       2026-10-05
         3  Acme       2026-11-02     3  Acme       2026-11-02
         3  Acme       2026-11-02     4  Acme       2026-11-09

    """
  check_report(listed, stated, stdout, decided)
}
