// What the command prints for the decision `pair`.
import server/scenarios
import ../main { check_refusal, check_report }

test "a deal that was booked as two orders needs no correction" with scenarios {
  listed = "2026-10-05,Acme,100000,,,"
  stated = """
    2026-10-06,Acme Software,70000,3500,SO-1
    2026-11-20,Acme Services,30000,1500,SO-2
    """
  decided = "pair,2,2 3,Booked as license and services"
  stdout = """
    For 2026-10-01 to 2026-12-31, the statement paid 5,000.00.

      Direct value of corrections  0.00
      Effect on later deals        0.00
      Unexplained                  0.00
      Disputed amount              0.00

    There are no corrections.

    DECISIONS

    Line 2, pair: Booked as license and services
      2026-10-05 Acme (deal list line 2): listed 100,000.00
      2026-10-06 Acme Software (statement line 2): credited 70,000.00, paid 3,500.00
      2026-11-20 Acme Services (statement line 3): credited 30,000.00, paid 1,500.00

    PAIRS

      Line  Deal list  Date        Line  Statement      Date
         2  Acme       2026-10-05     2  Acme Software  2026-10-06
         2  Acme       2026-10-05     3  Acme Services  2026-11-20

    """
  check_report(listed, stated, stdout, decided)
}

test "a deal's credit fills its lines in date order" with scenarios {
  listed = """
    2026-10-05,Acme,190000,,,
    2026-11-02,Globex,30000,,,
    """
  stated = """
    2026-10-20,Acme,50000,2500,
    2026-10-06,Acme,120000,6000,
    2026-11-03,Globex,20000,1000,
    2026-11-10,Globex,15000,900,
    2026-11-17,Globex,5000,400,
    """
  decided = """
    pair,2,2 3,Two orders
    pair,3,6 4 5,Three sites
    """
  stdout = """
    For 2026-10-01 to 2026-12-31, the statement paid 10,800.00.

      Direct value of corrections  200.00
      Effect on later deals        600.00
      Unexplained                    0.00
      Disputed amount              800.00

    CORRECTIONS, each starting from the ones before it

    1. 2026-10-20 Acme: the amounts differ
       See           deal list line 2, statement line 2
       Credit        50,000.00 -> 70,000.00
       Commission    2,500.00 -> 3,500.00
       Earned as     70,000.00 at 5%
       Direct value  +1,000.00
       Later deals   +600.00
         2026-11-03 Globex: +300.00
           was 20,000.00 at 5%
           now 10,000.00 at 5% + 10,000.00 at 8%
         2026-11-10 Globex: +300.00
           was 10,000.00 at 5% + 5,000.00 at 8%
           now 15,000.00 at 8%

    2. 2026-11-10 Globex: the amounts differ
       See           deal list line 3, statement line 5
       Credit        15,000.00 -> 10,000.00
       Commission    1,200.00 -> 800.00
       Earned as     10,000.00 at 8%
       Direct value  -400.00
       Later deals   0.00

    3. 2026-11-17 Globex: the amounts differ
       See           deal list line 3, statement line 6
       Credit        5,000.00 -> 0.00
       Commission    400.00 -> 0.00
       Direct value  -400.00
       Later deals   0.00

    DECISIONS

    Line 2, pair: Two orders
      2026-10-05 Acme (deal list line 2): listed 190,000.00
      2026-10-20 Acme (statement line 2): credited 50,000.00, paid 2,500.00
      2026-10-06 Acme (statement line 3): credited 120,000.00, paid 6,000.00

    Line 3, pair: Three sites
      2026-11-02 Globex (deal list line 3): listed 30,000.00
      2026-11-03 Globex (statement line 4): credited 20,000.00, paid 1,000.00
      2026-11-10 Globex (statement line 5): credited 15,000.00, paid 900.00
      2026-11-17 Globex (statement line 6): credited 5,000.00, paid 400.00

    PAIRS

      Line  Deal list  Date        Line  Statement  Date
         2  Acme       2026-10-05     3  Acme       2026-10-06
         2  Acme       2026-10-05     2  Acme       2026-10-20
         3  Globex     2026-11-02     4  Globex     2026-11-03
         3  Globex     2026-11-02     5  Globex     2026-11-10
         3  Globex     2026-11-02     6  Globex     2026-11-17

    """
  check_report(listed, stated, stdout, decided)
}

test "two deals may be one line" with scenarios {
  listed = """
    2026-10-05,Google,20000,,,OPP-7
    2026-10-07,YouTube,36000,36,50%,OPP-8
    """
  stated = "2026-10-30,Alphabet Inc,26000,1300,SO-44"
  decided = "pair,2 3,2,\"One order, for both\""
  stdout = """
    For 2026-10-01 to 2026-12-31, the statement paid 1,300.00.

      Direct value of corrections  150.00
      Effect on later deals          0.00
      Unexplained                    0.00
      Disputed amount              150.00

    CORRECTIONS, each starting from the ones before it

    1. 2026-10-30 Alphabet Inc: the amounts differ
       See           deal list line 2, deal list line 3, statement line 2
       Credit        26,000.00 -> 29,000.00
       Commission    1,300.00 -> 1,450.00
       Earned as     29,000.00 at 5%
       Direct value  +150.00
       Later deals   0.00

    DECISIONS

    Line 2, pair: One order, for both
      2026-10-05 Google (deal list line 2): listed 20,000.00
      2026-10-07 YouTube (deal list line 3): listed 9,000.00
      2026-10-30 Alphabet Inc (statement line 2): credited 26,000.00, paid 1,300.00

    PAIRS

      Line  Deal list  Date        Line  Statement     Date
         2  Google     2026-10-05     2  Alphabet Inc  2026-10-30
         3  YouTube    2026-10-07     2  Alphabet Inc  2026-10-30

    """
  check_report(listed, stated, stdout, decided)
}

test "a line can't be in two pairs" with scenarios {
  check_refusal(
    "2026-10-05,Acme,10000,,,\n2026-10-06,Acme,10000,,,",
    "2026-10-07,Acme,10000,500,",
    "pair,2,2,First order\npair,3,2,Second order",
    "line 3: one of these rows is already in the pair on line 2",
  )
}

test "a pair can't net a chargeback against its sale" with scenarios {
  check_refusal(
    "2026-10-05,Acme,10000,,,",
    "2026-10-06,Acme,10000,500,\n2026-11-06,Acme,-2000,-100,",
    "pair,2,2 3,Net of the return",
    "line 2: a pair can't join a sale to a refund or a chargeback",
  )
}
