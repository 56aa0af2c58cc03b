// What the command prints for rows that pair by their refs and names.
import server/scenarios
import ../main { check_report }

test "N/A neither pairs two rows nor keeps two apart" with scenarios {
  listed = """
    2026-10-05,Acme,20000,,,N/A
    2026-10-12,Globex,30000,,,N/A
    """
  stated = """
    2026-10-06,Acme,20000,1000,SO-1
    2026-12-01,Initech,30000,1500,N/A
    """
  stdout = """
    For 2026-10-01 to 2026-12-31, the statement paid 2,500.00.

      Direct value of corrections  0.00
      Effect on later deals        0.00
      Unexplained                  0.00
      Disputed amount              0.00

    CORRECTIONS, each starting from the ones before it

    1. 2026-10-12 Globex: missing from the statement
       See           deal list line 3
       Credit        0.00 -> 30,000.00
       Commission    0.00 -> 1,500.00
       Earned as     30,000.00 at 5%
       Direct value  +1,500.00
       Later deals   0.00

    2. 2026-12-01 Initech: not on the deal list
       See           statement line 3
       Credit        30,000.00 -> 0.00
       Commission    1,500.00 -> 0.00
       Direct value  -1,500.00
       Later deals   0.00

    PAIRS

      Line  Deal list  Date        Line  Statement  Date
         2  Acme       2026-10-05     2  Acme       2026-10-06

    """
  check_report(listed, stated, stdout)
}

test "refs are compared by their letters and their numbers" with scenarios {
  listed = """
    2026-10-05,Acme,20000,,,4711
    2026-10-12,Google,30000,,,so 71
    2026-11-02,Globex,12000,,,12-3
    2026-11-20,Hooli,7000,,,-
    2026-12-01,Initech,8000,,,tbd
    2026-12-08,Stark,9000,,,000
    """
  stated = """
    2026-10-06,Acme,20000,1000,0004711
    2026-10-22,Alphabet,30000,1500,SO-0071
    2026-11-02,Globex,12000,600,1-23
    2026-11-21,Hooli,7000,350,SO-80
    2026-12-02,Initech,8000,400,SO-81
    2026-12-09,Stark,9000,450,SO-82
    """
  stdout = """
    For 2026-10-01 to 2026-12-31, the statement paid 4,300.00.

      Direct value of corrections  0.00
      Effect on later deals        0.00
      Unexplained                  0.00
      Disputed amount              0.00

    CORRECTIONS, each starting from the ones before it

    1. 2026-11-02 Globex: not on the deal list
       See           statement line 4
       Credit        12,000.00 -> 0.00
       Commission    600.00 -> 0.00
       Direct value  -600.00
       Later deals   0.00

    2. 2026-11-02 Globex: missing from the statement
       See           deal list line 4
       Credit        0.00 -> 12,000.00
       Commission    0.00 -> 600.00
       Earned as     12,000.00 at 5%
       Direct value  +600.00
       Later deals   0.00

    PAIRS

      Line  Deal list  Date        Line  Statement  Date
         2  Acme       2026-10-05     2  Acme       2026-10-06
         3  Google     2026-10-12     3  Alphabet   2026-10-22
         5  Hooli      2026-11-20     5  Hooli      2026-11-21
         6  Initech    2026-12-01     6  Initech    2026-12-02
         7  Stark      2026-12-08     7  Stark      2026-12-09

    """
  check_report(listed, stated, stdout)
}

test "a name inside another pairs, so a chargeback can't get its deal paid again" with scenarios {
  listed = "2026-10-05,Disney,20000,,,"
  stated = """
    2026-10-12,The Walt Disney Company,20000,1000,
    2026-11-02,The Walt Disney Company,-2000,-100,
    """
  stdout = """
    For 2026-10-01 to 2026-12-31, the statement paid 900.00.

      Direct value of corrections    0.00
      Effect on later deals          0.00
      Unexplained                  100.00
      Disputed amount              100.00

    There are no corrections.

    UNEXPLAINED, with no correction made

    Chargebacks and bonuses that only the statement has, and lines they may offset: +100.00
      2026-11-02 The Walt Disney Company (statement line 3): credited -2,000.00, paid -100.00

    PAIRS

      Line  Deal list  Date        Line  Statement                Date
         2  Disney     2026-10-05     2  The Walt Disney Company  2026-10-12

    """
  check_report(listed, stated, stdout)
}

test "a name inside another has to be whole words, and can be in a tie" with scenarios {
  listed = """
    2026-10-05,Eli Lilly and Company,20000,,,
    2026-11-09,Chase,14000,,,
    2026-12-01,Deere,6000,,,
    """
  stated = """
    2026-10-15,Lilly,18000,900,
    2026-11-19,Purchase Partners,14000,700,
    2026-11-26,John Deere Canada,6000,300,
    2026-12-06,John Deere Financial,6000,300,
    """
  stdout = """
    For 2026-10-01 to 2026-12-31, the statement paid 2,200.00.

      Direct value of corrections   100.00
      Effect on later deals           0.00
      Unexplained                  -300.00
      Disputed amount              -200.00

    CORRECTIONS, each starting from the ones before it

    1. 2026-10-15 Lilly: the amounts differ
       See           deal list line 2, statement line 2
       Credit        18,000.00 -> 20,000.00
       Commission    900.00 -> 1,000.00
       Earned as     20,000.00 at 5%
       Direct value  +100.00
       Later deals   0.00

    2. 2026-11-09 Chase: missing from the statement
       See           deal list line 3
       Credit        0.00 -> 14,000.00
       Commission    0.00 -> 700.00
       Earned as     14,000.00 at 5%
       Direct value  +700.00
       Later deals   0.00

    3. 2026-11-19 Purchase Partners: not on the deal list
       See           statement line 3
       Credit        14,000.00 -> 0.00
       Commission    700.00 -> 0.00
       Direct value  -700.00
       Later deals   0.00

    UNEXPLAINED, with no correction made

    Unresolved between equally plausible partners (a shared ref settles a pair): -300.00
      2026-11-26 John Deere Canada (statement line 4): credited 6,000.00, paid 300.00
      2026-12-01 Deere (deal list line 4): listed 6,000.00
        could be statement line 4 or 5
      2026-12-06 John Deere Financial (statement line 5): credited 6,000.00, paid 300.00

    PAIRS

      Line  Deal list              Date        Line  Statement  Date
         2  Eli Lilly and Company  2026-10-05     2  Lilly      2026-10-15

    """
  check_report(listed, stated, stdout)
}

test "a rightly paid line isn't taken off over a spelling" with scenarios {
  listed = """
    2026-09-30,Acme - West,40000,,,
    2026-10-05,Pepsi-Co,30000,,,
    2026-10-20,The Trade Desk,20000,,,
    2026-11-02,Bank-of-America,15000,,,
    """
  stated = """
    2026-10-10,Acme Corp - West,40000,2000,
    2026-10-15,PepsiCo,30000,1500,
    2026-10-30,TTD,20000,1000,
    2026-11-12,BankofAmerica,15000,750,
    """
  stdout = """
    For 2026-10-01 to 2026-12-31, the statement paid 5,250.00.

      Direct value of corrections  0.00
      Effect on later deals        0.00
      Unexplained                  0.00
      Disputed amount              0.00

    There are no corrections.

    PAIRS

      Line  Deal list        Date        Line  Statement         Date
         2  Acme - West      2026-09-30     2  Acme Corp - West  2026-10-10
         3  Pepsi-Co         2026-10-05     3  PepsiCo           2026-10-15
         4  The Trade Desk   2026-10-20     4  TTD               2026-10-30
         5  Bank-of-America  2026-11-02     5  BankofAmerica     2026-11-12

    """
  check_report(listed, stated, stdout)
}

test "a pair's correction names the mistake, and starts from those before it" with scenarios {
  listed = """
    2026-10-05,Acme,80000,,25%,
    2026-10-19,Globex,240000,36,,
    2026-11-02,Hooli,50000,,,
    2026-12-01,Stark,130000,,,
    """
  stated = """
    2026-10-05,Acme,80000,4000,
    2026-10-19,Globex,80000,4000,
    2026-11-02,Hooli,25000,1250,
    2026-12-01,Stark,130000,6500,
    """
  stdout = """
    For 2026-10-01 to 2026-12-31, the statement paid 15,750.00.

      Direct value of corrections  4,300.00
      Effect on later deals          350.00
      Unexplained                      0.00
      Disputed amount              4,650.00

    CORRECTIONS, each starting from the ones before it

    1. 2026-10-05 Acme: shared deal credited in full
       See           deal list line 2, statement line 2
       Credit        80,000.00 -> 20,000.00
       Commission    4,000.00 -> 1,000.00
       Earned as     20,000.00 at 5%
       Direct value  -3,000.00
       Later deals   -2,400.00
         2026-12-01 Stark: -2,400.00
           was 15,000.00 at 5% + 100,000.00 at 8% + 15,000.00 at 12%
           now 75,000.00 at 5% + 55,000.00 at 8%

    2. 2026-10-19 Globex: later years not credited
       See           deal list line 3, statement line 3
       Credit        80,000.00 -> 120,000.00
       Commission    4,000.00 -> 6,000.00
       Earned as     120,000.00 at 5%
       Direct value  +2,000.00
       Later deals   +1,200.00
         2026-12-01 Stark: +1,200.00
           was 75,000.00 at 5% + 55,000.00 at 8%
           now 35,000.00 at 5% + 95,000.00 at 8%

    3. 2026-11-02 Hooli: only half credited
       See           deal list line 4, statement line 4
       Credit        25,000.00 -> 50,000.00
       Commission    1,250.00 -> 2,500.00
       Earned as     50,000.00 at 5%
       Direct value  +1,250.00
       Later deals   +1,550.00
         2026-12-01 Stark: +1,550.00
           was 35,000.00 at 5% + 95,000.00 at 8%
           now 10,000.00 at 5% + 100,000.00 at 8% + 20,000.00 at 12%

    4. 2026-12-01 Stark: not paid at the plan's rates
       See           deal list line 5, statement line 5
       Credit        130,000.00 -> 130,000.00
       Commission    6,850.00 -> 10,900.00
       Earned as     10,000.00 at 5% + 100,000.00 at 8% + 20,000.00 at 12%
       Direct value  +4,050.00
       Later deals   0.00

    PAIRS

      Line  Deal list  Date        Line  Statement  Date
         2  Acme       2026-10-05     2  Acme       2026-10-05
         3  Globex     2026-10-19     3  Globex     2026-10-19
         4  Hooli      2026-11-02     4  Hooli      2026-11-02
         5  Stark      2026-12-01     5  Stark      2026-12-01

    """
  check_report(listed, stated, stdout)
}
