// These tests run the real main on a simulated machine.
import server/scenarios { CommandResult, run_command, write_file }

const deals: [u8] = embed "../example/deals.csv"
const statement: [u8] = embed "../example/statement.csv"
const plan: [u8] = embed "../example/plan.json"
const inputs = "--deals d --statement s --plan p"

fn with_example(scene: fn()) {
  scenarios.run(main, autostart: false, files: [("d", deals), ("s", statement), ("p", plan)], scene)
}

fn refusal(message: Str) -> CommandResult {
  CommandResult { exit_code: 1, stderr: "dispute: {message}\n" }
}

// The corrections raise sales from 264,000 to 354,000, which adds 36,000 at 8% and 54,000 at 12%.
// The direct part of that is 45,000 at 5%, 25,000 at 8% and 20,000 at 12%.
test "the example's corrections explain 9,360.00 of a complaint" with scenarios {
  with_example(() => {
    ran = run_command("{inputs} --disputed 10,000")
    expect ran.exit_code == 0 and ran.stderr == ""
    expect ran.stdout.lines()[2..6] == [
      "  Direct value of corrections   6,650.00",
      "  Effect on later deals         2,710.00",
      "  Unexplained                     640.00",
      "  Disputed amount              10,000.00",
    ]
  })
}

test "a complaint of nothing or less is taken as it's given" with scenarios {
  amount = each("0.00", "-20.00")
  with_example(() => {
    ran = run_command("{inputs} --disputed {amount}")
    expect ran.stdout.lines()[5].words().list() == ["Disputed", "amount", amount]
  })
}

// At 100% the plan pays the deal's amount. Nothing may overflow at any corner of the limits.
test "the largest amounts get an exact report" with scenarios {
  most = 1_000_000_000_000_000
  opening = each(-most, most)
  amount = each(-most, most)
  (credit, commission) = each((most, 0), (-most, 0), (0, most), (0, -most))
  with_example(() => {
    write_file("d", "date,customer,amount,months,share\n2026-10-01,A,{amount},1200,\n")
    write_file("s", "date,customer,credit,commission\n2026-12-01,B,{credit},{commission}\n")
    write_file(
      "p",
      """
        \{"first_day": "2026-10-01", "last_day": "2026-12-31", "opening_sales": {opening},
          "quota": {most}, "base_rate": 100, "levels": [\{"quota_percent": 100, "rate": 100}],
          "later_years_percent": 100}
        """,
    )
    expect run_command(inputs).stdout.lines()[5].words().last()
      == "{(amount - commission).with_commas()}.00"
    expect run_command("{inputs} --disputed {-amount}").exit_code == 0
  })
}

test "a bad input is named, and no report is printed" with scenarios {
  with_example(() => {
    expect run_command("--deals x --statement s --plan p") == refusal("x: no such file or folder")
    write_file("s", "date,customer,credit,commission\n2026-10-01,A,1,000,50\n")
    expect run_command(inputs)
      == refusal("s: a row has a different number of cells than the header, on line 2")
    write_file("d", "date,customer,amount,months,share\n2026-10-01,A,lots,,\n")
    expect run_command(inputs) == refusal("d: line 2: amount must be an amount such as 1,234.50")
    write_file("p", plan.replace("200000", "0"))
    expect run_command(inputs) == refusal(`p: "quota": must be above 0`)
    write_file("p", plan.replace("150", "50"))
    expect run_command(inputs) == refusal("p: each level must be above the one before it")
  })
}

test "a wrong command line exits with 2" with scenarios {
  with_example(() => {
    expect run_command("--deals d").exit_code == 2
    expect run_command("{inputs} --disputed 1.005").exit_code == 2
    expect run_command("--help").stdout.contains("--disputed AMOUNT")
  })
}

test "a damaged file gets a report or a refusal" (position: u16, new_byte: u8?) with scenarios {
  (name, original) = each(("d", deals), ("s", statement), ("p", plan))
  var damaged = copy original
  at = Int(position) % damaged.size
  if new_byte is some(byte) { damaged[at] = byte } else { damaged.truncate(at) }
  with_example(() => {
    write_file(name, damaged)
    ran = run_command(inputs)
    if ran.stdout.is_empty() {
      expect ran.exit_code == 1 and ran.stderr.starts_with("dispute: {name}: ")
    } else {
      expect ran.exit_code == 0 and ran.stderr == ""
    }
  })
}

// Runs the command on these rows of the two files, under the example's plan.
fn check_report(listed: Str, stated: Str, expected: Str) {
  with_example(() => {
    write_file("d", "date,customer,amount,months,share,ref\n{listed}\n")
    write_file("s", "date,customer,credit,commission,ref\n{stated}\n")
    expect run_command(inputs) == CommandResult { exit_code: 0, stdout: expected }
  })
}

test "a line isn't taken off when its deal is listed just before the quarter" with scenarios {
  listed = "2026-09-29,Acme,10000,,,"
  stated = "2026-10-01,Acme,9000,450,"
  check_report(listed, stated, """
    For 2026-10-01 to 2026-12-31, the statement paid 450.00.

      Direct value of corrections   0.00
      Effect on later deals         0.00
      Unexplained                  50.00
      Disputed amount              50.00

    There are no corrections.

    UNEXPLAINED, with no correction made

    Rows dated outside the quarter, and lines they may explain: +50.00
      2026-09-29 Acme (deal list line 2): listed 10,000.00
      2026-10-01 Acme (statement line 2): credited 9,000.00, paid 450.00

    """)
}

test "a line dated before the quarter stands, and still counts toward the levels" with scenarios {
  listed = """
    2026-10-20,Globex,195000,,,
    2026-11-16,Initech,10000,,,
    """
  stated = """
    2026-09-28,Acme,9000,450,
    2026-10-20,Globex,195000,9870,
    """
  check_report(listed, stated, """
    For 2026-10-01 to 2026-12-31, the statement paid 10,320.00.

      Direct value of corrections   800.00
      Effect on later deals           0.00
      Unexplained                  -720.00
      Disputed amount                80.00

    CORRECTIONS, each starting from the ones before it

    1. 2026-11-16 Initech: missing from the statement
       See           deal list line 3
       Credit        0.00 -> 10,000.00
       Commission    0.00 -> 800.00
       Earned as     10,000.00 at 8%
       Direct value  +800.00
       Later deals   0.00

    UNEXPLAINED, with no correction made

    Rows dated outside the quarter, and lines they may explain: -720.00
      2026-09-28 Acme (statement line 2): credited 9,000.00, paid 450.00

    PAIRS

      Line  Deal list  Date        Line  Statement  Date
         2  Globex     2026-10-20     3  Globex     2026-10-20

    """)
}

test "a deal outside the quarter holds its customer's lines for 31 days" with scenarios {
  listed = """
    2026-09-30,Acme,10000,,,
    2027-01-04,Globex,20000,,,SO-7
    2027-01-05,Initech,30000,,,
    """
  stated = """
    2026-10-31,Acme Europe,9000,450,
    2026-11-01,Acme,8000,400,
    2026-12-30,Globex,7000,350,SO-8
    2026-12-30,Initech,6000,300,
    """
  check_report(listed, stated, """
    For 2026-10-01 to 2026-12-31, the statement paid 1,500.00.

      Direct value of corrections   -750.00
      Effect on later deals            0.00
      Unexplained                  2,250.00
      Disputed amount              1,500.00

    CORRECTIONS, each starting from the ones before it

    1. 2026-11-01 Acme: not on the deal list
       See           statement line 3
       Credit        8,000.00 -> 0.00
       Commission    400.00 -> 0.00
       Direct value  -400.00
       Later deals   0.00

    2. 2026-12-30 Globex: not on the deal list
       See           statement line 4
       Credit        7,000.00 -> 0.00
       Commission    350.00 -> 0.00
       Direct value  -350.00
       Later deals   0.00

    UNEXPLAINED, with no correction made

    Rows dated outside the quarter, and lines they may explain: +2,250.00
      2026-09-30 Acme (deal list line 2): listed 10,000.00
      2026-10-31 Acme Europe (statement line 2): credited 9,000.00, paid 450.00
      2026-12-30 Initech (statement line 5): credited 6,000.00, paid 300.00
      2027-01-04 Globex (deal list line 3): listed 20,000.00
      2027-01-05 Initech (deal list line 4): listed 30,000.00

    """)
}

test "N/A neither pairs two rows nor keeps two apart" with scenarios {
  listed = """
    2026-10-05,Acme,20000,,,N/A
    2026-10-12,Globex,30000,,,N/A
    """
  stated = """
    2026-10-06,Acme,20000,1000,SO-1
    2026-12-01,Initech,30000,1500,N/A
    """
  check_report(listed, stated, """
    For 2026-10-01 to 2026-12-31, the statement paid 2,500.00.

      Direct value of corrections  0.00
      Effect on later deals        0.00
      Unexplained                  0.00
      Disputed amount              0.00

    CORRECTIONS, each starting from the ones before it

    1. 2026-10-12 Globex: missing from the statement
       See           deal list line 3
       Credit        0.00 -> 30,000.00
       Commission    0.00 -> 1,500.00
       Earned as     30,000.00 at 5%
       Direct value  +1,500.00
       Later deals   0.00

    2. 2026-12-01 Initech: not on the deal list
       See           statement line 3
       Credit        30,000.00 -> 0.00
       Commission    1,500.00 -> 0.00
       Direct value  -1,500.00
       Later deals   0.00

    PAIRS

      Line  Deal list  Date        Line  Statement  Date
         2  Acme       2026-10-05     2  Acme       2026-10-06

    """)
}

test "refs are compared by their letters and their numbers" with scenarios {
  listed = """
    2026-10-05,Acme,20000,,,4711
    2026-10-12,Google,30000,,,so 71
    2026-11-02,Globex,12000,,,12-3
    2026-11-20,Hooli,7000,,,-
    2026-12-01,Initech,8000,,,tbd
    2026-12-08,Stark,9000,,,000
    """
  stated = """
    2026-10-06,Acme,20000,1000,0004711
    2026-10-22,Alphabet,30000,1500,SO-0071
    2026-11-02,Globex,12000,600,1-23
    2026-11-21,Hooli,7000,350,SO-80
    2026-12-02,Initech,8000,400,SO-81
    2026-12-09,Stark,9000,450,SO-82
    """
  check_report(listed, stated, """
    For 2026-10-01 to 2026-12-31, the statement paid 4,300.00.

      Direct value of corrections  0.00
      Effect on later deals        0.00
      Unexplained                  0.00
      Disputed amount              0.00

    CORRECTIONS, each starting from the ones before it

    1. 2026-11-02 Globex: not on the deal list
       See           statement line 4
       Credit        12,000.00 -> 0.00
       Commission    600.00 -> 0.00
       Direct value  -600.00
       Later deals   0.00

    2. 2026-11-02 Globex: missing from the statement
       See           deal list line 4
       Credit        0.00 -> 12,000.00
       Commission    0.00 -> 600.00
       Earned as     12,000.00 at 5%
       Direct value  +600.00
       Later deals   0.00

    PAIRS

      Line  Deal list  Date        Line  Statement  Date
         2  Acme       2026-10-05     2  Acme       2026-10-06
         3  Google     2026-10-12     3  Alphabet   2026-10-22
         5  Hooli      2026-11-20     5  Hooli      2026-11-21
         6  Initech    2026-12-01     6  Initech    2026-12-02
         7  Stark      2026-12-08     7  Stark      2026-12-09

    """)
}

test "a name inside another pairs, so a chargeback can't get its deal paid again" with scenarios {
  listed = "2026-10-05,Disney,20000,,,"
  stated = """
    2026-10-12,The Walt Disney Company,20000,1000,
    2026-11-02,The Walt Disney Company,-2000,-100,
    """
  check_report(listed, stated, """
    For 2026-10-01 to 2026-12-31, the statement paid 900.00.

      Direct value of corrections    0.00
      Effect on later deals          0.00
      Unexplained                  100.00
      Disputed amount              100.00

    There are no corrections.

    UNEXPLAINED, with no correction made

    Chargebacks and bonuses that only the statement has, and lines they may offset: +100.00
      2026-11-02 The Walt Disney Company (statement line 3): credited -2,000.00, paid -100.00

    PAIRS

      Line  Deal list  Date        Line  Statement                Date
         2  Disney     2026-10-05     2  The Walt Disney Company  2026-10-12

    """)
}

test "a name inside another has to be whole words, and can be in a tie" with scenarios {
  listed = """
    2026-10-05,Eli Lilly and Company,20000,,,
    2026-11-09,Chase,14000,,,
    2026-12-01,Deere,6000,,,
    """
  stated = """
    2026-10-15,Lilly,18000,900,
    2026-11-19,Purchase Partners,14000,700,
    2026-11-26,John Deere Canada,6000,300,
    2026-12-06,John Deere Financial,6000,300,
    """
  check_report(listed, stated, """
    For 2026-10-01 to 2026-12-31, the statement paid 2,200.00.

      Direct value of corrections   100.00
      Effect on later deals           0.00
      Unexplained                  -300.00
      Disputed amount              -200.00

    CORRECTIONS, each starting from the ones before it

    1. 2026-10-15 Lilly: the amounts differ
       See           deal list line 2, statement line 2
       Credit        18,000.00 -> 20,000.00
       Commission    900.00 -> 1,000.00
       Earned as     20,000.00 at 5%
       Direct value  +100.00
       Later deals   0.00

    2. 2026-11-09 Chase: missing from the statement
       See           deal list line 3
       Credit        0.00 -> 14,000.00
       Commission    0.00 -> 700.00
       Earned as     14,000.00 at 5%
       Direct value  +700.00
       Later deals   0.00

    3. 2026-11-19 Purchase Partners: not on the deal list
       See           statement line 3
       Credit        14,000.00 -> 0.00
       Commission    700.00 -> 0.00
       Direct value  -700.00
       Later deals   0.00

    UNEXPLAINED, with no correction made

    Unresolved between equally plausible partners (a shared ref settles a pair): -300.00
      2026-11-26 John Deere Canada (statement line 4): credited 6,000.00, paid 300.00
      2026-12-01 Deere (deal list line 4): listed 6,000.00
        could be statement line 4 or 5
      2026-12-06 John Deere Financial (statement line 5): credited 6,000.00, paid 300.00

    PAIRS

      Line  Deal list              Date        Line  Statement  Date
         2  Eli Lilly and Company  2026-10-05     2  Lilly      2026-10-15

    """)
}

// Runs the command on these rows of the three files, under the example's plan.
fn check_decided(listed: Str, stated: Str, decided: Str, expected: CommandResult, more: Str = "") {
  with_example(() => {
    write_file("d", "date,customer,amount,months,share,ref\n{listed}\n")
    write_file("s", "date,customer,credit,commission,ref\n{stated}\n")
    write_file("decisions.csv", "decision,deals,lines,reason\n{decided}\n")
    expect run_command("{inputs} --decisions decisions.csv {more}") == expected
  })
}

test "a line can't be in two pairs" with scenarios {
  check_decided(
    "2026-10-05,Acme,10000,,,\n2026-10-06,Acme,10000,,,",
    "2026-10-07,Acme,10000,500,",
    "pair,2,2,First order\npair,3,2,Second order",
    refusal("decisions.csv: line 3: one of these rows is already in the pair on line 2"),
  )
}

test "a pair can't net a chargeback against its sale" with scenarios {
  check_decided(
    "2026-10-05,Acme,10000,,,",
    "2026-10-06,Acme,10000,500,\n2026-11-06,Acme,-2000,-100,",
    "pair,2,2 3,Net of the return",
    refusal("decisions.csv: line 2: a pair can't join a sale to a refund or a chargeback"),
  )
}

test "two upholds can't reach one automatic pair" with scenarios {
  check_decided(
    "2026-10-05,Acme,10000,,,",
    "2026-10-06,Acme,9000,450,",
    "uphold,2,,Discounted\nuphold,,2,As booked",
    refusal("decisions.csv: line 3: this reaches a row that's already upheld on line 2"),
  )
}

test "a file with no decisions changes nothing, and one that's missing is refused" with scenarios {
  with_example(() => {
    expect run_command("{inputs} --decisions x") == refusal("x: no such file or folder")
    write_file("x", "decision,deals,lines,reason\n,,,\n")
    expect run_command("{inputs} --decisions x") == run_command(inputs)
  })
}

test "a deal that was booked as two orders needs no correction" with scenarios {
  listed = "2026-10-05,Acme,100000,,,"
  stated = """
    2026-10-06,Acme Software,70000,3500,SO-1
    2026-11-20,Acme Services,30000,1500,SO-2
    """
  decided = "pair,2,2 3,Booked as license and services"
  stdout = """
    For 2026-10-01 to 2026-12-31, the statement paid 5,000.00.

      Direct value of corrections  0.00
      Effect on later deals        0.00
      Unexplained                  0.00
      Disputed amount              0.00

    There are no corrections.

    DECISIONS

    Line 2, pair: Booked as license and services
      2026-10-05 Acme (deal list line 2): listed 100,000.00
      2026-10-06 Acme Software (statement line 2): credited 70,000.00, paid 3,500.00
      2026-11-20 Acme Services (statement line 3): credited 30,000.00, paid 1,500.00

    PAIRS

      Line  Deal list  Date        Line  Statement      Date
         2  Acme       2026-10-05     2  Acme Software  2026-10-06
         2  Acme       2026-10-05     3  Acme Services  2026-11-20

    """
  check_decided(listed, stated, decided, CommandResult { exit_code: 0, stdout })
}

test "a deal's credit fills its lines in date order" with scenarios {
  listed = """
    2026-10-05,Acme,190000,,,
    2026-11-02,Globex,30000,,,
    """
  stated = """
    2026-10-20,Acme,50000,2500,
    2026-10-06,Acme,120000,6000,
    2026-11-03,Globex,20000,1000,
    2026-11-10,Globex,15000,900,
    2026-11-17,Globex,5000,400,
    """
  decided = """
    pair,2,2 3,Two orders
    pair,3,6 4 5,Three sites
    """
  stdout = """
    For 2026-10-01 to 2026-12-31, the statement paid 10,800.00.

      Direct value of corrections  200.00
      Effect on later deals        600.00
      Unexplained                    0.00
      Disputed amount              800.00

    CORRECTIONS, each starting from the ones before it

    1. 2026-10-20 Acme: the amounts differ
       See           deal list line 2, statement line 2
       Credit        50,000.00 -> 70,000.00
       Commission    2,500.00 -> 3,500.00
       Earned as     70,000.00 at 5%
       Direct value  +1,000.00
       Later deals   +600.00
         2026-11-03 Globex: +300.00
           was 20,000.00 at 5%
           now 10,000.00 at 5% + 10,000.00 at 8%
         2026-11-10 Globex: +300.00
           was 10,000.00 at 5% + 5,000.00 at 8%
           now 15,000.00 at 8%

    2. 2026-11-10 Globex: the amounts differ
       See           deal list line 3, statement line 5
       Credit        15,000.00 -> 10,000.00
       Commission    1,200.00 -> 800.00
       Earned as     10,000.00 at 8%
       Direct value  -400.00
       Later deals   0.00

    3. 2026-11-17 Globex: the amounts differ
       See           deal list line 3, statement line 6
       Credit        5,000.00 -> 0.00
       Commission    400.00 -> 0.00
       Direct value  -400.00
       Later deals   0.00

    DECISIONS

    Line 2, pair: Two orders
      2026-10-05 Acme (deal list line 2): listed 190,000.00
      2026-10-20 Acme (statement line 2): credited 50,000.00, paid 2,500.00
      2026-10-06 Acme (statement line 3): credited 120,000.00, paid 6,000.00

    Line 3, pair: Three sites
      2026-11-02 Globex (deal list line 3): listed 30,000.00
      2026-11-03 Globex (statement line 4): credited 20,000.00, paid 1,000.00
      2026-11-10 Globex (statement line 5): credited 15,000.00, paid 900.00
      2026-11-17 Globex (statement line 6): credited 5,000.00, paid 400.00

    PAIRS

      Line  Deal list  Date        Line  Statement  Date
         2  Acme       2026-10-05     3  Acme       2026-10-06
         2  Acme       2026-10-05     2  Acme       2026-10-20
         3  Globex     2026-11-02     4  Globex     2026-11-03
         3  Globex     2026-11-02     5  Globex     2026-11-10
         3  Globex     2026-11-02     6  Globex     2026-11-17

    """
  check_decided(listed, stated, decided, CommandResult { exit_code: 0, stdout })
}

test "two deals may be one line" with scenarios {
  listed = """
    2026-10-05,Google,20000,,,OPP-7
    2026-10-07,YouTube,36000,36,50%,OPP-8
    """
  stated = "2026-10-30,Alphabet Inc,26000,1300,SO-44"
  decided = "pair,2 3,2,\"One order, for both\""
  stdout = """
    For 2026-10-01 to 2026-12-31, the statement paid 1,300.00.

      Direct value of corrections  150.00
      Effect on later deals          0.00
      Unexplained                    0.00
      Disputed amount              150.00

    CORRECTIONS, each starting from the ones before it

    1. 2026-10-30 Alphabet Inc: the amounts differ
       See           deal list line 2, deal list line 3, statement line 2
       Credit        26,000.00 -> 29,000.00
       Commission    1,300.00 -> 1,450.00
       Earned as     29,000.00 at 5%
       Direct value  +150.00
       Later deals   0.00

    DECISIONS

    Line 2, pair: One order, for both
      2026-10-05 Google (deal list line 2): listed 20,000.00
      2026-10-07 YouTube (deal list line 3): listed 9,000.00
      2026-10-30 Alphabet Inc (statement line 2): credited 26,000.00, paid 1,300.00

    PAIRS

      Line  Deal list  Date        Line  Statement     Date
         2  Google     2026-10-05     2  Alphabet Inc  2026-10-30
         3  YouTube    2026-10-07     2  Alphabet Inc  2026-10-30

    """
  check_decided(listed, stated, decided, CommandResult { exit_code: 0, stdout })
}

test "a false pair is parted, and its line upheld" with scenarios {
  listed = "2026-10-05,Initech,10000,,,"
  stated = "2026-10-06,Hooli,10000,500,"
  decided = """
    apart,2,2,Different customers
    uphold,,2,Left off the list by mistake
    """
  stdout = """
    For 2026-10-01 to 2026-12-31, the statement paid 500.00.

      Direct value of corrections   500.00
      Effect on later deals           0.00
      Upheld as stated             -500.00
      Unexplained                     0.00
      Disputed amount                 0.00

    CORRECTIONS, each starting from the ones before it

    1. 2026-10-05 Initech: missing from the statement
       See           deal list line 2
       Credit        0.00 -> 10,000.00
       Commission    0.00 -> 500.00
       Earned as     10,000.00 at 5%
       Direct value  +500.00
       Later deals   0.00

    DECISIONS

    Line 2, apart: Different customers
      2026-10-05 Initech (deal list line 2): listed 10,000.00
      2026-10-06 Hooli (statement line 2): credited 10,000.00, paid 500.00

    Line 3, uphold, -500.00: Left off the list by mistake
      2026-10-06 Hooli (statement line 2): credited 10,000.00, paid 500.00

    """
  check_decided(listed, stated, decided, CommandResult { exit_code: 0, stdout })
}

test "upheld rows get no correction, and have their own total" with scenarios {
  listed = """
    2026-10-05,Acme,180000,,,
    2026-10-14,Initech,15000,,,
    2026-11-09,Globex,40000,,,
    2026-12-01,Hooli,10000,,,
    """
  stated = """
    2026-10-06,Acme,180000,9000,
    2026-11-10,Globex,20000,1000,
    2026-12-15,Q4 contest,0,750,
    """
  decided = """
    uphold,5,,Not signed until January
    uphold,4,,Shared with the west region
    uphold,,4,Contest prize
    """
  stdout = """
    For 2026-10-01 to 2026-12-31, the statement paid 10,750.00.

      Direct value of corrections    750.00
      Effect on later deals          450.00
      Upheld as stated             1,650.00
      Unexplained                  1,150.00
      Disputed amount              4,000.00

    CORRECTIONS, each starting from the ones before it

    1. 2026-10-14 Initech: missing from the statement
       See           deal list line 3
       Credit        0.00 -> 15,000.00
       Commission    0.00 -> 750.00
       Earned as     15,000.00 at 5%
       Direct value  +750.00
       Later deals   +450.00
         2026-11-10 Globex: +450.00
           was 20,000.00 at 5%
           now 5,000.00 at 5% + 15,000.00 at 8%

    UNEXPLAINED, with no correction made

    The complaint asks for more than the deal list implies: +1,150.00

    DECISIONS

    Line 2, uphold, +800.00: Not signed until January
      2026-12-01 Hooli (deal list line 5): listed 10,000.00

    Line 3, uphold, +1,600.00: Shared with the west region
      2026-11-09 Globex (deal list line 4): listed 40,000.00
      2026-11-10 Globex (statement line 3): credited 20,000.00, paid 1,000.00

    Line 4, uphold, -750.00: Contest prize
      2026-12-15 Q4 contest (statement line 4): credited 0.00, paid 750.00

    PAIRS

      Line  Deal list  Date        Line  Statement  Date
         2  Acme       2026-10-05     2  Acme       2026-10-06
         4  Globex     2026-11-09     3  Globex     2026-11-10

    """
  check_decided(listed, stated, decided, CommandResult { exit_code: 0, stdout }, "--disputed 4000")
}

test "an upheld chargeback still holds a decided pair's reduction" with scenarios {
  listed = """
    2026-11-20,Umbrella,12000,,,
    2026-10-05,Acme,9000,,,
    """
  stated = """
    2026-10-06,Acme,6000,300,
    2026-10-07,Acme,4000,200,
    2026-11-19,Umbrella East,12000,600,
    2026-11-21,Umbrella West,12000,600,
    2026-12-01,Acme,-1000,-50,
    """
  decided = """
    pair,2,4,The east office signed
    pair,3,2 3,Two orders
    uphold,,6,Seats returned
    """
  stdout = """
    For 2026-10-01 to 2026-12-31, the statement paid 1,650.00.

      Direct value of corrections  -600.00
      Effect on later deals           0.00
      Upheld as stated               50.00
      Unexplained                   -50.00
      Disputed amount              -600.00

    CORRECTIONS, each starting from the ones before it

    1. 2026-11-21 Umbrella West: not on the deal list
       See           statement line 5
       Credit        12,000.00 -> 0.00
       Commission    600.00 -> 0.00
       Direct value  -600.00
       Later deals   0.00

    UNEXPLAINED, with no correction made

    Chargebacks and bonuses that only the statement has, and lines they may offset: -50.00
      2026-10-07 Acme (deal list line 3, statement line 3): listed 3,000.00, credited 4,000.00

    DECISIONS

    Line 2, pair: The east office signed
      2026-11-20 Umbrella (deal list line 2): listed 12,000.00
      2026-11-19 Umbrella East (statement line 4): credited 12,000.00, paid 600.00

    Line 3, pair: Two orders
      2026-10-05 Acme (deal list line 3): listed 9,000.00
      2026-10-06 Acme (statement line 2): credited 6,000.00, paid 300.00
      2026-10-07 Acme (statement line 3): credited 4,000.00, paid 200.00

    Line 4, uphold, +50.00: Seats returned
      2026-12-01 Acme (statement line 6): credited -1,000.00, paid -50.00

    PAIRS

      Line  Deal list  Date        Line  Statement      Date
         3  Acme       2026-10-05     2  Acme           2026-10-06
         3  Acme       2026-10-05     3  Acme           2026-10-07
         2  Umbrella   2026-11-20     4  Umbrella East  2026-11-19

    """
  check_decided(listed, stated, decided, CommandResult { exit_code: 0, stdout })
}

test "an accepted deal from before the quarter raises later deals' rates" with scenarios {
  listed = """
    2026-09-30,Initech,40000,,,
    2026-10-12,Acme,150000,,,
    2026-11-16,Globex,70000,,,
    """
  stated = """
    2026-10-13,Acme Inc,150000,7500,
    2026-11-17,Globex LLC,70000,4100,
    """
  decided = "accept,2,,The manager moved it into this quarter"
  stdout = """
    For 2026-10-01 to 2026-12-31, the statement paid 11,600.00.

      Direct value of corrections  2,000.00
      Effect on later deals        1,200.00
      Unexplained                      0.00
      Disputed amount              3,200.00

    CORRECTIONS, each starting from the ones before it

    1. 2026-09-30 Initech: missing from the statement
       See           deal list line 2
       Credit        0.00 -> 40,000.00
       Commission    0.00 -> 2,000.00
       Earned as     40,000.00 at 5%
       Direct value  +2,000.00
       Later deals   +1,200.00
         2026-11-17 Globex LLC: +1,200.00
           was 50,000.00 at 5% + 20,000.00 at 8%
           now 10,000.00 at 5% + 60,000.00 at 8%

    DECISIONS

    Line 2, accept: The manager moved it into this quarter
      2026-09-30 Initech (deal list line 2): listed 40,000.00

    PAIRS

      Line  Deal list  Date        Line  Statement   Date
         3  Acme       2026-10-12     2  Acme Inc    2026-10-13
         4  Globex     2026-11-16     3  Globex LLC  2026-11-17

    """
  check_decided(listed, stated, decided, CommandResult { exit_code: 0, stdout })
}

test "a deal after the quarter is accepted, and another stays unexplained" with scenarios {
  listed = """
    2026-10-12,Acme,150000,,,
    2026-11-16,Globex,70000,,,
    2027-01-02,Hooli,360000,36,50%,
    2027-01-06,Wonka,10000,,,
    """
  stated = """
    2026-10-13,Acme Inc,150000,7500,
    2026-11-17,Globex LLC,70000,4100,
    """
  decided = "ACCEPT,4,,Signed late because of our own delay"
  stdout = """
    For 2026-10-01 to 2026-12-31, the statement paid 11,600.00.

      Direct value of corrections  7,600.00
      Effect on later deals            0.00
      Unexplained                  1,400.00
      Disputed amount              9,000.00

    CORRECTIONS, each starting from the ones before it

    1. 2027-01-02 Hooli: missing from the statement
       See           deal list line 4
       Credit        0.00 -> 90,000.00
       Commission    0.00 -> 7,600.00
       Earned as     80,000.00 at 8% + 10,000.00 at 12%
       Direct value  +7,600.00
       Later deals   0.00

    UNEXPLAINED, with no correction made

    Rows dated outside the quarter, and lines they may explain: +1,200.00
      2027-01-06 Wonka (deal list line 5): listed 10,000.00

    The complaint asks for more than the deal list implies: +200.00

    DECISIONS

    Line 2, accept: Signed late because of our own delay
      2027-01-02 Hooli (deal list line 4): listed 90,000.00

    PAIRS

      Line  Deal list  Date        Line  Statement   Date
         2  Acme       2026-10-12     2  Acme Inc    2026-10-13
         3  Globex     2026-11-16     3  Globex LLC  2026-11-17

    """
  check_decided(listed, stated, decided, CommandResult { exit_code: 0, stdout }, "--disputed 9000")
}

test "an accept may name several deals, and one that's already missing" with scenarios {
  listed = """
    2026-09-29,Initech,20000,,,
    2026-10-12,Acme,150000,,,
    2026-11-16,Globex,70000,,,
    2026-12-01,Hooli,10000,,,
    2027-01-06,Wonka,10000,,,
    """
  stated = """
    2026-10-13,Acme Inc,150000,7500,
    2026-11-17,Globex LLC,70000,4100,
    """
  decided = """
    uphold,6,,It belongs to next quarter
    accept,5 2,,Both contracts were checked
    """
  stdout = """
    For 2026-10-01 to 2026-12-31, the statement paid 11,600.00.

      Direct value of corrections  1,800.00
      Effect on later deals          600.00
      Upheld as stated               800.00
      Unexplained                      0.00
      Disputed amount              3,200.00

    CORRECTIONS, each starting from the ones before it

    1. 2026-09-29 Initech: missing from the statement
       See           deal list line 2
       Credit        0.00 -> 20,000.00
       Commission    0.00 -> 1,000.00
       Earned as     20,000.00 at 5%
       Direct value  +1,000.00
       Later deals   +600.00
         2026-11-17 Globex LLC: +600.00
           was 50,000.00 at 5% + 20,000.00 at 8%
           now 30,000.00 at 5% + 40,000.00 at 8%

    2. 2026-12-01 Hooli: missing from the statement
       See           deal list line 5
       Credit        0.00 -> 10,000.00
       Commission    0.00 -> 800.00
       Earned as     10,000.00 at 8%
       Direct value  +800.00
       Later deals   0.00

    DECISIONS

    Line 2, uphold, +800.00: It belongs to next quarter
      2027-01-06 Wonka (deal list line 6): listed 10,000.00

    Line 3, accept: Both contracts were checked
      2026-09-29 Initech (deal list line 2): listed 20,000.00
      2026-12-01 Hooli (deal list line 5): listed 10,000.00

    PAIRS

      Line  Deal list  Date        Line  Statement   Date
         3  Acme       2026-10-12     2  Acme Inc    2026-10-13
         4  Globex     2026-11-16     3  Globex LLC  2026-11-17

    """
  check_decided(listed, stated, decided, CommandResult { exit_code: 0, stdout })
}

test "an accepted refund lowers the commission" with scenarios {
  listed = """
    2026-09-28,Initech,-30000,,,
    2026-10-12,Acme,150000,,,
    2026-11-16,Globex,70000,,,
    """
  stated = """
    2026-10-13,Acme Inc,150000,7500,
    2026-11-17,Globex LLC,70000,4100,
    """
  decided = "accept,2,,The refund was missed last quarter"
  stdout = """
    For 2026-10-01 to 2026-12-31, the statement paid 11,600.00.

      Direct value of corrections  -1,500.00
      Effect on later deals          -600.00
      Unexplained                       0.00
      Disputed amount              -2,100.00

    CORRECTIONS, each starting from the ones before it

    1. 2026-09-28 Initech: missing from the statement
       See           deal list line 2
       Credit        0.00 -> -30,000.00
       Commission    0.00 -> -1,500.00
       Earned as     -(30,000.00 at 5%)
       Direct value  -1,500.00
       Later deals   -600.00
         2026-11-17 Globex LLC: -600.00
           was 50,000.00 at 5% + 20,000.00 at 8%
           now 70,000.00 at 5%

    DECISIONS

    Line 2, accept: The refund was missed last quarter
      2026-09-28 Initech (deal list line 2): listed -30,000.00

    PAIRS

      Line  Deal list  Date        Line  Statement   Date
         3  Acme       2026-10-12     2  Acme Inc    2026-10-13
         4  Globex     2026-11-16     3  Globex LLC  2026-11-17

    """
  check_decided(listed, stated, decided, CommandResult { exit_code: 0, stdout })
}

test "a deal can be accepted once it's apart from its automatic partner" with scenarios {
  listed = """
    2026-09-30,Initech,12000,,,
    2026-10-12,Acme,150000,,,
    """
  stated = """
    2026-10-01,Wonka Ltd,12000,600,
    2026-10-13,Acme Inc,150000,7500,
    """
  decided = """
    accept,2,,The manager moved it into this quarter
    apart,2,2,Different customers
    uphold,,2,Left off the list
    """
  stdout = """
    For 2026-10-01 to 2026-12-31, the statement paid 8,100.00.

      Direct value of corrections   600.00
      Effect on later deals           0.00
      Upheld as stated             -600.00
      Unexplained                     0.00
      Disputed amount                 0.00

    CORRECTIONS, each starting from the ones before it

    1. 2026-09-30 Initech: missing from the statement
       See           deal list line 2
       Credit        0.00 -> 12,000.00
       Commission    0.00 -> 600.00
       Earned as     12,000.00 at 5%
       Direct value  +600.00
       Later deals   0.00

    DECISIONS

    Line 2, accept: The manager moved it into this quarter
      2026-09-30 Initech (deal list line 2): listed 12,000.00

    Line 3, apart: Different customers
      2026-09-30 Initech (deal list line 2): listed 12,000.00
      2026-10-01 Wonka Ltd (statement line 2): credited 12,000.00, paid 600.00

    Line 4, uphold, -600.00: Left off the list
      2026-10-01 Wonka Ltd (statement line 2): credited 12,000.00, paid 600.00

    PAIRS

      Line  Deal list  Date        Line  Statement  Date
         3  Acme       2026-10-12     3  Acme Inc   2026-10-13

    """
  check_decided(listed, stated, decided, CommandResult { exit_code: 0, stdout })
}

test "a deal that was paired automatically can't be accepted" with scenarios {
  listed = """
    2026-10-12,Acme,150000,,,
    2026-11-16,Globex,70000,,,
    """
  stated = """
    2026-10-13,Acme Inc,150000,7500,
    2026-11-17,Globex LLC,70000,4100,
    """
  decided = "accept,3,,The contract was checked"
  message = "line 2: deal list line 3 can't be accepted, since it's paired with statement line 3"
  check_decided(listed, stated, decided, refusal("decisions.csv: {message}"))
}

test "an accept can't name a line" with scenarios {
  listed = """
    2026-09-30,Initech,40000,,,
    2026-10-12,Acme,150000,,,
    2026-11-16,Globex,70000,,,
    """
  stated = """
    2026-10-13,Acme Inc,150000,7500,
    2026-11-17,Globex LLC,70000,4100,
    """
  decided = "accept,2,2,The manager moved it into this quarter"
  message = "line 2: an accept needs a deal, and can't name a line"
  check_decided(listed, stated, decided, refusal("decisions.csv: {message}"))
}

test "a deal can't be both accepted and upheld" with scenarios {
  listed = """
    2026-09-30,Initech,40000,,,
    2026-10-12,Acme,150000,,,
    2026-11-16,Globex,70000,,,
    """
  stated = """
    2026-10-13,Acme Inc,150000,7500,
    2026-11-17,Globex LLC,70000,4100,
    """
  decided = """
    accept,2,,The manager moved it into this quarter
    uphold,2,,It was paid last quarter
    """
  message = "line 3: an accept shares a deal with another accept, a pair or an uphold, with line 2"
  check_decided(listed, stated, decided, refusal("decisions.csv: {message}"))
}

test "an accept can't pay a deal that the statement may have paid in part" with scenarios {
  check_decided(
    "2026-09-30,Initech,40000,,,",
    "2026-10-01,Acme,100,5,\n2026-10-02,Initech,38000,1900,",
    "accept,2,,The manager moved it into this quarter",
    refusal(
      "decisions.csv: line 2: deal list line 2 can't be accepted while it could be statement "
        + "line 3, so pair them instead or record that they're apart"
    ),
  )
}

test "an upheld line that was already paid at the higher rate doesn't get it again" with scenarios {
  listed = """
    2026-10-05,Initech,200000,,,
    2026-11-20,Umbrella,50000,,,
    2026-12-01,Hooli,10000,,,
    """
  stated = """
    2026-11-20,Umbrella,50000,4000,
    2026-12-01,Hooli,10000,500.01,
    """
  decided = """
    uphold,,2 3,Both were checked
    """
  stdout = """
    For 2026-10-01 to 2026-12-31, the statement paid 4,500.01.

      Direct value of corrections  10,000.00
      Effect on later deals           300.00
      Upheld as stated                 -0.01
      Unexplained                       0.00
      Disputed amount              10,299.99

    CORRECTIONS, each starting from the ones before it

    1. 2026-10-05 Initech: missing from the statement
       See           deal list line 2
       Credit        0.00 -> 200,000.00
       Commission    0.00 -> 10,000.00
       Earned as     200,000.00 at 5%
       Direct value  +10,000.00
       Later deals   +300.00
         2026-12-01 Hooli: +300.00
           was 10,000.00 at 5%
           now 10,000.00 at 8%

    DECISIONS

    Line 2, uphold, -0.01: Both were checked
      2026-11-20 Umbrella (deal list line 3): listed 50,000.00
      2026-12-01 Hooli (deal list line 4): listed 10,000.00
      2026-11-20 Umbrella (statement line 2): credited 50,000.00, paid 4,000.00
      2026-12-01 Hooli (statement line 3): credited 10,000.00, paid 500.01

    PAIRS

      Line  Deal list  Date        Line  Statement  Date
         3  Umbrella   2026-11-20     2  Umbrella   2026-11-20
         4  Hooli      2026-12-01     3  Hooli      2026-12-01

    """
  check_decided(listed, stated, decided, CommandResult { exit_code: 0, stdout })
}

test "a rightly paid line isn't taken off over a spelling" with scenarios {
  listed = """
    2026-09-30,Acme - West,40000,,,
    2026-10-05,Pepsi-Co,30000,,,
    2026-10-20,The Trade Desk,20000,,,
    2026-11-02,Bank-of-America,15000,,,
    """
  stated = """
    2026-10-10,Acme Corp - West,40000,2000,
    2026-10-15,PepsiCo,30000,1500,
    2026-10-30,TTD,20000,1000,
    2026-11-12,BankofAmerica,15000,750,
    """
  check_report(listed, stated, """
    For 2026-10-01 to 2026-12-31, the statement paid 5,250.00.

      Direct value of corrections  0.00
      Effect on later deals        0.00
      Unexplained                  0.00
      Disputed amount              0.00

    There are no corrections.

    PAIRS

      Line  Deal list        Date        Line  Statement         Date
         2  Acme - West      2026-09-30     2  Acme Corp - West  2026-10-10
         3  Pepsi-Co         2026-10-05     3  PepsiCo           2026-10-15
         4  The Trade Desk   2026-10-20     4  TTD               2026-10-30
         5  Bank-of-America  2026-11-02     5  BankofAmerica     2026-11-12

    """)
}

test "a chargeback isn't taken twice under a third name" with scenarios {
  listed = """
    2026-10-05,Google,10000,,,SO-1
    2026-10-20,Google,80000,,,SO-2
    """
  stated = """
    2026-10-05,Alphabet,10000,500,SO-1
    2026-10-20,YouTube,100000,5000,SO-2
    2026-11-05,Alphabet,-20000,-1000,
    """
  check_report(listed, stated, """
    For 2026-10-01 to 2026-12-31, the statement paid 4,500.00.

      Direct value of corrections  0.00
      Effect on later deals        0.00
      Unexplained                  0.00
      Disputed amount              0.00

    There are no corrections.

    UNEXPLAINED, with no correction made

    Chargebacks and bonuses that only the statement has, and lines they may offset: 0.00
      2026-10-20 YouTube (deal list line 3, statement line 3): listed 80,000.00, credited 100,000.00
      2026-11-05 Alphabet (statement line 4): credited -20,000.00, paid -1,000.00

    PAIRS

      Line  Deal list  Date        Line  Statement  Date
         2  Google     2026-10-05     2  Alphabet   2026-10-05
         3  Google     2026-10-20     3  YouTube    2026-10-20

    """)
}

test "an accepted refund can't repeat a chargeback, even an upheld one" with scenarios {
  listed = """
    2026-09-30,Acme,-30000,,,
    2026-10-01,Globex,80000,,,
    """
  stated = """
    2026-10-01,Globex,80000,4000,
    2026-10-02,Acme,-28000,-1400,
    """
  decided = """
    uphold,,3,A real return
    accept,2,,The refund was missed last quarter
    """
  message = "line 3: deal list line 2 can't be accepted while it could be statement line 3, "
    + "so pair them instead or record that they're apart"
  check_decided(listed, stated, decided, refusal("decisions.csv: {message}"))
}

test "a refund can be accepted past chargebacks that are apart or have other refs" with scenarios {
  listed = """
    2026-10-05,Acme,80000,,,
    2026-11-05,Acme,-10000,,,SO-4
    """
  stated = """
    2026-10-05,Acme,80000,4000,
    2026-12-20,Acme,-9500,-475,
    2026-12-22,Acme,-2000,-100,SO-7
    """
  decided = """
    accept,3,,The credit note was checked
    apart,3,3,Another return
    """
  stdout = """
    For 2026-10-01 to 2026-12-31, the statement paid 3,425.00.

      Direct value of corrections  -500.00
      Effect on later deals           0.00
      Unexplained                   575.00
      Disputed amount                75.00

    CORRECTIONS, each starting from the ones before it

    1. 2026-11-05 Acme: missing from the statement
       See           deal list line 3
       Credit        0.00 -> -10,000.00
       Commission    0.00 -> -500.00
       Earned as     -(10,000.00 at 5%)
       Direct value  -500.00
       Later deals   0.00

    UNEXPLAINED, with no correction made

    Chargebacks and bonuses that only the statement has, and lines they may offset: +575.00
      2026-12-20 Acme (statement line 3): credited -9,500.00, paid -475.00
      2026-12-22 Acme (statement line 4): credited -2,000.00, paid -100.00

    DECISIONS

    Line 2, accept: The credit note was checked
      2026-11-05 Acme (deal list line 3): listed -10,000.00

    Line 3, apart: Another return
      2026-11-05 Acme (deal list line 3): listed -10,000.00
      2026-12-20 Acme (statement line 3): credited -9,500.00, paid -475.00

    PAIRS

      Line  Deal list  Date        Line  Statement  Date
         2  Acme       2026-10-05     2  Acme       2026-10-05

    """
  check_decided(listed, stated, decided, CommandResult { exit_code: 0, stdout })
}

test "a refused accept doesn't suggest pairing with a line that has no credit" with scenarios {
  (listed, stated) = each(
    ("2026-09-30,Acme,-30000,,,", "2026-12-20,Acme,0,-1400,"),
    ("2026-09-30,Acme,30000,,,", "2026-10-02,Acme,0,1400,"),
    ("2026-10-05,Acme,30000,,,", "2026-10-05,Acme,0,1400,\n2026-10-05,Acme,0,1400,"),
    ("2026-10-05,Acme,30000,,,\n2026-10-05,Acme,30000,,,", "2026-10-05,Acme,0,0,"),
  )
  message = "line 2: deal list line 2 can't be accepted while it could be statement line 2, "
    + "so record that they're apart if it isn't"
  check_decided(listed, stated, "accept,2,,It was missed", refusal("decisions.csv: {message}"))
}

test "a split order isn't paid again when one of its lines would be held" with scenarios {
  listed = """
    2026-10-20,Initech,100000,,,SO-1
    2026-12-20,Globex,50000,,,SO-2
    """
  stated = """
    2026-10-21,Initech,60000,3000,SO-1
    2026-10-25,Initech,40000,2000,SO-1
    2026-12-01,Initech,-500,-25,SO-9
    2026-12-21,Globex,30000,1500,SO-2
    2027-01-02,Globex,15000,750,SO-2
    """
  check_report(listed, stated, """
    For 2026-10-01 to 2026-12-31, the statement paid 7,225.00.

      Direct value of corrections  250.00
      Effect on later deals          0.00
      Unexplained                   25.00
      Disputed amount              275.00

    CORRECTIONS, each starting from the ones before it

    1. 2027-01-02 Globex: the amounts differ
       See           deal list line 3, statement line 6
       Credit        15,000.00 -> 20,000.00
       Commission    750.00 -> 1,000.00
       Earned as     20,000.00 at 5%
       Direct value  +250.00
       Later deals   0.00

    UNEXPLAINED, with no correction made

    Chargebacks and bonuses that only the statement has, and lines they may offset: +25.00
      2026-12-01 Initech (statement line 4): credited -500.00, paid -25.00

    PAIRS

      Line  Deal list  Date        Line  Statement  Date
         2  Initech    2026-10-20     2  Initech    2026-10-21
         2  Initech    2026-10-20     3  Initech    2026-10-25
         3  Globex     2026-12-20     5  Globex     2026-12-21
         3  Globex     2026-12-20     6  Globex     2027-01-02

    """)
}

test "two deals or two refunds on one line need no correction" with scenarios {
  listed = """
    2026-10-20,Initech,60000,,,SO-1
    2026-10-22,Initech,40000,,,SO-1
    2026-11-01,Initech,-20000,,,SO-1
    2026-11-03,Initech,-10000,,,SO-1
    """
  stated = """
    2026-10-22,Initech,100000,5000,SO-1
    2026-10-30,Initech,0,250,
    2026-11-03,Initech,-30000,-1500,SO-1
    2026-12-01,Initech,-500,-25,SO-9
    """
  check_report(listed, stated, """
    For 2026-10-01 to 2026-12-31, the statement paid 3,725.00.

      Direct value of corrections     0.00
      Effect on later deals           0.00
      Unexplained                  -225.00
      Disputed amount              -225.00

    There are no corrections.

    UNEXPLAINED, with no correction made

    Chargebacks and bonuses that only the statement has, and lines they may offset: -225.00
      2026-10-30 Initech (statement line 3): credited 0.00, paid 250.00
      2026-12-01 Initech (statement line 5): credited -500.00, paid -25.00

    PAIRS

      Line  Deal list  Date        Line  Statement  Date
         2  Initech    2026-10-20     2  Initech    2026-10-22
         3  Initech    2026-10-22     2  Initech    2026-10-22
         4  Initech    2026-11-01     4  Initech    2026-11-03
         5  Initech    2026-11-03     4  Initech    2026-11-03

    """)
}

test "an uphold reaches all of a split order, and other splits need a decision" with scenarios {
  listed = """
    2026-10-05,Initech,100000,,,
    2026-11-09,Globex,50000,,,
    2026-12-01,Hooli,20000,,,
    """
  stated = """
    2026-10-05,Initech,60000,3000,
    2026-10-15,Initech Inc,40000,2000,
    2026-11-09,Globex,30000,1500,
    2026-11-19,Globex,7000,350,
    2026-12-01,Hooli,12000,600,
    2026-12-08,Hooli,8000,400,
    """
  decided = """
    uphold,,3,The second installment
    apart,4,7,Another order
    """
  stdout = """
    For 2026-10-01 to 2026-12-31, the statement paid 7,850.00.

      Direct value of corrections  650.00
      Effect on later deals          0.00
      Upheld as stated               0.00
      Unexplained                    0.00
      Disputed amount              650.00

    CORRECTIONS, each starting from the ones before it

    1. 2026-11-09 Globex: the amounts differ
       See           deal list line 3, statement line 4
       Credit        30,000.00 -> 50,000.00
       Commission    1,500.00 -> 2,500.00
       Earned as     50,000.00 at 5%
       Direct value  +1,000.00
       Later deals   0.00

    2. 2026-11-19 Globex: not on the deal list
       See           statement line 5
       Credit        7,000.00 -> 0.00
       Commission    350.00 -> 0.00
       Direct value  -350.00
       Later deals   0.00

    3. 2026-12-01 Hooli: the amounts differ
       See           deal list line 4, statement line 6
       Credit        12,000.00 -> 20,000.00
       Commission    600.00 -> 1,000.00
       Earned as     20,000.00 at 5%
       Direct value  +400.00
       Later deals   0.00

    4. 2026-12-08 Hooli: not on the deal list
       See           statement line 7
       Credit        8,000.00 -> 0.00
       Commission    400.00 -> 0.00
       Direct value  -400.00
       Later deals   0.00

    DECISIONS

    Line 2, uphold, 0.00: The second installment
      2026-10-05 Initech (deal list line 2): listed 100,000.00
      2026-10-05 Initech (statement line 2): credited 60,000.00, paid 3,000.00
      2026-10-15 Initech Inc (statement line 3): credited 40,000.00, paid 2,000.00

    Line 3, apart: Another order
      2026-12-01 Hooli (deal list line 4): listed 20,000.00
      2026-12-08 Hooli (statement line 7): credited 8,000.00, paid 400.00

    PAIRS

      Line  Deal list  Date        Line  Statement    Date
         2  Initech    2026-10-05     2  Initech      2026-10-05
         2  Initech    2026-10-05     3  Initech Inc  2026-10-15
         3  Globex     2026-11-09     4  Globex       2026-11-09
         4  Hooli      2026-12-01     6  Hooli        2026-12-01

    """
  check_decided(listed, stated, decided, CommandResult { exit_code: 0, stdout })
}
