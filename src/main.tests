// These tests run the real main on a simulated machine. Whole reports are checked in cases/.
import server/scenarios { CommandResult, run_command, write_file }

const deals: [u8] = embed "../example/deals.csv"
const statement: [u8] = embed "../example/statement.csv"
const plan: [u8] = embed "../example/plan.json"
const inputs = "--deals d --statement s --plan p"

fn with_example(scene: fn()) {
  scenarios.run(main, autostart: false, files: [("d", deals), ("s", statement), ("p", plan)], scene)
}

fn refusal(message: Str) -> CommandResult {
  CommandResult { exit_code: 1, stderr: "dispute: {message}\n" }
}

// Runs the command on these rows of each file, under the example's plan. With no rows in `decided`,
// it's given no decisions file.
fn check_run(
  listed: Str,
  stated: Str,
  expected: CommandResult,
  decided: Str = "",
  options: Str = "",
) {
  with_example(() => {
    write_file("d", "date,customer,amount,months,share,ref\n{listed}\n")
    write_file("s", "date,customer,credit,commission,ref\n{stated}\n")
    var command = "{inputs} {options}"
    if not decided.is_empty() {
      write_file("decisions.csv", "decision,deals,lines,reason\n{decided}\n")
      command += " --decisions decisions.csv"
    }

    expect run_command(command) == expected
  })
}

pub fn check_report(listed: Str, stated: Str, stdout: Str, decided: Str = "", options: Str = "") {
  check_run(listed, stated, CommandResult { exit_code: 0, stdout }, decided, options)
}

// Expects the decisions file to be refused with this message.
pub fn check_refusal(listed: Str, stated: Str, decided: Str, message: Str) {
  check_run(listed, stated, refusal("decisions.csv: {message}"), decided)
}

// The corrections raise sales from 264,000 to 354,000, which adds 36,000 at 8% and 54,000 at 12%.
// The direct part of that is 45,000 at 5%, 25,000 at 8% and 20,000 at 12%.
test "the example's corrections explain 9,360.00 of a complaint" with scenarios {
  with_example(() => {
    ran = run_command("{inputs} --disputed 10,000")
    expect ran.exit_code == 0 and ran.stderr == ""
    expect ran.stdout.lines()[2..6] == [
      "  Direct value of corrections   6,650.00",
      "  Effect on later deals         2,710.00",
      "  Unexplained                     640.00",
      "  Disputed amount              10,000.00",
    ]
  })
}

test "a complaint of nothing or less is taken as it's given" with scenarios {
  amount = each("0.00", "-20.00")
  with_example(() => {
    ran = run_command("{inputs} --disputed {amount}")
    expect ran.stdout.lines()[5].words().list() == ["Disputed", "amount", amount]
  })
}

test "opening sales count toward the levels, and a complaint may ask too little" with scenarios {
  listed = """
    date,customer,amount,months,share,ref
    2026-10-05,Acme,30000,,,
    2026-11-02,Globex,100000,,,

    """
  stated = """
    date,customer,credit,commission,ref
    2026-11-02,Globex,100000,7400,

    """
  stdout = """
    For 2026-10-01 to 2026-12-31, the statement paid 7,400.00.

      Direct value of corrections  1,800.00
      Effect on later deals        1,000.00
      Unexplained                   -800.00
      Disputed amount              2,000.00

    CORRECTIONS, each starting from the ones before it

    1. 2026-10-05 Acme: missing from the statement
       See           deal list line 2
       Credit        0.00 -> 30,000.00
       Commission    0.00 -> 1,800.00
       Earned as     20,000.00 at 5% + 10,000.00 at 8%
       Direct value  +1,800.00
       Later deals   +1,000.00
         2026-11-02 Globex: +1,000.00
           was 20,000.00 at 5% + 80,000.00 at 8%
           now 90,000.00 at 8% + 10,000.00 at 12%

    UNEXPLAINED, with no correction made

    The complaint asks for less than the deal list implies: -800.00

    PAIRS

      Line  Deal list  Date        Line  Statement  Date
         3  Globex     2026-11-02     2  Globex     2026-11-02

    """
  with_example(() => {
    write_file("d", listed)
    write_file("s", stated)
    write_file("p", plan.replace(`"quota":`, `"opening_sales": 180000, "quota":`))
    expect run_command("{inputs} --disputed 2000") == CommandResult { exit_code: 0, stdout }
  })
}

test "a deal list is read as a spreadsheet exports it" with scenarios {
  listed = """
    Customer,Notes,Share,Amount,Months,Date
    Acme,Renewal,100%,"$12,345.50",12,2026-10-05
    Globex,,,"(2,000.00)",,2026-11-02
    ,,,,,

    """
  stated = """
    date,customer,credit,commission,ref
    2026-10-06,Acme,12000,600,
    2026-11-03,Globex,-2000,-100,

    """
  stdout = """
    For 2026-10-01 to 2026-12-31, the statement paid 500.00.

      Direct value of corrections  17.28
      Effect on later deals         0.00
      Unexplained                   0.00
      Disputed amount              17.28

    CORRECTIONS, each starting from the ones before it

    1. 2026-10-06 Acme: the amounts differ
       See           deal list line 2, statement line 2
       Credit        12,000.00 -> 12,345.50
       Commission    600.00 -> 617.28
       Earned as     12,345.50 at 5%
       Direct value  +17.28
       Later deals   0.00

    PAIRS

      Line  Deal list  Date        Line  Statement  Date
         2  Acme       2026-10-05     2  Acme       2026-10-06
         3  Globex     2026-11-02     3  Globex     2026-11-03

    """
  with_example(() => {
    write_file("d", listed)
    write_file("s", stated)
    expect run_command(inputs) == CommandResult { exit_code: 0, stdout }
  })
}

// At 100% the plan pays the deal's amount. Nothing may overflow at any corner of the limits.
test "the largest amounts get an exact report" with scenarios {
  most = 1_000_000_000_000_000
  opening = each(-most, most)
  amount = each(-most, most)
  (credit, commission) = each((most, 0), (-most, 0), (0, most), (0, -most))
  with_example(() => {
    write_file("d", "date,customer,amount,months,share\n2026-10-01,A,{amount},1200,\n")
    write_file("s", "date,customer,credit,commission\n2026-12-01,B,{credit},{commission}\n")
    write_file(
      "p",
      """
        \{"first_day": "2026-10-01", "last_day": "2026-12-31", "opening_sales": {opening},
          "quota": {most}, "base_rate": 100, "levels": [\{"quota_percent": 100, "rate": 100}],
          "later_years_percent": 100}
        """,
    )
    expect run_command(inputs).stdout.lines()[5].words().last()
      == "{(amount - commission).with_commas()}.00"
    expect run_command("{inputs} --disputed {-amount}").exit_code == 0
  })
}

test "a bad input is named, and no report is printed" with scenarios {
  with_example(() => {
    expect run_command("--deals x --statement s --plan p") == refusal("x: no such file or folder")
    write_file("s", "date,customer,credit,commission\n2026-10-01,A,1,000,50\n")
    expect run_command(inputs)
      == refusal("s: a row has a different number of cells than the header, on line 2")
    write_file("d", "date,customer,amount,months,share\n2026-10-01,A,lots,,\n")
    expect run_command(inputs) == refusal("d: line 2: amount must be an amount such as 1,234.50")
    write_file("p", plan.replace("200000", "0"))
    expect run_command(inputs) == refusal(`p: "quota": must be above 0`)
    write_file("p", plan.replace("150", "50"))
    expect run_command(inputs) == refusal("p: each level must be above the one before it")
  })
}

test "a share of 0.5 is refused as unclear" with scenarios {
  listed = "2026-10-05,Acme,20000,,0.5,"
  stated = "2026-10-06,Acme,10000,500,"
  check_run(listed, stated, refusal("d: line 2: share must be a percentage such as 50%"))
}

test "a wrong command line exits with 2" with scenarios {
  with_example(() => {
    expect run_command("--deals d").exit_code == 2
    expect run_command("{inputs} --disputed 1.005").exit_code == 2
    expect run_command("--help").stdout.contains("--disputed AMOUNT")
  })
}

test "a damaged file gets a report or a refusal" (position: u16, new_byte: u8?) with scenarios {
  (name, original) = each(("d", deals), ("s", statement), ("p", plan))
  var damaged = copy original
  at = Int(position) % damaged.size
  if new_byte is some(byte) { damaged[at] = byte } else { damaged.truncate(at) }
  with_example(() => {
    write_file(name, damaged)
    ran = run_command(inputs)
    if ran.stdout.is_empty() {
      expect ran.exit_code == 1 and ran.stderr.starts_with("dispute: {name}: ")
    } else {
      expect ran.exit_code == 0 and ran.stderr == ""
    }
  })
}

test "a file with no decisions changes nothing, and one that's missing is refused" with scenarios {
  with_example(() => {
    expect run_command("{inputs} --decisions x") == refusal("x: no such file or folder")
    write_file("x", "decision,deals,lines,reason\n,,,\n")
    expect run_command("{inputs} --decisions x") == run_command(inputs)
  })
}
