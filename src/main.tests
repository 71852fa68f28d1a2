// These tests run the real main, and the real Python, on a simulated machine.
import server/scenarios { CommandResult, run_command, write_file }

const sample_plans: [u8] = embed "../sample/plans.csv"
const sample_log: [u8] = embed "../sample/log.csv"
const sample_report: [u8] = embed "../sample/report.txt"
const header = "date,customer,action,plan,users,until\n"
const signup = "2026-04-01,acme,subscribe,team,1,\n"
const acme_moves = "1 of 1 customer can be moved over.\n\nmove acme"

fn with_tool(scene: fn()) {
  scenarios.run(
    main,
    autostart: false,
    files: [("plans", sample_plans), ("log", sample_log)],
    scene,
  )
}

// Runs the command on a log of these rows, with the sample's prices.
fn run_on(rows: Str, options: Str = "") -> CommandResult {
  write_file("log", header + rows)
  run_command("plans log {options}")
}

fn clearing(report_lines: Str) -> CommandResult { CommandResult { stdout: "{report_lines}\n" } }

fn holding(report_lines: Str) -> CommandResult {
  CommandResult { exit_code: 1, stdout: "{report_lines}\n" }
}

fn refusal(message: Str) -> CommandResult {
  CommandResult { exit_code: 2, stderr: "plan-changes: {message}\n" }
}

test "the sample shows each of the older module's faults" with scenarios {
  with_tool(() => {
    expect run_command("plans log")
      == CommandResult { exit_code: 1, stdout: sample_report.utf8_lossy() }
  })
}

test "the exit code is 0 if nobody is held back" with scenarios {
  with_tool(() => { expect run_on(signup) == clearing(acme_moves) })
}

test "input that can't be billed gives a message and no report" with scenarios {
  with_tool(() => {
    expect run_command("plans missing") == refusal("missing: no such file or folder")
    expect run_command("log plans") == refusal("log: line 1: there's no price column")
    expect run_on(signup + signup) == refusal("log: line 3: acme has already subscribed")
    expect run_on(signup + "2026-04-02,acme,resume,,,")
      == refusal("log: line 3: the subscription isn't paused")
    expect run_on("2026-04-01,acme,subscribe,team,{Int.max_value()},")
      == refusal("log: line 2: an amount is too large")
    expect run_on("9999-04-01,acme,subscribe,team,1,")
      == refusal("log: line 2: the date column can't be after 2099-12-31")
    expect run_on("2097-04-01,acme,subscribe,team,1,\n9999-12-31,acme,pause,,,")
      == refusal("log: line 3: the date column can't be after 2099-12-31")
  })
}

test "a hold names the later rows that its figures come from" with scenarios {
  rows = """
    2026-04-01,acme,subscribe,team,1,
    2026-04-02,acme,downgrade,basic,,2026-06-01
    2026-04-16,acme,upgrade,business,,
    2026-05-10,acme,pause,,,2026-05-20
    2026-05-25,acme,downgrade,basic,,
    """
  expected = """
    0 of 1 customer can be moved over.

    hold acme
      Invoice acme-2026-0003 of 2026-06-01 is the first to differ.
      Foreseen 46 days ahead, after line 4: upgraded to business on 2026-04-16.
      Changed after line 5: paused on 2026-05-10.
      Changed after line 6: scheduled a downgrade to basic on 2026-05-25.
                     old    new
      part period  24.80  24.00
      credit used  33.80  33.00
      credit left  11.66  11.00
      due           0.00   0.00
    """
  with_tool(() => { expect run_on(rows) == holding(expected) })
}

// bolt has a row that moves both sides alike, and one after the invoice. cask and dune each have a
// difference that's undone before another begins. echo's pause is over before its invoice.
test "a hold names no row that left the gap alone" with scenarios {
  rows = """
    2026-03-01,bolt,subscribe,team,4,
    2026-03-11,bolt,add_users,,1,
    2026-03-12,bolt,downgrade,basic,,2026-09-01
    2026-03-21,bolt,add_users,,2,
    2026-04-01,bolt,add_users,,3,
    2026-04-01,cask,subscribe,team,8,
    2026-04-02,cask,downgrade,basic,,2026-10-01
    2026-04-16,cask,upgrade,business,,
    2026-04-21,cask,add_users,,1,
    2026-06-02,cask,downgrade,team,,2026-10-01
    2026-07-17,cask,add_users,,1,
    2026-04-01,dune,subscribe,team,2,
    2026-04-02,dune,downgrade,basic,,2026-10-01
    2026-04-16,dune,upgrade,business,,
    2026-04-21,dune,add_users,,1,
    2026-06-02,dune,downgrade,basic,,2026-10-01
    2026-09-11,dune,add_users,,1,
    2026-09-21,dune,pause,,,
    2026-09-26,dune,add_users,,2,
    2026-04-01,echo,subscribe,team,2,
    2026-04-02,echo,downgrade,basic,,2026-10-01
    2026-04-16,echo,upgrade,business,,
    2026-06-11,echo,pause,,,2026-06-21
    2026-09-16,echo,add_users,,1,
    """
  expected = """
    0 of 4 customers can be moved over.

    hold bolt
      Invoice bolt-2026-0002 of 2026-04-01 is the first to differ.
      Foreseen 21 days ahead, after line 3: added 1 user on 2026-03-11.
      Changed after line 5: added 2 users on 2026-03-21.
                      old     new
      part period  182.00  176.12
      credit used  139.00  134.51
      due          253.00  251.61

    hold cask
      Invoice cask-2026-0005 of 2026-08-01 is the first to differ.
      Foreseen 15 days ahead, after line 12: added 1 user on 2026-07-17.
                      old     new
      part period  310.00  300.00
      credit used  279.00  270.00
      due          651.00  650.00

    hold dune
      Invoice dune-2026-0007 of 2026-10-01 is the first to differ.
      Foreseen 5 days ahead, after line 20: added 2 users on 2026-09-26.
                      old     new
      part period  227.33  165.33
      credit used  227.33  165.33
      credit left   20.66   41.33
      due            0.00    0.00

    hold echo
      Invoice echo-2026-0007 of 2026-10-01 is the first to differ.
      Foreseen 168 days ahead, after line 23: upgraded to business on 2026-04-16.
      Changed after line 25: added 1 user on 2026-09-16.
                 old       new
      plan     basic  business
      renewal  27.00    186.00
      due      58.00    217.00
    """
  with_tool(() => { expect run_on(rows) == holding(expected) })
}

test "a placeholder for no end is refused, with what to write instead" with scenarios {
  rows = """
    2026-04-01,bolt,subscribe,basic,3,
    2026-04-01,acme,subscribe,team,5,
    2026-04-16,acme,pause,,,9999-12-31
    """
  message = "log: line 4: the until column can't be after 2036-12-31; an empty until means no end"
  with_tool(() => { expect run_on(rows) == refusal(message) })
}

test "a far-off until is refused even if its customer is already held" with scenarios {
  rows = """
    2026-03-01,acme,subscribe,team,5,
    2026-03-16,acme,add_users,,1,
    2026-12-31,acme,downgrade,basic,,2037-01-01
    """
  message = "log: line 4: the until column can't be after 2036-12-31"
  with_tool(() => { expect run_on(rows) == refusal(message) })
}

test "a row may name the last day of the tenth year after its own" with scenarios {
  rows = """
    2026-01-01,acme,subscribe,team,5,
    2026-01-01,acme,downgrade,basic,,2036-12-31
    2026-04-16,acme,upgrade,business,,
    """
  expected = """
    0 of 1 customer can be moved over.

    hold acme
      Invoice acme-2037-0133 of 2037-01-01 is the first to differ.
      Foreseen 3,913 days ahead, after line 4: upgraded to business on 2026-04-16.
                 old       new
      plan     basic  business
      renewal  45.00    310.00
      due      45.00    310.00
    """
  with_tool(() => { expect run_on(rows) == holding(expected) })
}

test "a log with no rows is refused" with scenarios {
  with_tool(() => {
    expect run_on("") == refusal("log: the log has no customers")
  })
}

test "a long name is listed under its own verdict" with scenarios {
  rows = """
    2026-03-01,Northwind Traders International Holdings Ltd,subscribe,team,5,
    2026-03-16,Northwind Traders International Holdings Ltd,add_users,,1,
    2026-04-01,Contoso Pharmaceuticals and Laboratories Inc,subscribe,basic,3,
    """
  expected = """
    1 of 2 customers can be moved over.

    move Contoso Pharmaceuticals and Laboratories Inc

    hold Northwind Traders International Holdings Ltd
      Invoice Northwind Traders International Holdings Ltd-2026-0002 of 2026-04-01 is the first to differ.
      Foreseen 16 days ahead, after line 3: added 1 user on 2026-03-16.
                      old     new
      part period   96.00   92.90
      credit used   80.00   77.41
      due          196.00  195.49
    """
  with_tool(() => { expect run_on(rows) == holding(expected) })
}

test "a pause with no end can be cleared, and a last line needs no line break" with scenarios {
  with_tool(() => {
    write_file("plans", "plan,price\nbasic,9.00\nteam,30.00\nbusiness,62.00")
    expect run_on("2026-04-01,acme,subscribe,business,5,\n2026-04-16,acme,pause,,,")
      == clearing(acme_moves)
  })
}

test "a resume that stands for no end is refused" with scenarios {
  rows = signup + "2026-04-11,acme,pause,,,\n9999-12-31,acme,resume,,,\n"
  message = "log: line 4: the date column can't be after 2099-12-31"
  with_tool(() => { expect run_on(rows) == refusal(message) })
}

test "a difference before the cutover holds nobody" with scenarios {
  rows = """
    2025-01-01,acme,subscribe,team,5,
    2025-01-11,acme,add_users,,2,
    2026-01-01,bolt,subscribe,team,1,
    2026-01-05,bolt,downgrade,basic,,
    2026-01-20,bolt,upgrade,business,,
    2026-03-10,bolt,upgrade,team,,
    2026-04-02,bolt,downgrade,basic,,2026-12-01
    2026-07-15,cask,subscribe,basic,3,
    """
  expected = """
    3 of 3 customers can be moved over on 2026-07-15.

    move acme
      Handed over after acme-2026-0019: team, 7 users, credit 0.00.
    move bolt
      Handed over after bolt-2026-0007: team, 1 user, credit 0.00.
      Keeps line 8: scheduled a downgrade to basic on 2026-04-02.
    move cask
    """
  with_tool(() => {
    expect run_on(rows, "--cutover 2026-07-15") == clearing(expected)
  })
}

test "a cutover has to be a real date, and no later than 2099-12-31" with scenarios {
  expected = """
    1 of 1 customer can be moved over on 2099-12-31.

    move acme
      Handed over after acme-2099-0885: team, 1 user, credit 0.00.
    """
  with_tool(() => {
    expect run_on(signup, "--cutover 2099-12-31") == clearing(expected)
    for date in ["2100-01-01", "0000-12-31"] {
      expect run_on(signup, "--cutover {date}")
        == refusal("--cutover: must be from 0001-01-01 to 2099-12-31 (see --help)")
    }

    for date in ["2026-02-29", "2026-7-15", "20260715", "soon"] {
      expect run_on(signup, "--cutover {date}")
        == refusal("--cutover must be a date, such as 2026-01-02 (see --help)")
    }
  })
}

test "a row before the cutover counts if its invoice does" with scenarios {
  rows = """
    2026-04-14,acme,subscribe,team,1,
    2026-04-15,bolt,subscribe,team,1,
    2026-05-25,acme,add_users,,1,
    2026-05-25,bolt,add_users,,1,
    """
  expected = """
    1 of 2 customers can be moved over on 2026-06-15.

    move acme
      Handed over after acme-2026-0003: team, 2 users, credit 0.00.

    hold bolt
      Handed over after bolt-2026-0002: team, 1 user, credit 0.00.
      Then line 5: added 1 user on 2026-05-25.
      Invoice bolt-2026-0003 of 2026-06-15 is the first to differ.
      Foreseen 21 days ahead, after line 5: added 1 user on 2026-05-25.
                     old    new
      part period  42.00  40.64
      credit used  21.00  20.32
      due          81.00  80.32
      Can move from 2026-06-16.
    """
  with_tool(() => {
    expect run_on(rows, "--cutover 2026-06-15") == holding(expected)
  })
}

test "credit is handed over in full, though it was too much" with scenarios {
  rows = """
    2025-12-31,dune,subscribe,business,10,
    2025-12-31,dune,pause,,,
    2026-03-21,dune,resume,,,
    """
  expected = """
    0 of 1 customer can be moved over on 2026-03-10.

    hold dune
      Handed over after dune-2026-0003: business, 10 users, credit 640.66.
      Keeps line 3: paused on 2025-12-31.
      Invoice dune-2026-0004 of 2026-03-31 is the first to differ.
      Foreseen 10 days ahead, after line 4: resumed on 2026-03-21.
                      old     new
      part period  206.66  200.00
      due          186.00  179.34
      Can move from 2026-04-01.
    """
  with_tool(() => {
    expect run_on(rows, "--cutover 2026-03-10") == holding(expected)
  })
}

test "a dropped downgrade is foreseen at the handover" with scenarios {
  rows = """
    2026-04-01,cask,subscribe,team,8,
    2026-04-02,cask,downgrade,basic,,2026-10-01
    2026-06-16,cask,upgrade,business,,
    2026-09-16,cask,add_users,,2,
    """
  expected = """
    0 of 1 customer can be moved over on 2026-07-15.

    hold cask
      Handed over after cask-2026-0004: business, 8 users, credit 0.00.
      Drops line 3: scheduled a downgrade to basic on 2026-04-02.
      Invoice cask-2026-0007 of 2026-10-01 is the first to differ.
      Foreseen at the handover.
      Changed after line 5: added 2 users on 2026-09-16.
                  old       new
      plan      basic  business
      renewal   90.00    620.00
      due      152.00    682.00
      Can move from 2026-10-02.
    """
  with_tool(() => {
    expect run_on(rows, "--cutover 2026-07-15") == holding(expected)
  })
}

test "a later row puts off a move, and a late signup has no handover" with scenarios {
  rows = """
    2026-04-01,echo,subscribe,business,1,
    2026-04-05,echo,downgrade,team,,2027-03-01
    2026-04-16,echo,pause,,,2026-08-22
    2026-12-22,echo,add_users,,1,
    2026-07-01,fern,subscribe,business,1,
    2026-07-22,fern,add_users,,1,
    """
  expected = """
    0 of 2 customers can be moved over on 2026-06-10.

    hold echo
      Handed over after echo-2026-0003: business, 1 user, credit 31.00.
      Keeps line 3: scheduled a downgrade to team on 2026-04-05.
      Keeps line 4: paused on 2026-04-16.
      Invoice echo-2026-0006 of 2026-09-01 is the first to differ.
      Foreseen at the handover.
                     old    new
      part period  20.66  20.00
      due          51.66  51.00
      Can move from 2027-01-02.

    hold fern
      Invoice fern-2026-0002 of 2026-08-01 is the first to differ.
      Foreseen 10 days ahead, after line 7: added 1 user on 2026-07-22.
                      old     new
      part period   41.33   40.00
      credit used   20.66   20.00
      due          144.67  144.00
      Can move from 2026-08-02.
    """
  with_tool(() => {
    expect run_on(rows, "--cutover 2026-06-10") == holding(expected)
  })
}

test "with a cutover, a held customer's later rows count too" with scenarios {
  rows = """
    2026-05-01,acme,subscribe,team,1,
    2026-05-11,acme,add_users,,1,
    2026-08-03,acme,resume,,,
    """
  with_tool(() => {
    for cutover in ["2026-05-01", "2026-05-20", "2027-01-01"] {
      expect run_on(rows, "--cutover {cutover}")
        == refusal("log: line 4: the subscription isn't paused")
    }

    expect run_on(rows).exit_code == 1
  })
}

test "a change is free on a grace day, but not the day before or on a billing date" with scenarios {
  rows = """
    2026-03-01,acme,subscribe,team,2,
    2026-03-01,bolt,subscribe,team,2,
    2026-03-01,cask,subscribe,team,2,
    2026-03-01,dune,subscribe,team,2,
    2026-04-01,dune,upgrade,business,,
    2026-04-27,acme,upgrade,business,,
    2026-04-28,bolt,upgrade,business,,
    2026-04-30,cask,add_users,,3,
    """
  expected = """
    2 of 4 customers can be moved over.

    move acme
    move dune

    hold bolt
      Invoice bolt-2026-0003 of 2026-05-01 is the first to differ.
      Foreseen 3 days ahead, after line 8: upgraded to business on 2026-04-28.
                      old     new
      part period   12.40    0.00
      credit used    6.00    0.00
      due          130.40  124.00

    hold cask
      Invoice cask-2026-0003 of 2026-05-01 is the first to differ.
      Foreseen 1 day ahead, after line 9: added 3 users on 2026-04-30.
                      old     new
      part period    5.00    0.00
      credit used    2.00    0.00
      due          153.00  150.00
    """
  with_tool(() => { expect run_on(rows, "--grace-days 3") == holding(expected) })
}

test "grace days count back from a short month's billing date" with scenarios {
  rows = """
    2026-01-31,acme,subscribe,team,1,
    2026-01-31,bolt,subscribe,team,1,
    2026-02-26,acme,add_users,,1,
    2026-02-27,bolt,add_users,,1,
    """
  expected = """
    0 of 2 customers can be moved over.

    hold acme
      Invoice acme-2026-0002 of 2026-02-28 is the first to differ.
      Foreseen 2 days ahead, after line 4: added 1 user on 2026-02-26.
                     old    new
      part period   4.00   4.28
      credit used   2.00   2.14
      due          62.00  62.14

    hold bolt
      Invoice bolt-2026-0002 of 2026-02-28 is the first to differ.
      Foreseen 1 day ahead, after line 5: added 1 user on 2026-02-27.
                     old    new
      part period   2.00   0.00
      credit used   1.00   0.00
      due          61.00  60.00
    """
  with_tool(() => { expect run_on(rows, "--grace-days 1") == holding(expected) })
}

test "a charge from before the grace days stands" with scenarios {
  rows = """
    2026-04-01,acme,subscribe,basic,10,
    2026-04-16,acme,upgrade,team,,
    2026-04-17,acme,add_users,,5,
    2026-04-25,acme,upgrade,business,,
    """
  expected = """
    0 of 1 customer can be moved over.

    hold acme
      Invoice acme-2026-0002 of 2026-05-01 is the first to differ.
      Foreseen 14 days ahead, after line 4: added 5 users on 2026-04-17.
      Changed after line 5: upgraded to business on 2026-04-25.
                       old      new
      part period   546.00   150.00
      credit used   275.00    45.00
      due          1201.00  1035.00
    """
  with_tool(() => { expect run_on(rows, "--grace-days 14") == holding(expected) })
}

test "a free upgrade cancels a pending downgrade, and free users don't" with scenarios {
  rows = """
    2026-04-01,acme,subscribe,team,4,
    2026-04-01,bolt,subscribe,team,4,
    2026-04-10,acme,downgrade,basic,,
    2026-04-10,bolt,downgrade,basic,,
    2026-04-29,acme,upgrade,business,,
    2026-04-29,bolt,add_users,,2,
    """
  expected = """
    0 of 2 customers can be moved over.

    hold acme
      Invoice acme-2026-0002 of 2026-05-01 is the first to differ.
      Foreseen 2 days ahead, after line 6: upgraded to business on 2026-04-29.
                     old       new
      plan         basic  business
      renewal      36.00    248.00
      part period  16.53      0.00
      credit used   8.00      0.00
      due          44.53    248.00

    hold bolt
      Invoice bolt-2026-0002 of 2026-05-01 is the first to differ.
      Foreseen 2 days ahead, after line 7: added 2 users on 2026-04-29.
                     old    new
      part period  12.00   0.00
      credit used   8.00   0.00
      due          58.00  54.00
    """
  with_tool(() => { expect run_on(rows, "--grace-days 3") == holding(expected) })
}

test "pauses get no grace" with scenarios {
  rows = """
    2026-04-01,acme,subscribe,team,2,
    2026-04-01,bolt,subscribe,team,2,
    2026-04-01,cask,subscribe,team,2,
    2026-04-11,bolt,pause,,,2026-04-27
    2026-04-11,cask,pause,,,
    2026-04-26,acme,pause,,,
    2026-04-27,cask,add_users,,1,
    2026-04-28,bolt,upgrade,business,,
    2026-04-29,acme,resume,,,
    2026-04-29,cask,resume,,,
    """
  expected = """
    1 of 3 customers can be moved over.

    move acme

    hold bolt
      Invoice bolt-2026-0002 of 2026-05-01 is the first to differ.
      Foreseen 3 days ahead, after line 9: upgraded to business on 2026-04-28.
                     old    new
      part period  20.40   8.00
      credit used  46.00  40.00
      due          98.40  92.00

    hold cask
      Invoice cask-2026-0002 of 2026-05-01 is the first to differ.
      Foreseen 4 days ahead, after line 8: added 1 user on 2026-04-27.
      Changed after line 11: resumed on 2026-04-29.
                     old    new
      part period  18.00   4.00
      credit used  48.00  40.00
      due          60.00  54.00
    """
  with_tool(() => { expect run_on(rows, "--grace-days 5") == holding(expected) })
}

test "grace days work with a cutover" with scenarios {
  rows = """
    2026-04-01,acme,subscribe,team,2,
    2026-04-01,bolt,subscribe,team,2,
    2026-04-29,acme,upgrade,business,,
    2026-06-28,bolt,add_users,,1,
    2026-09-29,bolt,add_users,,1,
    """
  expected = """
    1 of 2 customers can be moved over on 2026-06-30.

    move acme
      Handed over after acme-2026-0003: business, 2 users, credit 0.00.

    hold bolt
      Handed over after bolt-2026-0003: team, 2 users, credit 0.00.
      Then line 5: added 1 user on 2026-06-28.
      Invoice bolt-2026-0004 of 2026-07-01 is the first to differ.
      Foreseen 3 days ahead, after line 5: added 1 user on 2026-06-28.
                     old    new
      part period   9.00   0.00
      credit used   6.00   0.00
      due          93.00  90.00
      Can move from 2026-10-02.
    """
  with_tool(() => {
    expect run_on(rows, "--cutover 2026-06-30 --grace-days 3") == holding(expected)
  })
}

test "grace days have to be a whole number from 1 to 14" with scenarios {
  with_tool(() => {
    for count in ["0", "15", "-1"] {
      expect run_on(signup, "--grace-days {count}")
        == refusal("--grace-days must be 1 to 14 (see --help)")
    }

    for count in ["1.5", "3d", "three", ""] {
      expect run_on(signup, "--grace-days={count}")
        == refusal("--grace-days has to be an integer (see --help)")
    }
  })
}

test "a day's pause after a free upgrade lowers the invoice" with scenarios {
  rows = """
    2026-04-01,acme,subscribe,basic,100,
    2026-04-17,acme,upgrade,business,,
    2026-04-18,acme,pause,,,2026-04-19
    """
  expected = """
    0 of 1 customer can be moved over.

    hold acme
      Invoice acme-2026-0002 of 2026-05-01 is the first to differ.
      Foreseen 14 days ahead, after line 3: upgraded to business on 2026-04-17.
      Changed after line 4: paused on 2026-04-18.
                       old      new
      part period  5373.33   360.00
      credit used  3106.66   390.00
      due          8466.67  6170.00
    """
  with_tool(() => { expect run_on(rows, "--grace-days 14") == holding(expected) })
}

test "a pause credits what was charged, and users added in it on a grace day stay free"
    with scenarios {
  rows = """
    2026-04-01,acme,subscribe,basic,10,
    2026-04-28,acme,upgrade,business,,
    2026-04-29,acme,pause,,,
    2026-04-01,bolt,subscribe,basic,10,
    2026-04-11,bolt,pause,,,
    2026-04-21,bolt,upgrade,team,,
    2026-04-28,bolt,add_users,,5,
    2026-04-29,bolt,resume,,,
    """
  expected = """
    0 of 2 customers can be moved over.

    hold acme
      Invoice acme-2026-0002 of 2026-05-01 is the first to differ.
      Foreseen 3 days ahead, after line 3: upgraded to business on 2026-04-28.
      Changed after line 4: paused on 2026-04-29.
                     old   new
      part period  62.00  0.00
      credit used  50.33  0.00
      credit left   0.00  6.00
      due          11.67  0.00

    hold bolt
      Invoice bolt-2026-0002 of 2026-05-01 is the first to differ.
      Foreseen 10 days ahead, after line 7: upgraded to team on 2026-04-21.
      Changed after line 8: added 5 users on 2026-04-28.
      Changed after line 9: resumed on 2026-04-29.
                      old     new
      part period  175.00   20.00
      credit used  120.00   60.00
      due          505.00  410.00
    """
  with_tool(() => { expect run_on(rows, "--grace-days 3") == holding(expected) })
}

test "the rows between a handover and the cutover are listed" with scenarios {
  rows = """
    2026-04-01,acme,subscribe,team,8,
    2026-04-11,acme,pause,,,
    2026-06-05,acme,resume,,,
    2026-06-05,acme,add_users,,20,
    2026-04-01,bolt,subscribe,team,2,
    2026-06-01,bolt,add_users,,1,
    2026-06-14,bolt,downgrade,basic,,2026-06-14
    2026-06-15,bolt,add_users,,4,
    """
  expected = """
    2 of 2 customers can be moved over on 2026-06-15.

    move acme
      Handed over after acme-2026-0003: team, 8 users, credit 160.00.
      Keeps line 3: paused on 2026-04-11.
      Then line 4: resumed on 2026-06-05.
      Then line 5: added 20 users on 2026-06-05.
    move bolt
      Handed over after bolt-2026-0003: team, 2 users, credit 0.00.
      Then line 7: added 1 user on 2026-06-01.
      Then line 8: scheduled a downgrade to basic on 2026-06-14.
    """
  with_tool(() => {
    expect run_on(rows, "--cutover 2026-06-15") == clearing(expected)
  })
}

// echo's plan has changed again since, and fern's second downgrade replaced the first.
test "an upgrade that the older module undid is named at the handover" with scenarios {
  rows = """
    2026-04-01,cask,subscribe,team,8,
    2026-04-02,cask,downgrade,basic,,2026-10-01
    2026-06-16,cask,upgrade,business,,
    2026-04-01,dune,subscribe,team,1,
    2026-04-02,dune,downgrade,basic,,
    2026-04-16,dune,upgrade,business,,
    2026-09-16,dune,pause,,,
    2026-04-01,echo,subscribe,team,1,
    2026-04-02,echo,downgrade,basic,,
    2026-04-16,echo,upgrade,business,,
    2026-06-16,echo,upgrade,team,,
    2026-07-10,echo,downgrade,basic,,
    2026-04-01,fern,subscribe,team,1,
    2026-04-02,fern,downgrade,basic,,
    2026-04-16,fern,upgrade,business,,
    2026-04-20,fern,downgrade,basic,,
    """
  expected = """
    4 of 4 customers can be moved over on 2026-10-02.

    move cask
      Handed over after cask-2026-0007: basic, 8 users, credit 0.00.
      Lost line 4: upgraded to business on 2026-06-16.
    move dune
      Handed over after dune-2026-0007: basic, 1 user, credit 4.50.
      Lost line 7: upgraded to business on 2026-04-16.
      Keeps line 8: paused on 2026-09-16.
    move echo
      Handed over after echo-2026-0007: basic, 1 user, credit 0.00.
    move fern
      Handed over after fern-2026-0007: basic, 1 user, credit 0.00.
    """
  with_tool(() => {
    expect run_on(rows, "--cutover 2026-10-02") == clearing(expected)
  })
}

test "a downgrade whose until has a mistyped year is refused" with scenarios {
  rows = """
    2026-04-01,cask,subscribe,team,8,
    2026-04-02,cask,downgrade,basic,,2025-10-01
    2026-06-16,cask,upgrade,business,,
    """
  message = "log: line 3: the until column can't be before the row's date, 2026-04-02"
  with_tool(() => { expect run_on(rows) == refusal(message) })
}

test "an until in the past is refused even if its customer is already held" with scenarios {
  rows = """
    2026-03-01,acme,subscribe,team,5,
    2026-03-16,acme,add_users,,1,
    2026-06-10,acme,pause,,,2026-06-09
    """
  message = "log: line 4: the until column can't be before the row's date, 2026-06-10"
  with_tool(() => { expect run_on(rows) == refusal(message) })
}

test "a downgrade's until may be its own date, but a pause's may not" with scenarios {
  with_tool(() => {
    expect run_on(signup + "2026-04-02,acme,downgrade,basic,,2026-04-02") == clearing(acme_moves)
    expect run_on(signup + "2026-04-02,acme,pause,,,2026-04-02")
      == refusal("log: line 3: a pause has to end after it starts")
  })
}

test "an option that's given twice is refused, even with the same value" with scenarios {
  with_tool(() => {
    for (options, message) in [
      ("--grace-days 99 --grace-days 3", "--grace-days was given twice"),
      ("--grace-days=3 --cutover 2026-08-01 --grace-days 3", "--grace-days was given twice"),
      ("--cutover 2026-08-01 --cutover 2026-05-01", "--cutover was given twice"),
      ("--cutover 2026-08-01 --cutover=2026-08-01", "--cutover was given twice"),
    ] {
      expect run_on(signup, options) == refusal("{message} (see --help)")
    }
  })
}
