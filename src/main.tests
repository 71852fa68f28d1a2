// These tests run the real main, and the real Python, on a simulated machine. This file has the
// helpers and the report with no options. The other main_*.tests files have a topic each.
import server/scenarios { CommandResult, run_command, write_file }

const sample_plans: [u8] = embed "../sample/plans.csv"
const sample_log: [u8] = embed "../sample/log.csv"
const sample_report: [u8] = embed "../sample/report.txt"
const header = "date,customer,action,plan,users,until\n"
pub const signup = "2026-04-01,acme,subscribe,team,1,\n"
pub const acme_moves = "1 of 1 customer can be moved over.\n\nmove acme"

pub fn with_tool(scene: fn()) {
  scenarios.run(
    main,
    autostart: false,
    files: [("plans", sample_plans), ("log", sample_log)],
    scene,
  )
}

// Runs the command on a log of these rows, with the sample's prices.
pub fn run_on(rows: Str, options: Str = "") -> CommandResult {
  write_file("log", header + rows)
  run_command("plans log {options}")
}

pub fn clearing(report_lines: Str) -> CommandResult { CommandResult { stdout: "{report_lines}\n" } }

pub fn holding(report_lines: Str) -> CommandResult {
  CommandResult { exit_code: 1, stdout: "{report_lines}\n" }
}

pub fn refusal(message: Str) -> CommandResult {
  CommandResult { exit_code: 2, stderr: "plan-changes: {message}\n" }
}

test "the sample shows each of the older module's faults" with scenarios {
  with_tool(() => {
    expect run_command("plans log")
      == CommandResult { exit_code: 1, stdout: sample_report.utf8_lossy() }
  })
}

test "the exit code is 0 if nobody is held back" with scenarios {
  with_tool(() => { expect run_on(signup) == clearing(acme_moves) })
}

test "a pause with no end can be cleared, and a last line needs no line break" with scenarios {
  with_tool(() => {
    write_file("plans", "plan,price\nbasic,9.00\nteam,30.00\nbusiness,62.00")
    expect run_on("2026-04-01,acme,subscribe,business,5,\n2026-04-16,acme,pause,,,")
      == clearing(acme_moves)
  })
}

test "a long name is listed under its own verdict" with scenarios {
  rows = """
    2026-03-01,Northwind Traders International Holdings Ltd,subscribe,team,5,
    2026-03-16,Northwind Traders International Holdings Ltd,add_users,,1,
    2026-04-01,Contoso Pharmaceuticals and Laboratories Inc,subscribe,basic,3,
    """
  expected = """
    1 of 2 customers can be moved over.

    move Contoso Pharmaceuticals and Laboratories Inc

    hold Northwind Traders International Holdings Ltd
      Invoice Northwind Traders International Holdings Ltd-2026-0002 of 2026-04-01 is the first to differ.
      Foreseen 16 days ahead, after line 3: added 1 user on 2026-03-16.
                      old     new
      part period   96.00   92.90
      credit used   80.00   77.41
      due          196.00  195.49
    """
  with_tool(() => { expect run_on(rows) == holding(expected) })
}

test "a hold names the later rows that its figures come from" with scenarios {
  rows = """
    2026-04-01,acme,subscribe,team,1,
    2026-04-02,acme,downgrade,basic,,2026-06-01
    2026-04-16,acme,upgrade,business,,
    2026-05-10,acme,pause,,,2026-05-20
    2026-05-25,acme,downgrade,basic,,
    """
  expected = """
    0 of 1 customer can be moved over.

    hold acme
      Invoice acme-2026-0003 of 2026-06-01 is the first to differ.
      Foreseen 46 days ahead, after line 4: upgraded to business on 2026-04-16.
      Changed after line 5: paused on 2026-05-10.
      Changed after line 6: scheduled a downgrade to basic on 2026-05-25.
                     old    new
      part period  24.80  24.00
      credit used  33.80  33.00
      credit left  11.66  11.00
      due           0.00   0.00
    """
  with_tool(() => { expect run_on(rows) == holding(expected) })
}

// bolt has a row that moves both sides alike, and one after the invoice. cask and dune each have a
// difference that's undone before another begins. echo's pause is over before its invoice.
test "a hold names no row that left the gap alone" with scenarios {
  rows = """
    2026-03-01,bolt,subscribe,team,4,
    2026-03-11,bolt,add_users,,1,
    2026-03-12,bolt,downgrade,basic,,2026-09-01
    2026-03-21,bolt,add_users,,2,
    2026-04-01,bolt,add_users,,3,
    2026-04-01,cask,subscribe,team,8,
    2026-04-02,cask,downgrade,basic,,2026-10-01
    2026-04-16,cask,upgrade,business,,
    2026-04-21,cask,add_users,,1,
    2026-06-02,cask,downgrade,team,,2026-10-01
    2026-07-17,cask,add_users,,1,
    2026-04-01,dune,subscribe,team,2,
    2026-04-02,dune,downgrade,basic,,2026-10-01
    2026-04-16,dune,upgrade,business,,
    2026-04-21,dune,add_users,,1,
    2026-06-02,dune,downgrade,basic,,2026-10-01
    2026-09-11,dune,add_users,,1,
    2026-09-21,dune,pause,,,
    2026-09-26,dune,add_users,,2,
    2026-04-01,echo,subscribe,team,2,
    2026-04-02,echo,downgrade,basic,,2026-10-01
    2026-04-16,echo,upgrade,business,,
    2026-06-11,echo,pause,,,2026-06-21
    2026-09-16,echo,add_users,,1,
    """
  expected = """
    0 of 4 customers can be moved over.

    hold bolt
      Invoice bolt-2026-0002 of 2026-04-01 is the first to differ.
      Foreseen 21 days ahead, after line 3: added 1 user on 2026-03-11.
      Changed after line 5: added 2 users on 2026-03-21.
                      old     new
      part period  182.00  176.12
      credit used  139.00  134.51
      due          253.00  251.61

    hold cask
      Invoice cask-2026-0005 of 2026-08-01 is the first to differ.
      Foreseen 15 days ahead, after line 12: added 1 user on 2026-07-17.
                      old     new
      part period  310.00  300.00
      credit used  279.00  270.00
      due          651.00  650.00

    hold dune
      Invoice dune-2026-0007 of 2026-10-01 is the first to differ.
      Foreseen 5 days ahead, after line 20: added 2 users on 2026-09-26.
                      old     new
      part period  227.33  165.33
      credit used  227.33  165.33
      credit left   20.66   41.33
      due            0.00    0.00

    hold echo
      Invoice echo-2026-0007 of 2026-10-01 is the first to differ.
      Foreseen 168 days ahead, after line 23: upgraded to business on 2026-04-16.
      Changed after line 25: added 1 user on 2026-09-16.
                 old       new
      plan     basic  business
      renewal  27.00    186.00
      due      58.00    217.00
    """
  with_tool(() => { expect run_on(rows) == holding(expected) })
}

test "pausing and resuming on one day can cost a cent" with scenarios {
  rows = """
    2026-04-01,acme,subscribe,business,1,
    2026-04-11,acme,add_users,,1,
    2026-04-16,acme,pause,,,
    2026-04-16,acme,resume,,,
    """
  expected = """
    0 of 1 customer can be moved over.

    hold acme
      Invoice acme-2026-0002 of 2026-05-01 is the first to differ.
      Foreseen 15 days ahead, after line 4: paused on 2026-04-16.
      Changed after line 5: resumed on 2026-04-16.
                      old     new
      credit used  103.33  103.32
      due          165.33  165.34
    """
  with_tool(() => { expect run_on(rows) == holding(expected) })
}
