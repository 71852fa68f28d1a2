// What the command refuses, and the edge of each limit: first the files, then a row's date, then
// its until, and then the options.
import server/scenarios { run_command }
import ./main { acme_moves, clearing, holding, refusal, run_on, signup, with_tool }

test "input that can't be billed gives a message and no report" with scenarios {
  with_tool(() => {
    expect run_command("plans missing") == refusal("missing: no such file or folder")
    expect run_command("log plans") == refusal("log: line 1: there's no price column")
    expect run_on(signup + signup) == refusal("log: line 3: acme has already subscribed")
    expect run_on(signup + "2026-04-02,acme,resume,,,")
      == refusal("log: line 3: the subscription isn't paused")
    expect run_on("2026-04-01,acme,subscribe,team,{Int.max_value()},")
      == refusal("log: line 2: an amount is too large")
    expect run_on("9999-04-01,acme,subscribe,team,1,")
      == refusal("log: line 2: the date column can't be after 2099-12-31")
    expect run_on("2097-04-01,acme,subscribe,team,1,\n9999-12-31,acme,pause,,,")
      == refusal("log: line 3: the date column can't be after 2099-12-31")
  })
}

test "a log with no rows is refused" with scenarios {
  with_tool(() => {
    expect run_on("") == refusal("log: the log has no customers")
  })
}

test "with a cutover, a held customer's later rows count too" with scenarios {
  rows = """
    2026-05-01,acme,subscribe,team,1,
    2026-05-11,acme,add_users,,1,
    2026-08-03,acme,resume,,,
    """
  with_tool(() => {
    for cutover in ["2026-05-01", "2026-05-20", "2027-01-01"] {
      expect run_on(rows, "--cutover {cutover}")
        == refusal("log: line 4: the subscription isn't paused")
    }

    expect run_on(rows).exit_code == 1
  })
}

test "with a cutover, a change has to suit the older module's plan" with scenarios {
  rows = """
    2026-04-01,acme,subscribe,team,8,
    2026-04-02,acme,downgrade,basic,,2026-10-01
    2026-06-16,acme,upgrade,business,,
    2026-11-05,acme,downgrade,team,,
    2026-11-06,acme,add_users,,1,
    """
  message = "log: line 5: a downgrade needs a plan that costs less than the current one"
  with_tool(() => {
    expect run_on(rows, "--cutover 2026-07-15") == refusal(message)
  })
}

test "an amount that's too large before a handover is refused at its own row" with scenarios {
  rows = """
    2026-04-01,acme,subscribe,team,1,
    2026-04-05,acme,add_users,,1,
    2026-04-11,acme,add_users,,1000000000000000000,
    2026-04-21,acme,pause,,,
    """
  message = "log: line 4: an amount is too large"
  with_tool(() => {
    expect run_on(rows, "--cutover 2026-07-15") == refusal(message)
  })
}

test "a resume that stands for no end is refused" with scenarios {
  rows = signup + "2026-04-11,acme,pause,,,\n9999-12-31,acme,resume,,,\n"
  message = "log: line 4: the date column can't be after 2099-12-31"
  with_tool(() => { expect run_on(rows) == refusal(message) })
}

test "a row may name the last day of the tenth year after its own" with scenarios {
  rows = """
    2026-01-01,acme,subscribe,team,5,
    2026-01-01,acme,downgrade,basic,,2036-12-31
    2026-04-16,acme,upgrade,business,,
    """
  expected = """
    0 of 1 customer can be moved over.

    hold acme
      Invoice acme-2037-0133 of 2037-01-01 is the first to differ.
      Foreseen 3,913 days ahead, after line 4: upgraded to business on 2026-04-16.
                 old       new
      plan     basic  business
      renewal  45.00    310.00
      due      45.00    310.00
    """
  with_tool(() => { expect run_on(rows) == holding(expected) })
}

test "a placeholder for no end is refused, with what to write instead" with scenarios {
  rows = """
    2026-04-01,bolt,subscribe,basic,3,
    2026-04-01,acme,subscribe,team,5,
    2026-04-16,acme,pause,,,9999-12-31
    """
  message = "log: line 4: the until column can't be after 2036-12-31; an empty until means no end"
  with_tool(() => { expect run_on(rows) == refusal(message) })
}

test "a far-off until is refused even if its customer is already held" with scenarios {
  rows = """
    2026-03-01,acme,subscribe,team,5,
    2026-03-16,acme,add_users,,1,
    2026-12-31,acme,downgrade,basic,,2037-01-01
    """
  message = "log: line 4: the until column can't be after 2036-12-31"
  with_tool(() => { expect run_on(rows) == refusal(message) })
}

test "a downgrade whose until has a mistyped year is refused" with scenarios {
  rows = """
    2026-04-01,cask,subscribe,team,8,
    2026-04-02,cask,downgrade,basic,,2025-10-01
    2026-06-16,cask,upgrade,business,,
    """
  message = "log: line 3: the until column can't be before the row's date, 2026-04-02"
  with_tool(() => { expect run_on(rows) == refusal(message) })
}

test "an until in the past is refused even if its customer is already held" with scenarios {
  rows = """
    2026-03-01,acme,subscribe,team,5,
    2026-03-16,acme,add_users,,1,
    2026-06-10,acme,pause,,,2026-06-09
    """
  message = "log: line 4: the until column can't be before the row's date, 2026-06-10"
  with_tool(() => { expect run_on(rows) == refusal(message) })
}

test "a downgrade's until may be its own date, but a pause's may not" with scenarios {
  with_tool(() => {
    expect run_on(signup + "2026-04-02,acme,downgrade,basic,,2026-04-02") == clearing(acme_moves)
    expect run_on(signup + "2026-04-02,acme,pause,,,2026-04-02")
      == refusal("log: line 3: a pause has to end after it starts")
  })
}

test "a pause that ends on its own date goes unnoticed after an invoice that differs"
    with scenarios {
  rows = """
    2026-04-01,acme,subscribe,team,8,
    2026-05-11,acme,add_users,,1,
    2026-07-02,acme,pause,,,2026-07-02
    """
  expected = """
    0 of 1 customer can be moved over.

    hold acme
      Invoice acme-2026-0003 of 2026-06-01 is the first to differ.
      Foreseen 21 days ahead, after line 3: added 1 user on 2026-05-11.
                      old     new
      part period  189.00  182.90
      credit used  168.00  162.58
      due          291.00  290.32
    """
  with_tool(() => { expect run_on(rows) == holding(expected) })
}

test "a cutover has to be a real date, and no later than 2099-12-31" with scenarios {
  expected = """
    1 of 1 customer can be moved over on 2099-12-31.

    move acme
      Handed over after acme-2099-0885: team, 1 user, credit 0.00.
    """
  with_tool(() => {
    expect run_on(signup, "--cutover 2099-12-31") == clearing(expected)
    for date in ["2100-01-01", "0000-12-31"] {
      expect run_on(signup, "--cutover {date}")
        == refusal("--cutover: must be from 0001-01-01 to 2099-12-31 (see --help)")
    }

    for date in ["2026-02-29", "2026-7-15", "20260715", "soon"] {
      expect run_on(signup, "--cutover {date}")
        == refusal("--cutover must be a date, such as 2026-01-02 (see --help)")
    }
  })
}

test "grace days have to be a whole number from 1 to 14" with scenarios {
  with_tool(() => {
    for count in ["0", "15", "-1"] {
      expect run_on(signup, "--grace-days {count}")
        == refusal("--grace-days must be 1 to 14 (see --help)")
    }

    for count in ["1.5", "3d", "three", ""] {
      expect run_on(signup, "--grace-days={count}")
        == refusal("--grace-days has to be an integer (see --help)")
    }
  })
}

test "an option that's given twice is refused, even with the same value" with scenarios {
  with_tool(() => {
    for (options, message) in [
      ("--grace-days 99 --grace-days 3", "--grace-days was given twice"),
      ("--grace-days=3 --cutover 2026-08-01 --grace-days 3", "--grace-days was given twice"),
      ("--cutover 2026-08-01 --cutover 2026-05-01", "--cutover was given twice"),
      ("--cutover 2026-08-01 --cutover=2026-08-01", "--cutover was given twice"),
    ] {
      expect run_on(signup, options) == refusal("{message} (see --help)")
    }
  })
}
