// These tests run the real main, and the real Python, on a simulated machine.
import server/scenarios { CommandResult, run_command, write_file }

const sample_plans: [u8] = embed "../sample/plans.csv"
const sample_log: [u8] = embed "../sample/log.csv"
const sample_report: [u8] = embed "../sample/report.txt"
const header = "date,customer,action,plan,users,until\n"
const signup = "2026-04-01,acme,subscribe,team,1,\n"

fn with_tool(scene: fn()) {
  scenarios.run(
    main,
    autostart: false,
    files: [("plans", sample_plans), ("log", sample_log)],
    scene,
  )
}

fn run_on(rows: Str) -> CommandResult {
  write_file("log", header + rows)
  run_command("plans log")
}

fn refusal(message: Str) -> CommandResult {
  CommandResult { exit_code: 2, stderr: "plan-changes: {message}\n" }
}

test "the sample shows each of the older module's faults" with scenarios {
  with_tool(() => {
    expect run_command("plans log")
      == CommandResult { exit_code: 1, stdout: sample_report.utf8_lossy() }
  })
}

test "the exit code is 0 if nobody is held back" with scenarios {
  with_tool(() => {
    expect run_on(signup)
      == CommandResult { stdout: "1 of 1 customer can be moved over.\n\nmove acme\n" }
    expect run_on("") == CommandResult { stdout: "0 of 0 customers can be moved over.\n" }
  })
}

test "input that can't be billed gives a message and no report" with scenarios {
  with_tool(() => {
    expect run_command("plans missing") == refusal("missing: no such file or folder")
    expect run_command("log plans") == refusal("log: line 1: there's no price column")
    expect run_on(signup + signup) == refusal("log: line 3: acme has already subscribed")
    expect run_on(signup + "2026-04-02,acme,resume,,,")
      == refusal("log: line 3: the subscription isn't paused")
    expect run_on("2026-04-01,acme,subscribe,team,{Int.max_value()},")
      == refusal("log: line 2: an amount is too large")
    expect run_on("9999-04-01,acme,subscribe,team,1,")
      == refusal("log: line 2: ValueError: year 10000 is out of range")
    expect run_on("9997-04-01,acme,subscribe,team,1,\n9999-12-31,acme,pause,,,")
      == refusal("log: line 3: ValueError: year 10000 is out of range")
  })
}
