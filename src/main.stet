// plan-changes PLANS LOG
//
// Exits with 0 if every customer can be moved over, 1 if some can't, and 2 if there's no report.
import cli
import io
import system
import ./comparison
import ./input
import ./report { Verdict }

// Reports which customers can move to the new billing rules with no change to any invoice.
data Options {
  plans: cli.File,  // a CSV file with the columns plan,price
  log: cli.File,    // a CSV file with the columns date,customer,action,plan,users,until
}

Options is cli.Cli { plans as "PLANS", log as "LOG" }

data Failure { message: Text }

fn read_file(file: cli.File) -> Text {
  io.read_text(file.path()) catch e { fail Failure { message: "{e.unquoted()}" } }
}

fn problem_in(file: cli.File, problem: Str) -> Failure {
  Failure { message: "{file.text()}: {problem}" }
}

fn judge_customers(options: Options) -> List<Verdict> {
  price_list = read_file(options.plans)
  log = read_file(options.log)
  plans = input.read_plans(price_list) catch e { fail problem_in(options.plans, "{e}") }
  histories = input.read_log(log, plans) catch e { fail problem_in(options.log, "{e}") }
  histories.map(history => {
    difference = comparison.first_difference(history) catch e {
      fail problem_in(options.log, "line {e.line}: {e.reason}")
    }

    Verdict { customer: history.signup.customer, difference }
  })
}

fn main() -> u8 {
  options = cli.read<Options>("plan-changes") catch e { return cli.report(e) }
  verdicts = judge_customers(options) catch e {
    return io.report(2, "plan-changes: {system.unquoted_line(e.message)}")
  }

  io.write_stdout(report.text(verdicts)) catch e {
    return io.report(2, "plan-changes: the report is incomplete: {e}")
  }

  if verdicts.all(verdict => verdict.can_move()) { 0 } else { 1 }
}
