// plan-changes PLANS LOG [--cutover YYYY-MM-DD] [--grace-days N]
//
// Exits with 0 if every customer can be moved over, 1 if some can't, and 2 if there's no report.
import cli
import io
import system
import ./accounts { GraceDays }
import ./billing { History }
import ./date_limits { Cutover, has_dates_in_range }
import ./input
import ./judging { Verdict }
import ./report

// Reports which customers can move to the new billing rules with no change to any invoice.
data Options {
  plans: cli.File,         // a CSV file with the columns plan,price
  log: cli.File,           // a CSV file with the columns date,customer,action,plan,users,until
  cutover: Cutover?,       // compare only the invoices dated on or after this day
  grace_days: GraceDays?,  // make upgrades and new users free in a period's last N days
}

Options is cli.Cli {
  plans as "PLANS", log as "LOG", cutover as "--cutover YYYY-MM-DD", grace_days as "--grace-days N"
}

data Failure { message: Text }

fn read_file(file: cli.File) -> Text {
  io.read_text(file.path()) catch e { fail Failure { message: "{e.unquoted()}" } }
}

fn problem_in(file: cli.File, problem: Str) -> Failure {
  Failure { message: "{file.text()}: {problem}" }
}

// Each of these customers has one verdict, and it's the one for their own history.
spec fn are_verdicts_on(verdicts: [Verdict], histories: [History], options: Options) -> Bool {
  verdicts.size == histories.size and every at, verdict in verdicts {
    verdict.customer == histories[at].signup.customer
      and any judging.judge(history, cutover, grace_days) returned found {
        history == histories[at]
          and cutover == options.cutover
          and grace_days == options.grace_days
          and found == verdict
      }
  }
}

fn judge_customers(options: Options) -> List<Verdict> {
  claim if succeeds {
    any input.read_log returned customers { are_verdicts_on(result, customers, options) }
  }

  price_list = read_file(options.plans)
  log = read_file(options.log)
  plans = input.read_plans(price_list) catch e { fail problem_in(options.plans, "{e}") }
  histories = input.read_log(log, plans) catch e { fail problem_in(options.log, "{e}") }
  var verdicts = List<Verdict>()
  for at, history in histories {
    invariant are_verdicts_on(verdicts, histories[..at], options)

    verdict = judging.judge(history, options.cutover, options.grace_days) catch e {
      fail problem_in(options.log, "{e}")
    }

    verdicts.push(verdict)
  }

  verdicts
}

fn main() -> u8 {
  // What's printed is the report of those verdicts, and a script can rely on the exit code.
  claim before io.write_stdout(output) {
    any judge_customers returned judged {
      any report.text(reported, _) returned text { reported == judged and output == text.bytes }
    }
  }

  claim io.write_stdout.calls.size <= 1
  claim never uses Stdout except [io.write_stdout, cli.read, cli.report]
  claim every judge_customers returned judged {
    result != 0 or every verdict in judged { verdict.difference is none }
  }

  claim if judge_customers failed _ or io.write_stdout failed _ { result == 2 }

  // `cli.report` answers --help, which is the only success that has no report.
  claim if result == 0 { io.write_stdout returned _ or cli.report returned 0 }

  // A report on nobody would read as a go-ahead.
  claim before report.text(reported, _) { reported.size > 0 }

  claim before judging.judge(history, cutover, _) {
    has_dates_in_range(history) and not (cutover is some(date) and date.year > 2099)
  }

  options = cli.read<Options>("plan-changes", reject_repeats: true) catch e { return cli.report(e) }
  verdicts = judge_customers(options) catch e {
    return io.report(2, "plan-changes: {system.unquoted_line(e.message)}")
  }

  io.write_stdout(report.text(verdicts, options.cutover)) catch e {
    return io.report(2, "plan-changes: the report is incomplete: {e}")
  }

  if verdicts.all(verdict => verdict.can_move()) { 0 } else { 1 }
}
