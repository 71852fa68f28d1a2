// Decides where a customer's comparison starts: at their signup, or at the handover for a cutover.
import time { Date }
import ./billing { History }
import ./comparison { Difference, Stopped }
import ./handovers { Baseline, Handover }
import ./pairs { Pair }
import ./runs

pub data Verdict { customer: Text, handover: Handover? = none, difference: Difference? }

pub fn Verdict.can_move(self) -> Bool { @difference is none }

// Both sides really were run from where this cutover puts them, as far as the verdict needs.
spec fn Verdict.is_borne_out(self, history: History, cutover: Date?) -> Bool {
  any Pair.renew(pair) returned _ {
    pair.run.start.suits(history, cutover)
      and pair.run.start.handover == @handover
      and comparison.bears_out(pair.run, history, cutover else history.signup.date, @difference)
  }
}

pub fn judge(history: History, cutover: Date?) -> Verdict {
  // A customer is cleared exactly when none of the invoices that count would change.
  claim if succeeds {
    result.customer == history.signup.customer and result.is_borne_out(history, cutover)
  }

  customer = history.signup.customer
  date = cutover else return Verdict { customer, difference: comparison.first_difference(history) }
  var line = history.line
  judge_at(history, date, edit line) catch e { fail Stopped { line, reason: "{e}" } }
}

// This and the functions below keep `line` at the row that they're working on, in case they fail.
fn judge_at(history: History, cutover: Date, edit line: Int) -> Verdict {
  claim if succeeds {
    result.customer == history.signup.customer and result.is_borne_out(history, cutover)
  }

  var baseline = Baseline.open(history.signup)
  try_cutover(history, edit baseline, cutover, edit line)
}

// The older module has had just the rows that are dated before its latest invoice.
spec fn is_at_invoice(baseline: Baseline, history: History) -> Bool {
  baseline.signup == history.signup
    and runs.is_all_before(baseline.operations, history, baseline.invoice.date)
}

fn try_cutover(
  history: History,
  edit baseline: Baseline,
  cutover: Date,
  edit line: Int,
) -> Verdict {
  proved require is_at_invoice(baseline, history)
  require cutover <= history.signup.date or baseline.invoice.date < cutover
  claim if succeeds {
    result.customer == history.signup.customer and result.is_borne_out(history, cutover)
  }

  claim if succeeds { is_at_invoice(baseline, history) }

  signup = history.signup
  if cutover <= signup.date {
    difference = comparison.replay(history, Pair.open(signup), 0, signup.date, edit line)
    return Verdict { customer: signup.customer, difference }
  }

  bill_alone(history, edit baseline, cutover, edit line)
  handover = baseline.handover()
  pair = Pair.take_over(baseline, handover)
  horizon = max(baseline.horizon, cutover)
  difference = comparison.replay(history, pair, baseline.operation_count, horizon, edit line)
  Verdict { customer: signup.customer, handover, difference }
}

// Runs the older module up to its last invoice before the cutover, and no row further.
fn bill_alone(history: History, edit baseline: Baseline, cutover: Date, edit line: Int) {
  proved require is_at_invoice(baseline, history) and baseline.invoice.date < cutover
  claim if succeeds {
    is_at_invoice(baseline, history) and baseline.invoice.date < cutover <= baseline.period.end
  }

  while baseline.period.end < cutover {
    invariant is_at_invoice(baseline, history) and baseline.invoice.date < cutover

    date = baseline.period.end
    while history.operations.get(baseline.operation_count) is some(next) and next.date < date {
      invariant baseline.signup == history.signup and baseline.period.end == date
      invariant baseline.operations.is_prefix_of(history.operations)
      invariant every operation in baseline.operations { operation.date < date }

      line = next.line
      baseline.apply(next)
    }

    baseline.renew()
  }
}
