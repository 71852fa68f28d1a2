// Decides where a customer's comparison starts: at their signup, or at the handover for a cutover.
import time { Date }
import ./accounts { Account, GraceDays }
import ./bad_rows { at_line }
import ./billing { History, Operation }
import ./comparison { Difference }
import ./handovers { Baseline, Handover }
import ./pairs { Pair }
import ./runs

pub data Verdict {
  customer: Text,
  handover: Handover? = none,
  interim: List<Operation> = [],  // These rows come after the handover, and before the cutover.
  difference: Difference?,
  can_move_from: Date? = none,  // Only a hold at a cutover has one.
}

pub fn Verdict.can_move(self) -> Bool { @difference is none }

// Both sides really were run from where this cutover puts them, as far as the verdict needs.
spec fn Verdict.is_borne_out(
  self,
  history: History,
  cutover: Date?,
  grace_days: GraceDays?,
) -> Bool {
  any Pair.renew(pair) returned _ {
    pair.run.start.suits(history, cutover, grace_days)
      and pair.run.start.handover == @handover
      and pair.run.start.is_followed_by(@interim, history, cutover)
      and comparison.bears_out(pair.run, history, cutover else history.signup.date, @difference)
  }
}

// A run from the handover for that date, with the same grace days, really did clear the customer.
spec fn Verdict.has_true_date(self, history: History, grace_days: GraceDays?) -> Bool {
  if @can_move_from is some(date) {
    any Pair.renew(pair) returned _ {
      pair.run.start.suits(history, date, grace_days) and pair.run.clears(history, date)
    }
  } else {
    true
  }
}

pub fn judge(history: History, cutover: Date?, grace_days: GraceDays? = none) -> Verdict {
  // A customer is cleared exactly when none of the invoices that count would change.
  claim if succeeds {
    result.customer == history.signup.customer and result.is_borne_out(history, cutover, grace_days)
  }

  claim if succeeds { result.has_true_date(history, grace_days) }
  claim if succeeds {
    (result.can_move_from is none) == (cutover is none or result.can_move())
  }

  // The new rules take over just what the older module handed over.
  claim before Account.take_over(_, handover) {
    last Baseline.handover returned given and given == handover
  }

  customer = history.signup.customer
  date = cutover
    else return Verdict { customer, difference: comparison.first_difference(history, grace_days) }
  judge_at(history, date, grace_days)
}

fn judge_at(history: History, cutover: Date, grace_days: GraceDays?) -> Verdict {
  require history.operations.all(operation => operation.date >= history.signup.date)
  claim if succeeds {
    result.customer == history.signup.customer and result.is_borne_out(history, cutover, grace_days)
  }

  claim if succeeds { result.has_true_date(history, grace_days) }
  claim if succeeds { (result.can_move_from is none) == result.can_move() }

  var baseline = at_line(history.line, () => Baseline.open(history.signup))
  verdict = try_cutover(history, edit baseline, cutover, grace_days)
  held = verdict.difference else return verdict
  can_move_from = earliest_move(history, edit baseline, held.newer.date, grace_days)
  Verdict { ..verdict, can_move_from }
}

// While invoices agree, the new rules have just what a handover at the latest one would give them.
// So no cutover up to a differing invoice can clear a customer, and the next to try is the day
// after it. Each try starts where the one before stopped, which keeps the time linear.
fn earliest_move(
  history: History,
  edit baseline: Baseline,
  held_on: Date,
  grace_days: GraceDays?,
) -> Date {
  proved require is_at_invoice(baseline, history)
  claim if succeeds {
    any Pair.renew(pair) returned _ {
      pair.run.start.suits(history, result, grace_days) and pair.run.clears(history, result)
    }
  }

  var differs_on = held_on
  loop {
    cutover = differs_on.plus_days(1) else panic("an invoice has a month after it")
    difference =
      try_cutover(history, edit baseline, cutover, grace_days).difference else return cutover
    differs_on = difference.newer.date
  }
}

// The older module has had just the rows that are dated before its latest invoice.
spec fn is_at_invoice(baseline: Baseline, history: History) -> Bool {
  baseline.signup == history.signup
    and runs.is_all_before(baseline.operations, history, baseline.invoice.date)
}

fn try_cutover(
  history: History,
  edit baseline: Baseline,
  cutover: Date,
  grace_days: GraceDays?,
) -> Verdict {
  proved require is_at_invoice(baseline, history)
  require cutover <= history.signup.date or baseline.invoice.date < cutover
  claim if succeeds {
    result.customer == history.signup.customer and result.is_borne_out(history, cutover, grace_days)
  }

  claim if succeeds {
    is_at_invoice(baseline, history) and result.can_move_from is none
  }

  signup = history.signup
  if cutover <= signup.date {
    difference = comparison.first_difference(history, grace_days)
    return Verdict { customer: signup.customer, difference }
  }

  bill_alone(history, edit baseline, cutover)
  handover = baseline.handover()
  line = history.line_after(baseline.operation_count)
  pair = at_line(line, () => Pair.take_over(baseline, handover, grace_days))
  horizon = max(baseline.horizon, cutover)
  difference = comparison.replay(history, pair, baseline.operation_count, horizon)
  interim = rows_before(cutover, history.operations[baseline.operation_count..])
  Verdict { customer: signup.customer, handover, interim, difference }
}

// This stops at the first later row, since reading on for each try would take quadratic time.
fn rows_before(date: Date, rows: [Operation]) -> List<Operation> {
  count = rows.find_where(row => row.date >= date) else rows.size
  rows[..count]
}

// Runs the older module up to its last invoice before the cutover, and no row further.
fn bill_alone(history: History, edit baseline: Baseline, cutover: Date) {
  proved require is_at_invoice(baseline, history) and baseline.invoice.date < cutover
  claim if succeeds {
    is_at_invoice(baseline, history) and baseline.invoice.date < cutover <= baseline.period.end
  }

  while baseline.period.end < cutover {
    invariant is_at_invoice(baseline, history) and baseline.invoice.date < cutover

    date = baseline.period.end
    while history.operations.get(baseline.operation_count) is some(next) and next.date < date {
      invariant baseline.signup == history.signup and baseline.period.end == date
      invariant baseline.operations.is_prefix_of(history.operations)
      invariant every operation in baseline.operations { operation.date < date }

      at_line(next.line, () => baseline.apply(next))
    }

    at_line(history.line_after(baseline.operation_count), () => baseline.renew())
  }
}
