// Decides where a customer's comparison starts: at their signup, or at the handover for a cutover.
import time { Date }
import ./accounts { Account, GraceDays }
import ./bad_rows { at_line }
import ./billing { History, Operation }
import ./comparison { Difference, compare_from_handover, compare_from_signup }
import ./handovers { Baseline, Handover }
import ./pairs { Pair }
import ./runs

pub data Verdict {
  customer: Text,
  handover: Handover? = none,
  interim: List<Operation> = [],  // These rows come after the handover, and before the cutover.
  difference: Difference?,
  can_move_from: Date? = none,  // Only a hold at a cutover has one.
}

pub fn Verdict.can_move(self) -> Bool { @difference is none }

// Both sides really were run from where this cutover puts them, as far as the verdict needs.
spec fn Verdict.is_borne_out(
  self,
  history: History,
  cutover: Date?,
  grace_days: GraceDays?,
) -> Bool {
  any Pair.renew(pair) returned _ {
    pair.run.start.suits(history, cutover, grace_days)
      and pair.run.start.handover == @handover
      and pair.run.start.is_followed_by(@interim, history, cutover)
      and pair.run.shows(history, cutover else history.signup.date, @difference)
  }
}

// A run from the handover for that date, with the same grace days, really did clear the customer.
spec fn Verdict.has_true_date(self, history: History, grace_days: GraceDays?) -> Bool {
  if @can_move_from is some(date) {
    any Pair.renew(pair) returned _ {
      pair.run.start.suits(history, date, grace_days) and pair.run.clears(history, date)
    }
  } else {
    true
  }
}

pub fn judge(history: History, cutover: Date?, grace_days: GraceDays? = none) -> Verdict {
  // A handover counts on no row being dated before the first invoice. The reader refuses one.
  proved require every operation in history.operations { history.signup.date <= operation.date }

  // A customer is cleared exactly when none of the invoices that count would change.
  claim if succeeds {
    result.customer == history.signup.customer and result.is_borne_out(history, cutover, grace_days)
  }

  claim if succeeds { result.has_true_date(history, grace_days) }
  claim if succeeds {
    (result.can_move_from is none) == (cutover is none or result.can_move())
  }

  // The new rules take over just what the older module handed over.
  claim before Account.take_over(_, handover) {
    last Baseline.handover returned given and given == handover
  }

  date = cutover else return judge_from_signup(history, grace_days)
  var baseline = at_line(history.line, () => Baseline.open(history.signup))
  verdict = if date <= history.signup.date {
    judge_from_signup(history, grace_days)
  } else {
    judge_from_handover(history, edit baseline, date, grace_days)
  }

  held = verdict.difference else return verdict
  can_move_from = earliest_move(history, edit baseline, held.newer.date, grace_days)
  Verdict { ..verdict, can_move_from }
}

fn judge_from_signup(history: History, grace_days: GraceDays?) -> Verdict {
  difference = compare_from_signup(history, grace_days)
  Verdict { customer: history.signup.customer, difference }
}

fn judge_from_handover(
  history: History,
  edit baseline: Baseline,
  cutover: Date,
  grace_days: GraceDays?,
) -> Verdict {
  proved require is_at_invoice(baseline, history)
  claim if succeeds {
    result.customer == history.signup.customer and result.is_borne_out(history, cutover, grace_days)
  }

  claim if succeeds {
    is_at_invoice(baseline, history) and result.can_move_from is none
  }

  handover = hand_over(history, edit baseline, cutover)
  difference = compare_from_handover(history, baseline, handover, cutover, grace_days)
  interim = rows_before(cutover, history.operations[baseline.operation_count..])
  Verdict { customer: history.signup.customer, handover, interim, difference }
}

fn rows_before(date: Date, rows: [Operation]) -> List<Operation> {
  count = rows.find_where(row => row.date >= date) else rows.size
  rows[..count]
}

// While invoices agree, the new rules have just what a handover at the latest one would give them.
// So no cutover up to a differing invoice can clear a customer, and the next to try is the day
// after it. Each try starts where the one before stopped, which keeps the time linear.
fn earliest_move(
  history: History,
  edit baseline: Baseline,
  held_on: Date,
  grace_days: GraceDays?,
) -> Date {
  proved require is_at_invoice(baseline, history)
  claim if succeeds {
    any Pair.renew(pair) returned _ {
      pair.run.start.suits(history, result, grace_days) and pair.run.clears(history, result)
    }
  }

  var differs_on = held_on
  loop {
    cutover = differs_on.plus_days(1) else panic("an invoice has a month after it")
    handover = hand_over(history, edit baseline, cutover)
    difference =
      compare_from_handover(history, baseline, handover, cutover, grace_days) else return cutover
    differs_on = difference.newer.date
  }
}

// The older module has had just the rows that are dated before its latest invoice.
spec fn is_at_invoice(baseline: Baseline, history: History) -> Bool {
  baseline.signup == history.signup
    and runs.is_all_before(baseline.operations, history, baseline.invoice.date)
}

// Runs the older module alone up to its last invoice before the cutover, and no row further.
fn hand_over(history: History, edit baseline: Baseline, cutover: Date) -> Handover {
  proved require is_at_invoice(baseline, history)

  // A baseline can't go back, so the cutover has to be after the signup and every invoice since.
  require history.signup.date < cutover and baseline.invoice.date < cutover
  claim if succeeds {
    is_at_invoice(baseline, history) and baseline.invoice.date < cutover <= baseline.period.end
  }

  claim if succeeds {
    result.invoice == baseline.invoice and result.period == baseline.period
  }

  while baseline.period.end < cutover {
    invariant is_at_invoice(baseline, history) and baseline.invoice.date < cutover

    date = baseline.period.end
    while history.operations.get(baseline.operation_count) is some(next) and next.date < date {
      invariant baseline.signup == history.signup and baseline.period.end == date
      invariant baseline.operations.is_prefix_of(history.operations)
      invariant every operation in baseline.operations { operation.date < date }

      at_line(next.line, () => baseline.apply(next))
    }

    at_line(history.line_after(baseline.operation_count), () => baseline.renew())
  }

  baseline.handover()
}
