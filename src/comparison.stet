// Replays a customer's history under both sets of rules, and looks ahead after each operation.
import time { Date }
import ./accounts { GraceDays }
import ./bad_rows { at_line }
import ./billing { History, Invoice, Money, Operation }
import ./handovers { Baseline, Handover }
import ./pairs { Pair }
import ./runs { Run, Start }

// A forecast covers everything that has been scheduled, and then a full turn of the calendar.
const renewals_ahead = 12

pub data Difference {
  older: Invoice,
  newer: Invoice,

  // This invoice has differed in every forecast since that operation. If it's none, that goes back
  // to the first forecast, at the signup or the handover.
  since: Operation?,

  // These are the later operations that changed the gap on this invoice, in the log's order.
  // They're shared, since one can change every invoice in a forecast.
  changed_by: List<Frozen<Operation>> = [],
}

// Each amount is new minus old.
type Gap {
  renewal: Money,
  part_period: Money,
  credit_used: Money,
  due: Money,
  credit_left: Money,
  plans: (Text, Text)?,  // These are the old plan and the new, if they differ.
}

fn Gap.between(older: Invoice, newer: Invoice) -> Gap {
  Gap {
    renewal: newer.totals.renewal - older.totals.renewal,
    part_period: newer.totals.part_period - older.totals.part_period,
    credit_used: newer.totals.credit_used - older.totals.credit_used,
    due: newer.totals.due - older.totals.due,
    credit_left: newer.totals.credit_left - older.totals.credit_left,
    plans: if older.plan == newer.plan { none } else { (older.plan, newer.plan) },
  }
}

// Renews copies of both accounts until well past `horizon`, and returns the invoices that differ.
fn forecast(pair: Pair, horizon: Date) -> List<(Invoice, Invoice)> {
  claim if succeeds {
    any Pair.renew(end) returned _ {
      end.run.follows(pair.run.start, pair.run.operations)
        and end.run.differing() == pair.run.differing() + result
        and end.run.renewals_after(horizon) >= renewals_ahead
    }
  }

  claim if succeeds { result.all_distinct(((_, newer)) => newer.date) }

  var copies = pair.duplicate()
  var differing = List<(Invoice, Invoice)>(), renewals_left = renewals_ahead
  while renewals_left > 0 {
    invariant copies.run.follows(pair.run.start, pair.run.operations)
    invariant copies.run.differing() == pair.run.differing() + differing
    invariant copies.run.renewals_after(horizon) >= renewals_ahead - renewals_left
    invariant renewals_left == renewals_ahead
      or any Pair.renew(end) returned _ { end.run == copies.run }
    invariant every (_, newer) in differing { newer.date < copies.next_billing_date() }
    invariant differing.all_distinct(((_, newer)) => newer.date)

    if copies.next_billing_date() > horizon { renewals_left -= 1 }
    if copies.renew() is some(invoices) { differing.push(invoices) }
  }

  differing
}

// What the latest forecast found.
type Outlook {
  horizon: Date,  // No operation so far has named a later date.
  latest: Frozen<Operation>? = none,
  differences: Map<Date, Difference> = Map(),  // These are in the order of their invoices.
}

// A difference that was already foreseen keeps its causes. A new one is the latest operation's.
// The foreseen one is taken out, since copying its list after every row would take quadratic time.
fn Outlook.explain(edit self, older: Invoice, newer: Invoice) -> Difference {
  var foreseen = @differences.swap_remove(newer.date)
    else return Difference { older, newer, since: @latest?.value }
  if Gap.between(older, newer) != Gap.between(foreseen.older, foreseen.newer) {
    foreseen.changed_by.push(@latest else panic("only an operation changes a forecast"))
  }

  Difference { ..foreseen, older, newer }
}

// The first of the differences comes from carrying `run` on, to well past the horizon.
spec fn Outlook.is_current(self, run: Run) -> Bool {
  any Pair.renew(end) returned _ {
    end.run.follows(run.start, run.operations)
      and end.run.renewals_after(@horizon) >= renewals_ahead
      and end.run.differing().first()
        == @differences.values().first().map(found => (found.older, found.newer))
  }
}

fn Outlook.refresh(edit self, pair: Pair) {
  proved require pair.run.differing().is_empty()
  claim if succeeds { @is_current(pair.run) }
  claim @horizon == old @horizon

  differing = forecast(pair, @horizon)
  var explained = Map<Date, Difference>()
  for at, (older, newer) in differing {
    invariant explained.size == at
    invariant every index, entry in explained.entry_list() {
      entry.key == differing[index].1.date
        and (entry.value.older, entry.value.newer) == differing[index]
    }

    explained[newer.date] = @explain(older, newer)
  }

  @differences = explained
}

// Both sides really were run from `start`, as far as this verdict needs.
spec fn was_compared(start: Start, history: History, horizon: Date, verdict: Difference?) -> Bool {
  any Pair.renew(pair) returned _ {
    pair.run.start == start and pair.run.shows(history, horizon, verdict)
  }
}

// Returns the customer's first differing invoice, past or future, or none if they can be moved.
pub fn compare_from_signup(history: History, grace_days: GraceDays? = none) -> Difference? {
  // Nobody is cleared to move if one of their invoices would change, or held back if none would.
  claim if succeeds {
    was_compared(Start { signup: history.signup, grace_days }, history, history.signup.date, result)
  }

  signup = history.signup
  pair = at_line(history.line, () => Pair.open(signup, grace_days))
  replay(history, pair, 0, signup.date)
}

// Returns the first invoice that differs after the handover, which has to be the baseline's latest.
pub fn compare_from_handover(
  history: History,
  baseline: Baseline,
  handover: Handover,
  cutover: Date,
  grace_days: GraceDays?,
) -> Difference? {
  proved require baseline.signup == history.signup
    and baseline.operations.is_prefix_of(history.operations)
    and history.signup.date <= cutover
  spec start = Start { signup: history.signup, grace_days, handover, earlier: baseline.operations }
  claim if succeeds { was_compared(start, history, cutover, result) }

  first = baseline.operation_count
  pair = at_line(history.line_after(first), () => Pair.take_over(baseline, handover, grace_days))
  replay(history, pair, first, max(baseline.horizon, cutover))
}

// Gives both sides the operations from the index `first` on, and returns the first difference.
fn replay(history: History, take pair: Pair, first: Size, horizon: Date) -> Difference? {
  proved require first <= history.operations.size
    and pair.run.start.signup == history.signup
    and pair.run.operations == history.operations[..first]
    and pair.run.renewals.is_empty()
  proved require history.signup.date <= horizon
    and runs.is_all_over_by(pair.run.operations, horizon)
  spec start = old pair.run.start
  claim if succeeds { was_compared(start, history, horizon, result) }

  var outlook = Outlook { horizon }
  at_line(history.line_after(first), () => outlook.refresh(pair))
  for at in first..history.operations.size {
    // Both sides have had every operation so far.
    invariant pair.run.follows(start, history.operations[..at])

    // The invoices that were issued all agree.
    invariant pair.run.differing().is_empty()
    invariant horizon <= outlook.horizon

    // The latest forecast ran past every date that those operations name.
    invariant runs.is_all_over_by(history.operations[..at], outlook.horizon)
    invariant outlook.is_current(pair.run)

    operation = history.operations[at]
    issued = at_line(operation.line, () => renew_through(edit pair, operation.date))

    // Nothing can take back an issued invoice. The two sides may now be on different plans, so the
    // remaining operations needn't make sense to both.
    if issued is some((older, newer)) { return outlook.explain(older, newer) }

    outlook.latest = Frozen.of(operation)
    outlook.horizon = max(outlook.horizon, operation.last_date_named())
    at_line(operation.line, () => {
      pair.apply(operation)
      outlook.refresh(pair)
    })
  }

  outlook.differences.values().first()
}

// Issues the invoices that are due by `date`, but stops at one that differs, and returns it.
fn renew_through(edit pair: Pair, date: Date) -> (Invoice, Invoice)? {
  while pair.next_billing_date() <= date {
    invariant pair.run.differing() == (old pair.run).differing()

    if pair.renew() is some(invoices) { return invoices }
  }

  none
}
