// Replays a customer's history under both sets of rules, and looks ahead after each operation.
import time { Date }
import ./billing { History, Invoice, Operation }
import ./pairs { Pair }

// A forecast covers everything that has been scheduled, and then a full turn of the calendar.
const renewals_ahead = 12

pub data Difference {
  older: Invoice,
  newer: Invoice,

  // This invoice has differed in every forecast since that operation, or since the signup if none.
  since: Operation?,
}

// The history can't be billed from this line on.
pub data Stopped { line: Int, reason: Text }

// Renews copies of both accounts until well past `horizon`, and returns the invoices that differ.
fn forecast(pair: Pair, horizon: Date) -> List<(Invoice, Invoice)> {
  var copies = pair.duplicate()
  var differing = List<(Invoice, Invoice)>(), renewals_left = renewals_ahead
  while renewals_left > 0 {
    if copies.next_billing_date() > horizon { renewals_left -= 1 }
    if copies.renew() is some(invoices) { differing.push(invoices) }
  }

  differing
}

// What the latest forecast found.
type Outlook {
  horizon: Date,  // No operation so far has named a later date.
  latest: Operation? = none,
  differences: Map<Date, Difference> = Map(),  // These are in the order of their invoices.
}

// A difference that was already foreseen keeps its cause. A new one is the latest operation's.
fn Outlook.explain(self, older: Invoice, newer: Invoice) -> Difference {
  since = if @differences.get(newer.date) is some(foreseen) { foreseen.since } else { @latest }
  Difference { older, newer, since }
}

fn Outlook.refresh(edit self, pair: Pair) {
  @differences =
    Map.of(forecast(pair, @horizon), ((older, newer)) => (newer.date, @explain(older, newer)))
}

fn last_date_named(operation: Operation) -> Date {
  match operation.change {
    :downgrade(downgrade) => max(operation.date, downgrade.not_before)
    :pause(until) => until else operation.date
    :upgrade(_) | :add_users(_) | :resume => operation.date
  }
}

// Returns the customer's first differing invoice, past or future, or none if they can be moved.
pub fn first_difference(history: History) -> Difference? {
  var outlook = Outlook { horizon: history.signup.date }
  replay(history, edit outlook) catch e {
    fail Stopped { line: outlook.latest?.line else history.line, reason: "{e}" }
  }
}

fn replay(history: History, edit outlook: Outlook) -> Difference? {
  var pair = Pair.open(history.signup)
  outlook.refresh(pair)
  for operation in history.operations {
    while pair.next_billing_date() <= operation.date {
      // Nothing can take back an issued invoice. The two sides may now be on different plans, so
      // the remaining operations needn't make sense to both.
      if pair.renew() is some((older, newer)) { return outlook.explain(older, newer) }
    }

    outlook.latest = operation
    pair.apply(operation)
    outlook.horizon = max(outlook.horizon, last_date_named(operation))
    outlook.refresh(pair)
  }

  outlook.differences.values().first()
}
