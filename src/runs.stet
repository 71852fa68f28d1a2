// What a verdict has to rest on. Only claims use this, and it shares no code with the comparison.
import time { Date }
import ./accounts { GraceDays }
import ./billing { History, Invoice, Operation, Signup }
import ./comparison { Difference }
import ./handovers { Handover }

// Where the new rules came in, with which grace days, and the operations that only the older module
// got before that.
pub spec data Start {
  signup: Signup,
  grace_days: GraceDays?,
  handover: Handover? = none,
  earlier: List<Operation> = [],
}

// The handover is just after the last invoice that's dated before the cutover, if there is one.
pub spec fn Start.suits(self, history: History, cutover: Date?, grace_days: GraceDays?) -> Bool {
  if cutover is some(date) and history.signup.date < date {
    @signup == history.signup
      and @grace_days == grace_days
      and @handover is some(handover)
      and handover.period.billing_day == history.signup.date.day
      and handover.period.start == handover.invoice.date
      and handover.invoice.date < date <= handover.period.end
      and is_all_before(@earlier, history, handover.invoice.date)
  } else {
    self == Start { signup: history.signup, grace_days }
  }
}

// These are just the operations between the handover and the cutover, in the log's order.
pub spec fn Start.is_followed_by(
  self,
  interim: [Operation],
  history: History,
  cutover: Date?,
) -> Bool {
  if @handover is not none and cutover is some(date) {
    is_all_before(@earlier + interim, history, date)
  } else {
    interim.is_empty()
  }
}

// These are the history's operations, up to its first one that's dated on or after `date`.
pub spec fn is_all_before(operations: [Operation], history: History, date: Date) -> Bool {
  operations.is_prefix_of(history.operations)
    and (every operation in operations { operation.date < date })
    and not (history.operations.get(operations.size) is some(next) and next.date < date)
}

// What both sides were told, and each renewal's two invoices, the older first.
pub spec data Run {
  start: Start,
  operations: List<Operation> = [],  // These begin with the start's earlier ones.
  renewals: List<(Invoice, Invoice)> = [],
}

// This run went as far as the verdict needs, and shows what it says.
pub spec fn Run.shows(self, history: History, horizon: Date, verdict: Difference?) -> Bool {
  match verdict {
    none => @clears(history, horizon)
    some(found) => @first_differs(history, found.older, found.newer)
  }
}

// Both sides got the whole history, and renewed 12 times after both its last date and `horizon`.
// No invoice differed.
pub spec fn Run.clears(self, history: History, horizon: Date) -> Bool {
  @start.signup == history.signup
    and @operations == history.operations
    and (every (older, newer) in @renewals { older == newer })
    and any date: Date {
      history.signup.date <= date
        and horizon <= date
        and is_all_over_by(history.operations, date)
        and @renewals_after(date) >= 12
    }
}

// These invoices are the first to differ, and both sides got every operation before their date.
pub spec fn Run.first_differs(self, history: History, older: Invoice, newer: Invoice) -> Bool {
  @differing().first() == (older, newer)
    and @start.signup == history.signup
    and @operations.is_prefix_of(history.operations)
    and not (history.operations.get(@operations.size) is some(skipped)
      and skipped.date < newer.date)
}

pub spec fn Run.follows(self, start: Start, operations: [Operation]) -> Bool {
  @start == start and @operations == operations
}

pub spec fn Run.differing(self) -> [(Invoice, Invoice)] {
  @renewals.filter(((older, newer)) => older != newer)
}

pub spec fn Run.renewals_after(self, date: Date) -> Int {
  @renewals.count(((_, newer)) => newer.date > date)
}

// Nothing in these operations happens, or is scheduled to happen, after `date`.
pub spec fn is_all_over_by(operations: [Operation], date: Date) -> Bool {
  every operation in operations {
    operation.date <= date
      and not (operation.change is :downgrade(downgrade) and downgrade.not_before > date)
      and not (operation.change is :pause(some(until)) and until > date)
  }
}
