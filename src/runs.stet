// What a verdict has to rest on. Only claims use this, and it shares no code with the comparison.
import time { Date }
import ./billing { History, Invoice, Operation, Signup }

// What both sides were told, and each renewal's two invoices, the older first.
pub spec data Run {
  signup: Signup,
  operations: List<Operation> = [],
  renewals: List<(Invoice, Invoice)> = [],
}

// Both sides got the whole history, and renewed 12 times after its last date. No invoice differed.
pub spec fn Run.clears(self, history: History) -> Bool {
  @follows(history.signup, history.operations)
    and (every (older, newer) in @renewals { older == newer })
    and any date: Date {
      history.signup.date <= date
        and is_all_over_by(history.operations, date)
        and @renewals_after(date) >= 12
    }
}

// These invoices are the first to differ, and both sides got every operation before their date.
pub spec fn Run.first_differs(self, history: History, older: Invoice, newer: Invoice) -> Bool {
  @differing().first() == (older, newer)
    and @signup == history.signup
    and @operations.is_prefix_of(history.operations)
    and not (history.operations.get(@operations.size) is some(skipped)
      and skipped.date < newer.date)
}

pub spec fn Run.follows(self, signup: Signup, operations: [Operation]) -> Bool {
  @signup == signup and @operations == operations
}

pub spec fn Run.differing(self) -> [(Invoice, Invoice)] {
  @renewals.filter(((older, newer)) => older != newer)
}

pub spec fn Run.renewals_after(self, date: Date) -> Int {
  @renewals.count(((_, newer)) => newer.date > date)
}

// Nothing in these operations happens, or is scheduled to happen, after `date`.
pub spec fn is_all_over_by(operations: [Operation], date: Date) -> Bool {
  every operation in operations {
    operation.date <= date
      and not (operation.change is :downgrade(downgrade) and downgrade.not_before > date)
      and not (operation.change is :pause(some(until)) and until > date)
  }
}
