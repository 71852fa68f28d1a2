// One subscription, as the older module and its replacement each see it. Nothing can be proved
// about Python, so a Pair records for proofs what both sides were told, and what they answered.
import time { Date }
import ./accounts { Account, GraceDays }
import ./billing { Invoice, Operation, Signup }
import ./handovers { Baseline, Handover }
import ./legacy { OldAccount }
import ./runs { Run, Start }

pub type Pair { older: OldAccount, newer: Account, pub readonly run: ProofOnly<Run> }
  claim @newer.grace_days == @run.start.grace_days
  // Nothing happens to either side that the run leaves out.
  claim every method {
    OldAccount.open never called
      and OldAccount.duplicate never called
      and Account.open never called
      and Account.take_over never called
  }
  claim every method except [apply] { OldAccount.apply never called and Account.apply never called }
  claim every method except [renew] { OldAccount.renew never called and Account.renew never called }

pub fn Pair.open(signup: Signup, grace_days: GraceDays? = none) -> Pair {
  claim if succeeds {
    OldAccount.open(signup) called
      and Account.open(signup, grace_days) called
      and result.run == Run { start: Start { signup, grace_days } }
  }

  Pair {
    older: OldAccount.open(signup),
    newer: Account.open(signup, grace_days),
    run: proof_only(Run { start: Start { signup, grace_days } }),
  }
}

// The older side is a copy, so the baseline can go on to a later handover.
pub fn Pair.take_over(baseline: Baseline, handover: Handover, grace_days: GraceDays?) -> Pair {
  spec start = Start { signup: baseline.signup, grace_days, handover, earlier: baseline.operations }
  claim if succeeds {
    OldAccount.duplicate called
      and last Account.take_over(baseline.signup.customer, handover, grace_days) returned account
      and identical(account, result.newer)
      and result.run == Run { start, operations: start.earlier }
  }

  Pair {
    older: baseline.duplicate_account(),
    newer: Account.take_over(baseline.signup.customer, handover, grace_days),
    run: proof_only(Run { start, operations: start.earlier }),
  }
}

pub fn Pair.duplicate(self) -> Pair {
  claim OldAccount.duplicate called and identical(result.newer, @newer) and result.run == @run

  Pair { older: @older.duplicate(), newer: @newer, run: @run }
}

pub fn Pair.next_billing_date(self) -> Date { @newer.next_billing_date() }

pub fn Pair.apply(edit self, operation: Operation) {
  claim OldAccount.apply.calls.size <= 1 and Account.apply.calls.size <= 1
  claim if succeeds {
    OldAccount.apply(date: operation.date, change: operation.change) returned _
      and Account.apply(date: operation.date, change: operation.change) returned _
      and @run == Run { ..old @run, operations: old @run.operations + [operation] }
  }

  claim if succeeds {
    last Account.apply(account) returned _ and identical(account, @newer)
  }

  // The new rules go first, since they explain a refusal better.
  @newer.apply(operation.date, operation.change)
  @older.apply(operation.date, operation.change)
  @run = proof_only(Run { ..@run, operations: @run.operations + [operation] })
}

// Returns both invoices, the older first, if they differ.
pub fn Pair.renew(edit self) -> (Invoice, Invoice)? {
  claim OldAccount.renew.calls.size <= 1 and Account.renew.calls.size <= 1
  claim if succeeds {
    last OldAccount.renew returned older
      and last Account.renew returned newer
      and @run == Run { ..old @run, renewals: old @run.renewals + [(older, newer)] }
      and result == if older == newer { none } else { some((older, newer)) }
      and old @next_billing_date() == newer.date < @next_billing_date()
  }

  claim if succeeds {
    last Account.renew(account) returned _ and identical(account, @newer)
  }

  newer = @newer.renew()
  older = @older.renew()
  @run = proof_only(Run { ..@run, renewals: @run.renewals + [(older, newer)] })
  if older == newer { none } else { (older, newer) }
}
