// A subscription that the older module bills alone, and what the new rules would take over from it.
import time { Date }
import ./billing { Invoice, Operation, Plan, Signup }
import ./ledger { AmountTooLarge }
import ./legacy { OldAccount }
import ./periods { Period, WrongBillingDate }
import ./plan_choices {
  PendingDowngrade, PlanChoices, last_downgrade, loses_no_upgrade_silently, upgrade_came_last,
}
import ./runs

type InvoiceCount = Size where it >= 1

// How a subscription stands just after one of the older module's invoices.
pub data Handover {
  invoice: Invoice,
  invoice_count: InvoiceCount,
  period: Period,  // The invoice opened this period.
  plan: Plan,
  pause: Operation?,  // This row began a pause that's still on.
  downgrade: PendingDowngrade?,

  // The plan was set by a downgrade that this upgrade should have canceled.
  lost_upgrade: Operation?,
}

pub type Baseline {
  account: OldAccount,
  pub readonly signup: Signup,
  pub readonly invoice: Invoice,  // This is the latest one, and it opened `period`.
  pub readonly period: Period,
  invoice_count: InvoiceCount = 1,
  pub readonly operations: ProofOnly<List<Operation>> = proof_only([]),

  // These sum up the operations, so that a handover never has to look back through them.
  pub readonly operation_count: Size = 0,
  pub readonly horizon: Date,
  latest_pause: Operation? = none,
  choices: PlanChoices,
}
  claim @invoice.date == @period.start and @period.billing_day == @signup.date.day
  claim @operation_count == @operations.size and runs.is_all_over_by(@operations, @horizon)
  claim @latest_pause == last_pause(@operations)
  claim @choices.sums_up(@operations)
  claim @choices.plan_name == @invoice.plan
    or any operation in @operations { operation.date >= @invoice.date }
  claim loses_no_upgrade_silently(@operations, @choices.plan_name, @choices.lost_upgrade)
  // Nothing happens to the account that the operations and the invoice count leave out.
  claim every method { OldAccount.open never called and @signup == old @signup }
  claim every method except [apply] { OldAccount.apply never called }
  claim every method except [renew] { OldAccount.renew never called }

spec fn last_pause(operations: [Operation]) -> Operation? {
  operations.filter(operation => operation.change is :pause(_)).last()
}

// Issues the invoice for the day of the signup.
pub fn Baseline.open(signup: Signup) -> Baseline {
  claim if succeeds {
    OldAccount.open(signup) called
      and result.signup == signup
      and result.operations.is_empty()
      and result.period.start == signup.date
  }

  var account = OldAccount.open(signup)
  if account.is_too_large() { fail AmountTooLarge {} }
  invoice = account.renew()
  if invoice.date != signup.date {
    fail WrongBillingDate { after: signup.date, given: invoice.date }
  }

  period = Period.first(signup.date)
  choices = PlanChoices(invoice.plan)
  Baseline { account, signup, invoice, period, horizon: signup.date, choices }
}

pub fn Baseline.apply(edit self, operation: Operation) {
  require @period.start <= operation.date < @period.end
  claim OldAccount.apply.calls.size <= 1
  claim if succeeds {
    OldAccount.apply(date: operation.date, change: operation.change) returned _
      and @operations == old @operations + [operation]
  }

  @account.apply(operation.date, operation.change)
  if @account.is_too_large() { fail AmountTooLarge {} }

  @operations = proof_only(@operations + [operation])
  @operation_count += 1
  @horizon = max(@horizon, operation.last_date_named())
  if operation.change is :pause(_) { @latest_pause = operation }
  @choices.apply(operation)
}

pub fn Baseline.renew(edit self) {
  claim OldAccount.renew.calls.size <= 1
  claim if succeeds {
    last OldAccount.renew returned issued
      and @invoice == issued
      and @invoice_count == old @invoice_count + 1
      and @period.start == old @period.end
  }

  period = @period.next()
  invoice = @account.renew()
  if invoice.date != period.start {
    fail WrongBillingDate { after: @period.start, given: invoice.date }
  }

  @choices.renew(invoice.plan)
  @period = period
  @invoice = invoice
  @invoice_count += 1
}

// No operation may have come since the latest invoice.
pub fn Baseline.handover(self) -> Handover {
  proved require every operation in @operations { operation.date < @invoice.date }
  claim result.invoice == @invoice and result.invoice_count == @invoice_count
  claim result.period == @period
  claim loses_no_upgrade_silently(@operations, result.invoice.plan, result.lost_upgrade)

  // The rows are those of what the older module says that it has.
  claim last OldAccount.standing returned has
    and result.plan == has.plan
    and result.pause == (if has.is_paused { last_pause(@operations) } else { none })
    and result.downgrade
      == if has.is_downgrading and last_downgrade(@operations) is some(row) {
        if upgrade_came_last(@operations) { some(:dropped(row)) } else { some(:kept(row)) }
      } else {
        none
      }

  standing = @account.standing()
  Handover {
    invoice: @invoice,
    invoice_count: @invoice_count,
    period: @period,
    plan: standing.plan,
    pause: if standing.is_paused { @latest_pause } else { none },
    downgrade: if standing.is_downgrading { @choices.pending_downgrade() } else { none },
    lost_upgrade: @choices.lost_upgrade,
  }
}

pub fn Baseline.duplicate_account(self) -> OldAccount { @account.duplicate() }
