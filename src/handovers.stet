// A subscription that the older module bills alone, and what the new rules would take over from it.
import time { Date }
import ./billing { Invoice, Operation, Plan, Signup }
import ./ledger { AmountTooLarge }
import ./legacy { OldAccount }
import ./periods { Period, WrongBillingDate }
import ./runs

type InvoiceCount = Size where it >= 1

// How a subscription stands just after one of the older module's invoices.
pub data Handover {
  invoice: Invoice,
  invoice_count: InvoiceCount,
  period: Period,  // The invoice opened this period.
  plan: Plan,
  pause: Operation?,      // This row began a pause that's still on.
  downgrade: Operation?,  // This row scheduled the downgrade that the older module has pending.
  drops_downgrade: Bool,  // An upgrade came after it.

  // The plan was set by a downgrade that this upgrade should have canceled.
  lost_upgrade: Operation?,
}

pub type Baseline {
  account: OldAccount,
  pub readonly signup: Signup,
  pub readonly invoice: Invoice,  // This is the latest one, and it opened `period`.
  pub readonly period: Period,
  invoice_count: InvoiceCount = 1,
  plan_name: Text,  // This is the invoice's plan, or that of an upgrade since.
  pub readonly operations: ProofOnly<List<Operation>> = proof_only([]),

  // These sum up the operations, so that a handover never has to look back through them.
  pub readonly operation_count: Size = 0,
  pub readonly horizon: Date,
  latest_pause: Operation? = none,
  latest_downgrade: Operation? = none,
  // This is the latest upgrade, unless a downgrade came after it.
  upgrade_since: Operation? = none,
  lost_upgrade: Operation? = none,
}
  claim @invoice.date == @period.start and @period.billing_day == @signup.date.day
  claim @operation_count == @operations.size and runs.is_all_over_by(@operations, @horizon)
  claim @latest_pause == last_pause(@operations)
  claim @latest_downgrade == last_downgrade(@operations)
  claim @upgrade_since
    == if upgrade_came_last(@operations) { last_upgrade(@operations) } else { none }
  claim @plan_name == @invoice.plan
    or any operation in @operations { operation.date >= @invoice.date }
  claim loses_no_upgrade_silently(@operations, @plan_name, @lost_upgrade)
  // Nothing happens to the account that the operations and the invoice count leave out.
  claim every method { OldAccount.open never called and @signup == old @signup }
  claim every method except [apply] { OldAccount.apply never called }
  claim every method except [renew] { OldAccount.renew never called }

spec fn last_pause(operations: [Operation]) -> Operation? {
  operations.filter(operation => operation.change is :pause(_)).last()
}

spec fn last_downgrade(operations: [Operation]) -> Operation? {
  operations.filter(operation => operation.change is :downgrade(_)).last()
}

spec fn last_upgrade(operations: [Operation]) -> Operation? {
  operations.filter(operation => operation.change is :upgrade(_)).last()
}

spec fn upgrade_came_last(operations: [Operation]) -> Bool {
  plan_changes = operations.filter(operation => operation.change is :upgrade(_) | :downgrade(_))
  plan_changes.last() is some(operation) and operation.change is :upgrade(_)
}

// A customer whose last choice of plan was an upgrade has that plan, or else it's named as lost.
// No row but their last upgrade ever is.
spec fn loses_no_upgrade_silently(
  operations: [Operation],
  plan_name: Str,
  lost: Operation?,
) -> Bool {
  if lost is none and upgrade_came_last(operations) {
    last_upgrade(operations)?.change is some(:upgrade(plan)) and plan.name == plan_name
  } else {
    lost is none or lost == last_upgrade(operations)
  }
}

// Issues the invoice for the day of the signup.
pub fn Baseline.open(signup: Signup) -> Baseline {
  claim if succeeds {
    OldAccount.open(signup) called
      and result.signup == signup
      and result.operations.is_empty()
      and result.period.start == signup.date
  }

  var account = OldAccount.open(signup)
  if account.is_too_large() { fail AmountTooLarge {} }
  invoice = account.renew()
  if invoice.date != signup.date {
    fail WrongBillingDate { after: signup.date, given: invoice.date }
  }

  period = Period.first(signup.date)
  Baseline { account, signup, invoice, period, plan_name: invoice.plan, horizon: signup.date }
}

pub fn Baseline.apply(edit self, operation: Operation) {
  require @period.start <= operation.date < @period.end
  claim OldAccount.apply.calls.size <= 1
  claim if succeeds {
    OldAccount.apply(date: operation.date, change: operation.change) returned _
      and @operations == old @operations + [operation]
  }

  @account.apply(operation.date, operation.change)
  if @account.is_too_large() { fail AmountTooLarge {} }

  @operations = proof_only(@operations + [operation])
  @operation_count += 1
  @horizon = max(@horizon, operation.last_date_named())
  match operation.change {
    :pause(_) => @latest_pause = operation
    :downgrade(_) => {
      @latest_downgrade = operation
      @upgrade_since = none
    }
    :upgrade(plan) => {
      @plan_name = plan.name
      @upgrade_since = operation
      @lost_upgrade = none
    }
    :add_users(_) | :resume => {}
  }
}

pub fn Baseline.renew(edit self) {
  claim OldAccount.renew.calls.size <= 1
  claim if succeeds {
    last OldAccount.renew returned issued
      and @invoice == issued
      and @invoice_count == old @invoice_count + 1
      and @period.start == old @period.end
  }

  period = @period.next()
  invoice = @account.renew()
  if invoice.date != period.start {
    fail WrongBillingDate { after: @period.start, given: invoice.date }
  }

  // A renewal changes the plan only by carrying out the latest downgrade.
  if invoice.plan != @plan_name {
    @plan_name = invoice.plan
    @lost_upgrade = @upgrade_since
  }

  @period = period
  @invoice = invoice
  @invoice_count += 1
}

// No operation may have come since the latest invoice.
pub fn Baseline.handover(self) -> Handover {
  proved require every operation in @operations { operation.date < @invoice.date }
  claim result.invoice == @invoice and result.invoice_count == @invoice_count
  claim result.period == @period
  claim loses_no_upgrade_silently(@operations, result.invoice.plan, result.lost_upgrade)

  // The rows are those of what the older module says that it has.
  claim last OldAccount.standing returned has
    and result.plan == has.plan
    and result.pause == (if has.is_paused { last_pause(@operations) } else { none })
    and result.downgrade == (if has.is_downgrading { last_downgrade(@operations) } else { none })
    and result.drops_downgrade == (has.is_downgrading and upgrade_came_last(@operations))

  standing = @account.standing()
  Handover {
    invoice: @invoice,
    invoice_count: @invoice_count,
    period: @period,
    plan: standing.plan,
    pause: if standing.is_paused { @latest_pause } else { none },
    downgrade: if standing.is_downgrading { @latest_downgrade } else { none },
    drops_downgrade: standing.is_downgrading and @upgrade_since is not none,
    lost_upgrade: @lost_upgrade,
  }
}

pub fn Baseline.duplicate_account(self) -> OldAccount { @account.duplicate() }
