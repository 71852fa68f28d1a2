// A subscription under the new rules. This replaces the older handling of competing changes.
import time { Date }
import ./billing { Amount, Change, Downgrade, Invoice, Plan, Signup, Users }
import ./ledger { AmountTooLarge, Ledger }
import ./legacy { Legacy }
import ./periods { Period }

type Status = active | paused(until: Date?)

pub type Account {
  customer: Text,
  plan: Plan,
  users: Users,
  status: Status = :active,
  pending: Downgrade? = none,
  invoice_count: Int = 0,
  ledger: Ledger,
}

pub table Refusal     | message: Str {
  not_an_upgrade      | "an upgrade needs a plan that costs more than the current one"
  not_a_downgrade     | "a downgrade needs a plan that costs less than the current one"
  already_paused      | "the subscription is already paused"
  pause_ends_too_soon | "a pause has to end after it starts"
  not_paused          | "the subscription isn't paused"
}

pub Refusal is Shown {
  fn text(self) -> Text { @message }
}

// The account's first `renew` issues the invoice for the day of the signup.
pub fn Account.open(signup: Signup) -> Account {
  claim if succeeds { result.billing_day() == signup.date.day }

  Account {
    customer: signup.customer,
    plan: signup.plan,
    users: signup.users,
    ledger: Ledger.new(Period.first(signup.date)),
  }
}

spec fn Account.billing_day(self) -> Int { @ledger.period.billing_day }

pub fn Account.next_billing_date(self) -> Date {
  if @invoice_count == 0 { @ledger.period.start } else { @ledger.period.end }
}

// Changes come in date order, each after the renewals up to its date.
pub fn Account.apply(edit self, date: Date, change: Change) {
  require @ledger.today <= date < @next_billing_date()

  // A later upgrade cancels a pending downgrade, and only another downgrade replaces one.
  claim if succeeds {
    match change {
      :upgrade(plan) => @plan == plan and @pending is none
      :downgrade(downgrade) => @plan == old @plan and @pending == downgrade
      else => @plan == old @plan and @pending == old @pending
    }
  }

  // Neither a pause nor a pending downgrade can block an upgrade.
  claim if change is :upgrade(plan) and plan.price > old @plan.price {
    succeeds or fails AmountTooLarge
  }

  claim @billing_day() == old @billing_day()

  if @status is :paused(some(until)) and until <= date { @resume(until) }
  if @refusal(date, change) is some(reason) { fail reason }

  match change {
    :upgrade(plan) => {
      @plan = plan
      @pending = none
    }
    :downgrade(downgrade) => {
      @pending = downgrade
      return  // The rate stays as it is until a renewal.
    }
    :add_users(count) => @users = @users.checked_add(count) else fail AmountTooLarge {}
    :pause(until) => @status = :paused(until)
    :resume => @status = :active
  }

  @ledger.change_rate(date, @rate())
}

fn Account.refusal(self, date: Date, change: Change) -> Refusal? {
  match change {
    :upgrade(plan) if plan.price <= @plan.price => :not_an_upgrade
    :downgrade(downgrade) if downgrade.plan.price >= @plan.price => :not_a_downgrade
    :pause(_) if @status is :paused(_) => :already_paused
    :pause(some(until)) if until <= date => :pause_ends_too_soon
    :resume if @status is :active => :not_paused
    else => none
  }
}

// Issues the invoice of the next billing date.
pub fn Account.renew(edit self) -> Invoice {
  claim if succeeds {
    result.date == old @next_billing_date() and result.plan == @plan.name
  }

  // A renewal changes the plan only for a downgrade that's still pending, and whose time has come.
  claim if succeeds {
    if old @pending is some(downgrade) and downgrade.not_before <= result.date {
      @plan == downgrade.plan and @pending is none
    } else {
      @plan == old @plan and @pending == old @pending
    }
  }

  claim @billing_day() == old @billing_day()

  period = if @invoice_count == 0 { @ledger.period } else { @ledger.period.next() }
  date = period.start
  if @status is :paused(some(until)) and until <= date { @resume(until) }
  if @pending is some(downgrade) and downgrade.not_before <= date {
    @plan = downgrade.plan
    @pending = none
  }

  totals = @ledger.invoice(period, @rate())
  @invoice_count += 1
  number = Legacy.invoice_number(@customer, date, @invoice_count)
  Invoice { number, date, plan: @plan.name, users: @users, totals }
}

fn Account.resume(edit self, date: Date) {
  @status = :active

  // A pause that ends on a billing date leaves no part of a period to charge for.
  if date < @ledger.period.end { @ledger.change_rate(date, @rate()) }
}

// What a month costs, or none during a pause.
fn Account.rate(self) -> Amount? {
  if @status is :paused(_) { return none }
  Amount.units(@plan.price.units.checked_mul(@users) else fail AmountTooLarge {})
}
