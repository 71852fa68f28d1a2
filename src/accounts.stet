// A subscription under the new rules. This replaces the older handling of competing changes.
import time { Date }
import ./billing { Amount, Change, Downgrade, Invoice, Plan, Refusal, Signup, Users }
import ./handovers { Handover }
import ./ledger { AmountTooLarge, Ledger, Opening }
import ./legacy { Legacy }
import ./periods { Period }

// An upgrade or new users cost nothing extra in this many days before each billing date.
pub type GraceDays = Int where 1 <= it <= 14

type Status = active | paused(until: Date?)

// A plan, and the number of users on it.
data Seats { plan: Plan, users: Users }

// What the customer has asked for so far.
data Terms { seats: Seats, status: Status = :active, pending: Downgrade? = none }

pub type Account {
  customer: Text,
  pub readonly grace_days: GraceDays?,
  terms: Terms,
  charged: Seats,  // These are the seats as they'd be without this period's grace-day changes.
  invoice_count: Size = 0,
  ledger: Ledger,
}
  claim @may_charge(@charged, @terms.seats, @ledger.today)
  // From the first invoice on, the ledger charges for those seats, unless paused.
  claim if @invoice_count == 0 {
    @ledger.rate() is none and @terms.status is :active
  } else if @terms.status is :paused(_) {
    @ledger.rate() is none
  } else {
    @ledger.rate() is some(rate) and rate.units == @charged.plan.price.units * @charged.users
  }
  // An account keeps one ledger for life, so the ledger's rules cover all that it has been billed.
  claim every method { @ledger.continues(old @ledger) }
  // Only a renewal settles charges, so none goes on an invoice that nobody gets.
  claim every method except [renew] {
    @ledger.invoices == old @ledger.invoices and @next_billing_date() == old @next_billing_date()
  }
  // Each day ends up billed at the rate of the seats charged for on it, and then stays that way.
  claim every method {
    every day: Date {
      if day < old @ledger.today {
        @ledger.rate_on(day) == (old @ledger).rate_on(day)
      } else if day < @ledger.today {
        @ledger.rate_on(day) == (old self).rate_on(day)
      }
    }
  }
  claim every method { @billing_day() == old @billing_day() }
  claim every method { @grace_days == old @grace_days }

// What's charged for is the current plan and users. It may be less on a grace day, never more.
spec fn Account.may_charge(self, charged: Seats, seats: Seats, day: Date) -> Bool {
  if @is_grace_day(day) {
    charged.plan.price <= seats.plan.price and charged.users <= seats.users
  } else {
    charged == seats
  }
}

spec fn Account.is_grace_day(self, day: Date) -> Bool {
  @grace_days is some(count) and 1 <= time.days_between(day, @ledger.period.end) <= count
}

spec fn Terms.is_paused_on(self, day: Date) -> Bool {
  @status is :paused(until) and not (until is some(end) and end <= day)
}

// What a month of days like this one should cost, in cents.
spec fn Account.rate_on(self, day: Date) -> Int {
  if @terms.is_paused_on(day) { 0 } else { @charged.plan.price.units * @charged.users }
}

// The account's first `renew` issues the invoice for the day of the signup.
pub fn Account.open(signup: Signup, grace_days: GraceDays? = none) -> Account {
  claim if succeeds { result.grace_days == grace_days }
  claim if succeeds { result.billing_day() == signup.date.day }
  claim if succeeds {
    result.next_billing_date() == signup.date and result.ledger.is_blank()
  }

  claim if succeeds {
    result.terms.seats == Seats { plan: signup.plan, users: signup.users }
      and result.terms.status is :active
      and result.terms.pending is none
  }

  seats = Seats { plan: signup.plan, users: signup.users }
  Account {
    customer: signup.customer,
    grace_days,
    terms: Terms { seats },
    charged: seats,
    ledger: Ledger.new(Period.first(signup.date)),
  }
}

pub data WrongRenewal { number: Text }

pub WrongRenewal is Shown {
  fn text(self) -> Text {
    "the older module's invoice {@number} doesn't match its subscription"
  }
}

// Carries on from the older module. The first `renew` issues the invoice after the handover's.
pub fn Account.take_over(
  customer: Str,
  handover: Handover,
  grace_days: GraceDays? = none,
) -> Account {
  spec totals = handover.invoice.totals

  // No credit is lost or made up, and the period counts as charged just what the invoice says.
  claim if succeeds {
    result.ledger.is_settled(totals.credit_left)
      and result.ledger.opening == Opening { invoiced: totals.renewal, credit: totals.credit_left }
      and result.ledger.invoices.is_empty()
  }

  claim if succeeds {
    result.grace_days == grace_days and result.charged == result.terms.seats
  }

  // The billing day and the numbering carry on.
  claim if succeeds {
    result.billing_day() == handover.period.billing_day
      and result.next_billing_date() == handover.period.end
      and result.invoice_count == handover.invoice_count
  }

  claim if succeeds {
    result.terms.seats.plan == handover.plan
      and result.terms.seats.plan.name == handover.invoice.plan
      and result.terms.seats.users == handover.invoice.users
  }

  claim if succeeds {
    if handover.pause?.change is some(:pause(until)) {
      result.terms.status == :paused(until)
    } else {
      result.terms.status is :active
    }
  }

  // A later upgrade cancels a pending downgrade, even if both came before the handover.
  claim if succeeds {
    if handover.downgrade is some(:kept(row)) and row.change is :downgrade(downgrade) {
      result.terms.pending == downgrade
    } else {
      result.terms.pending is none
    }
  }

  invoice = handover.invoice
  var terms = Terms { seats: Seats { plan: handover.plan, users: invoice.users } }
  if handover.pause?.change is some(:pause(until)) { terms.status = :paused(until) }
  if handover.downgrade is some(:kept(row)) and row.change is :downgrade(downgrade) {
    terms.pending = downgrade
  }

  // Later credit is a share of this rate, so it has to be what Python really charged.
  rate = terms.rate()
  if (rate else 0) != invoice.totals.renewal or terms.seats.plan.name != invoice.plan {
    fail WrongRenewal { number: invoice.number }
  }

  Account {
    customer,
    grace_days,
    terms,
    charged: terms.seats,
    invoice_count: handover.invoice_count,
    ledger: Ledger.take_over(handover.period, rate, invoice.totals.credit_left),
  }
}

spec fn Account.billing_day(self) -> Int { @ledger.period.billing_day }

pub fn Account.next_billing_date(self) -> Date {
  if @invoice_count == 0 { @ledger.period.start } else { @ledger.period.end }
}

// Changes come in date order, each after the renewals up to its date.
pub fn Account.apply(edit self, date: Date, change: Change) {
  require @ledger.today <= date < @next_billing_date()

  // A later upgrade cancels a pending downgrade, and only another downgrade replaces one.
  claim if succeeds {
    match change {
      :upgrade(plan) => @terms.seats.plan == plan and @terms.pending is none
      :downgrade(downgrade) =>
        @terms.seats.plan == old @terms.seats.plan and @terms.pending == downgrade
      else => @terms.seats.plan == old @terms.seats.plan and @terms.pending == old @terms.pending
    }
  }

  // Neither a pause nor a pending downgrade can block an upgrade.
  claim if change is :upgrade(plan) and plan.price > old @terms.seats.plan.price {
    succeeds or fails AmountTooLarge
  }

  claim if succeeds {
    @terms.seats.users
      == old @terms.seats.users + if change is :add_users(count) { count } else { 0 }
  }

  claim every day: Date {
    if succeeds and day >= date {
      @terms.is_paused_on(day) == match change {
        :pause(some(until)) => day < until
        :pause(none) => true
        :resume => false
        else => (old @terms).is_paused_on(day)
      }
    }
  }

  // An upgrade or new users are billed from their own day, unless they get grace. Nothing else
  // changes the plan and users that are charged for, so what was free stays free after a pause.
  spec has_grace = change is :upgrade(_) | :add_users(_) and (old self).is_grace_day(date)
  claim if succeeds and change is not :downgrade(_) { @ledger.today == date }
  claim if succeeds and change is :upgrade(_) | :add_users(_) and not has_grace {
    @charged == @terms.seats
  } else {
    @charged == old @charged
  }

  // An upgrade or new users on a grace day make no charge and no credit. A pause that had run out
  // by then is still charged from its own end.
  spec unpaused = Terms { ..old @terms, status: :active }
  claim if succeeds and has_grace {
    if old @terms.status is :paused(some(until)) and until <= date {
      last Account.change_rate(resumed, until, unpaused, old @charged) returned _
        and @ledger.has_same_entries(resumed.ledger)
    } else {
      @ledger.has_same_entries(old @ledger)
    }
  }

  current = @let_pause_run_out(date)
  if current.refusal(date, change) is some(reason) { fail reason }

  terms = current.after(change)
  _ = terms.rate()  // One that's too large is refused, even if it isn't charged yet.
  if change is :downgrade(_) {
    @terms = terms  // The rate stays as it is until a renewal.
  } else if @gets_grace(date, change) {
    @ledger.keep_rate(date)
    @terms = terms
  } else {
    @change_rate(date, terms, @charged.after(change))
  }
}

fn Account.gets_grace(self, date: Date, change: Change) -> Bool {
  count = @grace_days else return false
  change is :upgrade(_) | :add_users(_) and time.days_between(date, @next_billing_date()) <= count
}

// Issues the invoice of the next billing date.
pub fn Account.renew(edit self) -> Invoice {
  claim if succeeds {
    result.date == old @next_billing_date() and result.plan == @terms.seats.plan.name
  }

  // The customer gets the invoice that the ledger counts, and it leaves no charge for a later one.
  claim if succeeds {
    @ledger.invoices == old @ledger.invoices + [result.totals]
      and @ledger.is_settled(result.totals.credit_left)
  }

  claim if succeeds { result.totals.renewal.units == @rate_on(result.date) }
  claim if succeeds { result.users == @terms.seats.users == old @terms.seats.users }
  claim if succeeds { @charged == @terms.seats }
  claim every day: Date {
    if succeeds and day >= result.date {
      @terms.is_paused_on(day) == (old @terms).is_paused_on(day)
    }
  }

  // It opens a period, and the next invoice is due when that ends.
  claim if succeeds {
    @ledger.today == @ledger.period.start == result.date
      and @next_billing_date() == @ledger.period.end
  }

  // A renewal changes the plan only for a downgrade that's still pending, and whose time has come.
  claim if succeeds {
    if old @terms.pending is some(downgrade) and downgrade.not_before <= result.date {
      @terms.seats.plan == downgrade.plan and @terms.pending is none
    } else {
      @terms.seats.plan == old @terms.seats.plan and @terms.pending == old @terms.pending
    }
  }

  period = if @invoice_count == 0 { @ledger.period } else { @ledger.period.next() }
  date = period.start
  terms = @let_pause_run_out(date).renewed(date)
  totals = @ledger.invoice(period, terms.rate())
  @terms = terms
  @charged = terms.seats
  @invoice_count += 1
  number = Legacy.invoice_number(@customer, date, @invoice_count)
  Invoice { number, date, plan: @terms.seats.plan.name, users: @terms.seats.users, totals }
}

// Returns the terms on `date`. A pause that has reached its `until` by then is over, and the days
// after it are charged for. If it ends on the billing date, there are none in this period, and it's
// left to the renewal to store the terms.
fn Account.let_pause_run_out(edit self, date: Date) -> Terms {
  // A pause that ran out before the ledger's latest day was ended then.
  require not (@terms.status is :paused(some(end)) and end < @ledger.today)

  :paused(some(until)) = @terms.status else return @terms
  if until > date { return @terms }

  terms = Terms { ..@terms, status: :active }
  if until < @ledger.period.end { @change_rate(until, terms, @charged) }
  terms
}

// From `date` on, the customer has these terms, and pays for `charged` unless they're paused.
fn Account.change_rate(edit self, date: Date, take terms: Terms, take charged: Seats) {
  proved require @invoice_count > 0
    and not (@terms.status is :paused(some(until)) and until < date)
    and @may_charge(charged, terms.seats, date)

  @ledger.change_rate(date, Terms { ..terms, seats: charged }.rate())
  @terms = terms
  @charged = charged
}

fn Terms.refusal(self, date: Date, change: Change) -> Refusal? {
  match change {
    :upgrade(plan) if plan.price <= @seats.plan.price => :not_an_upgrade
    :downgrade(downgrade) if downgrade.plan.price >= @seats.plan.price => :not_a_downgrade
    :pause(_) if @status is :paused(_) => :already_paused
    :pause(some(until)) if until <= date => :pause_ends_too_soon
    :resume if @status is :active => :not_paused
    else => none
  }
}

fn Seats.after(self, change: Change) -> Seats {
  match change {
    :upgrade(plan) => Seats { ..self, plan }
    :add_users(count) => Seats {
      ..self,
      users: @users.checked_add(count) else fail AmountTooLarge {},
    }
    :downgrade(_) | :pause(_) | :resume => self
  }
}

fn Terms.after(self, change: Change) -> Terms {
  match change {
    :upgrade(_) => Terms { ..self, seats: @seats.after(change), pending: none }
    :downgrade(downgrade) => Terms { ..self, pending: downgrade }
    :add_users(_) => Terms { ..self, seats: @seats.after(change) }
    :pause(until) => Terms { ..self, status: :paused(until) }
    :resume => Terms { ..self, status: :active }
  }
}

fn Terms.renewed(take self, date: Date) -> Terms {
  if @pending is some(downgrade) and downgrade.not_before <= date {
    Terms { ..self, seats: Seats { ..@seats, plan: downgrade.plan }, pending: none }
  } else {
    self
  }
}

// What a month costs, or none during a pause.
fn Terms.rate(self) -> Amount? {
  if @status is :paused(_) { return none }
  Amount.units(@seats.plan.price.units.checked_mul(@seats.users) else fail AmountTooLarge {})
}
