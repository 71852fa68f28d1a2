// Compares the new rules with a model that has no charges or credits. It lives through one day at a
// time, and adds up what each day's service is worth.
import time { Date }
import ./accounts { Account, GraceDays }
import ./billing { Amount, Refusal, Signup }
import ./samples { day, even_month, later, months_later }
import ./steps { CentsPerTier, Step, UpTo, tiered_plan }

type Days = UpTo<70>
type DailyStep = Step<4, 70>

// Some steps that are at most four days apart, and then a longer wait.
data Burst { steps: List<(UpTo<4>, DailyStep)> = [], wait: Days }

// A cent is `even_month` parts, so the model never has to round.
type Model {
  cents_per_tier: Int,
  grace_days: GraceDays?,
  signup_date: Date,
  today: Date,
  months: Int = 0,
  tier: Int = 2,
  users: Int = 1,
  pending: (Int, Date)? = none,
  service_from: Date,
  free_parts: Int = 0,  // Changes on grace days added this much to a month's worth.
  parts_served: Int = 0,
  rate_changes: Int = 0,  // This counts from the last invoice.
}

fn Model.billing_date(self, months: Int) -> Date { months_later(@signup_date, months) }

fn Model.is_paused(self) -> Bool { @today < @service_from }

fn Model.list_parts(self) -> Int { @tier * @cents_per_tier * @users * even_month }

fn Model.monthly_parts(self) -> Int {
  if @is_paused() { 0 } else { @list_parts() }
}

fn Model.is_grace_day(self) -> Bool {
  @grace_days is some(count) and later(@today, count) >= @billing_date(@months + 1)
}

// Returns true if the new day is a billing date.
fn Model.finish_day(edit self) -> Bool {
  next_billing_date = @billing_date(@months + 1)
  days = time.days_between(@billing_date(@months), next_billing_date)
  if not @is_paused() { @parts_served += (@list_parts() - @free_parts) / days }
  @today = later(@today, 1)
  if @today < next_billing_date {
    if @today == @service_from { @rate_changes += 1 }
    return false
  }

  @months += 1
  @free_parts = 0
  if @pending is some((tier, date)) and date <= @today {
    @tier = tier
    @pending = none
  }

  true
}

// Returns whether the step was allowed.
fn Model.try_change(edit self, step: DailyStep) -> Bool {
  match step {
    :upgrade(tier) if tier > @tier => {
      @tier = tier
      @pending = none
    }
    :downgrade(tier, days) if tier < @tier => @pending = (tier, later(@today, days))
    :add_user => @users += 1
    :pause(days) if not @is_paused() and days != 0 =>
      @service_from = days.map(count => later(@today, count)) else day("9999-12-31")
    :resume if @is_paused() => @service_from = @today
    else => return false
  }

  true
}

// The step was allowed, and a month of service was worth `parts_before` until then.
fn Model.count_change(edit self, step: DailyStep, parts_before: Int) {
  match step {
    :downgrade(_, _) => {}
    :upgrade(_) | :add_user if @is_grace_day() => @free_parts += @list_parts() - parts_before
    else => @rate_changes += 1
  }
}

// How far one invoice is from what the model says that it should come to.
data Discrepancy { parts_overpaid: Int, rate_changes: Int }

// An account and the model, on the same day.
type Trial {
  model: Model,
  account: Account,
  paid: Amount,
  parts_overpaid: Int = 0,
  found: List<Discrepancy> = [],
}

fn Trial.wait(edit self, days: Int) {
  for _ in 0..days {
    if not @model.finish_day() { continue }
    invoice = @account.renew()
    expect invoice.date == @model.today
    expect invoice.plan == "{@model.tier}" and invoice.users == @model.users

    @paid += invoice.totals.due
    overpaid = (@paid.units - invoice.totals.credit_left.units) * even_month
      - (@model.parts_served + @model.monthly_parts())
    rate_changes = replace(edit @model.rate_changes, 0)
    @found.push(Discrepancy { parts_overpaid: overpaid - @parts_overpaid, rate_changes })
    @parts_overpaid = overpaid
  }
}

fn Trial.try_change(edit self, step: DailyStep) {
  parts_before = @model.list_parts()
  is_allowed = @model.try_change(step)
  change = step.change(@model.today, tier => tiered_plan(tier, @model.cents_per_tier))
  var was_accepted = true
  @account.apply(@model.today, change) catch Refusal(_) { was_accepted = false }
  expect was_accepted == is_allowed
  if is_allowed { @model.count_change(step, parts_before) }
}

fn discrepancies(
  cents_per_tier: Int,
  start: Days,
  bursts: [Burst],
  grace_days: GraceDays? = none,
) -> List<Discrepancy> {
  date = later(day("2027-12-29"), start)
  model = Model { cents_per_tier, grace_days, signup_date: date, today: date, service_from: date }
  signup = Signup { customer: "acme", date, plan: tiered_plan(2, cents_per_tier), users: 1 }
  var account = Account.open(signup, grace_days)
  paid = account.renew().totals.due
  var trial = Trial { model, account, paid }
  for burst in bursts {
    for (days, step) in burst.steps {
      trial.wait(days)
      trial.try_change(step)
    }

    trial.wait(burst.wait)
  }

  trial.wait(70)
  trial.found
}

// At these prices each day costs whole cents, so the comparison is exact.
test "customers pay once for each day of service" (start: Days, bursts: List<Burst>) {
  for invoice in discrepancies(even_month, start, bursts) { expect invoice.parts_overpaid == 0 }
}

// The first burst begins just before the grace days, so that several steps fall in them.
test "only what's added on a grace day is free, and only until the renewal" (
  start: Days,
  grace_days: GraceDays,
  bursts: List<Burst>,
) {
  lead_in = Burst { wait: 26 - grace_days }
  for invoice in discrepancies(even_month, start, [lead_in] + bursts, grace_days) {
    expect invoice.parts_overpaid == 0
  }
}

test "each change is rounded by less than a cent" (
  price: CentsPerTier,
  start: Days,
  bursts: List<Burst>,
) {
  for invoice in discrepancies(price, start, bursts) {
    expect invoice.parts_overpaid == 0
      or invoice.parts_overpaid.abs() < invoice.rate_changes * even_month
  }
}
