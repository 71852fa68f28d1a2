// Compares the new rules with a model that has no charges or credits. It lives through one day at a
// time, and adds up what each day's service is worth.
import time { Date }
import ./accounts { Account, GraceDays }
import ./billing { Amount, Change, Downgrade, Plan, Refusal, Signup }
import ./samples { day, even_month, later, months_later }

type Tier = Int where 0 <= it <= 4
type Days = Int where 0 <= it <= 70
type Step = wait(Days) | upgrade(Tier) | downgrade(Tier, Days) | add_user | pause(Days?) | resume

// A cent is `even_month` parts, so the model never has to round.
type Model {
  cents_per_tier: Int,
  grace_days: GraceDays?,
  signup_date: Date,
  today: Date,
  months: Int = 0,
  tier: Tier = 2,
  users: Int = 1,
  pending: (Tier, Date)? = none,
  service_from: Date,
  free_parts: Int = 0,  // Changes on grace days added this much to a month's worth.
  parts_served: Int = 0,
  rate_changes: Int = 0,  // This counts from the last invoice.
}

fn Model.plan(self, tier: Tier) -> Plan {
  Plan { name: "{tier}", price: Amount.units(tier * @cents_per_tier) }
}

fn Model.billing_date(self, months: Int) -> Date { months_later(@signup_date, months) }

fn Model.is_paused(self) -> Bool { @today < @service_from }

fn Model.list_parts(self) -> Int { @tier * @cents_per_tier * @users * even_month }

fn Model.monthly_parts(self) -> Int {
  if @is_paused() { 0 } else { @list_parts() }
}

fn Model.is_grace_day(self) -> Bool {
  @grace_days is some(count) and later(@today, count) >= @billing_date(@months + 1)
}

// Returns true if the new day is a billing date.
fn Model.finish_day(edit self) -> Bool {
  next_billing_date = @billing_date(@months + 1)
  days = time.days_between(@billing_date(@months), next_billing_date)
  if not @is_paused() { @parts_served += (@list_parts() - @free_parts) / days }
  @today = later(@today, 1)
  if @today < next_billing_date {
    if @today == @service_from { @rate_changes += 1 }
    return false
  }

  @months += 1
  @free_parts = 0
  if @pending is some((tier, date)) and date <= @today {
    @tier = tier
    @pending = none
  }

  true
}

// Returns the step as a change, and whether it was allowed.
fn Model.try_change(edit self, step: Step) -> (Change, Bool) {
  match step {
    :wait(_) => panic("waiting isn't a change")
    :upgrade(tier) => {
      is_allowed = tier > @tier
      if is_allowed {
        @tier = tier
        @pending = none
      }

      (:upgrade(@plan(tier)), is_allowed)
    }
    :downgrade(tier, days) => {
      not_before = later(@today, days)
      if tier < @tier { @pending = (tier, not_before) }
      (:downgrade(Downgrade { plan: @plan(tier), not_before }), tier < @tier)
    }
    :add_user => {
      @users += 1
      (:add_users(1), true)
    }
    :pause(days) => {
      until = days.map(count => later(@today, count))
      is_allowed = not @is_paused() and days != 0
      if is_allowed { @service_from = until else day("9999-12-31") }
      (:pause(until), is_allowed)
    }
    :resume => {
      is_allowed = @is_paused()
      @service_from = @today
      (:resume, is_allowed)
    }
  }
}

// The step was allowed, and a month of service was worth `parts_before` until then.
fn Model.count_change(edit self, step: Step, parts_before: Int) {
  match step {
    :downgrade(_, _) => {}
    :upgrade(_) | :add_user if @is_grace_day() => @free_parts += @list_parts() - parts_before
    else => @rate_changes += 1
  }
}

// How far one invoice is from what the model says that it should come to.
data Discrepancy { parts_overpaid: Int, rate_changes: Int }

fn discrepancies(
  cents_per_tier: Int,
  start: Days,
  steps: List<Step>,
  grace_days: GraceDays? = none,
) -> List<Discrepancy> {
  date = later(day("2027-12-29"), start)
  var model = Model {
    cents_per_tier,
    grace_days,
    signup_date: date,
    today: date,
    service_from: date,
  }

  signup = Signup { customer: "acme", date, plan: model.plan(2), users: 1 }
  var account = Account.open(signup, grace_days)
  var paid = account.renew().totals.due, overpaid_before = 0, found = List<Discrepancy>()
  for step in steps + [Step.wait(70)] {
    if step is :wait(days) {
      for _ in 0..days {
        if not model.finish_day() { continue }
        invoice = account.renew()
        expect invoice.date == model.today
        expect invoice.plan == "{model.tier}" and invoice.users == model.users

        paid += invoice.totals.due
        overpaid = (paid.units - invoice.totals.credit_left.units) * even_month
          - (model.parts_served + model.monthly_parts())
        rate_changes = replace(edit model.rate_changes, 0)
        found.push(Discrepancy { parts_overpaid: overpaid - overpaid_before, rate_changes })
        overpaid_before = overpaid
      }
    } else {
      parts_before = model.list_parts()
      (change, is_allowed) = model.try_change(step)
      var was_accepted = true
      account.apply(model.today, change) catch Refusal(_) { was_accepted = false }
      expect was_accepted == is_allowed
      if is_allowed { model.count_change(step, parts_before) }
    }
  }

  found
}

// At these prices each day costs whole cents, so the comparison is exact.
test "customers pay once for each day of service" (start: Days, steps: List<Step>) {
  for invoice in discrepancies(even_month, start, steps) { expect invoice.parts_overpaid == 0 }
}

type ShortWait = Int where 0 <= it <= 4

// These steps come close together, so that several fall in the same grace days.
test "only what's added on a grace day is free, and only until the renewal" (
  start: Days,
  grace_days: GraceDays,
  steps: List<(ShortWait, Step)>,
) {
  var all_steps: List<Step> = [:wait(26 - grace_days)]
  for (wait, step) in steps { all_steps.extend([:wait(wait), step]) }
  for invoice in discrepancies(even_month, start, all_steps, grace_days) {
    expect invoice.parts_overpaid == 0
  }
}

type Cents = Int where 1 <= it <= 100_000

test "each change is rounded by less than a cent" (price: Cents, start: Days, steps: List<Step>) {
  for invoice in discrepancies(price, start, steps) {
    expect invoice.parts_overpaid == 0
      or invoice.parts_overpaid.abs() < invoice.rate_changes * even_month
  }
}
