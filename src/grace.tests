// Compares an account with a twin that's spared some of its changes. Neither test knows how a
// charge or a credit is worked out.
import time { Date }
import ./accounts { Account, GraceDays }
import ./billing { Amount, Change, Downgrade, Plan, Refusal, Signup, Totals }
import ./samples { day, even_month, later }

type Cents = Int where 1 <= it <= 100_000
type Tier = Int where 0 <= it <= 6
type Days = Int where 0 <= it <= 40
type Wait = Int where 0 <= it <= 4
type Step = upgrade(Tier) | downgrade(Tier) | add_user | pause(Days?) | resume

fn plan_at(tier: Tier, cents_per_tier: Int) -> Plan {
  Plan { name: "{tier}", price: Amount.units(tier * cents_per_tier) }
}

fn Step.change(self, date: Date, cents_per_tier: Int) -> Change {
  match self {
    :upgrade(tier) => :upgrade(plan_at(tier, cents_per_tier))
    :downgrade(tier) =>
      :downgrade(Downgrade { plan: plan_at(tier, cents_per_tier), not_before: date })
    :add_user => :add_users(1)
    :pause(days) => :pause(days.map(count => later(date, count)))
    :resume => :resume
  }
}

fn invoiced(start: Days, cents_per_tier: Int, grace_days: GraceDays) -> Account {
  date = later(day("2027-12-29"), start)
  signup = Signup { customer: "acme", date, plan: plan_at(1, cents_per_tier), users: 1 }
  var account = Account.open(signup, grace_days)
  _ = account.renew()
  account
}

// The steps begin shortly before the grace days, and all come before the renewal.
fn dated(steps: [(Wait, Step)], renewal: Date, grace_days: GraceDays) -> List<(Date, Step)> {
  var date = later(renewal, -grace_days - 4), rows = List<(Date, Step)>()
  for (wait, step) in steps {
    date = min(later(date, wait), later(renewal, -1))
    rows.push((date, step))
  }

  rows
}

fn charges_and_credit(totals: Totals) -> (Amount, Amount) {
  (totals.part_period, totals.credit_used + totals.credit_left)
}

test "a period's charges and credits are what they'd be without its grace-day changes" (
  start: Days,
  cents: Cents,
  grace_days: GraceDays,
  periods: List<List<(Wait, Step)>>,
) {
  var account = invoiced(start, cents, grace_days)
  for steps in periods {
    renewal = account.next_billing_date()
    var twin = copy account
    for (date, step) in dated(steps, renewal, grace_days) {
      change = step.change(date, cents)
      account.apply(date, change) catch Refusal(_) { continue }

      // A downgrade waits for a renewal, and may suit only the account that was upgraded.
      is_free = step is :upgrade(_) | :add_user and later(date, grace_days) >= renewal
      if not is_free and step is not :downgrade(_) { twin.apply(date, change) }
    }

    expect charges_and_credit(account.renew().totals) == charges_and_credit(twin.renew().totals)
  }
}

test "a customer who pauses never pays more than one who doesn't" (
  start: Days,
  grace_days: GraceDays,
  periods: List<List<(Wait, Step)>>,
) {
  var account = invoiced(start, even_month, grace_days)
  var twin = copy account, cents_saved = 0
  for steps in periods {
    for (date, step) in dated(steps, account.next_billing_date(), grace_days) {
      change = step.change(date, even_month)
      account.apply(date, change) catch Refusal(_) { continue }
      if step is not :pause(_) | :resume { twin.apply(date, change) }
    }

    // A pause that's on at a renewal puts off that month's charge, so one invoice can be higher.
    cents_saved += (twin.renew().totals.due - account.renew().totals.due).units
    expect cents_saved >= 0
  }
}
