// Compares an account with a twin that's spared some of its changes. Neither test knows how a
// charge or a credit is worked out.
import time { Date }
import ./accounts { Account, GraceDays }
import ./billing { Amount, Refusal, Signup, Totals }
import ./samples { day, even_month, later }
import ./steps { CentsPerTier, Step, UpTo, tiered_plan }

type Days = UpTo<40>
type Wait = UpTo<4>
type LateStep = Step<6, 40>

fn invoiced(start: Days, cents_per_tier: Int, grace_days: GraceDays) -> Account {
  date = later(day("2027-12-29"), start)
  signup = Signup { customer: "acme", date, plan: tiered_plan(1, cents_per_tier), users: 1 }
  var account = Account.open(signup, grace_days)
  _ = account.renew()
  account
}

// The steps begin shortly before the grace days, and all come before the renewal.
fn dated(
  steps: [(Wait, LateStep)],
  renewal: Date,
  grace_days: GraceDays,
) -> List<(Date, LateStep)> {
  var date = later(renewal, -grace_days - 4), rows = List<(Date, LateStep)>()
  for (wait, step) in steps {
    date = min(later(date, wait), later(renewal, -1))
    rows.push((date, step))
  }

  rows
}

fn charges_and_credit(totals: Totals) -> (Amount, Amount) {
  (totals.part_period, totals.credit_used + totals.credit_left)
}

test "a period's charges and credits are what they'd be without its grace-day changes" (
  start: Days,
  cents: CentsPerTier,
  grace_days: GraceDays,
  periods: List<List<(Wait, LateStep)>>,
) {
  var account = invoiced(start, cents, grace_days)
  for steps in periods {
    renewal = account.next_billing_date()
    var twin = copy account
    for (date, step) in dated(steps, renewal, grace_days) {
      change = step.change(date, tier => tiered_plan(tier, cents))
      account.apply(date, change) catch Refusal(_) { continue }

      // A downgrade waits for a renewal, and may suit only the account that was upgraded.
      is_free = step is :upgrade(_) | :add_user and later(date, grace_days) >= renewal
      if not is_free and step is not :downgrade(_, _) { twin.apply(date, change) }
    }

    expect charges_and_credit(account.renew().totals) == charges_and_credit(twin.renew().totals)
  }
}

test "a customer who pauses never pays more than one who doesn't" (
  start: Days,
  grace_days: GraceDays,
  periods: List<List<(Wait, LateStep)>>,
) {
  var account = invoiced(start, even_month, grace_days)
  var twin = copy account, cents_saved = 0
  for steps in periods {
    for (date, step) in dated(steps, account.next_billing_date(), grace_days) {
      change = step.change(date, tier => tiered_plan(tier, even_month))
      account.apply(date, change) catch Refusal(_) { continue }
      if step is not :pause(_) | :resume { twin.apply(date, change) }
    }

    // A pause that's on at a renewal puts off that month's charge, so one invoice can be higher.
    cents_saved += (twin.renew().totals.due - account.renew().totals.due).units
    expect cents_saved >= 0
  }
}
