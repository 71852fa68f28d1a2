// Values that the tests share.
import time { Date }
import ./billing { Change, Downgrade, History, Operation, Plan, Signup }
import ./handovers { Baseline, Handover }

pub const basic = Plan { name: "basic", price: 9.00 }
pub const team = Plan { name: "team", price: 30.00 }
pub const business = Plan { name: "business", price: 62.00 }
pub const plans: List<Plan> = [basic, team, business]

// 28, 29, 30 and 31 all divide this, so a day's share of any month is a whole number.
pub const even_month = 377_580

pub fn day(text: Str) -> Date { Date.parse(text) else panic("a test's dates are valid") }

pub fn later(date: Date, days: Int) -> Date { date.plus_days(days) else panic("a nearby date") }

pub fn months_later(date: Date, months: Int) -> Date {
  date.plus_months(months) else panic("a nearby date")
}

// One user on the team plan.
pub fn signup_on(date: Str) -> Signup {
  Signup { customer: "acme", date: day(date), plan: team, users: 1 }
}

pub fn downgrade_to(plan: Plan, not_before: Str) -> Change {
  :downgrade(Downgrade { plan, not_before: day(not_before) })
}

// The signup is on line 2, as it would be below a header.
pub fn history_of(signup_date: Str, changes: [(Str, Change)]) -> History {
  var operations = List<Operation>()
  for at, (date, change) in changes {
    operations.push(Operation { line: at + 3, date: day(date), change })
  }

  History { line: 2, signup: signup_on(signup_date), operations }
}

// The changes are all made on one day, from line 3 on. The handover is after the third invoice.
pub fn handover_after(
  changes: [Change],
  signup_date: Str = "2026-04-01",
  change_date: Str = "2026-04-16",
) -> Handover {
  var baseline = Baseline.open(signup_on(signup_date))
  for at, change in changes {
    baseline.apply(Operation { line: at + 3, date: day(change_date), change })
  }

  baseline.renew()
  baseline.renew()
  baseline.handover()
}
