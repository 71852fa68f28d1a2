// Checks the report's Lost lines at each handover of logs that change plan often.
import time { Date }
import ./billing { Amount, Change, Downgrade, History, Operation, Plan, Refusal, Signup }
import ./legacy { OldAccount }
import ./plain_run { cited_lines, plain_lost_upgrade }
import ./samples { day, later, months_later }

// Whole weeks from this day often fall on a billing date.
fn billing_date(months: Int) -> Date { months_later(day("2027-02-01"), months) }

type Weeks = Int where 0 <= it <= 5
type Notice = Int where 0 <= it <= 9
type Step = upgrade | downgrade(Notice) | pause | resume
type Steps = List<(Weeks, Step)> where it.size <= 8

fn plan_costing(price: Amount) -> Plan { Plan { name: "{price}", price } }

// Each new plan is one step from the older module's, so no change of plan is refused.
fn log_of(steps: [(Weeks, Step)]) -> History {
  signup = Signup { customer: "acme", date: billing_date(0), plan: plan_costing(30), users: 1 }
  var log = History { line: 2, signup }, account = OldAccount.open(signup)
  var date = signup.date, months = 0
  for at, (weeks, step) in steps {
    date = later(date, 7 * weeks)
    while billing_date(months) <= date {
      _ = account.renew()
      months += 1
    }

    price = account.standing().plan.price
    change: Change = match step {
      :upgrade => :upgrade(plan_costing(price + 1))
      :downgrade(notice) =>
        :downgrade(Downgrade { plan: plan_costing(price - 1), not_before: later(date, 7 * notice) })
      :pause => :pause(none)
      :resume => :resume
    }

    account.apply(date, change) catch Refusal(_) { continue }
    log.operations.push(Operation { line: at + 3, date, change })
  }

  log
}

test "a Lost line appears just if the plan comes from a downgrade that should have been canceled" (
  steps: Steps,
) {
  opening: List<(Weeks, Step)> = each([], [(0, :downgrade(0)), (0, :upgrade)])
  log = log_of(opening + steps)
  for months in 0..12 {
    cutover = later(billing_date(months), 15)
    expect cited_lines(log, cutover, ["Lost"])
      == if plain_lost_upgrade(log, billing_date(months)) is some(row) { [row.line] } else { [] }
    expect cited_lines(log, cutover, ["Keeps", "Drops", "Lost", "Then"]).is_sorted()
  }
}
