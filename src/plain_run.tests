// Compares the verdicts with plain runs of both sides, which make no copies and remember nothing.
// Each forecast is a new run from the signup, with its dates from Stet's own calendar.
import time { Date }
import ./accounts { Account }
import ./billing { Change, Downgrade, History, Invoice, Operation, Refusal, Signup, Totals }
import ./comparison { Difference, first_difference }
import ./legacy { OldAccount }
import ./samples { basic, business, day, later, team }

type PlainRun {
  signup: Signup,
  older: OldAccount,
  newer: Account,
  months: Int = 0,
  differing: List<(Invoice, Invoice)> = [],
}

fn PlainRun.new(signup: Signup) -> PlainRun {
  PlainRun { signup, older: OldAccount.open(signup), newer: Account.open(signup) }
}

fn PlainRun.billing_date(self) -> Date {
  @signup.date.plus_months(@months) else panic("a nearby date")
}

fn PlainRun.renew(edit self) {
  (older, newer) = (@older.renew(), @newer.renew())
  expect older.date == @billing_date() and newer.date == @billing_date()
  if older != newer { @differing.push((older, newer)) }
  @months += 1
}

fn PlainRun.wait_until(edit self, date: Date) {
  while @billing_date() <= date { @renew() }
}

// The invoices that differ if the log ends after `count` operations, up to `renewals` past every
// date that those name.
fn differing_invoices(log: History, count: Int, renewals: Int) -> List<(Invoice, Invoice)> {
  var run = PlainRun(log.signup), scheduled: List<Date> = [log.signup.date]
  for operation in log.operations[..count] {
    run.wait_until(operation.date)
    if not run.differing.is_empty() { return run.differing }
    run.older.apply(operation.date, operation.change)
    run.newer.apply(operation.date, operation.change)
    if operation.change is :downgrade(downgrade) { scheduled.push(downgrade.not_before) }
    if operation.change is :pause(some(until)) { scheduled.push(until) }
  }

  for date in scheduled { run.wait_until(date) }
  for _ in 0..renewals { run.renew() }
  run.differing
}

fn cents(invoice: Invoice) -> List<Int> {
  Totals { renewal, part_period, credit_used, due, credit_left } = invoice.totals
  [renewal, part_period, credit_used, due, credit_left].map(amount => amount.units)
}

// New minus old for each amount, and then the two plans if they differ.
fn written_gap(older: Invoice, newer: Invoice) -> Text {
  var gap = ""
  for at, amount in cents(newer) { gap.add("{amount - cents(older)[at]} ") }
  if older.plan != newer.plan { gap.add("{older.plan} {newer.plan}") }
  gap
}

// This looks five years ahead, and then walks back through the log for the causes.
fn plain_difference(log: History) -> Difference? {
  (older, newer) = try differing_invoices(log, log.operations.size, 60).first()
  count_before = log.operations.count(operation => operation.date < newer.date)
  var gap_after = written_gap(older, newer), changed_by = List<Frozen<Operation>>()
  for count in reverse 0..count_before {
    operation = log.operations[count]
    forecast = differing_invoices(log, count, 12)
    foreseen = forecast.first_where(invoices => invoices.1.date == newer.date)
      else return Difference { older, newer, since: operation, changed_by }
    gap_before = written_gap(foreseen.0, foreseen.1)
    if gap_before != gap_after { changed_by.insert(0, Frozen.of(operation)) }
    gap_after = gap_before
  }

  Difference { older, newer, since: none, changed_by }
}

type Wait = Int where 0 <= it <= 60
type Notice = Int where 0 <= it <= 600
type Tier = Int where 0 <= it <= 2
type Step = upgrade(Tier) | downgrade(Tier, Notice) | add_user | pause(Notice?) | resume

fn Step.change(self, date: Date) -> Change {
  plans = [basic, team, business]
  match self {
    :upgrade(at) => :upgrade(plans[at])
    :downgrade(at, days) => :downgrade(Downgrade { plan: plans[at], not_before: later(date, days) })
    :add_user => :add_users(1)
    :pause(days) => :pause(days.map(count => later(date, count)))
    :resume => :resume
  }
}

// A refused step would stop the run, so it's left out.
fn log_of(signup_date: Date, steps: [(Wait, Step)]) -> History {
  signup = Signup { customer: "acme", date: signup_date, plan: team, users: 1 }
  var log = History { line: 2, signup }, account = Account.open(signup), date = signup_date
  for at, (wait, step) in steps {
    date = later(date, wait)
    while account.next_billing_date() <= date { _ = account.renew() }
    change = step.change(date)
    account.apply(date, change) catch Refusal(_) { continue }
    log.operations.push(Operation { line: at + 3, date, change })
  }

  log
}

// These run from January 2027 to past the leap day of 2028.
type Month = Int where 0 <= it <= 14
type LateDay = Int where 28 <= it <= 31
type BillingDay = any_day(time.Day) | late(LateDay)

test "the verdict and its cause are what plain runs show" (
  month: Month,
  billing_day: BillingDay,
  steps: List<(Wait, Step)>,
) {
  first = day("2027-01-01").plus_months(month) else panic("a nearby date")
  log = log_of(
    first.with_day(match billing_day {
      :any_day(number) => number
      :late(number) => number
    }),
    steps,
  )
  expect first_difference(log) == plain_difference(log)
}

type ShortWait = Int where 0 <= it <= 5

// These rows come close together, so that many fall between the Foreseen row and its invoice.
test "the rows that changed a gap are what plain runs show" (steps: List<(ShortWait, Step)>) {
  (signup_date, opening) = each(
    // The amounts differ, since March has 31 days.
    ("2027-03-01", [Step.add_user, :pause(20), :add_user]),
    // The plans and the amounts differ, months ahead.
    ("2027-04-01", [Step.downgrade(0, 100), :upgrade(2), :add_user]),
    // Only the plans differ.
    ("2027-04-01", [Step.downgrade(0, 0), :upgrade(2), :pause(none)]),
  )
  var all_steps = List<(Wait, Step)>()
  for step in opening { all_steps.push((0, step)) }
  for (wait, step) in steps { all_steps.push((wait, step)) }
  log = log_of(day(signup_date), all_steps)
  expect first_difference(log) == plain_difference(log)
}

const choices: List<Step> = [
  :upgrade(2),
  :downgrade(0, 0),
  :downgrade(0, 500),
  :downgrade(1, 500),
  :add_user,
  :pause(none),
  :pause(470),
  :resume,
]

// Most drawn logs differ at their first change. These changes all fall in periods of 30 days, so
// that many can move, and others go wrong only at a later step or long afterward.
test "any three changes, on a billing day that February can lack" {
  (signup_date, last_wait) = each(("2027-09-29", 60), ("2028-01-30", 15), ("2027-08-31", 60))
  first = each(choices)
  for second in choices {
    for third in choices {
      log = log_of(day(signup_date), [(15, first), (0, second), (last_wait, third)])
      if log.operations.size == 3 { expect first_difference(log) == plain_difference(log) }
    }
  }
}
