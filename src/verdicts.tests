// Compares the verdicts on drawn logs with those of the plain runs.
import ./accounts { GraceDays }
import ./comparison { compare_from_signup }
import ./drawn_logs { BillingDay, LogStep, Month, Offset, Wait, date_of_row, log_of }
import ./judging { judge }
import ./plain_run { plain_difference, plain_verdict }
import ./samples { day, later }
import ./steps { UpTo }

test "the verdict and its cause are what plain runs show" (
  month: Month,
  billing_day: BillingDay,
  steps: List<(Wait, LogStep)>,
) {
  log = log_of(:newer, billing_day.in_month(month), steps)
  expect compare_from_signup(log) == plain_difference(log)
}

type ShortWait = UpTo<5>

// These rows come close together, so that many fall between the Foreseen row and its invoice.
test "the rows that changed a gap are what plain runs show" (steps: List<(ShortWait, LogStep)>) {
  (signup_date, opening) = each(
    // The amounts differ, since March has 31 days.
    ("2027-03-01", [LogStep.add_user, :pause(20), :add_user]),
    // The plans and the amounts differ, months ahead.
    ("2027-04-01", [LogStep.downgrade(0, 100), :upgrade(2), :add_user]),
    // Only the plans differ.
    ("2027-04-01", [LogStep.downgrade(0, 0), :upgrade(2), :pause(none)]),
  )
  var all_steps = List<(Wait, LogStep)>()
  for step in opening { all_steps.push((0, step)) }
  for (wait, step) in steps { all_steps.push((wait, step)) }
  log = log_of(:newer, day(signup_date), all_steps)
  expect compare_from_signup(log) == plain_difference(log)
}

const choices: List<LogStep> = [
  :upgrade(2),
  :downgrade(0, 0),
  :downgrade(0, 500),
  :downgrade(1, 500),
  :add_user,
  :pause(none),
  :pause(470),
  :resume,
]

// Most drawn logs differ at their first change. These changes all fall in periods of 30 days, so
// that many can move, and others go wrong only at a later step or long afterward.
test "any three changes, on a billing day that February can lack" {
  (signup_date, last_wait) = each(("2027-09-29", 60), ("2028-01-30", 15), ("2027-08-31", 60))
  first = each(choices)
  for second in choices {
    for third in choices {
      log = log_of(:newer, day(signup_date), [(15, first), (0, second), (last_wait, third)])
      if log.operations.size == 3 { expect compare_from_signup(log) == plain_difference(log) }
    }
  }
}

test "the handover and the verdict at a cutover are what plain runs show" (
  month: Month,
  billing_day: BillingDay,
  steps: List<(Wait, LogStep)>,
  row: u8,
  offset: Offset,
) {
  log = log_of(:older, billing_day.in_month(month), steps)
  nearby = date_of_row(log, row)
  cutover = later(nearby, offset)
  expect judge(log, cutover) == plain_verdict(log, cutover)
}

test "any two changes before a handover, and any one on the day of its invoice" {
  (first, second) = (each(choices), each(choices))
  for third in choices {
    log = log_of(:older, day("2027-08-31"), [(15, first), (0, second), (15, third)])
    expect judge(log, day("2027-10-01")) == plain_verdict(log, day("2027-10-01"))
  }
}

test "with grace days, the verdicts and their dates are what plain runs show" (
  month: Month,
  billing_day: BillingDay,
  grace_days: GraceDays,
  steps: List<(Wait, LogStep)>,
  offset: Offset,
) {
  signup_date = billing_day.in_month(month)
  log = log_of(:newer, signup_date, steps)
  expect judge(log, none, grace_days).difference == plain_difference(log, none, grace_days)

  older_log = log_of(:older, signup_date, steps)
  cutover = later(signup_date, offset)
  expect judge(older_log, cutover, grace_days) == plain_verdict(older_log, cutover, grace_days)
}
