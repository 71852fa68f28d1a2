// These tests call the real Python, and pin down its faults as well as what it gets right.
import ./billing { Totals }
import ./samples { basic, business, day, downgrade_to, signup_on, team }

fn invoiced_on(date: Str) -> OldAccount {
  var account = OldAccount.open(signup_on(date))
  _ = account.renew()
  account
}

test "invoices are numbered across years, and return to the billing day" {
  var account = OldAccount.open(signup_on("2025-12-31"))
  for (number, date) in [
    ("acme-2025-0001", "2025-12-31"),
    ("acme-2026-0002", "2026-01-31"),
    ("acme-2026-0003", "2026-02-28"),
    ("acme-2026-0004", "2026-03-31"),
  ] {
    invoice = account.renew()
    expect invoice.number == number and invoice.date == day(date)
  }
}

test "an upgrade credits the old plan and charges the new one" {
  var account = invoiced_on("2026-04-01")
  account.apply(day("2026-04-16"), :upgrade(business))
  expect account.renew().totals
    == Totals { renewal: 62, part_period: 31, credit_used: 15, due: 78, credit_left: 0 }
}

test "fault: 31 unused days earn more credit than the month cost" {
  var account = invoiced_on("2026-01-01")
  account.apply(day("2026-01-01"), :pause(none))
  expect account.renew().totals.credit_left == 31
}

test "fault: a pending downgrade outlives an upgrade" {
  var account = invoiced_on("2026-04-01")
  account.apply(day("2026-04-02"), downgrade_to(basic, "2026-06-01"))
  account.apply(day("2026-04-03"), :upgrade(business))
  expect account.renew().plan == "business"
  expect account.renew().plan == "basic"
}

test "fault: a user who is added during a pause is billed twice" {
  var account = invoiced_on("2026-04-01")
  account.apply(day("2026-04-01"), :pause(day("2026-04-21")))
  account.apply(day("2026-04-11"), :add_users(1))

  // Two users had ten days, worth 20.00, and 30.00 was paid, so only 50.00 should be due.
  expect account.renew().totals.due == 70
}

test "a duplicate is independent of its original" {
  var account = invoiced_on("2026-04-01")
  var duplicate = account.duplicate()
  duplicate.apply(day("2026-04-02"), :add_users(4))
  expect duplicate.renew().users == 5
  invoice = account.renew()
  expect invoice.number == "acme-2026-0002" and invoice.totals.due == 30
}

test "a change is refused for the same reasons as under the new rules" {
  var account = invoiced_on("2026-04-01")
  date = day("2026-04-02")
  expect account.apply(date, :upgrade(team)) fails Refusal.not_an_upgrade
  expect account.apply(date, downgrade_to(team, "2026-05-01")) fails Refusal.not_a_downgrade
  expect account.apply(date, :resume) fails Refusal.not_paused
  expect account.apply(date, :pause(date)) fails Refusal.pause_ends_too_soon
  account.apply(date, :pause(none))
  expect account.apply(date, :pause(none)) fails Refusal.already_paused
}

test "Python's errors are failures" {
  var account = invoiced_on("2026-04-01")
  expect Legacy.next_billing_date(day("9999-12-01"), 1) fails glue.LibraryError { .. }

  account.apply(day("2026-04-02"), :add_users(1 << 60))
  expect account.renew() fails glue.LibraryError { .. }
}

test "a pause is already over on the day that it runs until" {
  var account = invoiced_on("2026-04-01")
  account.apply(day("2026-04-02"), :pause(day("2026-04-21")))
  expect account.apply(day("2026-04-21"), :resume) fails Refusal.not_paused
}
