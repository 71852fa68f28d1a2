import ./billing { Totals }
import ./samples { basic, business, day, downgrade_to, handover_after, signup_on, team }

fn invoiced_on(date: Str, grace_days: GraceDays? = none) -> Account {
  var account = Account.open(signup_on(date), grace_days)
  _ = account.renew()
  account
}

test "numbers and dates come from the older module" {
  var account = invoiced_on("2026-01-31")
  Legacy.invoice_number.answer_next("from Python")
  expect account.renew().number == "from Python"
  invoice = account.renew()
  expect invoice.number == "acme-2026-0003" and invoice.date == day("2026-03-31")
}

test "a later upgrade cancels a pending downgrade, even on the same day" {
  var account = invoiced_on("2026-04-01")
  account.apply(day("2026-04-02"), downgrade_to(basic, "2026-06-01"))
  account.apply(day(each("2026-04-02", "2026-04-30")), :upgrade(business))
  for _ in 0..3 { expect account.renew().plan == "business" }
}

test "a downgrade waits for its date, through new users and a pause" {
  var account = invoiced_on("2026-04-01")
  account.apply(day("2026-04-02"), downgrade_to(basic, each("2026-05-02", "2026-06-01")))
  account.apply(day("2026-04-03"), :add_users(2))
  account.apply(day("2026-04-04"), :pause(none))
  expect account.renew().plan == "team"
  expect account.renew().plan == "basic"
}

test "a user who is added during a pause is billed from its end" {
  var account = invoiced_on("2026-04-01")
  account.apply(day("2026-04-01"), :pause(day("2026-04-21")))
  account.apply(day("2026-04-11"), :add_users(1))
  expect account.renew().totals.due == 50
}

test "a pause that ends on a billing date is followed by one whole month" {
  var account = invoiced_on("2026-04-01")
  account.apply(day("2026-04-16"), :pause(day("2026-06-01")))
  expect account.renew().totals.renewal == 0
  totals = account.renew().totals
  expect totals.renewal == 30 and totals.part_period == 0 and totals.due == 15
}

test "changes that make no sense are refused" {
  var account = invoiced_on("2026-04-01")
  date = day("2026-04-10")
  expect account.apply(date, :upgrade(team)) fails Refusal.not_an_upgrade
  expect account.apply(date, downgrade_to(team, "2026-05-01")) fails Refusal.not_a_downgrade
  expect account.apply(date, :resume) fails Refusal.not_paused
  expect account.apply(date, :pause(date)) fails Refusal.pause_ends_too_soon
  expect account.apply(date, :add_users(Int.max_value())) fails AmountTooLarge {}
  account.apply(date, :pause(none))
  expect account.apply(date, :pause(none)) fails Refusal.already_paused
}

test "a change that's too large to bill isn't half made" {
  var account = invoiced_on("2026-04-01")
  expect account.apply(day("2026-04-16"), :add_users(1 << 60)) fails AmountTooLarge {}
  invoice = account.renew()
  expect invoice.users == 1 and invoice.totals.due == 30
}

test "the grace days are the last ones before a billing date, which isn't one itself" {
  (date, part_period, credit_used) = each(
    ("2026-04-01", "60.00", "30.00"),
    ("2026-04-27", "8.00", "4.00"),
    ("2026-04-28", "0.00", "0.00"),
    ("2026-04-30", "0.00", "0.00"),
  )
  var account = invoiced_on("2026-03-01", 3)
  _ = account.renew()
  account.apply(day(date), :add_users(1))
  totals = account.renew().totals
  expect totals.renewal == 60
  expect "{totals.part_period}" == part_period and "{totals.credit_used}" == credit_used
}

test "a pause after a free upgrade credits only what was charged, and its end costs the old rate" {
  var account = invoiced_on("2026-04-01", 3)
  account.apply(day("2026-04-28"), :upgrade(business))
  account.apply(day("2026-04-29"), :pause(day("2026-04-30")))
  expect account.renew().totals
    == Totals { renewal: 62, part_period: 1, credit_used: 2, due: 61, credit_left: 0 }
}

test "a pause that runs out on a grace day is charged without that day's new users" {
  var account = invoiced_on("2026-04-01", 3)
  account.apply(day("2026-04-21"), :pause(day("2026-04-29")))
  account.apply(day("2026-04-29"), :add_users(1))
  expect account.renew().totals
    == Totals { renewal: 60, part_period: 2, credit_used: 10, due: 52, credit_left: 0 }
}

test "a pause that ends after the renewal is charged for what was free before it" {
  var account = invoiced_on("2026-03-01", 3)
  account.apply(day("2026-03-29"), :pause(day("2026-04-29")))
  account.apply(day("2026-03-30"), :add_users(1))
  _ = account.renew()
  account.apply(day("2026-04-28"), :upgrade(business))
  expect account.renew().totals.part_period == 4
}

test "a grace day has the same refusals" {
  var account = invoiced_on("2026-04-01", 3)
  date = day("2026-04-30")
  expect account.apply(date, :upgrade(team)) fails Refusal.not_an_upgrade
  expect account.apply(date, :add_users(1 << 60)) fails AmountTooLarge {}
  expect account.renew().totals.due == 30
}

// The changes are made on the day of the signup. The handover is after 2026-02-28's invoice.
fn february_handover(changes: [Change]) -> Handover {
  handover_after(changes, signup_date: "2025-12-31", change_date: "2025-12-31")
}

test "the numbering and the billing day carry on from a handover in a short month" {
  var account = Account.take_over("acme", february_handover([]))
  invoice = account.renew()
  expect invoice.number == "acme-2026-0004" and invoice.date == day("2026-03-31")
  expect invoice.totals.due == 30
}

test "the month of a handover earns no more credit than the older module charged for it" {
  var account = Account.take_over("acme", february_handover([]))
  account.apply(day("2026-02-28"), :pause(none))
  expect account.renew().totals.credit_left == 30
}

test "the month of a handover has its grace days" {
  var account = Account.take_over("acme", february_handover([]), 1)
  account.apply(day("2026-03-30"), :upgrade(business))
  expect account.renew().totals.due == 62
}

test "a pause is taken over with its end, and with all of its credit, though that was too much" {
  var account = Account.take_over("acme", february_handover([:pause(day("2026-04-20"))]))
  expect account.renew().totals.credit_left == 31
  totals = account.renew().totals
  expect totals.part_period == 10 and totals.credit_used == 31 and totals.due == 9
}

test "a pending downgrade is taken over, unless an upgrade came after it" {
  downgrade = downgrade_to(basic, "2026-03-01")
  var kept = Account.take_over("acme", february_handover([:upgrade(business), downgrade]))
  expect kept.renew().plan == "basic"
  var dropped = Account.take_over("acme", february_handover([downgrade, :upgrade(business)]))
  expect dropped.renew().plan == "business"
}

test "a handover that its invoice doesn't bear out is refused" {
  plan = each(Plan { ..team, price: 31 }, Plan { ..team, name: "other" })
  expect Account.take_over("acme", Handover { ..february_handover([]), plan }) fails WrongRenewal {
    ..,
  }
}
