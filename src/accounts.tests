import ./samples { basic, business, day, downgrade_to, signup_on, team }

fn invoiced_on(date: Str) -> Account {
  var account = Account.open(signup_on(date))
  _ = account.renew()
  account
}

test "numbers and dates come from the older module" {
  var account = invoiced_on("2026-01-31")
  Legacy.invoice_number.answer_next("from Python")
  expect account.renew().number == "from Python"
  invoice = account.renew()
  expect invoice.number == "acme-2026-0003" and invoice.date == day("2026-03-31")
}

test "a later upgrade cancels a pending downgrade, even on the same day" {
  var account = invoiced_on("2026-04-01")
  account.apply(day("2026-04-02"), downgrade_to(basic, "2026-06-01"))
  account.apply(day(each("2026-04-02", "2026-04-30")), :upgrade(business))
  for _ in 0..3 { expect account.renew().plan == "business" }
}

test "a downgrade waits for its date, through new users and a pause" {
  var account = invoiced_on("2026-04-01")
  account.apply(day("2026-04-02"), downgrade_to(basic, each("2026-05-02", "2026-06-01")))
  account.apply(day("2026-04-03"), :add_users(2))
  account.apply(day("2026-04-04"), :pause(none))
  expect account.renew().plan == "team"
  expect account.renew().plan == "basic"
}

test "a user who is added during a pause is billed from its end" {
  var account = invoiced_on("2026-04-01")
  account.apply(day("2026-04-01"), :pause(day("2026-04-21")))
  account.apply(day("2026-04-11"), :add_users(1))
  expect account.renew().totals.due == 50
}

test "a pause that ends on a billing date is followed by one whole month" {
  var account = invoiced_on("2026-04-01")
  account.apply(day("2026-04-16"), :pause(day("2026-06-01")))
  expect account.renew().totals.renewal == 0
  totals = account.renew().totals
  expect totals.renewal == 30 and totals.part_period == 0 and totals.due == 15
}

test "changes that make no sense are refused" {
  var account = invoiced_on("2026-04-01")
  date = day("2026-04-10")
  expect account.apply(date, :upgrade(team)) fails Refusal.not_an_upgrade
  expect account.apply(date, downgrade_to(team, "2026-05-01")) fails Refusal.not_a_downgrade
  expect account.apply(date, :resume) fails Refusal.not_paused
  expect account.apply(date, :pause(date)) fails Refusal.pause_ends_too_soon
  expect account.apply(date, :add_users(Int.max_value())) fails AmountTooLarge {}
  account.apply(date, :pause(none))
  expect account.apply(date, :pause(none)) fails Refusal.already_paused
}

test "a change that's too large to bill isn't half made" {
  var account = invoiced_on("2026-04-01")
  expect account.apply(day("2026-04-16"), :add_users(1 << 60)) fails AmountTooLarge {}
  invoice = account.renew()
  expect invoice.users == 1 and invoice.totals.due == 30
}
