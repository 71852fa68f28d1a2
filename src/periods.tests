import ./samples { day }

test "the billing day comes back after February" {
  first = Period.first(day("2028-01-31"))
  expect first.end == day("2028-02-29")
  expect first.next().end == day("2028-03-31")
}

// These years include a leap year, and 2100, which isn't one.
test "every billing date is a whole number of months after the signup" {
  signup_date = day("2095-12-01").with_day(each(1..=31))
  var period = Period.first(signup_date)
  for months in 1..=60 {
    expect signup_date.plus_months(months) == period.end
    period = period.next()
  }
}

test "a calendar that drifts, skips a month or stands still is refused" {
  period = Period.first(day("2026-01-31"))
  Legacy.next_billing_date.answer_next(day(each("2026-03-28", "2026-04-30", "2026-02-28")))
  expect period.next() fails WrongBillingDate { .. }
}
