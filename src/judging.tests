import ./bad_rows { BadRow }
import ./billing { Change }
import ./samples { basic, business, day, downgrade_to, history_of, team }

fn verdict_on(cutover: Str, signup_date: Str, changes: [(Str, Change)]) -> Verdict {
  judge(history_of(signup_date, changes), day(cutover))
}

test "an invoice counts if it's dated on the cutover, even for a row that's dated before it" {
  changes = [("2026-05-25", Change.add_users(1))]
  held = verdict_on("2026-06-15", "2026-04-15", changes)
  expect held.handover?.invoice_count == 2 and held.difference?.newer.date == day("2026-06-15")
  cleared = verdict_on("2026-06-16", "2026-04-15", changes)
  expect cleared.handover?.invoice_count == 3 and cleared.can_move()
}

test "someone who subscribes on or after the cutover has no handover" {
  expect verdict_on(each("0001-01-01", "2026-04-15"), "2026-04-15", []).handover is none
  expect verdict_on("2026-04-16", "2026-04-15", []).handover?.invoice_count == 1
}

test "a forecast covers the dates that were named before the handover" {
  verdict = verdict_on("2026-07-15", "2026-04-01", [
    ("2026-04-02", downgrade_to(basic, "2036-12-31")),
    ("2026-04-16", :upgrade(business)),
  ])
  expect verdict.difference is some(found)
    and found.newer.date == day("2037-01-01")
    and found.since is none
}

test "a change that the older module refuses before the handover gives no verdict" {
  expect verdict_on("2027-01-01", "2026-04-01", [("2026-04-02", :resume)]) fails BadRow {
    line: 3,
    reason: "the subscription isn't paused",
  }
}

// From 2026-05-01, the older module has this customer on basic, and the new rules on business.
fn on_different_plans(then: Change) -> Verdict {
  verdict_on("2026-04-20", "2026-04-01", [
    ("2026-04-02", downgrade_to(basic, "2026-04-02")),
    ("2026-04-16", :upgrade(business)),
    ("2026-06-16", then),
  ])
}

test "a held customer's later rows have to suit the older module alone" {
  expect on_different_plans(:upgrade(team)).can_move_from == day("2026-05-02")
  expect on_different_plans(downgrade_to(team, "2026-06-16")) fails BadRow {
    line: 5,
    reason: "a downgrade needs a plan that costs less than the current one",
  }
}

test "the date that a customer can move from may be after 2099" {
  verdict = verdict_on("2099-12-31", "2099-04-01", [("2099-04-16", :pause(day("2109-12-16")))])
  expect verdict.can_move_from == day("2110-01-02")
}

// Both changes fall in months of 30 days, so only grace makes an invoice differ.
test "the date that a customer can move from is for the same grace days" {
  history = history_of("2026-04-01", [("2026-04-28", :add_users(1)), ("2026-06-27", :add_users(1))])
  cutover = day(each("2026-04-01", "2026-04-02"))
  expect judge(history, cutover).can_move() and judge(history, cutover, 2).can_move()
  expect judge(history, cutover, 3).can_move_from == day("2026-05-02")
  expect judge(history, cutover, 4).can_move_from == day("2026-07-02")
}

// The month and the part period each fit, but the invoice that has both doesn't.
test "an invoice that's too large is refused at the latest row before it" {
  changes = [("2026-04-01", Change.add_users(Int.max_value() / 4000)), ("2026-05-11", :pause(none))]
  cutover = each("2026-04-01", "2026-04-02", "2026-05-02")
  expect verdict_on(cutover, "2026-04-01", changes) fails BadRow { line: 3, .. }
}

// The older module accepts the pause, and only a forecast reaches its end.
test "a forecast that fails at a handover is refused at the latest row before that" {
  expect verdict_on("2026-05-02", "2026-04-01", [
    ("2026-04-30", :pause(day("2026-06-02"))),
    ("2026-04-30", :add_users(Int.max_value() / 4000)),
    ("2026-05-11", :resume),
  ]) fails BadRow { line: 4, .. }
}
