import ./billing { Change }
import ./samples { basic, business, day, downgrade_to, history_of }

fn verdict_on(cutover: Str, signup_date: Str, changes: [(Str, Change)]) -> Verdict {
  judge(history_of(signup_date, changes), day(cutover))
}

test "an invoice counts if it's dated on the cutover, even for a row that's dated before it" {
  changes = [("2026-05-25", Change.add_users(1))]
  held = verdict_on("2026-06-15", "2026-04-15", changes)
  expect held.handover?.invoice_count == 2 and held.difference?.newer.date == day("2026-06-15")
  cleared = verdict_on("2026-06-16", "2026-04-15", changes)
  expect cleared.handover?.invoice_count == 3 and cleared.can_move()
}

test "someone who subscribes on or after the cutover has no handover" {
  expect verdict_on(each("0001-01-01", "2026-04-15"), "2026-04-15", []).handover is none
  expect verdict_on("2026-04-16", "2026-04-15", []).handover?.invoice_count == 1
}

test "a forecast covers the dates that were named before the handover" {
  verdict = verdict_on("2026-07-15", "2026-04-01", [
    ("2026-04-02", downgrade_to(basic, "2036-12-31")),
    ("2026-04-16", :upgrade(business)),
  ])
  expect verdict.difference is some(found)
    and found.newer.date == day("2037-01-01")
    and found.since is none
}

test "a change that the older module refuses before the handover gives no verdict" {
  expect verdict_on("2027-01-01", "2026-04-01", [("2026-04-02", :resume)]) fails Stopped {
    line: 3,
    reason: "the subscription isn't paused",
  }
}
