import ./legacy { Legacy }
import ./samples { basic, business, day, downgrade_to, handover_after, signup_on, team }

test "a handover has the latest invoice, and its plan" {
  handover = handover_after([:upgrade(business), :add_users(2)])
  expect handover.invoice.number == "acme-2026-0003" and handover.invoice_count == 3
  expect handover.plan == business and handover.invoice.users == 3
  expect handover.period.end == day("2026-07-01")
}

test "a pause is handed over only while it's still on" {
  expect handover_after([:pause(day("2026-06-02"))]).pause?.line == 3
  expect handover_after([:pause(day("2026-06-01"))]).pause is none
  expect handover_after([:pause(none), :resume]).pause is none
  expect handover_after([:pause(none), :resume, :pause(none)]).pause?.line == 5
}

test "a pending downgrade is dropped just if an upgrade came after it" {
  downgrade = downgrade_to(basic, "2026-06-02")
  dropped = handover_after([downgrade, :upgrade(business), :add_users(1)])
  expect dropped.downgrade is some(:dropped(Operation { line: 3, .. }))
  kept = handover_after([downgrade, :upgrade(business), downgrade_to(team, "2026-09-01")])
  expect kept.downgrade is some(:kept(Operation { line: 5, .. }))
}

test "a downgrade that has taken effect stands, though an upgrade came after it" {
  handover = handover_after([downgrade_to(basic, "2026-06-01"), :upgrade(business)])
  expect handover.plan == basic and handover.downgrade is none
}

test "the last upgrade over a downgrade is the lost one, even if no invoice showed another plan" {
  downgrade = downgrade_to(team, "2026-04-16")
  (gold, platinum) = (Plan { name: "gold", price: 70 }, Plan { name: "platinum", price: 80 })
  handover = handover_after([:upgrade(business), downgrade, :upgrade(gold), :upgrade(platinum)])
  expect handover.plan == team and handover.lost_upgrade?.line == 6
}

test "an amount that's too large is refused at its own row" {
  signup = signup_on("2026-04-01")
  expect Baseline.open(Signup { ..signup, users: 1 << 60 }) fails AmountTooLarge {}
  (plan, count) = each((team, 1 << 60), (Plan { name: "free", price: 0 }, Int.max_value()))
  var baseline = Baseline.open(Signup { ..signup, plan })
  expect baseline.apply(Operation {
    line: 3,
    date: day("2026-04-30"),
    change: :add_users(count),
  }) fails AmountTooLarge {}
}

test "an invoice on the wrong day is refused" {
  var baseline = Baseline.open(signup_on("2026-01-31"))
  baseline.renew()
  OldAccount.renew.answer_next(Invoice { ..baseline.invoice, date: day("2026-03-28") })
  expect baseline.renew() fails WrongBillingDate { .. }
}
