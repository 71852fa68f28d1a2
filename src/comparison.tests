import ./bad_rows { BadRow }
import ./billing { Amount, Change, Plan, Signup, Totals }
import ./legacy { Legacy }
import ./samples { basic, business, day, downgrade_to, history_of, team }

fn difference(signup_date: Str, changes: [(Str, Change)]) -> Difference {
  compare_from_signup(history_of(signup_date, changes)) else panic("an invoice should differ")
}

test "a customer who never changes anything can move" {
  expect compare_from_signup(history_of("2028-01-31", [])) is none
}

// A name or a price that reached one side altered would hold these customers back for no reason.
test "one change in a 30-day period costs the same, at any price and under any name" (
  customer: Text,
  plan_name: Text,
  cents: u32,
  users: u16,
) {
  plan = Plan { name: plan_name, price: Amount.units(cents) }
  signup = Signup { customer, date: day("2026-04-01"), plan, users: Int(users) + 1 }
  dearer = Plan { name: "{plan_name} plus", price: plan.price + 0.01 }
  change = each(Change.upgrade(dearer), Change.add_users(signup.users), Change.pause(none))
  expect compare_from_signup(History {
    ..history_of("2026-04-01", [("2026-04-08", change)]),
    signup,
  }) is none
}

test "new users cost the same in a 30-day period, but not in a 31-day one" {
  expect compare_from_signup(history_of("2026-04-01", [("2026-04-16", :add_users(2))])) is none
  expect difference("2026-04-01", [("2026-05-16", :add_users(2))]).newer.number == "acme-2026-0003"
}

test "a difference is found years ahead, and traced to the operation that caused it" {
  found = difference("2026-04-01", [
    ("2026-04-02", downgrade_to(basic, "2031-03-15")),
    ("2026-04-16", :upgrade(business)),
    ("2026-06-16", :add_users(1)),
  ])
  expect found.newer.date == day("2031-04-01") and found.since?.line == 4
  expect found.older.plan == "basic" and found.newer.plan == "business"
}

test "the end of a long pause is foreseen" {
  found = difference("2026-04-01", [("2026-04-16", :pause(day("2029-02-15")))])
  expect found.newer.date == day("2029-03-01")
  expect found.older.totals.part_period == 14 and found.newer.totals.part_period == 15
}

test "credit that differs holds a customer back, though nothing is due" {
  found = difference("2026-01-01", [("2026-01-16", :pause(none))])
  expect found.older.totals.credit_left == 16 and found.newer.totals.credit_left == 15.48
}

test "a difference that's undone before its invoice doesn't count" {
  undone = history_of("2026-04-01", [
    ("2026-04-02", downgrade_to(basic, "2026-09-01")),
    ("2026-04-16", :upgrade(business)),
    ("2026-08-31", downgrade_to(team, "2026-08-31")),
  ])
  expect compare_from_signup(undone) is none
}

test "a difference keeps its cause while an earlier one comes and goes" {
  found = difference("2026-04-01", [
    ("2026-04-02", downgrade_to(basic, "2027-01-01")),
    ("2026-04-16", :upgrade(business)),
    ("2026-06-01", :pause(day("2026-07-10"))),
    ("2026-06-16", :resume),
  ])
  expect found.newer.date == day("2027-01-01") and found.since?.line == 4
}

test "an issued invoice decides, even if a later operation suits only one side" {
  found = difference("2026-04-01", [
    ("2026-04-02", downgrade_to(basic, "2026-04-02")),
    ("2026-04-16", :upgrade(business)),
    ("2026-05-01", :upgrade(business)),
  ])
  expect found.newer.date == day("2026-05-01") and found.since?.line == 4
}

test "a refused operation or a wrong calendar gives no verdict" {
  expect compare_from_signup(history_of("2026-04-01", [("2026-04-02", :resume)])) fails BadRow {
    line: 3,
    reason: "the subscription isn't paused",
  }

  Legacy.next_billing_date.answer_next(day("2026-05-02"))
  expect compare_from_signup(history_of("2026-04-01", [])) fails BadRow {
    line: 2,
    reason: "the older calendar is wrong: it bills on 2026-05-02 after 2026-04-01",
  }
}

fn invoice_for(plan: Str, cents: [Int]) -> Invoice {
  [renewal, part_period, credit_used, due, credit_left] =
    cents.map(count => Amount.units(count)) else panic("an invoice has five amounts")
  totals = Totals { renewal, part_period, credit_used, due, credit_left }
  Invoice { number: "a-2", date: day("2026-05-01"), plan, users: 1, totals }
}

// A drawn log seldom moves just one amount, or just one of two plans that differ.
test "any one amount changes the gap, unless it moves on both sides" (cents: [(u32, u32); 5]) {
  var older = cents.map(both => Int(both.0)), newer = cents.map(both => Int(both.1))
  at = each(0..5)
  gap = Gap.between(invoice_for("team", older), invoice_for("team", newer))
  older[at] += 1
  expect Gap.between(invoice_for("team", older), invoice_for("team", newer)) != gap
  newer[at] += 1
  expect Gap.between(invoice_for("team", older), invoice_for("team", newer)) == gap
}

fn plan_gap(older: Str, newer: Str) -> Gap {
  Gap.between(invoice_for(older, [0; 5]), invoice_for(newer, [0; 5]))
}

expect plan_gap("basic", "business") != plan_gap("basic", "team")
expect plan_gap("basic", "business") != plan_gap("team", "business")
expect plan_gap("basic", "basic") == plan_gap("team", "team")
