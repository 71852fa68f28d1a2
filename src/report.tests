import ./billing { Operation, Totals }
import ./samples { basic, day, downgrade_to }

fn plain_invoice() -> Invoice {
  Invoice {
    number: "a-2",
    date: day("2026-05-01"),
    plan: "team",
    users: 1,
    totals: Totals { renewal: 1, part_period: 2, credit_used: 3, due: 4, credit_left: 5 },
  }
}

fn extra_user(since: Operation?) -> Difference {
  Difference { older: plain_invoice(), newer: Invoice { ..plain_invoice(), users: 2 }, since }
}

test "each customer is listed once, under their own verdict" (customers: List<(Text, u8, Bool)>) {
  var verdicts = List<Verdict>(), moved = List<Text>(), held = List<Text>()
  for at, (word, repeats, is_held) in customers {
    // The reader refuses a name that has a line break.
    customer = "c{at}" + word.replace("\n", "").replace("\r", "").repeat(repeats)
    if is_held { held.push("hold {customer}") } else { moved.push("move {customer}") }
    difference = if is_held { some(extra_user(none)) } else { none }
    verdicts.push(Verdict { customer, difference })
  }

  report = text(verdicts, none)
  headings = report.lines().filter(line => not line.is_empty() and not line.starts_with(" "))
  expect headings[0].starts_with("{moved.size} of {customers.size} customer")
  expect headings[1..].join("\n") == (moved + held).join("\n")
}

test "both counts in the first line group their thousands" {
  verdicts = List.filled_by(1200, at => Verdict { customer: "c{at}", difference: none })
  report = text(verdicts, none)
  expect report.lines()[0] == "1,200 of 1,200 customers can be moved over."
}

test "each figure that differs is shown on its own side" {
  newer = Invoice {
    number: "a-3",
    date: day("2026-05-02"),
    plan: "basic",
    users: 2,
    totals: Totals { renewal: 11, part_period: 12, credit_used: 13, due: 14, credit_left: 15 },
  }

  shown = side_by_side(plain_invoice(), newer)
  expect shown.lines().map(line => line.words().list().join(" ")) == [
    "old new",
    "number a-2 a-3",
    "date 2026-05-01 2026-05-02",
    "plan team basic",
    "users 1 2",
    "renewal 1.00 11.00",
    "part period 2.00 12.00",
    "credit used 3.00 13.00",
    "credit left 5.00 15.00",
    "due 4.00 14.00",
  ]
}

fn origin_in(change: Change) -> Text {
  origin(extra_user(Operation { line: 7, date: day("2026-04-30"), change }), "signup")
}

expect details(Verdict { customer: "a", difference: extra_user(none) }).lines()[1]
  == "Foreseen at the signup."

expect origin_in(:resume) == "1 day ahead, after line 7: resumed on 2026-04-30"

expect origin_in(downgrade_to(basic, "2026-05-01"))
  == "1 day ahead, after line 7: scheduled a downgrade to basic on 2026-04-30"
