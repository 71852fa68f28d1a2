import time { Date }
import ./samples { business, basic, day, downgrade_to, later, signup_on }

const price_list = "plan,price\nbasic,9\nteam,30.00\nbusiness,62.00\n"
const opening = "date,customer,action,plan,users,until\n2026-04-01,acme,subscribe,team,1,\n"
const every_action = """
  2026-04-02,acme,downgrade,basic,,
  2026-03-01,bolt,subscribe,basic,7,
  2026-04-02,acme,downgrade,basic,,2026-08-01
  2026-04-03,acme,upgrade,business,,
  2026-04-04,acme,add_users,,3,
  2026-04-05,acme,pause,,,2026-05-05
  2026-04-06,acme,resume,,,
  """

test "rows are grouped by customer" {
  histories = read_log(opening + every_action, read_plans(price_list))
  expect histories.map(history => history.line) == [2, 4]
  expect histories[0].signup == signup_on("2026-04-01")
  expect histories[0].operations.map(operation => operation.line) == [3, 5, 6, 7, 8, 9]
  expect histories[0].operations.map(operation => operation.change) == [
    downgrade_to(basic, "2026-04-02"),
    downgrade_to(basic, "2026-08-01"),
    :upgrade(business),
    :add_users(3),
    :pause(day("2026-05-05")),
    :resume,
  ]
}

fn complaint(plans: Str, log: Str) -> Text {
  _ = read_log(log, read_plans(plans)) catch e { return "{e}" }
  ""
}

test "a bad row in the log is refused with its line" {
  for (row, reason) in [
    ("2026-04-02,acme,subscribe,team,1,", "acme has already subscribed"),
    ("2026-04-02,bolt,resume,,,", "bolt hasn't subscribed"),
    ("2026-03-31,acme,pause,,,", "acme's rows aren't in date order: this follows 2026-04-01"),
    ("2026-04-02,acme,upgrade,,,", "upgrade needs a plan"),
    ("2026-04-02,acme,upgrade,gold,,", "there's no plan named gold"),
    ("2026-04-02,acme,add_users,,,", "add_users needs a number of users"),
    ("2026-04-02,acme,upgrade,business,,2026-05-01", "upgrade doesn't use the until column"),
    ("2026-04-02,acme,upgrade,business,2,", "upgrade doesn't use the users column"),
    ("2026-04-02,acme,resume,team,,", "resume doesn't use the plan column"),
  ] {
    expect complaint(price_list, opening + row) == "line 3: {reason}"
  }
}

test "a cell that doesn't fit is refused with its column" {
  for (row, column) in [
    ("2026-04-31,acme,pause,,,", "date"),
    ("0000-01-01,bolt,subscribe,team,1,", "date"),
    ("2026-04-02,acme,downgrade,basic,,0000-01-01", "until"),
    ("2026-04-02,\"a\nb\",subscribe,team,1,", "customer"),
    ("2026-04-02, ,subscribe,team,1,", "customer"),
    ("2026-04-02,a\u{200e}b,subscribe,team,1,", "customer"),
    ("2026-04-02,acme,cancel,,,", "action"),
    ("2026-04-02,acme,add_users,,0,", "users"),
  ] {
    expect complaint(price_list, opening + row).contains(column)
  }
}

expect complaint(price_list, "") == "line 1: there's no date column"
expect complaint(opening, price_list) == "line 1: there's no price column"
expect complaint(price_list + "team,31", opening) == "line 5: team is listed twice"

test "blank lines don't count as rows" {
  log = "date,customer,action,plan,users,until{each("", "\n", "\r\n", "\n\n\n")}"
  expect complaint(price_list, log) == "the log has no customers"
}

test "a price is a whole number of cents, and isn't negative" {
  expect read_plans("plan,price\nteam,{each("-1", "0.001", "")}") fails csv.RecordError { .. }
}

type Cents = Int where 0 <= it <= 99

test "a price is read to the cent" (whole: u32, cents: Cents) {
  plans = read_plans("plan,price\nteam,{whole}.{cents.zero_pad(2)}")
  expect plans.get("team")?.price.units == Int(whole) * 100 + cents
}

test "a damaged log doesn't cause a panic" (position: u16, new_byte: u8?) {
  var log = concat([opening, every_action])
  at = Int(position) % log.size
  if new_byte is some(byte) { log[at] = byte } else { log.truncate(at) }
  _ = complaint(price_list, log.utf8_lossy())
}

type Customer = Int where 0 <= it <= 2
type Days = Int where 0 <= it <= 40

// Unlike the other tests' steps, this leaves `until` empty at times, and adds any number of users.
type Cells = upgrade | downgrade(Days?) | add_users(Users) | pause(Days?) | resume

// Returns the change that the cells stand for, and their text, from the row's action on.
fn Cells.written(self, date: Date) -> (Change, Text) {
  match self {
    :upgrade => (:upgrade(business), "upgrade,business,,")
    :downgrade(none) => (downgrade_to(basic, "{date}"), "downgrade,basic,,")
    :downgrade(some(days)) =>
      (downgrade_to(basic, "{later(date, days)}"), "downgrade,basic,,{later(date, days)}")
    :add_users(count) => (:add_users(count), "add_users,,{count},")
    :pause(none) => (:pause(none), "pause,,,")
    :pause(some(days)) => (:pause(later(date, days)), "pause,,,{later(date, days)}")
    :resume => (:resume, "resume,,,")
  }
}

// A row that went missing could clear a customer who should be held.
test "every row reaches its own customer's history" (rows: List<(Customer, Days, Cells)>) {
  var lines: List<Text> = ["date,customer,action,plan,users,until"], expected = List<History>()
  for at, customer in ["acme", "Acme", "acme ltd"] {
    signup = Signup { customer, date: day("2026-01-{31 - at}"), plan: basic, users: at + 1 }
    lines.push("{signup.date},{customer},subscribe,basic,{signup.users},")
    expected.push(History { line: lines.size, signup })
  }

  for (at, gap, cells) in rows {
    edit history = expected[at]
    date = later(history.operations.last()?.date else history.signup.date, gap)
    (change, text) = cells.written(date)
    lines.push("{date},{history.signup.customer},{text}")
    history.operations.push(Operation { line: lines.size, date, change })
  }

  expect read_log(lines.join("\n"), read_plans(price_list)) == expected
}

// The proofs take the order of the rows for the order of events. An upgrade that was read after a
// later downgrade would cancel it.
test "a row is refused just if it's dated before its customer's last" (rows: List<(Days, Cells)>) {
  signup_date = day("2026-04-01")
  var log = copy opening, latest = signup_date, line = 2
  for (days, cells) in rows {
    date = later(signup_date, days)
    row = "{date},acme,{cells.written(date).1}\n"
    if date < latest {
      expect complaint(price_list, log + row)
        == "line {line + 1}: acme's rows aren't in date order: this follows {latest}"
    } else {
      log.add(row)
      (latest, line) = (date, line + 1)
    }
  }

  expect complaint(price_list, log) == ""
}

test "a row is refused just if it's dated after 2099" (drawn: LogDate) {
  date = each(drawn, day("2099-12-31"), day("2100-01-01"))
  cells = each("bolt,subscribe,team,1,", "acme,resume,,,", "acme,downgrade,basic,,")
  log = "date,customer,action,plan,users,until\n0001-01-01,acme,subscribe,team,1,\n{date},{cells}"
  expect complaint(price_list, log)
    == if date.year <= 2099 { "" } else { "line 3: the date column can't be after 2099-12-31" }
}

type Years = Int where 0 <= it <= 12
type RowYear = Int where 1 <= it <= 2099

test "an until is refused just if it's before its row's date, or past the tenth year after it" (
  year: RowYear,
  month: time.Month,
  day_of_month: time.Day,
  years: Years,
  other: LogDate,
) {
  date = Date { year, month, day: 1 }.with_day(day_of_month)
  (cells, advice) = each(("downgrade,basic,", ""), ("pause,,", "; an empty until means no end"))
  start = "date,customer,action,plan,users,until\n0001-01-01,acme,subscribe,team,1,\n"
  for candidate in [
    Date.of(other.year, other.month, other.day),
    Date.of(date.year + years, other.month, other.day),
    Date.of(max(date.year - 1, 1), other.month, other.day),
    Date.of(date.year, date.month, date.day - 1),
    Date.of(date.year, date.month, date.day),
    Date.of(date.year + 10, 12, 31),
    Date.of(date.year + 11, 1, 1),
  ] {
    until = candidate else continue
    expect complaint(price_list, "{start}{date},acme,{cells},{until}")
      == if until < date {
        "line 3: the until column can't be before the row's date, {date}"
      } else if until.year - date.year <= 10 {
        ""
      } else {
        "line 3: the until column can't be after {(date.year + 10).zero_pad(4)}-12-31{advice}"
      }
  }
}
