// Reads the price list and the log of operations, which are both CSV.
import csv
import ./bad_rows { BadRow }
import ./billing { Amount, Change, Downgrade, History, Operation, Plan, Signup, Users }
import ./date_limits { LogDate, broken_limit, has_dates_in_range }

pub data NoCustomers {}

pub NoCustomers is Shown {
  fn text(self) -> Text { "the log has no customers" }
}

// Names go into the report, where a line break could forge a verdict.
type Name = Text where is_printable(it), "can't be blank or have control characters"

fn is_printable(name: Str) -> Bool {
  claim if result { not name.has('\n') }

  not name.is_blank() and not name.chars.any(char => char < ' ' or char.is_unsafe_to_print())
}

data PlanRow { plan: Name, price: Amount }
PlanRow is csv.Csv

pub fn read_plans(text: Str) -> Map<Text, Plan> {
  var reader = csv.named_reader(text, ','), plans = Map<Text, Plan>()
  check_header(reader, ["plan", "price"])
  while reader.next() {
    row = reader.decode<PlanRow>()
    if plans.has(row.plan) {
      fail BadRow { line: reader.line, reason: "{row.plan} is listed twice" }
    }

    plans[row.plan] = Plan { name: row.plan, price: row.price }
  }

  plans
}

// This names the column that's missing, even in a file that has no rows to decode.
fn check_header(reader: csv.Reader, columns: [Str]) {
  for column in columns {
    if not reader.names.has(column) {
      fail BadRow { line: 1, reason: "there's no {column} column" }
    }
  }
}

table Action | takes_plan: Bool | takes_users: Bool | takes_until: Bool {
  subscribe  | true             | true              | false
  upgrade    | true             | false             | false
  downgrade  | true             | false             | true
  add_users  | false            | true              | false
  pause      | false            | false             | true
  resume     | false            | false             | false
}

data LogRow {
  date: LogDate,
  customer: Name,
  action: Action,
  plan: Text?,
  users: Users?,
  until: LogDate?,
}

LogRow is csv.Csv

data Mistake { reason: Text }

// Returns each customer's history, in the order of their first rows.
pub fn read_log(text: Str, plans: Map<Text, Plan>) -> List<History> {
  claim if succeeds {
    result.size > 0 and every history in result { has_dates_in_range(history) }
  }

  // Each customer can have a line of their own in the report.
  claim if succeeds {
    result.all_distinct(history => history.signup.customer)
      and every history in result { not history.signup.customer.has('\n') }
  }

  var reader = csv.named_reader(text, ','), histories = Map<Text, History>()
  check_header(reader, ["date", "customer", "action", "plan", "users", "until"])
  while reader.next() {
    invariant every _, history in histories { has_dates_in_range(history) }
    invariant every name, history in histories {
      history.signup.customer == name and not name.has('\n')
    }

    row = reader.decode<LogRow>()
    add_row(edit histories, row, reader.line, plans) catch e {
      fail BadRow { line: reader.line, reason: e.reason }
    }
  }

  if histories.is_empty() { fail NoCustomers {} }
  histories.values()
}

fn add_row(edit histories: Map<Text, History>, row: LogRow, line: Int, plans: Map<Text, Plan>) {
  if row.stray_cell() is some(column) {
    fail Mistake { reason: "{row.action} doesn't use the {column} column" }
  }

  if broken_limit(row.date, row.until, is_pause: row.action is :pause) is some(reason) {
    fail Mistake { reason }
  }

  change: Change = match row.action {
    :subscribe => return add_customer(edit histories, History { line, signup: row.signup(plans) })
    :upgrade => :upgrade(row.named_plan(plans))
    :downgrade =>
      :downgrade(Downgrade { plan: row.named_plan(plans), not_before: row.until else row.date })
    :add_users => :add_users(row.user_count())
    :pause => :pause(row.until)
    :resume => :resume
  }

  edit history = histories.get(row.customer)
    else fail Mistake { reason: "{row.customer} hasn't subscribed" }
  latest = history.operations.last()?.date else history.signup.date
  if row.date < latest {
    fail Mistake { reason: "{row.customer}'s rows aren't in date order: this follows {latest}" }
  }

  history.operations.push(Operation { line, date: row.date, change })
}

fn add_customer(edit histories: Map<Text, History>, history: History) {
  customer = history.signup.customer
  if histories.has(customer) { fail Mistake { reason: "{customer} has already subscribed" } }
  histories[customer] = history
}

// A cell that the action would ignore probably means something that the action doesn't do.
fn LogRow.stray_cell(self) -> Str? {
  if @plan is not none and not @action.takes_plan { return "plan" }
  if @users is not none and not @action.takes_users { return "users" }
  if @until is not none and not @action.takes_until { return "until" }
  none
}

fn LogRow.signup(self, plans: Map<Text, Plan>) -> Signup {
  Signup { customer: @customer, date: @date, plan: @named_plan(plans), users: @user_count() }
}

fn LogRow.named_plan(self, plans: Map<Text, Plan>) -> Plan {
  name = @plan else fail Mistake { reason: "{@action} needs a plan" }
  plans.get(name) else fail Mistake { reason: "there's no plan named {name}" }
}

fn LogRow.user_count(self) -> Users {
  @users else fail Mistake { reason: "{@action} needs a number of users" }
}
