// The text that the command prints.
import time
import unicode
import ./billing { Change, Invoice, Operation }
import ./comparison { Difference }

pub data Verdict { customer: Text, difference: Difference? }

pub fn Verdict.can_move(self) -> Bool { @difference is none }

pub fn text(verdicts: [Verdict]) -> Text {
  movable = verdicts.filter(verdict => verdict.can_move())
  customers = verdicts.size.with_noun("customer", "customers")
  var report = "{movable.size.with_commas()} of {customers} can be moved over.\n"
  if not movable.is_empty() { report.add("\n") }
  for verdict in movable { report.add("move {verdict.customer}\n") }
  for verdict in verdicts {
    if verdict.difference is some(difference) {
      report.add("\nhold {verdict.customer}\n")
      for line in explanation(difference).lines() { report.add("  {line}\n") }
    }
  }

  report
}

fn explanation(difference: Difference) -> Text {
  invoice = difference.older
  "Invoice {invoice.number} of {invoice.date} is the first to differ.\n"
    + "Foreseen {origin(difference)}.\n"
    + difference.changed_by.map(operation => "Changed after {cite(operation)}.\n").join("")
    + side_by_side(difference.older, difference.newer)
}

fn origin(difference: Difference) -> Text {
  operation = difference.since else return "at the signup"
  notice = time.days_between(operation.date, difference.older.date).with_noun("day", "days")
  "{notice} ahead, after {cite(operation)}"
}

fn cite(operation: Operation) -> Text {
  "line {operation.line}: {describe(operation.change)} on {operation.date}"
}

fn describe(change: Change) -> Text {
  match change {
    :upgrade(plan) => "upgraded to {plan.name}"
    :downgrade(downgrade) => "scheduled a downgrade to {downgrade.plan.name}"
    :add_users(count) => "added {count.with_noun("user", "users")}"
    :pause(_) => "paused"
    :resume => "resumed"
  }
}

// Lists the figures that differ, and then the amount due whether or not it does.
fn side_by_side(older: Invoice, newer: Invoice) -> Text {
  var rows: List<List<Text>> = [
    ["", "old", "new"],
    ["number", older.number, newer.number],
    ["date", "{older.date}", "{newer.date}"],
    ["plan", older.plan, newer.plan],
    ["users", "{older.users}", "{newer.users}"],
    ["renewal", "{older.totals.renewal}", "{newer.totals.renewal}"],
    ["part period", "{older.totals.part_period}", "{newer.totals.part_period}"],
    ["credit used", "{older.totals.credit_used}", "{newer.totals.credit_used}"],
    ["credit left", "{older.totals.credit_left}", "{newer.totals.credit_left}"],
  ]
  rows.retain(row => row[1] != row[2])
  rows.push(["due", "{older.totals.due}", "{newer.totals.due}"])
  unicode.format_table(rows, [:left, :right, :right])
}
