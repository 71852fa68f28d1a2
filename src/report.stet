// The text that the command prints.
import time { Date }
import unicode
import ./billing { Change, Invoice, Operation }
import ./comparison { Difference }
import ./handovers { Handover }
import ./judging { Verdict }

// These are the lines that a script would pick out of the report.
spec fn lines_under(heading: [u8], report: [u8]) -> [[u8]] {
  report.parts('\n').filter(line => line.starts_with(heading))
}

spec fn move_lines(verdicts: [Verdict]) -> [[u8]] {
  verdicts
    .filter(verdict => verdict.difference is none)
    .map(verdict => "move ".bytes + verdict.customer.bytes)
}

spec fn hold_lines(verdicts: [Verdict]) -> [[u8]] {
  verdicts
    .filter(verdict => verdict.difference is not none)
    .map(verdict => "hold ".bytes + verdict.customer.bytes)
}

pub fn text(verdicts: [Verdict], cutover: Date?) -> Text {
  proved require every verdict in verdicts { not verdict.customer.has('\n') }

  // Every customer is listed exactly once, and under `move` only if no invoice of theirs differs.
  claim lines_under("move ", result) == move_lines(verdicts)
  claim lines_under("hold ", result) == hold_lines(verdicts)

  movable = verdicts.filter(verdict => verdict.can_move())
  customers = verdicts.size.with_noun("customer", "customers")
  on_date = if cutover is some(date) { " on {date}" } else { "" }
  var report = ""
  add_line(edit report, "{movable.size.with_commas()} of {customers} can be moved over{on_date}.")
  if not movable.is_empty() { add_line(edit report, "") }
  for at, verdict in movable {
    invariant is_whole_lines(report)
    invariant lines_under("move ", report)
      == movable[..at].map(each => "move ".bytes + each.customer.bytes)
    invariant lines_under("hold ", report).is_empty()

    add_line(edit report, "move {verdict.customer}")
    add_indented(edit report, details(verdict))
  }

  for at, verdict in verdicts {
    invariant is_whole_lines(report)
    invariant lines_under("move ", report) == move_lines(verdicts)
    invariant lines_under("hold ", report) == hold_lines(verdicts[..at])

    if not verdict.can_move() {
      add_line(edit report, "")
      add_line(edit report, "hold {verdict.customer}")
      add_indented(edit report, details(verdict))
    }
  }

  report
}

spec fn is_whole_lines(report: [u8]) -> Bool { report.is_empty() or report.last() == '\n' }

fn add_line(edit report: Text, line: Str) {
  proved require is_whole_lines(report) and not line.has('\n')
  claim is_whole_lines(report)
  claim lines_under("move ", report)
    == lines_under("move ", old report) + if line.starts_with("move ") { [line.bytes] } else { [] }
  claim lines_under("hold ", report)
    == lines_under("hold ", old report) + if line.starts_with("hold ") { [line.bytes] } else { [] }

  proof one_more_line("move ", report, line)
  proof one_more_line("hold ", report, line)  // The second claim holds for the same reason.
  report.add("{line}\n")
}

fn add_indented(edit report: Text, lines: Str) {
  proved require is_whole_lines(report)
  claim is_whole_lines(report)
  claim lines_under("move ", report) == lines_under("move ", old report)
  claim lines_under("hold ", report) == lines_under("hold ", old report)

  for line in lines.lines() { add_line(edit report, "  {line}") }
}

// Adding a line leaves the earlier ones as they were.
proof fn one_more_line(heading: [u8], report: [u8], line: [u8]) {
  require heading.size > 0, is_whole_lines(report), not line.has('\n')
  claim lines_under(heading, report + line + ['\n'])
    == lines_under(heading, report) + if line.starts_with(heading) { [line] } else { [] }

  parts_join(line, '\n', [])
  if not report.is_empty() {
    earlier = report[..report.size - 1]
    prove report == earlier + ['\n'] + []
    prove report + line + ['\n'] == earlier + ['\n'] + (line + ['\n'])
    parts_join(earlier, '\n', line + ['\n'])
  }
}

// Returns the lines that go under a customer's `move` or `hold` line.
fn details(verdict: Verdict) -> Text {
  var lines = ""
  if verdict.handover is some(handover) { lines.add(taken_over(handover)) }
  for operation in verdict.interim { lines.add("Then {cite(operation)}.\n") }
  if verdict.difference is some(difference) {
    lines.add(explanation(difference, if verdict.handover is none { "signup" } else { "handover" }))
  }

  if verdict.can_move_from is some(date) { lines.add("Can move from {date}.\n") }
  lines
}

fn taken_over(handover: Handover) -> Text {
  var rows = List<(Str, Operation)>()
  if handover.pause is some(pause) { rows.push(("Keeps", pause)) }
  if handover.lost_upgrade is some(upgrade) { rows.push(("Lost", upgrade)) }
  match handover.downgrade {
    some(:kept(downgrade)) => rows.push(("Keeps", downgrade))
    some(:dropped(downgrade)) => rows.push(("Drops", downgrade))
    none => {}
  }

  rows.sort_by(((_, operation)) => operation.line)
  invoice = handover.invoice
  terms = "{invoice.plan}, {invoice.users.with_noun("user", "users")}"
  "Handed over after {invoice.number}: {terms}, credit {invoice.totals.credit_left}.\n"
    + rows.map(((verb, operation)) => "{verb} {cite(operation)}.\n").join("")
}

// `start` names the point where the first forecast was made.
fn explanation(difference: Difference, start: Str) -> Text {
  invoice = difference.older
  "Invoice {invoice.number} of {invoice.date} is the first to differ.\n"
    + "Foreseen {origin(difference, start)}.\n"
    + difference.changed_by.map(operation => "Changed after {cite(operation)}.\n").join("")
    + side_by_side(difference.older, difference.newer)
}

fn origin(difference: Difference, start: Str) -> Text {
  operation = difference.since else return "at the {start}"
  notice = time.days_between(operation.date, difference.older.date).with_noun("day", "days")
  "{notice} ahead, after {cite(operation)}"
}

fn cite(operation: Operation) -> Text {
  "line {operation.line}: {describe(operation.change)} on {operation.date}"
}

fn describe(change: Change) -> Text {
  match change {
    :upgrade(plan) => "upgraded to {plan.name}"
    :downgrade(downgrade) => "scheduled a downgrade to {downgrade.plan.name}"
    :add_users(count) => "added {count.with_noun("user", "users")}"
    :pause(_) => "paused"
    :resume => "resumed"
  }
}

// Lists the figures that differ, and then the amount due whether or not it does.
fn side_by_side(older: Invoice, newer: Invoice) -> Text {
  var rows: List<List<Text>> = [
    ["", "old", "new"],
    ["number", older.number, newer.number],
    ["date", "{older.date}", "{newer.date}"],
    ["plan", older.plan, newer.plan],
    ["users", "{older.users}", "{newer.users}"],
    ["renewal", "{older.totals.renewal}", "{newer.totals.renewal}"],
    ["part period", "{older.totals.part_period}", "{newer.totals.part_period}"],
    ["credit used", "{older.totals.credit_used}", "{newer.totals.credit_used}"],
    ["credit left", "{older.totals.credit_left}", "{newer.totals.credit_left}"],
  ]
  rows.retain(row => row[1] != row[2])
  rows.push(["due", "{older.totals.due}", "{newer.totals.due}"])
  unicode.format_table(rows, [:left, :right, :right])
}
