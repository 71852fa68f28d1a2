// Compares the report's Then and Lost lines, on drawn logs, with what the plain runs expect.
import time { Date }
import ./billing { Amount, Change, Downgrade, History, Plan }
import ./drawn_logs { BillingDay, LogStep, LogWriter, Month, Offset, Wait, date_of_row, log_of }
import ./judging { judge }
import ./plain_run { plain_interim, plain_lost_upgrade }
import ./report
import ./samples { day, later, months_later }
import ./steps { UpTo }

// The log's line numbers that the report cites after any of these words, in the report's order.
fn cited_lines(log: History, cutover: Date, verbs: [Str]) -> List<Int> {
  report.text([judge(log, cutover)], cutover).lines().filter_map(line => {
    [verb, "line", number, ..] = line.words().list() else return none
    if verbs.has(verb) { number.trim_suffix(":").to_int() } else { none }
  })
}

test "each row before the cutover has either reached an invoice by then, or gets one Then line" (
  month: Month,
  billing_day: BillingDay,
  steps: List<(Wait, LogStep)>,
  row: u8,
  offset: Offset,
) {
  log = log_of(:older, billing_day.in_month(month), steps)
  nearby = date_of_row(log, row)
  for cutover in [nearby, later(nearby, 1), later(nearby, offset)] {
    expect cited_lines(log, cutover, ["Then"])
      == plain_interim(log, cutover).map(operation => operation.line)
  }
}

// Whole weeks from this day often fall on a billing date.
fn billing_date(months: Int) -> Date { months_later(day("2027-02-01"), months) }

type Weeks = UpTo<5>

// These logs change plan often. Each new plan costs 1.00 more or less than the older module's, so
// no change of plan is refused. A downgrade's notice is in weeks.
type Move = upgrade | downgrade(UpTo<9>) | pause | resume
type Moves = List<(Weeks, Move)> where it.size <= 8

fn plan_costing(price: Amount) -> Plan { Plan { name: "{price}", price } }

fn Move.change(self, date: Date, price: Amount) -> Change {
  match self {
    :upgrade => :upgrade(plan_costing(price + 1))
    :downgrade(notice) =>
      :downgrade(Downgrade { plan: plan_costing(price - 1), not_before: later(date, 7 * notice) })
    :pause => :pause(none)
    :resume => :resume
  }
}

fn log_of_moves(moves: [(Weeks, Move)]) -> History {
  var writer = LogWriter(:older, billing_date(0), plan_costing(30))
  for (weeks, move) in moves {
    writer.wait(7 * weeks)
    writer.write(move.change(writer.today, writer.older_plan().price))
  }

  writer.log
}

test "a Lost line appears just if the plan comes from a downgrade that should have been canceled" (
  moves: Moves,
) {
  opening: List<(Weeks, Move)> = each([], [(0, :downgrade(0)), (0, :upgrade)])
  log = log_of_moves(opening + moves)
  for months in 0..12 {
    cutover = later(billing_date(months), 15)
    expect cited_lines(log, cutover, ["Lost"])
      == if plain_lost_upgrade(log, billing_date(months)) is some(row) { [row.line] } else { [] }
    expect cited_lines(log, cutover, ["Keeps", "Drops", "Lost", "Then"]).is_sorted()
  }
}
