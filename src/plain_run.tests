// A slow model of the verdicts: plain runs of both sides, which make no copies and remember
// nothing. Each forecast is a new run from the signup, with its dates from Stet's own calendar.
import time { Date }
import ./accounts { Account, GraceDays }
import ./billing { History, Invoice, Operation, Signup, Totals }
import ./comparison { Difference }
import ./handovers { Handover }
import ./judging { Verdict }
import ./legacy { OldAccount }
import ./periods { Period }
import ./plan_choices { PendingDowngrade }
import ./samples { later, months_later, plans }

type PlainRun {
  signup: Signup,
  older: OldAccount,
  newer: Account,
  months: Int = 0,
  handover: Handover? = none,
  earlier_count: Int = 0,  // Only the older module got this many operations.
  differing: List<(Invoice, Invoice)> = [],
}

fn PlainRun.new(log: History, cutover: Date?, grace_days: GraceDays? = none) -> PlainRun {
  signup = log.signup
  var run = PlainRun {
    signup,
    older: OldAccount.open(signup),
    newer: Account.open(signup, grace_days),
  }

  while cutover is some(date) and run.billing_date() < date {
    earlier = log.operations.filter(operation => operation.date < run.billing_date())
    for row in earlier[run.earlier_count..] { run.older.apply(row.date, row.change) }
    run.earlier_count = earlier.size
    run.months += 1
    period = if run.handover is some(last) { last.period.next() } else { Period.first(signup.date) }
    run.handover = plain_handover(log, run.older.renew(), run.months, period)
  }

  if run.handover is some(handover) {
    run.newer = Account.take_over(signup.customer, handover, grace_days)
  }

  run
}

// This goes by the log and the invoice, and doesn't ask Python what it has.
fn plain_handover(log: History, invoice: Invoice, invoice_count: Int, period: Period) -> Handover {
  plan = plans.first_where(listed => listed.name == invoice.plan) else panic("a listed plan")
  rows = log.operations.filter(row => row.date < invoice.date)
  var pause: Operation? = none, pending: Operation? = none
  for row in rows {
    match row.change {
      :pause(some(until)) if until <= invoice.date => pause = none
      :pause(_) => pause = row
      :resume => pause = none
      :downgrade(wanted) => pending = if wanted.not_before > invoice.date { row } else { none }
      :upgrade(_) | :add_users(_) => {}
    }
  }

  downgrade = pending.map(wanted => {
    is_overtaken = rows.any(row => row.change is :upgrade(_) and row.line > wanted.line)
    if is_overtaken { PendingDowngrade.dropped(wanted) } else { PendingDowngrade.kept(wanted) }
  })

  lost_upgrade = plain_lost_upgrade(log, invoice.date)
  Handover { invoice, invoice_count, period, plan, pause, downgrade, lost_upgrade }
}

// The renewal at which the older module carries out this row, if it's a downgrade that isn't
// replaced first.
fn carried_out_on(row: Operation, log: History) -> Date? {
  :downgrade(downgrade) = row.change else return none
  earliest = max(later(row.date, 1), downgrade.not_before)
  billing_day = log.signup.date.day
  months = if earliest.with_day(billing_day) < earliest { 1 } else { 0 }
  due = months_later(earliest, months).with_day(billing_day)
  next =
    log.operations.first_where(other => other.change is :downgrade(_) and other.line > row.line)
  if next is some(replacement) and replacement.date < due { none } else { due }
}

// The last upgrade is lost if it was made while the last downgrade to be carried out was pending.
pub fn plain_lost_upgrade(log: History, invoice_date: Date) -> Operation? {
  rows = log.operations.filter(row => row.date < invoice_date)
  upgrade = try rows.last_where(row => row.change is :upgrade(_))
  for row in reverse rows {
    if carried_out_on(row, log) is some(due) and due <= invoice_date {
      return if row.line < upgrade.line and upgrade.date < due { upgrade } else { none }
    }
  }

  none
}

fn PlainRun.billing_date(self) -> Date { months_later(@signup.date, @months) }

fn PlainRun.renew(edit self) {
  (older, newer) = (@older.renew(), @newer.renew())
  expect older.date == @billing_date() and newer.date == @billing_date()
  if older != newer { @differing.push((older, newer)) }
  @months += 1
}

fn PlainRun.wait_until(edit self, date: Date) {
  while @billing_date() <= date { @renew() }
}

// The invoices that differ if the log ends after `count` operations, up to `renewals` past every
// date that those name, and the cutover.
fn differing_invoices(
  log: History,
  cutover: Date?,
  grace_days: GraceDays?,
  count: Int,
  renewals: Int,
) -> List<(Invoice, Invoice)> {
  var run = PlainRun(log, cutover, grace_days), scheduled: List<Date> = [log.signup.date]
  if cutover is some(date) { scheduled.push(date) }
  for at, operation in log.operations[..count] {
    if operation.change is :downgrade(downgrade) { scheduled.push(downgrade.not_before) }
    if operation.change is :pause(some(until)) { scheduled.push(until) }
    if at < run.earlier_count { continue }
    run.wait_until(operation.date)
    if not run.differing.is_empty() { return run.differing }
    run.older.apply(operation.date, operation.change)
    run.newer.apply(operation.date, operation.change)
  }

  for date in scheduled { run.wait_until(date) }
  for _ in 0..renewals { run.renew() }
  run.differing
}

fn cents(invoice: Invoice) -> List<Int> {
  Totals { renewal, part_period, credit_used, due, credit_left } = invoice.totals
  [renewal, part_period, credit_used, due, credit_left].map(amount => amount.units)
}

// New minus old for each amount, and then the two plans if they differ.
fn written_gap(older: Invoice, newer: Invoice) -> Text {
  var gap = ""
  for at, amount in cents(newer) { gap.add("{amount - cents(older)[at]} ") }
  if older.plan != newer.plan { gap.add("{older.plan} {newer.plan}") }
  gap
}

// This looks five years ahead, and then walks back through the log for the causes.
pub fn plain_difference(
  log: History,
  cutover: Date? = none,
  grace_days: GraceDays? = none,
) -> Difference? {
  (older, newer) = try differing_invoices(log, cutover, grace_days, log.operations.size, 60).first()
  count_before = log.operations.count(operation => operation.date < newer.date)
  var gap_after = written_gap(older, newer), changed_by = List<Frozen<Operation>>()
  for count in reverse PlainRun(log, cutover).earlier_count..count_before {
    operation = log.operations[count]
    forecast = differing_invoices(log, cutover, grace_days, count, 12)
    foreseen = forecast.first_where(invoices => invoices.1.date == newer.date)
      else return Difference { older, newer, since: operation, changed_by }
    gap_before = written_gap(foreseen.0, foreseen.1)
    if gap_before != gap_after { changed_by.insert(0, Frozen.of(operation)) }
    gap_after = gap_before
  }

  Difference { older, newer, since: none, changed_by }
}

// This tries each handover in turn from the signup on, and skips none.
fn plain_earliest_move(log: History, grace_days: GraceDays?) -> Date {
  var cutover = log.signup.date, months = 0
  while not differing_invoices(log, cutover, grace_days, log.operations.size, 2).is_empty() {
    cutover = later(months_later(log.signup.date, months), 1)
    months += 1
  }

  expect differing_invoices(log, cutover, grace_days, log.operations.size, 60).is_empty()
  cutover
}

pub fn plain_interim(log: History, cutover: Date) -> List<Operation> {
  log.operations[PlainRun(log, cutover).earlier_count..].filter(row => row.date < cutover)
}

pub fn plain_verdict(log: History, cutover: Date, grace_days: GraceDays? = none) -> Verdict {
  difference = plain_difference(log, cutover, grace_days)
  Verdict {
    customer: "acme",
    handover: PlainRun(log, cutover).handover,
    interim: plain_interim(log, cutover),
    difference,
    can_move_from: difference.map(_ => plain_earliest_move(log, grace_days)),
  }
}
