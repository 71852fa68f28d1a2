# Plan Changes Before Renewal

Tells you which customers can move from an older Python subscription module to new mid-period
billing with no change to any invoice, and shows the first invoice that would differ for the rest.
With `--cutover`, it tells you who can move on a given day, what they take with them, and when the
rest can follow. With `--grace-days`, the new rules don't charge for an upgrade or new users just
before a renewal.

It replays a log of operations through both. After each one it renews copies of both past every date
that the customer has scheduled, and 12 more times. The new rules still call the Python for their
invoice numbers and billing dates.

A verdict covers only what's in the log. A customer who can move today may be held after their next
change, even if that's just resuming a pause that had no end date.

| | Older module | New rules |
|-|-|-|
| Part of a period | days left ÷ 30 | days left ÷ days in the period |
| Credit for unused time | worked out from the list price | a share of what was charged |
| An upgrade with a downgrade pending | the downgrade still happens | the downgrade is canceled |
| An upgrade or new users during a pause | billed at once, and again on resuming | billed from the end of the pause |

## Running it

Building needs Python 3.11 or later and a C compiler.

    stet build
    tmp/main sample/plans.csv sample/log.csv

That prints [sample/report.txt](sample/report.txt), which has entries like these:

    move bolt

    hold cask
      Invoice cask-2026-0007 of 2026-10-01 is the first to differ.
      Foreseen 107 days ahead, after line 12: upgraded to business on 2026-06-16.
                 old       new
      plan     basic  business
      renewal  72.00    496.00
      due      72.00    496.00

Under the `Foreseen` line comes one for each later row that changed the gap on that invoice, in the
log's order:

      Changed after line 15: paused on 2026-09-10.

The gap is new minus old for each amount, together with the two plans if they differ. A row that
moves both sides alike gets no line, and nor does one that comes after the invoice was issued.

It exits with 0 if everyone can move, 1 if someone can't, and 2 with a message if it can't report.
If Python's process is killed, it exits with 101. It writes no files. An option that's given more
than once is refused, even with the same value.

A log of 170,000 rows for 40,000 customers takes about 80 seconds. A distant `until` slows that row
and all of the customer's later ones, so leave it empty for a pause that has no end date.

**The price list** has the columns `plan,price`. A price is for one user for one month, paid in
advance.

**The log** has the columns `date,customer,action,plan,users,until`, with each customer's rows in
date order. Leave empty the cells that an action doesn't use. A log with no rows is refused.

| Action | Cells | What it does |
|-|-|-|
| `subscribe` | `plan`, `users` | Issues the first invoice. That day of the month is the billing day. |
| `upgrade` | `plan` | Moves to a plan that costs more, at once. |
| `downgrade` | `plan`, optional `until` | Moves to a cheaper plan at the next renewal, or waits for the first one on or after `until`. |
| `add_users` | `users` | Adds that many, at once. |
| `pause` | optional `until` | Stops service and credits the unused days. Service starts again on `until`. |
| `resume` | | Ends a pause. |

A row's `date` can't be after 2099-12-31. An `until` can't be before its row's `date`, or fall in a
year more than ten after that date's. So a row dated in 2026 may name 2036-12-31, but not
2037-01-01. A row that breaks one of these limits stops the run, even if its customer is already
held.

## Moving on a given day

    tmp/main sample/plans.csv sample/log.csv --cutover 2026-07-15

Only the invoices dated on or after the cutover count. It can't be after 2099-12-31.

A customer is handed over just after their last invoice dated before the cutover. Until then the
older module alone bills them. Every row after that invoice goes to both sides, even if it's dated
before the cutover, and forecasts also run at least 12 renewals past the cutover. Someone who
subscribes on or after it has no handover, and is compared from their signup.

The new rules take over that invoice's plan, users and credit left, the billing day, the invoice
numbering and a pause that's still on. They keep a pending downgrade, unless an upgrade came after
it. The older module keeps it either way.

    move dune
      Handed over after dune-2026-0005: business, 10 users, credit 640.66.
      Keeps line 4: paused on 2026-03-01.

    hold cask
      Handed over after cask-2026-0004: business, 8 users, credit 0.00.
      Drops line 8: scheduled a downgrade to basic on 2026-04-02.
      Invoice cask-2026-0007 of 2026-10-01 is the first to differ.
      Foreseen at the handover.
                 old       new
      plan     basic  business
      renewal  72.00    496.00
      due      72.00    496.00
      Can move from 2026-10-02.

The last line gives the earliest cutover at which the same log lists that customer under `move`.
Every row counts toward it, so a change that the older module refuses stops the run, even if its
customer is already held. The date can be after 2099-12-31, and `--cutover` still refuses it then.

By 2026-10-02, the older module has carried out cask's downgrade, which their upgrade should have
canceled. That plan and the verdict stand, but a line names the last upgrade made while the
downgrade was pending. It appears until a later upgrade or downgrade has changed the plan.

      Lost line 12: upgraded to business on 2026-06-16.

The `Handed over`, `Keeps`, `Drops` and `Lost` lines describe the handover. After them comes a line
for each later row that's dated before the cutover, but not on it. All go in the log's order.

      Then line 4: resumed on 2026-06-05.

A distant cutover is slow, since each customer is billed for every month up to it.

## Grace days

    tmp/main sample/plans.csv sample/log.csv --grace-days 3

The grace days are the last N days before each of a customer's billing dates, where N is a whole
number from 1 to 14. With a renewal on 2026-05-01, these three are April 28, 29 and 30. The billing
date itself isn't one.

Under the new rules, an `upgrade` or `add_users` on a grace day takes effect at once, but makes no
part-period charge and no credit. Earlier charges and credits stand, and the next renewal bills the
new plan and users. The older module has no grace days.

Pauses get no grace. A pause is credited as a share of what was charged, which leaves out a change
that was free. A change on a grace day stays free until the renewal, even if it comes during a
pause. So the end of a pause is charged at the plan and users that would be in force without that
period's grace-day changes.

The option works with or without `--cutover`. A `Can move from` date is for a run with the same grace
days.

## What's proved and what's tested

Proved of the new rules, from the signup or the handover to the invoices, for any operations that
they accept:
- No day of service is billed twice. A day is charged for again only after it has been credited.
- An upgrade or new users on a grace day make no charge and no credit, and nothing else gets grace.
  The earlier plan and users, which never cost more, are what's charged for until the renewal, even
  after a pause.
- Apart from that, each day is billed for the plan and users in force on it, and a paused day at a
  rate of 0.
- A renewal charges the plan's price for each user, or nothing during a pause. A part-period charge
  is its days' share of that, rounded down to a cent.
- Credit for unused time is those days' share of what was charged, rounded down, and never more.
- The invoices add up: the amounts due so far, less the credit left, equal all charges less all
  credits.
- A handover loses no credit and makes none up. The older module's credit is taken over in full,
  even if it's more than was charged.
- A later upgrade cancels a pending downgrade, and a renewal changes the plan only for a downgrade
  that's still pending and has come due.
- A handover keeps the signup's billing day, and its invoice's plan and users. If Python has a pause
  or a pending downgrade, the new rules take the log's latest one, with its `until`. They drop a
  downgrade if an upgrade came after it.

Proved of each verdict that's given, whatever Python answers:
- A customer who signed up before the cutover is handed over after their last invoice dated before
  it, and compared from there. Only the rows dated before that invoice go to the older module alone.
  Anyone else is compared from their signup. The next two rules count from that start.
- A customer is cleared only if both sides got all of their operations in order, renewed at least 12
  times after the cutover and the last date that their rows name, and agreed on every part of every
  invoice.
- A customer is held only for an invoice that differs between the two sides, and it's the first of
  those compared that does.
- The rows that are picked for `Then` lines are just those between the handover and the cutover,
  each once and in the log's order. Printing them is only tested.
- If a customer's last choice of plan before a handover was an upgrade, they're handed over on that
  plan, or else that row is picked for the `Lost` line. No row but their last upgrade by then ever
  is.
- With a cutover, every hold has a `Can move from` date, and a cutover on that date meets the rule
  for being cleared. That no earlier one does is only tested.
- A verdict and its `Can move from` date both use the grace days that were asked for.
- Every customer who was read gets their own verdict. The exit code is 0 only if the report was
  printed and nobody is held, or for `--help`.
- The report lists each of them exactly once, under `move` if they're cleared and under `hold` if
  not, whatever their name. No other line begins with either word.
- There's never a report on no customers.
- No forecast is made for a `date`, an `until` or a `--cutover` that's past its limit, or for an
  `until` that's before its row's `date`. A `Can move from` date has no limit.

Those proofs stop at the end of the forecast. They take Python's answers as they come, and its copy
of an account as a true one. They don't show that the rows which were read are those in the files,
or that each customer's rows are in date order, which the rules about "before" and "later" rely on.

Checked on every call:
- A short month never permanently shifts a billing day. Each date from Python's calendar has to be
  the signup's day in the next month, or that month's last day if it's too short. Any other date
  stops the run.
- A change reaches an account only after the renewals up to its date, and before any later one.
- A handover's invoice charged what the plan, users and pause that are taken over come to. Otherwise
  the run stops.

Only tested:
- That no invoice first differs after the forecast ends, and which rows the `Foreseen` and `Changed`
  lines name. Both are compared with plain runs of both sides for five more years, on any billing
  day.
- That no cutover before the `Can move from` date clears the customer, and that what Python has at a
  handover is what the log says. Plain runs try each handover from the signup on.
- That a `Lost` line appears exactly when it should. It's compared with a model that goes by the
  log's dates.
- That time grows only in proportion to a history. 25,000 monthly rows take about 13 seconds, when
  most of their invoices differ.
- That looking ahead leaves Python's account alone. The compiler ensures it of the new one.
- Which changes are refused, and that all the rounding on an invoice comes to less than a cent for
  each change or end of a pause. Both are compared with a day-by-day model.
- That a period's charges and credits come to the same cent without its grace-day changes, and that
  a pause never raises the total paid, rounding aside. Both are compared with a second account.
- That a valid log gets its verdicts, and doesn't stop the run, and that a date past its limit
  does stop it.
- That a customer's rows are refused if they're out of date order.
- The Python, reading the options and the files, and the report's text apart from its `move` and
  `hold` lines.

## Where things are

legacy/subscriptions.py is the older module, which src/legacy.stet and src/legacy.py connect to. The
new rules are in src/accounts.stet, src/ledger.stet and src/periods.stet. src/handovers.stet runs the
older module alone, src/pairs.stet holds both sides of an account, and src/comparison.stet runs them
forward. src/judging.stet chooses where they start, and src/runs.stet says what a verdict has to rest
on. NOTES.md has the finer rules.
