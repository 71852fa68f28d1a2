# Plan Changes Before Renewal

This command is for a software vendor who is replacing the mid-period billing in an older Python
subscription module. It tells you which customers can move to the new rules with no change to any
invoice, and it shows the first invoice that would differ for each of the others.

Customers upgrade, add users, pause and schedule downgrades between their monthly renewals, and the
two sets of rules bill those changes differently:

| | Older module | New rules |
|-|-|-|
| Part of a period | days left ÷ 30 | days left ÷ days in the period |
| Credit for unused time | worked out from the list price | a share of what was charged |
| An upgrade with a downgrade pending | the downgrade still happens | the downgrade is canceled |
| An upgrade or new users during a pause | billed at once, and again on resuming | billed from the end of the pause |

A difference may not reach an invoice for months. So the command replays a log of the customers'
changes through both sides, and makes a forecast after each change. A forecast renews copies of both
accounts past every date that the customer has scheduled, and then 12 more times. The new rules
still call the Python for their invoice numbers and billing dates.

Each customer then gets one of two verdicts:
- **Move** means that all of their invoices are the same on both sides. They're cleared to move.
- **Hold** means that a past or future invoice differs, if only by a cent. They're held back from
  the move, and the report shows why.

## Running it

You need Stet, Python 3.11 or later and a C compiler. Build the command, and give it a price list
and a log:

    stet build
    tmp/main sample/plans.csv sample/log.csv

That prints [sample/report.txt](sample/report.txt), which has entries like these:

    move acme
    move bolt

    hold cask
      Invoice cask-2026-0007 of 2026-10-01 is the first to differ.
      Foreseen 107 days ahead, after line 12: upgraded to business on 2026-06-16.
                 old       new
      plan     basic  business
      renewal  72.00    496.00
      due      72.00    496.00

The customer cask scheduled a downgrade and then upgraded, and the older module would still
downgrade them in October. The `Foreseen` line names the row of the log that made the invoice
differ. The table shows the figures that differ, and the amount due.

The command exits with 0 if everyone can move, with 1 if someone is held, and with 2 and a message
if it can't report. If Python's process is killed, it exits with 101. It writes no files. It refuses
an option that's given more than once, even with the same value.

Later rows can change the *gap* on an invoice, which is new minus old for each amount, together with
the two plans if they differ. The second sample log has such a row:

    tmp/main sample/plans.csv sample/more_users.csv

Each one gets a `Changed` line, in the log's order. A row that moves both sides alike gets no line,
and nor does one that comes after the invoice was issued.

    move fern

    hold gale
      Invoice gale-2026-0002 of 2026-06-01 is the first to differ.
      Foreseen 21 days ahead, after line 5: added 1 user on 2026-05-11.
      Changed after line 6: added 2 users on 2026-05-21.

## The two files

The price list is a CSV file with the columns `plan,price`. A price is for one user for one month,
and is paid in advance.

The log is a CSV file with the columns `date,customer,action,plan,users,until`. Each customer's rows
have to be in date order. Leave empty the cells that an action doesn't use. A log with no rows is
refused.

| Action | Cells | What it does |
|-|-|-|
| `subscribe` | `plan`, `users` | Issues the first invoice. That day of the month is the billing day. |
| `upgrade` | `plan` | Moves to a plan that costs more, at once. |
| `downgrade` | `plan`, optional `until` | Moves to a cheaper plan at the next renewal, or waits for the first one on or after `until`. |
| `add_users` | `users` | Adds that many, at once. |
| `pause` | optional `until` | Stops service and credits the unused days. Service starts again on `until`. |
| `resume` | | Ends a pause. |

A row's `date` can't be after 2099-12-31. An `until` can't be before its row's `date`, or fall in a
year more than ten after that date's. So a row dated in 2026 may name 2036-12-31, but not
2037-01-01. A row that breaks one of these rules stops the run, even if its customer is already
held.

A log of 170,000 rows for 40,000 customers takes about 80 seconds. A distant `until` slows that row
and all of the customer's later ones, so leave it empty for a pause that has no end date.

## Moving on a given day

A *cutover* is the day on which you mean to switch to the new rules. If you give one, only the
invoices dated on or after it count. It can't be after 2099-12-31, and a distant one is slow, since
each customer is billed for every month up to it.

A *handover* is the point at which the new rules take over one customer's account. It comes just
after their last invoice that's dated before the cutover, and until then the older module alone
bills them. Every row after that invoice goes to both sides, even if it's dated before the cutover,
and forecasts run at least 12 renewals past the cutover too. Someone who subscribes on or after the
cutover has no handover, and is compared from their signup.

    tmp/main sample/plans.csv sample/log.csv --cutover 2026-07-15

The report says what the new rules take over. They get that invoice's plan, users and credit left,
the billing day, the invoice numbering and a pause that's still on. They keep a pending downgrade,
unless an upgrade came after it. The older module keeps it either way.

    move dune
      Handed over after dune-2026-0005: business, 10 users, credit 640.66.
      Keeps line 4: paused on 2026-03-01.

    hold cask
      Handed over after cask-2026-0004: business, 8 users, credit 0.00.
      Drops line 8: scheduled a downgrade to basic on 2026-04-02.
      Invoice cask-2026-0007 of 2026-10-01 is the first to differ.
      Foreseen at the handover.
                 old       new
      plan     basic  business
      renewal  72.00    496.00
      due      72.00    496.00
      Can move from 2026-10-02.

The last line gives the earliest cutover at which the same log lists that customer under `move`.
Every row counts toward it, so a change that the older module refuses stops the run, even if its
customer is already held. The date can be after 2099-12-31, and `--cutover` still refuses it then.

Waiting for that date can cost a customer their upgrade:

    tmp/main sample/plans.csv sample/log.csv --cutover 2026-10-02

By then the older module has carried out cask's downgrade, which their upgrade should have canceled.
That plan and the verdict stand, but a `Lost` line names the last upgrade that was made while the
downgrade was pending. It appears until a later upgrade or downgrade has changed the plan.

    move cask
      Handed over after cask-2026-0007: basic, 8 users, credit 0.00.
      Lost line 12: upgraded to business on 2026-06-16.

An account can also change between its handover and the cutover:

    tmp/main sample/plans.csv sample/log.csv --cutover 2026-06-15

The `Handed over`, `Keeps`, `Drops` and `Lost` lines describe the handover. After them comes a
`Then` line for each later row that's dated before the cutover, but not on it. All go in the log's
order.

    hold echo
      Handed over after echo-2026-0003: team, 2 users, credit 40.00.
      Keeps line 9: paused on 2026-04-11.
      Then line 11: added 1 user on 2026-06-11.

## Grace days

With `--grace-days N`, the new rules don't charge for an upgrade or new users in the last N days
before a customer's billing date. N is a whole number from 1 to 14. If it's 3 and the renewal is on
2026-05-01, the grace days are April 28, 29 and 30. The billing date itself isn't one.

    tmp/main sample/plans.csv sample/more_users.csv --grace-days 3

The older module has no grace days, so fern, who can move without the option, is now held:

    hold fern
      Invoice fern-2026-0002 of 2026-05-01 is the first to differ.
      Foreseen 2 days ahead, after line 3: added 1 user on 2026-04-29.
                     old    new
      part period   6.00   0.00
      credit used   4.00   0.00
      due          92.00  90.00

An `upgrade` or `add_users` on a grace day takes effect at once, but makes no part-period charge and
no credit. Earlier charges and credits stand, and the next renewal bills the plan and users that are
then in force.

Pauses get no grace. A pause is credited as a share of what was charged, which leaves out a change
that was free. A change on a grace day stays free until the renewal, even if it comes during a
pause. So the end of a pause is charged at the plan and users that would be in force without that
period's grace-day changes.

The option works with or without `--cutover`. A `Can move from` date is for a run with the same
grace days.

## Limits

A verdict covers only what's in the log, so a customer who can move today may be held after their
next change. There are some other things to know before you act on a report:
- An upgrade on a grace day is never paid for if the customer also schedules a downgrade for the
  next renewal. Nothing stops them from doing that every month.
- A cutover hides the mistakes that the older module made before it. Only a run without `--cutover`
  shows them.
- With a cutover, a change has to suit the plan that the older module has the customer on, and the
  message doesn't name that plan. If the older module has undone an upgrade, a downgrade that looks
  sound in the log can stop the run with "a downgrade needs a plan that costs less than the current
  one".
- One price list serves all of history, so the credit that's handed over is worked out at today's
  prices.
- A repeated row counts twice, and a last line that was cut off or a mistyped year can pass. For
  example, a price list that ends in `business,6` is read as 6.00, and a signup in 0026 is accepted.
- A customer who's cleared during a pause with no end may differ on resuming, since the forecast
  takes that pause to last forever.
- The name of a customer or a plan can't be blank, or have control characters or invisible direction
  marks, which pasted Hebrew or Arabic may have.

## What's proved and what's tested

A rule that's *proved* holds for every input, and `stet prove` checks that. One that's *tested* has
been tried on examples or on random inputs, by `stet test --scripts`.

These rules are proved of the new billing, from the signup or the handover to the invoices, for any
changes that it accepts:
- No day of service is billed twice. A day is charged for again only after it has been credited.
- An upgrade or new users on a grace day make no charge and no credit, and nothing else gets grace.
  The earlier plan and users, which never cost more, are what's charged for until the renewal, even
  after a pause.
- Apart from that, each day is billed for the plan and users in force on it, and a paused day at a
  rate of 0.
- A renewal charges the plan's price for each user, or nothing during a pause. A part-period charge
  is its days' share of that, rounded down to a cent.
- Credit for unused time is those days' share of what was charged, rounded down, and never more.
- The invoices add up: the amounts due so far, less the credit left, equal all charges less all
  credits.
- A handover loses no credit and makes none up. The older module's credit is taken over in full,
  even if it's more than was charged.
- A later upgrade cancels a pending downgrade, and a renewal changes the plan only for a downgrade
  that's still pending and has come due.
- A handover keeps the signup's billing day, and its invoice's plan and users. If Python has a pause
  or a pending downgrade, the new rules take the log's latest one, with its `until`. They drop a
  downgrade if an upgrade came after it.

These are proved of each verdict that's given, whatever Python answers:
- A customer who signed up before the cutover is handed over after their last invoice dated before
  it, and compared from there. Only the rows dated before that invoice go to the older module alone.
  Anyone else is compared from their signup. The next two rules count from that start.
- A customer is cleared only if both sides got all of their rows in order, renewed at least 12
  times after the cutover and the last date that their rows name, and agreed on every part of every
  invoice.
- A customer is held only for an invoice that differs between the two sides, and it's the first of
  those compared that does.
- The rows that are picked for `Then` lines are just those between the handover and the cutover,
  each once and in the log's order. Printing them is only tested.
- If a customer's last choice of plan before a handover was an upgrade, they're handed over on that
  plan, or else that row is picked for the `Lost` line. No row but their last upgrade by then ever
  is.
- With a cutover, every hold has a `Can move from` date, and a cutover on that date meets the rule
  for being cleared. That no earlier one does is only tested.
- A verdict and its `Can move from` date both use the grace days that were asked for.
- Every customer who was read gets their own verdict. The exit code is 0 only if the report was
  printed and nobody is held, or for `--help`.
- The report lists each of them exactly once, under `move` if they're cleared and under `hold` if
  not, whatever their name. No other line begins with either word.
- There's never a report on no customers.
- No forecast is made for a `date`, an `until` or a `--cutover` that's past its limit, or for an
  `until` that's before its row's `date`. A `Can move from` date has no limit.

Those proofs stop at the end of the forecast. They take Python's answers as they come, and its copy
of an account as a true one. They don't show that the rows which were read are those in the files,
or that each customer's rows are in date order, which the rules about "before" and "later" rely on.

These aren't proved, but are checked on every call:
- A short month never permanently shifts a billing day. Each date from Python's calendar has to be
  the signup's day in the next month, or that month's last day if it's too short. Any other date
  stops the run.
- A change reaches an account only after the renewals up to its date, and before any later one.
- A handover's invoice charged what the plan, users and pause that are taken over come to. Otherwise
  the run stops.

The rest is only tested:
- No invoice first differs after the forecast ends, and the `Foreseen` and `Changed` lines name the
  right rows. Both are compared with plain runs of both sides for five more years, on any billing
  day.
- No cutover before the `Can move from` date clears the customer, and what Python has at a handover
  is what the log says. Plain runs try each handover from the signup on.
- A `Lost` line appears exactly when it should. It's compared with a model that goes by the log's
  dates.
- Time grows only in proportion to a history. 25,000 monthly rows take about 13 seconds, when most
  of their invoices differ.
- A forecast leaves Python's account alone. The compiler ensures that of the new one.
- The right changes are refused, and all the rounding on an invoice comes to less than a cent for
  each change or end of a pause. Both are compared with a day-by-day model.
- A period's charges and credits come to the same cent without its grace-day changes, and a pause
  never raises the total paid, rounding aside. Both are compared with a second account.
- A valid log gets its verdicts, and doesn't stop the run. A date past its limit does stop it, and
  so do a customer's rows if they're out of date order. The message names the right line.
- The Python bills as described, the options and the files are read correctly, and the report's
  other lines are right.
- The examples on this page print what they show.

## Where things are

| Files | What's there |
|-|-|
| legacy/subscriptions.py | The older module, which src/legacy.stet and src/legacy.py connect to |
| src/accounts.stet, ledger.stet, periods.stet | The new rules |
| src/input.stet, date_limits.stet | Reading the two files, and the limits on dates |
| src/handovers.stet, plan_choices.stet | The older module on its own, up to a handover |
| src/pairs.stet, comparison.stet | Both sides of an account, and running them forward |
| src/judging.stet | Where a comparison starts, and the `Can move from` date |
| src/runs.stet | What a verdict has to rest on, for the proofs |
| src/main.stet, report.stet | The command, and the text that it prints |
| src/main*.tests | Tests of the whole command, by topic |
| src/plain_run.tests, daily_model.tests | Slow models, which are kept apart from the code that they check |
| src/samples.tests, steps.tests, drawn_logs.tests | Helpers that the tests share |
| test/ | Scripts that run the built command on large logs |

[NOTES.md](NOTES.md) has the rules that must always hold, and the finer ones that this page leaves
out.
