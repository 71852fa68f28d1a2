# Reviews

## 2027-01-08, at dfdf7e6

**No bug found.**

### Tried on the built program
- 2,800 random customers, six runs each, with and without a cutover and grace days. They favored
  billing days 29 to 31, a leap year, rows on one day, and rows on or just before a billing date.
  Every line of every report, spacing aside, matched a separate model of the new rules run beside the
  real Python. The model finds `Can move from` by trying each handover from the signup on.
- About 100 odd files and options: byte order marks, line endings, quoted line breaks, extra and
  repeated columns, one log after another, odd names, prices and dates, and the edge of each limit.
  Each was read rightly, or refused with exit 2, apart from 4 and 6 below.
- Links, pipes, the report piped back in, a full disk, and a stray subscriptions.py on `PYTHONPATH`.
- With a cutover and 14 grace days, 40,000 customers took 116 s and 71 MB. One customer with 6,000
  and 24,000 monthly rows took 17 s and 49 s.

### For the owner to decide
Each of these follows a rule as it's written, but could hurt. Prices are those in sample/plans.csv.

1. **A short pause after a free upgrade raises the invoice.** Subscribe 100 users to basic on
   2026-04-01 and upgrade to business on 04-17, with `--grace-days 14`. The new rules ask 6,200.00 on
   05-01. Add a pause from 04-18 until 04-19, and they ask 8,290.00, for a day less of service. The
   pause credits 390.00 at basic, and its end charges 2,480.00 at business. This is NOTES.md's open
   question: crediting it as without the option would give 2,686.66, more than was charged. Should
   the upgrade stay free after the pause?
2. **With grace days, a dearer plan need never be paid for.** The same customer upgrades on 04-17
   and at once schedules a downgrade to basic. They get 14 days of business, and 05-01 asks 900.00,
   against 3,373.33 without the option. No rule stops them from doing so every month. Should it?
3. **A cutover clears customers whom the older module billed wrongly, with no warning.** Subscribe
   10 users to business on 2026-03-01 and pause that day. `--cutover 2026-07-15` says `move`, with a
   credit of 640.66 for a month that cost 620.00. Or subscribe 100 users to basic on 2026-04-01, pause
   from 04-02 until 04-04, and upgrade to business on 04-03. The older module asks 15,856.66 on 05-01
   where the new rules ask 10,910.00, and `--cutover 2026-05-02` says `move`. You asked for this. Only
   a run without the cutover shows either difference.
4. **A cut-off or repeated row can pass unnoticed.** After a team signup on 2026-04-01, the last row
   `2026-04-11,a,pause,,,2026-05-11` holds the customer. Cut off after its last comma, it's a pause
   with no end, and the run says `move` and exits with 0. A price list that ends `business,6` is
   accepted too. An `add_users` row that's exported twice adds the users twice.
5. **A customer who's cleared during a pause with no end may differ on resuming.** The one in 4,
   resumed on 05-11, owes 31.00 under the older module and 30.32 under the new rules. You've settled
   this, but without a cutover the report doesn't say which `move` lines it applies to.
6. **A repeated option hides a bad value.** `--grace-days 99 --grace-days 3` runs with 3, and
   `--cutover` does likewise. The report doesn't say which grace days it used.

## 2027-01-08, a second review, at 1913655

**No bug found.** This one looked where the review above didn't.

### Tried on the built program
- 1,600 random customers in 179 runs, with and without grace days. They had free plans, plans of one
  price, and prices from 0.01 to 999,999,999.99. They signed up in the years 1, 1899, 1969, 1999, 2027
  and 2099. These checks compare runs with each other, and not with a model:
  - The cutover was set to each billing date of their first year and the day after, up to its limit.
    For all 6,433 holds, the cutovers that said `move` were just those from the `Can move from` date on.
  - A cutover on the signup's day gave the same entries as no cutover, apart from `Can move from`.
  - Mixing different customers' rows changed nothing in an entry but its line numbers.
  - Without `--grace-days`, the reports were byte for byte those of a build from before that option
    (fc64f1c). With neither option, they were also those of one from before `--cutover` (bced4c7).
- Values that go to Python and back: the most cents and users that fit in 64 bits, sums that don't
  fit, a name of 2 MB, and names with joiners, emoji, noncharacters and `%s`.
- An empty environment, odd Python and locale settings, closed standard streams, a link to the
  program, a missing main.foreign, and a stray calendar.py or decimal.py in the working folder.
- Eight runs at once, the log emptied during a run, and Python stopped for 70 s. Each gave the whole
  report. Killing Python gave no report and exit 101. Killing the command left no Python running.
- 10,000 and 40,000 rows on one day took 5 s and 17 s. 3,600 daily rows under a ten-year `until` took
  7 s, a gap from the year 1 to 2099 took 2 s, and 200,000 plans took 1 s. 2,000 customers took 1 s
  with a cutover in 2027, and 23 s with one in 2072.

### For the owner to decide
These are in addition to the six above, and also follow the rules as written. Each of 7 to 11 starts
afresh, with 8 users subscribed to team on 2026-04-01, at the prices in sample/plans.csv.

7. **Waiting for `Can move from` can cost a customer their upgrade.** On 04-02 they schedule a
   downgrade to basic for 10-01, and on 06-16 they upgrade to business, as the sample's cask does.
   `--cutover 2026-07-15` holds them, with `Can move from 2026-10-02`. That cutover says `move`, and
   hands them over on basic, at 72.00 a month for business's 496.00. The older module's fault has
   taken effect by then, so the lost upgrade stays lost, and no line mentions it. Moving them while
   they were held would have kept it. Should such a hold, or such a `move`, say so?
8. **The lines under `move` can be out of date on the cutover day.** They pause on 04-11, and on 06-05
   they resume and add 20 users. `--cutover 2026-06-15` says `move`, `8 users` and
   `Keeps line 3: paused on 2026-04-11`. That's true of the handover on 06-01, but on 06-15 they're
   active with 28 users. Someone who sets up the account from these lines would pause it. Should the
   report say that there are rows after the handover?
9. **The credit that's handed over is worked out at today's prices.** They pause on 04-11.
   `--cutover 2026-06-15` gives `credit 160.00`. If team has since gone up to 36.00 in the price list,
   the same log gives `credit 192.00`. The price list has no dates, and nothing is checked against
   the invoices that were really sent. Have prices ever changed?
10. **A year that's mistyped into the past is accepted.** Write the `until` in 7 as 2025-10-01, which
    is before the signup. It's taken as the next renewal, and a run with no options goes from `hold` to
    `move` and exit 0. A pause with that `until` is refused. A signup dated 0026-04-01 passes too, and
    `--cutover 2026-07-15` hands it over after invoice `a-2026-24004`.
11. **A sound downgrade can stop a cutover's run, with a puzzling reason.** The customer in 7
    downgrades to team on 11-05. `--cutover 2026-07-15` reports on nobody, and says "line 5: a downgrade
    needs a plan that costs less than the current one". You asked for the refusal. But the log shows
    them on business, and the message doesn't say that the older module has them on basic.
12. **An invisible direction mark in a name stops the run.** A customer or plan whose name has U+200E
    or U+200F, as pasted Hebrew or Arabic may, gets "can't be blank or have control characters" and
    exit 2. Neither README.md nor NOTES.md says which names are refused.
