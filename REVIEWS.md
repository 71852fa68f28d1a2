# Reviews

## 2027-01-08, at dfdf7e6

**No bug found.**

### Tried on the built program
- 2,800 random customers, six runs each, with and without a cutover and grace days. They favored
  billing days 29 to 31, a leap year, rows on one day, and rows on or just before a billing date.
  Every line of every report, spacing aside, matched a separate model of the new rules run beside the
  real Python. The model finds `Can move from` by trying each handover from the signup on.
- About 100 odd files and options: byte order marks, line endings, quoted line breaks, extra and
  repeated columns, one log after another, odd names, prices and dates, and the edge of each limit.
  Each was read rightly, or refused with exit 2, apart from 4 and 6 below.
- Links, pipes, the report piped back in, a full disk, and a stray subscriptions.py on `PYTHONPATH`.
- With a cutover and 14 grace days, 40,000 customers took 116 s and 71 MB. One customer with 6,000
  and 24,000 monthly rows took 17 s and 49 s.

### For the owner to decide
Each of these follows a rule as it's written, but could hurt. Prices are those in sample/plans.csv.

1. **A short pause after a free upgrade raises the invoice.** Subscribe 100 users to basic on
   2026-04-01 and upgrade to business on 04-17, with `--grace-days 14`. The new rules ask 6,200.00 on
   05-01. Add a pause from 04-18 until 04-19, and they ask 8,290.00, for a day less of service. The
   pause credits 390.00 at basic, and its end charges 2,480.00 at business. This is NOTES.md's open
   question: crediting it as without the option would give 2,686.66, more than was charged. Should
   the upgrade stay free after the pause?
2. **With grace days, a dearer plan need never be paid for.** The same customer upgrades on 04-17
   and at once schedules a downgrade to basic. They get 14 days of business, and 05-01 asks 900.00,
   against 3,373.33 without the option. No rule stops them from doing so every month. Should it?
3. **A cutover clears customers whom the older module billed wrongly, with no warning.** Subscribe
   10 users to business on 2026-03-01 and pause that day. `--cutover 2026-07-15` says `move`, with a
   credit of 640.66 for a month that cost 620.00. Or subscribe 100 users to basic on 2026-04-01, pause
   from 04-02 until 04-04, and upgrade to business on 04-03. The older module asks 15,856.66 on 05-01
   where the new rules ask 10,910.00, and `--cutover 2026-05-02` says `move`. You asked for this. Only
   a run without the cutover shows either difference.
4. **A cut-off or repeated row can pass unnoticed.** After a team signup on 2026-04-01, the last row
   `2026-04-11,a,pause,,,2026-05-11` holds the customer. Cut off after its last comma, it's a pause
   with no end, and the run says `move` and exits with 0. A price list that ends `business,6` is
   accepted too. An `add_users` row that's exported twice adds the users twice.
5. **A customer who's cleared during a pause with no end may differ on resuming.** The one in 4,
   resumed on 05-11, owes 31.00 under the older module and 30.32 under the new rules. You've settled
   this, but without a cutover the report doesn't say which `move` lines it applies to.
6. **A repeated option hides a bad value.** `--grace-days 99 --grace-days 3` runs with 3, and
   `--cutover` does likewise. The report doesn't say which grace days it used.
