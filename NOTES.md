# Notes

## Rules that must always hold
1. No day of service is billed twice.
2. Credit for unused time never exceeds what was charged for it. Credit that the older module gave
   before a handover is taken over in full, even if it was too much.
3. A later upgrade cancels a pending downgrade.
4. A short month never permanently shifts a customer's billing day.
5. Every charge and credit reaches the invoices exactly once. A handover loses no credit and makes
   none up, and rules 1 to 5 hold from there on.
6. An upgrade or new users on a grace day are free until the renewal, which bills the plan and users
   then in force. Under the new rules, a period's part-period charges and credits are just what
   they'd be without those changes. Nothing else gets grace, and without `--grace-days` no day is a
   grace day.
7. Every customer is listed exactly once, and under `move` exactly when none of their invoices would
   change. With a cutover, only those dated on or after it count.
8. Since the row or the handover in the `Foreseen` line, the gap on that invoice has changed at the
   rows listed, and at no others.
9. A hold's `Can move from` date is true: that cutover lists the customer under `move`, and no
   earlier one does, with the same grace days.
10. Every row between a handover and the cutover is listed exactly once, on a `Then` line. A
    `Foreseen` or `Changed` line may cite it too.
11. A `Lost` line appears exactly when the plan that's handed over comes from a downgrade that an
    upgrade should have canceled.
12. Looking ahead never changes an account.
13. Time grows only in proportion to a customer's history.

## Other rules

### Billing
- On any one day, a renewal and a pause that reaches its `until` come first, and then that day's
  rows in the log's order. So a downgrade made on a billing date waits a month, and a row dated on
  the day of a handover's invoice comes after the handover.
- A mid-period change credits the rest of the period at the old rate and charges it at the new one,
  from the day of the change, unless rule 6 applies. Both reach the next renewal's invoice, and
  there's no invoice between. Each is rounded down on its own, so pausing and resuming on one day
  can cost a cent.
- The month that a handover's invoice charged for isn't charged again. A change during it is
  credited by the new rules, as a share of that charge.
- Credit pays later invoices until it's used up. It's never paid out, and never expires.
- A pause doesn't move the billing day. A renewal during one still issues a numbered invoice, which
  charges nothing for the month.
- A new downgrade replaces a pending one. New users and pauses leave it pending, and it can take
  effect during a pause.

### What stops a run
- One bad row or refused change stops the whole run, and names its line. So does an amount that
  doesn't fit in 64 bits of cents.
- A customer subscribes once. Names of customers and plans are compared exactly, case included.
- No date may be in the year 0.
- These changes are refused: an upgrade that doesn't cost more, a downgrade that doesn't cost less,
  a pause during a pause, a pause whose `until` equals its `date`, and a resume outside a pause.
- Without a cutover, once an issued invoice differs, that customer's later rows are read but not
  applied, since the two sides may be on different plans. So any of those changes goes unnoticed
  there. With a cutover, a held customer's later rows have to suit the older module alone.

### The report
- The `Foreseen` line names the row since which that invoice has differed in every forecast, even if
  a later row undid what it did. If the invoice stops differing and later differs again, that line
  and the `Changed` lines start afresh.
- A pause that ends on the day of the handover's invoice, or a downgrade that takes effect on it,
  gets no `Keeps` or `Drops` line.
- A `Lost` line stays while a newer downgrade is only pending, and also if the customer upgrades
  again after the handover.
