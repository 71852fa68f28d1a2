# Notes

## Rules that must always hold
1. No day of service is billed twice.
2. Credit for unused time never exceeds what was charged for it. Credit that the older module gave
   before a handover is taken over in full, even if it was too much.
3. A later upgrade cancels a pending downgrade.
4. A short month never permanently shifts a customer's billing day.
5. Every charge and credit reaches the invoices exactly once.
6. A customer is cleared to move exactly when none of their invoices would change. With a cutover,
   only those dated on or after it count.
7. Looking ahead never changes an account.
8. Every customer is listed exactly once, under `move` only if they're cleared.
9. Since the row or the handover in the `Foreseen` line, the gap on that invoice has changed at the
   rows listed, and at no others.
10. A handover loses no credit and makes none up, and rules 1 to 5 hold from there on.
11. Time grows only in proportion to a customer's history.
12. A hold's `Can move from` date is true: that cutover lists the customer under `move`, and no
    earlier one does, with the same grace days. A date after 2099-12-31 is still printed, though
    `--cutover` refuses it.
13. An upgrade or new users on a grace day make no part-period charge and no credit under the new
    rules. Nothing else gets grace, and without `--grace-days` no day is a grace day.
14. The renewal after them bills the plan and users then in force.
15. Under the new rules, a period's part-period charges and credits are just what they'd be without
    its grace-day upgrades and new users.
16. Every row between a handover and the cutover is listed exactly once, on a `Then` line. A
    `Foreseen` or `Changed` line may cite it too.
17. A `Lost` line appears exactly when the plan that's handed over comes from a downgrade that an
    upgrade should have canceled.

## Other rules
- The older module keeps its three faults: every month counts as 30 days, an upgrade leaves a pending
  downgrade in place, and a change during a pause is billed as if there were no pause.
- Any difference holds a customer, even a cent. Without a cutover, so does one on a past invoice.
- A pause doesn't move the billing day. A renewal during one still issues a numbered invoice, which
  charges nothing for the month.
- A customer may be cleared during a pause that has no end date, if nothing differs while it lasts.
- A file's last line needs no line break, so a price list that's cut off at `business,6` is read as
  6.00.
- A renewal comes before the operations dated that day, so a downgrade made on a billing date waits a
  month. Operations on one day go in the order of their rows.
- A mid-period change credits the rest of the period at the old rate and charges it at the new one,
  from the day of the change, unless rule 13 applies. Both reach the next renewal's invoice, and
  there's no invoice between.
- A pause that ends on its `until` date does so before that day's rows.
- Part-period charges and credits are each rounded down to a cent, so pausing and resuming on one day
  can cost a cent.
- Credit pays later invoices until it's used up. It's never paid out, and never expires.
- A new downgrade replaces a pending one. New users and pauses leave it pending, and it can take
  effect during a pause.
- A pause is already over on its `until` date. One with no `until` is forecast to last forever.
- An upgrade that doesn't cost more, a downgrade that doesn't cost less, a pause during a pause or
  that doesn't end after it starts, and a resume outside a pause are refused.
- A pause whose `until` equals its `date` is a refused change, and not a bad date. So without a
  cutover, it goes unnoticed after an issued invoice that differs.
- One bad row or refused operation stops the whole run, and names its line. So does an amount that
  doesn't fit in 64 bits of cents.
- A cutover or a row's `date` is refused if it's after 2099-12-31, or in the year 0.
- Without a cutover, once an issued invoice differs, that customer's later rows are read but not
  applied, since the two sides may be on different plans. With one, every row has to suit the older
  module, and it doesn't matter if a held customer's later row wouldn't suit the new rules' plan.
- A row dated on the day of the handover's invoice comes after the handover. A pause that ends on
  that day, or a downgrade that takes effect on it, gets no `Keeps` or `Drops` line.
- A `Lost` line stays while a newer downgrade is only pending, and also if the customer upgrades
  again after the handover.
- The month that the handover's invoice charged for isn't charged again. A change during it is
  credited by the new rules, as a share of that charge.
- The `Foreseen` line names the row since which that invoice has differed in every forecast, even if
  a later row undid what it did. If the invoice stops differing and later differs again, that line
  and the `Changed` lines start afresh.
- A customer subscribes once. Names of customers and plans are compared exactly, case included.
