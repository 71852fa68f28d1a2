# Notes

## Open questions
- **Should a far-off `date` be refused too?** Taken as no, since only `until` was given a limit. So an
  export that writes "no end" as a `resume` dated 9999-12-31 stops the run at that line, with
  "ValueError: year 10000 is out of range".

## Rules that must always hold
1. No day of service is billed twice.
2. Credit for unused time never exceeds what was charged for it.
3. A later upgrade cancels a pending downgrade.
4. A short month never permanently shifts a customer's billing day.
5. Every charge and credit reaches the invoices exactly once.
6. Nobody is cleared to move if one of their invoices would change.
7. Looking ahead never changes an account.
8. Every customer is listed exactly once, under `move` only if none of their invoices would change.
9. Since the row in the `Foreseen` line, the gap on that invoice has changed at the rows listed, and
   at no others.

## Other rules
- The older module keeps its three faults: every month counts as 30 days, an upgrade leaves a pending
  downgrade in place, and a change during a pause is billed as if there were no pause.
- Any difference holds a customer, even a cent, and even on a past invoice.
- A pause doesn't move the billing day. A renewal during one still issues a numbered invoice, which
  charges nothing for the month.
- A customer may be cleared during a pause that has no end date, if nothing differs while it lasts.
- A file's last line needs no line break, so a price list that's cut off at `business,6` is read as
  6.00.
- A renewal comes before the operations dated that day, so a downgrade made on a billing date waits a
  month. Operations on one day go in the order of their rows.
- A mid-period change credits the rest of the period at the old rate and charges it at the new one,
  from the day of the change. Both reach the next renewal's invoice, and there's no invoice between.
- Part-period charges and credits are each rounded down to a cent, so pausing and resuming on one day
  can cost a cent.
- Credit pays later invoices until it's used up. It's never paid out, and never expires.
- A new downgrade replaces a pending one. New users and pauses leave it pending, and it can take
  effect during a pause.
- A pause is already over on its `until` date. One with no `until` is forecast to last forever.
- An upgrade that doesn't cost more, a downgrade that doesn't cost less, a pause during a pause or
  that doesn't end after it starts, and a resume outside a pause are refused.
- One bad row or refused operation stops the whole run, and names its line. So does an amount that
  doesn't fit in 64 bits of cents, or a forecast that runs past the year 9999.
- Once an issued invoice differs, that customer's later rows are read but not applied, since the two
  sides may be on different plans.
- The `Foreseen` line names the row since which that invoice has differed in every forecast, even if
  a later row undid what it did. If the invoice stops differing and later differs again, that line
  and the `Changed` lines start afresh.
- A customer subscribes once. Names of customers and plans are compared exactly, case included.
