# Notes

## Open questions
- **What does the older module get wrong?** SPEC.md only says which parts to replace. It's written
  here with three faults: every month counts as 30 days, an upgrade leaves a pending downgrade in
  place, and a change during a pause is billed as if there were no pause.
- **May a customer move if the new rules are only cheaper, or a cent apart?** Taken as no. A customer
  can move only if every figure on every invoice is the same, past invoices included.
- **Does a pause push the billing day back?** Taken as no, since the calendar is kept. A renewal
  during a pause still issues a numbered invoice, which charges nothing for the month.

## Rules that must always hold
1. No day of service is billed twice.
2. Credit for unused time never exceeds what was charged for it.
3. A later upgrade cancels a pending downgrade.
4. A short month never permanently shifts a customer's billing day.
5. Every charge and credit reaches the invoices exactly once.
6. Nobody is cleared to move if one of their invoices would change.
7. Looking ahead never changes an account.
