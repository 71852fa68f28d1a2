"""The older subscription module: monthly billing in advance, per user, in whole cents.

Its calendar and its invoice numbers stay in use. The rest is being replaced, and is the baseline
that the replacement is compared with, so leave these faults as they are:

- Part of a period is priced as if every month had 30 days.
- An upgrade leaves a pending downgrade in place.
- An upgrade or new users during a pause are billed as if there were no pause.
"""
import calendar
from collections import namedtuple
from datetime import date

DAYS_PER_MONTH = 30

Plan = namedtuple("Plan", "name price")
Invoice = namedtuple(
    "Invoice", "number date plan users renewal part_period credit_used due credit_left"
)


class BillingError(Exception):
    """A change that the subscription doesn't allow."""


def next_billing_date(after, billing_day):
    """Returns the billing day of the month that follows `after`, or a short month's last day."""
    year, month = (after.year + 1, 1) if after.month == 12 else (after.year, after.month + 1)
    return date(year, month, min(billing_day, calendar.monthrange(year, month)[1]))


def invoice_number(customer, issued_on, sequence):
    """Each customer's invoices count up from 1, and don't start again with the year."""
    return "%s-%04d-%04d" % (customer, issued_on.year, sequence)


class Subscription:
    """One customer's account. Call renew() on each billing date, beginning with the first day."""

    def __init__(self, customer, started_on, plan, users):
        self.customer = customer
        self.plan = plan
        self.users = users
        self.billing_day = started_on.day
        self.next_billing = started_on
        self.invoice_count = 0
        self.pending_plan = None
        self.pending_from = None
        self.paused = False
        self.paused_until = None
        self.unbilled = 0
        self.credit = 0

    def upgrade(self, today, plan):
        self._end_pause_if_due(today)
        if plan.price <= self.plan.price:
            raise BillingError("not an upgrade")
        self._credit_rest(today)
        self.plan = plan
        self._charge_rest(today)

    def downgrade(self, plan, not_before):
        if plan.price >= self.plan.price:
            raise BillingError("not a downgrade")
        self.pending_plan = plan
        self.pending_from = not_before

    def add_users(self, today, count):
        self._end_pause_if_due(today)
        self._credit_rest(today)
        self.users += count
        self._charge_rest(today)

    def pause(self, today, until=None):
        self._end_pause_if_due(today)
        if self.paused:
            raise BillingError("already paused")
        if until is not None and until <= today:
            raise BillingError("the pause ends too soon")
        self._credit_rest(today)
        self.paused = True
        self.paused_until = until

    def resume(self, today):
        self._end_pause_if_due(today)
        if not self.paused:
            raise BillingError("not paused")
        self._end_pause(today)

    def renew(self):
        """Issues the invoice of the next billing date."""
        today = self.next_billing
        self._end_pause_if_due(today)
        if self.pending_plan is not None and self.pending_from <= today:
            self.plan = self.pending_plan
            self.pending_plan = self.pending_from = None

        renewal = 0 if self.paused else self.plan.price * self.users
        part_period, self.unbilled = self.unbilled, 0
        credit_used = min(self.credit, renewal + part_period)
        self.credit -= credit_used
        self.invoice_count += 1
        self.next_billing = next_billing_date(today, self.billing_day)
        return Invoice(
            number=invoice_number(self.customer, today, self.invoice_count),
            date=today,
            plan=self.plan.name,
            users=self.users,
            renewal=renewal,
            part_period=part_period,
            credit_used=credit_used,
            due=renewal + part_period - credit_used,
            credit_left=self.credit,
        )

    def _end_pause_if_due(self, today):
        if self.paused_until is not None and self.paused_until <= today:
            self._end_pause(self.paused_until)

    def _end_pause(self, today):
        self.paused = False
        self.paused_until = None
        self._charge_rest(today)

    def _price_of_rest(self, today):
        days_left = (self.next_billing - today).days
        return self.plan.price * self.users * days_left // DAYS_PER_MONTH

    def _credit_rest(self, today):
        self.credit += self._price_of_rest(today)

    def _charge_rest(self, today):
        self.unbilled += self._price_of_rest(today)
