"""The Python side of legacy.stet. It only converts values: the rules are in subscriptions.py."""
import copy
from decimal import Decimal

import subscriptions
from stet import Change, Invoice, Plan, Refusal, Standing, Totals

# Python's integers have no limit, but Stet's amounts do.
MAX_CENTS = 2**63 - 1

REFUSALS = {
    "not an upgrade": Refusal.not_an_upgrade,
    "not a downgrade": Refusal.not_a_downgrade,
    "already paused": Refusal.already_paused,
    "the pause ends too soon": Refusal.pause_ends_too_soon,
    "not paused": Refusal.not_paused,
}


def next_billing_date(after, billing_day):
    return subscriptions.next_billing_date(after, billing_day)


def invoice_number(customer, issued_on, sequence):
    return subscriptions.invoice_number(customer, issued_on, sequence)


def old_plan(plan):
    return subscriptions.Plan(plan.name, int(plan.price * 100))


def amount(cents):
    if cents > MAX_CENTS:
        raise OverflowError("an amount is too large")
    return Decimal(cents).scaleb(-2)


class OldAccount:
    def __init__(self, subscription):
        self.subscription = subscription

    @staticmethod
    def open(signup):
        plan = old_plan(signup.plan)
        return OldAccount(
            subscriptions.Subscription(signup.customer, signup.date, plan, signup.users)
        )

    def apply(self, date, change):
        try:
            self._apply(date, change)
        except subscriptions.BillingError as error:
            raise REFUSALS[str(error)]() from error

    def _apply(self, date, change):
        match change:
            case Change.upgrade(plan):
                self.subscription.upgrade(date, old_plan(plan))
            case Change.downgrade(downgrade):
                self.subscription.downgrade(old_plan(downgrade.plan), downgrade.not_before)
            case Change.add_users(count):
                self.subscription.add_users(date, count)
            case Change.pause(until):
                self.subscription.pause(date, until)
            case Change.resume:
                self.subscription.resume(date)
            case _:
                raise NotImplementedError(change)

    def renew(self):
        invoice = self.subscription.renew()
        totals = Totals(
            renewal=amount(invoice.renewal),
            part_period=amount(invoice.part_period),
            credit_used=amount(invoice.credit_used),
            due=amount(invoice.due),
            credit_left=amount(invoice.credit_left),
        )
        return Invoice(invoice.number, invoice.date, invoice.plan, invoice.users, totals)

    def duplicate(self):
        return OldAccount(copy.deepcopy(self.subscription))

    def standing(self):
        account = self.subscription
        return Standing(
            plan=Plan(account.plan.name, amount(account.plan.price)),
            is_paused=account.paused,
            is_downgrading=account.pending_plan is not None,
        )

    def is_too_large(self):
        account = self.subscription
        monthly = 0 if account.paused else account.plan.price * account.users
        return max(account.users, monthly, account.unbilled, account.credit) > MAX_CENTS
