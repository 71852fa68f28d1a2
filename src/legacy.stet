// The older module, legacy/subscriptions.py. legacy.py answers this port by calling it.
import glue
import time { Date }
import ./billing { Change, Invoice, Plan, Refusal, Signup }

// A subscription that Python keeps, under the older rules.
pub foreign type OldAccount

// What an invoice doesn't say about its subscription.
pub data Standing { plan: Plan, is_paused: Bool, is_downgrading: Bool }

pub port Legacy {
  // The replacement goes on using these two.
  next_billing_date(after: Date, billing_day: time.Day) readonly -> Date fails glue.LibraryError
  invoice_number(customer: Str, issued_on: Date, sequence: Int) readonly -> Text

  // The account's first `renew` issues the invoice for the day of the signup.
  OldAccount.open(signup: Signup) -> OldAccount
  OldAccount.apply(edit self, date: Date, change: Change) fails Refusal | glue.LibraryError
  OldAccount.renew(edit self) -> Invoice fails glue.LibraryError
  OldAccount.duplicate(self) -> OldAccount
  OldAccount.standing(self) -> Standing

  // Python's integers have no limit, so it accepts a change that no invoice could show.
  OldAccount.is_too_large(self) -> Bool
}
