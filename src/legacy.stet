// The older module, legacy/subscriptions.py. legacy.py answers this port by calling it.
import glue
import time { Date }
import ./billing { Change, Invoice, Refusal, Signup }

// A subscription that Python keeps, under the older rules.
pub foreign type OldAccount

pub port Legacy {
  // The replacement goes on using these two.
  next_billing_date(after: Date, billing_day: time.Day) readonly -> Date fails glue.LibraryError
  invoice_number(customer: Str, issued_on: Date, sequence: Int) readonly -> Text

  // The account's first `renew` issues the invoice for the day of the signup.
  OldAccount.open(signup: Signup) -> OldAccount
  OldAccount.apply(edit self, date: Date, change: Change) fails Refusal | glue.LibraryError
  OldAccount.renew(edit self) -> Invoice fails glue.LibraryError
  OldAccount.duplicate(self) -> OldAccount
}
