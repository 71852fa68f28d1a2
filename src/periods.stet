// Billing periods. The older module's calendar supplies the dates, and since nothing can be proved
// about Python, each one is checked before it becomes part of a Period.
import time { Date }
import ./legacy { Legacy }

// The days from `start` up to, but not including, the next billing date.
pub type Period {
  pub readonly billing_day: time.Day,
  pub readonly start: Date,
  pub readonly end: Date,
}
  // A short month never permanently shifts the billing day: a period ends on that day, unless its
  // month is over sooner.
  claim @end.day == @billing_day
    or (@end.day < @billing_day and @end.day == time.days_in_month(@end.year, @end.month))
  // No month is skipped or repeated.
  claim @end.year * 12 + @end.month == @start.year * 12 + @start.month + 1

pub spec fn Period.days(self) -> Int { time.days_between(@start, @end) }

pub data WrongBillingDate { after: Date, given: Date }

pub WrongBillingDate is Shown {
  fn text(self) -> Text {
    "the older calendar is wrong: it bills on {@given} after {@after}"
  }
}

pub fn Period.first(signup_date: Date) -> Period {
  claim if succeeds {
    result.start == signup_date and result.billing_day == signup_date.day
  }

  Period.starting(signup_date, signup_date.day)
}

pub fn Period.next(self) -> Period {
  claim if succeeds { result.start == @end and result.billing_day == @billing_day }

  Period.starting(@end, @billing_day)
}

fn Period.starting(start: Date, billing_day: time.Day) -> Period {
  end = Legacy.next_billing_date(start, billing_day)
  months_later = (end.year - start.year) * 12 + end.month - start.month
  if months_later != 1 or end != end.with_day(billing_day) {
    fail WrongBillingDate { after: start, given: end }
  }

  Period { billing_day, start, end }
}
