// The limits on the dates in the log and on the command line. A forecast runs past every date that
// it's given, so a far-off one would stall it.
import time { Date }
import ./billing { History }

// Python's dates have no year 0.
const first_year = 1

// Neither a row nor a cutover may be dated after this year.
const last_year = 2099

// An `until` may fall this many years after the year of its row.
const max_years_ahead = 10

pub type Cutover = Date
  where first_year <= it.year <= last_year, "must be from 0001-01-01 to 2099-12-31"

// A row's dates also have to pass `broken_limit`.
pub type LogDate = Date where it.year >= first_year, "can't be in the year 0"

// A type's message can't name a constant, so those two have to be changed along with these years.
expect first_year == 1 and last_year == 2099

// Says which limit a row's dates break, if any. Exports often write "no end" as a far-off date, and
// a mistyped year can put one in the past.
pub fn broken_limit(date: LogDate, until: LogDate?, is_pause: Bool) -> Text? {
  if date.year > last_year { return "the date column can't be after {last_year}-12-31" }

  end = try until
  if end < date {
    return "the until column can't be before the row's date, {date}"
  }

  latest = Date { year: date.year + max_years_ahead, month: 12, day: 31 }
  if end <= latest { return none }
  advice = if is_pause { "; an empty until means no end" } else { "" }
  "the until column can't be after {latest}{advice}"
}

// Nothing is dated before the signup or far off, or is scheduled for a day that was already past.
// This spells out the limits, so that a slip in the constants above can't change it too.
pub spec fn has_dates_in_range(history: History) -> Bool {
  history.signup.date.year <= 2099 and every operation in history.operations {
    history.signup.date <= operation.date
      and operation.date.year <= 2099
      and match operation.change {
        :downgrade(downgrade) => may_schedule(operation.date, downgrade.not_before)
        :pause(some(until)) => may_schedule(operation.date, until)
        :upgrade(_) | :add_users(_) | :pause(none) | :resume => true
      }
  }
}

spec fn may_schedule(date: Date, until: Date) -> Bool {
  date <= until and until.year - date.year <= 10
}
