// The terms that the older module and its replacement have in common.
import time { Date }

pub type Money = Decimal(2)
pub type Amount = Money where it >= 0
pub type Users = Int where it >= 1

// The price is for one user for one month.
pub data Plan { name: Text, price: Amount }

pub data Signup { customer: Text, date: Date, plan: Plan, users: Users }

// A downgrade takes effect at the first renewal that isn't before its date.
pub data Downgrade { plan: Plan, not_before: Date }

pub type Change =
  | upgrade(Plan)
  | downgrade(Downgrade)
  | add_users(Users)
  | pause(until: Date?)  // `until` is the first day with service again.
  | resume

pub table Refusal     | message: Str {
  not_an_upgrade      | "an upgrade needs a plan that costs more than the current one"
  not_a_downgrade     | "a downgrade needs a plan that costs less than the current one"
  already_paused      | "the subscription is already paused"
  pause_ends_too_soon | "a pause has to end after it starts"
  not_paused          | "the subscription isn't paused"
}

pub Refusal is Shown {
  fn text(self) -> Text { @message }
}

// One customer's part of the log. Each `line` is a line number there.
pub data History { line: Int, signup: Signup, operations: List<Operation> = [] }
pub data Operation { line: Int, date: Date, change: Change }

// The line that the history has reached after its first `count` operations.
pub fn History.line_after(self, count: Size) -> Int {
  if count == 0 { @line } else { @operations[count - 1].line }
}

pub fn Operation.last_date_named(self) -> Date {
  match @change {
    :downgrade(downgrade) => max(@date, downgrade.not_before)
    :pause(until) => max(@date, until else @date)
    :upgrade(_) | :add_users(_) | :resume => @date
  }
}

pub data Invoice { number: Text, date: Date, plan: Text, users: Users, totals: Totals }

pub data Totals {
  renewal: Amount,      // This is for the month ahead.
  part_period: Amount,  // This is for changes since the last invoice.
  credit_used: Amount,
  due: Amount,
  credit_left: Amount,
}
