// Builds one customer's log from drawn steps.
import time { Date }
import ./accounts { Account }
import ./billing { Change, History, Operation, Plan, Refusal, Signup }
import ./legacy { OldAccount }
import ./samples { day, later, months_later, plans, team }
import ./steps { Step, UpTo }

// The side that a log has to suit. With a cutover, that's the older module alone.
pub type Side = older | newer

type SideAccount = older(OldAccount) | newer(Account)

pub type LogWriter {
  pub readonly log: History,
  pub readonly today: Date,
  account: SideAccount,
  invoice_count: Int = 0,
  line: Int = 2,
}

pub fn LogWriter.new(side: Side, signup_date: Date, plan: Plan) -> LogWriter {
  signup = Signup { customer: "acme", date: signup_date, plan, users: 1 }
  account: SideAccount = match side {
    :older => :older(OldAccount.open(signup))
    :newer => :newer(Account.open(signup))
  }

  LogWriter { log: History { line: 2, signup }, today: signup_date, account }
}

pub fn LogWriter.wait(edit self, days: Int) {
  @today = later(@today, days)
  while months_later(@log.signup.date, @invoice_count) <= @today {
    _ = match edit @account {
      :older(account) => account.renew()
      :newer(account) => account.renew()
    }

    @invoice_count += 1
  }
}

// A refused change would stop the run, so its line is left out.
pub fn LogWriter.write(edit self, change: Change) {
  @line += 1
  match edit @account {
    :older(account) => account.apply(@today, change)
    :newer(account) => account.apply(@today, change)
  } catch Refusal(_) {
    return
  }

  @log.operations.push(Operation { line: @line, date: @today, change })
}

pub fn LogWriter.older_plan(self) -> Plan {
  :older(account) = @account else panic("the log is for the older module")
  account.standing().plan
}

pub type Wait = UpTo<60>
pub type LogStep = Step<2, 600>

pub fn log_of(side: Side, signup_date: Date, steps: [(Wait, LogStep)]) -> History {
  var writer = LogWriter(side, signup_date, team)
  for (days, step) in steps {
    writer.wait(days)
    writer.write(step.change(writer.today, tier => plans[tier]))
  }

  writer.log
}

// These run from January 2027 to past the leap day of 2028.
pub type Month = UpTo<14>
type LateDay = Int where 28 <= it <= 31
pub type BillingDay = any_day(time.Day) | late(LateDay)

pub fn BillingDay.in_month(self, month: Month) -> Date {
  months_later(day("2027-01-01"), month).with_day(match self {
    :any_day(number) => number
    :late(number) => number
  })
}

// A drawn cutover falls this many days from one of the log's dates.
pub type Offset = Int where -31 <= it <= 62

// Any number picks one of the rows, or the signup.
pub fn date_of_row(log: History, row: u8) -> Date {
  log.operations.get(Int(row) % (log.operations.size + 1))?.date else log.signup.date
}

// By the third step, the older module has this customer on basic, and the new rules on business.
test "a log has just the steps that its side accepts" {
  steps: List<(Wait, LogStep)> = [
    (1, :downgrade(0, 0)),
    (0, :upgrade(2)),
    (29, :upgrade(1)),
    (0, :downgrade(1, 0)),
    (0, :resume),
  ]
  (side, lines) = each((Side.older, [3, 4, 5]), (Side.newer, [3, 4, 6]))
  expect log_of(side, day("2026-04-01"), steps).operations.map(row => row.line) == lines
}
