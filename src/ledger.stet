// One customer's charges and credit. This replaces the older module's partial-period arithmetic.
import time { Date }
import ./billing { Amount, Money, Totals }
import ./periods { Period }

pub data AmountTooLarge {}

pub AmountTooLarge is Shown {
  fn text(self) -> Text { "an amount is too large" }
}

// What all of a period would cost.
data Price { period: Period, rate: Amount }

// An amount for the days from `from` up to, but not including, `until`.
data Item { from: Date, until: Date, amount: Amount, price: ProofOnly<Price> }

type Entry = charge(Item) | credit(Item)

// What the older module had invoiced for the period of a handover, and the credit that it had left.
pub data Opening { invoiced: Amount = 0, credit: Amount = 0 }

pub type Ledger {
  pub readonly period: Period,
  pub readonly today: Date,  // Days before this one can no longer change.
  running: Item? = none,     // This charge pays for the rest of the period.
  unbilled: Amount = 0,
  credit: Amount = 0,
  pub readonly opening: ProofOnly<Opening> = proof_only(Opening {}),
  journal: ProofOnly<List<Entry>> = proof_only([]),
  pub readonly invoices: ProofOnly<List<Totals>> = proof_only([]),
}
  // No day of service is billed twice, and no day is credited unless it was billed.
  claim every day: Date { 0 <= times_billed(@journal, day) <= 1 }
  // Credit for unused time never exceeds what was charged for it.
  claim every at, entry in @journal {
    if entry is :credit(credit) {
      at > 0 and @journal[at - 1] is :charge(charge) and is_fair_credit(credit, charge)
    }
  }
  // Each charge is its days' share of the price of their period, rounded down to a cent.
  claim every entry in @journal {
    if entry is :charge(charge) { is_fair_charge(charge) }
  }
  // Every charge and credit has either reached the invoices once, or is waiting for the next.
  // That includes the credit from a handover, so none of it is lost, and none is made up.
  claim @journal.sum(entry => net_cents(entry)) - @opening.invoiced.units - @opening.credit.units
    == @invoices.sum(totals => totals.due.units) + @unbilled.units - @credit.units
  claim @journal.sum(entry => charged_cents(entry)) - @opening.invoiced.units
    == @invoices.sum(totals => totals.renewal.units + totals.part_period.units) + @unbilled.units
  // The rules above rest on these: from today on, only the running charge pays for any day.
  claim @period.start <= @today < @period.end
  claim every day: Date {
    if day >= @today {
      times_billed(@journal, day) == if @running is not none and day < @period.end { 1 } else { 0 }
    }
  }
  claim every day: Date {
    if day >= @today {
      rate_billed(@journal, day)
        == if @running is some(charge) and day < @period.end { charge.price.rate.units } else { 0 }
    }
  }
  claim if @running is some(charge) {
    charge.from <= @today
      and charge.until == @period.end
      and @journal.last() == Entry.charge(charge)
  }
  // The journal only grows, and a day that's over is never priced again.
  claim every method { @continues(old self) }
  claim every method {
    every day: Date {
      if day < @today { @rate_on(day) == (old self).rate_on(day) }
    }
  }

spec fn times_billed(journal: [Entry], day: Date) -> Int {
  journal.sum(entry => match entry {
    :charge(item) => if item.from <= day < item.until { 1 } else { 0 }
    :credit(item) => if item.from <= day < item.until { -1 } else { 0 }
  })
}

spec fn rate_billed(journal: [Entry], day: Date) -> Int {
  journal.sum(entry => match entry {
    :charge(item) => if item.from <= day < item.until { item.price.rate.units } else { 0 }
    :credit(item) => if item.from <= day < item.until { -item.price.rate.units } else { 0 }
  })
}

// `cents` is `days` out of `all_days` of `whole`. It's never more, and less than a cent short.
spec fn is_share(cents: Int, whole: Amount, days: Int, all_days: Int) -> Bool {
  cents <= whole.units and cents * all_days <= whole.units * days < (cents + 1) * all_days
}

spec fn is_fair_charge(charge: Item) -> Bool {
  period = charge.price.period
  period.start <= charge.from < charge.until <= period.end
    and is_share(charge.amount.units, charge.price.rate, charge.days(), period.days())
}

// The credit is for days that the charge covered, and is their share of it.
spec fn is_fair_credit(credit: Item, charge: Item) -> Bool {
  charge.from <= credit.from < credit.until <= charge.until
    and is_share(credit.amount.units, charge.amount, credit.days(), charge.days())
}

spec fn Item.days(self) -> Int { time.days_between(@from, @until) }

spec fn net_cents(entry: Entry) -> Int {
  match entry {
    :charge(item) => item.amount.units
    :credit(item) => -item.amount.units
  }
}

spec fn charged_cents(entry: Entry) -> Int { max(net_cents(entry), 0) }

// Returns the share for the days from `date` on. Rounding down keeps a credit within its charge.
fn Item.rest_from(self, date: Date) -> Item {
  proved require @from <= date < @until
  claim result.from == date and result.until == @until and is_fair_credit(result, self)
  claim result.price == @price

  days_left = time.days_between(date, @until)
  amount = @amount.mul_div(days_left, time.days_between(@from, @until), :floor)
    else panic("a share is no more than the whole")
  Item { from: date, until: @until, amount, price: @price }
}

fn whole_period(period: Period, rate: Amount) -> Item {
  Item {
    from: period.start,
    until: period.end,
    amount: rate,
    price: proof_only(Price { period, rate }),
  }
}

// Nothing is charged until the first call of `invoice`.
pub fn Ledger.new(period: Period) -> Ledger { Ledger { period, today: period.start } }

// Carries on from an invoice that charged `rate` for all of `period`, and left `credit`.
pub fn Ledger.take_over(period: Period, rate: Amount?, credit: Amount) -> Ledger {
  claim result.period == period and result.today == period.start and result.rate() == rate
  claim result.opening == Opening { invoiced: rate else 0, credit }
  claim result.is_settled(credit) and result.invoices.is_empty()

  running = rate.map(monthly => whole_period(period, monthly))
  Ledger {
    period,
    today: period.start,
    running,
    credit,
    opening: proof_only(Opening { invoiced: rate else 0, credit }),
    journal: proof_only(if running is some(charge) { [:charge(charge)] } else { [] }),
  }
}

// The monthly rate that the rest of the period has been charged at, or none if it hasn't been.
pub spec fn Ledger.rate(self) -> Amount? {
  if @running is some(charge) { charge.price.rate } else { none }
}

// The monthly rate, in cents, that all the charges and credits for `day` come to.
pub spec fn Ledger.rate_on(self, day: Date) -> Int { rate_billed(@journal, day) }

// No charge or credit of `earlier` has been dropped or rewritten.
pub spec fn Ledger.continues(self, earlier: Ledger) -> Bool {
  earlier.journal.is_prefix_of(@journal) and earlier.today <= @today and earlier.opening == @opening
}

// Nothing has been charged or credited since `earlier`.
pub spec fn Ledger.has_same_entries(self, earlier: Ledger) -> Bool {
  @journal == earlier.journal and @unbilled == earlier.unbilled and @credit == earlier.credit
}

pub spec fn Ledger.is_blank(self) -> Bool {
  @journal.is_empty() and @invoices.is_empty() and @opening == Opening {}
}

// No charge is waiting for an invoice, and `credit` is what's left to use.
pub spec fn Ledger.is_settled(self, credit: Amount) -> Bool { @unbilled == 0 and @credit == credit }

// The first day that an invoice may charge for.
pub fn Ledger.first_open_day(self) -> Date {
  if @running is none { @today } else { @period.end }
}

// From `date` on, service costs `rate` a month, or stops if that's none.
pub fn Ledger.change_rate(edit self, date: Date, rate: Amount?) {
  require @today <= date < @period.end
  claim if succeeds { @rate() == rate and @today == date } else { identical(self, old self) }

  // The next invoice charges for just the days that are left, and credits what they had cost.
  spec days_left = time.days_between(date, old @period.end)
  claim if succeeds {
    is_share(@unbilled.units - old @unbilled.units, rate else 0, days_left, @period.days())
  }

  claim if succeeds {
    if old @running is some(charge) {
      is_share(@credit.units - old @credit.units, charge.amount, days_left, charge.days())
    } else {
      @credit == old @credit
    }
  }

  unused = @running.map(charge => charge.rest_from(date))
  remaining = rate.map(monthly => whole_period(@period, monthly).rest_from(date))
  credit = add(@credit, unused?.amount else 0)
  unbilled = add(@unbilled, remaining?.amount else 0)

  @today = date
  @running = remaining
  @credit = credit
  @unbilled = unbilled
  if unused is some(item) { @journal = proof_only(@journal + [:credit(item)]) }
  if remaining is some(item) { @journal = proof_only(@journal + [:charge(item)]) }
}

// Moves on to `date` with no charge and no credit, so the running charge still pays for its days.
pub fn Ledger.keep_rate(edit self, date: Date) {
  require @today <= date < @period.end
  claim @today == date and @has_same_entries(old self)

  @today = date
}

// Charges for all of `period` in advance, unless `rate` is none, and settles what has built up.
pub fn Ledger.invoice(edit self, period: Period, rate: Amount?) -> Totals {
  require period.start >= @first_open_day()
  claim fails == ((rate else 0).units + old @unbilled.units > Int.max_value())
  claim if fails { identical(self, old self) }
  claim if succeeds {
    @period == period and @today == period.start and @rate() == rate
  }

  claim if succeeds { @invoices == old @invoices + [result] }
  claim if succeeds {
    result.renewal == (rate else 0) and result.part_period == old @unbilled and @unbilled == 0
  }

  claim if succeeds {
    result.due == result.renewal + result.part_period - result.credit_used
  }

  claim if succeeds {
    result.credit_left == @credit == old @credit - result.credit_used
  }

  // Nobody is asked to pay while they still have credit.
  claim if succeeds { result.due == 0 or result.credit_left == 0 }

  renewal = rate else 0
  part_period = @unbilled
  charges = add(renewal, part_period)
  credit_used = min(@credit, charges)
  due = charges - credit_used

  @period = period
  @today = period.start
  @running = rate.map(monthly => whole_period(period, monthly))
  @unbilled = 0
  @credit -= credit_used
  if @running is some(charge) { @journal = proof_only(@journal + [:charge(charge)]) }
  totals = Totals { renewal, part_period, credit_used, due, credit_left: @credit }
  @invoices = proof_only(@invoices + [totals])
  totals
}

fn add(a: Money, b: Money) -> Money { a.checked_add(b) else fail AmountTooLarge {} }
