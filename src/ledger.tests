import ./samples { day }

fn invoiced_on(date: Str, rate: Amount) -> Ledger {
  period = Period.first(day(date))
  var ledger = Ledger.new(period)
  _ = ledger.invoice(period, rate)
  ledger
}

fn Ledger.renew(edit self, rate: Amount?) -> Totals { @invoice(@period.next(), rate) }

test "half of February costs half a month" {
  var ledger = invoiced_on("2026-02-01", 30)
  ledger.change_rate(day("2026-02-15"), 62)
  expect ledger.renew(62)
    == Totals { renewal: 62, part_period: 31, credit_used: 15, due: 78, credit_left: 0 }
}

test "the last day of a period costs one day, rounded down" {
  var ledger = invoiced_on("2026-01-31", 10)
  ledger.change_rate(day("2026-02-27"), 19.99)
  expect ledger.renew(19.99)
    == Totals { renewal: 19.99, part_period: 0.71, credit_used: 0.35, due: 20.35, credit_left: 0 }
}

test "31 unused days earn just what the month cost" {
  var ledger = invoiced_on("2026-01-01", 30)
  ledger.change_rate(day("2026-01-01"), none)
  expect ledger.renew(none).credit_left == 30
}

test "credit is rounded down, and stopping again earns no more" {
  var ledger = invoiced_on("2026-04-01", 10)
  ledger.change_rate(day("2026-04-11"), none)
  ledger.change_rate(day("2026-04-12"), none)
  expect ledger.renew(none).credit_left == 6.66
}

test "credit is carried forward until it's used up" {
  var ledger = invoiced_on("2026-04-01", 30)
  ledger.change_rate(day("2026-04-16"), none)
  expect ledger.renew(9)
    == Totals { renewal: 9, part_period: 0, credit_used: 9, due: 0, credit_left: 6 }
  expect ledger.renew(9)
    == Totals { renewal: 9, part_period: 0, credit_used: 6, due: 3, credit_left: 0 }
}

test "an invoice that's too large to hold is refused" {
  largest = Money.units(Int.max_value())
  var ledger = invoiced_on("2026-04-01", 30)
  ledger.change_rate(day("2026-04-16"), largest)
  expect ledger.renew(largest) fails AmountTooLarge {}
}

test "a charge that's too large to hold leaves no credit behind" {
  largest = Money.units(Int.max_value())
  var ledger = invoiced_on("2026-04-01", 30)
  ledger.change_rate(day("2026-04-01"), 60)
  expect ledger.change_rate(day("2026-04-01"), largest) fails AmountTooLarge {}
  expect ledger.renew(60).credit_used == 30
}
