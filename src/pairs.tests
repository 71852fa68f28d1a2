import ./samples { day, signup_on }

test "a duplicate runs ahead without changing either side" {
  var pair = Pair.open(signup_on("2026-01-31"))
  expect pair.renew() is none
  pair.apply(Operation { line: 3, date: day("2026-02-14"), change: :pause(day("2026-03-10")) })

  var ahead = pair.duplicate()
  foreseen = [ahead.renew(), ahead.renew(), ahead.renew()]
  expect foreseen.map(invoices => invoices is not none) == [true, true, false]
  expect pair.next_billing_date() == day("2026-02-28")
  expect [pair.renew(), pair.renew(), pair.renew()] == foreseen
}
