import ./tariff { Step }

fn sample() -> Tariff {
  Tariff { steps: [Step { up_to: 50, price: 2 }], top_price: 4 }
}

fn date(text: Str) -> Date { Date.parse(text) else panic("that's a date") }

fn new_meter() -> Meter { Meter(date("2027-01-01")) }

fn Meter.pay_on(edit self, day: Str, paid: Payment) -> Bill { @pay(sample(), date(day), paid) }

test "the same money buys less late in the month, and the steps start again in the next" {
  var meter = new_meter()
  expect meter.pay_on("2027-01-01", 100).purchase.energy == 50
  expect meter.pay_on("2027-01-31", 100).purchase.energy == 25
  expect meter.pay_on("2027-02-01", 100).purchase.energy == 50
  expect meter.pay_on("2028-02-01", 100).purchase.energy == 50
}

test "setting the clock back doesn't start the steps again" {
  var meter = new_meter()
  _ = meter.pay_on("2027-02-01", 100)
  expect meter.pay_on("2027-01-31", 100).purchase.energy == 25
  expect meter.pay_on("2027-02-01", 100).purchase.energy == 25
}

test "cents that can't buy a tenth of a kWh are change" {
  var meter = new_meter()
  expect meter.pay_on("2027-01-01", 10.19).change == 0.19
}

test "a day begins at midnight in South Africa" {
  midnight = date("2027-01-31").start_of_day() + 22h
  expect local_date(midnight - 1ms) == date("2027-01-31")
  expect local_date(midnight) == date("2027-02-01")
}

test "the allowance comes once a month, doesn't use up a step, and isn't carried over" {
  var meter = new_meter()
  meter.set_allowance(50)
  expect meter.pay_on("2027-01-01", 100).energy() == 100
  expect meter.pay_on("2027-01-31", 100).free == 0
  expect meter.pay_on("2027-04-01", 0).free == 50
  expect meter.pay_on("2028-04-01", 0).free == 50
}

test "neither a new allowance nor a clock that's set back issues it again" {
  var meter = new_meter()
  meter.set_allowance(50)
  expect meter.pay_on("2027-02-01", 0).free == 50
  meter.set_allowance(0)
  meter.set_allowance(60)
  for day in ["2027-01-31", "2027-02-02"] { expect meter.pay_on(day, 0).free == 0 }
  expect meter.pay_on("2027-03-01", 0).free == 60
}

test "each day is charged once, from the day after the charge is set, and at that day's rate" {
  var meter = new_meter()
  meter.set_daily_charge(date("2027-01-30"), 3.50)
  expect meter.pay_on("2027-01-30", 10).charges.paid == 0

  meter.set_daily_charge(date("2027-02-01"), 5)
  expect meter.pay_on("2027-02-02", 100).charges.paid == 12
  for day in ["2027-02-02", "2027-01-15", "2027-02-02"] {
    expect meter.pay_on(day, 100).charges.paid == 0
  }
}

test "charges that a payment doesn't cover stay owed, and don't hold the allowance back" {
  var meter = new_meter()
  meter.set_allowance(50)
  meter.set_daily_charge(date("2027-01-01"), 10)
  bill = meter.pay_on("2027-01-11", 30)
  expect bill.charges == Repayment { paid: 30, still_owed: 70 } and bill.energy() == 50
  expect meter.pay_on("2027-01-11", 80).purchase.energy == 5
}

test "the largest daily charge adds up over thousands of years" {
  var meter = new_meter()
  meter.set_daily_charge(date("2027-01-01"), 1_000)
  expect meter.pay_on("9999-12-31", 100_000).charges.still_owed == 2_911_977_000
}

test "arrears take their share of the whole payment, rounded up, until they're paid off" {
  var meter = new_meter()
  meter.set_arrears(30, 25)
  meter.set_daily_charge(date("2027-01-01"), 10)
  bill = meter.pay_on("2027-01-02", 100.01)
  expect (bill.arrears.paid, bill.charges.paid, bill.purchase.cost) == (25.01, 10, 65)
  expect meter.pay_on("2027-01-02", 100).arrears == Repayment { paid: 4.99, still_owed: 0 }
  expect meter.pay_on("2027-01-02", 100).arrears.paid == 0
}

test "a thousand small payments get no more than one large one" {
  var split = new_meter()
  split.set_allowance(50)
  split.set_arrears(1_000, 3)
  var single = copy split, energy: Energy = 0
  for _ in 0..1_000 { energy += split.pay_on("2027-01-09", 0.41).energy() }

  expect energy == 100
  expect single.pay_on("2027-01-09", 410).energy() == 174.4
}
