import ./amounts { Allowance, DailyCharge, Debt, Percent, Rand }
import ./tariff { Step }

type Pause = Int where 0 <= it <= 40
type EverydayCents = Int where 0 <= it <= 100_000

// Adds up the amounts that are printed on the lines with these keywords.
fn printed_total(text: Str, keywords: [Str]) -> Rand {
  var total: Rand = 0
  for line in text.lines() {
    if line.words().list() is [keyword, amount, ..] and keywords.has(keyword) {
      total += Rand.read(amount.trim_prefix("R")) else panic("an amount is printed")
    }
  }

  total
}

// The words after the keyword, on each line that begins with it.
fn printed(text: Str, keyword: Str) -> List<Text> {
  text.lines()
    .filter(line => line.starts_with("{keyword} "))
    .map(line => line.words().list()[1..].join(" "))
}

test "every cent that's paid is printed in exactly one part of the receipt" (
  allowance: Allowance,
  charge: DailyCharge,
  debt: Debt,
  share: Percent,
  visits: List<(Pause, EverydayCents)>,
  last_payment: Payment,
) {
  tariff = Tariff {
    steps: [Step { up_to: 50, price: 1.8931 }, Step { up_to: 350, price: 2.4417 }],
    top_price: 3.3333,
  }

  var now = Moment.epoch(), account = Meter(local_date(now))
  account.set_allowance(allowance)
  account.set_daily_charge(local_date(now), charge)
  account.set_arrears(debt, share)

  for (days, cents) in visits.map(((days, cents)) => (days, Int(cents)))
      + [(0, last_payment.units)] {
    now += 24h * days
    paid = Rand.units(cents)
    bill = account.pay(tariff, local_date(now), paid)
    text = receipt(Receipt {
      quote: Quote { number: 1, meter: "04123456789", bill },
      issued: now,
      voucher: none,
    })

    expect printed_total(text, ["PAID"]) == paid
    expect printed_total(text, ["ARREARS", "CHARGES", "ENERGY", "CHANGE", "FREE"]) == paid

    // Each line has its own figures, and the units are the sum of what's listed.
    lines = bill.purchase.lines
    expect printed(text, "ENERGY") == lines.map(it => "R{it.cost} {it.energy} kWh at R{it.price}")
    tenths = lines.sum(it => Int(it.energy.units)) + bill.free.units
    expect printed(text, "UNITS") == ["{tenths / 10}.{tenths % 10} kWh"]

    // The customer was shown the same items before confirming.
    offer = quote(Quote { number: 1, meter: "04123456789", bill }).lines().map(line => Text(line))
    sold = text.lines().map(line => Text(line))
    expect offer[1..offer.size - 1] == sold[1..sold.size - 2]
  }
}

test "a receipt prints all of its voucher's digits, in order" {
  var account = Meter(local_date(Moment.epoch()))
  bill = account.pay(Tariff { steps: [], top_price: 2 }, account.day, 10)
  text = receipt(Receipt {
    quote: Quote { number: 1, meter: "04123456789", bill },
    issued: Moment.epoch(),
    voucher: "00918273645546372819",
  })

  expect printed(text, "VOUCHER") == ["0091 8273 6455 4637 2819"]
}
