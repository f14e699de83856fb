// The supplier sets the prices, and each household's allowance, daily charge and arrears.
import server/scenarios { move_clock }
import ../amounts { DailyCharge, Rand }
import ../main { with_server }
import ../samples { FewDays, home, neighbor, Sum }
import ./helpers {
  added, allowance_note, balance, bought, charges_shown, confirm_during, connect, field, is_saved,
  lose_power, notes, outcome, pass_days, quote, save, sell, send, trust_clock, with_shop,
}

with scenarios

// ## Setting prices and terms

test "the supplier sets the prices, and a vendor can list them" {
  with_server(() => {
    for name in ["office", "spaza"] { _ = connect(name) }
    expect outcome("spaza", "PRICES") == "no_tariff"
    expect outcome("spaza", "TARIFF 0.01") == "forbidden"
    expect is_saved("TARIFF 50@2 350@2.5 3.3333")
    expect send("spaza", "PRICES") == """
      PRICE R2.0000 a kWh from 0.0 to 50.0 kWh in a month
      PRICE R2.5000 a kWh from 50.0 to 350.0 kWh in a month
      PRICE R3.3333 a kWh from 350.0 kWh in a month
      OK
      """
  })
}

test "a meter is registered once, and survives a power failure" {
  with_server(() => {
    expect connect("office") == "HELLO office\nOK"
    expect outcome("office", "METER {home}") == "unregistered"
    expect outcome("office", "REGISTER 123") == "bad_meter"
    expect outcome("office", "REGISTER") == "arguments"
    trust_clock()
    expect is_saved("register {home}")

    lose_power()
    expect outcome("office", "REGISTER {home}") == "registered"
    expect outcome("office", "METER {home}") == "OK"
  })
}

test "a supplier's command changes only its own part of one account" {
  with_shop(() => {
    save(["REGISTER {neighbor}", "ALLOWANCE {home} 50", "DAILY {home} 10", "ARREARS {home} 300 25"])

    // The first sale uses the allowance and the cheap step, and the second leaves charges owed.
    _ = sell("spaza", "200")
    move_clock(24h * 5)
    _ = sell("spaza", "20")
    move_clock(24h)
    account = """
      METER 04123456789
      BOUGHT 70.0 kWh so far in 2027-01
      ALLOWANCE 50.0 kWh a month, already issued
      CHARGES R45.00 owed, at R10.00 a day
      ARREARS R245.00 owed, at 25% of each payment
      OK
      """
    expect send("office", "METER {home}") == account

    (request, was, becomes) = each(
      ("ALLOWANCE {home} 60.5", "50.0 kWh a month", "60.5 kWh a month"),
      ("DAILY {home} 0", "R10.00 a day", "R0.00 a day"),
      ("CHARGES {home} 44.99", "R45.00 owed, at R10", "R44.99 owed, at R10"),
      ("ARREARS {home} 99.95 7", "R245.00 owed, at 25%", "R99.95 owed, at 7%"),
      ("TARIFF 100@1 2", "OK", "OK"),
      ("REGISTER 1234567890123", "OK", "OK"),
    )
    expect is_saved(request)
    expect send("office", "METER {home}") == account.replace(was, becomes)
    expect send("office", "METER {neighbor}")
      == "METER {neighbor}\nBOUGHT 0.0 kWh so far in 2027-01\nOK"
  })
}

test "when the supplier changes an account during a confirmation, neither change is lost" {
  with_shop(() => {
    expect is_saved("ARREARS {home} 300 50")
    _ = quote("spaza", "100")
    (confirm, arrears) = confirm_during("ARREARS {home} 900 10")
    expect arrears == "OK" and (confirm, bought("office")) is ("OK", "25.0") | ("stale", "0.0")
    expect field(send("office", "METER {home}"), "ARREARS")
      == "R900.00 owed, at 10% of each payment"
  })
}

test "a point between thousands isn't read as a decimal point" {
  with_shop(() => {
    expect outcome("office", "DEPOSIT spaza X1 1.500") == "bad_deposit"
    expect outcome("office", "ARREARS {home} 5.000 25") == "bad_arrears"
    expect outcome("office", "ALLOWANCE {home} 1.000") == "bad_allowance"
    expect balance("spaza", "deposited") == "R0.00"
    expect send("office", "METER {home}") == "METER {home}\nBOUGHT 0.0 kWh so far in 2027-01\nOK"
  })
}

// ## The allowance

test "the allowance can be collected without paying, and a canceled quote doesn't use it up" {
  with_shop(() => {
    expect outcome("office", "ALLOWANCE {home} 1000.1") == "bad_allowance"
    expect outcome("office", "ALLOWANCE 99999999999 50") == "unregistered"
    expect is_saved("ALLOWANCE {home} 50")
    expect field(quote("spaza", "100"), "UNITS") == "100.0 kWh"
    expect outcome("spaza", "CANCEL 1") == "OK"
    expect field(send("garage", "METER {home}"), "ALLOWANCE") == "50.0 kWh a month, not yet issued"

    expect field(quote("spaza", "0"), "FREE") == "R0.00  50.0 kWh allowance for 2027-01"
    expect outcome("spaza", "CONFIRM 2") == "OK"
    expect field(send("garage", "METER {home}"), "ALLOWANCE") == "50.0 kWh a month, already issued"
    expect outcome("garage", "AMOUNT 0") == "too_little"

    pass_days(23)
    expect field(quote("garage", "0"), "UNITS") == "50.0 kWh"
    expect outcome("garage", "CONFIRM 1") == "OK"
  })
}

test "a quote and its receipt say that the allowance was issued, even if it has changed since" {
  with_shop(() => {
    expect is_saved("ALLOWANCE {home} 50")
    expect notes(sell("garage", "0")) == []
    expect is_saved("ALLOWANCE {home} {each(50, 60, 0)}")
    expect notes(quote("spaza", "20")) == [allowance_note]
    receipt = send("spaza", "CONFIRM 1")
    expect receipt.contains("UNITS 10.0 kWh\n{allowance_note}\nVOUCHER ")

    // The next month has had none, whether or not one is due.
    pass_days(23)
    expect notes(quote("garage", "20")) == []
    expect send("spaza", "CONFIRM 1") == receipt
  })
}

test "the allowance's note comes after the one that says that nothing was bought" {
  with_shop(() => {
    save(["ALLOWANCE {home} 50", "ARREARS {home} 300 100"])

    _ = sell("spaza", "0")
    expect notes(quote("spaza", "20")) == [
      "NOTE This pays toward what is owed, and leaves too little to buy electricity.",
      allowance_note,
    ]
  })
}

test "an allowance that was only quoted isn't said to have been issued" {
  with_shop(() => {
    expect is_saved("ALLOWANCE {home} 50")
    _ = quote("garage", "0")
    expect is_saved("ALLOWANCE {home} 0")
    for _ in 0..2 { expect notes(sell("spaza", "20")) == [] }
  })
}

test "a quote is stale if it would now need the allowance's note" {
  with_shop(() => {
    _ = quote("spaza", "20")
    expect is_saved("ALLOWANCE {home} 50")
    _ = sell("garage", "0")
    expect outcome("spaza", "CONFIRM 1") == "stale"
  })
}

// ## Daily charges and arrears

test "a payment that only covers daily charges gets a receipt with no voucher" {
  with_shop(() => {
    expect outcome("office", "DAILY {home} 1000.01") == "bad_charge"
    expect is_saved("DAILY {home} 3.50")
    pass_days(10)
    expect field(send("spaza", "METER {home}"), "CHARGES") == "R35.00 owed, at R3.50 a day"

    expect field(send("spaza", "AMOUNT 20"), "UNITS") == "0.0 kWh"
    receipt = send("spaza", "CONFIRM 1")
    expect field(receipt, "CHARGES") == "R20.00  daily charges, leaving R15.00 owed"
    expect field(receipt, "NOTE").ends_with("too little to buy electricity.")
    expect field(receipt, "VOUCHER") == "none"
    expect field(quote("garage", "20"), "UNITS") == "2.5 kWh"
  })
}

test "a quote can have every kind of part, and confirming twice pays the arrears once" {
  with_shop(() => {
    for bad in ["300 101", "-300 25", "10000000.01 25"] {
      expect outcome("office", "ARREARS {home} {bad}") == "bad_arrears"
    }

    save(["ALLOWANCE {home} 50", "DAILY {home} 3.50", "ARREARS {home} 300 25"])

    move_clock(24h * 3)
    expect quote("spaza", "200.10") == """
      QUOTE 1 for meter 04123456789
      PAID       R200.10
      ARREARS     R50.03  up to 25% of the payment, leaving R249.97 owed
      CHARGES     R10.50  daily charges, leaving R0.00 owed
      ENERGY     R100.00  50.0 kWh at R2.0000
      ENERGY      R39.50  15.8 kWh at R2.5000
      CHANGE       R0.07  to hand back
      FREE         R0.00  50.0 kWh allowance for 2027-01
      UNITS 115.8 kWh
      OK CONFIRM 1 or CANCEL 1
      """
    for _ in 0..2 { expect outcome("spaza", "CONFIRM 1") == "OK" }
    expect field(send("office", "METER {home}"), "ARREARS")
      == "R249.97 owed, at 25% of each payment"
  })
}

// ## Correcting the daily charges that are owed

test "what a mistyped daily charge added can be taken off" {
  with_shop(() => {
    expect is_saved("DAILY {home} 350")
    pass_days(7)
    expect is_saved("DAILY {home} 3.50")

    expect is_saved("CHARGES {home} 24.50")
    receipt = sell("spaza", "200")
    expect field(receipt, "CHARGES") == "R24.50  daily charges, leaving R0.00 owed"
    expect field(receipt, "UNITS") == "80.2 kWh"
  })
}

type Nearby = Int where -1 <= it <= 1

type Charging =
  | set_rate(DailyCharge)
  | wait(FewDays)
  | pay(Sum)
  | correct_to(Sum)
  | correct_by(cents: Nearby)

test "any order of daily charges, payments and corrections leaves owed what's counted by hand" (
  steps: [Charging; 16],
) {
  with_shop(() => {
    save(["ALLOWANCE {home} 50", "DAILY {home} 3.50", "ARREARS {home} 300 25"])

    var rate: Rand = 3.50, owed: Rand = 0
    for step in steps {
      match step {
        :set_rate(rands) => {
          expect is_saved("DAILY {home} {rands}")
          rate = rands
        }
        :wait(days) => {
          pass_days(days)
          owed += rate * days
        }
        :pay(sum) => owed -= added<Rand>([sell("spaza", "{sum.rands + 1}")], "CHARGES")
        :correct_to(sum) => correct_charges(edit owed, sum.rands)
        :correct_by(cents) => correct_charges(edit owed, owed + Rand.units(cents))
      }

      expect added<Rand>([send("office", "METER {home}")], "CHARGES") == owed
    }
  })
}

// The rest of the meter's account, and the vendors' accounts, have to stay as they were.
fn correct_charges(edit owed: Rand, figure: Rand) {
  others = all_but_charges()
  expect outcome("office", "CHARGES {home} {figure}")
    == if figure < 0 { "bad_owed" } else if figure > owed { "too_much" } else { "OK" }
  expect all_but_charges() == others
  if 0 <= figure <= owed { owed = figure }
}

fn all_but_charges() -> List<Text> {
  shown = send("office", "METER {home}") + send("office", "BALANCE")
  shown.lines().filter(line => not line.starts_with("CHARGES ")).map(line => Text(line))
}

test "whatever fails while charges are corrected, they're the old figure or the new one" {
  with_shop(() => {
    expect is_saved("DAILY {home} 350")
    move_clock(24h * 2)
    first = simulate(() => outcome("office", "CHARGES {home} 7"))

    lose_power()
    owed = added<Rand>([send("office", "METER {home}")], "CHARGES")
    expect owed == 7 or (first != "OK" and owed == 700)
  })
}

test "when charges are corrected during a confirmation, what was paid off is never owed again" {
  with_shop(() => {
    expect is_saved("DAILY {home} 50")
    move_clock(24h)
    _ = quote("spaza", "100")
    (confirm, correction) = confirm_during("CHARGES {home} 5")
    expect (confirm, correction, charges_shown(home)) is ("OK", "too_much", "R0.00")
      | ("stale", "OK", "R5.00")
  })
}
