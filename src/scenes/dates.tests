// Days and months go by South African time, and only by a clock that's trusted.
import server/scenarios { move_clock }
import ../main { with_server }
import ../samples { home, neighbor }
import ./helpers {
  bought, connect, field, is_saved, lose_power, outcome, quote, sell, send, set_local_time,
  trust_clock, with_shop,
}

with scenarios

// ## Midnight in South Africa, when it's still the day before in UTC

test "the steps and the allowance start again at midnight, and not before" {
  with_shop(() => {
    expect is_saved("ALLOWANCE {home} 50")
    expect field(sell("spaza", "100"), "UNITS") == "100.0 kWh"

    set_local_time("2027-01-31T23:59")
    trust_clock()
    last = sell("spaza", "100")
    expect field(last, "RECEIPT").ends_with("on 2027-01-31 23:59")
    expect field(last, "UNITS") == "40.0 kWh"
    expect bought("office") == "90.0"

    set_local_time("2027-02-01T00:00")
    expect field(send("office", "METER {home}"), "BOUGHT") == "0.0 kWh so far in 2027-02"
    first = sell("spaza", "100")
    expect field(first, "RECEIPT").ends_with("on 2027-02-01 00:00")
    expect field(first, "FREE") == "R0.00  50.0 kWh allowance for 2027-02"
    expect field(first, "UNITS") == "100.0 kWh"

    // They don't start a second time when the month changes in UTC.
    set_local_time("2027-02-01T02:00")
    expect field(sell("spaza", "100"), "UNITS") == "40.0 kWh"
  })
}

test "a quote from the month's last minute is stale a minute later" {
  with_shop(() => {
    set_local_time("2027-01-31T23:59")
    trust_clock()
    _ = quote("spaza", "100")
    set_local_time("2027-02-01T00:00")
    expect outcome("spaza", "CONFIRM 1") == "stale"
  })
}

test "a daily charge is first owed at the midnight after it's set" {
  with_shop(() => {
    set_local_time(each("2027-01-20T00:00", "2027-01-20T23:58"))
    trust_clock()
    expect is_saved("DAILY {home} 3.50")

    set_local_time("2027-01-20T23:59")
    expect field(sell("spaza", "20"), "CHARGES") == ""
    set_local_time("2027-01-21T00:00")
    expect field(sell("spaza", "20"), "CHARGES") == "R3.50  daily charges, leaving R0.00 owed"
  })
}

// ## A wrong clock

test "TODAY is saved only if it's the clock's date in South Africa" {
  with_shop(() => {
    set_local_time(each("2027-01-10T00:00", "2027-01-10T23:59"))
    for date in ["2027-01-09", "2027-01-11"] { expect outcome("office", "TODAY {date}") == "clock" }
    expect is_saved("TODAY 2027-01-10")
    expect send("office", "HELP").contains("USAGE TODAY YYYY-MM-DD")
  })
}

test "a clock that's a year ahead doesn't charge for that year, or stop the steps restarting" {
  with_shop(() => {
    expect is_saved("DAILY {home} 3.50")
    set_local_time("2028-01-09T12:00")
    outcomes = ["METER {home}", "AMOUNT 200", "CONFIRM 1"].map(it => outcome("spaza", it))

    set_local_time("2027-01-10T12:00")
    account = send("office", "METER {home}")
    expect field(account, "CHARGES") == "R3.50 owed, at R3.50 a day"
    expect field(account, "BOUGHT") == "0.0 kWh so far in 2027-01"
    expect outcomes == ["clock", "no_meter", "no_sale"]
  })
}

test "a meter can't be set up with the clock at 2000, and so owe for every day since" {
  with_shop(() => {
    set_local_time("2000-01-01T12:00")
    outcomes = ["REGISTER {neighbor}", "DAILY {neighbor} 3.50"].map(it => outcome("office", it))

    set_local_time("2027-01-09T12:00")
    expect field(send("office", "METER {neighbor}"), "CHARGES") == ""
    expect outcomes == ["clock", "unregistered"]
  })
}

test "the clock may be 7 days from the trusted date either way, and no more" {
  (time_then, expected) = each(
    ("2027-01-16T23:59", "OK"),
    ("2027-01-17T00:00", "clock"),
    ("2027-01-02T00:00", "OK"),
    ("2027-01-01T23:59", "clock"),
  )
  with_shop(() => {
    _ = quote("garage", "100")
    expect outcome("spaza", "METER {home}") == "OK"
    set_local_time(time_then)
    for (name, request) in [
      ("spaza", "AMOUNT 50"),
      ("office", "METER {home}"),
      ("office", "REGISTER {neighbor}"),
      ("office", "DAILY {home} 1"),
      ("office", "CHARGES {home} 0"),
      ("garage", "CONFIRM 1"),
    ] {
      expect outcome(name, request) == expected
    }
  })
}

test "after a step back of under a minute, changes keep their date until the clock catches up" {
  with_shop(() => {
    set_local_time("2027-01-10T00:00")
    trust_clock()
    move_clock(-30s)
    expect outcome("office", "TODAY 2027-01-09") == "clock"
    expect is_saved("TODAY 2027-01-10")

    move_clock(-1m)
    expect is_saved("TODAY 2027-01-09")
  })
}

test "other refusals come before the clock's, except stale, too_little and too_much" {
  with_server(() => {
    set_local_time("2027-01-09T12:00")
    for name in ["office", "spaza", "garage"] { _ = connect(name) }
    trust_clock()
    expect is_saved("REGISTER {home}")
    expect outcome("spaza", "METER {home}") == "OK"
    set_local_time("2028-01-09T12:00")
    expect outcome("spaza", "AMOUNT 50") == "no_tariff"

    expect is_saved("TARIFF 2")
    set_local_time("2027-01-09T12:00")
    _ = quote("garage", "50")
    expect outcome("garage", "CANCEL 1") == "OK"
    _ = quote("garage", "50")
    set_local_time("2028-01-09T12:00")
    for (name, request, word) in [
      ("office", "REGISTER {home}", "registered"),
      ("office", "DAILY {neighbor} 1", "unregistered"),
      ("office", "DAILY {home} x", "bad_charge"),
      ("office", "CHARGES {neighbor} 1", "unregistered"),
      ("office", "CHARGES {neighbor} x", "bad_owed"),
      ("office", "CHARGES {home} 1", "clock"),
      ("office", "METER {neighbor}", "unregistered"),
      ("garage", "METER {home}", "unfinished"),
      ("garage", "AMOUNT 50", "unfinished"),
      ("garage", "CONFIRM 1", "canceled"),
      ("garage", "CONFIRM 3", "no_sale"),
      ("garage", "CONFIRM 2", "clock"),
      ("spaza", "AMOUNT 0", "clock"),
      ("spaza", "METER {home}", "clock"),
      ("spaza", "AMOUNT 50", "no_meter"),
    ] {
      expect outcome(name, request) == word
    }
  })
}

test "whatever the clock says, sales can be resolved, receipts fetched and other terms set" {
  with_shop(() => {
    _ = quote("spaza", "100")
    receipt = send("spaza", "CONFIRM 1")
    offer = quote("garage", "100")

    // The simulated disk can't date its files much later than this.
    set_local_time(each("1970-01-01T00:00", "2028-01-09T12:00", "2200-12-31T23:59"))

    expect connect("spaza again").ends_with(receipt) and send("garage", "STATUS").ends_with(offer)
    expect outcome("spaza", "DONE 1") == "OK" and outcome("garage", "CANCEL 1") == "OK"
    expect send("spaza", "CONFIRM 1") == receipt
    for request in ["TARIFF 3", "ALLOWANCE {home} 50", "ARREARS {home} 300 25", "PRICES", "HELP"] {
      expect outcome("office", request) == "OK"
    }

    expect send("spaza", "METER {home}").ends_with("supplier must check the clock and send TODAY.")
  })
}

test "whatever fails during a confirmation, the trusted date moves just if the sale is saved" {
  with_shop(() => {
    set_local_time("2027-01-15T12:00")
    _ = quote("spaza", "100")
    _ = simulate(() => send("spaza", "CONFIRM 1"))

    lose_power()
    is_sold = connect("spaza again").contains("VOUCHER")
    set_local_time("2027-01-20T12:00")
    expect outcome("office", "METER {home}") == if is_sold { "OK" } else { "clock" }
  })
}
