// The owner's cases, as one story on one server. Each section goes on from the one before.
import server/scenarios { close, send_sigterm, start, write_bytes }
import ../main { with_server }
import ../samples { home, meter_b, meter_c, meter_d, meter_e, meter_f, meter_g, meter_h }
import ./helpers {
  allowance_note, balance, charges_shown, complete_sale, connect, connect_many, field, is_saved,
  items, notes, outcome, quote, restart, save, sell, send, set_local_time, token, warning,
}

with scenarios

// ## From set-up to the next month

fn set_up_new_server() {
  set_local_time("2027-01-09T12:00")
  for name in ["office", "spaza"] { _ = connect(name) }
  expect is_saved("TARIFF 50@2.10 350@2.65 3.80")
  expect outcome("office", "REGISTER {home}") == "clock"
  expect outcome("office", "TODAY 2027-01-10") == "clock"
  expect outcome("office", "TODAY 2027-02-30") == "bad_date"
  expect outcome("spaza", "TODAY 2027-01-09") == "forbidden"
  save(["TODAY 2027-01-09", "REGISTER {home}", "ALLOWANCE {home} 50", "DAILY {home} 3.50"])
}

// Ends at noon on 2027-02-01, and returns the quote that spaza then has open.
fn trade_into_february() -> Text {
  set_up_new_server()
  first = sell("spaza", "200")
  expect field(first, "FREE") != "" and field(first, "UNITS") == "135.8 kWh" and notes(first) == []
  second = quote("spaza", "200")
  expect field(second, "UNITS") == "75.4 kWh"
  expect notes(second) == [
    "NOTE Prices rise in steps, and this meter had already bought 85.8 kWh in 2027-01.",
    "NOTE R200.00 buys 75.4 kWh now, and 85.8 kWh when the steps start again on the 1st.",
    allowance_note,
  ]

  // The server restarts a year ahead, and then its clock falls back to 2000.
  send_sigterm()
  for name in ["office", "spaza"] { close(name) }
  set_local_time("2028-01-09T12:00")
  start([])
  _ = connect("office")
  expect connect("spaza") == "HELLO spaza\nUNFINISHED 2 has not been confirmed\n{second}"
  expect outcome("spaza", "CONFIRM 2") == "clock"
  expect send("spaza", "CONFIRM 1") == first
  expect outcome("spaza", "CANCEL 2") == "OK"
  expect outcome("spaza", "METER {home}") == "clock"
  set_local_time("2000-01-01T12:00")
  for request in ["REGISTER {meter_b}", "DAILY {home} 9"] {
    expect outcome("office", request) == "clock"
  }

  // The clock is put right, and needs no TODAY.
  set_local_time("2027-01-10T12:00")
  third = sell("spaza", "200")
  expect field(third, "RECEIPT").starts_with("3 for")
  expect field(third, "CHARGES") == "R3.50  daily charges, leaving R0.00 owed"
  expect field(third, "ENERGY") == "R196.37  74.1 kWh at R2.6500"
  expect field(third, "CHANGE") == "R0.13  to hand back"
  expect third.contains("{allowance_note}\nVOUCHER ")

  // That sale moved the trusted date.
  set_local_time("2027-01-17T23:59")
  expect field(send("spaza", "METER {home}"), "CHARGES") == "R24.50 owed, at R3.50 a day"
  for (time_then, expected) in [
    ("2027-01-18T00:00", "clock"),
    ("2027-01-03T00:00", "OK"),
    ("2027-01-02T23:59", "clock"),
    ("2027-02-01T12:00", "clock"),
  ] {
    set_local_time(time_then)
    expect outcome("spaza", "METER {home}") == expected
  }

  expect is_saved("TODAY 2027-02-01")
  fourth = quote("spaza", "200")
  expect fourth == """
    QUOTE 4 for meter 04123456789
    PAID       R200.00
    CHARGES     R77.00  daily charges, leaving R0.00 owed
    ENERGY     R105.00  50.0 kWh at R2.1000
    ENERGY      R17.76  6.7 kWh at R2.6500
    CHANGE       R0.24  to hand back
    FREE         R0.00  50.0 kWh allowance for 2027-02
    UNITS 106.7 kWh
    OK CONFIRM 4 or CANCEL 4
    """
  fourth
}

test "a meter comes through wrong clocks, a quiet spell and a crowded till unharmed" {
  with_server(() => {
    fourth = trade_into_february()
    connect_many("spaza", 19)
    _ = write_bytes("spaza 20", "", 1s)
    refusal = write_bytes("spaza 20", "VENDOR {token("spaza")}\n", 1s)
    expect refusal.bytes() == "ERR busy Try again later.\n" and refusal.is_closed()
    for name in ["garage", "office"] { connect_many(name, 1) }
    close("spaza 7")
    expect connect("spaza 21").ends_with(fourth)
  })
}

// ## Limits, deposits and cash-ups

const first_cashup = """
  CASHUP 1 for spaza
  SALES 3
  FIRST sale 1 on 2027-01-09 12:00
  LAST sale 4 on 2027-02-01 12:00
  PAID R600.00
  ARREARS R0.00
  CHARGES R80.50
  ENERGY R519.00 for 216.6 kWh
  CHANGE R0.50
  FREE 100.0 kWh, allowances 2
  TAKEN R599.50
  OK
  """

fn reach_limit_and_cash_up() {
  garage = "ACCOUNT garage taken R0.00, deposited R0.00, owes R0.00, limit none, cash-ups 0"
  spaza = "ACCOUNT spaza taken R399.74, deposited R0.00, owes R399.74, limit none, cash-ups 0"
  expect send("office", "BALANCE") == "{garage}\n{spaza}\nOK"
  expect send("spaza", "BALANCE") == "{spaza}\nOK"
  expect outcome("spaza", "CASHUP 1") == "unfinished"
  for request in ["LIMIT spaza none", "DEPOSIT spaza X 5", "VOID X"] {
    expect outcome("spaza", request) == "forbidden"
  }

  expect is_saved("LIMIT spaza 599.49") and outcome("spaza", "CONFIRM 4") == "credit"
  expect field(send("office", "METER {home}"), "ALLOWANCE").ends_with("not yet issued")
  expect is_saved("LIMIT spaza 599.50")
  receipt = send("spaza", "CONFIRM 4")
  expect receipt.starts_with("RECEIPT 4")
  expect is_saved("LIMIT spaza 0") and send("spaza", "CONFIRM 4") == receipt
  expect balance("spaza", "owes") == "R599.50"
  expect outcome("spaza", "CASHUP 1") == "unfinished" and outcome("spaza", "DONE 4") == "OK"

  expect outcome("spaza", "CASHUP 2") == "no_cashup"
  expect outcome("office", "CASHUP spaza 1") == "no_cashup"
  expect send("spaza", "CASHUP 1") == first_cashup
  expect send("office", "CASHUP spaza 1") == first_cashup
  _ = connect("garage")
  expect outcome("garage", "CASHUP spaza 1") == "arguments"
}

fn sell_against_deposits() {
  save(["REGISTER {meter_b}", "ALLOWANCE {meter_b} 50", "ARREARS {meter_b} 300 25"])

  expect quote("spaza", "200", meter_b).starts_with("ERR credit ")
  fifth = send("spaza", "AMOUNT 0")
  expect fifth.starts_with("QUOTE 5") and field(fifth, "UNITS") == "50.0 kWh"
  _ = complete_sale("spaza", 5)
  expect quote("spaza", "0.01").starts_with("ERR too_little")

  save(["DEPOSIT spaza FNB-1001 7000", "DEPOSIT spaza fnb-1001 7000.00"])
  expect send("spaza", "BALANCE")
    .ends_with("deposited R7000.00, ahead R6400.50, limit R0.00, cash-ups 1\nOK")
  for (request, word) in [
    ("DEPOSIT spaza FNB-1001 700", "reference"),
    ("DEPOSIT garage FNB-1001 7000", "reference"),
    ("DEPOSIT Spaza X 5", "no_vendor"),
    ("DEPOSIT nobody X 0", "bad_deposit"),
    ("LIMIT spaza -1", "bad_limit"),
    ("VOID X", "no_deposit"),
  ] {
    expect outcome("office", request) == word
  }

  sixth = quote("spaza", "200", meter_b)
  expect field(sixth, "ARREARS").starts_with("R50.00 ") and field(sixth, "UNITS") == "66.9 kWh"
  expect field(sixth, "CHANGE").starts_with("R0.21 ")
  for _ in 0..2 { expect is_saved("VOID FNB-1001") }
  expect outcome("office", "DEPOSIT spaza FNB-1001 7000") == "reference"
  expect outcome("spaza", "CONFIRM 6") == "credit" and send("spaza", "CASHUP 1") == first_cashup
  expect is_saved("DEPOSIT spaza FNB-1002 799.29")
  _ = complete_sale("spaza", 6)
  expect send("spaza", "BALANCE").contains("taken R799.29, deposited R799.29, owes R0.00")
}

// Ends with garage as the only vendor, and returns spaza's receipt 4.
fn trade_until_spaza_leaves() -> Text {
  _ = trade_into_february()
  reach_limit_and_cash_up()
  receipt = send("spaza", "CONFIRM 4")
  sell_against_deposits()

  restart(at: "2028-02-01T12:00")
  expect send("spaza", "CASHUP 2") == """
    CASHUP 2 for spaza
    SALES 2
    FIRST sale 5 on 2027-02-01 12:00
    LAST sale 6 on 2027-02-01 12:00
    PAID R200.00
    ARREARS R50.00
    CHARGES R0.00
    ENERGY R149.79 for 66.9 kWh
    CHANGE R0.21
    FREE 50.0 kWh, allowances 1
    TAKEN R199.79
    OK
    """
  expect send("spaza", "CASHUP 3") == """
    CASHUP 3 for spaza
    SALES 0
    PAID R0.00
    ARREARS R0.00
    CHARGES R0.00
    ENERGY R0.00 for 0.0 kWh
    CHANGE R0.00
    FREE 0.0 kWh, allowances 0
    TAKEN R0.00
    OK
    """

  restart(vendors: ["garage"])
  expect send("office", "BALANCE").lines()[1]
    == "ACCOUNT spaza taken R799.29, deposited R799.29, owes R0.00, limit R0.00, cash-ups 3"
  expect send("office", "CASHUP spaza 1") == first_cashup
  expect is_saved("DEPOSIT spaza FNB-1003 1")
  receipt
}

test "a vendor's account comes through limits, deposits, a crash and the vendor's removal" {
  with_server(() => {
    _ = trade_until_spaza_leaves()
    save(["VOID FNB-1003", "LIMIT spaza 5"])
  })
}

// ## `home` is replaced by C, and B by D and then E

fn replace_home() {
  restart(at: "2027-03-03T12:00")
  for (request, word) in [
    ("REPLACE {home} {meter_c}", "clock"),
    ("REPLACE {meter_c} {meter_d}", "unregistered"),
    ("REPLACE {home} {meter_b}", "registered"),
    ("REPLACE {home} {home}", "registered"),
    ("REPLACE {meter_c} 123", "bad_meter"),
    ("REPLACE {home}", "arguments"),
  ] {
    expect outcome("office", request) == word
  }

  expect outcome("garage", "REPLACE {home} {meter_c}") == "forbidden"
  save(["TODAY 2027-03-03", "REPLACE {home} {meter_c}"])
  expect send("office", "METER {meter_c}") == """
    METER 04123456781
    BOUGHT 0.0 kWh so far in 2027-03
    ALLOWANCE 50.0 kWh a month, not yet issued
    CHARGES R105.00 owed, at R3.50 a day
    OK
    """

  for request in [
    "METER {home}",
    "ALLOWANCE {home} 10",
    "DAILY {home} 1",
    "ARREARS {home} 5 5",
    "REPLACE {home} {meter_d}",
    "REPLACE {home} {meter_b}",
  ] {
    expect outcome("office", request) == "replaced"
  }

  for request in ["REGISTER {home}", "REGISTER {meter_c}", "REPLACE {meter_b} {home}"] {
    expect outcome("office", request) == "registered"
  }

  expect ["METER {meter_c}", "METER {home}", "AMOUNT 200"].map(it => outcome("garage", it))
    == ["OK", "replaced", "no_meter"]
}

fn replace_b_twice() {
  for (broken, new) in [(meter_b, meter_d), (meter_d, meter_e), (meter_b, meter_d)] {
    expect is_saved("REPLACE {broken} {new}")
  }

  for request in ["METER {meter_d}", "REPLACE {meter_b} {meter_e}"] {
    expect outcome("office", request) == "replaced"
  }

  expect quote("garage", "200", meter_e) == """
    QUOTE 1 for meter 04123456783
    PAID       R200.00
    ARREARS     R50.00  up to 25% of the payment, leaving R200.00 owed
    ENERGY     R105.00  50.0 kWh at R2.1000
    ENERGY      R44.79  16.9 kWh at R2.6500
    CHANGE       R0.21  to hand back
    FREE         R0.00  50.0 kWh allowance for 2027-03
    UNITS 116.9 kWh
    OK CONFIRM 1 or CANCEL 1
    """
  _ = complete_sale("garage", 1)
}

// Ends at noon on 2027-03-05.
fn trade_through_replacements() {
  receipt = trade_until_spaza_leaves()
  replace_home()
  replace_b_twice()

  restart(at: "2027-03-05T12:00")
  expect outcome("garage", "METER {home}") == "replaced"
  expect quote("garage", "200", meter_c) == """
    QUOTE 2 for meter 04123456781
    PAID       R200.00
    CHARGES    R112.00  daily charges, leaving R0.00 owed
    ENERGY      R87.99  41.9 kWh at R2.1000
    CHANGE       R0.01  to hand back
    FREE         R0.00  50.0 kWh allowance for 2027-03
    UNITS 91.9 kWh
    OK CONFIRM 2 or CANCEL 2
    """
  _ = complete_sale("garage", 2)
  expect is_saved("REPLACE {home} {meter_c}")
  expect field(send("office", "METER {meter_c}"), "CHARGES") == "R0.00 owed, at R3.50 a day"

  expect receipt.starts_with("RECEIPT 4 for meter {home}")
  expect send("spaza", "CONFIRM 4") == receipt and send("spaza", "CASHUP 1") == first_cashup
  expect send("office", "BALANCE") == """
    ACCOUNT garage taken R399.78, deposited R0.00, owes R399.78, limit none, cash-ups 0
    ACCOUNT spaza taken R799.29, deposited R800.29, ahead R1.00, limit R0.00, cash-ups 3
    OK
    """
}

test "two households come through replaced meters and a crash, owing just what they did" {
  with_server(() => {
    trade_through_replacements()

    send_sigterm()
    since = scenarios.checkpoint()
    start(["VENDORS=spaza:{token("spaza")},garage:{token("garage")},joe spaza:{token("joe")}"])
    expect since.exit_codes() == [2]
    expect since.was_logged("VENDORS") and not since.was_logged("0123456789abcdef")

    start(["VENDORS=spaza:{token("spaza")},garage:{token("garage")},joe-spaza:{token("joe")}"])
    _ = connect("office again")
    expect send("office again", "LIMIT joe-spaza 500") == "OK Saved."
  })
}

// ## The office puts its slips right

fn undo_mistyped_replacement() {
  expect is_saved("REPLACE {meter_e} {meter_f}")
  offer = quote("garage", "200", meter_f)
  expect offer.starts_with("QUOTE 3") and field(offer, "ARREARS").starts_with("R50.00 ")
  expect outcome("office", "UNREPLACE {meter_c} {meter_f}") == "no_replacement"
  expect is_saved("UNREPLACE {meter_e} {meter_f}")
  expect outcome("office", "UNREPLACE {meter_e} {meter_f}") == "no_replacement"
  expect ["CONFIRM 3", "CANCEL 3", "METER {meter_f}"].map(it => outcome("garage", it))
    == ["unregistered", "OK", "unregistered"]
  expect send("garage", "METER {meter_e}") == """
    METER 04123456783
    BOUGHT 66.9 kWh so far in 2027-03
    ALLOWANCE 50.0 kWh a month, already issued
    ARREARS R200.00 owed, at 25% of each payment
    OK
    """

  for (name, request, word) in [
    ("office", "UNREPLACE {home} {meter_c}", "sold"),
    ("office", "UNREPLACE {meter_d} {meter_e}", "sold"),
    ("office", "UNREPLACE {meter_b} {meter_d}", "replaced"),
    ("office", "UNREPLACE {meter_b} {meter_e}", "no_replacement"),
    ("office", "UNREPLACE {meter_e} 123", "bad_meter"),
    ("office", "UNREPLACE {meter_e}", "arguments"),
    ("garage", "UNREPLACE {home} {meter_c}", "forbidden"),
    ("garage", "CHARGES {meter_c} 0", "forbidden"),
  ] {
    expect outcome(name, request) == word
  }
}

fn fit_registered_meter() {
  save(["REGISTER {meter_f}", "ALLOWANCE {meter_f} 50"])
  expect outcome("office", "REPLACE {meter_c} {meter_f}") == "registered"
  expect is_saved("ALLOWANCE {meter_f} 0")
  expect outcome("office", "REPLACE {meter_f} {meter_f}") == "registered"
  expect is_saved("REPLACE {meter_c} {meter_f}")
  expect outcome("office", "METER {meter_c}") == "replaced"
  expect send("office", "METER {meter_f}") == """
    METER 04123456784
    BOUGHT 41.9 kWh so far in 2027-03
    ALLOWANCE 50.0 kWh a month, already issued
    CHARGES R0.00 owed, at R3.50 a day
    OK
    """

  expect is_saved("REGISTER {meter_g}")
  expect field(quote("garage", "10", meter_g), "ENERGY") == "R9.87  4.7 kWh at R2.1000"
  _ = complete_sale("garage", 4)
  expect outcome("office", "REPLACE {meter_e} {meter_g}") == "registered"
}

// Returns the receipt of garage's sale 5, which is left unfinished.
fn correct_mistyped_charge() -> Text {
  expect is_saved("DAILY {meter_f} 350")
  restart(at: "2027-03-12T12:00")
  expect is_saved("DAILY {meter_f} 3.50")
  expect field(send("office", "METER {meter_f}"), "CHARGES") == "R2450.00 owed, at R3.50 a day"
  for (request, word) in [
    ("CHARGES {meter_f} 2450.01", "too_much"),
    ("CHARGES {meter_f} -1", "bad_owed"),
    ("CHARGES {meter_c} 0", "replaced"),
    ("CHARGES {meter_h} 0", "unregistered"),
  ] {
    expect outcome("office", request) == word
  }

  for _ in 0..2 { expect is_saved("CHARGES {meter_f} 24.50") }
  expect quote("garage", "200", meter_f).starts_with("QUOTE")
  receipt = send("garage", "CONFIRM 5")
  expect items(receipt) == """
    PAID       R200.00
    CHARGES     R24.50  daily charges, leaving R0.00 owed
    ENERGY      R17.01  8.1 kWh at R2.1000
    ENERGY     R158.47  59.8 kWh at R2.6500
    CHANGE       R0.02  to hand back
    UNITS 67.9 kWh
    """
  expect outcome("office", "CHARGES {meter_f} 24.50") == "too_much"
  receipt
}

fn replace_under_voucher(receipt: Str) {
  expect is_saved("REPLACE {meter_f} {meter_h}")
  warned = "UNFINISHED 5 has been confirmed\n{warning}\n{receipt}"
  expect connect("garage again") == "HELLO garage\n{warned}" and send("garage", "STATUS") == warned
  expect send("garage", "CONFIRM 5") == receipt

  restart(at: "2027-03-20T12:00")
  expect outcome("office", "CHARGES {meter_h} 0") == "clock"
  expect is_saved("UNREPLACE {meter_f} {meter_h}")
  expect send("garage", "STATUS") == "UNFINISHED 5 has been confirmed\n{receipt}"
  expect outcome("garage", "DONE 5") == "OK"
  expect outcome("office", "UNREPLACE {meter_c} {meter_f}") == "sold"
  expect is_saved("TODAY 2027-03-20")
  account = send("office", "METER {meter_f}")
  expect field(account, "BOUGHT") == "109.8 kWh so far in 2027-03"
  expect field(account, "CHARGES") == "R28.00 owed, at R3.50 a day"
}

fn type_thousands_points() {
  for (request, word) in [
    ("DEPOSIT garage X1 1.500", "bad_deposit"),
    ("LIMIT garage 10.000", "bad_limit"),
    ("ARREARS {meter_e} 5.000 25", "bad_arrears"),
    ("DAILY {meter_f} 3.500", "bad_charge"),
    ("CHARGES {meter_f} 1.000", "bad_owed"),
    ("ALLOWANCE {meter_e} 1.000", "bad_allowance"),
    ("TARIFF 1.000@2.10 3.80", "bad_tariff"),
  ] {
    expect outcome("office", request) == word
  }

  expect ["METER {meter_e}", "AMOUNT 1.000"].map(it => outcome("garage", it))
    == ["OK", "bad_amount"]
  save(["ALLOWANCE {meter_e} 50.00", "TARIFF 50@2.100 350@2.6500 3.80", "DEPOSIT garage X1 1.50"])
}

// Ends at noon on 2027-03-20.
fn trade_through_slips() {
  trade_through_replacements()
  undo_mistyped_replacement()
  fit_registered_meter()
  replace_under_voucher(correct_mistyped_charge())
  type_thousands_points()
}

test "two households come through the office's slips and two crashes, owing what they should" {
  with_server(trade_through_slips)
}

// ## Corrections during open sales

fn cash_up_after_replacements() {
  expect send("garage", "CASHUP 1") == """
    CASHUP 1 for garage
    SALES 4
    FIRST sale 1 on 2027-03-03 12:00
    LAST sale 5 on 2027-03-12 12:00
    PAID R610.00
    ARREARS R50.00
    CHARGES R136.50
    ENERGY R423.13 for 181.4 kWh
    CHANGE R0.37
    FREE 100.0 kWh, allowances 2
    TAKEN R609.63
    OK
    """
  expect balance("garage", "owes") == "R608.13"
}

fn sell_between_replacements() {
  expect outcome("garage", "METER {meter_e}") == "OK"
  expect is_saved("REPLACE {meter_e} {meter_h}") and outcome("garage", "AMOUNT 100") == "replaced"
  expect is_saved("UNREPLACE {meter_e} {meter_h}")
  offer = send("garage", "AMOUNT 100")
  expect field(offer, "QUOTE") == "6 for meter {meter_e}"
  expect items(offer) == """
    PAID       R100.00
    ARREARS     R25.00  up to 25% of the payment, leaving R175.00 owed
    ENERGY      R75.00  28.3 kWh at R2.6500
    UNITS 28.3 kWh
    """

  expect is_saved("REPLACE {meter_e} {meter_h}") and outcome("garage", "CONFIRM 6") == "replaced"
  expect is_saved("UNREPLACE {meter_e} {meter_h}")
  expect items(complete_sale("garage", 6)) == items(offer)
}

fn undo_replacement_with_new_terms() {
  save(["REPLACE {meter_e} {meter_h}", "ARREARS {meter_h} 150 10", "UNREPLACE {meter_e} {meter_h}"])

  shown = send("office", "METER {meter_e}")
  expect field(shown, "BOUGHT") == "95.2 kWh so far in 2027-03"
  expect field(shown, "ARREARS") == "R150.00 owed, at 10% of each payment"
  expect is_saved("REGISTER {meter_h}")
  expect send("office", "METER {meter_h}")
    == "METER {meter_h}\nBOUGHT 0.0 kWh so far in 2027-03\nOK"
}

fn correct_charges_under_quotes() {
  expect field(quote("garage", "100", meter_f), "CHARGES").starts_with("R28.00 ")
  expect is_saved("CHARGES {meter_f} 20")
  expect outcome("garage", "CONFIRM 7") == "stale" and outcome("garage", "CANCEL 7") == "OK"

  offer = quote("garage", "100", meter_f)
  expect items(offer) == """
    PAID       R100.00
    CHARGES     R20.00  daily charges, leaving R0.00 owed
    ENERGY      R79.77  30.1 kWh at R2.6500
    CHANGE       R0.23  to hand back
    UNITS 30.1 kWh
    """
  expect is_saved("CHARGES {meter_f} 20")
  expect items(complete_sale("garage", 8)) == items(offer)
}

fn quote_under_new_tariff() {
  expect is_saved("TARIFF 10@1 2")
  expect quote("garage", "10", meter_g) == """
    QUOTE 9 for meter 04123456785
    PAID        R10.00
    ENERGY       R5.30  5.3 kWh at R1.0000
    ENERGY       R4.60  2.3 kWh at R2.0000
    CHANGE       R0.10  to hand back
    UNITS 7.6 kWh
    NOTE Prices rise in steps, and this meter had already bought 4.7 kWh in 2027-03.
    NOTE R10.00 buys 7.6 kWh now, and 10.0 kWh when the steps start again on the 1st.
    OK CONFIRM 9 or CANCEL 9
    """
  expect outcome("garage", "CANCEL 9") == "OK"
}

fn sell_no_units_to_new_meter() {
  save(["REPLACE {meter_g} {meter_h}", "ARREARS {meter_h} 50 100"])

  expect field(quote("garage", "20", meter_h), "ARREARS").starts_with("R20.00 ")
  expect field(complete_sale("garage", 10), "VOUCHER") == "none"
  expect outcome("office", "UNREPLACE {meter_g} {meter_h}") == "sold"
}

fn correct_charges_with_fast_clock() {
  restart(at: "2027-03-27T12:00")
  expect charges_shown(meter_f) == "R24.50"
  expect is_saved("CHARGES {meter_f} 20")
  for time_then in ["2027-03-20T12:00", "2027-03-27T12:00"] {
    set_local_time(time_then)
    expect charges_shown(meter_f) == "R20.00"
  }

  set_local_time("2027-03-28T12:00")
  expect is_saved("TODAY 2027-03-28")
  expect charges_shown(meter_f) == "R23.50"
  expect is_saved("CHARGES {meter_f} 20")
  expect charges_shown(meter_f) == "R20.00"
}

test "open quotes and accounts come through undoings, corrections, new prices and a fast clock" {
  with_server(() => {
    trade_through_slips()
    cash_up_after_replacements()
    sell_between_replacements()
    undo_replacement_with_new_terms()
    correct_charges_under_quotes()
    quote_under_new_tariff()
    sell_no_units_to_new_meter()
    correct_charges_with_fast_clock()
  })
}
