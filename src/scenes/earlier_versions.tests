// The server starts on data that its earlier versions really saved.
import server/scenarios
import ../main { with_server }
import ../samples { fitted, home, meter_b, meter_c }
import ./helpers {
  allowance_note, balance, complete_sale, connect, field, is_saved, listed, notes, outcome, restart,
  save, send, set_local_time, trust_clock,
}

with scenarios

fn with_data(saved: [(Str, [u8])], scenario: fn()) {
  paths = saved.map(file => "data/{file.0}")
  with_server(scenario, files: List.filled_by(paths.size, i => (paths[i][..], saved[i].1)))
}

// ## Data from before there was a trusted date

// That version saved this on 2027-01-09, and the zeros that it reserves have been left out. `home`
// has an allowance and a daily charge. Spaza made two sales of R200, and garage left a quote open.
const data_before_trusted_date = embed "../../test/data_before_trusted_date/"

test "the first version's data has no trusted date, and its receipts and quotes stay as they were" {
  with_data(data_before_trusted_date, () => {
    set_local_time("2027-01-09T15:00")
    for name in ["office", "spaza"] { _ = connect(name) }
    expect send("spaza", "CONFIRM 2") == """
      RECEIPT 2 for meter 04123456789 on 2027-01-09 14:23
      PAID       R200.00
      ENERGY     R199.81  75.4 kWh at R2.6500
      CHANGE       R0.19  to hand back
      UNITS 75.4 kWh
      NOTE Prices rise in steps, and this meter had already bought 85.8 kWh in 2027-01.
      NOTE R200.00 buys 75.4 kWh now, and 85.8 kWh when the steps start again on the 1st.
      VOUCHER 5285 6138 1711 0215 8771
      OK Hand over the receipt, and then send DONE 2
      """
    offer = connect("garage")
    expect outcome("spaza", "METER {home}") == "clock" and outcome("garage", "CONFIRM 1") == "clock"

    trust_clock()
    expect send("spaza", "METER {home}") == """
      METER 04123456789
      BOUGHT 161.2 kWh so far in 2027-01
      ALLOWANCE 50.0 kWh a month, already issued
      CHARGES R0.00 owed, at R3.50 a day
      OK
      """
    receipt = send("garage", "CONFIRM 1")
    expect field(receipt, "UNITS") == "37.7 kWh"
    expect notes(offer).size == 2 and notes(receipt) == notes(offer)
    expect notes(send("spaza", "AMOUNT 200")).has(allowance_note)
  })
}

// ## Data from before there were accounts

// That version saved this on 2027-01-09 too. Spaza finished sale 1 and left quote 2 open, each of
// R200. Garage confirmed sale 1, and didn't finish it.
const data_before_accounts = embed "../../test/data_before_accounts/"

test "an earlier version's sales count nowhere, and its open quote counts once it's confirmed" {
  with_data(data_before_accounts, () => {
    set_local_time("2027-01-09T16:00")
    for name in ["office", "spaza"] { _ = connect(name) }
    expect balance("spaza", "taken") == "R0.00"
    expect field(send("spaza", "CONFIRM 1"), "VOUCHER") == "0021 7313 1856 2308 6154"
    expect balance("spaza", "taken") == "R0.00"

    expect is_saved("LIMIT spaza 199.80") and outcome("spaza", "CONFIRM 2") == "credit"
    expect is_saved("LIMIT spaza 199.81")
    _ = complete_sale("spaza", 2)
    expect balance("spaza", "taken") == "R199.81"
    expect send("spaza", "CASHUP 1") == """
      CASHUP 1 for spaza
      SALES 1
      FIRST sale 2 on 2027-01-09 16:00
      LAST sale 2 on 2027-01-09 16:00
      PAID R200.00
      ARREARS R0.00
      CHARGES R0.00
      ENERGY R199.81 for 75.4 kWh
      CHANGE R0.19
      FREE 0.0 kWh, allowances 0
      TAKEN R199.81
      OK
      """
  })
}

test "a sale that an earlier version confirmed and left unfinished counts nowhere" {
  with_data(data_before_accounts, () => {
    set_local_time("2027-01-09T16:00")
    for name in ["office", "garage"] { _ = connect(name) }
    expect is_saved("DEPOSIT garage A 5") and outcome("garage", "CASHUP 1") == "unfinished"
    _ = complete_sale("garage", 1)
    expect balance("garage", "taken") == "R0.00"
    expect field(send("garage", "CASHUP 1"), "SALES") == "0"

    // Spaza has had no counted sale.
    restart(vendors: ["tavern"])
    expect listed() == ["garage", "tavern"]
  })
}

// ## Data from before meters could be replaced

// That version saved this on 2027-01-09 too. `home` has an allowance, a daily charge and arrears.
// A vendor named "joe spaza" finished a sale of R200, and garage left quote 1 open.
const data_before_replacements = embed "../../test/data_before_replacements/"

test "a former vendor with a space in its name is still listed" {
  with_data(data_before_replacements, () => {
    _ = connect("office")
    expect send("office", "BALANCE") == """
      ACCOUNT garage taken R0.00, deposited R0.00, owes R0.00, limit none, cash-ups 0
      ACCOUNT joe spaza taken R199.79, deposited R0.00, owes R199.79, limit none, cash-ups 0
      ACCOUNT spaza taken R0.00, deposited R0.00, owes R0.00, limit none, cash-ups 0
      OK
      """
  })
}

test "an earlier version's meter can be replaced, and then its open quote can't be confirmed" {
  with_data(data_before_replacements, () => {
    set_local_time("2027-01-11T12:00")
    for name in ["office", "garage"] { _ = connect(name) }
    expect is_saved("REPLACE {home} {fitted}")
    expect outcome("garage", "CONFIRM 1") == "replaced" and outcome("garage", "CANCEL 1") == "OK"
    expect send("garage", "METER {fitted}") == """
      METER {fitted}
      BOUGHT 66.9 kWh so far in 2027-01
      ALLOWANCE 50.0 kWh a month, already issued
      CHARGES R7.00 owed, at R3.50 a day
      ARREARS R250.00 owed, at 25% of each payment
      OK
      """
  })
}

// ## Data from before a replacement could be undone

// That version saved this on 2027-01-09 too. It registered `home` and B, replaced `home` by C, and
// made no sale.
const data_before_undoing = embed "../../test/data_before_undoing/"

test "a number that an earlier version brought into use counts as having had a sale" {
  with_data(data_before_undoing, () => {
    set_local_time("2027-01-09T20:00")
    _ = connect("office")
    expect outcome("office", "UNREPLACE {home} {meter_c}") == "sold"
    expect outcome("office", "REPLACE {meter_c} {meter_b}") == "registered"
    save(["REPLACE {meter_c} {fitted}", "UNREPLACE {meter_c} {fitted}"])
    expect outcome("office", "UNREPLACE {home} {meter_c}") == "sold"
  })
}
