// A sale, from its quote to its receipt.
import server/scenarios { close, move_clock, write_bytes }
import ../samples { home, neighbor }
import ./helpers {
  bought, connect, field, is_saved, lose_power, outcome, pass_days, quote, sell, send,
  set_local_time, with_shop,
}

with scenarios

// ## Quotes

test "a quote is itemized, and canceling it leaves the meter as it was" {
  with_shop(() => {
    expect quote("spaza", "150.10") == """
      QUOTE 1 for meter 04123456789
      PAID       R150.10
      ENERGY     R100.00  50.0 kWh at R2.0000
      ENERGY      R50.00  20.0 kWh at R2.5000
      CHANGE       R0.10  to hand back
      UNITS 70.0 kWh
      OK CONFIRM 1 or CANCEL 1
      """
    expect outcome("spaza", "CANCEL 2") == "no_sale"
    expect outcome("spaza", "CANCEL 1") == "OK"
    expect send("spaza", "METER {home}").contains("BOUGHT 0.0 kWh so far in 2027-01")

    expect quote("spaza", "0.19").starts_with("ERR too_little")
    expect send("spaza", "AMOUNT 0.20").starts_with("QUOTE 2")
    expect outcome("spaza", "CANCEL 1") == "OK"
    expect send("spaza", "STATUS").starts_with("UNFINISHED 2")
  })
}

test "money never goes to a meter that was selected for someone else" {
  with_shop(() => {
    for mistake in ["METER 99999999999", "METER 123", "METER 0412 3456 789", "METER"] {
      expect outcome("spaza", "METER {home}") == "OK"
      expect send("spaza", mistake).starts_with("ERR")
      expect outcome("spaza", "AMOUNT 50") == "no_meter"
    }

    _ = quote("spaza", "50")
    expect outcome("spaza", "CANCEL 1") == "OK"
    expect outcome("spaza", "AMOUNT 50") == "no_meter"
  })
}

test "a METER that isn't valid UTF-8 clears the selected meter too" {
  with_shop(() => {
    expect outcome("spaza", "METER {home}") == "OK"
    no_break_space: [u8] = [0xA0]  // as a Latin-1 terminal sends it
    reply = write_bytes("spaza", concat(["METER ", neighbor, no_break_space, "\n"]), 10s)
    expect outcome("spaza", "AMOUNT 50") == "no_meter"
    expect reply.bytes().starts_with("ERR bad_meter")
  })
}

test "a METER whose first word is mistyped clears the selected meter too" {
  with_shop(() => {
    expect is_saved("REGISTER {neighbor}")
    expect outcome("spaza", "METER {home}") == "OK"
    expect outcome("spaza", "{each("METRE ", "METER", "METER\u{A0}", "")}{neighbor}") == "unknown"
    expect outcome("spaza", "AMOUNT 50") == "no_meter"
  })
}

type Column = Int where 0 <= it <= 17
type FewBytes = Int where 0 <= it <= 3

test "however the next customer's METER is garbled, their money isn't quoted to the last one's" (
  at: Column,
  lost: FewBytes,
  noise: [u8; 3],
  added: FewBytes,
) {
  line = "METER 9876543210987"
  garbled = concat([line[..at], noise[..added], line[min(at + lost, line.size)..], "\n"])
  with_shop(() => {
    expect is_saved("REGISTER 9876543210987")
    expect outcome("spaza", "METER {home}") == "OK"
    _ = write_bytes("spaza", garbled, 10s)
    reply = send("spaza", "AMOUNT 50")
    expect reply.starts_with("ERR no_meter") or reply.starts_with("QUOTE 1 for meter 9876543210987")
  })
}

test "a mistyped amount can be typed again" {
  with_shop(() => {
    expect quote("spaza", "49,90").starts_with("ERR bad_amount")
    expect send("spaza", "AMOUNT 49.90").starts_with("QUOTE 1 for meter {home}")
  })
}

test "after a dropped connection, the vendor has to resolve the quote first" {
  with_shop(() => {
    offer = quote("spaza", "50")
    close("spaza")

    expect connect("spaza") == "HELLO spaza\nUNFINISHED 1 has not been confirmed\n{offer}"
    for request in ["METER {home}", "AMOUNT 20"] {
      expect outcome("spaza", request) == "unfinished"
    }

    expect quote("garage", "20").starts_with("QUOTE 1")
    expect outcome("spaza", "CANCEL 1") == "OK"
    expect quote("spaza", "20").starts_with("QUOTE 2")
  })
}

// ## Confirming

test "confirming issues a voucher, and repeating it returns the same one, however much later" {
  with_shop(() => {
    expect not quote("spaza", "100").contains("VOUCHER")
    expect outcome("spaza", "DONE 1") == "unconfirmed"
    receipt = send("spaza", "CONFIRM 1")
    voucher = field(receipt, "VOUCHER")
    expect voucher.words().map(group => group.size) == [4, 4, 4, 4, 4]
    expect receipt == """
      RECEIPT 1 for meter 04123456789 on 2027-01-09 02:00
      PAID       R100.00
      ENERGY     R100.00  50.0 kWh at R2.0000
      UNITS 50.0 kWh
      VOUCHER {voucher}
      OK Hand over the receipt, and then send DONE 1
      """
    expect send("spaza", "CONFIRM 1") == receipt
    expect outcome("spaza", "CANCEL 1") == "confirmed"
    expect outcome("garage", "CONFIRM 1") == "no_sale"
    expect outcome("spaza", "DONE 1") == "OK"

    expect field(quote("spaza", "100"), "UNITS") == "40.0 kWh"
    expect field(send("spaza", "CONFIRM 2"), "VOUCHER") != voucher
    move_clock(24h * 400)
    expect send("spaza", "CONFIRM 1") == receipt
  })
}

test "a 13-digit meter's number is printed whole" {
  with_shop(() => {
    long = "{home}01"
    expect is_saved("REGISTER {long}")
    expect field(send("spaza", "METER {long}"), "METER") == long
    expect field(send("spaza", "AMOUNT 100"), "QUOTE") == "1 for meter {long}"
    expect field(send("spaza", "CONFIRM 1"), "RECEIPT").starts_with("1 for meter {long} on ")
  })
}

test "a receipt that may not have arrived is shown again, even after a power failure" {
  with_shop(() => {
    _ = quote("spaza", "100")
    receipt = send("spaza", "CONFIRM 1")
    lose_power()

    expect connect("spaza again") == "HELLO spaza\nUNFINISHED 1 has been confirmed\n{receipt}"
    expect outcome("spaza again", "METER {home}") == "unfinished"
    expect outcome("spaza again", "DONE 1") == "OK"
    expect bought("spaza again") == "50.0"
  })
}

test "a quote that's canceled or no longer right can't be confirmed" {
  with_shop(() => {
    _ = quote("spaza", "100")
    expect is_saved("TARIFF 2.1")
    expect outcome("spaza", "CONFIRM 1") == "stale"
    expect outcome("spaza", "CANCEL 1") == "OK"
    for request in ["CONFIRM 1", "DONE 1"] { expect outcome("spaza", request) == "canceled" }

    _ = quote("spaza", "100")
    pass_days(23)
    expect outcome("spaza", "CONFIRM 2") == "stale"
    expect bought("garage") == "0.0"
  })
}

test "a late purchase says why the same money buys less" {
  with_shop(() => {
    expect not quote("spaza", "100").contains("NOTE")
    expect outcome("spaza", "CONFIRM 1") == "OK"

    pass_days(20)
    expect quote("garage", "100") == """
      QUOTE 1 for meter 04123456789
      PAID       R100.00
      ENERGY     R100.00  40.0 kWh at R2.5000
      UNITS 40.0 kWh
      NOTE Prices rise in steps, and this meter had already bought 50.0 kWh in 2027-01.
      NOTE R100.00 buys 40.0 kWh now, and 50.0 kWh when the steps start again on the 1st.
      OK CONFIRM 1 or CANCEL 1
      """
    expect field(send("garage", "CONFIRM 1"), "NOTE").starts_with("Prices rise in steps")
  })
}

test "a late purchase that crosses a step is explained too, with the meter's own total" {
  with_shop(() => {
    _ = sell("spaza", "60")
    expect quote("spaza", "100").lines().filter(line => line.starts_with("NOTE")) == [
      "NOTE Prices rise in steps, and this meter had already bought 30.0 kWh in 2027-01.",
      "NOTE R100.00 buys 44.0 kWh now, and 50.0 kWh when the steps start again on the 1st.",
    ]
  })
}

test "the comparison with the 1st leaves out what goes to arrears" {
  with_shop(() => {
    expect is_saved("ARREARS {home} 300 50")
    _ = sell("spaza", "200")
    expect quote("spaza", "200").contains("NOTE R100.00 buys 40.0 kWh now, and 50.0 kWh when")
  })
}

// ## Privacy

// All that garage is sent, after spaza has made these requests about `neighbor`.
fn seen_by_garage(secret_requests: [Text]) -> List<Text> {
  var seen = List<Text>()
  with_shop(() => {
    expect is_saved("REGISTER {neighbor}")
    for request in secret_requests { expect outcome("spaza", request) == "OK" }

    set_local_time("2027-01-10T12:00")
    seen.push(connect("garage again"))
    probes: List<Text> = ["STATUS", "DONE 1", "CANCEL 1", "CONFIRM 1", "CONFIRM 2"]
    for request in probes + ["METER {home}", "AMOUNT 50"] + probes {
      seen.push(send("garage", request))
    }
  })

  seen
}

test "a vendor can't tell how far another's sale has got, or see its voucher" {
  sale: List<Text> = ["METER {neighbor}", "AMOUNT 100", "CONFIRM 1", "DONE 1"]
  alone = seen_by_garage([])
  expect alone.any(reply => reply.starts_with("QUOTE 1"))
  expect seen_by_garage(sale[..each(2..=4)]) == alone
}
