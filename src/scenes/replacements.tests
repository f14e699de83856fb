// A household moves to a new meter, and back if that was a mistake.
import server/scenarios { close, move_clock }
import ../amounts { Rand }
import ../samples { fitted, home, neighbor, next_fitted }
import ./helpers {
  added, balance, confirm_during, connect, field, is_saved, lose_power, outcome, quote, race, save,
  sell, send, set_local_time, trust_clock, warning, with_shop,
}

with scenarios

// ## Replacing a meter

test "a new meter has the old one's whole account, with the month's steps and allowance" {
  with_shop(() => {
    save(["ALLOWANCE {home} 50", "DAILY {home} 10", "ARREARS {home} 300 25"])

    _ = sell("spaza", "200")
    move_clock(24h * 3)
    offer = quote("spaza", "100")
    expect outcome("spaza", "CANCEL 2") == "OK" and is_saved("REPLACE {home} {fitted}")
    expect send("garage", "METER {fitted}") == """
      METER {fitted}
      BOUGHT 70.0 kWh so far in 2027-01
      ALLOWANCE 50.0 kWh a month, already issued
      CHARGES R30.00 owed, at R10.00 a day
      ARREARS R250.00 owed, at 25% of each payment
      OK
      """
    expect send("garage", "AMOUNT 100")
      == offer
        .replace("2 for meter {home}", "1 for meter {fitted}")
        .replace("CONFIRM 2 or CANCEL 2", "CONFIRM 1 or CANCEL 1")
    expect field(send("garage", "CONFIRM 1"), "RECEIPT").starts_with("1 for meter {fitted} on")

    save(["ALLOWANCE {fitted} 60", "DAILY {fitted} 1", "REPLACE {fitted} {next_fitted}"])

    move_clock(24h)
    expect send("office", "METER {next_fitted}") == """
      METER {next_fitted}
      BOUGHT 88.0 kWh so far in 2027-01
      ALLOWANCE 60.0 kWh a month, already issued
      CHARGES R1.00 owed, at R1.00 a day
      ARREARS R225.00 owed, at 25% of each payment
      OK
      """
  })
}

test "a meter that's replaced after it was selected or quoted is sold nothing more" {
  with_shop(() => {
    expect is_saved("ARREARS {home} 300 {each(0, 100)}")
    offer = quote("spaza", "100")
    expect outcome("garage", "METER {home}") == "OK" and is_saved("REPLACE {home} {fitted}")

    move_clock(24h * each(0, 8))
    expect outcome("garage", "AMOUNT 100") == "replaced"
    expect send("spaza", "CONFIRM 1")
      == "ERR replaced That meter has been replaced. Use the new meter's number."
    expect send("spaza", "STATUS").ends_with(offer) and outcome("spaza", "CANCEL 1") == "OK"
    expect balance("spaza", "taken") == "R0.00"
  })
}

test "a sale that was confirmed before the replacement keeps its receipt, and can be finished" {
  with_shop(() => {
    _ = quote("spaza", "100")
    receipt = send("spaza", "CONFIRM 1")
    expect is_saved("REPLACE {home} {fitted}")
    expect connect("spaza again").ends_with(receipt) and send("spaza", "CONFIRM 1") == receipt
    expect outcome("spaza", "DONE 1") == "OK" and balance("spaza", "taken") == "R100.00"
  })
}

test "a replacement can be repeated whatever the clock says, whose refusal comes last" {
  with_shop(() => {
    save(["REGISTER {neighbor}", "REPLACE {home} {fitted}", "REPLACE {fitted} {next_fitted}"])

    unused = "99999999999"
    set_local_time(each("2000-01-01T12:00", "2028-01-09T12:00"))
    for (request, word) in [
      ("REPLACE {home} {fitted}", "OK"),
      ("REPLACE {fitted} {next_fitted}", "OK"),
      ("REPLACE {home} 123", "bad_meter"),
      ("REPLACE {unused} {neighbor}", "unregistered"),
      ("REPLACE {unused} {unused}", "unregistered"),
      ("REPLACE {home} {next_fitted}", "replaced"),
      ("REPLACE {home} {home}", "replaced"),
      ("REPLACE {fitted} {home}", "replaced"),
      ("REPLACE {next_fitted} {home}", "registered"),
      ("REPLACE {next_fitted} {fitted}", "registered"),
      ("REPLACE {neighbor} {next_fitted}", "registered"),
      ("REPLACE {next_fitted} {unused}", "clock"),
      ("REGISTER {fitted}", "registered"),
      ("METER {fitted}", "replaced"),
      ("DAILY {fitted} 1", "replaced"),
    ] {
      expect outcome("office", request) == word
    }
  })
}

test "whatever fails during a replacement, just one of the two numbers has the account" {
  with_shop(() => {
    save(["DAILY {home} 3.50", "ARREARS {home} 300 25"])
    move_clock(24h * 2)
    account = send("office", "METER {home}")
    first = simulate(() => outcome("office", "REPLACE {home} {fitted}"))

    lose_power()
    outcomes = [home, fitted].map(it => outcome("office", "METER {it}"))
    expect outcomes == ["replaced", "OK"] or (first != "OK" and outcomes == ["OK", "unregistered"])
    expect outcome("office", "REPLACE {home} {fitted}") == "OK"
    expect send("office", "METER {fitted}") == account.replace(home, fitted)
  })
}

test "when a meter is replaced during a confirmation, the sale is counted in full or refused" {
  with_shop(() => {
    expect is_saved("ARREARS {home} 300 50")
    _ = quote("spaza", "100")
    (confirm, supplier) = confirm_during("REPLACE {home} {fitted}")

    owed = field(send("office", "METER {fitted}"), "ARREARS")
    expect supplier == "OK"
    expect (confirm, owed.cut(' ').0, balance("spaza", "taken")) is ("OK", "R250.00", "R100.00")
      | ("replaced", "R300.00", "R0.00")
  })
}

test "when two commands want the same meter or the same new number at once, only one gets it" {
  (rival, refusal) = each(
    ("REPLACE {home} {next_fitted}", "replaced"),
    ("REPLACE {neighbor} {fitted}", "registered"),
  )
  with_shop(() => {
    save(["REGISTER {neighbor}", "ARREARS {home} 300 50"])
    _ = connect("office again")
    (first, second) = race(("office", "REPLACE {home} {fitted}"), ("office again", rival))

    expect [first, second].sorted() == ["OK", refusal]
    accounts = [home, neighbor, fitted, next_fitted].map(it => send("office", "METER {it}"))
    expect added<Rand>(accounts, "ARREARS") == 300
  })
}

// ## A spare meter, which was registered and then left idle

test "a new meter that was registered first can still take over its household's account" {
  with_shop(() => {
    save(["ALLOWANCE {home} 50", "DAILY {home} 3.50"])
    _ = sell("spaza", "100")
    move_clock(24h * 2)
    account = send("spaza", "METER {home}")

    expect is_saved("REGISTER {fitted}")
    expect is_saved("REPLACE {home} {fitted}")
    expect send("spaza", "METER {fitted}") == account.replace(home, fitted)
    expect outcome("spaza", "METER {home}") == "replaced"
  })
}

test "when a new meter is registered and fitted at once, it gets the household's account" {
  with_shop(() => {
    expect is_saved("ARREARS {home} 300 50")
    account = send("office", "METER {home}")
    _ = connect("office again")
    outcomes = race(("office", "REPLACE {home} {fitted}"), ("office again", "REGISTER {fitted}"))

    expect outcomes is ("OK", "OK") | ("OK", "registered")
    expect send("office", "METER {fitted}") == account.replace(home, fitted)
    expect outcome("office", "METER {home}") == "replaced"
  })
}

test "a registered meter can't take over while it has terms or owes anything" {
  (term, cleared) = each(
    ("ALLOWANCE {fitted} 0.1", "ALLOWANCE {fitted} 0"),
    ("DAILY {fitted} 0.01", "DAILY {fitted} 0"),
    ("ARREARS {fitted} 0.01 0", "ARREARS {fitted} 0 25"),
    ("REPLACE {fitted} {next_fitted}", "UNREPLACE {fitted} {next_fitted}"),
  )
  with_shop(() => {
    save(["REGISTER {fitted}", term])
    expect outcome("office", "REPLACE {home} {fitted}") == "registered"
    expect is_saved(cleared)
    move_clock(24h * 8)
    expect outcome("office", "REPLACE {home} {fitted}") == "clock"
    trust_clock()
    expect is_saved("REPLACE {home} {fitted}")
  })
}

test "a registered meter's unpaid charges have to be written off before it takes over" {
  with_shop(() => {
    save(["REGISTER {fitted}", "DAILY {fitted} 0.01"])
    move_clock(24h)
    expect is_saved("DAILY {fitted} 0")
    expect outcome("office", "REPLACE {home} {fitted}") == "registered"
    save(["CHARGES {fitted} 0", "REPLACE {home} {fitted}"])
  })
}

test "a registered meter takes over one account at most, and is unregistered if that's undone" {
  with_shop(() => {
    save(["REGISTER {neighbor}", "REGISTER {fitted}", "REPLACE {home} {fitted}"])

    expect outcome("office", "REPLACE {neighbor} {fitted}") == "registered"
    expect is_saved("UNREPLACE {home} {fitted}")
    expect outcome("office", "METER {fitted}") == "unregistered"
  })
}

test "a quote from before a registered meter took over can't earn cheap units again" {
  with_shop(() => {
    _ = sell("spaza", "100")
    expect is_saved("REGISTER {fitted}")
    expect field(quote("garage", "100", fitted), "UNITS") == "50.0 kWh"
    expect is_saved("REPLACE {home} {fitted}") and outcome("garage", "CONFIRM 1") == "stale"
  })
}

test "when a registered meter is fitted during its own first sale, only one of those happens" {
  with_shop(() => {
    _ = sell("garage", "100")
    expect is_saved("REGISTER {fitted}")
    expect quote("spaza", "100", fitted).starts_with("QUOTE")
    expect confirm_during("REPLACE {home} {fitted}") is ("OK", "registered") | ("stale", "OK")
  })
}

// ## Undoing a replacement

test "a replacement of the wrong meter can be undone, and the right one made" {
  with_shop(() => {
    save(["REGISTER {neighbor}", "ARREARS {neighbor} 5000 50"])

    account = send("spaza", "METER {neighbor}")
    expect is_saved("REPLACE {neighbor} {fitted}")

    expect is_saved("UNREPLACE {neighbor} {fitted}")
    expect send("spaza", "METER {neighbor}") == account
    expect outcome("spaza", "METER {fitted}") == "unregistered"
    expect is_saved("REPLACE {home} {fitted}")
    expect field(quote("spaza", "200", fitted), "UNITS") == "90.0 kWh"
  })
}

test "whatever fails while a replacement is undone, just one of the two numbers has the account" {
  with_shop(() => {
    save(["DAILY {home} 3.50", "ARREARS {home} 300 25"])
    move_clock(24h * 2)
    account = send("office", "METER {home}")
    expect is_saved("REPLACE {home} {fitted}")
    first = simulate(() => outcome("office", "UNREPLACE {home} {fitted}"))

    lose_power()
    outcomes = ["METER {home}", "METER {fitted}", "UNREPLACE {home} {fitted}"].map(
      it => outcome("office", it)
    )
    expect outcomes == ["OK", "unregistered", "no_replacement"]
      or (first != "OK" and outcomes == ["replaced", "OK", "OK"])
    expect send("office", "METER {home}") == account
  })
}

test "whatever fails during a new meter's first sale, its replacement can be undone just if it's lost" {
  with_shop(() => {
    save(["REGISTER {fitted}", "REPLACE {home} {fitted}"])
    expect quote("spaza", "100", fitted).starts_with("QUOTE")
    _ = simulate(() => send("spaza", "CONFIRM 1"))

    lose_power()
    is_sold = connect("spaza again").contains("VOUCHER")
    expect outcome("office", "UNREPLACE {home} {fitted}") == if is_sold { "sold" } else { "OK" }
  })
}

test "when a replacement is undone during a sale to the new number, only one of those happens" {
  with_shop(() => {
    save(["ARREARS {home} 300 50", "REPLACE {home} {fitted}"])
    expect quote("spaza", "100", fitted).starts_with("QUOTE")
    (confirm, undo) = confirm_during("UNREPLACE {home} {fitted}")
    owed = [home, fitted].map(it => "{added<Rand>([send("office", "METER {it}")], "ARREARS")}")
    expect (confirm, undo, owed.join(" ")) is ("OK", "sold", "0.00 250.00")
      | ("unregistered", "OK", "300.00 0.00")
  })
}

// ## A voucher for a meter that has since been replaced

test "a vendor is warned before handing over a voucher for a meter that has been replaced" {
  with_shop(() => {
    _ = quote("spaza", "100")
    receipt = send("spaza", "CONFIRM 1")
    close("spaza")
    expect is_saved("REPLACE {home} {fitted}")
    expect connect("spaza") == "HELLO spaza\nUNFINISHED 1 has been confirmed\n{warning}\n{receipt}"
  })
}

type Happening = next_step(has_units: Bool) | replace | unreplace

test "however a sale and replacements interleave, just a voucher for a replaced meter has a warning" (
  happenings: [Happening; 16],
) {
  with_shop(() => {
    // The household's numbers, up to the one that's in service, and spaza's unfinished sale.
    var numbers: List<Text> = [home], shown = ""
    for step, happening in happenings {
      current = Text(numbers[numbers.size - 1])
      match happening {
        :replace => {
          numbers.push(step.zero_pad(11))
          expect is_saved("REPLACE {current} {step.zero_pad(11)}")
        }
        :unreplace => if numbers is [.., previous, _]
            and is_saved("UNREPLACE {previous} {current}") {
          _ = numbers.pop()
        }
        :next_step(has_units) => shown = take_next_step(shown, current, has_units)
      }

      expected: Text = match shown.words().list() {
        ["QUOTE", sale, ..] => "UNFINISHED {sale} has not been confirmed\n{shown}"
        ["RECEIPT", sale, "for", "meter", number, ..] => {
          is_useless = field(shown, "VOUCHER") != "none" and number != numbers[numbers.size - 1]
          expect send("spaza", "CONFIRM {sale}") == shown
          "UNFINISHED {sale} has been confirmed\n{if is_useless { warning + "\n" } else { "" }}{shown}"
        }
        else => "OK Select a METER, and then enter an AMOUNT."
      }

      expect send("spaza", "STATUS") == expected
      expect connect("spaza again") == "HELLO spaza\n{expected}"
      close("spaza again")
    }
  })
}

// Takes spaza's sale on from the quote or receipt that it was shown, and returns the next one.
// That's empty once the sale has ended.
fn take_next_step(shown: Str, number: Str, has_units: Bool) -> Text {
  match shown.words().list() {
    ["QUOTE", sale, ..] => {
      reply = send("spaza", "CONFIRM {sale}")
      if reply.starts_with("RECEIPT") { return reply }
      expect outcome("spaza", "CANCEL {sale}") == "OK"
      ""
    }
    ["RECEIPT", sale, ..] => {
      expect outcome("spaza", "DONE {sale}") == "OK"
      ""
    }
    else => {
      expect is_saved("ARREARS {number} 300 {if has_units { 0 } else { 100 }}")
      quote("spaza", "20", number)
    }
  }
}
