// A sale meets another at the same moment, a crash or a bad disk.
import tasks
import server/scenarios { close, set_disk_fault, start, write_bytes }
import ../samples { home }
import ./helpers {
  bought, connect, field, is_saved, lose_power, outcome, quote, race, send, with_shop,
}

with scenarios

// ## Races

test "when two vendors confirm the same cheap units at once, only one gets them" {
  with_shop(() => {
    vendors = ["spaza", "garage"]
    for vendor in vendors { _ = quote(vendor, "100") }
    outcomes = simulate(only: [], () => tasks.map(vendors, vendor => outcome(vendor, "CONFIRM 1")))
    expect outcomes.sorted() == ["OK", "stale"]
    expect bought("office") == "50.0"
  })
}

test "when two vendors confirm the same allowance at once, it's issued once" {
  with_shop(() => {
    expect is_saved("ALLOWANCE {home} 50")
    vendors = ["spaza", "garage"]
    for vendor in vendors { _ = quote(vendor, "0") }
    outcomes = simulate(only: [], () => tasks.map(vendors, vendor => outcome(vendor, "CONFIRM 1")))
    expect outcomes.sorted() == ["OK", "stale"]
  })
}

test "when one vendor confirms on two connections at once, both get the same voucher" {
  with_shop(() => {
    _ = connect("spaza again")
    _ = quote("spaza", "100")
    (first, second) = simulate(
      only: [],
      () => tasks.all(() => send("spaza", "CONFIRM 1"), () => send("spaza again", "CONFIRM 1")),
    )
    expect first.starts_with("RECEIPT 1") and first == second
    expect bought("office") == "50.0"
  })
}

test "when a sale is confirmed and canceled at once, only one of those happens" {
  with_shop(() => {
    _ = connect("spaza again")
    _ = quote("spaza", "100")
    (confirm, cancel) = race(("spaza", "CONFIRM 1"), ("spaza again", "CANCEL 1"))
    expect (confirm, cancel, bought("office")) is ("OK", "confirmed", "50.0")
      | ("canceled", "OK", "0.0")
  })
}

test "a vendor can't begin two sales at once from two connections" {
  with_shop(() => {
    _ = connect("spaza again")
    connections = ["spaza", "spaza again"]
    for connection in connections { expect outcome(connection, "METER {home}") == "OK" }
    outcomes = simulate(only: [], () => tasks.map(connections, it => outcome(it, "AMOUNT 100")))
    expect outcomes.sorted() == ["OK", "unfinished"]
  })
}

// ## Failures

// This runs many times, with a crash, a power loss, a full disk or a failed sync at each write.
test "whatever fails during a confirmation, there's one voucher and the meter is charged once" {
  with_shop(() => {
    _ = quote("spaza", "100")
    first = simulate(() => send("spaza", "CONFIRM 1"))

    expect field(connect("spaza again"), "UNFINISHED").starts_with("1 has")
    receipt = send("spaza again", "CONFIRM 1")
    expect field(receipt, "UNITS") == "50.0 kWh"
    if first.contains("VOUCHER") { expect first == receipt }

    lose_power()
    expect send("spaza", "CONFIRM 1") == receipt
    expect outcome("spaza", "DONE 1") == "OK"
    expect bought("spaza") == "50.0"
  })
}

test "whatever fails while two connections confirm, a voucher that either saw is the one saved" {
  with_shop(() => {
    _ = connect("spaza again")
    _ = quote("spaza", "100")
    replies = simulate(() => tasks.map(["spaza", "spaza again"], it => send(it, "CONFIRM 1")))

    lose_power()
    receipt = send("spaza", "CONFIRM 1")
    expect field(receipt, "UNITS") == "50.0 kWh"
    for reply in replies { expect reply == receipt or not reply.contains("VOUCHER") }
  })
}

test "whatever fails during a quote, one that was shown still has to be resolved" {
  with_shop(() => {
    expect outcome("spaza", "METER {home}") == "OK"
    offer = simulate(() => send("spaza", "AMOUNT 100"))

    lose_power()
    welcome = connect("spaza again")
    if offer.starts_with("QUOTE") { expect welcome.ends_with(offer) }
    expect outcome("spaza again", "METER {home}")
      == if welcome.contains("UNFINISHED") { "unfinished" } else { "OK" }
    expect bought("office") == "0.0"
  })
}

test "whatever fails during a cancellation, money that was handed back never buys a voucher" {
  with_shop(() => {
    _ = quote("spaza", "100")
    cancel = simulate(() => outcome("spaza", "CANCEL 1"))

    lose_power()
    is_open = connect("spaza again").contains("UNFINISHED 1")
    expect not (is_open and cancel == "OK")
    expect outcome("spaza again", "CONFIRM 1") == if is_open { "OK" } else { "canceled" }
  })
}

test "whatever fails during a confirmation, a sale that's then canceled is never charged" {
  with_shop(() => {
    _ = quote("spaza", "100")
    confirm = simulate(() => outcome("spaza", "CONFIRM 1"))
    _ = connect("spaza again")
    cancel = outcome("spaza again", "CANCEL 1")
    expect not (confirm == "OK" and cancel == "OK")

    lose_power()
    expect (cancel, bought("office")) is ("OK", "0.0") | ("confirmed", "50.0")
  })
}

test "a vendor who reconnects while its confirmation is still being saved can't cancel it" {
  with_shop(() => {
    _ = quote("spaza", "100")
    set_disk_fault(:slow(5s))
    expect write_bytes("spaza", "CONFIRM 1\n", 1s).bytes().is_empty()
    close("spaza")

    expect field(connect("spaza again"), "UNFINISHED") == "1 has not been confirmed"
    expect outcome("spaza again", "CANCEL 1") == "confirmed"
    expect field(send("spaza again", "CONFIRM 1"), "UNITS") == "50.0 kWh"
  })
}

test "a receipt isn't held back while the command behind it waits for the disk" {
  with_shop(() => {
    _ = quote("spaza", "100")
    set_disk_fault(:slow(2s))
    reply = write_bytes("spaza", "CONFIRM 1\nDONE 1\n", 3s).bytes().utf8_lossy()
    scenarios.kill()
    set_disk_fault(:ok)
    start([])

    // The sale is finished, so signing in doesn't show the voucher again.
    expect not connect("spaza again").contains("UNFINISHED")
    expect reply.trim_end() == send("spaza again", "CONFIRM 1")
  })
}

test "no voucher is shown while it can't be saved" {
  with_shop(() => {
    _ = quote("spaza", "100")
    set_disk_fault(:full)
    expect send("spaza", "CONFIRM 1").starts_with("ERR down")
    expect field(connect("spaza again"), "UNFINISHED") == "1 has not been confirmed"

    set_disk_fault(:ok)
    expect outcome("spaza again", "CONFIRM 1") == "OK"
  })
}

test "a voucher that was saved can still be fetched while the disk is full" {
  with_shop(() => {
    _ = quote("spaza", "100")
    receipt = send("spaza", "CONFIRM 1")
    set_disk_fault(:full)
    expect send("spaza", "CONFIRM 1") == receipt
    expect outcome("spaza", "DONE 1") == "down"
    expect connect("spaza again").ends_with(receipt)
    expect send("spaza again", "CONFIRM 1") == receipt
  })
}
