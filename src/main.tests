// Starting and stopping the real main, on a simulated network, disk and clock. The tests in scenes/
// run it in the same way, with a file for each subject.
import tasks
import server/scenarios { send_sigterm, set_disk_fault, start, write_bytes }
import ./scenes/helpers { connect, outcome, token, with_shop }

with scenarios

pub fn with_server(scenario: fn(), files: [(Str, [u8])] = []) {
  scenarios.run(
    main,
    settings: [
      "--listen",
      "127.0.0.1:8090",
      "VENDORS=spaza:{token("spaza")},garage:{token("garage")}",
      "SUPPLIERS=office:{token("office")}",
    ],
    files: files,
    scene: scenario,
  )
}

// ## Starting

test "the server doesn't start if a vendor's token is also a supplier's" {
  with_server(() => {
    send_sigterm()
    since = scenarios.checkpoint()
    start(["SUPPLIERS=office:{token("office")},clerk:{token("garage")}"])
    expect not write_bytes("garage", "SUPPLIER {token("garage")}\n", 1s).bytes().contains("HELLO")
    expect since.exit_codes() == [2]
    expect since.was_logged("VENDORS") and not since.was_logged(token("garage"))
  })
}

test "the server doesn't start if a vendor's name isn't one word, and shows no token" {
  vendors = each(
    "spaza:{token("spaza")},joe spaza:{token("joe")}",
    "spaza {token("spaza")} joe:{token("joe")}",
    "\{\"{token("joe")}\": \"joe spaza\"}",
  )
  with_server(() => {
    send_sigterm()
    since = scenarios.checkpoint()
    start(["VENDORS={vendors}"])
    expect since.exit_codes() == [2] and since.output() == ""
    expect since.was_logged("VENDORS: each name has to be one word")
    expect not since.was_logged("0123456789abcdef")
  })
}

// ## Stopping

test "a shutdown during a batch of commands leaves at most one saved without a reply" {
  with_shop(() => {
    meters = List.filled_by(30, i => i.zero_pad(11))
    set_disk_fault(:slow(300ms))
    batch = meters.map(it => "REGISTER {it}\n").join("")

    // The client keeps reading, since a reset drops whatever it hasn't read.
    (received, _) = tasks.all(
      () => scenarios.write_bytes_until("office", batch, 20s, _ => false),
      () => {
        scenarios.wait(1s)
        send_sigterm()
      },
    )
    replies = received.bytes().utf8_lossy().count("OK Saved.")

    set_disk_fault(:ok)
    start([])
    _ = connect("office again")
    saved = meters.count(it => outcome("office again", "METER {it}") == "OK")
    expect 1 < saved < meters.size
    expect replies <= saved <= replies + 1
  })
}

test "a shutdown doesn't wait for an idle vendor" {
  with_shop(() => {
    since = scenarios.checkpoint()
    send_sigterm()
    expect since.exit_codes() == [0]
    expect scenarios.checkpoint().at - since.at < 1_000
  })
}
