// These tests run the real main on a simulated network, disk and clock.
import server/scenarios { power_loss, start, write_bytes }

with scenarios

const home = "04123456789"

fn token(name: Str) -> Text { "{name}-0123456789abcdef" }

fn with_server(scenario: fn()) {
  scenarios.run(
    main,
    settings: [
      "--listen",
      "127.0.0.1:8090",
      "VENDORS=spaza:{token("spaza")},garage:{token("garage")}",
      "SUPPLIERS=office:{token("office")}",
    ],
    scenario,
  )
}

// Sends a request on the named connection, which stays open. Returns the reply, which is empty if
// there wasn't one.
fn send(connection: Str, request: Str) -> Text {
  write_bytes(connection, "{request}\n", 10s).bytes().utf8_lossy().trim_end()
}

// Returns "OK", or the word after "ERR".
fn outcome(connection: Str, request: Str) -> Text {
  reply = send(connection, request)
  last_line = reply.lines().last() else return "no reply"
  match last_line.words().list() {
    ["OK", ..] => "OK"
    ["ERR", word, ..] => word
    else => "cut off"
  }
}

// Opens a connection such as "spaza" or "spaza again", whose first word is the caller's name.
// Returns the reply to signing in.
fn connect(connection: Str) -> Text {
  (name, _) = connection.cut(' ')
  expect write_bytes(connection, "", 10s).bytes().starts_with("OK Prepaid")
  send(connection, "{if name == "office" { "SUPPLIER" } else { "VENDOR" }} {token(name)}")
}

test "a meter is registered once, and survives a power failure" {
  with_server(() => {
    expect connect("office") == "OK Signed in as office."
    expect outcome("office", "METER {home}") == "unregistered"
    expect outcome("office", "REGISTER 123") == "bad_meter"
    expect outcome("office", "REGISTER") == "arguments"
    expect outcome("office", "register {home}") == "OK"

    power_loss()
    start([])
    _ = connect("office again")
    expect outcome("office again", "REGISTER {home}") == "registered"
    expect outcome("office again", "METER {home}") == "OK"
  })
}

test "a bad sign-in closes the connection, and the lines after it aren't run" {
  with_server(() => {
    for (first_line, word) in [
      ("HELLO", "sign_in"),
      ("REGISTER {home}", "sign_in"),
      ("SUPPLIER guess", "bad_token"),
      ("SUPPLIER {token("spaza")}", "bad_token"),
      ("VENDOR {token("office")}", "bad_token"),
      ("x".repeat(2_000), "too_long"),
    ] {
      reply = write_bytes("stranger", "{first_line}\nREGISTER {home}\n", 1s)
      expect reply.bytes().utf8_lossy().lines()[1..].map(line => Text(line.words().list()[1]))
        == [word]
      expect reply.is_closed()
    }

    _ = connect("office")
    expect outcome("office", "METER {home}") == "unregistered"
  })
}

test "a vendor can't use the supplier's commands, and a typing mistake keeps the connection" {
  with_server(() => {
    _ = connect("spaza")
    expect outcome("spaza", "REGISTER {home}") == "forbidden"
    expect outcome("spaza", "METRE {home}") == "unknown"
    expect outcome("spaza", "METER {home}") == "unregistered"

    help = send("spaza", "help")
    expect help.contains("USAGE METER") and not help.contains("REGISTER")
    expect write_bytes("spaza", "QUIT\r\n", 1s).is_closed()
  })
}

test "the supplier sets the prices, and a vendor can list them" {
  with_server(() => {
    for name in ["office", "spaza"] { _ = connect(name) }
    expect outcome("spaza", "PRICES") == "no_tariff"
    expect outcome("spaza", "TARIFF 0.01") == "forbidden"
    expect outcome("office", "TARIFF 50@2 350@2.5 3.3333") == "OK"
    expect send("spaza", "PRICES") == """
      PRICE R2.0000 a kWh from 0.0 to 50.0 kWh in a month
      PRICE R2.5000 a kWh from 50.0 to 350.0 kWh in a month
      PRICE R3.3333 a kWh from 350.0 kWh in a month
      OK
      """
  })
}
