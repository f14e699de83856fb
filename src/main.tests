// These tests run the real main on a simulated network, disk and clock.
import server/scenarios { power_loss, start, write_bytes }

with scenarios

const home = "04123456789"

fn with_server(scenario: fn()) {
  scenarios.run(main, settings: ["--listen", "127.0.0.1:8090"], scenario)
}

// Sends a request on the named connection, which stays open. Returns the reply, which is empty if
// there wasn't one.
fn send(connection: Str, request: Str) -> Text {
  write_bytes(connection, "{request}\n", 10s).bytes().utf8_lossy().trim_end()
}

// Returns "OK", or the word after "ERR".
fn outcome(connection: Str, request: Str) -> Text {
  reply = send(connection, request)
  last_line = reply.lines().last() else return "no reply"
  match last_line.words().list() {
    ["OK", ..] => "OK"
    ["ERR", word, ..] => word
    else => "cut off"
  }
}

test "a meter is registered once, and survives a power failure" {
  with_server(() => {
    expect outcome("office", "METER {home}") == "unregistered"
    expect outcome("office", "REGISTER 123") == "bad_meter"
    expect outcome("office", "REGISTER") == "arguments"
    expect outcome("office", "register {home}") == "OK"

    power_loss()
    start([])
    expect outcome("later", "REGISTER {home}") == "registered"
    expect outcome("later", "METER {home}") == "OK"
  })
}

test "a line that isn't a command closes the connection, and the lines after it aren't run" {
  with_server(() => {
    reply = write_bytes("stranger", "HELLO\nREGISTER {home}\n", 1s)
    expect reply.bytes() == "ERR unknown There's no such command.\n"
    expect reply.is_closed()
    expect outcome("office", "METER {home}") == "unregistered"
  })
}
