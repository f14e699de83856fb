// Signing in, and how long and how many connections may stay.
import tasks
import server/scenarios { close, set_disk_fault, write_bytes }
import ../main { with_server }
import ../samples { home, Shop }
import ./helpers { connect, connect_many, outcome, quote, send, token, with_shop }

with scenarios

// ## Signing in

test "a bad sign-in closes the connection, and the lines after it aren't run" {
  with_server(() => {
    for (first_line, word) in [
      ("HELLO", "sign_in"),
      ("REGISTER {home}", "sign_in"),
      ("SUPPLIER guess", "bad_token"),
      ("SUPPLIER {token("spaza")}", "bad_token"),
      ("VENDOR {token("office")}", "bad_token"),
      ("x".repeat(2_000), "too_long"),
    ] {
      reply = write_bytes("stranger", "{first_line}\nREGISTER {home}\n", 1s)
      expect reply.bytes().utf8_lossy().lines()[1..].map(line => Text(line.words().list()[1]))
        == [word]
      expect reply.is_closed()
    }

    _ = connect("office")
    expect outcome("office", "METER {home}") == "unregistered"
  })
}

test "a vendor can't use the supplier's commands, and a typing mistake keeps the connection" {
  with_server(() => {
    _ = connect("spaza")
    expect outcome("spaza", "REGISTER {home}") == "forbidden"
    expect outcome("spaza", "METRE {home}") == "unknown"
    expect outcome("spaza", "METER {home}") == "unregistered"

    help = send("spaza", "help")
    expect help.contains("USAGE METER") and not help.contains("REGISTER")
    expect write_bytes("spaza", "QUIT\r\n", 1s).is_closed()
  })
}

// ## Slow callers

test "a vendor may be silent for 15 minutes, and its sale outlives the connection" {
  with_shop(() => {
    offer = quote("spaza", "100")
    expect not write_bytes("spaza", "", 14m).is_closed()
    expect write_bytes("spaza", "", 2m).is_closed()
    expect connect("spaza again").ends_with(offer)
  })
}

test "a line that's cut off, or takes over 30 seconds to arrive, isn't carried out" {
  with_shop(() => {
    expect outcome("spaza", "METER {home}") == "OK"
    expect not write_bytes("spaza", "AMOUNT 10", 25s).is_closed()
    if each(true, false) {
      close("spaza")
    } else {
      expect write_bytes("spaza", "", 10s).is_closed()
    }

    expect not connect("spaza again").contains("UNFINISHED")
  })
}

// ## A crowded server

test "a vendor's 21st sign-in is refused, and its first 20 and its sale are untouched" {
  with_shop(() => {
    offer = quote("spaza", "100")
    connect_many("spaza", 19)
    refusal = write_bytes("spaza 20", "VENDOR {token("spaza")}\nCANCEL 1\n", 10s)
    expect refusal.bytes().utf8_lossy().lines()[1..].join("\n") == "ERR busy Try again later."
    expect refusal.is_closed()

    for i in 1..=19 { expect send("spaza {i}", "STATUS").ends_with(offer) }
    expect outcome("spaza", "CONFIRM 1") == "OK"
    connect_many("garage", 19)
    connect_many("office", 25)
  })
}

type Ending = quit | dropped | dropped_in_a_line | dropped_before_reply | too_long | too_slow | down
type Visit = sign_in(Shop) | end(Shop, Ending, which: u8)

fn end_connection(connection: Str, ending: Ending) {
  match ending {
    :quit => expect outcome(connection, "QUIT") == "OK"
    :dropped => close(connection)
    :dropped_in_a_line | :dropped_before_reply => {
      _ = write_bytes(connection, if ending is :dropped_in_a_line { "STA" } else { "STATUS\n" }, 0s)
      close(connection)
    }
    :too_long => expect outcome(connection, "x".repeat(2_000)) == "too_long"
    :too_slow => expect write_bytes(connection, "STA", 40s).is_closed()
    :down => {
      set_disk_fault(:full)
      expect quote(connection, "100").starts_with("ERR down")
      set_disk_fault(:ok)
    }
  }
}

test "connections that are closed for their silence free their places" {
  with_shop(() => {
    connect_many("spaza", 19)
    scenarios.wait(16m, jumps: 10)
    connect_many("spaza again", 20)
  })
}

test "when a vendor signs in many times at once, just 20 get in" {
  with_shop(() => {
    connect_many("spaza", 17)
    replies = simulate(only: [], () => tasks.map_index(4, i => connect("spaza racing {i}")))
    expect replies.map(reply => Text(reply.first_bytes(8))).sorted()
      == ["ERR busy", "ERR busy", "HELLO sp", "HELLO sp"]
  })
}

test "however connections come and go, a vendor gets in just when it has fewer than 20" (
  visits: [Visit; 8],
) {
  with_shop(() => {
    // Each vendor begins with 19.
    var open = Shop.all.map(shop => [Text(shop.name)] + List.filled_by(18, i => "{shop} {i + 1}"))
    for shop in Shop.all { connect_many(shop.name, 18) }

    for step, visit in visits {
      match visit {
        :sign_in(shop) => {
          connection = "{shop} visit {step}"
          has_room = open[Int(shop)].size < 20
          expect connect(connection).starts_with(if has_room { "HELLO" } else { "ERR busy" })
          if has_room { open[Int(shop)].push(connection) }
        }
        :end(shop, ending, which) => {
          at = Int(which) % open[Int(shop)].size
          end_connection(open[Int(shop)].remove(at), ending)
        }
      }
    }

    for shop in Shop.all {
      room = 20 - open[Int(shop)].size
      replies = List.filled_by(room + 1, i => connect("{shop} last {i}"))
      expect replies.count(reply => reply.starts_with("HELLO")) == room
    }
  })
}
