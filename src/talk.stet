// Handles one connection. A change gets its reply only once it's safely on disk.
import error
import net
import time
import server/listener
import server/rules
import ./meter { local_date }
import ./protocol
import ./refusal { Refusal }
import ./state { database, State }

const max_line_size = 1_024

pub const options: listener.Options = listener.Options {
  idle_timeout: 15m,
  request_read_timeout: 30s,
  shutdown_timeout: 4s,
  files_per_connection: 0,
}

pub fn handle_connection(edit connection: listener.Connection) {
  loop {
    connection.mark_idle()  // A shutdown doesn't wait for a connection that is between requests.
    line = connection.read_line(max_line_size)
    reply = respond(line) catch e {
      match e {
        Refusal(reason) => {
          refusal = "ERR {reason.name} {reason.advice}"

          // The client may be speaking another protocol, so its later lines mustn't be run.
          if reason is :unknown { return connection.send("{refusal}\n") }
          refusal
        }
        error.Error(failure) => {
          Log.line("the store failed: {failure}")
          return connection.send("ERR down That may not have been saved. Reconnect to find out.\n")
        }
      }
    }

    connection.send("{reply}\n")
  }
}

pub fn send_goodbye(socket: net.Conn, reason: listener.EndReason) {
  match reason {
    :full => _ = Net.write(socket, "ERR busy Try again later.\n")
    :too_long => _ = Net.write(socket, "ERR too_long That line is too long.\n")
    :draining | :idle | :stopped(_) | :closed | :aborted => {}
  }
}

fn respond(line: [u8]) -> Text {
  match protocol.parse(line) {
    :register(number) => {
      change((state, today) => state.register(number, today))
      "OK Registered."
    }
    :meter(number) => "OK Registered on {database.state().meter(number).day}."
  }
}

// Runs `apply` on a draft of the State, and waits until its edits are on disk. If it fails, they're
// discarded.
fn change<T: Copy + Owned>(apply: pure fn(edit State, time.Date) -> T fails Refusal) -> T {
  database.change(rules.no_caller(), (state, tx) => apply(edit state, local_date(tx.now)))
}
