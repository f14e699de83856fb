// Handles one connection: it signs the caller in, and then reads each line and sends its reply.
import error
import net
import server/auth_throttle
import server/config
import server/listener
import ./dialogue { Session }
import ./protocol
import ./refusal { Refusal }

const max_line_size = 1_024

pub const options: listener.Options = listener.Options {
  idle_timeout: 15m,  // A vendor may wait a while between customers.
  request_read_timeout: 30s,
  shutdown_timeout: 4s,
  files_per_connection: 0,
}

pub data Callers { vendors: config.Tokens, suppliers: config.Tokens }

pub fn handle_connection(edit connection: listener.Connection, callers: Callers) {
  converse(edit connection, callers) catch e {
    match e {
      listener.EndReason(reason) => fail reason
      Refusal(reason) => connection.send("{refusal_line(reason)}\n")
      error.Error(failure) => {
        Log.line("the store failed: {failure}")
        connection.send("ERR down That may or may not have been saved. Reconnect to find out.\n")
      }
    }
  }
}

// A refused sign-in ends the connection, since the client may be speaking another protocol.
fn converse(edit connection: listener.Connection, callers: Callers) {
  connection.send("OK Prepaid electricity counter. Sign in with VENDOR and your token.\n")
  var session = sign_in(edit connection, callers)
  connection.send("{session.welcome()}\n")

  while not session.has_quit {
    line = next_line(edit connection)
    reply = session.answer(line) catch Refusal(reason) { refusal_line(reason) }
    connection.send("{reply}\n")
  }
}

fn sign_in(edit connection: listener.Connection, callers: Callers) -> Session {
  (role, token) = protocol.parse_sign_in(next_line(edit connection)) else fail Refusal.sign_in
  tokens = match role {
    :vendor => callers.vendors
    :supplier => callers.suppliers
  }

  match auth_throttle.verify_token_text(connection.socket, token, tokens) {
    :valid(name) => Session(role, name)
    :invalid => fail Refusal.bad_token
    :try_later => fail Refusal.busy
  }
}

fn next_line(edit connection: listener.Connection) -> List<u8> {
  connection.mark_idle()  // A shutdown doesn't wait for a connection that is between requests.
  connection.read_line(max_line_size)
}

fn refusal_line(reason: Refusal) -> Text { "ERR {reason.name} {reason.advice}" }

pub fn send_goodbye(socket: net.Conn, reason: listener.EndReason) {
  match reason {
    :full => _ = Net.write(socket, "{refusal_line(:busy)}\n")
    :too_long => _ = Net.write(socket, "{refusal_line(:too_long)}\n")
    :draining | :idle | :stopped(_) | :closed | :aborted => {}
  }
}
