// Handles one connection: it signs the caller in, and then reads each line and sends its reply.
import error
import net
import server/auth_throttle
import server/config
import server/listener
import ./dialogue { Session }
import ./protocol
import ./refusal { Refusal }

const max_line_size = 1_024
const greeting = "OK Prepaid electricity counter. Sign in with VENDOR and your token."
const down_line = "ERR down That may or may not have been saved. Reconnect to find out."

pub const options: listener.Options = listener.Options {
  idle_timeout: 15m,  // A vendor may wait a while between customers.
  request_read_timeout: 30s,
  shutdown_timeout: 4s,
  files_per_connection: 0,
}

// A caller chooses its role when it signs in, so no token may be good for both.
pub data Callers { vendors: config.Tokens, suppliers: config.Tokens }
  where not vendors.overlaps(suppliers)

pub fn handle_connection(edit connection: listener.Connection, callers: Callers) {
  converse(edit connection, callers) catch e {
    match e {
      listener.EndReason(reason) => fail reason
      Refusal(reason) => send_reply(edit connection, refusal_line(reason))
      error.Error(failure) => {
        Log.line("the store failed: {failure}")
        send_reply(edit connection, down_line)
      }
    }
  }
}

// A refused sign-in ends the connection, since the client may be speaking another protocol.
fn converse(edit connection: listener.Connection, callers: Callers) {
  send_reply(edit connection, greeting)
  var session = sign_in(edit connection, callers)
  send_reply(edit connection, session.welcome())

  while not session.has_quit {
    line = next_line(edit connection)
    reply = session.answer(line, callers.vendors) catch Refusal(reason) { refusal_line(reason) }
    send_reply(edit connection, reply)
  }
}

fn sign_in(edit connection: listener.Connection, callers: Callers) -> Session {
  (role, token) = protocol.parse_sign_in(next_line(edit connection)) else fail Refusal.sign_in
  tokens = match role {
    :vendor => callers.vendors
    :supplier => callers.suppliers
  }

  match auth_throttle.verify_token_text(connection.socket, token, tokens) {
    :valid(name) => Session(role, name)
    :invalid => fail Refusal.bad_token
    :try_later => fail Refusal.busy
  }
}

fn next_line(edit connection: listener.Connection) -> List<u8> {
  connection.mark_idle()  // A shutdown doesn't wait for a connection that is between requests.
  connection.read_line(max_line_size)
}

// `send` alone would hold the reply back while any lines behind it wait for the disk.
fn send_reply(edit connection: listener.Connection, reply: Str) {
  connection.send("{reply}\n")
  connection.flush()
}

fn refusal_line(reason: Refusal) -> Text { "ERR {reason.name} {reason.advice}" }

pub fn send_goodbye(socket: net.Conn, reason: listener.EndReason) {
  match reason {
    :full => _ = Net.write(socket, "{refusal_line(:busy)}\n")
    :too_long => _ = Net.write(socket, "{refusal_line(:too_long)}\n")
    :draining | :idle | :stopped(_) | :closed | :aborted => {}
  }
}
