// What the scenes share. A scene runs the real main on a simulated network, disk and clock.
import tasks
import time
import server/scenarios { close, move_clock, power_loss, start, write_bytes }
import ../main { with_server }
import ../meter { local_date }
import ../samples { home }

// ## Talking to the server

pub fn token(name: Str) -> Text { "{name}-0123456789abcdef" }

// Sends a request on the named connection, which stays open. Returns the reply, which is empty if
// there wasn't one.
pub fn send(connection: Str, request: Str) -> Text {
  write_bytes(connection, "{request}\n", 10s).bytes().utf8_lossy().trim_end()
}

// Returns "OK", or the word after "ERR".
pub fn outcome(connection: Str, request: Str) -> Text {
  reply = send(connection, request)
  last_line = reply.lines().last() else return "no reply"
  match last_line.words().list() {
    ["OK", ..] => "OK"
    ["ERR", word, ..] => word
    else => "cut off"
  }
}

pub fn is_saved(request: Str) -> Bool { send("office", request) == "OK Saved." }

// The supplier sends each request, and all have to be saved.
pub fn save(requests: [Str]) {
  for request in requests {
    expect (request, send("office", request)) == (request, "OK Saved.")
  }
}

// Opens a connection such as "spaza" or "spaza again", whose first word is the caller's name.
// Returns the reply to signing in.
pub fn connect(connection: Str) -> Text {
  (name, _) = connection.cut(' ')
  expect write_bytes(connection, "", 10s).bytes().starts_with("OK Prepaid")
  send(connection, "{if name == "office" { "SUPPLIER" } else { "VENDOR" }} {token(name)}")
}

// Signs in on the connections "NAME 1" to "NAME count".
pub fn connect_many(name: Str, count: Int) {
  for i in 1..=count { expect connect("{name} {i}").starts_with("HELLO") }
}

// ## Reading replies

// Returns the rest of the first line that begins with the keyword.
pub fn field(reply: Str, keyword: Str) -> Text {
  line = reply.lines().first_where(it => it.starts_with("{keyword} ")) else return ""
  line.trim_prefix(keyword).trim()
}

pub fn notes(reply: Str) -> List<Text> {
  reply.lines().filter(line => line.starts_with("NOTE ")).map(line => Text(line))
}

// The lines of a quote or a receipt from PAID to UNITS.
pub fn items(reply: Str) -> Text {
  lines = reply.lines()
  last = lines.find_where(line => line.starts_with("UNITS ")) else return ""
  lines[1..last + 1].join("\n")
}

// Adds up one column of the lines that begin with the keyword.
pub fn added<D: Decimal>(replies: [Text], keyword: Str, column: Size = 1) -> D {
  replies
    .flat_map(reply => reply.lines().map(line => Text(line)))
    .filter(line => line.starts_with("{keyword} "))
    .sum(line => D.read(line.words().list()[column].trim_prefix("R")) else panic("it's a figure"))
}

pub const allowance_note = "NOTE This meter has already had its free allowance for 2027-01."

pub const warning = "WARNING This voucher is for a meter that has since been replaced. Refer the customer to the supplier."

// ## The clock

// Sets the clock to a time such as "2027-01-31T23:59", in South Africa.
pub fn set_local_time(local: Str) {
  moment = time.parse("{local}:00+02:00") else panic("that's a time")
  move_clock(moment - Clock.now() + 1ms)  // `move_clock` drops any part of a millisecond.
}

// The supplier sends TODAY, as it has to after more than 7 days without a sale.
pub fn trust_clock() { expect is_saved("TODAY {local_date(Clock.now())}") }

pub fn pass_days(days: Int) {
  move_clock(24h * days)
  trust_clock()
}

// ## Starting the server

// Starts on 9 January 2027, with that date trusted, prices set, `home` registered and everyone
// signed in.
pub fn with_shop(scenario: fn()) {
  with_server(() => {
    move_clock(time.Date { year: 2027, month: 1, day: 9 }.start_of_day() - Clock.now())
    for name in ["office", "spaza", "garage"] { _ = connect(name) }
    save(["TODAY 2027-01-09", "TARIFF 50@2 350@2.5 3.3333", "REGISTER {home}"])

    scenario()
  })
}

// Kills the server, and starts it again, at another time or with other vendors if those are given.
pub fn restart(at: Str? = none, vendors: [Str] = usual_vendors) {
  scenarios.kill()
  if at is some(local) { set_local_time(local) }
  start_and_sign_in(vendors)
}

// Whatever wasn't synced is lost, and the server starts again.
pub fn lose_power() {
  power_loss()
  start_and_sign_in(usual_vendors)
}

const usual_vendors: [Str] = ["spaza", "garage"]

// The supplier and each vendor sign in again, on the connections that have their names.
fn start_and_sign_in(vendors: [Str]) {
  start(["VENDORS={vendors.map(name => "{name}:{token(name)}").join(",")}"])
  for name in ["office"] + vendors {
    // Only an open connection can be closed, and this one may never have been used.
    if not write_bytes(name, "", 0s).is_closed() { close(name) }
    _ = connect(name)
  }
}

// ## Selling

// Selects the meter, and returns the reply to AMOUNT.
pub fn quote(connection: Str, rands: Str, meter: Str = home) -> Text {
  expect outcome(connection, "METER {meter}") == "OK"
  send(connection, "AMOUNT {rands}")
}

// Confirms the quote and finishes the sale. Returns its receipt.
pub fn complete_sale(connection: Str, number: Int) -> Text {
  receipt = send(connection, "CONFIRM {number}")
  expect receipt.starts_with("RECEIPT {number} ") and outcome(connection, "DONE {number}") == "OK"
  receipt
}

// Makes a whole sale, and returns its receipt.
pub fn sell(connection: Str, rands: Str, meter: Str = home) -> Text {
  offer = quote(connection, rands, meter)
  number = field(offer, "QUOTE").cut(' ').0.to_int() else panic("there's no quote in: {offer}")
  complete_sale(connection, number)
}

// ## Acting at once

// Sends two requests at once, each on its own connection. Returns both outcomes.
pub fn race(first: (Str, Str), second: (Str, Str)) -> (Text, Text) {
  simulate(
    only: [],
    () => tasks.all(() => outcome(first.0, first.1), () => outcome(second.0, second.1)),
  )
}

// Spaza confirms its quote 1 while the supplier sends the request.
pub fn confirm_during(request: Str) -> (Text, Text) {
  race(("spaza", "CONFIRM 1"), ("office", request))
}

// ## Looking accounts up

// The kWh that METER shows `home` to have bought this month, such as "50.0".
pub fn bought(connection: Str) -> Text {
  field(send(connection, "METER {home}"), "BOUGHT").cut(' ').0
}

// The daily charges that METER shows to be owed, such as "R3.50".
pub fn charges_shown(meter: Str) -> Text {
  field(send("office", "METER {meter}"), "CHARGES").cut(' ').0
}

// The part of a vendor's own line that begins with the word, such as "R5.00" for "owes".
pub fn balance(connection: Str, word: Str) -> Text {
  line = field(send(connection, "BALANCE"), "ACCOUNT").cut(' ').1 else return "no reply"
  field(line.replace(", ", "\n"), word)
}

// The vendors in the supplier's BALANCE.
pub fn listed() -> List<Text> {
  send("office", "BALANCE").lines().filter_map(line => line.words().get(1).map(it => Text(it)))
}
