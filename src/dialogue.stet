// Carries out the requests of a caller who has signed in. A change gets its reply only once it's
// safely on disk.
import time
import server/rules
import ./meter { local_date }
import ./protocol { Request, Role, SupplierCommand }
import ./refusal { Refusal }
import ./replies
import ./state { database, State }

// What the server remembers about one connection.
pub type Session { pub readonly role: Role, name: Text }

pub fn Session.new(role: Role, name: Str) -> Session { Session { role, name } }

pub fn Session.welcome(self) -> Text { "OK Signed in as {@name}." }

pub fn Session.respond(self, request: Request) -> Text {
  match request {
    :supplier(command) => {
      change((state, today) => run_supplier_command(edit state, command, today))
      "OK Saved."
    }
    :meter(number) => "OK Registered on {database.state().meter(number).day}."
    :prices => replies.prices(database.state().prices())
    :help => replies.help(protocol.usages(@role))
    :quit => "OK Goodbye."
  }
}

fn run_supplier_command(edit state: State, command: SupplierCommand, today: time.Date) {
  match command {
    :tariff(tariff) => state.set_tariff(tariff)
    :register(number) => state.register(number, today)
  }
}

// Runs `apply` on a draft of the State, and waits until its edits are on disk. If it fails, they're
// discarded.
fn change<T: Copy + Owned>(apply: pure fn(edit State, time.Date) -> T fails Refusal) -> T {
  database.change(rules.no_caller(), (state, tx) => apply(edit state, local_date(tx.now)))
}
