// counter --listen HOST:PORT
//
// Sells prepaid electricity over a line-based protocol. README.md has the commands and settings.
import cli
import net
import settings
import system
import tasks
import server/config
import server/listener
import server/saved_state
import server/saved_state_disk
import ./places { Occupancy, Places }
import ./protocol
import ./state { database }
import ./talk

data Options is cli.Cli {
  listen: net.Address,  // where vendors connect
}

fn read_callers() -> talk.Callers {
  vendors = config.tokens_from_env("VENDORS")
  suppliers = config.tokens_from_env("SUPPLIERS")
  if vendors.overlaps(suppliers) {
    fail settings.invalid("VENDORS", "it has a token that's also in SUPPLIERS")
  }

  // The name isn't shown, since a mistyped list can leave a token in it.
  if not vendors.names().all(protocol.is_one_word) {
    fail settings.invalid("VENDORS", "each name has to be one word, with no spaces")
  }

  talk.Callers { vendors, suppliers }
}

fn run_listener(address: net.Address, callers: talk.Callers) {
  has_listened = listener.serve(
    address.host,
    address.port,
    talk.options,
    port => Console.line("listening on {address.line_with_port(port)}"),
    connection => talk.handle_connection(edit connection, callers),
    talk.send_goodbye,
  )
  if not has_listened { tasks.quit(1) }
}

fn main() {
  system.private_file_modes()  // The saved data includes vouchers.
  options = cli.read<Options>("counter")
  callers = read_callers()

  with saved_state.Store = saved_state_disk.open(database), Places = Occupancy() {
    database.upkeep().run(() => run_listener(options.listen, callers))
  }
}
