// bottlenecks --listen HOST:PORT --factory FILE [--data DIR]
//
// Collects the stations' reports, and tells planners what is holding up the factory. README.md
// describes the protocol. STATION_TOKENS and PLANNER_TOKENS say who may connect.
import cli
import net
import system
import tasks
import server/config
import server/listener
import server/saved_state
import server/saved_state_disk
import ./contacts
import ./counting
import ./factory { Factory }
import ./inbox { Inbox }
import ./state { database }
import ./talk { Access }
import ./timekeeping { ServerClock }

data Options {
  listen: net.Address,  // where stations and planners connect
  factory: cli.File,    // the file that describes the factory
  data: cli.File?,      // the folder that holds the history (data by default)
}

Options is cli.Cli { factory as "--factory" }

// This comes before anything is saved, so that a start that can't listen changes no report. The
// port is kept for the listener, and clients wait meanwhile. Port 0 means any, so there's none to
// keep.
fn reserve_port(address: net.Address) {
  mode: net.ListenMode = if address.port == 0 { :for_requests } else { :keeps_port }
  if Net.listen_as(address.host, address.port, mode) is :failed(reason) {
    Log.line("can't listen on {address}: {reason}")
    tasks.quit(1)
  }
}

fn serve(address: net.Address, factory: Factory, access: Access) {
  reserve_port(address)
  with ServerClock = timekeeping.start(database.state().clock), contacts.Unsaved = Inbox() {
    tasks.cancel_when(
      () => count_and_listen(address, factory, access),
      () => { _ = tasks.all(timekeeping.keep_watch, contacts.keep_saving) },
    )
  }
}

fn count_and_listen(address: net.Address, factory: Factory, access: Access) {
  counting.start(factory)
  has_listened = listener.serve(
    address.host,
    address.port,
    talk.options,
    port => Console.line("listening on {address.line_with_port(port)}"),
    connection => talk.handle_connection(edit connection, factory, access),
    talk.send_goodbye,
    background: () => counting.keep_counting(factory),
  )
  if not has_listened { tasks.quit(1) }

  // If the machine's clock is behind at the next start, the time goes on from here. That isn't
  // worth waiting for a stalled disk.
  tasks.limit_waits(1s, contacts.save_time)
}

// The exit code is 2 for a bad setting, 3 if the data is in use, 4 if it's damaged, and 1 for any
// other failure.
pub fn main() { run(saved_state.Options {}) }

fn run(store_options: saved_state.Options) {
  system.private_file_modes()  // so that this machine's other users can't read what it saves
  options = cli.read<Options>("bottlenecks")
  loaded = factory.load(options.factory.path())
  access = Access {
    stations: config.tokens_from_env("STATION_TOKENS"),
    planners: config.tokens_from_env("PLANNER_TOKENS"),
  }

  data: Path = options.data?.path() else "data"
  with saved_state.Store = saved_state_disk.open_in(database, data, store_options) {
    database.upkeep().run(() => serve(options.listen, loaded, access))
  }
}
