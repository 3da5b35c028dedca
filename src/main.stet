// approvals --listen HOST:PORT [--data DIR] [--redeliver DURATION]
//
// Keeps purchase requests in approvers' inboxes until they're answered. The purchasing office signs
// in with the token in OFFICE_TOKEN. README.md describes the protocol.
import cli
import net
import system
import tasks
import server/config
import server/listener
import server/mailbox
import server/saved_state
import ./low_memory
import ./privacy
import ./state { database }
import ./sweeper
import ./sweeps
import ./talk

// Only a command or a sweep saves anything. The other exceptions read the store, open it and do its
// own upkeep.
claim never uses saved_state.Store except [
  talk.Session.respond,
  low_memory.retry_office_commands,
  sweeper.run,
  saved_state.Database.state,
  saved_state.Database.watch,
  saved_state.Database.open_in,
  saved_state.Database.attend,
]

type Interval = Duration where it >= 1s

data Options is cli.Cli {
  listen: net.Address,        // where clients connect
  data: cli.File?,            // the folder for the saved data (data by default)
  redeliver: Interval = 15m,  // how often unanswered tickets are delivered again
}

fn serve(address: net.Address, settings: talk.Settings) {
  has_listened = listener.serve(
    address.host,
    address.port,
    talk.options,
    port => Console.line("listening on {address.line_with_port(port)}"),
    connection => talk.handle_connection(edit connection, settings),
    talk.send_goodbye,
    background: () => { _ = tasks.all(sweeper.run, low_memory.retry_office_commands) },
  )
  if not has_listened { tasks.quit(1) }
}

// The exit code is 2 for a bad setting, 3 if the data is in use, 4 if it's damaged, and 1 for any
// other failure.
fn main() {
  system.private_file_modes()  // so that this machine's other users can't read what it saves
  options = cli.read<Options>("approvals")
  settings = talk.Settings {
    office_token: config.token_from_env("OFFICE_TOKEN", "office"),
    redeliver_every: options.redeliver,
  }

  folder: Path = options.data?.path() else "data"
  with saved_state.Store = database.open_in(folder, saved_state.Options {}),
      low_memory.OfficeRetries = mailbox.new(),
      sweeps.LateCommands = sweeps.Tally {} {
    database.upkeep().run(() => serve(options.listen, settings))
  }
}
