// lake --listen HOST:PORT [--data DIR] [--minute DURATION]
//
// The server of Continue Into the Lake. README.md says how to play.
import cli
import net
import system
import tasks
import server/listener
import server/rules
import server/saved_state
import ./clock
import ./commands
import ./state { database }
import ./talk

// Players' actions have no way in but a connection, whose claim says that it has signed in.
claim never uses commands.perform except [talk.handle_connection]

type MinuteLength = Duration where it >= 10ms, "has to be at least 10ms"

data Options is cli.Cli {
  listen: net.Address,        // where players connect
  data: cli.File?,            // the folder that holds the world (data by default)
  minute: MinuteLength = 1s,  // how long a minute of the game lasts
}

fn run_listener(options: Options) {
  address = options.listen
  has_listened = listener.serve(
    address.host,
    address.port,
    talk.options,
    port => Console.line("listening on {address.line_with_port(port)}"),
    connection => talk.handle_connection(edit connection),
    talk.send_goodbye,
    background: () => clock.run(options.minute),
  )
  if not has_listened { tasks.quit(1) }
}

// The exit code is 2 for a bad option, 3 if the data is in use, 4 if it's damaged, and 1 for any
// other failure.
fn main() {
  system.private_file_modes()  // so that this machine's other users can't read what it saves
  options = cli.read<Options>("lake")
  data: Path = options.data?.path() else "data"
  with saved_state.Store = database.open_in(data, saved_state.Options {}) {
    // A world from an older release may have motorists in the lake whose splashes aren't noted.
    database.change(rules.no_caller(), (state, _) => state.note_splashes())
    database.upkeep().run(() => run_listener(options))
  }
}
