// calibration-server --port N [--data DIR]
//
// A server for editing an engine controller's lookup tables. README.md lists its commands.
must only panic explicitly

import cli
import net
import semaphore
import system
import tasks
import server/listener
import server/saved_state
import ./commits
import ./long_work
import ./state { database }
import ./talk

// Nothing is saved without going through the merge. `attend` is the store's own upkeep.
claim never uses saved_state.Store except [
  commits.commit,
  saved_state.Database.state,
  saved_state.Database.attend,
]

data Options is cli.Cli {
  port: net.Port,   // where to listen, on this machine
  data: cli.File?,  // the folder that holds the calibration (data by default)
}

fn serve(port: net.Port) {
  has_listened = listener.serve(
    "127.0.0.1",
    port,
    talk.options,
    number => Console.line("listening on 127.0.0.1:{number}"),
    connection => talk.handle_connection(edit connection),
    talk.send_goodbye,
  )
  if not has_listened { tasks.quit(1) }
}

fn main() {
  system.private_file_modes()  // so that this machine's other users can't read what it saves
  options = cli.read<Options>("calibration-server")
  folder: Path = options.data?.path() else "data"
  with saved_state.Store = database.open_in(folder),
      long_work.ResampleTurns = semaphore.Semaphore.new(1) {
    database.upkeep().run(() => serve(options.port))
  }
}
