// spreads --listen HOST:PORT [--data DIR]
//
// Receives yearbook spreads as byte ranges, in any order. README.md describes the protocol.
import cli
import net
import system
import tasks
import server/listener
import server/saved_state
import ./folder { Folder }
import ./state { database }
import ./sweep
import ./talk

data Options is cli.Cli {
  listen: net.Address,  // where clients connect
  data: cli.File?,      // the folder for uploads and finished spreads (data by default)
}

fn run_listener(address: net.Address, folder: Folder) {
  has_listened = listener.serve(
    address.host,
    address.port,
    talk.options,
    port => Console.line("listening on {address.line_with_port(port)}"),
    connection => talk.handle_connection(edit connection, folder),
    talk.send_goodbye,
    background: () => sweep.run(folder),
  )
  if not has_listened { tasks.quit(1) }
}

// The exit code is 2 for a bad option, 3 if the data is in use, 4 if it's damaged, and 1 for any
// other failure.
fn main() {
  system.private_file_modes()  // so that this machine's other users can't read what it saves
  options = cli.read<Options>("spreads")
  data: Path = options.data?.path() else "data"
  with saved_state.Store = database.open_in(data) {
    folder = Folder.open(data)
    database.upkeep().run(() => run_listener(options.listen, folder))
  }
}
