// spreads --listen HOST:PORT [--data DIR] [--share]
//
// Receives yearbook spreads as byte ranges, in any order. README.md describes the protocol.
import cli
import net
import system
import tasks
import server/listener
import server/saved_state
import ./checked { Checked }
import ./fetching
import ./folder { Folder }
import ./pieces
import ./saving
import ./sharing
import ./spread
import ./state { database, State, Upload }
import ./strays
import ./sweep
import ./talk
import ./uploads

// ## Rules for the whole program
// These cover any code that's added later. One that says `inside uploads.in_turn` only allows its
// call during a revision's turn, and looks back only over that turn. The one on --share looks back
// to the program's start.

// A revision is marked as saved only once its file is in place.
claim before uploads.mark_saved(upload) inside uploads.in_turn {
  last saving.publish(_, upload) returned true
}

// And that's only tried once no byte is missing.
claim before saving.publish(_, upload) inside uploads.in_turn {
  uploads.is_current(upload, upload.manifest) and every at: Int { not upload.gaps.has(at) }
}

// No upload is started, and no file put in place, under a name that a path would change.
claim before uploads.run(_, request) { spread.can_be_saved(request.manifest().name) }
claim before saving.publish(_, upload) { spread.can_be_saved(upload.manifest.name) }

// Acknowledged bytes are given up for just five reasons: their name can't be saved, they're gone
// from the disk, their log is damaged, they add up to the wrong file, or the upload is abandoned.
claim before uploads.record_drop(upload) inside uploads.in_turn {
  uploads.is_current(upload, upload.manifest)
    and (not spread.can_be_saved(upload.manifest.name)
      or last Folder.has_lost_bytes(_, upload) returned true
      or pieces.add_chunk(upload: upload) failed pieces.Damaged(_)
      or saving.publish(_, upload) failed pieces.Damaged(_)
      or last saving.publish(_, upload) returned false
      or last Upload.is_abandoned(upload, _) returned true)
}

// Bytes are only written, and recorded, for the upload of the file that they were sent for.
// `uploads.receive` has claims like these two, and says why both are needed.
claim before pieces.add_chunk(_, upload, chunk, _) inside uploads.in_turn {
  uploads.is_current(upload, chunk.manifest)
}

claim before uploads.record_arrival(chunk, log_size) inside uploads.in_turn {
  last pieces.add_chunk(chunk: chunk) returned log_size
}

// An upload's log outlasts its row.
claim before Folder.remove_log(_, upload) inside uploads.in_turn {
  uploads.mark_saved(upload) returned _ or uploads.record_drop(upload) returned _
}

// Nothing is listed or fetched unless the server was started with --share.
claim before sharing.run(_, _) {
  any cli.read<Options>(_, _, _, _, _) returned options { options.share }
}

// And there are no ways around those steps.
claim never uses State.mark_saved except [uploads.mark_saved]
claim never uses State.record_drop except [uploads.record_drop]
claim never uses State.record_arrival except [uploads.record_arrival]
claim never uses strays.remove_file except [strays.remove_all]
claim never uses Upload.is_abandoned except [uploads.tidy]
claim never uses uploads.count_hour except [sweep.run]
claim never uses Checked.add except [fetching.matches_or_is_remembered]

claim never uses saved_state.Database.change except [
  uploads.mark_active,
  uploads.record_arrival,
  uploads.mark_saved,
  uploads.record_drop,
  uploads.count_hour,
]

claim never uses files except [
  files.read,
  saved_state.Store,
  saved_state.Database.open_in,
  saved_state.Database.attend,
  Folder.make_incoming,
  pieces.add_chunk,
  saving.publish,
  Folder.remove_log,
  strays.remove_file,
]

data Options is cli.Cli {
  listen: net.Address,  // where clients connect
  data: cli.File?,      // the folder for uploads and finished spreads (data by default)
  share: Bool,          // let anyone who can connect list the revisions and fetch the saved ones
}

fn run_listener(address: net.Address, folder: Folder, is_shared: Bool) {
  has_listened = listener.serve(
    address.host,
    address.port,
    talk.options,
    port => Console.line("listening on {address.line_with_port(port)}"),
    connection => talk.handle_connection(edit connection, folder, is_shared),
    talk.send_goodbye,
    background: () => sweep.run(folder),
  )
  if not has_listened { tasks.quit(1) }
}

// The exit code is 2 for a bad option, 3 if the data is in use, 4 if it's damaged, and 1 for any
// other failure.
fn main() {
  system.private_file_modes()  // so that this machine's other users can't read what it saves
  options = cli.read<Options>("spreads")
  data: Path = options.data?.path() else "data"
  with saved_state.Store = database.open_in(data) {
    folder = Folder.open(data)
    database.upkeep().run(() => run_listener(options.listen, folder, options.share))
  }
}
