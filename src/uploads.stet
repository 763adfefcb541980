// Carries out requests. A reply is only given once what it reports is safely on disk.
import server/rules
import server/slots
import ./folder { Folder }
import ./protocol { Reply, Request }
import ./refusal { Refusal }
import ./spread { Chunk, Manifest }
import ./state { database }

const max_gaps = 65_536  // so that the list of them fits in one frame
const max_wait_for_turn = 1m

pub fn run(folder: Folder, request: Request) -> Reply {
  match request {
    :announce(manifest) => in_turn(manifest, () => announce(manifest))
    :ask(manifest) => in_turn(manifest, () => ask(manifest))
    :chunk(chunk) => in_turn(chunk.manifest, () => receive(folder, chunk))
  }
}

// Work on one revision takes turns, because it reads the revision's row, waits for the disk, and
// then writes the row. No turn is held while a client is being read from or written to.
fn in_turn<R, E>(manifest: Manifest, work: fn() -> R fails E) -> R fails E | Refusal {
  slots.run_when_free("{manifest.revision} {manifest.name}", () => 1, max_wait_for_turn, work)
    else fail Refusal.try_later
}

fn announce(manifest: Manifest) -> Reply {
  database.change(rules.no_caller(), (state, tx) => state.announce(manifest, tx.new_id()))
  ask(manifest)
}

fn ask(manifest: Manifest) -> Reply { :gaps(database.state().upload(manifest).gaps.ranges) }

fn receive(folder: Folder, chunk: Chunk) -> Reply {
  upload = database.state().upload(chunk.manifest)
  if upload.gaps.without(chunk.range).ranges.size > max_gaps { fail Refusal.too_many_gaps }

  // The bytes go first. A crash between these two steps leaves them in a gap, to be sent again.
  folder.add_chunk(upload, chunk)
  database.change(
    rules.no_caller(),
    (state, _) => state.record_arrival(chunk.manifest, chunk.range),
  )
  :stored
}
