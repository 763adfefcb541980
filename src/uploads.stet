// Carries out requests. A reply is only given once what it reports is safely on disk.
import server/rules
import server/slots
import ./folder { Folder }
import ./protocol { Reply, Request }
import ./refusal { Refusal }
import ./spread { Chunk, Manifest }
import ./state { database, Progress, Upload }

const max_gaps = 65_536  // so that the list of them fits in one frame
const max_wait_for_turn = 1m

pub fn run(folder: Folder, request: Request) -> Reply {
  match request {
    :announce(manifest) => in_turn(manifest, () => announce(folder, manifest))
    :ask(manifest) => in_turn(manifest, () => ask(folder, manifest))
    :chunk(chunk) => in_turn(chunk.manifest, () => receive(folder, chunk))
  }
}

// Work on one revision takes turns, because it reads the revision's row, waits for the disk, and
// then writes the row. No turn is held while a client is being read from or written to.
fn in_turn<R, E>(manifest: Manifest, work: fn() -> R fails E) -> R fails E | Refusal {
  slots.run_when_free("{manifest.revision} {manifest.name}", () => 1, max_wait_for_turn, work)
    else fail Refusal.try_later
}

fn announce(folder: Folder, manifest: Manifest) -> Reply {
  database.change(rules.no_caller(), (state, tx) => state.announce(manifest, tx.new_id(), tx.now))
  report(folder, manifest)
}

// Asking counts as activity, or the upload could be cleared away before the client acts on the
// reply.
fn ask(folder: Folder, manifest: Manifest) -> Reply {
  database.change(rules.no_caller(), (state, tx) => state.mark_active(manifest, tx.now))
  report(folder, manifest)
}

fn report(folder: Folder, manifest: Manifest) -> Reply {
  match finish_if_complete(folder, manifest) {
    :under_way(upload) => :gaps(upload.gaps.ranges)
    :saved => :saved
  }
}

fn receive(folder: Folder, chunk: Chunk) -> Reply {
  :under_way(upload) = finish_if_complete(folder, chunk.manifest) else {
    folder.check_against_finished(chunk)
    return :saved
  }

  if upload.gaps.without(chunk.range).ranges.size > max_gaps { fail Refusal.too_many_gaps }

  // The bytes go first. A crash between these two steps leaves them in a gap, to be sent again.
  folder.add_chunk(upload, chunk)
  database.change(
    rules.no_caller(),
    (state, tx) => state.record_arrival(chunk.manifest, chunk.range, tx.now),
  )
  if finish_if_complete(folder, chunk.manifest) is :saved { :saved } else { :stored }
}

// Saves the file if all of its bytes have arrived, and returns how far it has got. Every request
// calls this, so whichever comes next picks up a save that was interrupted.
fn finish_if_complete(folder: Folder, manifest: Manifest) -> Progress {
  :under_way(upload) = database.state().progress(manifest) else return :saved
  if not upload.gaps.is_empty() { return :under_way(upload) }

  if not folder.publish(upload) {
    discard(folder, upload)
    Log.line("dropped revision {manifest.revision} of {manifest.name}: its checksum is wrong")
    fail Refusal.bad_checksum
  }

  database.change(rules.no_caller(), (state, _) => state.mark_saved(upload))
  Log.line("saved revision {manifest.revision} of {manifest.name}")
  :saved
}

// Saves a revision if it's complete, and clears it away if it's abandoned.
pub fn tidy(folder: Folder, manifest: Manifest) {
  in_turn(manifest, () => {
    if finish_if_complete(folder, manifest) is :under_way(upload)
        and upload.is_abandoned(Clock.now()) {
      discard(folder, upload)
      Log.line("dropped revision {manifest.revision} of {manifest.name}: it was abandoned")
    }
  })
}

// The row goes first, so that no row is ever left to vouch for bytes that are gone.
fn discard(folder: Folder, upload: Upload) {
  database.change(rules.no_caller(), (state, _) => state.discard(upload))
  folder.remove_partial(upload.id)
}
