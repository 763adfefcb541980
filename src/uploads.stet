// Carries out requests. A reply is only given once what it reports is safely on disk.
import server/rules
import server/slots
import ./folder { Folder }
import ./pieces
import ./protocol { Reply, Request }
import ./refusal { Refusal }
import ./spread { Chunk, Manifest }
import ./state { database, Progress, Upload }

const max_gaps = 65_536  // so that the list of them fits in one frame
const max_wait_for_turn = 1m

pub fn run(folder: Folder, request: Request) -> Reply {
  manifest = request.manifest()
  in_turn(manifest, () => {
    // This also writes the row afresh. So if an earlier change to it failed but still reached the
    // disk, that one can't come back after a crash and vouch for pieces that were cut off since.
    database.change(rules.no_caller(), (state, tx) => {
      if request is :announce(_) { state.announce(manifest, tx.new_id(), tx.now) }
      state.mark_active(manifest, tx.now)
    })

    match request {
      :announce(_) | :ask(_) => report(folder, manifest)
      :chunk(chunk) => receive(folder, chunk)
    }
  })
}

// Work on one revision takes turns, because it reads the revision's row, waits for the disk, and
// then writes the row. No turn is held while a client is being read from or written to.
fn in_turn<R, E>(manifest: Manifest, work: fn() -> R fails E) -> R fails E | Refusal {
  slots.run_when_free("{manifest.revision} {manifest.name}", () => 1, max_wait_for_turn, work)
    else fail Refusal.try_later
}

fn report(folder: Folder, manifest: Manifest) -> Reply {
  match settle(folder, manifest) {
    :under_way(upload) => :gaps(upload.gaps.ranges)
    :saved => :saved
  }
}

fn receive(folder: Folder, chunk: Chunk) -> Reply {
  // A chunk is recorded only once it's on disk, and acknowledged only once it's recorded.
  claim before record_arrival(_, log_size) { pieces.add_chunk returned log_size }
  claim if succeeds and result is :stored { record_arrival(chunk, _) returned _ }

  :under_way(upload) = settle(folder, chunk.manifest) else {
    folder.check_against_finished(chunk)
    return :saved
  }

  if upload.gaps.without(chunk.range).ranges.size > max_gaps { fail Refusal.too_many_gaps }

  // The bytes go first. A crash between these two steps leaves them in a gap, to be sent again.
  log_size = pieces.add_chunk(folder.log_path(upload), upload, chunk)
  record_arrival(chunk, log_size)
  if settle(folder, chunk.manifest) is :saved { :saved } else { :stored }
}

fn record_arrival(chunk: Chunk, log_size: Size) {
  database.change(
    rules.no_caller(),
    (state, _) => state.record_arrival(chunk.manifest, chunk.range, log_size),
  )
}

// Returns how far the file has got, after saving it if it's complete, or dropping it if it can
// never be. Every request calls this, so whichever comes next picks up a save that was interrupted.
fn settle(folder: Folder, manifest: Manifest) -> Progress {
  claim if succeeds and result is :under_way(found) { found.manifest == manifest }

  :under_way(upload) = database.state().progress(manifest) else return :saved
  if folder.has_lost_bytes(upload) {
    discard(folder, upload, "its pieces are no longer on disk")
    fail Refusal.not_announced
  }

  if not upload.gaps.is_empty() { return :under_way(upload) }

  if not folder.publish(upload) {
    discard(folder, upload, "its checksum is wrong")
    fail Refusal.bad_checksum
  }

  database.change(rules.no_caller(), (state, _) => state.mark_saved(upload))
  Log.line("saved revision {manifest.revision} of {manifest.name}")
  folder.remove_log(upload) catch e { Log.line("can't remove a saved upload's pieces yet: {e}") }
  :saved
}

// Saves a revision if it's complete, and clears it away if it's abandoned.
pub fn tidy(folder: Folder, manifest: Manifest) {
  in_turn(manifest, () => {
    if settle(folder, manifest) is :under_way(upload) and upload.is_abandoned(Clock.now()) {
      discard(folder, upload, "it was abandoned")
    }
  })
}

// The row goes first, so that no row is ever left to vouch for bytes that are gone.
fn discard(folder: Folder, upload: Upload, reason: LogLine) {
  database.change(rules.no_caller(), (state, _) => state.discard(upload))
  Log.line("dropped revision {upload.manifest.revision} of {upload.manifest.name}: {reason}")
  folder.remove_log(upload)
}
