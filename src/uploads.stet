// Carries out announcements, asks and chunks. A reply is only given once what it reports is safely
// on disk.
import server/rules
import server/saved_state
import server/slots
import ./finished
import ./folder { Folder }
import ./gaps { Gaps }
import ./headers
import ./pieces
import ./protocol { Reply, UploadRequest }
import ./refusal { Refusal }
import ./saving
import ./spread { Chunk, Manifest, Range, RevisionKey }
import ./state { database, Progress, State, Upload }

const max_gaps = 65_536  // so that the list of them fits in one frame
const max_wait_for_turn = 1m

// Whether this is the file's upload, in the state as it was last read.
pub spec fn is_current(upload: Upload, manifest: Manifest) -> Bool {
  last saved_state.Database<State>.state returned stored
    and stored.uploads.row(manifest.key()) == upload
    and upload.manifest == manifest
}

// Whether the store has this very file as saved, or has just been made to.
spec fn is_saved(manifest: Manifest) -> Bool {
  (last saved_state.Database<State>.state returned stored
      and stored.saved.row(manifest.key()) == manifest)
    or any mark_saved(upload) returned _ { upload.manifest == manifest }
}

// Whether a change has kept every upload, other than the one with this key.
spec fn drops_none_but(dropped: RevisionKey?, before: State, after: State) -> Bool {
  every key: RevisionKey {
    if before.uploads.row(key) is not none and dropped != key { after.uploads.row(key) is not none }
  }
}

pub fn run(folder: Folder, request: UploadRequest) -> Reply {
  // A reply tells the client about its own file, just as that's stored.
  claim if succeeds {
    match result {
      :gaps(ranges) => request is not :chunk(_)
        and last settle(_, _) returned :under_way(upload)
        and is_current(upload, request.manifest())
        and ranges == upload.gaps.ranges
      :stored => request is :chunk(chunk) and record_arrival(chunk, _) returned _
      :saved => is_saved(request.manifest())
      :page(_) | :bytes(_) | :refused(_) => false
    }
  }

  // A client that's told `saved` may delete its own copy, so the record of a save isn't enough.
  claim if succeeds and result is :saved { finished.had_file(folder, request.manifest()) }

  claim before in_turn(locked, _) { locked == request.manifest() }

  // No request is carried out until it has restarted its upload's 30 days.
  claim before settle(_, manifest) {
    manifest == request.manifest() and mark_active(request) returned _
  }

  manifest = request.manifest()
  in_turn(manifest, () => {
    mark_active(request)
    match request {
      :announce(_) | :ask(_) => report(folder, manifest)
      :chunk(chunk) => receive(folder, chunk)
    }
  })
}

// This also writes the row afresh. So if an earlier change to it failed but still reached the disk,
// that one can't come back after a crash and vouch for pieces that were cut off since.
fn mark_active(request: UploadRequest) {
  // Only an announcement starts an upload, and it always gets a new id.
  claim before State.announce(_, manifest, id) {
    request == :announce(manifest) and saved_state.Tx.new_id returned id
  }

  claim if succeeds {
    any State.mark_active(_, manifest) returned _ { manifest == request.manifest() }
  }

  database.change(rules.no_caller(), (state, tx) => {
    claim drops_none_but(none, old state, state)
    claim state.hours_run == old state.hours_run

    // A request for a number that's taken describes the file that has it, and changes no upload.
    claim if fails Refusal(:revision_taken(holder)) {
      (old state).is_taken_by(request.manifest(), holder)
        and every key: RevisionKey { state.uploads.row(key) == (old state).uploads.row(key) }
    }

    // Drawing an id is a write, and nothing is written for a revision that's saved.
    if request is :announce(manifest) and not state.saved.has(manifest.key()) {
      state.announce(manifest, tx.new_id())
    }

    state.mark_active(request.manifest())
  })
}

// Work on one revision takes turns, because it reads the revision's row, waits for the disk, and
// then writes the row. No turn is held while a client is being read from or written to.
//
// The whole program's slots share one set of keys. These begin with a digit and those in
// fetching.stet with "check", so they can't clash, whatever a spread's name is.
fn in_turn<R, E>(manifest: Manifest, work: fn() -> R fails E) -> R fails E | Refusal {
  slots.run_when_free("{manifest.revision} {manifest.name}", () => 1, max_wait_for_turn, work)
    else fail Refusal.try_later
}

fn report(folder: Folder, manifest: Manifest) -> Reply {
  match settle(folder, manifest) {
    :under_way(upload) => :gaps(upload.gaps.ranges)
    :saved => :saved
  }
}

// Two rules in main.stet are like the claims here on `record_arrival` and `pieces.add_chunk`, but
// neither pair implies the other. Those cover every caller, and say that the steps share one turn.
// These say that the chunk is the very one that was received, and that the log is its upload's.
fn receive(folder: Folder, chunk: Chunk) -> Reply {
  // A chunk is recorded only once it's on disk, and acknowledged only once it's recorded.
  claim before record_arrival(recorded, log_size) {
    recorded == chunk and pieces.add_chunk(chunk: chunk) returned log_size
  }

  claim if succeeds and result is :stored { record_arrival(chunk, _) returned _ }

  // No chunk is accepted without being compared with what's held.
  claim if succeeds {
    pieces.add_chunk(chunk: chunk) returned _ or finished.compare_chunk(_, chunk) returned _
  }

  // It's only compared with a finished file that has just been found in place.
  claim before finished.compare_chunk(_, _) { finished.had_file(folder, chunk.manifest) }

  // It's written to the log of its own file's upload.
  claim before pieces.add_chunk(path, upload, added, _) {
    added == chunk and is_current(upload, chunk.manifest) and path == folder.log_path(upload)
  }

  claim before pieces.add_chunk(_, upload, _, _) {
    check_gap_limit(upload.gaps, chunk.range) returned _
  }

  :under_way(upload) = settle(folder, chunk.manifest) else {
    finished.compare_chunk(folder, chunk)
    return :saved
  }

  check_gap_limit(upload.gaps, chunk.range)
  if upload.log_size == 0 { folder.make_incoming() }

  // The bytes go first. A crash between these two steps leaves them in a gap, to be sent again.
  log_size = headers.with_known(upload.id, known => {
    pieces.add_chunk(folder.log_path(upload), upload, chunk, edit known)
  }) catch pieces.Damaged(_) {
    refuse_damaged(folder, upload)
  }

  record_arrival(chunk, log_size)
  if settle(folder, chunk.manifest) is :saved { :saved } else { :stored }
}

fn check_gap_limit(gaps: Gaps, range: Range) {
  claim fails == (gaps.without(range).ranges.size > 65_536)

  // An upload that's at the limit isn't stuck, since any gap can be filled from either end.
  claim if gaps.ranges.size <= 65_536 and not gaps.is_split_by(range) { succeeds }

  if gaps.without(range).ranges.size > max_gaps { fail Refusal.too_many_gaps }
}

fn record_arrival(chunk: Chunk, log_size: Size) {
  // The range that leaves the gaps is the chunk's own.
  claim before State.record_arrival(_, manifest, range, size) {
    manifest == chunk.manifest and range == chunk.range and size == log_size
  }

  claim if succeeds { State.record_arrival returned _ }

  database.change(rules.no_caller(), (state, _) => {
    claim drops_none_but(none, old state, state)
    claim state.hours_run == old state.hours_run

    state.record_arrival(chunk.manifest, chunk.range, log_size)
  })
}

// Returns how far the file has got, after saving it if it's complete, or dropping it if it can
// never be. Announcements, asks, chunks and the sweep all call this, so whichever comes next picks
// up a save that was interrupted. Lists and fetches don't, since they change nothing.
fn settle(folder: Folder, manifest: Manifest) -> Progress {
  claim if succeeds {
    match result {
      :under_way(found) => is_current(found, manifest) and not found.gaps.is_empty()
      :saved => is_saved(manifest) and finished.had_file(folder, manifest)
    }
  }

  :under_way(upload) = database.state().progress(manifest) else {
    finished.check_in_place(folder, manifest)
    return :saved
  }

  if not spread.can_be_saved(manifest.name) {
    drop_upload(folder, upload, "its name can't be saved")  // An earlier version accepted it.
    fail Refusal.bad_name
  }

  if folder.has_lost_bytes(upload) {
    drop_upload(folder, upload, "its pieces are no longer on disk")
    fail Refusal.not_announced
  }

  if not upload.gaps.is_empty() { return :under_way(upload) }

  is_in_place = saving.publish(folder, upload) catch pieces.Damaged(_) {
    refuse_damaged(folder, upload)
  }

  if not is_in_place {
    drop_upload(folder, upload, "its checksum is wrong")
    fail Refusal.bad_checksum
  }

  mark_saved(upload)
  Log.line("saved revision {manifest.revision} of {manifest.name}")
  folder.remove_log(upload) catch e { Log.line("can't remove a saved upload's pieces yet: {e}") }
  :saved
}

fn mark_saved(upload: Upload) {
  claim before State.mark_saved(_, saved) { saved == upload }
  claim if succeeds { State.mark_saved returned _ }

  database.change(rules.no_caller(), (state, _) => {
    claim drops_none_but(upload.manifest.key(), old state, state)
    claim state.hours_run == old state.hours_run

    state.mark_saved(upload)
  })
}

// Saves a revision if it's complete, and drops it if it's abandoned. Like a request, it also drops
// one whose name can't be saved, whose log is gone or cut short, or that's complete and turns out
// to have a damaged log or the wrong checksum.
pub fn tidy(folder: Folder, manifest: Manifest) {
  claim before in_turn(locked, _) { locked == manifest }
  claim before settle(_, settled) { settled == manifest }
  claim before Upload.is_abandoned(_, hours_run) {
    any saved_state.Database<State>.state returned stored { hours_run == stored.hours_run }
  }

  in_turn(manifest, () => {
    hours_run = database.state().hours_run
    if settle(folder, manifest) is :under_way(upload) and upload.is_abandoned(hours_run) {
      drop_upload(folder, upload, "it was abandoned")
    }
  })
}

fn refuse_damaged(folder: Folder, upload: Upload) -> never {
  drop_upload(folder, upload, "its log is damaged")
  fail Refusal.not_announced
}

// The row goes first, so that no row is ever left to vouch for bytes that are gone.
fn drop_upload(folder: Folder, upload: Upload, reason: LogLine) {
  record_drop(upload)
  Log.line("dropped revision {upload.manifest.revision} of {upload.manifest.name}: {reason}")
  folder.remove_log(upload)
}

fn record_drop(upload: Upload) {
  claim before State.record_drop(_, dropped) { dropped == upload }
  claim if succeeds { State.record_drop returned _ }

  database.change(rules.no_caller(), (state, _) => {
    claim drops_none_but(upload.manifest.key(), old state, state)
    claim state.hours_run == old state.hours_run

    state.record_drop(upload)
  })
}

// Records that the server has run for another hour.
pub fn count_hour() {
  database.change(rules.no_caller(), (state, tx) => {
    claim drops_none_but(none, old state, state)
    claim state.hours_run == old state.hours_run + 1

    tx.allow_when_full()  // Abandoned uploads may be what has filled the disk.
    state.count_hour()
  })
}
