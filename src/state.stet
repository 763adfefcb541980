// What the server knows about each revision.
import server/saved_state
import server/store
import ./gaps { Gaps }
import ./refusal { Holder, Refusal }
import ./spread { Manifest, Range, RevisionKey }

const max_uploads = 10_000
const max_quiet_hours = 24 * 30  // longer than any holiday within a school year

// A revision that has been announced, and isn't saved yet. Its id names the file that holds its
// bytes, and is never used again, so it can't come upon bytes that an earlier upload left.
pub data Upload {
  id: Text,
  manifest: Manifest,
  gaps: Gaps,
  log_size: Size = 0,     // how much of that file counts (see pieces.stet)
  active_hour: Size = 0,  // what `State.hours_run` was at its last announcement, ask or chunk
}

// An earlier version stored the clock's time in `last_active`, which `active_hour` has replaced.
// Naming it here lets that version's data still open, without the field.
pub Upload is store.Row { removed = ["last_active"] }

// An upload that has all of its bytes is never abandoned, since it's only waiting for the server.
pub fn Upload.is_abandoned(self, hours_run: Size) -> Bool {
  claim result == (hours_run - @active_hour > 24 * 30 and any at: Int { @gaps.has(at) })

  // The hour that the last request came in wasn't a quiet one.
  not @gaps.is_empty() and hours_run - @active_hour > max_quiet_hours
}

pub type Progress = under_way(Upload) | saved

pub type State {
  pub readonly uploads: store.Table<RevisionKey, Upload> = store.Table(max_rows: max_uploads),
  pub readonly saved: store.Table<RevisionKey, Manifest> = store.Table(),

  // Uploads age by this and not by the machine's clock, which can be years out either way.
  pub readonly hours_run: Size = 0,
}

pub State is store.Tables

pub const database = saved_state.Database<State>.new()

pub State is saved_state.Stored {
  // This runs after every change, and nothing is saved if a rule is broken.
  fn rules(before: State, after: State, edit tx: saved_state.Tx) {
    is_same_upload = after.uploads.all_changes(before.uploads, (_, was, now) => {
      was is none or now is none or (was?.manifest == now?.manifest and was?.id == now?.id)
    })

    kept_upload = tx.keeps_rule("an upload's manifest and id never change", is_same_upload)
    proved require kept_upload

    saved_are_fixed = after.saved.all_old_rows(before.saved, _ => false)
    kept_saved = tx.keeps_rule("a saved revision is never changed or forgotten", saved_are_fixed)
    proved require kept_saved

    was_complete = after.saved.all_new_values(
      before.saved,
      saved => saved,
      saved => {
        before.uploads.get(saved.key()) is some(upload)
          and upload.manifest == saved
          and upload.gaps.is_empty()
      },
    )

    tx.guard_rule("only an upload that has all of its bytes becomes saved", was_complete)

    // This one is only proved, since testing it would walk up to 65,536 gaps at every request.
    if not tx.skips_proof {
      proved require no_upload_goes_back(before, after)
    }
  }
}

// A byte that an upload holds is never missing from it again, and its last request is never
// backdated.
spec fn no_upload_goes_back(before: State, after: State) -> Bool {
  every key: RevisionKey {
    if before.uploads.row(key) is some(was) and after.uploads.row(key) is some(now) {
      (now.active_hour == was.active_hour or now.active_hour == after.hours_run) and every at: Int {
        if now.gaps.has(at) { was.gaps.has(at) }
      }
    }
  }
}

// Whether some other file has this manifest's revision number, and these are all its details.
pub spec fn State.is_taken_by(self, manifest: Manifest, holder: Holder) -> Bool {
  match holder {
    :saved(size, checksum) => @saved.row(manifest.key()) is some(other)
      and other != manifest
      and size == other.size
      and checksum == other.checksum
    :unfinished(size, missing) => @saved.row(manifest.key()) is none
      and @uploads.row(manifest.key()) is some(other)
      and other.manifest != manifest
      and size == other.manifest.size
      and missing == other.gaps.ranges.sum(gap => gap.end - gap.start)
  }
}

// How far exactly this file has got.
pub fn State.progress(self, manifest: Manifest) -> Progress fails Refusal {
  // A request never reaches another file's upload, or is told that another file's save is its own.
  claim if succeeds {
    match result {
      :under_way(upload) => upload.manifest == manifest and @uploads.get(manifest.key()) == upload
      :saved => @saved.get(manifest.key()) == manifest
    }
  }

  // And it's only refused if its own file isn't there.
  claim if fails {
    @saved.get(manifest.key()) != manifest
      and (@saved.has(manifest.key()) or @uploads.get(manifest.key())?.manifest != manifest)
  }

  claim if fails :revision_taken(holder) { @is_taken_by(manifest, holder) }

  if @saved.get(manifest.key()) is some(saved) {
    if saved != manifest {
      fail Refusal.revision_taken(:saved(size: saved.size, checksum: saved.checksum))
    }

    return :saved
  }

  :under_way(@upload(manifest))
}

fn State.upload(self, manifest: Manifest) -> Upload fails Refusal {
  upload = @uploads.get(manifest.key()) else fail Refusal.not_announced
  if upload.manifest != manifest {
    missing = upload.gaps.byte_count()
    fail Refusal.revision_taken(:unfinished(size: upload.manifest.size, missing: missing))
  }

  upload
}

// Starts an upload, unless its revision number is already in use.
pub fn State.announce(edit self, manifest: Manifest, new_id: Str) {
  claim if (old @saved).has(manifest.key()) or (old @uploads).has(manifest.key()) {
    @uploads.get(manifest.key()) == (old @uploads).get(manifest.key())
  } else {
    @uploads.get(manifest.key()) is some(started)
      and started.manifest == manifest
      and started.id == new_id
      and started.log_size == 0
      and started.active_hour == @hours_run
      and every at: Int { started.gaps.has(at) == (0 <= at < manifest.size) }
  }

  claim @uploads.differs_only_at(old @uploads, manifest.key())

  if @saved.has(manifest.key()) or @uploads.has(manifest.key()) { return }
  upload = Upload { id: new_id, manifest, gaps: Gaps(manifest.size), active_hour: @hours_run }
  @uploads.insert(manifest.key(), upload)
}

pub fn State.mark_active(edit self, manifest: Manifest) {
  // Only the time changes, and only in the upload of exactly this file.
  claim every key: RevisionKey {
    if succeeds and key == manifest.key() and not @saved.has(key) {
      (old @uploads).get(key) is some(was)
        and was.manifest == manifest
        and @uploads.get(key) == Upload { ..was, active_hour: @hours_run }
    } else {
      @uploads.get(key) == (old @uploads).get(key)
    }
  }

  claim succeeds == ((old self).progress(manifest) succeeds)
  claim if fails :revision_taken(holder) { (old self).is_taken_by(manifest, holder) }

  if @progress(manifest) is :under_way(upload) {
    @uploads.put(manifest.key(), Upload { ..upload, active_hour: @hours_run })
  }
}

// Records that the chunk's bytes are on disk, in a log of this size.
pub fn State.record_arrival(edit self, manifest: Manifest, range: Range, log_size: Size) {
  claim succeeds == ((old @uploads).get(manifest.key())?.manifest == manifest)
  claim if succeeds {
    (old @uploads).get(manifest.key()) is some(was)
      and @uploads.get(manifest.key()) is some(now)
      and now.log_size == log_size
      and now.active_hour == was.active_hour
      and every at: Int {
        now.gaps.has(at) == (was.gaps.has(at) and not (range.start <= at < range.end))
      }
  }

  // No other revision is touched.
  claim every key: RevisionKey {
    if key != manifest.key() { @uploads.get(key) == (old @uploads).get(key) }
  }

  upload = @upload(manifest)
  @uploads.put(manifest.key(), Upload { ..upload, gaps: upload.gaps.without(range), log_size })
}

pub fn State.mark_saved(edit self, upload: Upload) {
  claim @saved.get(upload.manifest.key()) == upload.manifest
  claim not @uploads.has(upload.manifest.key())
  claim @saved.differs_only_at(old @saved, upload.manifest.key())
  claim @uploads.differs_only_at(old @uploads, upload.manifest.key())

  @uploads.remove(upload.manifest.key())
  @saved.insert(upload.manifest.key(), upload.manifest)
}

// Records that an upload is dropped, which frees its revision number.
pub fn State.record_drop(edit self, upload: Upload) {
  claim not @uploads.has(upload.manifest.key())
  claim @uploads.differs_only_at(old @uploads, upload.manifest.key())

  @uploads.remove(upload.manifest.key())
}

pub fn State.count_hour(edit self) {
  claim @hours_run == old @hours_run + 1

  @hours_run += 1
}
