// What the server knows about each revision.
import server/saved_state
import server/store
import ./gaps { Gaps }
import ./refusal { Refusal }
import ./spread { Manifest, RevisionKey }

const max_uploads = 10_000

// A revision that has been announced, and isn't saved yet.
pub data Upload { manifest: Manifest, gaps: Gaps }

pub type State { uploads: store.Table<RevisionKey, Upload> = store.Table(max_rows: max_uploads) }

pub State is store.Tables

pub const database = saved_state.Database<State>.new()

pub State is saved_state.Stored {
  // This runs after every change, and nothing is saved if a rule is broken.
  fn rules(before: State, after: State, edit tx: saved_state.Tx) {
    keeps_manifest = after.uploads.all_changes(before.uploads, (_, was, now) => {
      was is none or now is none or was?.manifest == now?.manifest
    })

    tx.guard_rule("an upload's manifest never changes", keeps_manifest)
  }
}

// Starts an upload, or returns the one that's under way for the same file.
pub fn State.announce(edit self, manifest: Manifest) -> Upload fails Refusal {
  upload = @uploads.get(manifest.key()) else Upload { manifest, gaps: Gaps(manifest.size) }
  if upload.manifest != manifest { fail Refusal.revision_taken }
  @uploads.put(manifest.key(), upload)
  upload
}
