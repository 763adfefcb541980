// The work that no client asks for: finishing saves that were interrupted, and clearing away
// abandoned uploads. It runs at each start and then hourly, so whatever fails is tried again.
import tasks
import ./folder { Folder }
import ./refusal { Refusal }
import ./state { database }
import ./uploads

pub fn run(folder: Folder) {
  loop {
    tidy_uploads(folder)
    remove_strays(folder) catch e { Log.line("can't remove stray files: {e}") }
    if tasks.sleep(1h) is not :woke { return }
  }
}

fn tidy_uploads(folder: Folder) {
  for manifest in database.state().uploads.all().map(row => row.value().manifest) {
    if not tasks.yield_now() { return }
    uploads.tidy(folder, manifest) catch e {
      // A refusal means that the revision is busy, or has been dropped.
      if e is not Refusal(_) {
        Log.line("can't tidy revision {manifest.revision} of {manifest.name}: {e}")
      }
    }
  }
}

// Removes the partial files that no upload has, which a crash can leave.
fn remove_strays(folder: Folder) {
  // An upload's row is saved before its file is made. So the files have to be listed first, or a
  // new upload's could be taken for a stray.
  ids = folder.partial_ids()
  in_use = Set.of(database.state().uploads.all().map(row => row.value().id))
  for id in ids {
    if not in_use.has(id) { folder.remove_partial(id) }
  }
}
