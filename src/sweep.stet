// The work that no client asks for: finishing saves that were interrupted, removing stray files,
// and dropping each upload that's abandoned, has a name that can't be saved, has a lost or damaged
// log, or has the wrong checksum. It runs at each start and then hourly, so whatever fails is tried
// again.
import tasks
import ./folder { Folder }
import ./refusal { Refusal }
import ./state { database }
import ./strays
import ./uploads

pub fn run(folder: Folder) {
  loop {
    tidy_uploads(folder)
    strays.remove_all(folder) catch e { Log.line("can't look for stray files: {e}") }
    if tasks.sleep(1h) is not :woke { return }
    uploads.count_hour() catch e { Log.line("can't count the last hour: {e}") }
  }
}

fn tidy_uploads(folder: Folder) {
  for manifest in database.state().uploads.all().map(row => row.value().manifest) {
    if not tasks.yield_now() { return }
    uploads.tidy(folder, manifest) catch e {
      // A refusal means that the revision is busy, or has been dropped.
      if e is not Refusal(_) {
        Log.line("can't tidy revision {manifest.revision} of {manifest.name}: {e}")
      }
    }
  }
}
