// The work that no client asks for: finishing saves that were interrupted, and clearing away
// abandoned uploads. It runs at each start and then hourly, so whatever fails is tried again.
import io
import tasks
import server/saved_state
import ./folder { Folder }
import ./refusal { Refusal }
import ./spread { RevisionKey }
import ./state { database, State }
import ./uploads

pub fn run(folder: Folder) {
  loop {
    tidy_uploads(folder)
    remove_strays(folder) catch e { Log.line("can't look for stray files: {e}") }
    if tasks.sleep(1h) is not :woke { return }
    uploads.count_hour() catch e { Log.line("can't count the last hour: {e}") }
  }
}

fn tidy_uploads(folder: Folder) {
  for manifest in database.state().uploads.all().map(row => row.value().manifest) {
    if not tasks.yield_now() { return }
    uploads.tidy(folder, manifest) catch e {
      // A refusal means that the revision is busy, or has been dropped.
      if e is not Refusal(_) {
        Log.line("can't tidy revision {manifest.revision} of {manifest.name}: {e}")
      }
    }
  }
}

fn remove_strays(folder: Folder) {
  // A file is only removed if no upload had its id, in the state as it was after the listing.
  claim before saved_state.Database.state(_) { io.list_names returned _ }
  claim before Folder.remove_stray(_, name) {
    last saved_state.Database<State>.state returned stored
      and every key: RevisionKey { stored.uploads.row(key)?.id != name.trim_suffix(".whole") }
  }

  folder.remove_strays(ids_in_use)
}

fn ids_in_use() -> Set<Text> {
  claim last saved_state.Database<State>.state returned stored and every key: RevisionKey {
    if stored.uploads.row(key) is some(upload) { result.has(upload.id) }
  }

  var ids = Set<Text>()
  for row in database.state().uploads.all() { ids.add(row.value().id) }
  ids
}
