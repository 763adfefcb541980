// Removes the files in incoming/ that belong to uploads which are gone, as a crash can leave them.
import io
import server/saved_state
import ./folder { Folder }
import ./spread { RevisionKey }
import ./state { database, State }

pub fn remove_all(folder: Folder) {
  // A file is only removed if no upload had its id, in the state as it was after the listing.
  claim before saved_state.Database.state(_) { io.list_names returned _ }
  claim before remove_file(_, name) {
    last saved_state.Database<State>.state returned stored
      and every key: RevisionKey { stored.uploads.row(key)?.id != name.trim_suffix(".whole") }
  }

  // An upload's row is saved before its files are made. So the files have to be listed first, or a
  // new upload's could be taken for strays.
  names = io.list_names(folder.incoming)
  ids = ids_in_use()
  for name in names {
    id = name.trim_suffix(".whole")
    if is_upload_id(id) and not ids.has(id) {
      remove_file(folder, name) catch e { Log.line("can't remove a stray file: {e}") }
    }
  }
}

fn ids_in_use() -> Set<Text> {
  claim last saved_state.Database<State>.state returned stored and every key: RevisionKey {
    if stored.uploads.row(key) is some(upload) { result.has(upload.id) }
  }

  var ids = Set<Text>()
  for row in database.state().uploads.all() { ids.add(row.value().id) }
  ids
}

// Whether it's like the ids that `Tx.new_id` makes. Any other file isn't the server's to remove.
fn is_upload_id(text: Str) -> Bool {
  text.size == 32 and text.bytes.all(byte => byte is '0'..='9' | 'a'..='f')
}

fn remove_file(folder: Folder, name: Str) { io.remove("{folder.incoming}/{name}") }
