// Where the spreads' bytes are on disk. An upload's pieces are in incoming/ID. They're put together
// in incoming/ID.whole, which is checked and then moved to spreads/NAME/rREVISION-NAME.
import io
import system
import tasks
import ./pieces
import ./spread { Chunk, Manifest, Range }
import ./state { Upload }

pub type Folder { pub readonly incoming: Path, pub readonly spreads: Path }

pub fn Folder.open(data: Path) -> Folder {
  folder = Folder { incoming: "{data}/incoming", spreads: "{data}/spreads" }
  folder.make_incoming()
  folder
}

// This is called again before an upload's first file is made, in case the folder has been deleted.
pub fn Folder.make_incoming(self) {
  claim never uses files except [io.make_folders]

  io.make_folders(@incoming)
}

pub fn Folder.log_path(self, upload: Upload) -> Path { "{@incoming}/{upload.id}" }

pub fn Folder.whole_path(self, upload: Upload) -> Path { "{@incoming}/{upload.id}.whole" }

// Whether something else has removed or cut short the upload's log, as a partial restore might.
pub fn Folder.has_lost_bytes(self, upload: Upload) -> Bool {
  claim if succeeds {
    any io.stat(path) returned found {
      path == @log_path(upload)
        and result
          == if found is some(log) { log.size < upload.log_size } else { upload.log_size > 0 }
    }
  }

  (io.stat(@log_path(upload))?.size else 0) < upload.log_size
}

pub fn Folder.finished_path(self, manifest: Manifest) -> Path {
  "{@spreads}/{manifest.name}/r{manifest.revision}-{manifest.name}"
}

// ## Clearing away

pub fn Folder.remove_log(self, upload: Upload) {
  claim before io.remove(path, _) { path == @log_path(upload) }
  claim never uses files except [io.remove]

  io.remove(@log_path(upload))
}

// Removes the files of uploads that are gone, which a crash can leave.
pub fn Folder.remove_strays(self, ids_in_use: fn() -> Set<Text>) {
  // An upload's row is saved before its files are made. So the files have to be listed first, or a
  // new upload's could be taken for strays.
  names = io.list_names(@incoming)
  ids = ids_in_use()
  for name in names {
    id = name.trim_suffix(".whole")
    if is_upload_id(id) and not ids.has(id) {
      @remove_stray(name) catch e { Log.line("can't remove a stray file: {e}") }
    }
  }
}

// Whether it's like the ids that `Tx.new_id` makes. Any other file isn't the server's to remove.
fn is_upload_id(text: Str) -> Bool {
  text.size == 32 and text.bytes.all(byte => byte is '0'..='9' | 'a'..='f')
}

fn Folder.remove_stray(self, name: Str) { io.remove("{@incoming}/{name}") }
