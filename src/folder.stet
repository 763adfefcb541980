// Where the spreads' bytes are on disk. An upload's pieces are in incoming/ID. They're put together
// in incoming/ID.whole, which is checked and then moved to spreads/NAME/rREVISION-NAME.
import io
import ./spread { Manifest }
import ./state { Upload }

pub type Folder { pub readonly incoming: Path, pub readonly spreads: Path }

pub fn Folder.open(data: Path) -> Folder {
  folder = Folder { incoming: "{data}/incoming", spreads: "{data}/spreads" }
  folder.make_incoming()
  folder
}

// This is called again before an upload's first file is made, in case the folder has been deleted.
pub fn Folder.make_incoming(self) {
  claim never uses files except [io.make_folders]

  io.make_folders(@incoming)
}

pub fn Folder.log_path(self, upload: Upload) -> Path { "{@incoming}/{upload.id}" }

pub fn Folder.whole_path(self, upload: Upload) -> Path { "{@incoming}/{upload.id}.whole" }

pub fn Folder.finished_path(self, manifest: Manifest) -> Path {
  "{@spreads}/{manifest.name}/r{manifest.revision}-{manifest.name}"
}

// Whether something else has removed or cut short the upload's log, as a partial restore might.
pub fn Folder.has_lost_bytes(self, upload: Upload) -> Bool {
  claim if succeeds {
    any io.stat(path) returned found {
      path == @log_path(upload)
        and result
          == if found is some(log) { log.size < upload.log_size } else { upload.log_size > 0 }
    }
  }

  (io.stat(@log_path(upload))?.size else 0) < upload.log_size
}

pub fn Folder.remove_log(self, upload: Upload) {
  claim before io.remove(path, _) { path == @log_path(upload) }
  claim never uses files except [io.remove]

  io.remove(@log_path(upload))
}
