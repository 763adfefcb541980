// Where the spreads' bytes are on disk. An upload's pieces are in incoming/ID. They're put together
// in incoming/ID.whole, which is checked and then moved to spreads/NAME/rREVISION-NAME.
import io
import system
import tasks
import ./checksum { path_matches_manifest }
import ./pieces
import ./refusal { Refusal }
import ./spread { Chunk, Manifest, Range }
import ./state { Upload }

pub type Folder { incoming: Path, spreads: Path }

pub fn Folder.open(data: Path) -> Folder {
  folder = Folder { incoming: "{data}/incoming", spreads: "{data}/spreads" }
  folder.make_incoming()
  folder
}

// This is called again before an upload's first file is made, in case the folder has been deleted.
pub fn Folder.make_incoming(self) {
  claim never uses files except [io.make_folders]

  io.make_folders(@incoming)
}

pub fn Folder.log_path(self, upload: Upload) -> Path { "{@incoming}/{upload.id}" }

pub fn Folder.whole_path(self, upload: Upload) -> Path { "{@incoming}/{upload.id}.whole" }

// Whether something else has removed or cut short the upload's log, as a partial restore might.
pub fn Folder.has_lost_bytes(self, upload: Upload) -> Bool {
  claim if succeeds {
    any io.stat(path) returned found {
      path == @log_path(upload)
        and result
          == if found is some(log) { log.size < upload.log_size } else { upload.log_size > 0 }
    }
  }

  (io.stat(@log_path(upload))?.size else 0) < upload.log_size
}

pub fn Folder.finished_path(self, manifest: Manifest) -> Path {
  "{@spreads}/{manifest.name}/r{manifest.revision}-{manifest.name}"
}

// ## Finished files

// Whether this call has seen a file at the revision's path, or has put one there.
pub spec fn Folder.had_file(self, manifest: Manifest) -> Bool {
  (any io.stat(path) returned found { path == @finished_path(manifest) and found?.kind == :file })
    or any Folder.publish(folder, upload) returned is_in_place {
      is_in_place and folder == self and upload.manifest == manifest
    }
}

// Puts a complete upload's file in place, or returns false if it has the wrong checksum. It's safe
// to call again after a crash or a failure.
pub fn Folder.publish(self, upload: Upload) -> Bool {
  // Only a file that has just passed the check is moved into place, or reported as being there.
  claim before io.rename_new(from, to, _) {
    to == @finished_path(upload.manifest)
      and last path_matches_manifest(from, upload.manifest) returned true
  }

  claim if succeeds and result {
    io.rename_new returned _
      or path_matches_manifest(@finished_path(upload.manifest), _) returned true
  }

  claim if succeeds and result { last path_matches_manifest(_, upload.manifest) returned true }

  // It only gives up on a log that's damaged, or a file that it has put together and found wrong.
  claim if fails pieces.Damaged(_) { pieces.assemble(upload: upload) failed pieces.Damaged(_) }
  claim if succeeds and not result {
    Folder.assemble(_, upload, _) returned _
      and last path_matches_manifest(_, upload.manifest) returned false
  }

  claim before path_matches_manifest(path, _) {
    path == @finished_path(upload.manifest) or Folder.assemble(_, upload, path) returned _
  }

  // Nothing is removed or created but its own scratch file, so a finished file is never replaced.
  claim before io.remove(path, _) { path == @whole_path(upload) }
  claim before io.create_new(path, _) { path == @whole_path(upload) }
  claim never uses files except [
    files.read,
    io.remove,
    io.create_new,
    io.File.write_at_yielding,
    io.File.sync,
    io.File.close,
    io.make_folders,
    io.rename_new,
    io.sync_parent,
  ]

  finished = @finished_path(upload.manifest)
  if io.exists(finished) {
    // Either an earlier try got this far, or some other file is in the way.
    if not path_matches_manifest(finished, upload.manifest) { fail io.error(finished, :exists) }
    io.sync_parent(finished)
    return true
  }

  whole = @whole_path(upload)
  @assemble(upload, whole) catch e {
    io.remove(whole)  // It may be what filled the disk.
    fail e
  }

  if not path_matches_manifest(whole, upload.manifest) {
    io.remove(whole)
    return false
  }

  // One call for each level, since a repeat after a failure only syncs the last name of its path.
  io.make_folders(@spreads)
  io.make_folders("{@spreads}/{upload.manifest.name}")
  io.rename_new(whole, finished)
  true
}

fn Folder.assemble(self, upload: Upload, whole: Path) {
  // The file is made from the upload's own log, and is synced after its last write.
  claim before pieces.assemble(log, assembled, file) {
    assembled == upload and log.name == @log_path(upload).display() and file.name == whole.display()
  }

  claim if succeeds { upload.log_size == 0 or pieces.assemble returned _ }
  claim before io.File.write_at_yielding(_, _, _) { io.File.sync never called }
  claim if succeeds {
    any io.File.sync(file) returned _ { file.name == whole.display() }
  }

  @make_incoming()
  io.remove(whole)  // What an earlier try left may have been in a failed sync.
  file = io.create_new(whole, replacing: none)

  // An empty spread has had no chunk, so it has no log.
  if upload.log_size > 0 { pieces.assemble(io.open(@log_path(upload)), upload, file) }
  file.sync()
  file.close()
}

// Refuses a saved revision that has no file at its path. One that the staff have edited will do.
pub fn Folder.check_in_place(self, manifest: Manifest) {
  claim never uses files except [files.read]
  claim if succeeds { @had_file(manifest) }

  if io.stat(@finished_path(manifest))?.kind != :file { fail Refusal.unavailable }
}

// Compares a late chunk with the finished file, unless the staff have resized that.
pub fn Folder.check_against_finished(self, chunk: Chunk) {
  claim never uses files except [files.read]
  claim every contents: List<u8> {
    path = @finished_path(chunk.manifest)
    if io.holds(path.display(), contents) and contents.size == chunk.manifest.size {
      agrees = contents[chunk.range.start..chunk.range.end] == chunk.bytes
      if succeeds { agrees } else if fails Refusal(_) { not agrees }
    }
  }

  // A file of another size isn't the one that was saved, so it never counts against a chunk.
  claim every contents: List<u8> {
    if io.holds(@finished_path(chunk.manifest).display(), contents) and fails Refusal(_) {
      contents.size == chunk.manifest.size
    }
  }

  path = @finished_path(chunk.manifest)
  file = io.open(path)
  if file.size() != chunk.manifest.size { return }
  held = file.read_exact(chunk.range.start, chunk.bytes.size) else fail io.error(path, :changed)
  if held != chunk.bytes { fail Refusal.contradiction }
}

// ## Clearing away

pub fn Folder.remove_log(self, upload: Upload) {
  claim before io.remove(path, _) { path == @log_path(upload) }
  claim never uses files except [io.remove]

  io.remove(@log_path(upload))
}

// Removes the files of uploads that are gone, which a crash can leave.
pub fn Folder.remove_strays(self, ids_in_use: fn() -> Set<Text>) {
  // An upload's row is saved before its files are made. So the files have to be listed first, or a
  // new upload's could be taken for strays.
  names = io.list_names(@incoming)
  ids = ids_in_use()
  for name in names {
    id = name.trim_suffix(".whole")
    if is_upload_id(id) and not ids.has(id) {
      @remove_stray(name) catch e { Log.line("can't remove a stray file: {e}") }
    }
  }
}

// Whether it's like the ids that `Tx.new_id` makes. Any other file isn't the server's to remove.
fn is_upload_id(text: Str) -> Bool {
  text.size == 32 and text.bytes.all(byte => byte is '0'..='9' | 'a'..='f')
}

fn Folder.remove_stray(self, name: Str) { io.remove("{@incoming}/{name}") }
