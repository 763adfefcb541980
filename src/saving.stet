// Makes a complete upload's finished file. Its pieces are put together in a scratch file, which is
// checked and then moved into place.
import io
import ./checksum { path_matches_manifest }
import ./folder { Folder }
import ./pieces
import ./state { Upload }

// Puts a complete upload's file in place, or returns false if it has the wrong checksum. It's safe
// to call again after a crash or a failure.
pub fn publish(folder: Folder, upload: Upload) -> Bool {
  // Only a file that has just passed the check is moved into place, or reported as being there.
  claim before io.rename_new(from, to, _) {
    to == folder.finished_path(upload.manifest)
      and last path_matches_manifest(from, upload.manifest) returned true
  }

  claim if succeeds and result {
    io.rename_new returned _
      or path_matches_manifest(folder.finished_path(upload.manifest), _) returned true
  }

  claim if succeeds and result { last path_matches_manifest(_, upload.manifest) returned true }

  // It only gives up on a log that's damaged, or a file that it has put together and found wrong.
  claim if fails pieces.Damaged(_) { pieces.assemble(upload: upload) failed pieces.Damaged(_) }
  claim if succeeds and not result {
    assemble(_, upload, _) returned _
      and last path_matches_manifest(_, upload.manifest) returned false
  }

  claim before path_matches_manifest(path, _) {
    path == folder.finished_path(upload.manifest) or assemble(_, upload, path) returned _
  }

  // Nothing is removed or created but its own scratch file, so a finished file is never replaced.
  claim before io.remove(path, _) { path == folder.whole_path(upload) }
  claim before io.create_new(path, _) { path == folder.whole_path(upload) }
  claim never uses files except [
    files.read,
    io.remove,
    io.create_new,
    io.File.write_at_yielding,
    io.File.sync,
    io.File.close,
    io.make_folders,
    io.rename_new,
    io.sync_parent,
  ]

  finished = folder.finished_path(upload.manifest)
  if io.exists(finished) {
    // Either an earlier try got this far, or some other file is in the way.
    if not path_matches_manifest(finished, upload.manifest) { fail io.error(finished, :exists) }
    io.sync_parent(finished)
    return true
  }

  whole = folder.whole_path(upload)
  assemble(folder, upload, whole) catch e {
    io.remove(whole)  // It may be what filled the disk.
    fail e
  }

  if not path_matches_manifest(whole, upload.manifest) {
    io.remove(whole)
    return false
  }

  // One call for each level, since a repeat after a failure only syncs the last name of its path.
  io.make_folders(folder.spreads)
  io.make_folders("{folder.spreads}/{upload.manifest.name}")
  io.rename_new(whole, finished)
  true
}

fn assemble(folder: Folder, upload: Upload, whole: Path) {
  // The file is made from the upload's own log, and is synced after its last write.
  claim before pieces.assemble(log, assembled, file) {
    assembled == upload
      and log.name == folder.log_path(upload).display()
      and file.name == whole.display()
  }

  claim if succeeds { upload.log_size == 0 or pieces.assemble returned _ }
  claim before io.File.write_at_yielding(_, _, _) { io.File.sync never called }
  claim if succeeds {
    any io.File.sync(file) returned _ { file.name == whole.display() }
  }

  folder.make_incoming()
  io.remove(whole)  // What an earlier try left may have been in a failed sync.
  file = io.create_new(whole, replacing: none)

  // An empty spread has had no chunk, so it has no log.
  if upload.log_size > 0 {
    pieces.assemble(io.open(folder.log_path(upload)), upload, file)
  }

  file.sync()
  file.close()
}
