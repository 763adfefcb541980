// Looks at the finished file when an announcement, ask or chunk comes for a revision that's saved.
import io
import ./folder { Folder }
import ./refusal { Refusal }
import ./saving
import ./spread { Chunk, Manifest }

// Whether this call has seen a file at the revision's path, or has put one there.
pub spec fn had_file(folder: Folder, manifest: Manifest) -> Bool {
  (any io.stat(path) returned found {
    path == folder.finished_path(manifest) and found?.kind == :file
  })
    or any saving.publish(used, upload) returned is_in_place {
      is_in_place and used == folder and upload.manifest == manifest
    }
}

// Refuses a saved revision that has no file at its path. One that the staff have edited will do.
pub fn check_in_place(folder: Folder, manifest: Manifest) {
  claim never uses files except [files.read]
  claim if succeeds { had_file(folder, manifest) }

  if io.stat(folder.finished_path(manifest))?.kind != :file { fail Refusal.unavailable }
}

// Compares a late chunk with the finished file, unless the staff have resized that. The caller has
// to have found the file there, as `check_in_place` does, since a missing one fails here as a disk
// error and not as `unavailable`.
pub fn compare_chunk(folder: Folder, chunk: Chunk) {
  claim never uses files except [files.read]
  claim every contents: List<u8> {
    path = folder.finished_path(chunk.manifest)
    if io.holds(path.display(), contents) and contents.size == chunk.manifest.size {
      agrees = contents[chunk.range.start..chunk.range.end] == chunk.bytes
      if succeeds { agrees } else if fails Refusal(_) { not agrees }
    }
  }

  // A file of another size isn't the one that was saved, so it never counts against a chunk.
  claim every contents: List<u8> {
    if io.holds(folder.finished_path(chunk.manifest).display(), contents) and fails Refusal(_) {
      contents.size == chunk.manifest.size
    }
  }

  path = folder.finished_path(chunk.manifest)
  file = io.open(path)
  if file.size() != chunk.manifest.size { return }
  held = file.read_exact(chunk.range.start, chunk.bytes.size) else fail io.error(path, :changed)
  if held != chunk.bytes { fail Refusal.contradiction }
}
