// The spreads' bytes on disk. An upload's are in incoming/ID, each at its own offset, until that
// file is moved to spreads/NAME/rREVISION-NAME.
//
// A partial file may also have bytes that were never acknowledged, as after a crash. So only the
// upload's gaps say what's held, and what the file has in a gap is never looked at.
import io
import sha256
import tasks
import ./refusal { Refusal }
import ./spread { Chunk, Manifest, Range }
import ./state { Upload }

pub type Folder { incoming: Path, spreads: Path }

pub fn Folder.open(data: Path) -> Folder {
  folder = Folder { incoming: "{data}/incoming", spreads: "{data}/spreads" }
  io.make_folders(folder.incoming)
  folder
}

fn Folder.partial_path(self, id: Str) -> Path { "{@incoming}/{id}" }

fn Folder.finished_path(self, manifest: Manifest) -> Path {
  "{@spreads}/{manifest.name}/r{manifest.revision}-{manifest.name}"
}

// ## Chunks

// Writes the bytes that the upload lacks, if the rest agree with those that it holds, and waits
// until they're on disk.
pub fn Folder.add_chunk(self, upload: Upload, chunk: Chunk) {
  file = io.open_to_write(@partial_path(upload.id))
  check_agreement(file, upload.gaps.held_in(chunk.range), chunk)
  for part in upload.gaps.missing_in(chunk.range) {
    file.write_at(part.start, chunk.bytes_in(part))
  }

  file.sync()
}

// Compares a late chunk with the finished file, unless the staff have taken that away.
pub fn Folder.check_against_finished(self, chunk: Chunk) {
  path = @finished_path(chunk.manifest)
  if io.exists(path) { check_agreement(io.open(path), [chunk.range], chunk) }
}

fn check_agreement(file: io.File, held: [Range], chunk: Chunk) {
  for part in held {
    // The file can only end early if another program has cut it short.
    on_disk = file.read_exact(part.start, part.size()) else fail file.error(:changed)
    if on_disk != chunk.bytes_in(part) { fail Refusal.contradiction }
  }
}

// ## Finishing

// Moves a complete upload's file into place, or returns false if it has the wrong checksum. It's
// safe to call again after a crash or a failure.
pub fn Folder.publish(self, upload: Upload) -> Bool {
  manifest = upload.manifest
  (partial, finished) = (@partial_path(upload.id), @finished_path(manifest))
  if io.exists(finished) {
    // Either an earlier try got this far, or some other file is in the way.
    if not has_checksum(io.open(finished), manifest) { fail io.error(finished, :exists) }
    io.sync_parent(finished)
    return true
  }

  // An empty spread has had no chunk to create its file.
  if not has_checksum(io.open_to_write(partial), manifest) { return false }
  io.make_folders("{@spreads}/{manifest.name}")
  io.rename_new(partial, finished)
  true
}

fn has_checksum(file: io.File, manifest: Manifest) -> Bool {
  var hash = sha256.Sha256.new()
  file.read_with(f: bytes => {
    hash.add(bytes)

    // A large file takes seconds, and the other clients mustn't wait for it.
    if not tasks.yield_now() { fail file.error(:canceled) }
  })

  hash.size() == manifest.size and hash.digest() == manifest.checksum
}

// ## Clearing away

pub fn Folder.partial_ids(self) -> List<Text> { io.list_names(@incoming) }

pub fn Folder.remove_partial(self, id: Str) { io.remove(@partial_path(id)) }
