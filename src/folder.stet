// The spreads' bytes on disk. An upload's are in incoming/ID, each at its own offset.
//
// That file may also have bytes that were never acknowledged, as after a crash. So only the
// upload's gaps say what's held, and what the file has in a gap is never looked at.
import io
import ./refusal { Refusal }
import ./spread { Chunk, Range }
import ./state { Upload }

pub type Folder { incoming: Path }

pub fn Folder.open(data: Path) -> Folder {
  folder = Folder { incoming: "{data}/incoming" }
  io.make_folders(folder.incoming)
  folder
}

fn Folder.partial_path(self, upload: Upload) -> Path { "{@incoming}/{upload.id}" }

// Writes the bytes that the upload lacks, if the rest agree with those that it holds, and waits
// until they're on disk.
pub fn Folder.add_chunk(self, upload: Upload, chunk: Chunk) {
  file = io.open_to_write(@partial_path(upload))
  check_agreement(file, upload.gaps.held_in(chunk.range), chunk)
  for part in upload.gaps.missing_in(chunk.range) {
    file.write_at(part.start, chunk.bytes_in(part))
  }

  file.sync()
}

fn check_agreement(file: io.File, held: [Range], chunk: Chunk) {
  for part in held {
    // The file can only end early if another program has cut it short.
    on_disk = file.read_exact(part.start, part.size()) else fail file.error(:changed)
    if on_disk != chunk.bytes_in(part) { fail Refusal.contradiction }
  }
}
