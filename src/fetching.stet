// Reads a finished file for a fetch. The whole file is checked before any of it is sent.
import io
import sha256
import server/slots
import ./checked { Checked }
import ./checksum { file_matches_manifest }
import ./folder { Folder }
import ./refusal { Refusal }
import ./spread { Manifest, Range }

const max_wait_for_check = 1m

// Reads part of a finished file, if the whole of it is still what was announced.
pub fn read_finished(folder: Folder, manifest: Manifest, range: Range) -> List<u8> {
  claim never uses files except [files.read]
  claim every contents: List<u8> {
    if succeeds
        and io.holds(folder.finished_path(manifest).display(), contents)
        and range.end <= contents.size {
      result == contents[range.start..range.end]
    }
  }

  // The file has just been found to be right, or looks as it did when it last was.
  claim every contents: List<u8> {
    if succeeds and io.holds(folder.finished_path(manifest).display(), contents) {
      (contents.size == manifest.size and sha256.sha256_of(contents) == manifest.checksum)
        or Checked.has(manifest, _) returned true
    }
  }

  // It's opened just once, so that the file that's read is the one that was checked.
  file = io.open(folder.finished_path(manifest)) catch e {
    if e.reason is :missing | :not_folder | :not_file { fail Refusal.unavailable }
    fail e
  }

  stat = file.stat()
  if not matches_or_is_remembered(file, stat, manifest) { fail Refusal.unavailable }
  bytes = file.read_exact(range.start, range.size()) else fail file.error(:changed)
  if file.stat() != stat { fail file.error(:changed) }
  bytes
}

// Whether the file matches its manifest. It isn't read again while it looks as it did when it last
// passed. Only a good file is remembered, since a restore can mend a bad one and keep its size and
// time.
fn matches_or_is_remembered(file: io.File, stat: io.Stat, manifest: Manifest) -> Bool {
  claim before Checked.add(passed, seen) {
    passed == manifest and seen == stat and last file_matches_manifest(_, manifest) returned true
  }

  if stat.kind is not :file or stat.size != manifest.size { return false }

  // Fetches that come together share one check. No upload ever waits for this slot, since the keys
  // of `uploads.in_turn` begin with a digit.
  slots.run_when_free(
    "check {manifest.revision} {manifest.name}",
    () => 1,
    max_wait_for_check,
    () => {
      if Checked.has(manifest, stat) { return true }
      if not file_matches_manifest(file, manifest) { return false }
      Checked.add(manifest, stat)
      true
    },
  ) else fail Refusal.try_later
}
