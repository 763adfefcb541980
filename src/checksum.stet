// Whether a file has the size and the SHA-256 that its manifest gives.
import io
import sha256
import tasks
import ./spread { Manifest }

// Opens the file at this path, and reads all of it.
pub fn path_matches_manifest(path: Path, manifest: Manifest) -> Bool {
  claim never uses files except [files.read]
  claim every contents: List<u8> {
    if succeeds and io.holds(path.display(), contents) {
      result == (contents.size == manifest.size and sha256.sha256_of(contents) == manifest.checksum)
    }
  }

  file_matches_manifest(io.open(path), manifest)
}

// Reads all of a file that the caller has open, and may go on to use.
pub fn file_matches_manifest(file: io.File, manifest: Manifest) -> Bool {
  claim never uses files except [files.read]
  claim every contents: List<u8> {
    if succeeds and io.holds(file.name, contents) {
      result == (contents.size == manifest.size and sha256.sha256_of(contents) == manifest.checksum)
    }
  }

  var input = file.reader(), hash = sha256.Sha256.new()
  spec var hashed: List<u8> = []
  while input.fill(1) > 0 {
    invariant hash.has_input(hashed) and hashed.size == input.position()
    invariant every contents: List<u8> {
      if io.holds(file.name, contents) {
        input.position() <= contents.size and hashed == contents[..input.position()]
      }
    }

    hash.add(input.buffered())
    spec hashed += input.buffered()
    input.skip(input.buffered().size)

    // A large file takes seconds, and the other clients mustn't wait for it.
    if not tasks.yield_now() { fail file.error(:canceled) }
  }

  input.position() == manifest.size and hash.digest() == manifest.checksum
}
