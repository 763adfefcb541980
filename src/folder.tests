// The proofs can't see inside a path, so these tests show that paths keep revisions apart.
import ./gaps { Gaps }
import ./spread { Name }

const folder = Folder { incoming: "data/incoming", spreads: "data/spreads" }

fn manifest_for(name: Name, revision: u32) -> Manifest {
  Manifest { name, revision, size: 1, checksum: [0; 32] }
}

test "each upload has a log of its own, even if it's of the same file" (a: u64, b: u64) {
  upload = Upload { id: a.hex(32), manifest: manifest_for("p", 1), gaps: Gaps(1) }

  other = Upload { ..upload, id: b.hex(32) }
  expect folder.log_path(upload).is_valid()
  expect (folder.log_path(upload).display() == folder.log_path(other).display()) == (a == b)
}

test "each revision has a finished file of its own" (a: (Name, u32), b: (Name, u32)) {
  path = folder.finished_path(manifest_for(a.0, a.1))
  expect path.is_valid()
  expect (path.display() == folder.finished_path(manifest_for(b.0, b.1)).display()) == (a == b)
}
