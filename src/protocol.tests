// The claims say what an accepted frame means. These tests show that every valid one is accepted.
import ./client { Draft }

fn as_draft(manifest: Manifest) -> Draft {
  Manifest { name, revision, size, checksum } = manifest
  Draft { name: name.bytes, revision, size: u64(size), checksum }
}

test "any announcement or question is read as it was sent" (manifest: Manifest) {
  expect parse(as_draft(manifest).announce()[4..]) == :upload(:announce(manifest))
  expect parse(as_draft(manifest).ask()[4..]) == :upload(:ask(manifest))
}

test "a chunk is read as it was sent, if it's inside its file" (
  manifest: Manifest,
  start: Offset,
  bytes: List<u8>,
) {
  body = copy as_draft(manifest).chunk(u64(start), bytes)[4..]
  if start + bytes.size <= manifest.size {
    range = Range { start, end: start + bytes.size }
    expect parse(body) == :upload(:chunk(Chunk { manifest, range, bytes }))
  } else {
    expect parse(body) fails :out_of_range
  }
}
