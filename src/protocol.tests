// The claims say what an accepted frame means. These tests show that every valid one is accepted.
import system
import ./client { Draft }

fn is_changed_by_a_path(name: Str) -> Bool { system.raw_name_bytes(name) != name.bytes }

fn as_draft(manifest: Manifest) -> Draft {
  Manifest { name, revision, size, checksum } = manifest
  Draft { name: name.bytes, revision, size: u64(size), checksum }
}

// Generated names hardly ever have such a character, so each is also tried with one.
fn with_each_ending(manifest: Manifest) -> Manifest {
  Manifest { ..manifest, name: Name.of(manifest.name + each("", "\u{10fec3}")) else manifest.name }
}

test "any announcement or question is read as it was sent" (generated: Manifest) {
  manifest = with_each_ending(generated)
  (announce, ask) = (as_draft(manifest).announce(), as_draft(manifest).ask())
  if is_changed_by_a_path(manifest.name) {
    expect parse(announce[4..]) fails :bad_name
    expect parse(ask[4..]) fails :bad_name
  } else {
    expect parse(announce[4..]) == :upload(:announce(manifest))
    expect parse(ask[4..]) == :upload(:ask(manifest))
  }
}

test "a chunk is read as it was sent, if it's inside its file" (
  generated: Manifest,
  start: Offset,
  bytes: List<u8>,
) {
  manifest = with_each_ending(generated)
  body = copy as_draft(manifest).chunk(u64(start), bytes)[4..]
  if is_changed_by_a_path(manifest.name) {
    expect parse(body) fails :bad_name
  } else if start + bytes.size <= manifest.size {
    range = Range { start, end: start + bytes.size }
    expect parse(body) == :upload(:chunk(Chunk { manifest, range, bytes }))
  } else {
    expect parse(body) fails :out_of_range
  }
}
