// The layout of frames, which README.md describes. A frame is a length and then a body.
import cursor { Cursor }
import ./refusal { Refusal }
import ./spread { Chunk, Manifest, Name, Offset, Range }

pub const max_body_size = spread.max_chunk_size + 256  // The other fields take at most 254 bytes.

pub type Request = announce(Manifest) | ask(Manifest) | chunk(Chunk)
pub type Reply = gaps(List<Range>) | stored | saved | refused(Refusal)

pub fn Request.manifest(self) -> Manifest {
  match self {
    :announce(manifest) | :ask(manifest) => manifest
    :chunk(chunk) => chunk.manifest
  }
}

// A request's body, as README.md lays it out.
spec fn body_of(request: Request) -> [u8] {
  match request {
    :announce(manifest) => [0x01] + manifest_bytes(manifest)
    :ask(manifest) => [0x02] + manifest_bytes(manifest)
    :chunk(chunk) => [0x03] + chunk_bytes(chunk)
  }
}

spec fn manifest_bytes(manifest: Manifest) -> [u8] {
  big_endian_bytes(manifest.name.size, 1)
    + manifest.name.bytes
    + big_endian_bytes(manifest.revision, 4)
    + big_endian_bytes(manifest.size, 8)
    + manifest.checksum
}

spec fn chunk_bytes(chunk: Chunk) -> [u8] {
  manifest_bytes(chunk.manifest) + big_endian_bytes(chunk.range.start, 8) + chunk.bytes
}

pub fn parse(body: [u8]) -> Request fails Refusal {
  claim never panics
  claim if succeeds { body == body_of(result) }

  var input = cursor.new(body)
  request = read_request(edit input) catch cursor.Error(_) { fail Refusal.bad_frame }
  if not input.is_at_end() { fail Refusal.bad_frame }
  request
}

fn read_request(edit input: Cursor) -> Request {
  claim if succeeds { old input.rest == body_of(result) + input.rest }

  match input.u8() {
    0x01 => :announce(read_manifest(edit input))
    0x02 => :ask(read_manifest(edit input))
    0x03 => :chunk(read_chunk(edit input))
    else => fail Refusal.bad_frame
  }
}

fn read_manifest(edit input: Cursor) -> Manifest {
  claim if succeeds { old input.rest == manifest_bytes(result) + input.rest }

  name_size = input.u8()
  name = input.bytes(name_size)
  revision = input.be32()
  size = input.be64()
  var checksum: [u8; 32] = [0; 32]
  checksum.copy_from(input.bytes(32))
  Manifest {
    name: Name.of(name.utf8() else fail Refusal.bad_name) else fail Refusal.bad_name,
    revision,
    size: Offset.of(size) else fail Refusal.too_large,
    checksum,
  }
}

fn read_chunk(edit input: Cursor) -> Chunk {
  claim if succeeds { old input.rest == chunk_bytes(result) + input.rest }

  manifest = read_manifest(edit input)
  offset = input.be64()
  bytes = input.bytes(input.remaining())
  if bytes.size > spread.max_chunk_size { fail Refusal.too_large }
  start = Offset.of(offset) else fail Refusal.out_of_range
  if bytes.size > manifest.size - start { fail Refusal.out_of_range }
  Chunk { manifest, range: Range { start, end: start + bytes.size }, bytes }
}

spec fn gap_bytes(ranges: [Range]) -> [u8] {
  ranges.flat_map(gap => big_endian_bytes(gap.start, 8) + big_endian_bytes(gap.end, 8))
}

pub fn Reply.frame(self) -> List<u8> {
  claim result.size > 4 and big_endian(result[..4]) == result.size - 4
  claim match self {
    :gaps(ranges) => result[4..] == [0x81] + gap_bytes(ranges)
    :stored => result[4..] == [0x82]
    :saved => result[4..] == [0x83]
    :refused(reason) => result[4..] == [0xff, reason.code] + reason.name.bytes
  }

  var body = List<u8>()
  match self {
    :gaps(ranges) => {
      body.push(0x81)
      for done, range in ranges {
        invariant body == [0x81] + gap_bytes(ranges[..done])

        body.put_be64(u64(range.start))
        body.put_be64(u64(range.end))
      }
    }
    :stored => body.push(0x82)
    :saved => body.push(0x83)
    :refused(reason) => {
      body.extend([0xff, reason.code])
      body.extend(reason.name)
    }
  }

  concat([u32(body.size).be_bytes(), body])
}
