// The layout of frames, which README.md describes. A frame is a length and then a body.
import cursor { Cursor }
import ./refusal { Refusal }
import ./spread { Chunk, Manifest, Name, Offset, Range }

pub const max_body_size = spread.max_chunk_size + 256  // The other fields take at most 254 bytes.

pub type Request = announce(Manifest) | ask(Manifest) | chunk(Chunk)
pub type Reply = gaps(List<Range>) | stored | saved | refused(Refusal)

pub fn Request.manifest(self) -> Manifest {
  match self {
    :announce(manifest) | :ask(manifest) => manifest
    :chunk(chunk) => chunk.manifest
  }
}

pub fn parse(body: [u8]) -> Request fails Refusal {
  claim never panics

  var input = cursor.new(body)
  request = read_request(edit input) catch cursor.Error(_) { fail Refusal.bad_frame }
  if not input.is_at_end() { fail Refusal.bad_frame }
  request
}

fn read_request(edit input: Cursor) -> Request {
  match input.u8() {
    0x01 => :announce(read_manifest(edit input))
    0x02 => :ask(read_manifest(edit input))
    0x03 => :chunk(read_chunk(edit input))
    else => fail Refusal.bad_frame
  }
}

fn read_manifest(edit input: Cursor) -> Manifest {
  name_size = input.u8()
  name = input.bytes(name_size)
  revision = input.be32()
  size = input.be64()
  var checksum: [u8; 32] = [0; 32]
  checksum.copy_from(input.bytes(32))
  Manifest {
    name: Name.of(name.utf8() else fail Refusal.bad_name) else fail Refusal.bad_name,
    revision,
    size: Offset.of(size) else fail Refusal.too_large,
    checksum,
  }
}

fn read_chunk(edit input: Cursor) -> Chunk {
  manifest = read_manifest(edit input)
  offset = input.be64()
  bytes = input.bytes(input.remaining())
  if bytes.size > spread.max_chunk_size { fail Refusal.too_large }
  start = Offset.of(offset) else fail Refusal.out_of_range
  if bytes.size > manifest.size - start { fail Refusal.out_of_range }
  Chunk { manifest, range: Range { start, end: start + bytes.size }, bytes }
}

pub fn Reply.frame(self) -> List<u8> {
  var body = List<u8>()
  match self {
    :gaps(ranges) => {
      body.push(0x81)
      for range in ranges {
        body.put_be64(u64(range.start))
        body.put_be64(u64(range.end))
      }
    }
    :stored => body.push(0x82)
    :saved => body.push(0x83)
    :refused(reason) => {
      body.extend([0xff, reason.code])
      body.extend(reason.name)
    }
  }

  concat([u32(body.size).be_bytes(), body])
}
