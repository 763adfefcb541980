// The layout of frames, which README.md describes. A frame is a length and then a body.
import codec
import cursor { Cursor }
import ./listing { Entry, Limit, Page, Position }
import ./refusal { Holder, Refusal }
import ./spread { Chunk, Manifest, Name, Offset, Range, RevisionKey }

pub const max_body_size = spread.max_chunk_size + 256  // The other fields take at most 254 bytes.

pub type Request = upload(UploadRequest) | read(ReadRequest)
pub type UploadRequest = announce(Manifest) | ask(Manifest) | chunk(Chunk)
pub type ReadRequest = list(Position, Limit) | fetch(Manifest, Range)

pub type Reply =
  | gaps(List<Range>)
  | stored
  | saved
  | page(Page)
  | bytes(List<u8>)
  | refused(Refusal)

pub fn UploadRequest.manifest(self) -> Manifest {
  match self {
    :announce(manifest) | :ask(manifest) => manifest
    :chunk(chunk) => chunk.manifest
  }
}

// A request's body, as README.md lays it out.
spec fn body_of(request: Request) -> [u8] {
  match request {
    :upload(:announce(manifest)) => [0x01] + manifest_bytes(manifest)
    :upload(:ask(manifest)) => [0x02] + manifest_bytes(manifest)
    :upload(:chunk(chunk)) => [0x03] + chunk_bytes(chunk)
    :read(:list(start, limit)) =>
      [0x04] + position_bytes(start.name, start.revision) + big_endian_bytes(limit, 2)
    :read(:fetch(manifest, range)) => [0x05] + fetch_bytes(manifest, range)
  }
}

spec fn position_bytes(name: [u8], revision: u32) -> [u8] {
  big_endian_bytes(name.size, 1) + name + big_endian_bytes(revision, 4)
}

spec fn manifest_bytes(manifest: Manifest) -> [u8] {
  big_endian_bytes(manifest.name.size, 1)
    + manifest.name.bytes
    + big_endian_bytes(manifest.revision, 4)
    + big_endian_bytes(manifest.size, 8)
    + manifest.checksum
}

spec fn chunk_bytes(chunk: Chunk) -> [u8] {
  manifest_bytes(chunk.manifest) + big_endian_bytes(chunk.range.start, 8) + chunk.bytes
}

spec fn fetch_bytes(manifest: Manifest, range: Range) -> [u8] {
  manifest_bytes(manifest)
    + big_endian_bytes(range.start, 8)
    + big_endian_bytes(range.end - range.start, 4)
}

pub fn parse(body: [u8]) -> Request fails Refusal {
  claim never panics
  claim if succeeds { body == body_of(result) }
  claim if succeeds and result is :upload(upload) { spread.can_be_saved(upload.manifest().name) }

  var input = cursor.new(body)
  request = read_request(edit input) catch cursor.Error(_) { fail Refusal.bad_frame }
  if not input.is_at_end() { fail Refusal.bad_frame }
  request
}

fn read_request(edit input: Cursor) -> Request {
  claim if succeeds { old input.rest == body_of(result) + input.rest }

  match input.u8() {
    0x01 => :upload(:announce(read_manifest(edit input, is_upload: true)))
    0x02 => :upload(:ask(read_manifest(edit input, is_upload: true)))
    0x03 => :upload(:chunk(read_chunk(edit input)))
    0x04 => :read(read_list(edit input))
    0x05 => :read(read_fetch(edit input))
    else => fail Refusal.bad_frame
  }
}

fn read_manifest(edit input: Cursor, is_upload: Bool) -> Manifest {
  claim if succeeds { old input.rest == manifest_bytes(result) + input.rest }

  name_size = input.u8()
  name_bytes = input.bytes(name_size)
  revision = input.be32()
  size = input.be64()
  var checksum: [u8; 32] = [0; 32]
  checksum.copy_from(input.bytes(32))
  name = Name.of(name_bytes.utf8() else fail Refusal.bad_name) else fail Refusal.bad_name
  if is_upload and not spread.can_be_saved(name) { fail Refusal.bad_name }
  Manifest { name, revision, size: Offset.of(size) else fail Refusal.too_large, checksum }
}

fn read_chunk(edit input: Cursor) -> Chunk {
  claim if succeeds { old input.rest == chunk_bytes(result) + input.rest }

  manifest = read_manifest(edit input, is_upload: true)
  offset = input.be64()
  bytes = input.bytes(input.remaining())
  Chunk { manifest, range: range_in(manifest, offset, bytes.size), bytes }
}

fn read_list(edit input: Cursor) -> ReadRequest {
  name_size = input.u8()
  name = input.bytes(name_size)
  revision = input.be32()
  limit = input.be16()
  if not input.is_at_end() { fail Refusal.bad_frame }  // This comes before `too_large`.
  :list(Position { name, revision }, Limit.of(limit) else fail Refusal.too_large)
}

fn read_fetch(edit input: Cursor) -> ReadRequest {
  claim if succeeds {
    result is :fetch(wanted, range)
      and old input.rest == fetch_bytes(wanted, range) + input.rest
      and range.end <= wanted.size
  }

  manifest = read_manifest(edit input, is_upload: false)
  offset = input.be64()
  size = input.be32()
  if not input.is_at_end() { fail Refusal.bad_frame }  // This comes before the range's faults.
  :fetch(manifest, range_in(manifest, offset, size))
}

// The range that a chunk or a fetch is for.
fn range_in(manifest: Manifest, offset: u64, size: Size) -> Range {
  if size > spread.max_chunk_size { fail Refusal.too_large }
  start = Offset.of(offset) else fail Refusal.out_of_range
  if size > manifest.size - start { fail Refusal.out_of_range }
  Range { start, end: start + size }
}

spec fn gap_bytes(ranges: [Range]) -> [u8] {
  ranges.flat_map(gap => big_endian_bytes(gap.start, 8) + big_endian_bytes(gap.end, 8))
}

spec fn page_bytes(page: Page) -> [u8] {
  next = if page.next is some(key) { position_bytes(key.0.bytes, key.1) } else { [0, 0, 0, 0, 0] }
  next + page.entries.flat_map(entry => entry_bytes(entry))
}

spec fn entry_bytes(entry: Entry) -> [u8] {
  match entry {
    :unfinished(key, size, missing) => position_bytes(key.0.bytes, key.1)
      + big_endian_bytes(size, 8)
      + [0x00]
      + big_endian_bytes(missing, 8)
    :saved(key, size, checksum) =>
      position_bytes(key.0.bytes, key.1) + big_endian_bytes(size, 8) + [0x01] + checksum
  }
}

spec fn details_bytes(holder: Holder) -> [u8] {
  match holder {
    :unfinished(size, missing) =>
      signed_decimal(missing) + " missing, ".bytes + signed_decimal(size) + " bytes".bytes
    :saved(size, checksum) => "saved, ".bytes
      + signed_decimal(size)
      + " bytes".bytes
      + if checksum is some(sum) { ", sha256 ".bytes + codec.hex(sum).bytes } else { [] }
  }
}

pub fn Reply.frame(self) -> List<u8> {
  claim result.size > 4 and big_endian(result[..4]) == result.size - 4
  claim match self {
    :gaps(ranges) => result[4..] == [0x81] + gap_bytes(ranges)
    :stored => result[4..] == [0x82]
    :saved => result[4..] == [0x83]
    :page(page) => result[4..] == [0x84] + page_bytes(page)
    :bytes(bytes) => result[4..] == [0x85] + bytes
    :refused(:revision_taken(holder)) =>
      result[4..] == [0xff, 4] + "revision_taken: ".bytes + details_bytes(holder)
    :refused(reason) => result[4..] == [0xff, reason.code] + reason.name.bytes
  }

  var body = List<u8>()
  match self {
    :gaps(ranges) => {
      body.push(0x81)
      for done, range in ranges {
        invariant body == [0x81] + gap_bytes(ranges[..done])

        body.put_be64(u64(range.start))
        body.put_be64(u64(range.end))
      }
    }
    :stored => body.push(0x82)
    :saved => body.push(0x83)
    :page(page) => {
      body.push(0x84)
      body.extend(encode_page(page))
    }
    :bytes(bytes) => {
      body.push(0x85)
      body.extend(bytes)
    }
    :refused(reason) => {
      body.extend([0xff, reason.code])
      body.extend(reason.name)
      if reason is :revision_taken(holder) { body.extend(": {describe(holder)}") }
    }
  }

  concat([u32(body.size).be_bytes(), body])
}

fn describe(holder: Holder) -> Text {
  claim result.bytes == details_bytes(holder)

  match holder {
    :unfinished(size, missing) => "{missing} missing, {size} bytes"
    :saved(size, none) => "saved, {size} bytes"
    :saved(size, some(checksum)) => "saved, {size} bytes, sha256 {codec.hex(checksum)}"
  }
}

fn encode_page(page: Page) -> List<u8> {
  claim result == page_bytes(page)

  next: List<u8> = if page.next is some(key) { encode_position(key) } else { [0, 0, 0, 0, 0] }
  next + page.entries.flat_map(entry => encode_entry(entry))
}

fn encode_entry(entry: Entry) -> List<u8> {
  claim result == entry_bytes(entry)

  match entry {
    :unfinished(key, size, missing) =>
      concat([encode_position(key), u64(size).be_bytes(), [0x00], u64(missing).be_bytes()])
    :saved(key, size, checksum) =>
      concat([encode_position(key), u64(size).be_bytes(), [0x01], checksum])
  }
}

fn encode_position(key: RevisionKey) -> List<u8> {
  claim result == position_bytes(key.0.bytes, key.1)

  concat([[u8(key.0.size)], key.0, key.1.be_bytes()])
}
