// A client for the scenes. It follows README.md's frame layout, and uses none of the server's code.
import codec
import cursor { Cursor }
import sha256
import server/scenarios { write_bytes_until }

// A file as a client announces it.
pub data Draft { name: List<u8>, revision: u32, size: u64, checksum: [u8; 32] }

pub fn draft(name: [u8], revision: u32, contents: [u8]) -> Draft {
  Draft { name, revision, size: u64(contents.size), checksum: sha256.sha256(contents) }
}

pub fn frame(body: [u8]) -> List<u8> { concat([u32(body.size).be_bytes(), body]) }

pub fn Draft.manifest(self) -> List<u8> {
  concat([[u8(@name.size)], @name, @revision.be_bytes(), @size.be_bytes(), @checksum])
}

pub fn Draft.announce(self) -> List<u8> { frame(concat([[0x01], @manifest()])) }

pub fn Draft.ask(self) -> List<u8> { frame(concat([[0x02], @manifest()])) }

pub fn Draft.chunk(self, offset: u64, bytes: [u8]) -> List<u8> {
  frame(concat([[0x03], @manifest(), offset.be_bytes(), bytes]))
}

pub fn Draft.fetch(self, offset: u64, size: u32) -> List<u8> {
  frame(concat([[0x05], @manifest(), offset.be_bytes(), size.be_bytes()]))
}

pub fn list(name: [u8], revision: u32, limit: u16) -> List<u8> {
  frame(concat([[0x04, u8(name.size)], name, revision.be_bytes(), limit.be_bytes()]))
}

// Sends bytes on the named connection, which stays open. Returns the reply in words, such as
// "gaps 0..4 6..9", or "" if no whole reply came.
pub fn send(connection: Str, bytes: [u8]) -> Text {
  replies_in(exchange(connection, bytes)).join(", ")
}

// The same, but returns the reply's body in hex.
pub fn send_for_hex(connection: Str, bytes: [u8]) -> Text {
  codec.hex(exchange(connection, bytes)[4..])
}

// What `send` returns for `revision_taken` with these details.
pub fn taken(details: Str) -> Text { "refused 4 revision_taken: {details}" }

fn exchange(connection: Str, bytes: [u8]) -> List<u8> {
  reply =
    write_bytes_until(connection, bytes, 2m, so_far => not replies_in(so_far.bytes()).is_empty())
  reply.bytes()
}

pub fn replies_in(bytes: [u8]) -> List<Text> {
  var replies = List<Text>(), at = 0
  while bytes.be32(at) is some(size) and bytes.slice(at + 4, at + 4 + size) is some(body) {
    replies.push(describe(body))
    at += 4 + size
  }

  replies
}

fn describe(body: [u8]) -> Text {
  match body[0] {
    0x81 => "gaps" + body[1..].chunks(16).map(gap => " {number(gap, 0)}..{number(gap, 8)}").join("")
    0x82 => "stored"
    0x83 => "saved"
    0x84 => describe_page(body[1..]) catch _ { panic("a page is cut short") }
    0x85 => "bytes {body[1..].percent_encode()}"
    0xff => "refused {body[1]} {body[2..].utf8_lossy()}"
    else => panic("unknown reply")
  }
}

// For example, "a 1 saved 10; a 2 lacks 7/10; next b 1". The last page ends with "end".
fn describe_page(page: [u8]) -> Text {
  var input = cursor.new(page), text = ""
  next = describe_position(edit input)
  while not input.is_at_end() {
    position = describe_position(edit input)
    size = input.be64()
    match input.u8() {
      0x00 => text.add("{position} lacks {input.be64()}/{size}; ")
      0x01 => {
        _ = input.bytes(32)
        text.add("{position} saved {size}; ")
      }
      else => panic("unknown kind of entry")
    }
  }

  text + if page.starts_with([0; 5]) { "end" } else { "next {next}" }
}

fn describe_position(edit input: Cursor) -> Text {
  name_size = input.u8()
  name = input.bytes(name_size).utf8_lossy()
  "{name} {input.be32()}"
}

fn number(bytes: [u8], at: Int) -> u64 { bytes.be64(at) else panic("a number is cut short") }
