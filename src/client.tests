// A client for the scenes. It follows README.md's frame layout, and uses none of the server's code.
import sha256
import server/scenarios { write_bytes_until }

// A file as a client announces it.
pub data Draft { name: List<u8>, revision: u32, size: u64, checksum: [u8; 32] }

pub fn draft(name: [u8], revision: u32, contents: [u8]) -> Draft {
  Draft { name, revision, size: u64(contents.size), checksum: sha256.sha256(contents) }
}

pub fn frame(body: [u8]) -> List<u8> { concat([u32(body.size).be_bytes(), body]) }

pub fn Draft.manifest(self) -> List<u8> {
  concat([[u8(@name.size)], @name, @revision.be_bytes(), @size.be_bytes(), @checksum])
}

pub fn Draft.announce(self) -> List<u8> { frame(concat([[0x01], @manifest()])) }

pub fn Draft.ask(self) -> List<u8> { frame(concat([[0x02], @manifest()])) }

pub fn Draft.chunk(self, offset: u64, bytes: [u8]) -> List<u8> {
  frame(concat([[0x03], @manifest(), offset.be_bytes(), bytes]))
}

// Sends bytes on the named connection, which stays open. Returns the reply in words, such as
// "gaps 0..4 6..9", or "" if no whole reply came.
pub fn send(connection: Str, bytes: [u8]) -> Text {
  reply =
    write_bytes_until(connection, bytes, 2m, so_far => not replies_in(so_far.bytes()).is_empty())
  replies_in(reply.bytes()).join(", ")
}

pub fn replies_in(bytes: [u8]) -> List<Text> {
  var replies = List<Text>(), at = 0
  while bytes.be32(at) is some(size) and bytes.slice(at + 4, at + 4 + size) is some(body) {
    replies.push(describe(body))
    at += 4 + size
  }

  replies
}

fn describe(body: [u8]) -> Text {
  match body[0] {
    0x81 => "gaps" + body[1..].chunks(16).map(gap => " {number(gap, 0)}..{number(gap, 8)}").join("")
    0x82 => "stored"
    0x83 => "saved"
    0xff => "refused {body[1]} {body[2..].utf8_lossy()}"
    else => panic("unknown reply")
  }
}

fn number(bytes: [u8], at: Int) -> u64 { bytes.be64(at) else panic("a number is cut short") }
