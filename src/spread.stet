// What a client says about a spread. A limit that's part of a type is checked once, where the value
// is read from a frame or from the disk. `can_be_saved` is the one limit here that isn't.

pub const max_name_size = 200  // A name becomes part of a file's name, which can have 255 bytes.
pub const max_spread_size = 4 << 30
pub const max_chunk_size = 1 << 20

pub type Name = Text where is_name(it)
pub type Offset = Int where 0 <= it <= max_spread_size

// A name has to be usable as the name of one folder, and mustn't hide it.
fn is_name(text: Str) -> Bool {
  1 <= text.size <= max_name_size
    and not text.starts_with(".")
    and text.bytes.all(byte => byte >= ' ' and byte is not '/' | '\\' | 0x7f)
}

// In a Path, each of these characters stands for one byte and not for itself, so no upload may have
// one. A Name may, since stored revisions that have them can still be listed and fetched.
pub fn can_be_saved(name: Name) -> Bool {
  not name.chars.any(char => char is '\u{10fe80}'..='\u{10feff}')
}

// Every request but a list carries the whole manifest, so a chunk says which file it belongs to,
// and not just which revision number. The checksum is the SHA-256 of the whole file.
pub data Manifest { name: Name, revision: u32, size: Offset, checksum: [u8; 32] }

pub type RevisionKey = (Name, u32)

pub fn Manifest.key(self) -> RevisionKey { (@name, @revision) }

// The bytes from `start` up to, but not including, `end`.
pub data Range { start: Offset, end: Offset } where start <= end

pub fn Range.size(self) -> Offset { @end - @start }

pub fn Range.overlap(self, other: Range) -> Range? {
  (start, end) = (max(@start, other.start), min(@end, other.end))
  if start < end { Range { start, end } } else { none }
}

// Some of the bytes of the file that the manifest describes.
pub data Chunk { manifest: Manifest, range: Range, bytes: List<u8> }
  where range.end <= manifest.size
    and bytes.size == range.end - range.start
    and bytes.size <= max_chunk_size

// The bytes for a part of this chunk's range.
pub fn Chunk.bytes_in(self, part: Range) -> [u8] {
  require @range.start <= part.start and part.end <= @range.end

  @bytes[part.start - @range.start..part.end - @range.start]
}
