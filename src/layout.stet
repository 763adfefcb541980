// What the bytes of a log mean, for the claims in pieces.stet. None of this is built, and it shares
// no code with what reads and writes a log.
import ./spread { Chunk }

pub spec fn number_at(log: [u8], position: Int) -> Int {
  claim result >= 0

  if 0 <= position <= log.size - 8 { big_endian(log[position..position + 8]) } else { 0 }
}

// Where the piece that begins at this position ends.
pub spec fn piece_end(log: [u8], position: Int) -> Int {
  position + 16 + number_at(log, position + 8) - number_at(log, position)
}

pub spec fn has_piece_at(log: [u8], position: Int) -> Bool {
  0 <= position and position + 16 < piece_end(log, position) <= log.size
}

// Whether there's nothing but whole pieces from this position on.
pub spec fn is_whole(log: [u8], position: Int) -> Bool {
  decreases log.size - position

  if has_piece_at(log, position) {
    is_whole(log, piece_end(log, position))
  } else {
    position == log.size
  }
}

// Whether the piece at this position says that the spread has this byte at offset `at`.
pub spec fn piece_has(log: [u8], position: Int, at: Int, byte: u8) -> Bool {
  has_piece_at(log, position)
    and number_at(log, position) <= at < number_at(log, position + 8)
    and log[position + 16 + at - number_at(log, position)] == byte
}

// Whether any piece from this position on does.
pub spec fn has_byte(log: [u8], position: Int, at: Int, byte: u8) -> Bool {
  decreases log.size - position

  has_piece_at(log, position)
    and (piece_has(log, position, at, byte) or has_byte(log, piece_end(log, position), at, byte))
}

pub spec fn chunk_has(chunk: Chunk, at: Int, byte: u8) -> Bool {
  chunk.range.start <= at < chunk.range.end and chunk.bytes[at - chunk.range.start] == byte
}

// Whether any piece from this position on has a byte that the chunk gives differently.
pub spec fn contradicts(chunk: Chunk, log: [u8], position: Int) -> Bool {
  any at in chunk.range.start..chunk.range.end {
    any byte: u8 {
      has_byte(log, position, at, byte) and not chunk_has(chunk, at, byte)
    }
  }
}

// If a piece's copy of some part of the chunk's range isn't the chunk's, one of its bytes differs.
pub proof fn difference_contradicts(chunk: Chunk, log: [u8], position: Int, start: Int, end: Int) {
  require has_piece_at(log, position)
  require max(chunk.range.start, number_at(log, position)) <= start <= end
  require end <= min(chunk.range.end, number_at(log, position + 8))

  spec shift = position + 16 - number_at(log, position)
  claim if log[shift + start..shift + end]
      != chunk.bytes[start - chunk.range.start..end - chunk.range.start] {
    contradicts(chunk, log, position)
  }

  prove every at in start..end { has_byte(log, position, at, log[shift + at]) }
  prove if not contradicts(chunk, log, position) {
    every at in start..end { chunk_has(chunk, at, log[shift + at]) }
  }
}
