// What the bytes of a log mean, for the claims in pieces.stet. None of this is built, and it shares
// no code with what reads and writes a log.
import ./gaps { covers, Gaps }
import ./headers { Header }
import ./spread { Chunk, Offset, Range }

pub spec fn number_at(log: [u8], position: Int) -> Int {
  claim result >= 0

  if 0 <= position <= log.size - 8 { big_endian(log[position..position + 8]) } else { 0 }
}

// Where the piece that begins at this position ends.
pub spec fn piece_end(log: [u8], position: Int) -> Int {
  position + 16 + number_at(log, position + 8) - number_at(log, position)
}

// A piece has from one byte to 1 MiB, of a spread of up to 4 GiB.
pub spec fn has_piece_at(log: [u8], position: Int) -> Bool {
  0 <= position
    and position + 16 < piece_end(log, position) <= log.size
    and piece_end(log, position) <= position + 16 + (1 << 20)
    and number_at(log, position + 8) <= 4 << 30
}

// Whether there's nothing but whole pieces from this position on.
pub spec fn is_whole(log: [u8], position: Int) -> Bool {
  decreases log.size - position

  if has_piece_at(log, position) {
    is_whole(log, piece_end(log, position))
  } else {
    position == log.size
  }
}

// Whether no piece from this position on goes past the end of a spread of this size.
pub spec fn is_inside(log: [u8], position: Int, size: Int) -> Bool {
  decreases log.size - position

  not has_piece_at(log, position)
    or (number_at(log, position + 8) <= size and is_inside(log, piece_end(log, position), size))
}

pub spec fn has_header(log: [u8], header: Header) -> Bool {
  0 <= header.position <= log.size - 16
    and header.range.start == number_at(log, header.position)
    and header.range.end == number_at(log, header.position + 8)
}

pub spec fn are_headers_of(known: [Header], log: [u8]) -> Bool {
  every header in known { has_header(log, header) }
}

// Whether the piece at this position says that the spread has this byte at offset `at`.
pub spec fn piece_has(log: [u8], position: Int, at: Int, byte: u8) -> Bool {
  has_piece_at(log, position)
    and number_at(log, position) <= at < number_at(log, position + 8)
    and log[position + 16 + at - number_at(log, position)] == byte
}

// Whether any piece from this position on does.
pub spec fn has_byte(log: [u8], position: Int, at: Int, byte: u8) -> Bool {
  decreases log.size - position

  has_piece_at(log, position)
    and (piece_has(log, position, at, byte) or has_byte(log, piece_end(log, position), at, byte))
}

pub spec fn chunk_has(chunk: Chunk, at: Int, byte: u8) -> Bool {
  chunk.range.start <= at < chunk.range.end and chunk.bytes[at - chunk.range.start] == byte
}

// Whether any piece from this position on has a byte that the chunk gives differently.
pub spec fn contradicts(chunk: Chunk, log: [u8], position: Int) -> Bool {
  any at in chunk.range.start..chunk.range.end {
    any byte: u8 {
      has_byte(log, position, at, byte) and not chunk_has(chunk, at, byte)
    }
  }
}

// If a piece's copy of some part of the chunk's range isn't the chunk's, one of its bytes differs.
pub proof fn difference_contradicts(chunk: Chunk, log: [u8], position: Int, start: Int, end: Int) {
  require has_piece_at(log, position)
  require max(chunk.range.start, number_at(log, position)) <= start <= end
  require end <= min(chunk.range.end, number_at(log, position + 8))

  spec shift = position + 16 - number_at(log, position)
  claim if log[shift + start..shift + end]
      != chunk.bytes[start - chunk.range.start..end - chunk.range.start] {
    contradicts(chunk, log, position)
  }

  prove every at in start..end { has_byte(log, position, at, log[shift + at]) }
  prove if not contradicts(chunk, log, position) {
    every at in start..end { chunk_has(chunk, at, log[shift + at]) }
  }
}

// ## Adding to a log

// Whether the log is whole pieces, with a byte for each offset that isn't in a gap, and no others.
pub spec fn matches_gaps(log: [u8], gaps: Gaps, size: Int) -> Bool {
  is_whole(log, 0) and every at: Int {
    (any byte: u8 { has_byte(log, 0, at, byte) }) == (0 <= at < size and not gaps.has(at))
  }
}

// Whether these pieces are the chunk's bytes for these ranges, and nothing else.
pub spec fn are_pieces_for(pieces: [u8], ranges: [Range], chunk: Chunk) -> Bool {
  is_whole(pieces, 0) and every at: Int {
    every byte: u8 {
      has_byte(pieces, 0, at, byte) == (covers(ranges, at) and chunk_has(chunk, at, byte))
    }
  }
}

// Each chunk that's added keeps a log in step with the gaps. The log then has every byte that it
// had, and every byte of the chunk, and no others.
pub proof fn chunk_keeps_log_exact(log: [u8], gaps: Gaps, chunk: Chunk, pieces: [u8]) {
  require matches_gaps(log, gaps, chunk.manifest.size)
  require not contradicts(chunk, log, 0)
  require are_pieces_for(pieces, gaps.ranges, chunk)

  claim every at: Int {
    every byte: u8 {
      has_byte(log + pieces, 0, at, byte)
        == (has_byte(log, 0, at, byte) or chunk_has(chunk, at, byte))
    }
  }

  claim matches_gaps(log + pieces, gaps.without(chunk.range), chunk.manifest.size)

  joined_logs(log, pieces, 0)
  prove every at in chunk.range.start..chunk.range.end {
    has_byte(log + pieces, 0, at, chunk.bytes[at - chunk.range.start])
  }
}

// And a new upload starts out that way.
pub proof fn empty_log_is_exact(size: Offset) { claim matches_gaps([], Gaps(size), size) }

// So a log that only the server has written is never taken for a damaged one.
pub proof fn exact_log_is_inside(log: [u8], gaps: Gaps, size: Offset) {
  require matches_gaps(log, gaps, size)

  claim is_inside(log, 0, size)

  pieces_are_inside(log, 0, size)
}

proof fn pieces_are_inside(log: [u8], position: Int, size: Offset) {
  require every at: Int {
    every byte: u8 {
      if has_byte(log, position, at, byte) { at < size }
    }
  }

  decreases log.size - position

  claim is_inside(log, position, size)

  if has_piece_at(log, position) {
    spec end = piece_end(log, position)
    prove has_byte(log, position, number_at(log, position + 8) - 1, log[end - 1])
    pieces_are_inside(log, end, size)
  }
}

// A header that's remembered stays right as its log grows.
pub proof fn headers_stay_right(known: [Header], log: [u8], pieces: [u8]) {
  require are_headers_of(known, log)

  claim are_headers_of(known, log + pieces)
}

proof fn joined_logs(a: [u8], b: [u8], position: Int) {
  require is_whole(a, position) and is_whole(b, 0)
  decreases a.size - position

  claim is_whole(a + b, position)
  claim every at: Int {
    every byte: u8 {
      has_byte(a + b, position, at, byte)
        == (has_byte(a, position, at, byte) or has_byte(b, 0, at, byte))
    }
  }

  if has_piece_at(a, position) {
    joined_logs(a, b, piece_end(a, position))
  } else {
    later_log(a, b, 0)
  }
}

proof fn later_log(a: [u8], b: [u8], position: Int) {
  require 0 <= position
  decreases b.size - position

  claim is_whole(a + b, a.size + position) == is_whole(b, position)
  claim every at: Int {
    every byte: u8 {
      has_byte(a + b, a.size + position, at, byte) == has_byte(b, position, at, byte)
    }
  }

  if has_piece_at(b, position) { later_log(a, b, piece_end(b, position)) }
}

pub spec fn piece_for(part: Range, chunk: Chunk) -> [u8] {
  require chunk.range.start <= part.start and part.end <= chunk.range.end

  big_endian_bytes(part.start, 8)
    + big_endian_bytes(part.end, 8)
    + chunk.bytes[part.start - chunk.range.start..part.end - chunk.range.start]
}

pub proof fn one_more_piece(pieces: [u8], parts: [Range], part: Range, chunk: Chunk) {
  require are_pieces_for(pieces, parts, chunk)
  require chunk.range.start <= part.start < part.end <= chunk.range.end

  claim are_pieces_for(pieces + piece_for(part, chunk), parts + [part], chunk)

  spec piece = piece_for(part, chunk)

  // The header reads back as the part's range, so this is one whole piece.
  prove number_at(piece, 0) == part.start and number_at(piece, 8) == part.end
  prove every at: Int {
    every byte: u8 {
      has_byte(piece, 0, at, byte) == piece_has(piece, 0, at, byte)
    }
  }

  joined_logs(pieces, piece, 0)
}
