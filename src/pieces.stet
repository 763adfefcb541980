// An upload's bytes, kept as a log of pieces in the order that they arrived. A piece is the start
// and end of its range, as 8 bytes each, and then its bytes. No two pieces overlap.
//
// Writing each range at its own offset would be simpler. But space that a file gained in a failed
// sync can stay lost however often it's written again, and only cutting it off repairs that.
//
// Only the first `upload.log_size` bytes of a log count. Any more were never acknowledged.
import io
import tasks
import ./headers { are_from, Header }
import ./layout {
  are_headers_of, are_pieces_for, contradicts, has_byte, has_header, has_piece_at, is_inside,
  is_whole, matches_gaps, number_at,
}
import ./refusal { Refusal }
import ./spread { Chunk, Offset, Range }
import ./state { Upload }

const header_size = 16

// The log was read, and the part that counts can't be made into whole pieces of its spread.
pub type Damaged {}

// Adds the bytes that the upload lacks, if the rest agree with those that it holds. Returns the
// log's new size, once it's on disk.
pub fn add_chunk(path: Path, upload: Upload, chunk: Chunk, edit known: List<Header>) -> Size {
  // A chunk only ever goes into the upload of the file that it was sent for.
  proved require chunk.manifest == upload.manifest

  // And it's only compared by headers that were read from that upload's log.
  proved require are_from(known, upload.id)
  claim are_from(known, upload.id)

  // A chunk that has any byte already held is compared before anything is written.
  claim before io.Appender.add(_, _) {
    check_agreement returned _
      or every at in chunk.range.start..chunk.range.end { upload.gaps.has(at) }
  }

  claim if fails Refusal(_) {
    io.Appender.add never called and io.Appender.cut_to never called
  }

  // Nothing changes if the chunk differs from a byte that's held, and it's only refused if it does.
  claim before io.Appender.cut_to(_, _) {
    every contents: List<u8> {
      if is_known_log(path.display(), upload, old known, contents)
          and matches_gaps(contents[..upload.log_size], upload.gaps, upload.manifest.size) {
        not contradicts(chunk, contents[..upload.log_size], 0)
      }
    }
  }

  claim every contents: List<u8> {
    if fails Refusal(_) and is_known_log(path.display(), upload, old known, contents) {
      contradicts(chunk, contents[..upload.log_size], 0)
    }
  }

  // A log of whole pieces is only called damaged if one of them is outside the spread.
  claim every contents: List<u8> {
    if fails Damaged(_) and is_known_log(path.display(), upload, old known, contents) {
      not is_inside(contents[..upload.log_size], 0, upload.manifest.size)
    }
  }

  // Only the log's own headers are remembered.
  claim every contents: List<u8> {
    if is_known_log(path.display(), upload, old known, contents) {
      are_headers_of(known, contents[..upload.log_size])
    }
  }

  // The part of the log that counts is kept, and the chunk's missing bytes go straight after it.
  // `layout.chunk_keeps_log_exact` says what the log then holds.
  claim never uses files except [
    files.read,
    io.open_appender,
    io.Appender.cut_to,
    io.Appender.add,
    io.Appender.sync,
  ]
  claim before io.open_appender(opened, _, _, _) { opened == path }
  claim before io.Appender.cut_to(_, size) {
    size == upload.log_size and io.Appender.add never called
  }

  claim before io.Appender.add(log, pieces) {
    io.Appender.cut_to returned _
      and log.size == upload.log_size
      and are_pieces_for(pieces, upload.gaps.ranges, chunk)
  }

  claim if succeeds {
    any io.Appender.add(_, pieces) returned _ { result == upload.log_size + pieces.size }
  }

  claim if succeeds {
    after io.Appender.add(_, _) returned _ { io.Appender.sync returned _ }
  }

  var log = io.open_appender(path)
  missing = upload.gaps.missing_in(chunk.range)
  if missing != [chunk.range] { check_agreement(log.file, upload, chunk, edit known) }

  log.cut_to(upload.log_size)
  log.add(encode(missing, chunk))
  log.sync()
  log.size
}

fn encode(parts: [Range], chunk: Chunk) -> List<u8> {
  proved require every part in parts {
    chunk.range.start <= part.start < part.end <= chunk.range.end
  }

  claim are_pieces_for(result, parts, chunk)

  var pieces = List<u8>()
  for done, part in parts {
    // What has been encoded so far reads back as the parts that are done.
    invariant are_pieces_for(pieces, parts[..done], chunk)

    proof layout.one_more_piece(pieces, parts[..done], part, chunk)
    pieces.put_be64(u64(part.start))
    pieces.put_be64(u64(part.end))
    pieces.extend(chunk.bytes_in(part))
  }

  pieces
}

// Whether the file holds `contents`, and the part of those that counts is made of whole pieces.
spec fn is_log(name: Str, upload: Upload, contents: [u8]) -> Bool {
  io.holds(name, contents)
    and upload.log_size <= contents.size
    and is_whole(contents[..upload.log_size], 0)
}

// The same, and it still has the headers that earlier requests read from it. This supposes nothing
// of a header that came from any other log.
spec fn is_known_log(name: Str, upload: Upload, known: [Header], contents: [u8]) -> Bool {
  is_log(name, upload, contents) and every header in known {
    if header.upload_id == upload.id { has_header(contents[..upload.log_size], header) }
  }
}

fn check_agreement(log: io.File, upload: Upload, chunk: Chunk, edit known: List<Header>) {
  proved require are_from(known, upload.id)
  claim are_from(known, upload.id)

  // Nothing that the log holds can make this fail as if the disk had.
  claim if fails io.Error(e) { e.reason is :canceled or io.File.read_exact failed _ }

  // A chunk passes if it differs from no byte that's held, and is only refused if it does differ.
  claim never uses files except [files.read]
  claim every contents: List<u8> {
    if is_known_log(log.name, upload, old known, contents) {
      if succeeds { not contradicts(chunk, contents[..upload.log_size], 0) }
    }
  }

  claim every contents: List<u8> {
    if is_known_log(log.name, upload, old known, contents) {
      if fails Refusal(_) { contradicts(chunk, contents[..upload.log_size], 0) }
    }
  }

  claim every contents: List<u8> {
    if fails Damaged(_) and is_known_log(log.name, upload, old known, contents) {
      not is_inside(contents[..upload.log_size], 0, upload.manifest.size)
    }
  }

  claim every contents: List<u8> {
    if is_known_log(log.name, upload, old known, contents) {
      are_headers_of(known, contents[..upload.log_size])
    }
  }

  var position = 0, index = 0
  while position < upload.log_size {
    invariant every contents: List<u8> {
      if is_known_log(log.name, upload, old known, contents) {
        counted = contents[..upload.log_size]
        is_whole(counted, position)
          and are_headers_of(known, counted)
          and contradicts(chunk, counted, 0) == contradicts(chunk, counted, position)
      }
    }

    invariant every contents: List<u8> {
      if is_known_log(log.name, upload, old known, contents)
          and is_inside(contents[..upload.log_size], 0, upload.manifest.size) {
        is_inside(contents[..upload.log_size], position, upload.manifest.size)
      }
    }

    piece = if known.get(index) is some(header) and header.position == position {
      header.range
    } else {
      read_header(log, upload, position)
    }

    if index == known.size and index < headers.max_headers {
      known.push(Header { upload_id: proof_only(upload.id), position, range: piece })
    }

    if piece.overlap(chunk.range) is some(part) {
      held = read_bytes(log, position + header_size + part.start - piece.start, part.size())
      prove every contents: List<u8> {
        if is_known_log(log.name, upload, old known, contents) and held != chunk.bytes_in(part) {
          contradicts(chunk, contents[..upload.log_size], position)
        }
      } by {
        layout.difference_contradicts(
          chunk,
          contents[..upload.log_size],
          position,
          part.start,
          part.end,
        )
      }

      if held != chunk.bytes_in(part) { fail Refusal.contradiction }
    }

    position += header_size + piece.size()
    index += 1
  }
}

spec fn was_written(at: Int, byte: u8) -> Bool {
  any io.File.write_at_yielding(_, start, bytes) returned _ {
    start <= at < start + bytes.size and bytes[at - start] == byte
  }
}

// Writes each piece at its own offset in `whole`.
pub fn assemble(log: io.File, upload: Upload, whole: io.File) {
  // Nothing that the log holds can make this fail as if the disk had, or write outside the spread.
  claim if fails io.Error(e) {
    e.reason is :canceled or io.File.read_exact failed _ or io.File.write_at_yielding failed _
  }

  claim before io.File.write_at_yielding(_, start, bytes) {
    start + bytes.size <= upload.manifest.size
  }

  // A log of whole pieces is only called damaged if one of them is outside the spread.
  claim every contents: List<u8> {
    if fails Damaged(_) and is_log(log.name, upload, contents) {
      not is_inside(contents[..upload.log_size], 0, upload.manifest.size)
    }
  }

  // It writes every byte that the log holds, and no other.
  claim never uses files except [files.read, io.File.write_at_yielding]
  claim before io.File.write_at_yielding(file, _, _) { file.name == whole.name }
  claim every contents: List<u8> {
    if succeeds and is_log(log.name, upload, contents) {
      every at: Int {
        every byte: u8 {
          was_written(at, byte) == has_byte(contents[..upload.log_size], 0, at, byte)
        }
      }
    }
  }

  var position = 0
  while position < upload.log_size {
    invariant every contents: List<u8> {
      if is_log(log.name, upload, contents) {
        counted = contents[..upload.log_size]
        is_whole(counted, position) and every at: Int {
          every byte: u8 {
            has_byte(counted, 0, at, byte)
              == (was_written(at, byte) or has_byte(counted, position, at, byte))
          }
        }
      }
    }

    invariant every contents: List<u8> {
      if is_log(log.name, upload, contents)
          and is_inside(contents[..upload.log_size], 0, upload.manifest.size) {
        is_inside(contents[..upload.log_size], position, upload.manifest.size)
      }
    }

    piece = read_header(log, upload, position)
    whole.write_at_yielding(piece.start, read_bytes(log, position + header_size, piece.size()))
    position += header_size + piece.size()
  }
}

// Returns the range of the piece at this position.
fn read_header(log: io.File, upload: Upload, position: Int) -> Range {
  claim every contents: List<u8> {
    if succeeds and io.holds(log.name, contents) {
      0 <= position <= contents.size - 16
        and result.start == number_at(contents, position)
        and result.end == number_at(contents, position + 8)
    }
  }

  // It succeeds on a whole piece that's inside the spread, and calls anything else damage.
  claim every contents: List<u8> {
    if io.holds(log.name, contents) and upload.log_size <= contents.size {
      counted = contents[..upload.log_size]
      is_piece =
        has_piece_at(counted, position) and number_at(counted, position + 8) <= upload.manifest.size
      if succeeds { is_piece } else if fails Damaged(_) { not is_piece }
    }
  }

  piece = decode_header(read_bytes(log, position, header_size)) else fail Damaged {}
  if piece.end > upload.manifest.size or position > upload.log_size - header_size - piece.size() {
    fail Damaged {}
  }

  piece
}

fn decode_header(header: [u8]) -> Range? {
  claim if result is some(piece) {
    piece.start == number_at(header, 0) and piece.end == number_at(header, 8)
  }

  start = try Offset.of(try header.be64(0))
  end = try Offset.of(try header.be64(8))
  if 0 < end - start <= spread.max_chunk_size { Range { start, end } } else { none }
}

fn read_bytes(log: io.File, position: Int, size: Int) -> List<u8> {
  // A large log takes seconds, and the other clients mustn't wait for it.
  if not tasks.yield_now() { fail io.Error { path: log.name, reason: :canceled } }
  log.read_exact(position, size) else fail Damaged {}
}
