// These scenes damage or delete an upload's log, or one of the server's folders.
import io
import server/scenarios {
  checkpoint, kill, main_host, power_loss, read_file, read_file_bytes, remove_file, start, wait,
  write_file,
}
import ./client { draft, send }
import ./scenes { cover, cover_path, digits, log_path, with_private_server }

with scenarios

fn edit_log(change: fn(edit List<u8>)) {
  var log = read_file_bytes(log_path()) else panic("no log")
  change(edit log)
  write_file(log_path(), log)
}

test "an upload whose pieces were deleted or cut short is dropped, and its gaps aren't misreported" {
  is_deleted = each(true, false)
  with_private_server(() => {
    expect send("ann", cover.announce()) == "gaps 0..10"
    expect send("ann", cover.chunk(0, "01234")) == "stored"
    if is_deleted {
      remove_file(log_path())
    } else {
      edit_log(log => { _ = log.pop() })
    }

    expect send("ann", cover.ask()) == "refused 6 not_announced"
    expect send("ann", cover.announce()) == "gaps 0..10"
    expect send("ann", cover.chunk(0, digits)) == "saved"
  })
}

test "an upload can start again after the whole of incoming/ is deleted" {
  with_private_server(() => {
    expect send("ann", cover.announce()) == "gaps 0..10"
    expect send("ann", cover.chunk(0, "01234")) == "stored"
    main_host().run_function(() => io.remove_tree("data/incoming"))

    expect send("ann", cover.ask()) == "refused 6 not_announced"
    expect send("ann", cover.announce()) == "gaps 0..10"
    expect send("ann", cover.chunk(0, digits)) == "saved"
  })
}

test "whichever folder is deleted, an upload that had no bytes there is saved" {
  folders: List<Path> = ["data/incoming", "data/spreads", "data/spreads/cover.pdf"]
  deleted = folders[each(0..3)]
  own = each("", "abc")
  is_announced_first = each(true, false) and own != ""
  with_private_server(() => {
    expect send("ann", cover.announce()) == "gaps 0..10"
    expect send("ann", cover.chunk(0, digits)) == "saved"
    second = draft("cover.pdf", 2, own)
    if is_announced_first { _ = send("bo", second.announce()) }
    main_host().run_function(() => io.remove_tree(deleted))
    if not is_announced_first { _ = send("bo", second.announce()) }
    expect send("bo", second.chunk(0, own)) == "saved"

    power_loss()
    expect read_file("data/spreads/cover.pdf/r2-cover.pdf") == own
  })
}

test "whichever byte of a log is flipped, no wrong file is saved, and the upload can start again" {
  has_two_pieces = each(false, true)
  position = each(0..if has_two_pieces { 37 } else { 21 })
  bits = each(u8(0x01), 0x80, 0xff)
  with_private_server(() => {
    expect send("ann", cover.announce()) == "gaps 0..10"
    if has_two_pieces {
      expect send("ann", cover.chunk(0, "012")) == "stored"
      expect send("ann", cover.chunk(3, "34")) == "stored"
    } else {
      expect send("ann", cover.chunk(0, "01234")) == "stored"
    }

    edit_log(log => { log[position] ^= bits })

    // A piece's first 16 bytes are its range, and the log can't be read past a damaged one.
    is_in_header = position < 16 or (has_two_pieces and position is 19..=34)
    expect send("ann", cover.chunk(5, "56789"))
      == if is_in_header { "refused 6 not_announced" } else { "refused 10 bad_checksum" }
    expect read_file(cover_path) is none

    expect send("ann", cover.announce()) == "gaps 0..10"
    expect send("ann", cover.chunk(0, digits)) == "saved"
    expect read_file(cover_path) == digits
  })
}

test "bytes that were never acknowledged don't make up for a piece that runs past the log's end" {
  with_private_server(() => {
    expect send("ann", cover.announce()) == "gaps 0..10"
    expect send("ann", cover.chunk(0, "01234")) == "stored"
    edit_log(log => {
      log[15] = 6
      log.push('5')
    })

    expect send("ann", cover.chunk(4, "45")) == "refused 6 not_announced"
  })
}

fn incoming_files() -> List<Text> {
  main_host().run_function(() => io.list_names("data/incoming"))
}

test "an upload whose log is found damaged as it's saved is dropped, and can start again" {
  with_private_server(() => {
    expect send("ann", cover.announce()) == "gaps 0..10"
    expect send("ann", cover.chunk(0, "01234")) == "stored"
    edit_log(log => { log[0] = 0xff })

    since = checkpoint()
    expect send("ann", cover.chunk(5, "56789")) == "refused 6 not_announced"
    expect since.was_logged("its log is damaged")
    expect incoming_files().is_empty() and read_file(cover_path) is none

    expect send("ann", cover.announce()) == "gaps 0..10"
    expect send("ann", cover.chunk(0, digits)) == "saved"
    expect read_file(cover_path) == digits
  })
}

test "an upload whose log is found damaged by an overlap is dropped, and frees its number" {
  with_private_server(() => {
    expect send("ann", cover.announce()) == "gaps 0..10"
    expect send("ann", cover.chunk(0, "01234")) == "stored"
    edit_log(log => { log[0] = 0xff })

    since = checkpoint()
    expect send("ann", cover.chunk(0, "012")) == "refused 6 not_announced"
    expect since.was_logged("its log is damaged")
    expect incoming_files().is_empty()
    expect send("bo", draft("cover.pdf", 1, "abc").announce()) == "gaps 0..3"
  })
}

test "a start drops a complete upload whose log is damaged, and no other" {
  second = draft("cover.pdf", 2, digits)
  with_private_server(() => {
    // A file in the way leaves the upload complete, but not saved.
    write_file(cover_path, "in the way")
    expect send("ann", cover.announce()) == "gaps 0..10"
    expect send("ann", cover.chunk(0, "01234")) == "stored"
    expect send("ann", cover.chunk(5, "56789")) == "refused 5 try_later"
    edit_log(log => { log[0] = 0xff })
    expect send("bo", second.announce()) == "gaps 0..10"
    expect send("bo", second.chunk(0, "01234")) == "stored"

    kill()
    remove_file(cover_path)
    start([])
    wait(1s)
    expect incoming_files().size == 1
    expect send("later", cover.ask()) == "refused 6 not_announced"
    expect send("later", cover.announce()) == "gaps 0..10"
    expect send("later", second.ask()) == "gaps 5..10"
  })
}

// The log that's damaged below has 37 bytes, with a header at 0 and another at 19.
pub type LogPosition = Int where 0 <= it <= 37
pub type PieceIndex = Int where 0 <= it <= 1

pub type Damage =
  | deleted
  | overwritten(LogPosition, List<u8>)
  | spliced(from: LogPosition, to: LogPosition, List<u8>)
  | given_range(PieceIndex, start: u32, size: u8)

pub fn damage_log(damage: Damage) {
  match damage {
    :deleted => remove_file(log_path())
    :overwritten(at, bytes) => edit_log(log => {
      log = concat([log[..at], bytes, log[min(at + bytes.size, 37)..]])
    })
    :spliced(from, to, bytes) => edit_log(log => { log = concat([log[..from], bytes, log[to..]]) })
    :given_range(piece, start, size) => {
      header = concat([u64(start).be_bytes(), (u64(start) + size).be_bytes()])
      damage_log(:overwritten(19 * piece, header))
    }
  }
}

// Damages an upload's log, and then does what any client would. It has to start again once at most.
fn expect_saved_despite(damage: Damage, repeats_before: Bool, repeats_after: Bool) {
  with_private_server(() => {
    expect send("ann", cover.announce()) == "gaps 0..10"
    expect send("ann", cover.chunk(0, "012")) == "stored"
    expect send("ann", cover.chunk(3, "34")) == "stored"
    if repeats_before { expect send("ann", cover.chunk(0, "01234")) == "stored" }
    damage_log(damage)
    if repeats_after {
      expect send("ann", cover.chunk(0, "01234")) is "stored" | "refused 6 not_announced"
        | "refused 8 contradiction"
    }

    var reply = send("ann", cover.announce())
    if reply == "gaps 5..10" { reply = send("ann", cover.chunk(5, "56789")) }
    if reply is "refused 6 not_announced" | "refused 10 bad_checksum" {
      expect incoming_files().is_empty() and read_file(cover_path) is none
      reply = send("ann", cover.announce())
    }

    if reply == "gaps 0..10" { reply = send("ann", cover.chunk(0, digits)) }
    expect reply == "saved" and read_file(cover_path) == digits
  })
}

test "whatever happens to a log, its file can be saved" (damage: Damage, repeats: (Bool, Bool)) {
  expect_saved_despite(damage, repeats.0, repeats.1)
}

// It's further out than this disk lets a file reach, so it could never be written there.
test "a piece that has moved far outside its file doesn't stop that being saved" {
  expect_saved_despite(:given_range(1, start: 3 << 30, size: 2), false, each(true, false))
}
