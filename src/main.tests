import io
import tasks
import server/scenarios {
  checkpoint, close, count_files_containing, day, hour, kill, main_host, move_clock, power_loss,
  read_file, read_file_bytes, remove_file, send_sigterm, set_disk_fault, start, wait, write_bytes,
  write_bytes_until, write_file,
}
import ./client { Draft, draft, frame, replies_in, send, taken }
import ./scenes { cover, cover_path, digits, log_path, with_private_server }
import ./spread { Name }

with scenarios

// ## Announcing

test "a new revision is all missing, and can be announced again" {
  with_private_server(() => {
    expect send("ann", cover.announce()) == "gaps 0..10"
    expect send("ann", cover.announce()) == "gaps 0..10"
  })
}

test "a revision number can't be given to a second file, even after a power failure" {
  with_private_server(() => {
    expect send("ann", cover.announce()) == "gaps 0..10"
    power_loss()
    start([])
    expect send("bo", draft("cover.pdf", 1, "abcdefghij").announce())
      == taken("10 missing, 10 bytes")
    expect send("bo", Draft { ..cover, size: 11 }.announce()) == taken("10 missing, 10 bytes")
    expect send("bo", draft("cover.pdf", 2, "abc").announce()) == "gaps 0..3"
    expect send("bo", draft("index.pdf", 1, "abcd").announce()) == "gaps 0..4"
  })
}

test "when two students claim a revision number at once, one of them gets it" {
  with_private_server(() => {
    replies = simulate(only: [], () => {
      tasks.map(["ann", "bob"], who => send(who, draft("cover.pdf", 1, who).announce()))
    })

    expect replies.sorted() == ["gaps 0..3", taken("3 missing, 3 bytes")]
  })
}

test "names and sizes are checked" {
  with_private_server(() => {
    for name in ["", ".", "..", "../store", "a/b", "a\\b", "a\nb", "a\u{0}", "x".repeat(201)] {
      expect send("ann", draft(name, 1, "abc").announce()) == "refused 2 bad_name"
    }

    expect send("ann", draft([0xff], 1, "abc").announce()) == "refused 2 bad_name"
    expect send("ann", Draft { ..cover, size: (4 << 30) + 1 }.announce()) == "refused 3 too_large"
    expect send("ann", Draft { ..cover, size: u64.max_value() }.announce()) == "refused 3 too_large"
    expect send("ann", Draft { ..cover, size: 4 << 30 }.announce()) == "gaps 0..4294967296"
  })
}

// ## Chunks

test "chunks arrive in any order, and what's acknowledged outlasts a power failure" {
  with_private_server(() => {
    expect send("ann", cover.announce()) == "gaps 0..10"
    expect send("ann", cover.chunk(8, "89")) == "stored"
    expect send("ann", cover.chunk(2, "234")) == "stored"
    close("ann")
    expect send("ann", cover.ask()) == "gaps 0..2 5..8"

    power_loss()
    start([])
    expect send("later", cover.ask()) == "gaps 0..2 5..8"
    expect send("later", cover.announce()) == "gaps 0..2 5..8"
    expect send("later", cover.chunk(2, "234567")) == "stored"
    expect send("later", cover.ask()) == "gaps 0..2"
  })
}

test "a frame that's cut off counts for nothing, wherever the cut is" {
  with_private_server(() => {
    expect send("ann", cover.announce()) == "gaps 0..10"
    whole = cover.chunk(0, "wrong")
    for size in 1..whole.size {
      expect write_bytes("dropped", whole[..size], 100ms).bytes().is_empty()
      close("dropped")
      expect send("ann", cover.ask()) == "gaps 0..10"
    }

    expect send("ann", cover.chunk(0, "01234")) == "stored"
  })
}

test "a client that stalls in a frame holds up nobody, and is dropped" {
  with_private_server(() => {
    expect send("ann", cover.announce()) == "gaps 0..10"
    whole = cover.chunk(0, "wrong")
    expect write_bytes("stalled", whole[..whole.size - 1], 1s).bytes().is_empty()
    expect send("ann", cover.chunk(0, "01")) == "stored"
    expect write_bytes("stalled", "", 2m).is_closed()
    expect send("ann", cover.ask()) == "gaps 2..10"
  })
}

test "an overlap is harmless if it agrees, and is refused whole if it doesn't" {
  with_private_server(() => {
    expect send("ann", cover.announce()) == "gaps 0..10"
    for _ in 0..2 { expect send("ann", cover.chunk(2, "23")) == "stored" }
    expect send("ann", cover.chunk(6, "67")) == "stored"
    expect send("ann", cover.chunk(0, "xx23xx6!x")) == "refused 8 contradiction"
    expect send("ann", cover.chunk(5, "")) == "stored"
    expect send("ann", cover.ask()) == "gaps 0..2 4..6 8..10"
    expect send("ann", cover.chunk(1, "12345678")) == "stored"
    expect send("ann", cover.ask()) == "gaps 0..1 9..10"
  })
}

test "of two chunks that contradict each other and arrive at once, one is kept whole" {
  with_private_server(() => {
    expect send("ann", cover.announce()) == "gaps 0..10"
    contents = ["aaaa", "bbbb"]
    replies =
      simulate(only: [], () => tasks.map(contents, text => send(text, cover.chunk(0, text))))
    expect replies.sorted() == ["refused 8 contradiction", "stored"]
    expect contents.map(text => send("ann", cover.chunk(0, text))) == replies
  })
}

test "a chunk has to be inside the file that was announced" {
  with_private_server(() => {
    expect send("ann", cover.ask()) == "refused 6 not_announced"
    expect send("ann", cover.chunk(0, "01")) == "refused 6 not_announced"
    expect send("ann", cover.announce()) == "gaps 0..10"
    for offset in [9, 11, u64.max_value()] {
      expect send("ann", cover.chunk(offset, "99")) == "refused 7 out_of_range"
    }

    rival = draft("cover.pdf", 1, "abcdefghij")
    expect send("bo", rival.chunk(0, "ab")) == taken("10 missing, 10 bytes")
    expect send("bo", rival.ask()) == taken("10 missing, 10 bytes")
    expect send("ann", cover.ask()) == "gaps 0..10"
  })
}

// ## Finishing

test "the file is saved when its last byte arrives, and stays saved" {
  with_private_server(() => {
    expect send("ann", cover.announce()) == "gaps 0..10"
    expect send("ann", cover.chunk(1, "123456789")) == "stored"
    expect read_file(cover_path) is none
    expect send("ann", cover.chunk(0, "01")) == "saved"

    power_loss()
    start([])
    expect send("later", cover.ask()) == "saved"
    expect send("later", cover.announce()) == "saved"
    expect send("later", cover.chunk(3, "345")) == "saved"
    expect send("later", cover.chunk(3, "3x5")) == "refused 8 contradiction"
    expect send("bo", draft("cover.pdf", 1, "abc").announce()) == taken("saved, 10 bytes")
    expect read_file(cover_path) == digits
    expect count_files_containing(digits) == 1
  })
}

test "a spread can be empty, and can have any ordinary name" {
  with_private_server(() => {
    for name in ["Pages 12–13: Fútbol.indd", "-rf", "a..b", "x".repeat(200)] {
      expect send("ann", draft(name, u32.max_value(), "").announce()) == "saved"
      expect read_file("data/spreads/{name}/r4294967295-{name}") == ""
    }
  })
}

test "an upload with the wrong checksum is dropped, and can start again" {
  with_private_server(() => {
    expect send("ann", cover.announce()) == "gaps 0..10"
    expect send("ann", cover.chunk(0, "wrong")) == "stored"
    expect send("ann", cover.chunk(5, "56789")) == "refused 10 bad_checksum"
    expect count_files_containing("wrong56789") == 0
    expect send("ann", cover.ask()) == "refused 6 not_announced"

    expect send("ann", cover.announce()) == "gaps 0..10"
    expect send("ann", cover.chunk(0, digits)) == "saved"
    expect read_file(cover_path) == digits
  })
}

test "two students who upload the same spread at once each get their own file" {
  with_private_server(() => {
    contents = ["aaabbb", "cccddd"]
    replies = simulate(only: [], () => tasks.map_index(2, i => {
      own = draft("cover.pdf", u32(i), contents[i])
      requests = [own.announce(), own.chunk(3, contents[i][3..]), own.chunk(0, contents[i][..3])]
      requests.map(request => send("student-{i}", request))
    }))

    for i in 0..2 {
      expect replies[i] == ["gaps 0..6", "stored", "saved"]
      expect read_file("data/spreads/cover.pdf/r{i}-cover.pdf") == contents[i]
    }
  })
}

test "connections that send one file at once add up to it" {
  with_private_server(() => {
    expect send("ann", cover.announce()) == "gaps 0..10"
    chunks = [cover.chunk(0, "0123"), cover.chunk(3, "3456"), cover.chunk(6, "6789")]
    replies = simulate(only: [], () => tasks.map_index(3, i => send("line-{i}", chunks[i])))
    expect replies.sorted() == ["saved", "stored", "stored"]
    expect read_file(cover_path) == digits
  })
}

test "a file that's in the way is never replaced, and a finished one may be taken away" {
  with_private_server(() => {
    write_file(cover_path, "the adviser's copy")
    expect send("ann", cover.announce()) == "gaps 0..10"
    expect send("ann", cover.chunk(0, digits)) == "refused 5 try_later"
    expect read_file(cover_path) == "the adviser's copy"

    remove_file(cover_path)
    expect send("ann", cover.ask()) == "saved"
    expect read_file(cover_path) == digits

    remove_file(cover_path)
    expect send("ann", cover.chunk(0, digits)) == "refused 13 unavailable"
    expect read_file(cover_path) is none
  })
}

test "a chunk that's sent again is harmless after the staff have edited the finished file" {
  edited = each("cropped", "with the adviser's corrections")
  with_private_server(() => {
    expect send("ann", cover.announce()) == "gaps 0..10"
    expect send("ann", cover.chunk(0, digits)) == "saved"
    write_file(cover_path, edited)
    expect send("ann", cover.chunk(5, "56789")) == "saved"
    expect read_file(cover_path) == edited
  })
}

// ## Clearing away

test "an upload is cleared away after 30 quiet days, and a finished file never is" {
  with_private_server(() => {
    expect send("ann", cover.announce()) == "gaps 0..10"
    expect send("ann", cover.chunk(0, digits)) == "saved"
    second = draft("cover.pdf", 2, "left behind")
    expect send("ann", second.announce()) == "gaps 0..11"
    expect send("ann", second.chunk(0, "left beh")) == "stored"

    wait(day * 30, jumps: 800)
    expect count_files_containing("left beh") == 1

    // Someone else's claim on the number doesn't keep it alive.
    rival = draft("cover.pdf", 2, "abc")
    expect send("bo", rival.announce()) == taken("3 missing, 11 bytes")
    wait(hour * 2, jumps: 8)
    expect count_files_containing("left beh") == 0
    expect send("later", second.ask()) == "refused 6 not_announced"
    expect send("later", cover.ask()) == "saved"
    expect read_file(cover_path) == digits

    // A late chunk of the old file can't get into the one that has its number now.
    expect send("later", rival.announce()) == "gaps 0..3"
    expect send("later", second.chunk(0, "lef")) == taken("3 missing, 3 bytes")
    expect send("later", rival.chunk(0, "abc")) == "saved"
  })
}

test "any accepted request starts the 30 days again" {
  request = each(cover.announce(), cover.ask(), cover.chunk(0, "01"))
  with_private_server(() => {
    expect send("first", cover.announce()) == "gaps 0..10"
    expect send("first", cover.chunk(0, "01")) == "stored"
    wait(day * 29, jumps: 800)
    _ = send("second", request)
    wait(day * 29, jumps: 800)
    wait(hour * 2, jumps: 8)
    expect send("third", cover.ask()) == "gaps 2..10"
  })
}

test "a request while the clock is wrong doesn't get an upload cleared away sooner" {
  with_private_server(() => {
    expect send("first", cover.announce()) == "gaps 0..10"
    move_clock(day * -365)
    expect send("first", cover.chunk(0, "01")) == "stored"
    move_clock(day * 365)
    wait(hour * 2, jumps: 8)
    expect send("second", cover.ask()) == "gaps 2..10"
  })
}

test "an upload that starts while the clock is behind outlasts the clock being put right" {
  with_private_server(() => {
    move_clock(day * -365)
    expect send("first", cover.announce()) == "gaps 0..10"
    expect send("first", cover.chunk(0, "01")) == "stored"
    move_clock(day * 365)
    wait(hour * 2, jumps: 8)
    expect send("second", cover.ask()) == "gaps 2..10"
  })
}

test "however the clock is set, and whenever, an upload gets its 30 days and no more" {
  moves = [each(-365, 0, 365), each(-365, 0, 365), each(-365, 0, 365)]
  has_restart = each(true, false)
  with_private_server(() => {
    move_clock(day * moves[0])
    expect send("ann", cover.announce()) == "gaps 0..10"
    move_clock(day * moves[1])
    expect send("ann", cover.chunk(0, "left beh")) == "stored"
    wait(day * 15, jumps: 400)

    if has_restart { kill() }
    move_clock(day * moves[2])
    if has_restart { start([]) }

    wait(day * 15 - 1m, jumps: 400)
    expect count_files_containing("left beh") == 1
    wait(hour * 3, jumps: 8)
    expect count_files_containing("left beh") == 0
  })
}

test "a chunk that arrives as its upload is cleared away is either kept or refused" {
  delay = 500ms * each(0..8)
  with_private_server(() => {
    expect send("first", cover.announce()) == "gaps 0..10"
    wait(day * 30 + 30m, jumps: 800)
    kill()
    start([])  // so that the sweep which clears it is exactly an hour away
    wait(hour - 1s)

    // A slow disk draws the sweep out, so that the chunk comes before, during and after it.
    set_disk_fault(:slow(1s))
    reply = simulate(only: [], () => {
      wait(delay)
      send("second", cover.chunk(0, "01"))
    })

    expect (reply, send("second", cover.ask())) is ("stored", "gaps 2..10")
      | ("refused 6 not_announced", "refused 6 not_announced")
  })
}

test "a start removes stray partial files, and finishes a save with no client's help" {
  with_private_server(() => {
    // These are the names that an upload really had.
    earlier = draft("index.pdf", 1, "a")
    expect send("ann", earlier.announce()) == "gaps 0..1"
    strays = [log_path(), "{log_path()}.whole"]
    expect send("ann", earlier.chunk(0, "a")) == "saved"

    write_file(cover_path, "in the way")
    expect send("ann", cover.announce()) == "gaps 0..10"
    expect send("ann", cover.chunk(0, digits)) == "refused 5 try_later"

    wait(day * 90, jumps: 2400)
    kill()
    remove_file(cover_path)
    for stray in strays { write_file(stray, "no upload has this") }
    start([])
    wait(1s)
    expect read_file(cover_path) == digits
    for stray in strays { expect read_file(stray) is none }
  })
}

test "the sweep leaves the staff's own files, and goes on past what it can't remove" {
  stray = "data/incoming/{"f".repeat(32)}"
  with_private_server(() => {
    kill()
    write_file("data/incoming/Ann's photo.jpg", "the only copy")
    write_file("data/incoming/{"a".repeat(32)}/in a folder.jpg", "the only copy")
    write_file(stray, "no upload has this")
    start([])
    wait(1s)
    expect (count_files_containing("the only copy"), read_file(stray)) == (2, none)
  })
}

type StaffName = Name where it.size != 32  // One of that size could be an upload's id.

test "no file of the staff's is touched, whatever its name and wherever it is" (name: StaffName) {
  id = "0123456789abcdef".repeat(2)
  names = [name, "{name}.whole", "{id}{name}", "{name}{id}", id[1..], id.upper_ascii()]
  places = ["data/incoming", "data/spreads/cover.pdf"]
  paths = places.flat_map(place => names.map(own => "{place}/{own}"))
  with_private_server(() => {
    for path in paths { write_file(path, "the only copy") }
    expect send("ann", cover.announce()) == "gaps 0..10"
    expect send("ann", cover.chunk(0, "wrong56789")) == "refused 10 bad_checksum"
    expect send("ann", cover.announce()) == "gaps 0..10"
    expect send("ann", cover.chunk(0, digits)) == "saved"

    kill()
    start([])
    wait(1s)
    for path in paths { expect read_file(path) == "the only copy" }
  })
}

test "an upload that starts during a sweep isn't taken for a stray" {
  with_private_server(() => {
    kill()
    for index in 0..3 {
      write_file("data/incoming/{index.hex(32)}", "no upload has this")
    }

    simulate(only: [], () => {
      start([])
      requests = cover.announce() + cover.chunk(0, "01234")
      reply = write_bytes_until("ann", requests, 1s, so_far => replies_in(so_far.bytes()).size == 2)
      expect replies_in(reply.bytes()) == ["gaps 0..10", "stored"]
    })

    expect count_files_containing("no upload has this") == 0
    expect send("ann", cover.chunk(5, "56789")) == "saved"
  })
}

// ## Damage from outside

fn edit_log(change: fn(edit List<u8>)) {
  var log = read_file_bytes(log_path()) else panic("no log")
  change(edit log)
  write_file(log_path(), log)
}

test "an upload whose pieces were deleted or cut short is dropped, and its gaps aren't misreported" {
  is_deleted = each(true, false)
  with_private_server(() => {
    expect send("ann", cover.announce()) == "gaps 0..10"
    expect send("ann", cover.chunk(0, "01234")) == "stored"
    if is_deleted {
      remove_file(log_path())
    } else {
      edit_log(log => { _ = log.pop() })
    }

    expect send("ann", cover.ask()) == "refused 6 not_announced"
    expect send("ann", cover.announce()) == "gaps 0..10"
    expect send("ann", cover.chunk(0, digits)) == "saved"
  })
}

test "an upload can start again after the whole of incoming/ is deleted" {
  with_private_server(() => {
    expect send("ann", cover.announce()) == "gaps 0..10"
    expect send("ann", cover.chunk(0, "01234")) == "stored"
    main_host().run_function(() => io.remove_tree("data/incoming"))

    expect send("ann", cover.ask()) == "refused 6 not_announced"
    expect send("ann", cover.announce()) == "gaps 0..10"
    expect send("ann", cover.chunk(0, digits)) == "saved"
  })
}

test "whichever folder is deleted, an upload that had no bytes there is saved" {
  folders: List<Path> = ["data/incoming", "data/spreads", "data/spreads/cover.pdf"]
  deleted = folders[each(0..3)]
  own = each("", "abc")
  is_announced_first = each(true, false) and own != ""
  with_private_server(() => {
    expect send("ann", cover.announce()) == "gaps 0..10"
    expect send("ann", cover.chunk(0, digits)) == "saved"
    second = draft("cover.pdf", 2, own)
    if is_announced_first { _ = send("bo", second.announce()) }
    main_host().run_function(() => io.remove_tree(deleted))
    if not is_announced_first { _ = send("bo", second.announce()) }
    expect send("bo", second.chunk(0, own)) == "saved"

    power_loss()
    expect read_file("data/spreads/cover.pdf/r2-cover.pdf") == own
  })
}

test "whichever byte of a log is damaged, a wrong file is never saved" {
  position = each(0..21)
  with_private_server(() => {
    expect send("ann", cover.announce()) == "gaps 0..10"
    expect send("ann", cover.chunk(0, "01234")) == "stored"
    edit_log(log => { log[position] ^= 0x80 })

    // A piece's first 16 bytes are its range, and the log can't be read past a damaged one.
    expect send("ann", cover.chunk(5, "56789"))
      == if position < 16 { "refused 6 not_announced" } else { "refused 10 bad_checksum" }
    expect read_file(cover_path) is none

    expect send("ann", cover.announce()) == "gaps 0..10"
    expect send("ann", cover.chunk(0, digits)) == "saved"
  })
}

test "whichever byte of a log of two pieces is flipped, the upload can start again" {
  (position, bits) = (each(0..37), each(u8(0x01), 0xff))
  with_private_server(() => {
    expect send("ann", cover.announce()) == "gaps 0..10"
    expect send("ann", cover.chunk(0, "012")) == "stored"
    expect send("ann", cover.chunk(3, "34")) == "stored"
    edit_log(log => { log[position] ^= bits })

    is_in_header = position is 0..=15 | 19..=34
    expect send("ann", cover.chunk(5, "56789"))
      == if is_in_header { "refused 6 not_announced" } else { "refused 10 bad_checksum" }
    expect send("ann", cover.announce()) == "gaps 0..10"
    expect send("ann", cover.chunk(0, digits)) == "saved"
    expect read_file(cover_path) == digits
  })
}

test "bytes that were never acknowledged don't make up for a piece that runs past the log's end" {
  with_private_server(() => {
    expect send("ann", cover.announce()) == "gaps 0..10"
    expect send("ann", cover.chunk(0, "01234")) == "stored"
    edit_log(log => {
      log[15] = 6
      log.push('5')
    })

    expect send("ann", cover.chunk(4, "45")) == "refused 6 not_announced"
  })
}

fn incoming_files() -> List<Text> {
  main_host().run_function(() => io.list_names("data/incoming"))
}

test "an upload whose log is found damaged as it's saved is dropped, and can start again" {
  with_private_server(() => {
    expect send("ann", cover.announce()) == "gaps 0..10"
    expect send("ann", cover.chunk(0, "01234")) == "stored"
    edit_log(log => { log[0] = 0xff })

    since = checkpoint()
    expect send("ann", cover.chunk(5, "56789")) == "refused 6 not_announced"
    expect since.was_logged("its log is damaged")
    expect incoming_files().is_empty() and read_file(cover_path) is none

    expect send("ann", cover.announce()) == "gaps 0..10"
    expect send("ann", cover.chunk(0, digits)) == "saved"
    expect read_file(cover_path) == digits
  })
}

test "an upload whose log is found damaged by an overlap is dropped, and frees its number" {
  with_private_server(() => {
    expect send("ann", cover.announce()) == "gaps 0..10"
    expect send("ann", cover.chunk(0, "01234")) == "stored"
    edit_log(log => { log[0] = 0xff })

    since = checkpoint()
    expect send("ann", cover.chunk(0, "012")) == "refused 6 not_announced"
    expect since.was_logged("its log is damaged")
    expect incoming_files().is_empty()
    expect send("bo", draft("cover.pdf", 1, "abc").announce()) == "gaps 0..3"
  })
}

test "a start drops a complete upload whose log is damaged, and no other" {
  second = draft("cover.pdf", 2, digits)
  with_private_server(() => {
    // A file in the way leaves the upload complete, but not saved.
    write_file(cover_path, "in the way")
    expect send("ann", cover.announce()) == "gaps 0..10"
    expect send("ann", cover.chunk(0, "01234")) == "stored"
    expect send("ann", cover.chunk(5, "56789")) == "refused 5 try_later"
    edit_log(log => { log[0] = 0xff })
    expect send("bo", second.announce()) == "gaps 0..10"
    expect send("bo", second.chunk(0, "01234")) == "stored"

    kill()
    remove_file(cover_path)
    start([])
    wait(1s)
    expect incoming_files().size == 1
    expect send("later", cover.ask()) == "refused 6 not_announced"
    expect send("later", cover.announce()) == "gaps 0..10"
    expect send("later", second.ask()) == "gaps 5..10"
  })
}

// The log that's damaged below has 37 bytes, with a header at 0 and another at 19.
type LogPosition = Int where 0 <= it <= 37
type PieceIndex = Int where 0 <= it <= 1

type Damage =
  | deleted
  | overwritten(LogPosition, List<u8>)
  | spliced(from: LogPosition, to: LogPosition, List<u8>)
  | given_range(PieceIndex, start: u32, size: u8)

fn damage_log(damage: Damage) {
  match damage {
    :deleted => remove_file(log_path())
    :overwritten(at, bytes) => edit_log(log => {
      log = concat([log[..at], bytes, log[min(at + bytes.size, 37)..]])
    })
    :spliced(from, to, bytes) => edit_log(log => { log = concat([log[..from], bytes, log[to..]]) })
    :given_range(piece, start, size) => {
      header = concat([u64(start).be_bytes(), (u64(start) + size).be_bytes()])
      damage_log(:overwritten(19 * piece, header))
    }
  }
}

// Damages an upload's log, and then does what any client would. It has to start again once at most.
fn expect_saved_despite(damage: Damage, repeats_before: Bool, repeats_after: Bool) {
  with_private_server(() => {
    expect send("ann", cover.announce()) == "gaps 0..10"
    expect send("ann", cover.chunk(0, "012")) == "stored"
    expect send("ann", cover.chunk(3, "34")) == "stored"
    if repeats_before { expect send("ann", cover.chunk(0, "01234")) == "stored" }
    damage_log(damage)
    if repeats_after {
      expect send("ann", cover.chunk(0, "01234")) is "stored" | "refused 6 not_announced"
        | "refused 8 contradiction"
    }

    var reply = send("ann", cover.announce())
    if reply == "gaps 5..10" { reply = send("ann", cover.chunk(5, "56789")) }
    if reply is "refused 6 not_announced" | "refused 10 bad_checksum" {
      expect incoming_files().is_empty() and read_file(cover_path) is none
      reply = send("ann", cover.announce())
    }

    if reply == "gaps 0..10" { reply = send("ann", cover.chunk(0, digits)) }
    expect reply == "saved" and read_file(cover_path) == digits
  })
}

test "whatever happens to a log, its file can be saved" (damage: Damage, repeats: (Bool, Bool)) {
  expect_saved_despite(damage, repeats.0, repeats.1)
}

// It's further out than this disk lets a file reach, so it could never be written there.
test "a piece that has moved far outside its file doesn't stop that being saved" {
  expect_saved_despite(:given_range(1, start: 3 << 30, size: 2), false, each(true, false))
}

// ## Remembered headers

test "after a wrong checksum, a chunk is compared with the new upload's bytes" {
  with_private_server(() => {
    expect send("ann", cover.announce()) == "gaps 0..10"
    for _ in 0..2 { expect send("ann", cover.chunk(0, "0X")) == "stored" }
    expect send("ann", cover.chunk(2, "23456789")) == "refused 10 bad_checksum"

    expect send("ann", cover.announce()) == "gaps 0..10"
    expect send("ann", cover.chunk(5, "56")) == "stored"
    expect send("ann", cover.chunk(5, "XY")) == "refused 8 contradiction"
    expect send("ann", cover.ask()) == "gaps 0..5 7..10"
  })
}

type Fate = under_way | saved | wrong_checksum | deleted | damaged | abandoned

// Has the server remember the header of `cover`'s first two bytes, and then takes it to its fate.
fn upload_earlier(fate: Fate) {
  expect send("ann", cover.announce()) == "gaps 0..10"
  for _ in 0..2 { expect send("ann", cover.chunk(0, "01")) == "stored" }
  match fate {
    :under_way => {}
    :saved => expect send("ann", cover.chunk(2, "23456789")) == "saved"
    :wrong_checksum => expect send("ann", cover.chunk(2, "xxxxxxxx")) == "refused 10 bad_checksum"
    :deleted | :damaged => {
      damage_log(if fate is :deleted { :deleted } else { :overwritten(0, [0xff]) })
      expect send("ann", cover.chunk(2, "23456789")) == "refused 6 not_announced"
    }
    :abandoned => wait(day * 31, jumps: 800)
  }
}

test "whatever upload came before, and however alike, a chunk is compared with its own" {
  fate = each(Fate.all)

  // The last two need the earlier upload's revision number to be free again.
  drafts = [
    draft("cover.pdf", 2, digits),
    draft("index.pdf", 1, digits),
    draft("cover.pdf", 1, "0123456xyz"),
    cover,
  ]
  later = drafts[each(0..if fate is :under_way | :saved { 2 } else { 4 })]
  with_private_server(() => {
    upload_earlier(fate)
    expect send("bo", later.announce()) == "gaps 0..10"
    expect send("bo", later.chunk(5, "56")) == "stored"

    // The earlier upload's header would let the first of these in, and keep the second out.
    expect send("bo", later.chunk(5, "XY")) == "refused 8 contradiction"
    expect send("bo", later.chunk(0, "0123456")) == "stored"
    expect send("bo", later.ask()) == "gaps 7..10"
  })
}

// ## Connections

test "a bad frame closes the connection, and the frames after it aren't run" {
  bad_frames = [
    frame([]),
    frame(concat([[0x7f], cover.manifest()])),
    frame(concat([[0x01], cover.manifest()[..20]])),
    frame(concat([[0x01], cover.manifest(), [0]])),
    concat([[0xff, 0xff, 0xff, 0xff]]),
  ]
  with_private_server(() => {
    for index, bad in bad_frames {
      reply = write_bytes("stranger-{index}", bad + cover.announce(), 1s)
      expect replies_in(reply.bytes()) == ["refused 1 bad_frame"]
      expect reply.is_closed()
    }

    expect send("ann", draft("cover.pdf", 1, "abc").announce()) == "gaps 0..3"
  })
}

test "requests that are sent together are answered in order" {
  with_private_server(() => {
    requests = [cover.announce(), cover.chunk(4, "456789"), cover.ask(), cover.chunk(0, "0123")]
    reply = write_bytes("ann", requests.join([]), 1s)
    expect replies_in(reply.bytes()) == ["gaps 0..10", "stored", "gaps 0..4", "saved"]
  })
}

test "a shutdown doesn't wait for an idle client" {
  with_private_server(() => {
    expect send("ann", cover.announce()) == "gaps 0..10"
    since = checkpoint()
    send_sigterm()
    expect since.exit_codes() == [0]
    expect checkpoint().at - since.at < 1000
  })
}
