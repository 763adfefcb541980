// These scenes let the sweep clear away abandoned uploads and stray files, and nothing else.
import server/scenarios {
  count_files_containing, day, hour, kill, move_clock, read_file, remove_file, set_disk_fault,
  start, wait, write_bytes_until, write_file,
}
import ./client { draft, replies_in, send, taken }
import ./scenes { cover, cover_path, digits, log_path, with_private_server }
import ./spread { Name }

with scenarios

// ## Abandoned uploads

test "an upload is cleared away after 30 quiet days, and a finished file never is" {
  with_private_server(() => {
    expect send("ann", cover.announce()) == "gaps 0..10"
    expect send("ann", cover.chunk(0, digits)) == "saved"
    second = draft("cover.pdf", 2, "left behind")
    expect send("ann", second.announce()) == "gaps 0..11"
    expect send("ann", second.chunk(0, "left beh")) == "stored"

    wait(day * 30, jumps: 800)
    expect count_files_containing("left beh") == 1

    // Someone else's claim on the number doesn't keep it alive.
    rival = draft("cover.pdf", 2, "abc")
    expect send("bo", rival.announce()) == taken("3 missing, 11 bytes")
    wait(hour * 2, jumps: 8)
    expect count_files_containing("left beh") == 0
    expect send("later", second.ask()) == "refused 6 not_announced"
    expect send("later", cover.ask()) == "saved"
    expect read_file(cover_path) == digits

    // A late chunk of the old file can't get into the one that has its number now.
    expect send("later", rival.announce()) == "gaps 0..3"
    expect send("later", second.chunk(0, "lef")) == taken("3 missing, 3 bytes")
    expect send("later", rival.chunk(0, "abc")) == "saved"
  })
}

test "any accepted request starts the 30 days again" {
  request = each(cover.announce(), cover.ask(), cover.chunk(0, "01"))
  with_private_server(() => {
    expect send("first", cover.announce()) == "gaps 0..10"
    expect send("first", cover.chunk(0, "01")) == "stored"
    wait(day * 29, jumps: 800)
    _ = send("second", request)
    wait(day * 29, jumps: 800)
    wait(hour * 2, jumps: 8)
    expect send("third", cover.ask()) == "gaps 2..10"
  })
}

// The next test tries more settings, but can't ask for the gaps, which would restart the 30 days.
test "an upload that's sent while the clock is behind keeps its gaps once that's put right" {
  starts_behind = each(true, false)
  with_private_server(() => {
    if starts_behind { move_clock(day * -365) }
    expect send("first", cover.announce()) == "gaps 0..10"
    if not starts_behind { move_clock(day * -365) }
    expect send("first", cover.chunk(0, "01")) == "stored"
    move_clock(day * 365)
    wait(hour * 2, jumps: 8)
    expect send("second", cover.ask()) == "gaps 2..10"
  })
}

test "however the clock is set, and whenever, an upload gets its 30 days and no more" {
  moves = [each(-365, 0, 365), each(-365, 0, 365), each(-365, 0, 365)]
  has_restart = each(true, false)
  with_private_server(() => {
    move_clock(day * moves[0])
    expect send("ann", cover.announce()) == "gaps 0..10"
    move_clock(day * moves[1])
    expect send("ann", cover.chunk(0, "left beh")) == "stored"
    wait(day * 15, jumps: 400)

    if has_restart { kill() }
    move_clock(day * moves[2])
    if has_restart { start([]) }

    wait(day * 15 - 1m, jumps: 400)
    expect count_files_containing("left beh") == 1
    wait(hour * 3, jumps: 8)
    expect count_files_containing("left beh") == 0
  })
}

test "a chunk that arrives as its upload is cleared away is either kept or refused" {
  delay = 500ms * each(0..8)
  with_private_server(() => {
    expect send("first", cover.announce()) == "gaps 0..10"
    wait(day * 30 + 30m, jumps: 800)
    kill()
    start([])  // so that the sweep which clears it is exactly an hour away
    wait(hour - 1s)

    // A slow disk draws the sweep out, so that the chunk comes before, during and after it.
    set_disk_fault(:slow(1s))
    reply = simulate(only: [], () => {
      wait(delay)
      send("second", cover.chunk(0, "01"))
    })

    expect (reply, send("second", cover.ask())) is ("stored", "gaps 2..10")
      | ("refused 6 not_announced", "refused 6 not_announced")
  })
}

// ## Stray files

test "a start removes stray partial files, and finishes a save with no client's help" {
  with_private_server(() => {
    // These are the names that an upload really had.
    earlier = draft("index.pdf", 1, "a")
    expect send("ann", earlier.announce()) == "gaps 0..1"
    strays = [log_path(), "{log_path()}.whole"]
    expect send("ann", earlier.chunk(0, "a")) == "saved"

    write_file(cover_path, "in the way")
    expect send("ann", cover.announce()) == "gaps 0..10"
    expect send("ann", cover.chunk(0, digits)) == "refused 5 try_later"

    wait(day * 90, jumps: 2400)
    kill()
    remove_file(cover_path)
    for stray in strays { write_file(stray, "no upload has this") }
    start([])
    wait(1s)
    expect read_file(cover_path) == digits
    for stray in strays { expect read_file(stray) is none }
  })
}

test "the sweep leaves the staff's own files, and goes on past what it can't remove" {
  stray = "data/incoming/{"f".repeat(32)}"
  with_private_server(() => {
    kill()
    write_file("data/incoming/Ann's photo.jpg", "the only copy")
    write_file("data/incoming/{"a".repeat(32)}/in a folder.jpg", "the only copy")
    write_file(stray, "no upload has this")
    start([])
    wait(1s)
    expect (count_files_containing("the only copy"), read_file(stray)) == (2, none)
  })
}

type StaffName = Name where it.size != 32  // One of that size could be an upload's id.

test "no file of the staff's is touched, whatever its name and wherever it is" (name: StaffName) {
  id = "0123456789abcdef".repeat(2)
  names = [name, "{name}.whole", "{id}{name}", "{name}{id}", id[1..], id.upper_ascii()]
  places = ["data/incoming", "data/spreads/cover.pdf"]
  paths = places.flat_map(place => names.map(own => "{place}/{own}"))
  with_private_server(() => {
    for path in paths { write_file(path, "the only copy") }
    expect send("ann", cover.announce()) == "gaps 0..10"
    expect send("ann", cover.chunk(0, "wrong56789")) == "refused 10 bad_checksum"
    expect send("ann", cover.announce()) == "gaps 0..10"
    expect send("ann", cover.chunk(0, digits)) == "saved"

    kill()
    start([])
    wait(1s)
    for path in paths { expect read_file(path) == "the only copy" }
  })
}

test "an upload that starts during a sweep isn't taken for a stray" {
  with_private_server(() => {
    kill()
    for index in 0..3 {
      write_file("data/incoming/{index.hex(32)}", "no upload has this")
    }

    simulate(only: [], () => {
      start([])
      requests = cover.announce() + cover.chunk(0, "01234")
      reply = write_bytes_until("ann", requests, 1s, so_far => replies_in(so_far.bytes()).size == 2)
      expect replies_in(reply.bytes()) == ["gaps 0..10", "stored"]
    })

    expect count_files_containing("no upload has this") == 0
    expect send("ann", cover.chunk(5, "56789")) == "saved"
  })
}
