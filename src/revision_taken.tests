// These scenes ask the real main for a revision number that another file has.
import io
import tasks
import server/scenarios {
  close, day, hour, main_host, read_file, remove_file, start, wait, write_file,
}
import ./client { Draft, draft, list, send, send_for_hex, taken }
import ./scenes {
  cover, cover_path, digits, digits_checksum, save, with_sharing_server, without_share,
}

with scenarios

const rival = draft("cover.pdf", 1, "abc")

const taken_by_digits = taken("saved, 10 bytes, sha256 {digits_checksum}")

const taken_by_abc =
  taken("saved, 3 bytes, sha256 ba7816bf8f01cfea414140de5dae2223b00361a396177a9cb410ff61f20015ad")

const rival_uploads = [rival.announce(), rival.ask(), rival.chunk(0, "ab")]

fn expect_rival_gets(reply: Str) {
  for request in rival_uploads { expect send("bo", request) == reply }
  expect send("bo", rival.fetch(0, 1)) == reply
}

// ## A saved file

test "each kind of request is told which saved file has the number" {
  with_sharing_server(() => {
    save("cover.pdf", 1, digits)
    listed = send_for_hex("bo", list("", 0, 10))
    expect_rival_gets(taken_by_digits)
    expect send_for_hex("bo", list("", 0, 10)) == listed
    expect send("bo", cover.fetch(0, 10)) == "bytes {digits}"
  })
}

test "the details are of that very name and number, even after a restart" {
  with_sharing_server(() => {
    save("cover.pdf", 1, digits)
    save("cover.pdf", 2, "abc")
    save("Cover.pdf", 1, "abc")
    start([])
    expect send("bo", rival.announce()) == taken_by_digits
    expect send("bo", draft("cover.pdf", 2, digits).announce()) == taken_by_abc
    expect send("bo", draft("Cover.pdf", 1, digits).announce()) == taken_by_abc
    expect send("bo", draft("cover.pdf", 1, "012345678X").announce()) == taken_by_digits
  })
}

test "the details aren't of a file that had the number earlier" {
  with_sharing_server(() => {
    expect send("ann", cover.announce()) == "gaps 0..10"
    expect send("ann", cover.chunk(0, "012345678X")) == "refused 10 bad_checksum"
    save("cover.pdf", 1, "abc")
    expect send("ann", cover.announce()) == taken_by_abc
  })
}

test "the details are the announced ones, whatever the staff do to the finished file" {
  with_sharing_server(() => {
    save("cover.pdf", 1, digits)
    write_file(cover_path, "abc")
    expect_rival_gets(taken_by_digits)
    main_host().run_function(() => io.rename(cover_path, "data/moved"))
    expect_rival_gets(taken_by_digits)
    expect send("bo", rival.chunk(0, "abcd")) == "refused 7 out_of_range"
  })
}

test "an empty file has details too" {
  checksum = "e3b0c44298fc1c149afbf4c8996fb92427ae41e4649b934ca495991b7852b855"
  with_sharing_server(() => {
    save("cover.pdf", 0, "")
    expect send("bo", draft("cover.pdf", 0, digits).announce())
      == taken("saved, 0 bytes, sha256 {checksum}")
  })
}

// ## Checksums that are left out

test "an unfinished upload's details count all of its gaps, and have no checksum" {
  with_sharing_server(() => {
    expect send("ann", cover.announce()) == "gaps 0..10"
    expect_rival_gets(taken("10 missing, 10 bytes"))
    expect send("ann", cover.chunk(2, "234")) == "stored"
    expect_rival_gets(taken("7 missing, 10 bytes"))
  })
}

test "numbers are plain, and bytes are plural, from 1 to 4 GiB" {
  (size, details) =
    each((u64(1), "1 missing, 1 bytes"), (u64(4) << 30, "4294967296 missing, 4294967296 bytes"))
  with_sharing_server(() => {
    _ = send("ann", Draft { ..cover, size }.announce())
    expect_rival_gets(taken(details))
  })
}

test "without --share, a saved file's checksum is left out too" {
  with_sharing_server(() => {
    save("cover.pdf", 1, digits)
    start(without_share)
    for request in rival_uploads { expect send("bo", request) == taken("saved, 10 bytes") }
    expect send("bo", rival.fetch(0, 1)) == "refused 11 not_shared"
  })
}

// ## The other file is left alone

test "the refusal doesn't save a complete upload" {
  with_sharing_server(() => {
    write_file(cover_path, "in the way")
    expect send("ann", cover.announce()) == "gaps 0..10"
    expect send("ann", cover.chunk(0, digits)) == "refused 5 try_later"
    remove_file(cover_path)
    expect_rival_gets(taken("0 missing, 10 bytes"))
    expect read_file(cover_path) is none
    expect send("ann", cover.ask()) == "saved"
  })
}

test "the refusal doesn't drop an upload whose log is gone" {
  with_sharing_server(() => {
    expect send("ann", cover.announce()) == "gaps 0..10"
    expect send("ann", cover.chunk(0, "012")) == "stored"
    main_host().run_function(() => io.remove_tree("data/incoming"))
    expect_rival_gets(taken("7 missing, 10 bytes"))
    expect send("ann", cover.ask()) == "refused 6 not_announced"
    expect send("bo", rival.announce()) == "gaps 0..3"
  })
}

test "the refusal doesn't restart an upload's 30 days" {
  with_sharing_server(() => {
    expect send("ann", cover.announce()) == "gaps 0..10"
    wait(day * 30 + 30m, jumps: 800)
    expect_rival_gets(taken("10 missing, 10 bytes"))
    close("bo")
    wait(hour)
    expect send("bo", rival.announce()) == "gaps 0..3"
  })
}

// ## Students who act at once

test "a file that's saved just then is described as it was at one moment" {
  with_sharing_server(() => {
    expect send("ann", cover.announce()) == "gaps 0..10"
    requests = [cover.chunk(0, digits), rival.announce(), rival.fetch(0, 1)]
    replies = simulate(only: [], () => tasks.map_index(3, i => send("line-{i}", requests[i])))

    // Only a fetch, which doesn't wait its turn, can come between the last byte and the save.
    (before, between) = (taken("10 missing, 10 bytes"), taken("0 missing, 10 bytes"))
    expect replies[0] == "saved"
    expect [before, taken_by_digits].has(replies[1])
    expect [before, between, taken_by_digits].has(replies[2])
  })
}

test "as a number changes hands, the details are all of one file" {
  third = draft("cover.pdf", 1, "third")
  with_sharing_server(() => {
    expect send("ann", cover.announce()) == "gaps 0..10"
    requests = [cover.chunk(0, "012345678X"), rival.announce(), third.ask()]
    replies = simulate(only: [], () => tasks.map_index(3, i => send("line-{i}", requests[i])))

    (earlier, free) = (taken("10 missing, 10 bytes"), "refused 6 not_announced")
    expect replies[0] == "refused 10 bad_checksum"
    expect replies[1] == earlier or replies[1] == "gaps 0..3"
    later: Text = if replies[1] == earlier { free } else { taken("3 missing, 3 bytes") }
    expect replies[2] == earlier or replies[2] == free or replies[2] == later
    expect send("cy", third.ask()) == later
  })
}
