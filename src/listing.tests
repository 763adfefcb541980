// These scenes list the revisions of the real main.
import tasks
import server/scenarios { read_file, remove_file, start, write_file }
import ./client { Draft, draft, frame, list, send, send_for_hex }
import ./scenes { digits, digits_checksum, save, with_sharing_server, without_share }

with scenarios

fn announce(name: Str, revision: u32) {
  expect send("ann", draft(name, revision, digits).announce()) == "gaps 0..10"
}

test "an entry has the count of missing bytes, and has the checksum only once it's saved" {
  own = draft("a", 1, digits)
  page_start = "84" + "0000000000" + "016100000001" + "000000000000000a"
  with_sharing_server(() => {
    expect send_for_hex("ed", list("", 0, 10)) == "840000000000"
    announce("a", 1)
    expect send("ann", own.chunk(2, "234")) == "stored"
    expect send_for_hex("ed", list("", 0, 10)) == page_start + "00" + "0000000000000007"
    expect send("ann", own.chunk(0, digits)) == "saved"
    expect send_for_hex("ed", list("", 0, 10)) == page_start + "01" + digits_checksum
  })
}

test "each page says where the next begins, and uploads in between don't shift it" {
  with_sharing_server(() => {
    save("a", 10, digits)
    save("B", 7, digits)
    save("a", u32.max_value(), digits)
    announce("ab", 0)
    announce("a", 2)
    expect send("ed", list("", 0, 2)) == "B 7 saved 10; a 2 lacks 10/10; next a 10"

    save("a", 2, digits)
    announce("a", 1)
    expect send("ed", list("a", 10, 2)) == "a 10 saved 10; a 4294967295 saved 10; next ab 0"
    expect send("ed", list("ab", 0, 1)) == "ab 0 lacks 10/10; end"
    expect send("ed", list("a", 3, 0)) == "next a 10"
    expect send("ed", list([0xff], 0, 10)) == "end"
    expect send("ed", list("ab", 0, 1_000)) == "ab 0 lacks 10/10; end"
    expect send("ed", list("", 0, 1_001)) == "refused 3 too_large"
  })
}

test "a position's name can be any bytes" {
  with_sharing_server(() => {
    for name in ["a", "a b", "aé", "b", "\u{ffff}", "😀"] { announce(name, 1) }
    expect send("ed", list("", 9, 0)) == "next a 1"
    expect send("ed", list("a\u{0}", 0, 0)) == "next a b 1"
    expect send("ed", list(['a', 0xc3], 9, 0)) == "next aé 1"
    expect send("ed", list(['a', 0xff], 9, 0)) == "next b 1"
    expect send("ed", list("b".repeat(255), 0, 0)) == "next \u{ffff} 1"
    expect send("ed", list([0xf0], 9, 0)) == "next 😀 1"
  })
}

test "all 4 GiB of a spread can be missing" {
  with_sharing_server(() => {
    _ = send("ann", Draft { ..draft("a", 1, ""), size: 4 << 30 }.announce())
    expect send("ed", list("", 0, 1)) == "a 1 lacks 4294967296/4294967296; end"
  })
}

test "a complete upload that couldn't be saved is unfinished, and a list doesn't save it" {
  path = "data/spreads/a/r1-a"
  with_sharing_server(() => {
    write_file(path, "in the way")
    announce("a", 1)
    expect send("ann", draft("a", 1, digits).chunk(0, digits)) == "refused 5 try_later"
    remove_file(path)
    expect send("ed", list("", 0, 1)) == "a 1 lacks 0/10; end"
    expect read_file(path) is none
  })
}

test "a revision that's listed just as it's saved is there once" {
  with_sharing_server(() => {
    announce("a", 1)
    replies = simulate(
      only: [],
      () => tasks.all(
        () => send("ann", draft("a", 1, digits).chunk(0, digits)),
        () => send("ed", list("", 0, 10)),
      ),
    )

    expect replies.0 == "saved"
    expect replies.1 is "a 1 lacks 10/10; end" | "a 1 lacks 0/10; end" | "a 1 saved 10; end"
  })
}

test "without --share, a list is refused, after any fault of its own" {
  with_sharing_server(() => {
    save("a", 1, digits)
    start(without_share)
    expect send("ed", list("", 0, 10)) == "refused 11 not_shared"
    expect send("ed", list("", 0, 1_001)) == "refused 3 too_large"
    expect send("long", frame(list("", 0, 1_001)[4..] + [0])) == "refused 1 bad_frame"
    expect send("short", frame(list("", 0, 10)[4..11])) == "refused 1 bad_frame"
  })
}
