// These scenes announce a revision, which starts its upload and takes its number.
import tasks
import server/scenarios { power_loss, start }
import ./client { Draft, draft, send, taken }
import ./scenes { cover, with_private_server }

with scenarios

test "a new revision is all missing, and can be announced again" {
  with_private_server(() => {
    expect send("ann", cover.announce()) == "gaps 0..10"
    expect send("ann", cover.announce()) == "gaps 0..10"
  })
}

test "a revision number can't be given to a second file, even after a power failure" {
  with_private_server(() => {
    expect send("ann", cover.announce()) == "gaps 0..10"
    power_loss()
    start([])
    expect send("bo", draft("cover.pdf", 1, "abcdefghij").announce())
      == taken("10 missing, 10 bytes")
    expect send("bo", Draft { ..cover, size: 11 }.announce()) == taken("10 missing, 10 bytes")
    expect send("bo", draft("cover.pdf", 2, "abc").announce()) == "gaps 0..3"
    expect send("bo", draft("index.pdf", 1, "abcd").announce()) == "gaps 0..4"
  })
}

test "when two students claim a revision number at once, one of them gets it" {
  with_private_server(() => {
    replies = simulate(only: [], () => {
      tasks.map(["ann", "bob"], who => send(who, draft("cover.pdf", 1, who).announce()))
    })

    expect replies.sorted() == ["gaps 0..3", taken("3 missing, 3 bytes")]
  })
}

test "names and sizes are checked" {
  with_private_server(() => {
    for name in ["", ".", "..", "../store", "a/b", "a\\b", "a\nb", "a\u{0}", "x".repeat(201)] {
      expect send("ann", draft(name, 1, "abc").announce()) == "refused 2 bad_name"
    }

    expect send("ann", draft([0xff], 1, "abc").announce()) == "refused 2 bad_name"
    expect send("ann", Draft { ..cover, size: (4 << 30) + 1 }.announce()) == "refused 3 too_large"
    expect send("ann", Draft { ..cover, size: u64.max_value() }.announce()) == "refused 3 too_large"
    expect send("ann", Draft { ..cover, size: 4 << 30 }.announce()) == "gaps 0..4294967296"
  })
}
