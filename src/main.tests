// These tests run the real main on a simulated network, disk and clock.
import tasks
import server/scenarios { checkpoint, power_loss, send_sigterm, start, write_bytes }
import ./client { Draft, draft, frame, replies_in, send }

with scenarios

fn with_server(scene: fn()) {
  scenarios.run(main, settings: ["--listen", "127.0.0.1:8090"], scene)
}

const cover = draft("cover.pdf", 1, "0123456789")

// ## Announcing

test "a new revision is all missing, and can be announced again" {
  with_server(() => {
    expect send("ann", cover.announce()) == "gaps 0..10"
    expect send("ann", cover.announce()) == "gaps 0..10"
  })
}

test "a revision number can't be given to a second file, even after a power failure" {
  with_server(() => {
    expect send("ann", cover.announce()) == "gaps 0..10"
    power_loss()
    start([])
    expect send("bo", draft("cover.pdf", 1, "abcdefghij").announce()) == "refused 4 revision_taken"
    expect send("bo", Draft { ..cover, size: 11 }.announce()) == "refused 4 revision_taken"
    expect send("bo", draft("cover.pdf", 2, "abc").announce()) == "gaps 0..3"
    expect send("bo", draft("index.pdf", 1, "abcd").announce()) == "gaps 0..4"
  })
}

test "when two students claim a revision number at once, one of them gets it" {
  with_server(() => {
    replies = simulate(only: [], () => {
      tasks.map(["ann", "bob"], who => send(who, draft("cover.pdf", 1, who).announce()))
    })

    expect replies.sorted() == ["gaps 0..3", "refused 4 revision_taken"]
  })
}

test "names and sizes are checked" {
  with_server(() => {
    for name in ["", ".", "..", "../store", "a/b", "a\\b", "a\nb", "a\u{0}", "x".repeat(201)] {
      expect send("ann", draft(name, 1, "abc").announce()) == "refused 2 bad_name"
    }

    expect send("ann", draft([0xff], 1, "abc").announce()) == "refused 2 bad_name"
    expect send("ann", Draft { ..cover, size: (4 << 30) + 1 }.announce()) == "refused 3 too_large"
    expect send("ann", Draft { ..cover, size: u64.max_value() }.announce()) == "refused 3 too_large"
    expect send("ann", Draft { ..cover, size: 4 << 30 }.announce()) == "gaps 0..4294967296"
  })
}

// ## Connections

test "a bad frame closes the connection, and the frames after it aren't run" {
  bad_frames = [
    frame([]),
    frame(concat([[0x7f], cover.manifest()])),
    frame(concat([[0x01], cover.manifest()[..20]])),
    frame(concat([[0x01], cover.manifest(), [0]])),
    concat([[0xff, 0xff, 0xff, 0xff]]),
  ]
  with_server(() => {
    for index, bad in bad_frames {
      reply = write_bytes("stranger-{index}", bad + cover.announce(), 1s)
      expect replies_in(reply.bytes()) == ["refused 1 bad_frame"]
      expect reply.is_closed()
    }

    expect send("ann", draft("cover.pdf", 1, "abc").announce()) == "gaps 0..3"
  })
}

test "a shutdown doesn't wait for an idle client" {
  with_server(() => {
    expect send("ann", cover.announce()) == "gaps 0..10"
    since = checkpoint()
    send_sigterm()
    expect since.exit_codes() == [0]
    expect checkpoint().at - since.at < 1000
  })
}
