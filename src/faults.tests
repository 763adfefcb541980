// These scenes run many times, each with a different fault inside `simulate`: a crash, a power
// loss, a full disk or a failed sync, at each write and sync in turn.
import tasks
import server/scenarios {
  count_files_containing, count_writes_containing, day, main_host, power_loss, read_file,
  send_sigterm, set_disk_fault, start, wait, write_file,
}
import ./client { draft, send }
import ./scenes { cover, cover_path, digits, log_path, with_private_server }

with scenarios

fn cut_power() {
  power_loss()
  start([])
}

test "whatever fails, a chunk counts whole or not at all, and an acknowledged one is kept" {
  with_private_server(() => {
    expect send("before", cover.announce()) == "gaps 0..10"
    expect send("before", cover.chunk(3, "345")) == "stored"
    reply = simulate(() => send("during", cover.chunk(1, "1234567")))

    cut_power()
    gaps = send("after", cover.ask())
    if gaps != "gaps 0..1 8..10" {
      expect gaps == "gaps 0..3 6..10" and reply != "stored"
      expect send("after", cover.chunk(1, "12")) == "stored"
      expect send("after", cover.chunk(6, "67")) == "stored"
    }

    expect send("after", cover.chunk(0, "0")) == "stored"
    expect send("after", cover.chunk(8, "89")) == "saved"
    expect read_file(cover_path) == digits
  })
}

test "whatever fails, a first chunk that's sent again is really on disk" {
  with_private_server(() => {
    simulate(() => {
      _ = send("during", cover.announce())
      _ = send("during", cover.chunk(0, "01234"))
    })

    _ = send("retry", cover.announce())
    expect send("retry", cover.chunk(0, "01234")) == "stored"
    cut_power()
    expect send("after", cover.chunk(5, "56789")) == "saved"
    expect read_file(cover_path) == digits
  })
}

test "whatever fails, a chunk that follows a failed one leaves both as the gaps say" {
  with_private_server(() => {
    expect send("before", cover.announce()) == "gaps 0..10"
    replies =
      simulate(() => [send("first", cover.chunk(0, "012")), send("second", cover.chunk(5, "56"))])

    cut_power()
    gaps = send("after", cover.ask())
    expect gaps is "gaps 0..10" | "gaps 3..10" | "gaps 0..5 7..10" | "gaps 3..5 7..10"
    if gaps.contains(" 0..") {
      expect replies[0] != "stored" and send("after", cover.chunk(0, "012")) == "stored"
    }

    if not gaps.contains(" 7..") {
      expect replies[1] != "stored" and send("after", cover.chunk(5, "56")) == "stored"
    }

    expect send("after", cover.chunk(3, "34")) == "stored"
    expect send("after", cover.chunk(7, "789")) == "saved"
  })
}

test "whatever fails, bytes that weren't recorded don't contradict later ones" {
  with_private_server(() => {
    expect send("before", cover.announce()) == "gaps 0..10"
    _ = simulate(() => send("during", cover.chunk(0, "wrong")))

    is_held = send("after", cover.ask()) == "gaps 5..10"
    expect send("after", cover.chunk(0, digits))
      == if is_held { "refused 8 contradiction" } else { "saved" }
  })
}

test "whatever fails, the finished file is whole or absent, and a saved one is kept" {
  with_private_server(() => {
    expect send("before", cover.announce()) == "gaps 0..10"
    expect send("before", cover.chunk(0, "01234")) == "stored"
    reply = simulate(() => send("during", cover.chunk(5, "56789")))
    expect read_file(cover_path) is none | some(scenes.digits)

    status = send("retry", cover.ask())
    if status != "saved" {
      expect status == "gaps 5..10" and reply != "saved"
      expect send("retry", cover.chunk(5, "56789")) == "saved"
    }

    cut_power()
    wait(1s)
    expect send("after", cover.ask()) == "saved"
    expect read_file(cover_path) == digits
    expect count_files_containing(digits) == 1
  })
}

test "whatever fails, a file with the wrong checksum is never saved" {
  with_private_server(() => {
    expect send("before", cover.announce()) == "gaps 0..10"
    expect simulate(() => send("during", cover.chunk(0, "wrong56789"))) != "saved"
    expect read_file(cover_path) is none

    cut_power()
    wait(1s)
    expect send("after", cover.announce()) == "gaps 0..10"
    expect send("after", cover.chunk(0, digits)) == "saved"
    expect read_file(cover_path) == digits
  })
}

test "whatever fails, an upload with a damaged log can start again" {
  chunk = each(cover.chunk(0, "012"), cover.chunk(5, "56789"))
  with_private_server(() => {
    expect send("before", cover.announce()) == "gaps 0..10"
    expect send("before", cover.chunk(0, "01234")) == "stored"
    write_file(log_path(), List.filled(21, u8(0xff)))
    expect simulate(() => send("during", chunk)) is "" | "refused 5 try_later"
      | "refused 6 not_announced"

    cut_power()
    expect send("after", chunk) == "refused 6 not_announced"
    expect send("after", cover.announce()) == "gaps 0..10"
    expect send("after", cover.chunk(0, digits)) == "saved"
    expect read_file(cover_path) == digits
  })
}

test "whatever fails, an abandoned upload is either all there or all gone" {
  set_time_limit(120s)
  with_private_server(() => {
    expect send("before", cover.announce()) == "gaps 0..10"
    expect send("before", cover.chunk(0, "01234")) == "stored"
    wait(day * 30 + 59m, jumps: 800)
    simulate(() => wait(2m))

    gaps = send("after", cover.announce())
    if gaps != "gaps 5..10" {
      expect gaps == "gaps 0..10"
      expect send("after", cover.chunk(0, "01234")) == "stored"
    }

    expect send("after", cover.chunk(5, "56789")) == "saved"
  })
}

test "a chunk isn't acknowledged while the disk is full" {
  with_private_server(() => {
    expect send("ann", cover.announce()) == "gaps 0..10"
    set_disk_fault(:full)
    expect send("ann", cover.chunk(0, "01234")) == "refused 5 try_later"
    set_disk_fault(:ok)
    expect send("ann", cover.ask()) == "gaps 0..10"
    expect send("ann", cover.chunk(0, digits)) == "saved"
  })
}

// `uploads.mark_active` relies on this to overrule a failed change that did reach the disk.
test "a request writes its upload's row afresh, even if nothing in it has changed" {
  with_private_server(() => {
    expect send("ann", cover.announce()) == "gaps 0..10"
    writes = count_writes_containing("cover.pdf")
    expect send("ann", cover.ask()) == "gaps 0..10"
    expect count_writes_containing("cover.pdf") == writes + 1
  })
}

test "whatever fails, two revisions that are sent at once each keep their own bytes" {
  contents = ["aaabbb", "cccddd"]
  drafts = [draft("cover.pdf", 0, contents[0]), draft("cover.pdf", 1, contents[1])]
  with_private_server(() => {
    for own in drafts { expect send("before", own.announce()) == "gaps 0..6" }
    replies = simulate(
      () => tasks.map_index(2, i => send("student-{i}", drafts[i].chunk(0, contents[i][..3])))
    )

    cut_power()
    for i, own in drafts {
      gaps = send("after", own.ask())
      if gaps != "gaps 3..6" {
        expect gaps == "gaps 0..6" and replies[i] != "stored"
        expect send("after", own.chunk(0, contents[i][..3])) == "stored"
      }

      expect send("after", own.chunk(3, contents[i][3..])) == "saved"
      expect read_file("data/spreads/cover.pdf/r{i}-cover.pdf") == contents[i]
    }
  })
}

test "a request that waits a minute for its turn is refused, and counts for nothing" {
  with_private_server(() => {
    expect send("ann", cover.announce()) == "gaps 0..10"
    set_disk_fault(:slow(25s))
    replies = tasks.all(
      () => send("ann", cover.chunk(0, "01234")),
      () => {
        wait(1s)
        reply = send("bo", cover.chunk(5, "56789"))
        set_disk_fault(:ok)
        reply
      },
    )

    expect replies == ("stored", "refused 5 try_later")
    expect send("ann", cover.ask()) == "gaps 5..10"
  })
}

// ## A failure that passes isn't damage

test "an upload keeps its bytes while its log can't be read" {
  with_private_server(() => {
    expect send("ann", cover.announce()) == "gaps 0..10"
    expect send("ann", cover.chunk(0, "01234")) == "stored"
    log = log_path()
    main_host().edit_disk(disk => disk.denied.push(log))
    expect send("ann", cover.chunk(0, "012")) == "refused 5 try_later"

    main_host().edit_disk(disk => disk.denied.clear())
    expect send("ann", cover.ask()) == "gaps 5..10"
    expect send("ann", cover.chunk(5, "56789")) == "saved"
  })
}

// This chunk is compared with the log and completes it, so the log is read in both ways.
const last_chunk = cover.chunk(3, "3456789")

fn expect_no_bytes_lost(reply: Str) {
  status = send("after", cover.ask())
  if status != "saved" {
    expect status == "gaps 5..10" and reply != "saved"
    expect send("after", cover.chunk(5, "56789")) == "saved"
  }

  expect read_file(cover_path) == digits
}

const max_disk_calls = 200

test "whichever call to the disk fails, even a read, no acknowledged byte is lost" {
  calls_before = each(0..=max_disk_calls)
  with_private_server(() => {
    expect send("before", cover.announce()) == "gaps 0..10"
    expect send("before", cover.chunk(0, "01234")) == "stored"
    main_host().edit_disk(disk => { disk.failing_calls = [calls_before] })
    reply = send("during", last_chunk)
    expect reply is "saved" | "refused 5 try_later"

    // The last run shows that there are no more calls to try.
    unused = main_host().edit_disk(disk => replace(edit disk.failing_calls, []))
    if calls_before == max_disk_calls { expect not unused.is_empty() }
    expect_no_bytes_lost(reply)
  })
}

test "whenever a shutdown comes, no acknowledged byte is lost" {
  delay = 1s * each(0..12)
  with_private_server(() => {
    expect send("before", cover.announce()) == "gaps 0..10"
    expect send("before", cover.chunk(0, "01234")) == "stored"

    // A slow disk draws the request out, so that the shutdown has to cut it short.
    set_disk_fault(:slow(3s))
    (reply, _) = tasks.all(
      () => send("during", last_chunk),
      () => {
        wait(delay + 500ms)
        send_sigterm()
      },
    )

    expect reply is "" | "saved" | "refused 5 try_later"
    set_disk_fault(:ok)
    start([])
    expect_no_bytes_lost(reply)
  })
}
