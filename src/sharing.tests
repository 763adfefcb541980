// These scenes fetch from the real main.
import file_details
import io
import system { FileTime }
import server/scenarios {
  close, day, hour, main_host, read_file, remove_file, set_disk_fault, start, wait, write_file,
}
import ./client { draft, frame, list, send, send_for_hex, taken }
import ./scenes {
  cover, cover_path, digits, digits_checksum, save, with_share, with_sharing_server, without_share,
}

with scenarios

// Writes a file as the staff might, and gives it this modification time.
fn put_file(path: Path, contents: Str, seconds: Int) {
  write_file(path.display(), contents)
  time = FileTime.from_seconds(seconds)
  main_host().run_function(() => file_details.set_times(path, time, time))
}

test "a revision can be fetched once it's saved, and no sooner" {
  with_sharing_server(() => {
    expect send("ann", cover.announce()) == "gaps 0..10"
    expect send("ann", cover.chunk(2, "234")) == "stored"
    expect send("ed", cover.fetch(2, 3)) == "refused 12 not_saved"
    expect send("ed", draft("cover.pdf", 1, "abc").fetch(0, 1)) == taken("7 missing, 10 bytes")
    expect send("ann", cover.chunk(0, digits)) == "saved"
    expect send_for_hex("ed", cover.fetch(2, 3)) == "85323334"
  })
}

test "a fetch has to be inside the very file that was saved" {
  with_sharing_server(() => {
    save("cover.pdf", 1, digits)
    expect send("ed", cover.fetch(6, 4)) == "bytes 6789"
    expect send_for_hex("ed", cover.fetch(10, 0)) == "85"
    expect send("ed", cover.fetch(6, 5)) == "refused 7 out_of_range"
    expect send("ed", cover.fetch(11, 0)) == "refused 7 out_of_range"
    expect send("ed", cover.fetch(u64.max_value(), 1)) == "refused 7 out_of_range"
    expect send("ed", cover.fetch(0, 1_048_576)) == "refused 7 out_of_range"
    expect send("ed", cover.fetch(0, 1_048_577)) == "refused 3 too_large"
    expect send("ed", draft("cover.pdf", 1, "abc").fetch(0, 1))
      == taken("saved, 10 bytes, sha256 {digits_checksum}")
    expect send("ed", draft("cover.pdf", 2, digits).fetch(0, 1)) == "refused 6 not_announced"

    save("empty", 1, "")
    expect send_for_hex("ed", draft("empty", 1, "").fetch(0, 0)) == "85"
  })
}

test "nothing is shared without --share, and what was saved then is shared later" {
  with_sharing_server(() => {
    start(without_share)
    save("cover.pdf", 1, digits)
    for request in [
      list("", 0, 10),
      cover.fetch(0, 10),
      draft("cover.pdf", 2, digits).fetch(0, 10),
    ] {
      expect send("ed", request) == "refused 11 not_shared"
    }

    expect send("ed", cover.ask()) == "saved"

    // A request's own faults come first.
    expect send("ed", draft("../a", 1, digits).fetch(0, 1)) == "refused 2 bad_name"
    expect send("ed", cover.fetch(0, 1_048_577)) == "refused 3 too_large"
    expect send("ed", cover.fetch(6, 5)) == "refused 7 out_of_range"
    expect send("ed", frame(cover.fetch(0, 1_048_577)[4..] + [0])) == "refused 1 bad_frame"

    start(with_share)
    expect send("later", list("", 0, 10)) == "cover.pdf 1 saved 10; end"
    expect send("later", cover.fetch(0, 10)) == "bytes {digits}"
  })
}

test "a finished file that's edited or moved is unavailable until it's put back" {
  with_sharing_server(() => {
    save("cover.pdf", 1, digits)
    listed = send_for_hex("ed", list("", 0, 10))
    expect send("ed", cover.fetch(0, 3)) == "bytes 012"
    put_file(cover_path, "012345678X", 2_000_000_000)
    expect send("ed", cover.fetch(0, 3)) == "refused 13 unavailable"
    expect send("ed", cover.fetch(0, 0)) == "refused 13 unavailable"

    remove_file(cover_path)
    expect send("ed", cover.fetch(0, 3)) == "refused 13 unavailable"
    expect send_for_hex("ed", list("", 0, 10)) == listed

    // Even the bad file's size and time don't count against it.
    put_file(cover_path, digits, 2_000_000_000)
    expect send("ed", cover.fetch(0, 3)) == "bytes 012"
  })
}

type Meddling = shortened | lengthened | backdated | swapped | made_a_folder | folder_made_a_file

test "whatever is in a finished file's place, it isn't fetched" {
  meddling = each(Meddling.all)
  with_sharing_server(() => {
    save("cover.pdf", 1, digits)
    put_file(cover_path, digits, 100)
    expect send("ed", cover.fetch(0, 3)) == "bytes 012"
    match meddling {
      :shortened => put_file(cover_path, "01234", 100)
      :lengthened => put_file(cover_path, "{digits}X", 100)
      :backdated => put_file(cover_path, "012345678X", 99)
      :swapped => {
        // This one has the same size and time, and has passed a check of its own.
        second = draft("cover.pdf", 2, "abcdefghij")
        save("cover.pdf", 2, "abcdefghij")
        put_file("data/spreads/cover.pdf/r2-cover.pdf", "abcdefghij", 100)
        expect send("ed", second.fetch(0, 3)) == "bytes abc"
        main_host().run_function(() => io.rename("data/spreads/cover.pdf/r2-cover.pdf", cover_path))
      }
      :made_a_folder => {
        remove_file(cover_path)
        main_host().run_function(() => io.make_folders(cover_path))
      }
      :folder_made_a_file => {
        main_host().run_function(() => io.remove_tree("data/spreads/cover.pdf"))
        write_file("data/spreads/cover.pdf", digits)
      }
    }

    expect send("ed", cover.fetch(0, 3)) == "refused 13 unavailable"
  })
}

// ## Reading changes nothing

test "lists and fetches don't keep an upload from being cleared away at its hour" {
  is_watched = each(true, false)
  with_sharing_server(() => {
    expect send("ann", cover.announce()) == "gaps 0..10"
    for _ in 0..30 {
      wait(day, jumps: 30)
      if not is_watched { continue }
      expect send("ed", list("", 0, 10)) == "cover.pdf 1 lacks 10/10; end"
      expect send("ed", cover.fetch(0, 1)) == "refused 12 not_saved"
      close("ed")
    }

    wait(30m)
    expect send("before", list("", 0, 10)) == "cover.pdf 1 lacks 10/10; end"
    wait(hour)
    expect send("after", list("", 0, 10)) == "end"
    expect send("after", cover.fetch(0, 1)) == "refused 6 not_announced"
  })
}

test "a fetch doesn't save a complete upload, even one whose file is in place" {
  with_sharing_server(() => {
    write_file(cover_path, "in the way")
    expect send("ann", cover.announce()) == "gaps 0..10"
    expect send("ann", cover.chunk(0, digits)) == "refused 5 try_later"
    remove_file(cover_path)
    expect send("ed", cover.fetch(0, 3)) == "refused 12 not_saved"
    expect read_file(cover_path) is none

    write_file(cover_path, digits)
    expect send("ed", cover.fetch(0, 3)) == "refused 12 not_saved"
  })
}

test "neither request drops an upload whose log is gone" {
  with_sharing_server(() => {
    expect send("ann", cover.announce()) == "gaps 0..10"
    expect send("ann", cover.chunk(0, "012")) == "stored"
    main_host().run_function(() => io.remove_tree("data/incoming"))
    for _ in 0..2 {
      expect send("ed", cover.fetch(0, 3)) == "refused 12 not_saved"
      expect send("ed", list("", 0, 10)) == "cover.pdf 1 lacks 7/10; end"
    }

    expect send("ann", cover.ask()) == "refused 6 not_announced"
    expect send("ed", list("", 0, 10)) == "end"
  })
}

// ## A disk that's full or failing

test "both requests work on a full disk, even after a restart" {
  second = draft("cover.pdf", 2, digits)
  has_restart = each(false, true)
  with_sharing_server(() => {
    save("cover.pdf", 1, digits)
    expect send("ann", second.announce()) == "gaps 0..10"
    set_disk_fault(:full)
    expect send("ann", second.chunk(0, "012")) == "refused 5 try_later"
    wait(hour * 3, jumps: 12)
    if has_restart { start([]) }

    expect send("ed", list("", 0, 10)) == "cover.pdf 1 saved 10; cover.pdf 2 lacks 10/10; end"
    expect send("ed", cover.fetch(0, 3)) == "bytes 012"
    expect send("ed", second.fetch(0, 3)) == "refused 12 not_saved"
    set_disk_fault(:ok)
  })
}

const max_disk_calls = 12

test "whichever call to the disk fails, a fetch gets try_later, and the next gets the truth" {
  calls_before = each(0..=max_disk_calls)
  (contents, truth) = each((digits, "bytes 012"), ("012345678X", "refused 13 unavailable"))
  with_sharing_server(() => {
    save("cover.pdf", 1, digits)
    put_file(cover_path, contents, 100)
    main_host().edit_disk(disk => { disk.failing_calls = [calls_before] })
    reply = send("ed", cover.fetch(0, 3))
    has_failed = main_host().edit_disk(disk => replace(edit disk.failing_calls, [])).is_empty()
    expect reply == if has_failed { "refused 5 try_later" } else { truth }
    expect send("ed", cover.fetch(0, 3)) == truth

    // The last run shows that there are no more calls to try.
    if calls_before == max_disk_calls { expect not has_failed }
  })
}
