// These scenes try the real main with names that a path doesn't take as they are.
import io
import sha256
import server/rules
import server/saved_state
import server/scenarios { count_files_containing, main_host, read_file, wait }
import ./client { Draft, draft, list, send }
import ./scenes { digits, with_seeded_server, with_sharing_server }
import ./spread { Manifest, Range }
import ./state { database, Upload }

with scenarios

const escapes = "\u{10fec3}\u{10fea9}"

test "no upload can have a character from U+10FE80 to U+10FEFF in its name" {
  name = each(escapes, "a{escapes}b", "x\u{10fe80}", "x\u{10feff}")
  own = draft(name, 1, "abc")
  with_sharing_server(() => {
    for request in [draft(name, 0, "").announce(), own.announce(), own.ask(), own.chunk(0, "abc")] {
      expect send("ann", request) == "refused 2 bad_name"
    }

    // As with any bad name, that comes before the request's other faults.
    expect send("ann", Draft { ..own, size: 5 << 30 }.announce()) == "refused 2 bad_name"
    expect send("ann", own.chunk(4, "abc")) == "refused 2 bad_name"

    expect send("ed", list("", 0, 10)) == "end"
    expect send("ed", own.fetch(0, 3)) == "refused 6 not_announced"
  })
}

test "the characters on either side of those are saved" {
  name = each("x\u{10fe7f}", "x\u{10ff00}", "café")
  with_sharing_server(() => {
    expect send("ann", draft(name, 1, "abc").announce()) == "gaps 0..3"
    expect send("ann", draft(name, 1, "abc").chunk(0, "abc")) == "saved"
    expect read_file("data/spreads/{name}/r1-{name}") == "abc"
  })
}

// ## Names that an earlier version accepted

const odd_name = "x\u{10fe80}"
const odd_path: Path = "data/spreads/x\u{10fe80}/r1-x\u{10fe80}"

// Stores an upload that has the first `count` of its bytes.
fn seed_upload(name: Str, revision: u32, contents: Str, count: Size) -> Upload {
  manifest = Manifest { name, revision, size: contents.size, checksum: sha256.sha256(contents) }
  database.change(rules.no_caller(), (state, tx) => state.announce(manifest, tx.new_id()))
  upload = database.state().uploads.get(manifest.key()) else panic("it was announced")
  if count > 0 {
    log = concat([u64(0).be_bytes(), u64(count).be_bytes(), contents[..count]])
    io.save("data/incoming/{upload.id}", log)
    range = Range { start: 0, end: count }
    database.change(
      rules.no_caller(),
      (state, _) => state.record_arrival(manifest, range, log.size),
    )
  }

  upload
}

fn seed_odd_names() {
  with saved_state.Store = database.open_in("data") {
    io.make_folders("data/incoming")
    io.make_folders("data/spreads/{odd_name}")
    io.save(odd_path, "abc")
    saved = seed_upload(odd_name, 1, "abc", 3)
    database.change(rules.no_caller(), (state, _) => state.mark_saved(saved))

    _ = seed_upload(odd_name, 2, "complete", 8)
    _ = seed_upload("\u{10fec3}\u{10fea9}", 1, "", 0)
    _ = seed_upload("\u{10fec3}\u{10fea9}", 2, digits, 3)
    _ = seed_upload("a", 1, digits, 3)

    database.close()
  }
}

test "a start drops the uploads whose names can't be saved, and keeps the rest" {
  with_seeded_server(seed_odd_names, () => {
    wait(1s)
    expect send("ed", list("", 0, 10)) == "a 1 lacks 7/10; {odd_name} 1 saved 3; end"
    expect main_host().run_function(() => io.list_names("data/incoming")).size == 1
    expect count_files_containing("complete") == 0

    saved = draft(odd_name, 1, "abc")
    expect send("ed", saved.fetch(0, 3)) == "bytes abc"
    expect send("ann", saved.announce()) == "refused 2 bad_name"
    expect main_host().run_function(() => io.read_text(odd_path)) == "abc"
    expect send("ann", draft("a", 1, digits).chunk(3, "3456789")) == "saved"
  })
}
