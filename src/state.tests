// Tests that edit the state directly.
import bytes
import io
import sha256
import server/rules
import server/scenarios { count_files_containing, main_host, run_command, start, wait }
import ./client { Draft, draft, list, send }
import ./main
import ./scenes { digits, with_share }

// ## Rules
// These break each rule that `State.rules` tests, which the requests never do.

const first = Manifest { name: "cover", revision: 1, size: 0, checksum: [1; 32] }
const second = Manifest { ..first, revision: 2 }
const third = Manifest { ..first, revision: 3, size: 5 }

// Returns whether the rules allow this edit, once `first` is saved, `second` has all of its bytes,
// and `third` has none.
fn is_allowed(make_edit: fn(edit State)) -> Bool {
  var before = State {}
  before.saved.put(first.key(), first)
  before.announce(second, "id")
  before.announce(third, "other id")

  var after = copy before, tx = saved_state.fake_tx("", Moment.epoch())
  make_edit(edit after)
  saved_state.run_rules(before, after, edit tx)
  tx.broken_rule is none
}

test "an upload can be dropped, but can't become another file's" {
  expect is_allowed(state => state.uploads.remove(second.key()))
  expect not is_allowed(state => {
    _ = state.uploads.update(second.key(), upload => { upload.manifest.checksum = [2; 32] })
  })
}

test "a saved revision can't be changed or forgotten" {
  expect not is_allowed(state => state.saved.put(first.key(), Manifest { ..first, size: 1 }))
  expect not is_allowed(state => state.saved.remove(first.key()))
}

test "an upload can't move to another log" {
  expect not is_allowed(state => {
    _ = state.uploads.update(second.key(), upload => { upload.id = "other id" })
  })
}

test "only a complete upload of the same file becomes saved" {
  expect is_allowed(state => state.saved.put(second.key(), second))
  for manifest in [
    third,
    Manifest { ..second, checksum: [2; 32] },
    Manifest { ..first, revision: 4 },
  ] {
    expect not is_allowed(state => state.saved.put(manifest.key(), manifest))
  }
}

// ## Limits
// It takes minutes to reach a limit by requests, as slow/largest.py does. So these scenes start the
// real server on data that's one short of it.

type Seed = many_uploads | many_gaps | odd_names

fn with_seeded_server(seed: Seed, scene: fn()) {
  scenarios.run(
    main.main,
    autostart: false,
    other_programs: _ => {
      with saved_state.Store = database.open_in("data") {
        match seed {
          :many_uploads => seed_uploads()
          :many_gaps => seed_sieve()
          :odd_names => seed_odd_names()
        }

        database.close()
      }

      0
    },
    () => {
      expect run_command("", program: "seed").exit_code == 0
      start(with_share)
      scene()
    },
  )
}

fn seed_uploads() {
  database.change(rules.no_caller(), (state, tx) => {
    for revision in u32(0)..9_999 {
      state.announce(Manifest { ..third, name: "other", revision }, tx.new_id())
    }
  })
}

test "the 10,001st unfinished upload has to wait until another is finished" with scenarios {
  with_seeded_server(:many_uploads, () => {
    (fits, extra) = (draft("cover", 1, "ab"), draft("cover", 2, "cd"))
    expect send("ann", fits.announce()) == "gaps 0..2"
    expect send("bo", extra.announce()) == "refused 5 try_later"
    expect send("bo", extra.ask()) == "refused 6 not_announced"

    // Those that are under way carry on.
    expect send("ann", fits.announce()) == "gaps 0..2"
    expect send("ann", fits.chunk(0, "a")) == "stored"
    expect send("ann", fits.chunk(1, "b")) == "saved"
    expect send("bo", extra.announce()) == "gaps 0..2"
  })
}

// This is saved just as a `Gaps` is, which would take too long to split 65,534 times.
data SavedGaps { ranges: List<Range> }

const sieve = Draft { name: "sieve", revision: 1, size: 200_000, checksum: [1; 32] }

// Stores `sieve` with its first 65,534 odd bytes, which leaves 65,535 gaps.
fn seed_sieve() {
  var ranges = List<Range>(), log = List<u8>(), row = List<u8>()
  for at in 1..131_068 by 2 {
    ranges.push(Range { start: at - 1, end: at })
    log.put_be64(u64(at))
    log.put_be64(u64(at + 1))
    log.push('x')
  }

  ranges.push(Range { start: 131_068, end: 200_000 })
  bytes.write_row(SavedGaps { ranges }, edit row) catch _ { panic("a list of gaps is shallow") }
  gaps = bytes.read_row<Gaps>(row) else panic("these gaps are valid")
  manifest = Manifest { name: "sieve", revision: 1, size: 200_000, checksum: [1; 32] }
  io.make_folders("data/incoming")
  io.save("data/incoming/sieve", log)
  database.change(rules.no_caller(), (state, _) => {
    state.uploads.put(manifest.key(), Upload { id: "sieve", manifest, gaps, log_size: log.size })
  })
}

test "a chunk that would make the 65,537th gap is refused until another is filled" with scenarios {
  with_seeded_server(:many_gaps, () => {
    expect send("ann", sieve.chunk(150_000, "x")) == "stored"
    expect send("ann", sieve.chunk(160_000, "wrong")) == "refused 9 too_many_gaps"
    gaps = send("ann", sieve.ask())
    expect gaps.count("..") == 65_536
    expect gaps.last_bytes(45) == " 131066..131067 131068..150000 150001..200000"

    // A gap can still be shortened, or filled.
    expect send("ann", sieve.chunk(150_001, "x")) == "stored"
    expect send("ann", sieve.chunk(160_000, "wrong")) == "refused 9 too_many_gaps"
    expect send("ann", sieve.chunk(0, "x")) == "stored"
    expect send("ann", sieve.chunk(160_000, "right")) == "stored"
  })
}

// ## Names that an earlier version accepted

const odd_name = "x\u{10fe80}"
const odd_path: Path = "data/spreads/x\u{10fe80}/r1-x\u{10fe80}"

// Stores an upload that has the first `count` of its bytes.
fn seed_upload(name: Str, revision: u32, contents: Str, count: Size) -> Upload {
  manifest = Manifest { name, revision, size: contents.size, checksum: sha256.sha256(contents) }
  database.change(rules.no_caller(), (state, tx) => state.announce(manifest, tx.new_id()))
  upload = database.state().upload(manifest)
  if count > 0 {
    log = concat([u64(0).be_bytes(), u64(count).be_bytes(), contents[..count]])
    io.save("data/incoming/{upload.id}", log)
    range = Range { start: 0, end: count }
    database.change(
      rules.no_caller(),
      (state, _) => state.record_arrival(manifest, range, log.size),
    )
  }

  upload
}

fn seed_odd_names() {
  io.make_folders("data/incoming")
  io.make_folders("data/spreads/{odd_name}")
  io.save(odd_path, "abc")
  saved = seed_upload(odd_name, 1, "abc", 3)
  database.change(rules.no_caller(), (state, _) => state.mark_saved(saved))

  _ = seed_upload(odd_name, 2, "complete", 8)
  _ = seed_upload("\u{10fec3}\u{10fea9}", 1, "", 0)
  _ = seed_upload("\u{10fec3}\u{10fea9}", 2, digits, 3)
  _ = seed_upload("a", 1, digits, 3)
}

test "a start drops the uploads whose names can't be saved, and keeps the rest" with scenarios {
  with_seeded_server(:odd_names, () => {
    wait(1s)
    expect send("ed", list("", 0, 10)) == "a 1 lacks 7/10; {odd_name} 1 saved 3; end"
    expect main_host().run_function(() => io.list_names("data/incoming")).size == 1
    expect count_files_containing("complete") == 0

    saved = draft(odd_name, 1, "abc")
    expect send("ed", saved.fetch(0, 3)) == "bytes abc"
    expect send("ann", saved.announce()) == "refused 2 bad_name"
    expect main_host().run_function(() => io.read_text(odd_path)) == "abc"
    expect send("ann", draft("a", 1, digits).chunk(3, "3456789")) == "saved"
  })
}
