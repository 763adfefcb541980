// It takes minutes to reach a limit by requests, as slow/largest.py does. So these scenes start the
// server on data that's one short of it.
import bytes
import io
import server/rules
import server/saved_state
import server/scenarios
import ./client { Draft, draft, send }
import ./gaps { Gaps }
import ./scenes { with_seeded_server }
import ./spread { Manifest, Range }
import ./state { database, put_upload, Upload }

with scenarios

fn seed_uploads() {
  with saved_state.Store = database.open_in("data") {
    database.change(rules.no_caller(), (state, tx) => {
      for revision in u32(0)..9_999 {
        state.announce(
          Manifest { name: "other", revision, size: 5, checksum: [1; 32] },
          tx.new_id(),
        )
      }
    })

    database.close()
  }
}

test "the 10,001st unfinished upload has to wait until another is finished" {
  with_seeded_server(seed_uploads, () => {
    (fits, extra) = (draft("cover", 1, "ab"), draft("cover", 2, "cd"))
    expect send("ann", fits.announce()) == "gaps 0..2"
    expect send("bo", extra.announce()) == "refused 5 try_later"
    expect send("bo", extra.ask()) == "refused 6 not_announced"

    // Those that are under way carry on.
    expect send("ann", fits.announce()) == "gaps 0..2"
    expect send("ann", fits.chunk(0, "a")) == "stored"
    expect send("ann", fits.chunk(1, "b")) == "saved"
    expect send("bo", extra.announce()) == "gaps 0..2"
  })
}

// This is saved just as a `Gaps` is, which would take too long to split 65,534 times.
data SavedGaps { ranges: List<Range> }

const sieve = Draft { name: "sieve", revision: 1, size: 200_000, checksum: [1; 32] }

// Stores `sieve` with its first 65,534 odd bytes, which leaves 65,535 gaps.
fn seed_sieve() {
  var ranges = List<Range>(), log = List<u8>(), row = List<u8>()
  for at in 1..131_068 by 2 {
    ranges.push(Range { start: at - 1, end: at })
    log.put_be64(u64(at))
    log.put_be64(u64(at + 1))
    log.push('x')
  }

  ranges.push(Range { start: 131_068, end: 200_000 })
  bytes.write_row(SavedGaps { ranges }, edit row) catch _ { panic("a list of gaps is shallow") }
  gaps = bytes.read_row<Gaps>(row) else panic("these gaps are valid")
  manifest = Manifest { name: "sieve", revision: 1, size: 200_000, checksum: [1; 32] }
  with saved_state.Store = database.open_in("data") {
    io.make_folders("data/incoming")
    io.save("data/incoming/sieve", log)
    database.change(rules.no_caller(), (state, _) => {
      put_upload(edit state, Upload { id: "sieve", manifest, gaps, log_size: log.size })
    })

    database.close()
  }
}

test "a chunk that would make the 65,537th gap is refused until another is filled" {
  with_seeded_server(seed_sieve, () => {
    expect send("ann", sieve.chunk(150_000, "x")) == "stored"
    expect send("ann", sieve.chunk(160_000, "wrong")) == "refused 9 too_many_gaps"
    gaps = send("ann", sieve.ask())
    expect gaps.count("..") == 65_536
    expect gaps.last_bytes(45) == " 131066..131067 131068..150000 150001..200000"

    // A gap can still be shortened, or filled.
    expect send("ann", sieve.chunk(150_001, "x")) == "stored"
    expect send("ann", sieve.chunk(160_000, "wrong")) == "refused 9 too_many_gaps"
    expect send("ann", sieve.chunk(0, "x")) == "stored"
    expect send("ann", sieve.chunk(160_000, "right")) == "stored"
  })
}
