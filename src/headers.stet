// Remembers the headers that have been read from each upload's log. Without it, every chunk that
// overlaps would read them all again. They never go stale, because the part of a log that counts
// only grows, and an upload's id is never used again.
import ./spread { Range }

const max_logs = 1_000
pub const max_headers = 1 << 20  // That's 24 MiB, and enough for 4 GiB in chunks of 4 KiB.

// The piece at this position, in the log of the upload with this id, has this range of the spread.
pub data Header { upload_id: ProofOnly<Text>, position: Int, range: Range }

pub spec fn are_from(known: [Header], id: Str) -> Bool {
  every header in known { header.upload_id == id }
}

// An upload is only ever lent headers that were read from its own log.
port Headers {
  take_out(id: Str) -> List<Header>
    claim are_from(result, id)

  put_back(id: Str, take known: List<Header>)
    proved require are_from(known, id)
}

pub shared type Cache { logs: Map<Text, List<Header>> = Map() }
  claim every id, known in @logs { are_from(known, id) }

Cache is Headers {
  fn take_out(edit self, id: Str) -> List<Header> { @logs.swap_remove(id) else [] }

  // When it's full it starts again, which is also how it forgets the uploads that have ended.
  fn put_back(edit self, id: Str, take known: List<Header>) {
    if known.is_empty() { return }
    count = known.size + @logs.map((_, others) => others.size).sum()
    if @logs.size >= max_logs or count > max_headers { @logs.clear() }
    @logs[id] = known
  }
}

default Headers = Cache {}

// Lends `work` the headers that are known for an upload's log, and keeps those that it adds.
pub fn with_known<R, E>(id: Str, work: fn(edit List<Header>) -> R fails E) -> R fails E {
  var known = Headers.take_out(id)
  outcome = work(edit known) catch e {
    Headers.put_back(id, known)
    fail e
  }

  Headers.put_back(id, known)
  outcome
}
