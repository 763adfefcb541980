// Remembers the headers that have been read from each upload's log. Without it, every chunk that
// overlaps would read them all again. They never go stale, because the part of a log that counts
// only grows, and an upload's id is never used again.
import ./spread { Range }

const max_logs = 1_000
pub const max_headers = 1 << 20  // That's 24 MiB, and enough for 4 GiB in chunks of 4 KiB.

// The piece at this position in a log has this range of the spread.
pub data Header { position: Int, range: Range }

pub type Cache { logs: Map<Text, List<Header>> = Map() }

fn Cache.take_out(edit self, id: Str) -> List<Header> { @logs.swap_remove(id) else [] }

// When the cache is full it starts again, which is also how it forgets the uploads that have ended.
fn Cache.put_back(edit self, id: Str, take known: List<Header>) {
  if known.is_empty() { return }
  count = known.size + @logs.map((_, others) => others.size).sum()
  if @logs.size >= max_logs or count > max_headers { @logs.clear() }
  @logs[id] = known
}

shared port Headers = Cache { take_out, put_back }

default Headers = Cache {}

// Lends `work` the headers that are known for an upload's log, and keeps those that it adds.
pub fn with_known<R, E>(id: Str, work: fn(edit List<Header>) -> R fails E) -> R fails E {
  var known = Headers.take_out(id)
  outcome = work(edit known) catch e {
    Headers.put_back(id, known)
    fail e
  }

  Headers.put_back(id, known)
  outcome
}
