// Which bytes of a spread are still missing.
import server/store
import ./spread { Offset }

// The bytes from `start` up to, but not including, `end`.
pub data Range { start: Offset, end: Offset } where start <= end

pub type Gaps { pub readonly ranges: List<Range> }

pub Gaps is store.Row

// The gaps of a spread of this size, before any of it has arrived.
pub fn Gaps.new(size: Offset) -> Gaps {
  Gaps { ranges: if size == 0 { [] } else { [Range { start: 0, end: size }] } }
}
