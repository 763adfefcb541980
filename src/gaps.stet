// Which bytes of a spread are still missing.
import server/store
import ./spread { Offset, Range }

pub spec fn covers(ranges: [Range], at: Int) -> Bool {
  any range in ranges { range.start <= at < range.end }
}

pub type Gaps { pub readonly ranges: List<Range> }
  // No gap is empty, and they're in order, with at least one byte held between each two.
  claim every gap in @ranges { gap.start < gap.end }
  claim every i in 1..@ranges.size { @ranges[i - 1].end < @ranges[i].start }

pub Gaps is store.Row

pub spec fn Gaps.has(self, at: Int) -> Bool { covers(@ranges, at) }

// The gaps of a spread of this size, before any of it has arrived.
pub fn Gaps.new(size: Offset) -> Gaps {
  claim every at: Int { result.has(at) == (0 <= at < size) }

  Gaps { ranges: if size == 0 { [] } else { [Range { start: 0, end: size }] } }
}

pub fn Gaps.is_empty(self) -> Bool {
  claim result == every at: Int { not @has(at) }

  prove if @ranges.size > 0 { @has(@ranges[0].start) }
  @ranges.is_empty()
}

pub fn Gaps.byte_count(self) -> Int { @ranges.sum(gap => gap.size()) }

pub spec fn Gaps.is_split_by(self, range: Range) -> Bool {
  any gap in @ranges { gap.start < range.start and range.end < gap.end }
}

// The gaps that are left once these bytes have arrived.
pub fn Gaps.without(self, arrived: Range) -> Gaps {
  claim every at: Int {
    result.has(at) == (@has(at) and not (arrived.start <= at < arrived.end))
  }

  // There are only more gaps than before if the range was in the middle of one.
  claim if not @is_split_by(arrived) { result.ranges.size <= @ranges.size }

  // An empty range would cut a gap into two that touch.
  if arrived.size() == 0 { return self }

  var left = List<Range>()
  for gap in @ranges {
    if gap.start < arrived.start {
      left.push(Range { start: gap.start, end: min(gap.end, arrived.start) })
    }

    if arrived.end < gap.end {
      left.push(Range { start: max(gap.start, arrived.end), end: gap.end })
    }
  }

  Gaps { ranges: left }
}

// The parts of a range that are missing.
pub fn Gaps.missing_in(self, range: Range) -> List<Range> {
  claim every at: Int {
    covers(result, at) == (range.start <= at < range.end and @has(at))
  }

  claim every part in result { range.start <= part.start < part.end <= range.end }

  var parts = List<Range>()
  for gap in @ranges {
    if gap.overlap(range) is some(part) { parts.push(part) }
  }

  parts
}
