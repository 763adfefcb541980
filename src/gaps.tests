type Small = Int where 0 <= it <= 12

fn between(a: Small, b: Small) -> Range { Range { start: min(a, b), end: max(a, b) } }

// The runs of the places in `within` that aren't held, found one byte at a time.
fn runs(is_held: [Bool], within: Range) -> List<Range> {
  var found = List<Range>()
  for at in within.start..within.end {
    if is_held[at] { continue }
    start = if found.last()?.end == at { found.pop()?.start else at } else { at }
    found.push(Range { start, end: at + 1 })
  }

  found
}

test "gaps agree with a flag for each byte" (arrivals: List<(Small, Small)>) {
  var gaps = Gaps(12), is_held = List.filled(12, false)
  for (a, b) in arrivals {
    range = between(a, b)
    expect gaps.missing_in(range) == runs(is_held, range)

    gaps = gaps.without(range)
    for at in range.start..range.end { is_held[at] = true }
    expect gaps.ranges == runs(is_held, between(0, 12))
    expect gaps.is_empty() == not is_held.has(false)
  }
}

expect Gaps(0).is_empty()
expect Gaps(10).without(between(3, 6)).ranges == [between(0, 3), between(6, 10)]
