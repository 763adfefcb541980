fn remember(id: Str, count: Size) {
  header = Header { upload_id: proof_only(id), position: 0, range: Range { start: 0, end: 1 } }
  with_known(id, known => known.grow_by(count, header))
}

fn count_known(id: Str) -> Int { with_known(id, known => known.size) }

test "each log has its own headers, until there are too many in all" {
  remember("small", 1)
  remember("large", max_headers - 1)
  expect ["small", "large", "new"].map(id => count_known(id)) == [1, max_headers - 1, 0]

  remember("new", 2)
  expect ["small", "large", "new"].map(id => count_known(id)) == [0, 0, 2]
}

test "only so many logs are remembered" {
  for id in 0..max_logs { remember("{id}", 1) }
  expect count_known("0") == 1

  remember("new", 1)
  expect (count_known("0"), count_known("new")) == (0, 1)
}
