// These tests break each rule in `State.rules` on purpose, which the requests never do.

const first = Manifest { name: "cover", revision: 1, size: 0, checksum: [1; 32] }
const second = Manifest { ..first, revision: 2 }

// Returns whether the rules allow this edit, once `first` is saved and `second` is under way.
fn is_allowed(make_edit: fn(edit State)) -> Bool {
  var before = State {}
  before.saved.put(first.key(), first)
  before.announce(second, "id", Moment.epoch())

  var after = copy before, tx = saved_state.fake_tx("", Moment.epoch())
  make_edit(edit after)
  saved_state.run_rules(before, after, edit tx)
  tx.broken_rule is none
}

test "an upload can be dropped, but can't become another file's" {
  expect is_allowed(state => state.uploads.remove(second.key()))
  expect not is_allowed(state => {
    _ = state.uploads.update(second.key(), upload => { upload.manifest.checksum = [2; 32] })
  })
}

test "a saved revision can't be changed or forgotten" {
  expect not is_allowed(state => state.saved.put(first.key(), Manifest { ..first, size: 1 }))
  expect not is_allowed(state => state.saved.remove(first.key()))
}
