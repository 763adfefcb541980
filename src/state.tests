// These tests break each rule that `State.rules` tests, which the requests never do.

const first = Manifest { name: "cover", revision: 1, size: 0, checksum: [1; 32] }
const second = Manifest { ..first, revision: 2 }
const third = Manifest { ..first, revision: 3, size: 5 }

// Returns whether the rules allow this edit, once `first` is saved, `second` has all of its bytes,
// and `third` has none.
fn is_allowed(make_edit: fn(edit State)) -> Bool {
  var before = State {}
  before.saved.put(first.key(), first)
  before.announce(second, "id")
  before.announce(third, "other id")

  var after = copy before, tx = saved_state.fake_tx("", Moment.epoch())
  make_edit(edit after)
  saved_state.run_rules(before, after, edit tx)
  tx.broken_rule is none
}

test "an upload can be dropped, but can't become another file's" {
  expect is_allowed(state => state.uploads.remove(second.key()))
  expect not is_allowed(state => {
    _ = state.uploads.update(second.key(), upload => { upload.manifest.checksum = [2; 32] })
  })
}

test "a saved revision can't be changed or forgotten" {
  expect not is_allowed(state => state.saved.put(first.key(), Manifest { ..first, size: 1 }))
  expect not is_allowed(state => state.saved.remove(first.key()))
}

test "an upload can't move to another log" {
  expect not is_allowed(state => {
    _ = state.uploads.update(second.key(), upload => { upload.id = "other id" })
  })
}

test "only a complete upload of the same file becomes saved" {
  expect is_allowed(state => state.saved.put(second.key(), second))
  for manifest in [
    third,
    Manifest { ..second, checksum: [2; 32] },
    Manifest { ..first, revision: 4 },
  ] {
    expect not is_allowed(state => state.saved.put(manifest.key(), manifest))
  }
}

// Lets another module's tests store an upload that no method of `State` would make quickly.
pub fn put_upload(edit state: State, upload: Upload) {
  state.uploads.put(upload.manifest.key(), upload)
}
