// The list of revisions, a page at a time. Each page is made from one view of the state, and the
// next begins at a name and a number, so that uploads in between can't shift it.
import server/store
import ./spread { Manifest, Offset, RevisionKey }
import ./state { State }

pub type Limit = Int where 0 <= it <= 1_000

// A place in the list. Its name needn't be one that a spread could have.
pub data Position { name: List<u8>, revision: u32 }

// An unfinished upload's entry has no room for its checksum, which would let a stranger spoil it.
pub type Entry =
  | unfinished(RevisionKey, size: Offset, missing: Int)
  | saved(RevisionKey, size: Offset, checksum: [u8; 32])

pub data Page { entries: List<Entry>, next: RevisionKey? }

fn Position.is_after(self, key: RevisionKey) -> Bool {
  // Positions are in the same order as keys, so a page starts just where the last one ended.
  claim every own: RevisionKey {
    if own.0.bytes == @name and own.1 == @revision { result == (key < own) }
  }

  key.0.bytes < @name or (key.0.bytes == @name and key.1 < @revision)
}

spec fn Entry.key(self) -> RevisionKey {
  match self {
    :unfinished(key, _, _) => key
    :saved(key, _, _) => key
  }
}

spec fn is_there(stored: State, key: RevisionKey) -> Bool {
  stored.saved.row(key) is not none or stored.uploads.row(key) is not none
}

// A checksum is only ever a saved revision's.
spec fn Entry.is_true_of(self, stored: State) -> Bool {
  match self {
    :saved(key, size, checksum) =>
      stored.saved.row(key) is some(saved) and saved.size == size and saved.checksum == checksum
    :unfinished(key, size, missing) => stored.uploads.row(key) is some(upload)
      and upload.manifest.size == size
      and missing == upload.gaps.ranges.sum(gap => gap.end - gap.start)
  }
}

pub fn page(stored: State, start: Position, limit: Limit) -> Page {
  claim result.entries.size <= limit and (result.next is none or result.entries.size == limit)
  claim every listed in result.entries {
    listed.is_true_of(stored) and not start.is_after(listed.key())
  }

  // Nothing is left out between this page's start and the next one's.
  claim every key: RevisionKey {
    if is_there(stored, key) and not start.is_after(key) {
      (any listed in result.entries { listed.key() == key })
        or (result.next is some(next) and next <= key)
    }
  }

  claim if result.next is some(next) { is_there(stored, next) and not start.is_after(next) }

  // And nothing comes twice.
  claim every i in 1..result.entries.size { result.entries[i - 1].key() < result.entries[i].key() }
  claim if result.next is some(next) {
    every listed in result.entries { listed.key() < next }
  }

  saved = first_keys(stored.saved, start, limit + 1)
  unfinished = first_keys(stored.uploads, start, limit + 1)
  keys = merged(saved, unfinished)

  // Any key that either table held back comes after the next page's start.
  prove if limit < saved.size { limit < keys.size and keys[limit] <= saved[limit] } by {
    comes_no_later(keys, saved, limit)
  }

  prove if limit < unfinished.size { limit < keys.size and keys[limit] <= unfinished[limit] } by {
    comes_no_later(keys, unfinished, limit)
  }

  entries = keys.first_items(limit).map(key => entry(stored, key))
  Page { entries, next: keys.get(limit) }
}

spec fn are_in_order(keys: [RevisionKey]) -> Bool {
  every j in 0..keys.size {
    every i in 0..j { keys[i] < keys[j] }
  }
}

fn merged(first: [RevisionKey], second: [RevisionKey]) -> List<RevisionKey> {
  claim are_in_order(result)
  claim every key: RevisionKey { result.has(key) == (first.has(key) or second.has(key)) }

  var keys = (first + second).sorted()
  keys.dedup()
  keys
}

// Adding keys to a sorted list can only lower the key at an index.
proof fn comes_no_later(all: [RevisionKey], part: [RevisionKey], index: Int) {
  require are_in_order(all), are_in_order(part), 0 <= index < part.size
  require every key in part { all.has(key) }
  claim index < all.size and all[index] <= part[index]

  if index > 0 { comes_no_later(all, part, index - 1) }
}

fn first_keys<V: Copy + Owned>(
  rows: store.Table<RevisionKey, V>,
  start: Position,
  count: Size,
) -> List<RevisionKey> {
  claim result.size <= count
  claim every key in result { rows.row(key) is not none and not start.is_after(key) }
  claim every i in 1..result.size { result[i - 1] < result[i] }
  claim every key: RevisionKey {
    if rows.row(key) is not none and not start.is_after(key) {
      result.has(key) or (result.size == count and every taken in result { taken < key })
    }
  }

  // A table can only skip ahead to a text, so any other name is looked for from the beginning.
  name: Text = start.name.utf8() else ""
  var keys = List<RevisionKey>()
  for row in rows.all().from((name, start.revision)) {
    invariant every key: RevisionKey {
      if rows.row(key) is not none and not start.is_after(key) {
        keys.has(key) or _rest.rows_left().get(key) is not none
      }
    }

    if keys.size == count { break }
    if not start.is_after(row.key()) { keys.push(row.key()) }
  }

  keys
}

fn entry(stored: State, key: RevisionKey) -> Entry {
  claim result.key() == key and result.is_true_of(stored)

  if stored.saved.get(key) is some(manifest) {
    return :saved(key, size: manifest.size, checksum: manifest.checksum)
  }

  stored.uploads.read(key, upload => {
    Entry.unfinished(key, size: upload.manifest.size, missing: upload.gaps.byte_count())
  }) else panic("the key is from one of the two tables")
}
