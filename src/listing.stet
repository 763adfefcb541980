// The list of revisions, a page at a time. Each page is made from one view of the state, and the
// next begins at a name and a number, so that uploads in between can't shift it.
import server/store
import ./spread { Manifest, Offset, RevisionKey }
import ./state { State }

pub type Limit = Int where 0 <= it <= 1_000

// A place in the list. Its name needn't be one that a spread could have.
pub data Position { name: List<u8>, revision: u32 }

// An unfinished upload's entry has no room for its checksum, which would let a stranger spoil it.
pub type Entry = unfinished(RevisionKey, size: Offset, missing: Int) | saved(Manifest)

pub data Page { entries: List<Entry>, next: RevisionKey? }

fn Position.is_after(self, key: RevisionKey) -> Bool {
  key.0.bytes < @name or (key.0.bytes == @name and key.1 < @revision)
}

pub fn page(stored: State, start: Position, limit: Limit) -> Page {
  var keys = first_keys(stored.saved, start, limit + 1)
  keys.append(first_keys(stored.uploads, start, limit + 1))
  keys.sort()
  Page { entries: keys.first_items(limit).map(key => entry(stored, key)), next: keys.get(limit) }
}

fn first_keys<V: Copy + Owned>(
  rows: store.Table<RevisionKey, V>,
  start: Position,
  count: Size,
) -> List<RevisionKey> {
  // A table can only skip ahead to a text, so any other name is looked for from the beginning.
  name: Text = start.name.utf8() else ""
  var keys = List<RevisionKey>()
  for row in rows.all().from((name, start.revision)) {
    if keys.size == count { break }
    if not start.is_after(row.key()) { keys.push(row.key()) }
  }

  keys
}

fn entry(stored: State, key: RevisionKey) -> Entry {
  if stored.saved.get(key) is some(manifest) { return :saved(manifest) }
  stored.uploads.read(key, upload => {
    Entry.unfinished(key, size: upload.manifest.size, missing: upload.gaps.byte_count())
  }) else panic("the key is from one of the two tables")
}
