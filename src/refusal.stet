import ./spread { Offset }

// Why a request was refused. The client is sent the code and the name, and for `revision_taken` the
// details of its `Holder` too. README.md explains them.
pub table Refusal        | code: u8 | name: Str = name {
  bad_frame              | 1
  bad_name               | 2
  too_large              | 3
  revision_taken(Holder) | 4
  try_later              | 5
  not_announced          | 6
  out_of_range           | 7
  contradiction          | 8
  too_many_gaps          | 9
  bad_checksum           | 10
  not_shared             | 11
  not_saved              | 12
  unavailable            | 13
}

// The file that has a revision number. There's no room for an unfinished one's checksum, which
// would let a stranger spoil it.
pub type Holder = unfinished(size: Offset, missing: Int) | saved(size: Offset, checksum: [u8; 32]?)

// What a server that wasn't started with --share may say.
pub fn Refusal.without_checksum(self) -> Refusal {
  :revision_taken(:saved(size, _)) = self else return self
  :revision_taken(:saved(size: size, checksum: none))
}
