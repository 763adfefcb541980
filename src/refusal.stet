// Why a request was refused. The client is sent the code and the name, which README.md explains.
pub table Refusal | code: u8 {
  bad_frame       | 1
  bad_name        | 2
  too_large       | 3
  revision_taken  | 4
  try_later       | 5
  not_announced   | 6
  out_of_range    | 7
  contradiction   | 8
  too_many_gaps   | 9
  bad_checksum    | 10
  not_shared      | 11
  not_saved       | 12
  unavailable     | 13
}
