// These scenes try the real main with names that a path doesn't take as they are.
import server/scenarios { read_file }
import ./client { Draft, draft, list, send }
import ./scenes { with_sharing_server }

with scenarios

const escapes = "\u{10fec3}\u{10fea9}"

test "no upload can have a character from U+10FE80 to U+10FEFF in its name" {
  name = each(escapes, "a{escapes}b", "x\u{10fe80}", "x\u{10feff}")
  own = draft(name, 1, "abc")
  with_sharing_server(() => {
    for request in [draft(name, 0, "").announce(), own.announce(), own.ask(), own.chunk(0, "abc")] {
      expect send("ann", request) == "refused 2 bad_name"
    }

    // As with any bad name, that comes before the request's other faults.
    expect send("ann", Draft { ..own, size: 5 << 30 }.announce()) == "refused 2 bad_name"
    expect send("ann", own.chunk(4, "abc")) == "refused 2 bad_name"

    expect send("ed", list("", 0, 10)) == "end"
    expect send("ed", own.fetch(0, 3)) == "refused 6 not_announced"
  })
}

test "the characters on either side of those are saved" {
  name = each("x\u{10fe7f}", "x\u{10ff00}", "café")
  with_sharing_server(() => {
    expect send("ann", draft(name, 1, "abc").announce()) == "gaps 0..3"
    expect send("ann", draft(name, 1, "abc").chunk(0, "abc")) == "saved"
    expect read_file("data/spreads/{name}/r1-{name}") == "abc"
  })
}
