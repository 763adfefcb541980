// Compares the whole server with a plain model of README.md's rules, on random requests.
import server/scenarios { close, power_loss, read_file, start, write_bytes }
import ./client { Draft, draft, send }
import ./main

with scenarios

// There are few of each, so that steps often meet. Both students' files have the same name.
table Student | contents: Str {
  ann         | "abcd"
  bo          | "abyz"
}

type Revision = u32 where it <= 1
type Place = Int where 0 <= it <= 4
data Target { student: Student, revision: Revision }

// A chunk has the bytes of `bytes_of`'s file, which may be the wrong one.
type Step =
  | announce(Target)
  | ask(Target)
  | chunk(Target, Place, Place, bytes_of: Student)
  | cut_off(Target)
  | restart

type Steps = List<Step> where it.size <= 12

// What the server should know of one revision.
data Held { owner: Student, bytes: List<u8?> }
type Model { revisions: Map<u32, Held> = Map() }

fn Held.is_complete(self) -> Bool { not @bytes.has(none) }

fn Model.announce(edit self, target: Target) -> Text {
  _ = @revisions.get_or_insert(target.revision, Held {
    owner: target.student,
    bytes: [none, none, none, none],
  })

  @ask(target)
}

fn Model.ask(self, target: Target) -> Text {
  held = @revisions.get(target.revision) else return "refused 6 not_announced"
  if held.owner != target.student { return "refused 4 revision_taken" }
  if held.is_complete() { return "saved" }

  var reply = "gaps"
  for at, byte in held.bytes {
    if byte is not none { continue }
    if at == 0 or held.bytes[at - 1] is not none { reply.add(" {at}..") }
    if at == 3 or held.bytes[at + 1] is not none { reply.add("{at + 1}") }
  }

  reply
}

fn Model.chunk(edit self, target: Target, offset: Int, bytes: [u8]) -> Text {
  if @ask(target).starts_with("refused") { return @ask(target) }
  var held = copy @revisions[target.revision]
  for i, byte in bytes {
    if held.bytes[offset + i] is some(earlier) and earlier != byte {
      return "refused 8 contradiction"
    }

    held.bytes[offset + i] = byte
  }

  @revisions[target.revision] = held
  if not held.is_complete() { return "stored" }
  if held.bytes.filter_map(byte => byte) == target.student.contents.bytes { return "saved" }
  _ = @revisions.swap_remove(target.revision)
  "refused 10 bad_checksum"
}

fn Target.draft(self) -> Draft { draft("p", @revision, @student.contents) }

fn take_step(edit model: Model, connection: Str, step: Step) {
  match step {
    :announce(target) =>
      expect send(connection, target.draft().announce()) == model.announce(target)
    :ask(target) => expect send(connection, target.draft().ask()) == model.ask(target)
    :chunk(target, a, b, bytes_of) => {
      (offset, bytes) = (min(a, b), bytes_of.contents.bytes[min(a, b)..max(a, b)])
      expect send(connection, target.draft().chunk(u64(offset), bytes))
        == model.chunk(target, offset, bytes)
    }
    :cut_off(target) => {
      whole = target.draft().chunk(0, target.student.contents)
      _ = write_bytes(connection, whole[..whole.size - 1], 100ms)
      close(connection)
    }
    :restart => {
      power_loss()
      start([])
    }
  }
}

test "the server agrees with the model" (steps: Steps) {
  scenarios.run(main.main, settings: ["--listen", "127.0.0.1:8090"], () => {
    var model = Model {}
    take_step(edit model, "first", :announce(Target { student: :ann, revision: 0 }))
    for index, step in steps { take_step(edit model, "step-{index}", step) }

    for revision in u32(0)..2 {
      held = model.revisions.get(revision)
      saved: Text? = if held is some(all) and all.is_complete() { all.owner.contents } else { none }
      expect read_file("data/spreads/p/r{revision}-p") == saved
    }
  })
}
