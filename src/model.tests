// Compares the whole server with a plain model of README.md's rules, on random requests.
import codec
import io
import random
import sha256
import server/scenarios {
  close, day, kill, main_host, move_clock, power_loss, read_file_bytes, start, wait, write_bytes,
}
import ./client { Draft, draft, list, send, taken }
import ./scenes { with_sharing_server }

with scenarios

// There are few of each, so that steps often meet. Both students' files have the same name.
type Student = ann | bo
type Revision = u32 where it <= 1
data Target { student: Student, revision: Revision }

type Step =
  | announce(Target)
  | ask(Target)
  | chunk(Target, offset: Int, bytes: List<u8>)
  | cut_off(Target)
  | restart
  | file_moves(Revision)  // The staff move a finished file away, or put it back.
  | days_pass(Int)
  | clock_moves(days: Int)

// What the server should know of one revision.
data Held { owner: Student, bytes: List<u8?>, quiet_days: Int = 0, is_moved: Bool = false }
type Model { size: Size, revisions: Map<u32, Held> = Map() }

fn Held.is_complete(self) -> Bool { not @bytes.has(none) }

fn Held.gaps(self) -> List<(Int, Int)> {
  var gaps = List<(Int, Int)>(), from = 0
  for at, byte in @bytes {
    if byte is not none {
      from = at + 1
    } else if at == @bytes.size - 1 or @bytes[at + 1] is not none {
      gaps.push((from, at + 1))
    }
  }

  gaps
}

// The two students' files have the same first half.
fn Model.contents(self, student: Student) -> List<u8> {
  List.filled_by(@size, at => u8(at % 251) + if student is :bo and at >= @size / 2 { 1 } else { 0 })
}

fn Model.draft(self, target: Target) -> Draft {
  draft("p", target.revision, @contents(target.student))
}

fn Model.taken_by(self, held: Held) -> Text {
  missing = held.bytes.count(byte => byte is none)
  var details: List<Text> = [
    if missing == 0 { "saved" } else { "{missing} missing" },
    "{@size} bytes",
  ]
  if missing == 0 {
    details.push("sha256 {codec.hex(sha256.sha256(@contents(held.owner)))}")
  }

  taken(details.join(", "))
}

fn Model.announce(edit self, target: Target) -> Text {
  if not @revisions.has(target.revision) {
    @revisions[target.revision] = Held { owner: target.student, bytes: List.filled(@size, none) }
  }

  @ask(target)
}

fn Model.ask(edit self, target: Target) -> Text {
  held = @revisions.get(target.revision) else return "refused 6 not_announced"
  if held.owner != target.student { return @taken_by(held) }
  if held.is_moved { return "refused 13 unavailable" }
  if held.is_complete() { return "saved" }
  @revisions[target.revision].quiet_days = 0
  "gaps" + held.gaps().map(((from, to)) => " {from}..{to}").join("")
}

fn Model.chunk(edit self, target: Target, offset: Int, bytes: [u8]) -> Text {
  status = @ask(target)
  if status.starts_with("refused") { return status }
  var held = copy @revisions[target.revision]
  for i, byte in bytes {
    if held.bytes[offset + i] is some(earlier) and earlier != byte {
      return "refused 8 contradiction"
    }

    held.bytes[offset + i] = byte
  }

  @revisions[target.revision] = held
  if not held.is_complete() { return "stored" }
  if held.bytes.filter_map(byte => byte) == @contents(target.student) { return "saved" }
  _ = @revisions.swap_remove(target.revision)
  "refused 10 bad_checksum"
}

fn Model.list(self) -> Text {
  entries = @revisions.keys().sorted().map(revision => {
    missing = @revisions[revision].bytes.count(byte => byte is none)
    if missing == 0 {
      "p {revision} saved {@size}; "
    } else {
      "p {revision} lacks {missing}/{@size}; "
    }
  })

  entries.join("") + "end"
}

fn Model.fetch(self, target: Target, from: Int, to: Int) -> Text {
  held = @revisions.get(target.revision) else return "refused 6 not_announced"
  if held.owner != target.student { return @taken_by(held) }
  if not held.is_complete() { return "refused 12 not_saved" }
  if held.is_moved { return "refused 13 unavailable" }
  "bytes {@contents(target.student)[from..to].percent_encode()}"
}

fn Model.pass_days(edit self, days: Int) {
  for _, edit held in @revisions { held.quiet_days += days }
  @revisions.retain((_, held) => held.is_complete() or held.quiet_days <= 30)
}

fn take_step(edit model: Model, connection: Str, step: Step) {
  match step {
    :announce(target) =>
      expect send(connection, model.draft(target).announce()) == model.announce(target)
    :ask(target) => expect send(connection, model.draft(target).ask()) == model.ask(target)
    :chunk(target, offset, bytes) => expect send(
      connection,
      model.draft(target).chunk(u64(offset), bytes),
    ) == model.chunk(target, offset, bytes)
    :cut_off(target) => {
      whole = model.draft(target).chunk(0, model.contents(target.student))
      _ = write_bytes(connection, whole[..whole.size - 1], 100ms)
      close(connection)
    }
    :restart => {
      power_loss()
      start([])
    }
    :file_moves(revision) => {
      edit held = model.revisions.get(revision) else return
      if not held.is_complete() { return }
      places: List<Path> = ["data/spreads/p/r{revision}-p", "data/moved-{revision}"]
      from = if held.is_moved { 1 } else { 0 }
      main_host().run_function(() => io.rename(places[from], places[1 - from]))
      held.is_moved = not held.is_moved
    }
    :days_pass(days) => {
      kill()
      start([])  // so that the last sweep comes just as the days end
      wait(day * days + 30m, jumps: 24 * days + 1)
      model.pass_days(days)
    }
    // Setting the clock makes no time pass, so the model isn't told.
    :clock_moves(days) => {
      kill()
      move_clock(day * days)
      start([])
      wait(1s)
    }
  }
}

// An editor lists everything, and fetches the end of a file. The number picks which, and how much.
fn look(model: Model, connection: Str, number: Int) {
  expect send(connection, list("", 0, 10)) == model.list()
  target = Target { student: Student.all[number % 2], revision: u32(number / 2 % 2) }
  from = number % model.size
  request = model.draft(target).fetch(u64(from), u32(model.size - from))
  expect send(connection, request) == model.fetch(target, from, model.size)
}

fn expect_finished_files(model: Model) {
  for revision in u32(0)..2 {
    held = model.revisions.get(revision)
    saved: List<u8>? = if held is some(all) and all.is_complete() and not all.is_moved {
      model.contents(all.owner)
    } else {
      none
    }

    expect read_file_bytes("data/spreads/p/r{revision}-p") == saved
  }
}

// Takes the steps, and then has each upload's owner send just what's missing.
fn compare(size: Size, steps: [Step]) {
  with_sharing_server(() => {
    var model = Model { size }
    take_step(edit model, "first", :announce(Target { student: :ann, revision: 0 }))
    for index, step in steps {
      take_step(edit model, "step-{index}", step)
      look(model, "step-{index}", index)
    }

    expect_finished_files(model)

    for revision in u32(0)..2 {
      held = copy model.revisions.get(revision) else continue
      target = Target { student: held.owner, revision }
      take_step(edit model, "last", :ask(target))
      for (from, to) in held.gaps() {
        take_step(edit model, "last", :chunk(target, from, model.contents(held.owner)[from..to]))
      }
    }

    expect_finished_files(model)
    for number in 0..4 { look(model, "last", number) }
  })
}

// ## Short runs on files of four bytes, which shrink well when they fail

type Place = Int where 0 <= it <= 4

// A chunk has the bytes of `bytes_of`'s file, which may be the wrong one.
type SmallStep =
  | announce(Target)
  | ask(Target)
  | chunk(Target, Place, Place, bytes_of: Student)
  | cut_off(Target)
  | restart
  | file_moves(Revision)

type SmallSteps = List<SmallStep> where it.size <= 12

fn SmallStep.step(self) -> Step {
  match self {
    :announce(target) => :announce(target)
    :ask(target) => :ask(target)
    :chunk(target, a, b, bytes_of) =>
      :chunk(target, min(a, b), Model { size: 4 }.contents(bytes_of)[min(a, b)..max(a, b)])
    :cut_off(target) => :cut_off(target)
    :restart => :restart
    :file_moves(revision) => :file_moves(revision)
  }
}

test "the server agrees with the model" (steps: SmallSteps) {
  compare(4, steps.map(step => step.step()))
}

// ## Long runs on larger files

// Most chunks are short, so that a long one spans many pieces. Some have one wrong byte.
fn random_chunk(edit rng: random.Rng, size: Size, target: Target) -> Step {
  offset = rng.below(size)
  longest = if rng.below(5) == 0 { size } else { size / 20 + 1 }
  end = min(offset + rng.below(longest + 1), size)
  var bytes = copy Model { size }.contents(target.student)[offset..end]
  if bytes.size > 0 and rng.below(6) == 0 { bytes[rng.below(bytes.size)] = 0xff }
  :chunk(target, offset, bytes)
}

fn random_step(edit rng: random.Rng, size: Size) -> Step {
  // Ann mostly sends revision 0, and Bo revision 1.
  revision = rng.below(2)
  target = Target {
    student: Student.all[if rng.below(8) == 0 { 1 - revision } else { revision }],
    revision: u32(revision),
  }

  match rng.below(43) {
    0 => :restart
    1 => :days_pass([1, 15, 29, 30, 31][rng.below(5)])
    2 => :cut_off(target)
    3..=6 => :announce(target)
    7..=10 => :ask(target)
    11 => :clock_moves(days: rng.below(800) - 400)
    12..=14 => :file_moves(target.revision)
    else => random_chunk(edit rng, size, target)
  }
}

test "the server agrees with the model over 80 steps, on files of up to 9,000 bytes" (seed: u64) {
  set_time_limit(120s)
  var rng = random.new(seed), steps = List<Step>()
  size = 1 + rng.below([30, 600, 9_000][rng.below(3)])
  for _ in 0..80 { steps.push(random_step(edit rng, size)) }
  compare(size, steps)
}
