// These scenes send bytes that an upload already holds, which have to agree with those.
import tasks
import server/scenarios { day, wait }
import ./client { draft, send }
import ./damage { damage_log }
import ./scenes { cover, digits, with_private_server }

with scenarios

test "an overlap is harmless if it agrees, and is refused whole if it doesn't" {
  with_private_server(() => {
    expect send("ann", cover.announce()) == "gaps 0..10"
    for _ in 0..2 { expect send("ann", cover.chunk(2, "23")) == "stored" }
    expect send("ann", cover.chunk(6, "67")) == "stored"
    expect send("ann", cover.chunk(0, "xx23xx6!x")) == "refused 8 contradiction"
    expect send("ann", cover.chunk(5, "")) == "stored"
    expect send("ann", cover.ask()) == "gaps 0..2 4..6 8..10"
    expect send("ann", cover.chunk(1, "12345678")) == "stored"
    expect send("ann", cover.ask()) == "gaps 0..1 9..10"
  })
}

test "of two chunks that contradict each other and arrive at once, one is kept whole" {
  with_private_server(() => {
    expect send("ann", cover.announce()) == "gaps 0..10"
    contents = ["aaaa", "bbbb"]
    replies =
      simulate(only: [], () => tasks.map(contents, text => send(text, cover.chunk(0, text))))
    expect replies.sorted() == ["refused 8 contradiction", "stored"]
    expect contents.map(text => send("ann", cover.chunk(0, text))) == replies
  })
}

// ## Remembered headers

test "after a wrong checksum, a chunk is compared with the new upload's bytes" {
  with_private_server(() => {
    expect send("ann", cover.announce()) == "gaps 0..10"
    for _ in 0..2 { expect send("ann", cover.chunk(0, "0X")) == "stored" }
    expect send("ann", cover.chunk(2, "23456789")) == "refused 10 bad_checksum"

    expect send("ann", cover.announce()) == "gaps 0..10"
    expect send("ann", cover.chunk(5, "56")) == "stored"
    expect send("ann", cover.chunk(5, "XY")) == "refused 8 contradiction"
    expect send("ann", cover.ask()) == "gaps 0..5 7..10"
  })
}

type Fate = under_way | saved | wrong_checksum | deleted | damaged | abandoned

// Has the server remember the header of `cover`'s first two bytes, and then takes it to its fate.
fn upload_earlier(fate: Fate) {
  expect send("ann", cover.announce()) == "gaps 0..10"
  for _ in 0..2 { expect send("ann", cover.chunk(0, "01")) == "stored" }
  match fate {
    :under_way => {}
    :saved => expect send("ann", cover.chunk(2, "23456789")) == "saved"
    :wrong_checksum => expect send("ann", cover.chunk(2, "xxxxxxxx")) == "refused 10 bad_checksum"
    :deleted | :damaged => {
      damage_log(if fate is :deleted { :deleted } else { :overwritten(0, [0xff]) })
      expect send("ann", cover.chunk(2, "23456789")) == "refused 6 not_announced"
    }
    :abandoned => wait(day * 31, jumps: 800)
  }
}

test "whatever upload came before, and however alike, a chunk is compared with its own" {
  fate = each(Fate.all)

  // The last two need the earlier upload's revision number to be free again.
  drafts = [
    draft("cover.pdf", 2, digits),
    draft("index.pdf", 1, digits),
    draft("cover.pdf", 1, "0123456xyz"),
    cover,
  ]
  later = drafts[each(0..if fate is :under_way | :saved { 2 } else { 4 })]
  with_private_server(() => {
    upload_earlier(fate)
    expect send("bo", later.announce()) == "gaps 0..10"
    expect send("bo", later.chunk(5, "56")) == "stored"

    // The earlier upload's header would let the first of these in, and keep the second out.
    expect send("bo", later.chunk(5, "XY")) == "refused 8 contradiction"
    expect send("bo", later.chunk(0, "0123456")) == "stored"
    expect send("bo", later.ask()) == "gaps 7..10"
  })
}
