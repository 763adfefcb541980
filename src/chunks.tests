// These scenes send an upload's chunks, and ask what's missing.
import server/scenarios { close, power_loss, start }
import ./client { draft, send, taken }
import ./scenes { cover, with_private_server }

with scenarios

test "chunks arrive in any order, and what's acknowledged outlasts a power failure" {
  with_private_server(() => {
    expect send("ann", cover.announce()) == "gaps 0..10"
    expect send("ann", cover.chunk(8, "89")) == "stored"
    expect send("ann", cover.chunk(2, "234")) == "stored"
    close("ann")
    expect send("ann", cover.ask()) == "gaps 0..2 5..8"

    power_loss()
    start([])
    expect send("later", cover.ask()) == "gaps 0..2 5..8"
    expect send("later", cover.announce()) == "gaps 0..2 5..8"
    expect send("later", cover.chunk(2, "234567")) == "stored"
    expect send("later", cover.ask()) == "gaps 0..2"
  })
}

test "a chunk has to be inside the file that was announced" {
  with_private_server(() => {
    expect send("ann", cover.ask()) == "refused 6 not_announced"
    expect send("ann", cover.chunk(0, "01")) == "refused 6 not_announced"
    expect send("ann", cover.announce()) == "gaps 0..10"
    for offset in [9, 11, u64.max_value()] {
      expect send("ann", cover.chunk(offset, "99")) == "refused 7 out_of_range"
    }

    rival = draft("cover.pdf", 1, "abcdefghij")
    expect send("bo", rival.chunk(0, "ab")) == taken("10 missing, 10 bytes")
    expect send("bo", rival.ask()) == taken("10 missing, 10 bytes")
    expect send("ann", cover.ask()) == "gaps 0..10"
  })
}
