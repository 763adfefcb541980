// These scenes send frames that are cut off, malformed or sent together, and stop the server.
import server/scenarios { checkpoint, close, send_sigterm, write_bytes }
import ./client { draft, frame, replies_in, send }
import ./scenes { cover, with_private_server }

with scenarios

test "a frame that's cut off counts for nothing, wherever the cut is" {
  with_private_server(() => {
    expect send("ann", cover.announce()) == "gaps 0..10"
    whole = cover.chunk(0, "wrong")
    for size in 1..whole.size {
      expect write_bytes("dropped", whole[..size], 100ms).bytes().is_empty()
      close("dropped")
      expect send("ann", cover.ask()) == "gaps 0..10"
    }

    expect send("ann", cover.chunk(0, "01234")) == "stored"
  })
}

test "a client that stalls in a frame holds up nobody, and is dropped" {
  with_private_server(() => {
    expect send("ann", cover.announce()) == "gaps 0..10"
    whole = cover.chunk(0, "wrong")
    expect write_bytes("stalled", whole[..whole.size - 1], 1s).bytes().is_empty()
    expect send("ann", cover.chunk(0, "01")) == "stored"
    expect write_bytes("stalled", "", 2m).is_closed()
    expect send("ann", cover.ask()) == "gaps 2..10"
  })
}

test "a bad frame closes the connection, and the frames after it aren't run" {
  bad_frames = [
    frame([]),
    frame(concat([[0x7f], cover.manifest()])),
    frame(concat([[0x01], cover.manifest()[..20]])),
    frame(concat([[0x01], cover.manifest(), [0]])),
    concat([[0xff, 0xff, 0xff, 0xff]]),
  ]
  with_private_server(() => {
    for index, bad in bad_frames {
      reply = write_bytes("stranger-{index}", bad + cover.announce(), 1s)
      expect replies_in(reply.bytes()) == ["refused 1 bad_frame"]
      expect reply.is_closed()
    }

    expect send("ann", draft("cover.pdf", 1, "abc").announce()) == "gaps 0..3"
  })
}

test "requests that are sent together are answered in order" {
  with_private_server(() => {
    requests = [cover.announce(), cover.chunk(4, "456789"), cover.ask(), cover.chunk(0, "0123")]
    reply = write_bytes("ann", requests.join([]), 1s)
    expect replies_in(reply.bytes()) == ["gaps 0..10", "stored", "gaps 0..4", "saved"]
  })
}

test "a shutdown doesn't wait for an idle client" {
  with_private_server(() => {
    expect send("ann", cover.announce()) == "gaps 0..10"
    since = checkpoint()
    send_sigterm()
    expect since.exit_codes() == [0]
    expect checkpoint().at - since.at < 1000
  })
}
