// Handles one connection: it reads each frame whole, and only then acts on it and replies.
import error
import io
import net
import tasks
import server/listener
import ./folder { Folder }
import ./protocol { Reply, Request }
import ./refusal { Refusal }
import ./sharing
import ./uploads

pub const options: listener.Options = listener.Options {
  idle_timeout: 5m,
  read_timeout: 1m,
  request_read_timeout: 15m,
  shutdown_timeout: 4s,
  files_per_connection: 2,
  memory_per_connection: 4 * protocol.max_body_size,
}

pub fn handle_connection(edit connection: listener.Connection, folder: Folder, is_shared: Bool) {
  // A request is only carried out once all of its frame has arrived.
  claim before respond(_, _, body) { last read_frame returned some(whole) and whole == body }
  claim never uses listener.Connection.read_exact except [read_frame]

  // The client is sent the answer to its latest frame.
  claim before listener.Connection.send(_, bytes) {
    last Reply.frame(reply) returned framed
      and framed == bytes
      and ((last respond returned answer and answer == reply)
        or (last read_frame returned none and reply is :refused(:bad_frame)))
  }

  loop {
    connection.mark_idle()  // A shutdown doesn't wait for a connection that is between requests.
    reply: Reply = if read_frame(edit connection) is some(body) {
      respond(folder, is_shared, body)
    } else {
      :refused(:bad_frame)
    }

    connection.send(reply.frame())
    connection.flush()  // Otherwise the reply could be held back while the next request runs.

    // The client may be speaking another protocol, so its later bytes mustn't be taken for frames.
    if reply is :refused(:bad_frame) { return }
  }
}

// Returns the next frame's body, or none if it's too long.
fn read_frame(edit connection: listener.Connection) -> List<u8>? {
  claim if succeeds and result is some(body) {
    connection.consumed == old connection.consumed + big_endian_bytes(body.size, 4) + body
  }

  size = connection.read_exact(4).be32(0) else panic("four bytes were read")
  if size <= protocol.max_body_size { connection.read_exact(size) } else { none }
}

fn respond(folder: Folder, is_shared: Bool, body: [u8]) -> Reply {
  claim before uploads.run(_, request) {
    last protocol.parse(body) returned parsed and parsed == :upload(request)
  }

  claim before sharing.run(_, request) {
    last protocol.parse(body) returned parsed and parsed == :read(request)
  }

  claim result is :refused(_) or uploads.run returned result or sharing.run returned result

  // Without --share, no reply has room for a name, a checksum or a spread's bytes.
  claim if not is_shared { result is :gaps(_) | :stored | :saved | :refused(_) }
  claim if not is_shared { result is not :refused(:revision_taken(:saved(_, some(_)))) }

  carry_out(folder, is_shared, protocol.parse(body)) catch e {
    match e {
      Refusal(reason) => :refused(if is_shared { reason } else { reason.without_checksum() })
      error.Error(_) | io.Error(_) => {
        Log.line("can't carry out a request: {e}")
        :refused(:try_later)
      }
    }
  }
}

fn carry_out(folder: Folder, is_shared: Bool, request: Request) -> Reply {
  match request {
    :upload(upload) => uploads.run(folder, upload)
    :read(reading) if is_shared => sharing.run(folder, reading)
    :read(_) => fail Refusal.not_shared
  }
}

pub fn send_goodbye(socket: net.Conn, reason: listener.EndReason) {
  match reason {
    :full => _ = Net.write(socket, Reply.refused(:try_later).frame())
    :draining | :idle | :too_long | :stopped(_) | :closed | :aborted => {}
  }
}
