"""A bad link to the server, for the tests of the sample client."""
import contextlib
import socket
import socketserver
import threading

from harness import PORT


def read_frame(stream):
    header = stream.read(4)
    return header + stream.read(int.from_bytes(header, "big"))


@contextlib.contextmanager
def listening(handler):
    with socketserver.ThreadingTCPServer(("127.0.0.1", 0), handler) as listener:
        listener.daemon_threads = True
        threading.Thread(target=listener.serve_forever, args=[0.01]).start()
        try:
            yield f"127.0.0.1:{listener.server_address[1]}"
        finally:
            listener.shutdown()


@contextlib.contextmanager
def relay(meddle=lambda body: None, cut_after=1 << 62):
    """Yields an address that leads to the server. Each connection is cut after `cut_after` bytes.

    `meddle` sees each request's body. It may return a body to reply with in the server's place.
    """

    class Handler(socketserver.StreamRequestHandler):
        left = cut_after

        def pass_on(self, data, to):
            to.sendall(data[:self.left])
            self.left -= len(data)
            if self.left <= 0:
                raise ConnectionError

        def handle(self):
            with contextlib.suppress(OSError), socket.create_connection(("127.0.0.1", PORT)) as server:
                with server.makefile("rb") as replies:
                    while request := read_frame(self.rfile):
                        if body := meddle(request[4:]):
                            self.pass_on(len(body).to_bytes(4, "big") + body, self.request)
                        else:
                            self.pass_on(request, server)
                            self.pass_on(read_frame(replies), self.request)

    with listening(Handler) as address:
        yield address
