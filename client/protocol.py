"""The frames that README.md describes, and one connection that carries them. Nothing here retries."""
import collections
import socket
import struct

ANNOUNCE, ASK, CHUNK, LIST, FETCH = b"\x01", b"\x02", b"\x03", b"\x04", b"\x05"
GAPS, STORED, SAVED, PAGE, BYTES, REFUSED = b"\x81", b"\x82", b"\x83", b"\x84", b"\x85", b"\xff"
TRY_LATER_CODE, NOT_ANNOUNCED_CODE, UNAVAILABLE_CODE = 5, 6, 13

# The payload is all that follows the kind.
Reply = collections.namedtuple("Reply", "kind payload")


class Refused(Exception):
    """The text is for people, and may have details. Only the server's refusals have a code."""

    def __init__(self, text, code=None):
        super().__init__(text)
        self.code = code


def manifest(name, revision, size, checksum):
    return bytes([len(name)]) + name + struct.pack(">IQ", revision, size) + checksum


def chunk_body(spread, offset, data):
    return CHUNK + spread + struct.pack(">Q", offset) + data


def list_body(name, revision, limit):
    return LIST + bytes([len(name)]) + name + struct.pack(">IH", revision, limit)


def fetch_body(spread, offset, size):
    return FETCH + spread + struct.pack(">QI", offset, size)


def read_gaps(payload):
    """Returns each gap as (start, end)."""
    return list(struct.iter_unpack(">QQ", payload))


def frame(body):
    return struct.pack(">I", len(body)) + body


class Connection:
    def __init__(self, host, port):
        self.socket = socket.create_connection((host, port), timeout=10)
        self.socket.settimeout(600)
        self.input = self.socket.makefile("rb")
        self.carried = 0  # the bytes of the requests that have been answered, and of their replies

    def close(self):
        self.input.close()
        self.socket.close()

    def read(self, size):
        data = self.input.read(size)
        if len(data) < size:
            raise ConnectionError("the connection was closed")
        return data

    def request(self, body):
        """Returns the Reply, or raises Refused."""
        unsent = memoryview(frame(body))
        while unsent:  # With sendall, the timeout would also end a send that's only slow.
            unsent = unsent[self.socket.send(unsent):]
        reply = self.read(int.from_bytes(self.read(4), "big"))
        self.carried += len(body) + len(reply)
        kind, payload = reply[:1], reply[1:]
        if kind == REFUSED:
            raise Refused(payload[1:].decode(), code=payload[0])
        return Reply(kind, payload)
