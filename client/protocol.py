"""The frames that README.md describes, and one connection that carries them. Nothing here retries."""
import socket
import struct

ANNOUNCE, ASK, CHUNK, LIST, FETCH = b"\x01", b"\x02", b"\x03", b"\x04", b"\x05"
GAPS, STORED, SAVED, PAGE, BYTES, REFUSED = b"\x81", b"\x82", b"\x83", b"\x84", b"\x85", b"\xff"
TRY_LATER_CODE, NOT_ANNOUNCED_CODE, UNAVAILABLE_CODE = 5, 6, 13


class Refused(Exception):
    """The text is for people, and may have details. Only the server's refusals have a code."""

    def __init__(self, text, code=None):
        super().__init__(text)
        self.code = code


def manifest(name, revision, size, checksum):
    return bytes([len(name)]) + name + struct.pack(">IQ", revision, size) + checksum


def frame(body):
    return struct.pack(">I", len(body)) + body


class Client:
    """One connection."""

    def __init__(self, host, port):
        self.socket = socket.create_connection((host, port), timeout=10)
        self.socket.settimeout(600)
        self.input = self.socket.makefile("rb")
        self.carried = 0  # the bytes of the requests that have been answered, and of their replies

    def close(self):
        self.input.close()
        self.socket.close()

    def read(self, size):
        data = self.input.read(size)
        if len(data) < size:
            raise ConnectionError("the connection was closed")
        return data

    def request(self, body):
        """Returns STORED, SAVED, the gaps as a list of (start, end), or what follows PAGE or BYTES."""
        unsent = memoryview(frame(body))
        while unsent:  # With sendall, the timeout would also end a send that's only slow.
            unsent = unsent[self.socket.send(unsent):]
        reply = self.read(int.from_bytes(self.read(4), "big"))
        self.carried += len(body) + len(reply)
        kind, rest = reply[:1], reply[1:]
        if kind == REFUSED:
            raise Refused(rest[1:].decode(), code=rest[0])
        if kind in (PAGE, BYTES):
            return rest
        return list(struct.iter_unpack(">QQ", rest)) if kind == GAPS else kind

    def chunk(self, manifest, offset, data):
        return self.request(CHUNK + manifest + struct.pack(">Q", offset) + data)
