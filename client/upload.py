#!/usr/bin/env python3
"""upload.py HOST:PORT FILE REVISION

A small client for the protocol in README.md. It carries on by itself if the connection drops. If
it's stopped, or gives up, run it again to resume.
"""
import hashlib
import os
import re
import socket
import struct
import sys
import time

ANNOUNCE, ASK, CHUNK, LIST, FETCH = b"\x01", b"\x02", b"\x03", b"\x04", b"\x05"
GAPS, STORED, SAVED, PAGE, BYTES, REFUSED = b"\x81", b"\x82", b"\x83", b"\x84", b"\x85", b"\xff"
TRY_LATER_CODE, NOT_ANNOUNCED_CODE, UNAVAILABLE_CODE = 5, 6, 13
CHUNK_SIZE = 256 << 10


class Refused(Exception):
    """The text is for people, and may have details. Only the server's refusals have a code."""

    def __init__(self, text, code=None):
        super().__init__(text)
        self.code = code


class BadArgument(Exception):
    pass


def parse_number(argument, text, low, high):
    # By itself, int would also take a sign, spaces, underscores and other scripts' digits.
    digits = re.fullmatch("0*([0-9]{1,10})", text)
    if not digits or not low <= int(digits[1]) <= high:
        raise BadArgument(f"the {argument} has to be a number from {low} to {high}, not {text!a}")
    return int(digits[1])


def parse_revision(text):
    return parse_number("revision", text, 0, 0xFFFF_FFFF)


def parse_address(address):
    if ":" not in address:
        raise BadArgument(f"the port is missing from {address!a}, which has to be HOST:PORT")
    host, port = address.rsplit(":", 1)
    try:
        host.encode("idna")  # as a socket will
    except UnicodeError:
        raise BadArgument(f"the host {host!a} isn't a name or an address") from None
    return host, parse_number("port", port, 1, 65_535)


def manifest(name, revision, size, checksum):
    return bytes([len(name)]) + name + struct.pack(">IQ", revision, size) + checksum


def manifest_of(path, revision):
    checksum = hashlib.sha256()
    with open(path, "rb") as file:
        while block := file.read(1 << 20):
            checksum.update(block)
    name = os.fsencode(os.path.basename(path))
    return manifest(name, revision, os.path.getsize(path), checksum.digest())


def frame(body):
    return struct.pack(">I", len(body)) + body


class Client:
    """One connection."""

    def __init__(self, host, port):
        self.socket = socket.create_connection((host, port), timeout=10)
        self.socket.settimeout(600)
        self.input = self.socket.makefile("rb")
        self.carried = 0  # the bytes of the requests that have been answered, and of their replies

    def close(self):
        self.input.close()
        self.socket.close()

    def read(self, size):
        data = self.input.read(size)
        if len(data) < size:
            raise ConnectionError("the connection was closed")
        return data

    def request(self, body):
        """Returns STORED, SAVED, the gaps as a list of (start, end), or what follows PAGE or BYTES."""
        unsent = memoryview(frame(body))
        while unsent:  # With sendall, the timeout would also end a send that's only slow.
            unsent = unsent[self.socket.send(unsent):]
        reply = self.read(int.from_bytes(self.read(4), "big"))
        self.carried += len(body) + len(reply)
        kind, rest = reply[:1], reply[1:]
        if kind == REFUSED:
            raise Refused(rest[1:].decode(), code=rest[0])
        if kind in (PAGE, BYTES):
            return rest
        return list(struct.iter_unpack(">QQ", rest)) if kind == GAPS else kind

    def chunk(self, manifest, offset, data):
        return self.request(CHUNK + manifest + struct.pack(">Q", offset) + data)


class Patience:
    """Pauses between failed tries, and gives up after a minute of them."""

    def __init__(self):
        self.deadline, self.pause = None, 0.05

    def wait(self, error):
        if self.deadline is None:
            self.deadline = time.monotonic() + 60
            print(f"{error}: trying again", file=sys.stderr)
        elif time.monotonic() >= self.deadline:
            raise TimeoutError(f"gave up after a minute of failed tries: {error}")
        time.sleep(self.pause)
        self.pause = min(2 * self.pause, 2)


class Pace:
    """Judges how many bytes one request should carry. On a good link that's always CHUNK_SIZE."""

    SMALL, SMALLEST = 16 << 10, 1 << 10
    SLOW_SECONDS = 10  # Anything quicker can be doubled, and still be well within its timeout.

    def __init__(self):
        self.size = CHUNK_SIZE

    def after_success(self, client, seconds):
        if seconds < self.SLOW_SECONDS and client.carried >= 2 * self.size:
            self.size = min(2 * self.size, CHUNK_SIZE)

    def after_drop(self, client, seconds):
        # A minute has room for only two more timeouts, so the first step down is a long one.
        if seconds >= self.SLOW_SECONDS or client.carried < self.size:
            self.size = max(min(self.size // 2, self.SMALL), self.SMALLEST)


class Link:
    """Connects as often as it takes. Every request is safe to repeat."""

    def __init__(self, address):
        self.host, self.port = parse_address(address)
        self.client, self.pace = None, Pace()

    def request(self, body, file_size=0):
        return self.request_part(0, lambda _: body, file_size)[1]

    def request_part(self, wanted, body_for, file_size=0):
        """Requests as many of `wanted` bytes as suit the link, and returns that count and the reply."""
        # A link can drop without a word. But the server is silent too, as it saves or checks a file.
        timeout = 30 + file_size / (7 << 20)
        patience = Patience()
        while True:
            count = min(wanted, self.pace.size)
            body, start = body_for(count), time.monotonic()
            try:
                self.client = self.client or Client(self.host, self.port)
                self.client.socket.settimeout(timeout)
                reply = self.client.request(body)
                self.pace.after_success(self.client, time.monotonic() - start)
                return count, reply
            except (Refused, OSError) as error:
                if isinstance(error, Refused) and error.code != TRY_LATER_CODE:
                    raise
                if self.client:
                    if isinstance(error, OSError):
                        self.pace.after_drop(self.client, time.monotonic() - start)
                    self.client.close()
                    self.client = None
                patience.wait(error)


def upload(link, path, revision):
    """Sends what the server lacks, and returns how many bytes that was."""
    spread, size, sent = manifest_of(path, revision), os.path.getsize(path), 0
    drops = 0
    with open(path, "rb") as file:
        while True:
            try:
                gaps = link.request(ANNOUNCE + spread, size)
                if gaps == SAVED:
                    return sent
                for offset, end in gaps:
                    while offset < end:
                        head = CHUNK + spread + struct.pack(">Q", offset)
                        body_for = lambda count: head + read_exactly(file, offset, count)
                        count, _ = link.request_part(end - offset, body_for, size)
                        offset += count
                        sent += count
            except Refused as reason:
                if reason.code == UNAVAILABLE_CODE:
                    raise Refused(
                        f"{reason}: the server's file of revision {revision} is gone, "
                        "so keep your copy and send it under a new number",
                        reason.code,
                    ) from None

                # Only the pauses count toward this minute, as sending it all again can take longer.
                drops += 1
                if reason.code != NOT_ANNOUNCED_CODE or drops > 60:
                    raise
                time.sleep(1)


def read_exactly(file, offset, size):
    data = os.pread(file.fileno(), size, offset)
    if len(data) < size:
        raise OSError("the file changed while it was being sent")
    return data


if __name__ == "__main__":
    if len(sys.argv) != 4:
        sys.exit(__doc__)
    address, path, revision = sys.argv[1:]
    try:
        print(f"saved, after sending {upload(Link(address), path, parse_revision(revision))} bytes")
    except (BadArgument, Refused, OSError) as error:
        sys.exit(f"upload.py: {error}")
