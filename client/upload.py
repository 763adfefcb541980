#!/usr/bin/env python3
"""upload.py HOST:PORT FILE REVISION

A small client for the protocol in README.md. If it's interrupted, run it again to resume.
"""
import hashlib
import os
import socket
import struct
import sys

ANNOUNCE, ASK, CHUNK, LIST, FETCH = b"\x01", b"\x02", b"\x03", b"\x04", b"\x05"
GAPS, STORED, SAVED, PAGE, BYTES, REFUSED = b"\x81", b"\x82", b"\x83", b"\x84", b"\x85", b"\xff"


class Refused(Exception):
    pass


def manifest(name, revision, size, checksum):
    return bytes([len(name)]) + name + struct.pack(">IQ", revision, size) + checksum


def manifest_of(path, revision):
    checksum = hashlib.sha256()
    with open(path, "rb") as file:
        while block := file.read(1 << 20):
            checksum.update(block)
    name = os.fsencode(os.path.basename(path))
    return manifest(name, revision, os.path.getsize(path), checksum.digest())


def frame(body):
    return struct.pack(">I", len(body)) + body


class Client:
    def __init__(self, host, port):
        self.socket = socket.create_connection((host, port), timeout=600)
        self.input = self.socket.makefile("rb")

    def close(self):
        self.input.close()
        self.socket.close()

    def read(self, size):
        data = self.input.read(size)
        if len(data) < size:
            raise ConnectionError("the connection was closed")
        return data

    def request(self, body):
        """Returns STORED, SAVED, the gaps as a list of (start, end), or what follows PAGE or BYTES."""
        self.socket.sendall(frame(body))
        reply = self.read(int.from_bytes(self.read(4), "big"))
        kind, rest = reply[:1], reply[1:]
        if kind == REFUSED:
            raise Refused(rest[1:].decode())
        if kind in (PAGE, BYTES):
            return rest
        return list(struct.iter_unpack(">QQ", rest)) if kind == GAPS else kind

    def chunk(self, manifest, offset, data):
        return self.request(CHUNK + manifest + struct.pack(">Q", offset) + data)

    def upload(self, path, revision, chunk_size=256 << 10):
        """Sends what the server lacks, and returns how many bytes that was."""
        spread, sent = manifest_of(path, revision), 0
        with open(path, "rb") as file:
            while (gaps := self.request(ANNOUNCE + spread)) != SAVED:
                for start, end in gaps:
                    for offset in range(start, end, chunk_size):
                        size = min(chunk_size, end - offset)
                        data = os.pread(file.fileno(), size, offset)
                        if len(data) < size:
                            raise OSError("the file changed while it was being sent")
                        self.chunk(spread, offset, data)
                        sent += size
        return sent


if __name__ == "__main__":
    if len(sys.argv) != 4:
        sys.exit(__doc__)
    address, path, revision = sys.argv[1:]
    host, port = address.rsplit(":", 1)
    try:
        print(f"saved, after sending {Client(host, int(port)).upload(path, int(revision))} bytes")
    except (Refused, OSError) as error:
        sys.exit(f"upload.py: {error}")
