#!/usr/bin/env python3
"""revisions.py HOST:PORT [NAME]

Lists every revision, or one spread's. The server needs --share.
"""
import collections
import io
import os
import struct
import sys

from upload import LIST, BadArgument, Link, Refused

MAX_ENTRY_SIZE = 246  # that of a saved revision with the longest name

# Only a saved revision has a checksum.
Entry = collections.namedtuple("Entry", "name revision size missing checksum")


def read_position(page):
    name = page.read(page.read(1)[0])
    return name, int.from_bytes(page.read(4), "big")


def read_entry(page):
    name, revision = read_position(page)
    size, is_saved = struct.unpack(">Q?", page.read(9))
    if is_saved:
        return Entry(name, revision, size, 0, page.read(32))
    return Entry(name, revision, size, int.from_bytes(page.read(8), "big"), None)


def entries(link, only_name=None):
    name, revision = only_name or b"", 0
    if len(name) > 255:
        raise Refused("bad_name")
    while True:
        head = LIST + bytes([len(name)]) + name + struct.pack(">I", revision)
        body_for = lambda room: head + struct.pack(">H", room // MAX_ENTRY_SIZE)
        _, reply = link.request_part(1000 * MAX_ENTRY_SIZE, body_for)
        page = io.BytesIO(reply)
        name, revision = read_position(page)
        while page.tell() < len(reply):
            entry = read_entry(page)
            if only_name in (None, entry.name):
                yield entry
        if not name or only_name not in (None, name):
            return


def describe(entry):
    # Anyone can choose a name, so it mustn't be able to control the terminal.
    name = "".join(char if char.isprintable() else ascii(char)[1:-1] for char in entry.name.decode())
    state = "saved" if entry.checksum else f"unfinished, {entry.missing:,} missing"
    return f"{name}  revision {entry.revision}  {entry.size:,} bytes  {state}"


if __name__ == "__main__":
    if len(sys.argv) not in (2, 3):
        sys.exit(__doc__)
    try:
        for entry in entries(Link(sys.argv[1]), *map(os.fsencode, sys.argv[2:])):
            print(describe(entry))
    except (BadArgument, Refused, OSError) as error:
        sys.exit(f"revisions.py: {error}")
