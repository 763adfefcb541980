"""Reads the server's list of revisions, a page at a time."""
import collections
import io
import struct

from protocol import Refused, list_body

MAX_ENTRY_SIZE = 246  # that of a saved revision with the longest name

# Only a saved revision has a checksum.
Entry = collections.namedtuple("Entry", "name revision size missing checksum")


def read_position(page):
    name = page.read(page.read(1)[0])
    return name, int.from_bytes(page.read(4), "big")


def read_entry(page):
    name, revision = read_position(page)
    size, is_saved = struct.unpack(">Q?", page.read(9))
    if is_saved:
        return Entry(name, revision, size, 0, page.read(32))
    return Entry(name, revision, size, int.from_bytes(page.read(8), "big"), None)


def entries(link, only_name=None):
    """Yields every revision's Entry in order, or only those of one spread."""
    name, revision = only_name or b"", 0
    if len(name) > 255:  # Its length has to fit in a byte.
        raise Refused("bad_name")
    while True:
        body_for = lambda room: list_body(name, revision, room // MAX_ENTRY_SIZE)
        _, reply = link.request_part(1000 * MAX_ENTRY_SIZE, body_for)
        page = io.BytesIO(reply.payload)
        name, revision = read_position(page)
        while page.tell() < len(reply.payload):
            entry = read_entry(page)
            if only_name in (None, entry.name):
                yield entry
        if not name or only_name not in (None, name):
            return
