#!/usr/bin/env -S python3 -B
"""Has the built server save names that have every character between them, and looks on the disk."""
import concurrent.futures
import hashlib
import os

from harness import connect, finished_path, gaps, new_link, run_each, server

# The harness has put client/ on the path.
from listing import entries
from protocol import ANNOUNCE, SAVED, Refused, manifest


def is_accepted(connection, name, revision=1):
    """An empty file is either saved at the path that README.md gives, or refused for its name."""
    spread = manifest(name.encode(), revision, 0, hashlib.sha256().digest())
    try:
        reply = connection.request(ANNOUNCE + spread)
    except Refused as reason:
        assert str(reason) == "bad_name", f"{name!a} got {reason}"
        return False
    assert reply.kind == SAVED
    assert os.path.isfile(finished_path(name, revision).encode()), f"{name!a} isn't at its path"
    return True


def refused_among(characters):
    connection, refused = connect(), []
    for start in range(0, len(characters), 49):  # That many fit in a name.
        run = characters[start:start + 49]
        if not is_accepted(connection, "x" + run):
            refused += [char for char in run if not is_accepted(connection, "x" + char)]
    return refused


@server("--share")
def saves_every_name_that_it_accepts():
    characters = "".join(chr(code) for code in range(0x110000) if not 0xD800 <= code <= 0xDFFF)
    parts = [characters[start:start + 70_000] for start in range(0, len(characters), 70_000)]
    with concurrent.futures.ThreadPoolExecutor(len(parts)) as pool:
        refused = [ord(char) for part in pool.map(refused_among, parts) for char in part]
    assert refused == [*range(0x20), ord("/"), ord("\\"), 0x7F, *range(0x10FE80, 0x10FF00)]
    assert all(entry.checksum for entry in entries(new_link()))


@server("--share")
def refused_names_take_no_place():
    connection, name = connect(), "\U0010fec3\U0010fea9"
    assert not any(is_accepted(connection, name, revision) for revision in range(10_000))
    assert list(entries(new_link(), name.encode())) == []
    assert gaps(connection, ANNOUNCE + manifest(b"cover.pdf", 1, 10, bytes(32))) == [(0, 10)]


run_each(
    saves_every_name_that_it_accepts,
    refused_names_take_no_place,
)
