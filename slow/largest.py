#!/usr/bin/env python3
"""Runs the built server at its limits. Start it in an empty folder that has 9 GiB free, with the
program's path in PROGRAM and a free port in PORT."""
import hashlib
import os
import pathlib
import random
import sys
import threading
import time

sys.dont_write_bytecode = True
project = pathlib.Path(__file__).parent.parent
sys.path += [str(project / "client"), str(project / "test")]
from harness import PORT, finished_path, server
from upload import *

MIB = 1 << 20


def connect():
    return Client("127.0.0.1", PORT)


def refusal(request):
    try:
        request()
    except Refused as reason:
        return str(reason)


def largest_spread():
    filler = random.randbytes(MIB - 8)
    block = lambda index: index.to_bytes(8, "big") + filler
    checksum = hashlib.sha256()
    for index in range(4096):
        checksum.update(block(index))
    spread = manifest(b"huge.psb", 1, 4096 * MIB, checksum.digest())

    client = connect()
    client.request(ANNOUNCE + spread)
    last, *others = random.sample(range(4096), 4096)
    for index in others:
        assert client.chunk(spread, index * MIB, block(index)) == STORED

    # Another student is served while the file is put together and checked.
    replies, waits = [], []
    saving = threading.Thread(target=lambda: replies.append(client.chunk(spread, last * MIB, block(last))))
    saving.start()
    other = connect()
    while saving.is_alive():
        start = time.monotonic()
        assert other.request(ANNOUNCE + manifest(b"small", 1, 1, bytes(32))) == [(0, 1)]
        waits.append(time.monotonic() - start)
    print(f"saving took {sum(waits):.1f} s, and another client waited at most {max(waits):.2f} s")
    assert replies == [SAVED]
    assert manifest_of(finished_path("huge.psb", 1), 1)[-32:] == checksum.digest()
    os.remove(finished_path("huge.psb", 1))


def most_gaps():
    client, spread = connect(), manifest(b"sieve", 1, 4096 * MIB, bytes(32))
    client.request(ANNOUNCE + spread)
    for index in range(1, MAX_GAPS):
        assert client.chunk(spread, 2 * index - 1, b"x") == STORED
    assert len(client.request(ASK + spread)) == MAX_GAPS
    assert refusal(lambda: client.chunk(spread, MIB, b"x")) == "too_many_gaps"

    # A chunk that fills gaps is still accepted, however many pieces it's compared with.
    assert client.chunk(spread, 0, b"x" * MIB) == STORED
    assert client.request(ASK + spread) == [(MIB, 4096 * MIB)]


def most_uploads():
    client = connect()
    announce = lambda revision: client.request(ANNOUNCE + manifest(b"many", revision, 1, bytes(32)))
    for revision in range(10_000 - 2):  # "small" and "sieve" are still under way.
        assert announce(revision) == [(0, 1)]
    assert refusal(lambda: announce(10_000)) == "try_later"
    assert announce(0) == [(0, 1)]


MAX_GAPS = 65_536
with server() as process:
    for check in [largest_spread, most_gaps, most_uploads]:
        start = time.monotonic()
        check()
        status = pathlib.Path(f"/proc/{process.pid}/status").read_text()
        peak = status.split("VmHWM:")[1].split("\n")[0].strip()
        print(f"{check.__name__}: {time.monotonic() - start:.0f} s, peak memory {peak}", flush=True)
