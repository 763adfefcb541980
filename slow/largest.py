#!/usr/bin/env -S python3 -B
"""Runs the built server at its limits. Start it in an empty folder that has 9 GiB free, with the
program's path in PROGRAM and a free port in PORT."""
import hashlib
import os
import pathlib
import random
import struct
import sys
import threading
import time

sys.path.append(str(pathlib.Path(__file__).parent.parent / "test"))
from harness import ADDRESS, MIB, connect, finished_path, refusal, server

# The harness has put client/ on the path.
from fetch import fetch
from listing import entries
from protocol import ANNOUNCE, ASK, CHUNK, FETCH, SAVED, STORED, manifest
from retries import Link
from upload import manifest_of

MAX_GAPS = 65_536


def expect_taken(name, details):
    client, rival = connect(), manifest(name, 1, 4096 * MIB, b"x" * 32)
    chunk, wanted = bytes(8 + MIB), struct.pack(">QI", 0, MIB)
    started = time.monotonic()
    for body in [ANNOUNCE + rival, ASK + rival, CHUNK + rival + chunk, FETCH + rival + wanted]:
        assert refusal(client, body) == f"revision_taken: {details}"
    print(f"refusing a rival four times took {time.monotonic() - started:.3f} s")


def while_serving_another(title, work):
    """Returns what `work` does, and prints how long another student had to wait meanwhile."""
    results, waits = [], []
    worker = threading.Thread(target=lambda: results.append(work()))
    worker.start()
    other = connect()
    while worker.is_alive():
        start = time.monotonic()
        assert other.request(ANNOUNCE + manifest(b"small", 1, 1, bytes(32))) == [(0, 1)]
        waits.append(time.monotonic() - start)
    print(f"{title} took {sum(waits):.1f} s, and another client waited at most {max(waits):.2f} s")
    return results[0]


def largest_spread():
    filler = random.randbytes(MIB - 8)
    block = lambda index: index.to_bytes(8, "big") + filler
    checksum = hashlib.sha256()
    for index in range(4096):
        checksum.update(block(index))
    spread = manifest(b"huge.psb", 1, 4096 * MIB, checksum.digest())

    client, started = connect(), time.monotonic()
    client.request(ANNOUNCE + spread)
    last, *others = random.sample(range(4096), 4096)
    for index in others:
        assert client.chunk(spread, index * MIB, block(index)) == STORED

    assert while_serving_another("saving", lambda: client.chunk(spread, last * MIB, block(last))) == SAVED
    time_to_send = time.monotonic() - started
    print(f"sending took {time_to_send:.1f} s in all")
    assert manifest_of(finished_path("huge.psb", 1), 1)[-32:] == checksum.digest()
    expect_taken(b"huge.psb", f"saved, 4294967296 bytes, sha256 {checksum.hexdigest()}")

    back, started = pathlib.Path("back.psb"), time.monotonic()
    while_serving_another("fetching", lambda: fetch(Link(ADDRESS), b"huge.psb", back))
    assert time.monotonic() - started <= time_to_send
    assert manifest_of(back, 1)[-32:] == checksum.digest()
    os.remove(back)
    os.remove(finished_path("huge.psb", 1))


def most_gaps():
    client, spread = connect(), manifest(b"sieve", 1, 4096 * MIB, bytes(32))
    client.request(ANNOUNCE + spread)
    for index in range(1, MAX_GAPS):
        assert client.chunk(spread, 2 * index - 1, b"x") == STORED
    assert len(client.request(ASK + spread)) == MAX_GAPS
    assert next(entries(Link(ADDRESS), b"sieve")).missing == 4096 * MIB - (MAX_GAPS - 1)
    assert refusal(client, CHUNK + spread + struct.pack(">Q", MIB) + b"x") == "too_many_gaps"
    expect_taken(b"sieve", f"{4096 * MIB - (MAX_GAPS - 1)} missing, 4294967296 bytes")

    # A chunk that fills gaps is still accepted, however many pieces it's compared with.
    assert client.chunk(spread, 0, b"x" * MIB) == STORED
    assert client.request(ASK + spread) == [(MIB, 4096 * MIB)]


def most_uploads():
    client = connect()
    announcement = lambda revision: ANNOUNCE + manifest(b"many", revision, 1, bytes(32))
    for revision in range(10_000 - 2):  # "small" and "sieve" are still under way.
        assert client.request(announcement(revision)) == [(0, 1)]
    assert refusal(client, announcement(10_000)) == "try_later"
    assert client.request(announcement(0)) == [(0, 1)]
    assert [entry.revision for entry in entries(Link(ADDRESS), b"many")] == list(range(10_000 - 2))


with server("--share") as process:
    for check in [largest_spread, most_gaps, most_uploads]:
        start = time.monotonic()
        check()
        status = pathlib.Path(f"/proc/{process.pid}/status").read_text()
        peak = status.split("VmHWM:")[1].split("\n")[0].strip()
        print(f"{check.__name__}: {time.monotonic() - start:.0f} s, peak memory {peak}", flush=True)
