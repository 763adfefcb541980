#!/usr/bin/env -S python3 -B
"""Runs the built server at its limits. Start it in an empty folder that has 9 GiB free, with the
program's path in PROGRAM and a free port in PORT."""
import hashlib
import os
import pathlib
import random
import sys
import threading
import time

sys.path.append(str(pathlib.Path(__file__).parent.parent / "test"))
from harness import MIB, connect, finished_path, gaps, new_link, refusal, send_chunk, server

# The harness has put client/ on the path.
from fetch import fetch
from listing import entries
from protocol import ANNOUNCE, ASK, SAVED, STORED, chunk_body, fetch_body, manifest
from upload import manifest_of

MAX_GAPS = 65_536


def expect_taken(name, details):
    connection, rival = connect(), manifest(name, 1, 4096 * MIB, b"x" * 32)
    bodies = [ANNOUNCE + rival, ASK + rival, chunk_body(rival, 0, bytes(MIB)), fetch_body(rival, 0, MIB)]
    started = time.monotonic()
    for body in bodies:
        assert refusal(connection, body) == f"revision_taken: {details}"
    print(f"refusing a rival four times took {time.monotonic() - started:.3f} s")


def while_serving_another(title, work):
    """Returns what `work` does, and prints how long another student had to wait meanwhile."""
    results, waits = [], []
    worker = threading.Thread(target=lambda: results.append(work()))
    worker.start()
    other = connect()
    while worker.is_alive():
        start = time.monotonic()
        assert gaps(other, ANNOUNCE + manifest(b"small", 1, 1, bytes(32))) == [(0, 1)]
        waits.append(time.monotonic() - start)
    print(f"{title} took {sum(waits):.1f} s, and another client waited at most {max(waits):.2f} s")
    return results[0]


def largest_spread():
    filler = random.randbytes(MIB - 8)
    block = lambda index: index.to_bytes(8, "big") + filler
    checksum = hashlib.sha256()
    for index in range(4096):
        checksum.update(block(index))
    spread = manifest(b"huge.psb", 1, 4096 * MIB, checksum.digest())

    connection, started = connect(), time.monotonic()
    connection.request(ANNOUNCE + spread)
    last, *others = random.sample(range(4096), 4096)
    for index in others:
        assert send_chunk(connection, spread, index * MIB, block(index)) == STORED

    send_last = lambda: send_chunk(connection, spread, last * MIB, block(last))
    assert while_serving_another("saving", send_last) == SAVED
    time_to_send = time.monotonic() - started
    print(f"sending took {time_to_send:.1f} s in all")
    assert manifest_of(finished_path("huge.psb", 1), 1)[-32:] == checksum.digest()
    expect_taken(b"huge.psb", f"saved, 4294967296 bytes, sha256 {checksum.hexdigest()}")

    back, started = pathlib.Path("back.psb"), time.monotonic()
    while_serving_another("fetching", lambda: fetch(new_link(), b"huge.psb", back))
    assert time.monotonic() - started <= time_to_send
    assert manifest_of(back, 1)[-32:] == checksum.digest()
    os.remove(back)
    os.remove(finished_path("huge.psb", 1))


def most_gaps():
    connection, spread = connect(), manifest(b"sieve", 1, 4096 * MIB, bytes(32))
    connection.request(ANNOUNCE + spread)
    for index in range(1, MAX_GAPS):
        assert send_chunk(connection, spread, 2 * index - 1, b"x") == STORED
    assert len(gaps(connection, ASK + spread)) == MAX_GAPS
    assert next(entries(new_link(), b"sieve")).missing == 4096 * MIB - (MAX_GAPS - 1)
    assert refusal(connection, chunk_body(spread, MIB, b"x")) == "too_many_gaps"
    expect_taken(b"sieve", f"{4096 * MIB - (MAX_GAPS - 1)} missing, 4294967296 bytes")

    # A chunk that fills gaps is still accepted, however many pieces it's compared with.
    assert send_chunk(connection, spread, 0, b"x" * MIB) == STORED
    assert gaps(connection, ASK + spread) == [(MIB, 4096 * MIB)]


def most_uploads():
    connection = connect()
    announcement = lambda revision: ANNOUNCE + manifest(b"many", revision, 1, bytes(32))
    for revision in range(10_000 - 2):  # "small" and "sieve" are still under way.
        assert gaps(connection, announcement(revision)) == [(0, 1)]
    assert refusal(connection, announcement(10_000)) == "try_later"
    assert gaps(connection, announcement(0)) == [(0, 1)]
    assert [entry.revision for entry in entries(new_link(), b"many")] == list(range(10_000 - 2))


# The checks share one server, in this order, so that its peak memory is for all the limits at once.
with server("--share") as process:
    for check in [largest_spread, most_gaps, most_uploads]:
        start = time.monotonic()
        check()
        status = pathlib.Path(f"/proc/{process.pid}/status").read_text()
        peak = status.split("VmHWM:")[1].split("\n")[0].strip()
        print(f"{check.__name__}: {time.monotonic() - start:.0f} s, peak memory {peak}", flush=True)
