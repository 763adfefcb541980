#!/usr/bin/env -S python3 -B
"""Uploads to the built server with real sockets, a real kill, the largest frames and many clients."""
import concurrent.futures
import hashlib
import os
import pathlib
import random
import subprocess

from harness import (
    COMMAND, MIB, connect, finished_path, gaps, new_link, read, refusal, run_each, send_chunk,
    server,
)

# The harness has put client/ on the path.
from protocol import ANNOUNCE, ASK, CHUNK, SAVED, STORED, chunk_body, frame, manifest
from upload import manifest_of, upload

rng = random.Random(1)


def gaps_in(is_held):
    found, end = [], 0
    while (start := is_held.find(0, end)) >= 0:
        end = is_held.find(1, start)
        if end < 0:
            end = len(is_held)
        found.append((start, end))
    return found


def resumes_after_a_kill():
    name = "x" * 200  # With this name, a full chunk is the largest of valid frames.
    contents = rng.randbytes(32 * MIB)
    pathlib.Path(name).write_bytes(contents)
    spread = manifest_of(name, 1)
    odd_offsets = rng.sample(range(MIB, 32 * MIB, 2 * MIB), 16)
    with server():
        connection = connect()
        assert gaps(connection, ANNOUNCE + spread) == [(0, 32 * MIB)]
        for offset in odd_offsets:
            assert send_chunk(connection, spread, offset, contents[offset:offset + MIB]) == STORED
        connection.socket.sendall(frame(chunk_body(spread, 0, bytes(MIB)))[:-1])
        connection.close()
        assert subprocess.run(COMMAND, capture_output=True, timeout=60).returncode == 3

    with server():
        connection = connect()
        assert gaps(connection, ASK + spread) == [(i * MIB, (i + 1) * MIB) for i in range(0, 32, 2)]
        assert refusal(connection, chunk_body(spread, MIB // 2, bytes(MIB))) == "contradiction"
        assert upload(new_link(), name, 1) == 16 * MIB
        assert read(finished_path(name, 1)) == contents
    assert os.listdir("data/incoming") == []


def keeps_many_revisions_apart():
    files = [rng.randbytes(2 * MIB + 7) for _ in range(40)]

    def send(revision):
        contents, connection = files[revision], connect()
        spread = manifest(b"team.pdf", revision, len(contents), hashlib.sha256(contents).digest())
        connection.request(ANNOUNCE + spread)
        offsets = random.Random(revision).sample(range(0, len(contents), MIB), 3)
        return [send_chunk(connection, spread, at, contents[at:at + MIB]) for at in offsets]

    with server() as process, concurrent.futures.ThreadPoolExecutor(len(files)) as pool:
        for revision, replies in enumerate(pool.map(send, range(len(files)))):
            assert replies == [STORED, STORED, SAVED]
            assert read(finished_path("team.pdf", revision)) == files[revision]
        process.terminate()
        assert process.wait(30) == 0
    assert os.listdir("data/incoming") == []


def compares_large_overlaps():
    """Chunks of up to 1 MiB overlap at random, and some have one wrong byte where bytes are held."""
    contents, is_held = rng.randbytes(24 * MIB), bytearray(24 * MIB)
    spread = manifest(b"overlaps", 1, len(contents), hashlib.sha256(contents).digest())
    with server():
        connection = connect()
        connection.request(ANNOUNCE + spread)
        for _ in range(150):
            start = rng.randrange(1, len(contents))  # Byte 0 is left for last.
            data = contents[start:start + rng.choice([rng.randrange(5000), rng.randrange(MIB), MIB])]
            end = start + len(data)
            if 1 in is_held[start:end]:
                wrong = bytearray(data)
                wrong[rng.choice([is_held.find, is_held.rfind])(1, start, end) - start] ^= 1
                assert refusal(connection, chunk_body(spread, start, wrong)) == "contradiction"
                assert gaps(connection, ASK + spread) == gaps_in(is_held)
            assert send_chunk(connection, spread, start, data) == STORED
            is_held[start:end] = b"\x01" * len(data)
            assert gaps(connection, ASK + spread) == gaps_in(is_held)

        pathlib.Path("overlaps").write_bytes(contents)
        assert upload(new_link(), "overlaps", 1) == is_held.count(0)
        assert read(finished_path("overlaps", 1)) == contents


def count_reads(process):
    return int(pathlib.Path(f"/proc/{process.pid}/io").read_text().split("syscr:")[1].split()[0])


def compares_repeats_in_few_reads():
    """This counts the server's reads, which unlike its time don't depend on the machine."""
    count, size = 600, 4096
    contents = rng.randbytes((count + 2) * size)
    checksum = hashlib.sha256(contents).digest()
    chunks = [(at, at + size) for at in range(0, count * size, size)]
    orders = {
        "twice": chunks + chunks,
        "in step": sorted(chunks + chunks),
        "backwards": chunks + chunks[::-1],
        "shuffled": rng.sample(chunks + chunks, 2 * count),
        "overlapping": [(start, end + rng.randrange(size)) for start, end in chunks],
    }
    with server() as process:
        for name, ranges in orders.items():
            # Two revisions take turns, and the connection keeps dropping.
            spreads = [manifest(name.encode(), revision, len(contents), checksum) for revision in (1, 2)]
            connection, before = connect(), count_reads(process)
            for spread in spreads:
                connection.request(ANNOUNCE + spread)
            for start, end in ranges:
                if rng.randrange(4) == 0:
                    connection.close()
                    connection = connect()
                for spread in spreads:
                    assert send_chunk(connection, spread, start, contents[start:end]) == STORED
                    wrong = bytes([contents[start] ^ 1])
                    assert refusal(connection, chunk_body(spread, start, wrong)) == "contradiction"
            reads = (count_reads(process) - before) // (4 * len(ranges))
            assert reads <= 10, f"{name}: {reads} reads for each chunk"


def refuses_oversized_frames_and_chunks():
    with server():
        assert refusal(connect(), CHUNK + bytes(MIB + 256)) == "bad_frame"

        # With a short name, a chunk that's over its limit still fits in a frame.
        connection, spread = connect(), manifest(b"a", 1, 2 * MIB, bytes(32))
        connection.request(ANNOUNCE + spread)
        assert refusal(connection, chunk_body(spread, 0, bytes(MIB + 1))) == "too_large"
        assert gaps(connection, ASK + spread) == [(0, 2 * MIB)]


run_each(
    resumes_after_a_kill,
    keeps_many_revisions_apart,
    compares_large_overlaps,
    compares_repeats_in_few_reads,
    refuses_oversized_frames_and_chunks,
)
