#!/usr/bin/env -S python3 -B
"""Fetches from the built server, for what the scenes can't show: their reads take no time."""
import concurrent.futures
import os
import pathlib
import random
import time

from harness import MIB, connect, finished_path, new_link, run_each, save, send_chunk, server

# The harness has put client/ on the path.
from protocol import BYTES, SAVED, Refused, Reply, fetch_body, frame
from upload import upload

contents = random.Random(1).randbytes(32 * MIB)


def count_bytes_read(process):
    return int(pathlib.Path(f"/proc/{process.pid}/io").read_text().split()[1])


def checks_a_file_once_for_all_readers():
    with server("--share") as process:
        spread = save("once", 1, contents)
        before = count_bytes_read(process)
        with concurrent.futures.ThreadPoolExecutor(8) as pool:
            bodies = [fetch_body(spread, index * MIB, MIB) for index in range(32)]
            replies = pool.map(lambda body: connect().request(body), bodies)
            assert b"".join(reply.payload for reply in replies) == contents
        assert count_bytes_read(process) - before < 2 * len(contents) + MIB


def never_sends_an_edit_made_during_the_check():
    with server("--share") as process:
        for index in range(5):
            spread = save(f"edited-{index}", 1, contents)
            before = count_bytes_read(process)
            with concurrent.futures.ThreadPoolExecutor() as pool:
                with open(finished_path(f"edited-{index}", 1), "r+b") as file:
                    os.utime(file.fileno(), (1, 1))
                    reply = pool.submit(connect().request, fetch_body(spread, 0, MIB))
                    while count_bytes_read(process) < before + MIB and not reply.done():
                        pass  # The check has to get past the byte that's edited.
                    os.pwrite(file.fileno(), bytes([contents[0] ^ 1]), 0)
                try:
                    assert reply.result() == Reply(BYTES, contents[:MIB])
                except Refused as reason:
                    assert str(reason) == "try_later"


@server("--share")
def serves_uploads_while_readers_stall():
    spread = save("stalled", 1, contents)
    readers = [connect() for _ in range(20)]
    for reader in readers:
        reader.socket.sendall(frame(fetch_body(spread, 0, MIB)) * 100)
    time.sleep(1)  # By now the server can write no more to them.

    start = time.monotonic()
    assert send_chunk(connect(), spread, 0, contents[:MIB]) == SAVED
    assert upload(new_link(), "stalled", 2) == len(contents)
    assert time.monotonic() - start < 30  # They aren't dropped for a minute.
    assert all(reader.read(5 + MIB)[5:] == contents[:MIB] for reader in readers)


run_each(
    checks_a_file_once_for_all_readers,
    never_sends_an_edit_made_during_the_check,
    serves_uploads_while_readers_stall,
)
