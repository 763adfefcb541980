#!/usr/bin/env python3
"""upload.py HOST:PORT FILE REVISION

A small client for the protocol in README.md. It carries on by itself if the connection drops. If
it's stopped, or gives up, run it again to resume.
"""
import hashlib
import os
import sys
import time

from command_line import BadArgument, parse_revision
from protocol import (
    ANNOUNCE, NOT_ANNOUNCED_CODE, SAVED, UNAVAILABLE_CODE, Refused, chunk_body, manifest, read_gaps,
)
from retries import Link


def manifest_of(path, revision):
    checksum = hashlib.sha256()
    with open(path, "rb") as file:
        while block := file.read(1 << 20):
            checksum.update(block)
    name = os.fsencode(os.path.basename(path))
    return manifest(name, revision, os.path.getsize(path), checksum.digest())


def upload(link, path, revision):
    """Sends what the server lacks, and returns how many bytes that was."""
    spread, size, sent = manifest_of(path, revision), os.path.getsize(path), 0
    drops = 0
    with open(path, "rb") as file:
        while True:
            try:
                reply = link.request(ANNOUNCE + spread, size)
                if reply.kind == SAVED:
                    return sent
                for offset, end in read_gaps(reply.payload):
                    while offset < end:
                        body_for = lambda count: chunk_body(spread, offset, read_exactly(file, offset, count))
                        count, _ = link.request_part(end - offset, body_for, size)
                        offset += count
                        sent += count
            except Refused as reason:
                if reason.code == UNAVAILABLE_CODE:
                    raise Refused(
                        f"{reason}: the server's file of revision {revision} is gone, "
                        "so keep your copy and send it under a new number",
                        reason.code,
                    ) from None

                # Only the pauses count toward this minute, as sending it all again can take longer.
                drops += 1
                if reason.code != NOT_ANNOUNCED_CODE or drops > 60:
                    raise
                time.sleep(1)


def read_exactly(file, offset, size):
    data = os.pread(file.fileno(), size, offset)
    if len(data) < size:
        raise OSError("the file changed while it was being sent")
    return data


if __name__ == "__main__":
    if len(sys.argv) != 4:
        sys.exit(__doc__)
    address, path, revision = sys.argv[1:]
    try:
        print(f"saved, after sending {upload(Link(address), path, parse_revision(revision))} bytes")
    except (BadArgument, Refused, OSError) as error:
        sys.exit(f"upload.py: {error}")
