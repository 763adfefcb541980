#!/usr/bin/env python3
"""upload.py HOST:PORT FILE REVISION

A small client for the protocol in README.md. It carries on by itself if the connection drops. If
it's stopped, or gives up, run it again to resume.
"""
import hashlib
import os
import sys
import time

from command_line import BadArgument, parse_address, parse_revision
from protocol import (
    ANNOUNCE, NOT_ANNOUNCED_CODE, SAVED, UNAVAILABLE_CODE, Refused, chunk_body, manifest, read_gaps,
)
from retries import Link


def manifest_of(path, revision):
    checksum = hashlib.sha256()
    with open(path, "rb") as file:
        while block := file.read(1 << 20):
            checksum.update(block)
    name = os.fsencode(os.path.basename(path))
    return manifest(name, revision, os.path.getsize(path), checksum.digest())


def read_chunk(file, spread, offset, size):
    """Returns the body of the chunk that has this part of the file."""
    data = os.pread(file.fileno(), size, offset)
    if len(data) < size:
        raise OSError("the file changed while it was being sent")
    return chunk_body(spread, offset, data)


def upload(link, path, revision):
    """Sends what the server lacks, and returns how many bytes that was."""
    spread, size, sent = manifest_of(path, revision), os.path.getsize(path), 0
    restarts = 0  # how often the server has said not_announced, so that the upload began again
    with open(path, "rb") as file:
        while True:
            try:
                reply = link.request(ANNOUNCE + spread, size)
                if reply.kind == SAVED:
                    return sent
                for offset, end in read_gaps(reply.payload):
                    while offset < end:
                        body_for = lambda count: read_chunk(file, spread, offset, count)
                        count, _ = link.request_part(end - offset, body_for, size)
                        offset += count
                        sent += count
            except Refused as reason:
                if reason.code == UNAVAILABLE_CODE:
                    raise Refused(
                        f"{reason}: the server's file of revision {revision} is gone, "
                        "so keep your copy and send it under a new number",
                        reason.code,
                    ) from None

                # Only the pauses count toward this minute, as sending it all again can take longer.
                if reason.code != NOT_ANNOUNCED_CODE or restarts == 60:
                    raise
                restarts += 1
                time.sleep(1)


if __name__ == "__main__":
    if len(sys.argv) != 4:
        sys.exit(__doc__)
    address, path, revision = sys.argv[1:]
    try:
        count = upload(Link(*parse_address(address)), path, parse_revision(revision))
        print(f"saved, after sending {count} bytes")
    except (BadArgument, Refused, OSError) as error:
        sys.exit(f"upload.py: {error}")
