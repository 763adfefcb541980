#!/usr/bin/env python3
"""fetch.py HOST:PORT NAME PATH [REVISION]

Fetches a revision of a spread, or else its highest saved one, to a new file. It carries on by itself
if the connection drops. If it's stopped, or gives up, run it again to resume. The server needs --share.
"""
import contextlib
import errno
import fcntl
import hashlib
import os
import pathlib
import stat
import sys

from command_line import BadArgument, parse_address, parse_revision
from listing import entries
from protocol import Refused, fetch_body, manifest
from retries import Link


def find_saved(link, name, revision):
    found = [entry for entry in entries(link, name) if revision in (None, entry.revision)]
    saved = [entry for entry in found if entry.checksum]
    if not saved:
        raise Refused("not_saved" if found else "not_announced")
    return saved[-1]


def refuse_if_taken(path):
    if os.path.lexists(path):
        raise FileExistsError(f"{path} already exists")


def short_hash(data):
    return hashlib.sha256(data).hexdigest()[:32]


def is_separate(status):
    """Whether it's an ordinary file with no other name. A link may lead to one of the user's."""
    return stat.S_ISREG(status.st_mode) and status.st_nlink <= 1


def open_partial(partial):
    # A run that's stopped just as its file appears leaves a hard link to that file.
    with contextlib.suppress(FileNotFoundError):
        if not is_separate(partial.lstat()):
            partial.unlink()
    return open(partial, "a+b", opener=lambda path, flags: os.open(path, flags | os.O_NOFOLLOW, 0o666))


def lock(file):
    """Keeps out other runs, which may also have moved or linked the file since it was opened."""
    try:
        fcntl.flock(file, fcntl.LOCK_EX | fcntl.LOCK_NB)
        found = os.lstat(file.name)
        if os.path.samestat(os.fstat(file.fileno()), found) and is_separate(found):
            return
    except (BlockingIOError, FileNotFoundError):
        pass
    raise OSError("another run is fetching to that path")


def fill(link, spread, size, file):
    """Adds the bytes that the file lacks, and returns the checksum of all that it holds."""
    checksum = hashlib.sha256()
    file.seek(0)
    while block := file.read(1 << 20):
        checksum.update(block)
    offset = file.tell()
    while offset < size:
        body_for = lambda count: fetch_body(spread, offset, count)
        count, reply = link.request_part(size - offset, body_for, size)
        file.write(reply.payload)
        checksum.update(reply.payload)
        offset += count
    file.flush()
    os.fsync(file.fileno())
    return checksum.digest()


def put_in_place(partial, path):
    try:
        os.link(partial, path)  # Unlike a rename, this can't replace a file.
    except OSError as error:
        if error.errno not in (errno.EPERM, errno.ENOTSUP):
            raise
        refuse_if_taken(path)  # This disk has no links, as a USB stick may not.
        os.rename(partial, path)


def fetch(link, name, path, revision=None):
    """Returns the revision's number, and how many of its bytes had to be fetched."""
    refuse_if_taken(path)
    entry = find_saved(link, name, revision)
    spread = manifest(entry.name, entry.revision, entry.size, entry.checksum)

    # A partial file is named for its whole manifest, so it's never resumed as another revision.
    prefix = f".fetch-{short_hash(os.fsencode(path.name))}-"
    partial = path.with_name(prefix + short_hash(spread))
    with open_partial(partial) as file:
        lock(file)
        held = file.seek(0, os.SEEK_END)
        if fill(link, spread, entry.size, file) != entry.checksum:
            partial.unlink()
            raise OSError("the checksum doesn't match, so the next run will start afresh")
        lock(file)  # The hidden name has to lead still to the file that was checked.
        put_in_place(partial, path)
        for leftover in path.parent.glob(prefix + "[0-9a-f]" * 32):
            leftover.unlink(missing_ok=True)
    return entry.revision, entry.size - held


if __name__ == "__main__":
    if len(sys.argv) not in (4, 5):
        sys.exit(__doc__)
    address, name, path, *number = sys.argv[1:]
    try:
        wanted = parse_revision(*number) if number else None
        link = Link(*parse_address(address))
        revision, count = fetch(link, os.fsencode(name), pathlib.Path(path), wanted)
    except (BadArgument, Refused, OSError) as error:
        sys.exit(f"fetch.py: {error}")
    print(f"got revision {revision}, after fetching {count} bytes")
