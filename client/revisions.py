#!/usr/bin/env python3
"""revisions.py HOST:PORT [NAME]

Lists every revision, or one spread's. The server needs --share.
"""
import os
import sys

from command_line import BadArgument, parse_address
from listing import entries
from protocol import Refused
from retries import Link


def describe(entry):
    # Anyone can choose a name, so it mustn't be able to control the terminal.
    name = "".join(char if char.isprintable() else ascii(char)[1:-1] for char in entry.name.decode())
    state = "saved" if entry.checksum else f"unfinished, {entry.missing:,} missing"
    return f"{name}  revision {entry.revision}  {entry.size:,} bytes  {state}"


if __name__ == "__main__":
    if len(sys.argv) not in (2, 3):
        sys.exit(__doc__)
    try:
        for entry in entries(Link(*parse_address(sys.argv[1])), *map(os.fsencode, sys.argv[2:])):
            print(describe(entry))
    except (BadArgument, Refused, OSError) as error:
        sys.exit(f"revisions.py: {error}")
