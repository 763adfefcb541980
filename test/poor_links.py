#!/usr/bin/env python3
"""Tries the sample client's commands on the built server, over very poor links."""
import hashlib
import pathlib
import random
import sys

sys.dont_write_bytecode = True
sys.path.append(str(pathlib.Path(__file__).parent.parent / "client"))
from harness import ADDRESS, finished_path, run, server
from relay import relay
from upload import *

MIB = 1 << 20
rng = random.Random(1)


def read(path):
    return pathlib.Path(path).read_bytes()


def save_empty_files(name, revisions):
    link = Link(ADDRESS)
    for revision in revisions:
        link.request(ANNOUNCE + manifest(name, revision, 0, hashlib.sha256().digest()))


def sends_and_fetches_though_cut_every_20_000_bytes():
    contents = rng.randbytes(MIB)
    pathlib.Path("cover.psd").write_bytes(contents)
    with relay(drop_after=20_000) as address:
        result = run("upload.py", address, "cover.psd", 1)
        assert result.stdout == f"saved, after sending {MIB} bytes\n", result
        result = run("fetch.py", address, "cover.psd", "back.psd")
        assert result.stdout == f"got revision 1, after fetching {MIB} bytes\n", result
    assert read(finished_path("cover.psd", 1)) == contents == read("back.psd")


def lists_though_cut_every_20_000_bytes():
    save_empty_files(b"a", range(1, 1000))
    pathlib.Path("a").write_bytes(b"0123456789")
    upload(Link(ADDRESS), "a", 1000)
    with relay(drop_after=20_000) as address:
        assert run("revisions.py", address, "a").stdout.splitlines() == [
            *(f"a  revision {revision}  0 bytes  saved" for revision in range(1, 1000)),
            "a  revision 1000  10 bytes  saved",
        ]
        assert run("fetch.py", address, "a", "out").returncode == 0
    assert read("out") == b"0123456789"


with server("--share"):
    sends_and_fetches_though_cut_every_20_000_bytes()
    lists_though_cut_every_20_000_bytes()
