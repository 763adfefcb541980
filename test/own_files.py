#!/usr/bin/env python3
"""Shows that the sample client's fetch never changes a file of the user's."""
import contextlib
import os
import pathlib
import sys
import tempfile
import unittest.mock

sys.dont_write_bytecode = True
sys.path.append(str(pathlib.Path(__file__).parent.parent / "client"))
from fetch import fetch
from harness import ADDRESS, server
from upload import *

F, G = b"0123456789", b"abc"


@contextlib.contextmanager
def new_folder():
    """Yields the path to fetch to, and one beside it for the user's own file."""
    with tempfile.TemporaryDirectory(dir=".") as folder:
        yield pathlib.Path(folder, "out"), pathlib.Path(folder, "mine")


def fetch_to(out):
    fetch(Link(ADDRESS), b"a", out)


def stop_as_it_appears(out):
    """Returns the hidden file that's left."""
    real_link = os.link

    def link(*paths):
        real_link(*paths)
        raise KeyboardInterrupt

    with unittest.mock.patch("os.link", link), contextlib.suppress(KeyboardInterrupt):
        fetch_to(out)
    [hidden] = out.parent.glob(".fetch-*")
    return hidden


def leaves_a_file_that_was_renamed():
    for contents in [G, F]:
        with new_folder() as (out, mine):
            stop_as_it_appears(out)
            out.rename(mine)
            if contents == G:
                mine.write_bytes(G)
            fetch_to(out)
            assert out.read_bytes() == F
            out.write_bytes(b"edited")
            assert mine.read_bytes() == contents


def follows_no_link_at_the_hidden_name():
    with new_folder() as (out, mine):
        hidden = stop_as_it_appears(out)
        out.unlink()
        hidden.unlink()
        mine.write_bytes(G)
        hidden.symlink_to(mine.name)
        fetch_to(out)
        assert not out.is_symlink() and (out.read_bytes(), mine.read_bytes()) == (F, G)


with server("--share"):
    pathlib.Path("a").write_bytes(F)
    upload(Link(ADDRESS), "a", 1)
    leaves_a_file_that_was_renamed()
    follows_no_link_at_the_hidden_name()
