#!/usr/bin/env -S python3 -B
"""Shows that the sample client's fetch never changes a file of the user's."""
import contextlib
import itertools
import os
import pathlib
import signal
import sys
import tempfile
import unittest.mock

from harness import DIGITS, new_link, run_each, save, server
from relay import relay

# The harness has put client/ on the path.
from fetch import fetch

F, G = DIGITS, b"abc"  # what's fetched, and what the user's own file holds


@contextlib.contextmanager
def serving_f():
    with server("--share"):
        save("a", 1, F)
        yield


@contextlib.contextmanager
def new_folder():
    """Yields the path to fetch to, and one beside it for the user's own file."""
    with tempfile.TemporaryDirectory(dir=".") as folder:
        yield pathlib.Path(folder, "out"), pathlib.Path(folder, "mine")


def fetch_to(out):
    fetch(new_link(), b"a", out)


def stop_as_it_appears(out):
    """Returns the hidden file that's left."""
    real_link = os.link

    def link(*paths):
        real_link(*paths)
        raise KeyboardInterrupt

    with unittest.mock.patch("os.link", link), contextlib.suppress(KeyboardInterrupt):
        fetch_to(out)
    [hidden] = out.parent.glob(".fetch-*")
    return hidden


@serving_f()
def leaves_a_file_that_was_renamed():
    for contents in [G, F]:
        with new_folder() as (out, mine):
            stop_as_it_appears(out)
            out.rename(mine)
            if contents == G:
                mine.write_bytes(G)
            fetch_to(out)
            assert out.read_bytes() == F
            out.write_bytes(b"edited")
            assert mine.read_bytes() == contents


@serving_f()
def follows_no_link_at_the_hidden_name():
    with new_folder() as (out, mine):
        hidden = stop_as_it_appears(out)
        out.unlink()
        hidden.unlink()
        mine.write_bytes(G)
        hidden.symlink_to(mine.name)
        fetch_to(out)
        assert not out.is_symlink() and (out.read_bytes(), mine.read_bytes()) == (F, G)


def is_stopped_at(step, stop, out):
    """Fetches in another process, which calls `stop` once it has run that many lines of fetch.py."""
    steps = itertools.count()

    def trace(frame, event, _):
        if event == "line" and next(steps) == step:
            stop()
        return trace if frame.f_code.co_filename == fetch.__code__.co_filename else None

    if (child := os.fork()) == 0:
        try:
            sys.settrace(trace)
            fetch_to(out)
            os._exit(0)
        finally:
            os._exit(1)
    return os.waitpid(child, 0)[1] != 0


def expect_only_a_new_file(out, *own_files):
    look = lambda: [path.exists() and (path.read_bytes(), path.stat().st_mtime_ns) for path in own_files]
    before = look()
    fetch_to(out)
    assert look() == before, f"{before} became {look()}"
    assert not out.is_symlink() and out.stat().st_nlink == 1 and out.read_bytes() == F
    assert set(out.parent.iterdir()) <= {out, *own_files}


@serving_f()
def changes_nothing_however_a_run_was_stopped():
    for signal_number, edit in itertools.product([signal.SIGINT, signal.SIGKILL], [None, b"", G, F + G]):
        for step in itertools.count():
            assert step < 500, "the fetch fails by itself"
            with new_folder() as (out, mine):
                was_stopped = is_stopped_at(step, lambda: signal.raise_signal(signal_number), out)
                if out.exists():
                    assert out.rename(mine).read_bytes() == F
                    if edit is not None:
                        mine.write_bytes(edit)
                expect_only_a_new_file(out, mine)
            if not was_stopped:
                break


@serving_f()
def changes_nothing_whatever_is_at_the_hidden_name():
    plants = [os.link, os.symlink, lambda _, hidden: os.mkfifo(hidden)]
    for plant, contents in itertools.product(plants, [None, b"", F[:3], G, F, F + G]):
        with new_folder() as (out, mine):
            hidden = stop_as_it_appears(out)
            out.unlink()
            hidden.unlink()
            mine.write_bytes(contents or b"")
            plant(mine.absolute(), hidden)
            if contents is None:
                mine.unlink()
            backup = hidden.with_name(hidden.name + ".bak")
            backup.write_bytes(G)
            expect_only_a_new_file(out, mine, backup)


@serving_f()
def never_hands_over_a_link_that_arrives_meanwhile():
    with new_folder() as (out, mine):
        mine.write_bytes(G)

        def swap(_):
            for hidden in out.parent.glob(".fetch-*"):
                hidden.unlink()
                hidden.symlink_to(mine.name)

        with relay(swap) as address, unittest.TestCase().assertRaises(OSError):
            fetch(new_link(address), b"a", out)
        expect_only_a_new_file(out, mine)


signal.signal(signal.SIGINT, signal.default_int_handler)  # A script in the background ignores it.
run_each(
    changes_nothing_however_a_run_was_stopped,
    changes_nothing_whatever_is_at_the_hidden_name,
    leaves_a_file_that_was_renamed,
    follows_no_link_at_the_hidden_name,
    never_hands_over_a_link_that_arrives_meanwhile,
)
