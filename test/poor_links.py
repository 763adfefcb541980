#!/usr/bin/env -S python3 -B
"""Tries the sample client's commands on the built server, over very poor links."""
import contextlib
import io
import math
import pathlib
import random
import socket
import unittest.mock

from harness import (
    DIGITS, MIB, fake_time, finished_path, new_link, read, run, run_each, save, save_empty_files,
    server,
)
from relay import relay

# The harness has put client/ on the path.
from fetch import fetch
from listing import entries
from protocol import ANNOUNCE, CHUNK, FETCH, LIST, Connection
from upload import upload

rng = random.Random(1)


def save_a_full_page_and_more():
    """Saves revisions 1 to 1,000 of `a`, and more than a page of a name that's listed after it."""
    save_empty_files(b"a", range(1, 1000))
    save("a", 1000, DIGITS)
    save_empty_files(b"m" * 200, range(1100))


@server("--share")
def sends_and_fetches_though_cut_every_20_000_bytes():
    contents = rng.randbytes(MIB)
    pathlib.Path("cover.psd").write_bytes(contents)
    with relay(cut_after=20_000) as address:
        result = run("upload.py", address, "cover.psd", 1)
        assert result.stdout == f"saved, after sending {MIB} bytes\n", result
        result = run("fetch.py", address, "cover.psd", "back.psd")
        assert result.stdout == f"got revision 1, after fetching {MIB} bytes\n", result
    assert read(finished_path("cover.psd", 1)) == contents == read("back.psd")


@server("--share")
def lists_though_cut_every_20_000_bytes():
    save_a_full_page_and_more()
    with relay(cut_after=20_000) as address:
        assert run("revisions.py", address, "a").stdout.splitlines() == [
            *(f"a  revision {revision}  0 bytes  saved" for revision in range(1, 1000)),
            "a  revision 1000  10 bytes  saved",
        ]
        assert run("fetch.py", address, "a", "out").returncode == 0
    assert read("out") == DIGITS


@contextlib.contextmanager
def simulated_link(rate=math.inf, cut_after=math.inf, is_silent=False, poor_requests=range(1 << 62)):
    """Runs the client on a simulated clock, and yields that and the requests that it tries.

    It's the worst link of its kind. All bytes wait in one line, even those of a connection that the
    client has given up on, and none of a reply is seen until all of it has come.
    """
    requests, free_at = [], 0

    class PoorConnection(Connection):
        left = cut_after

        def carry(self, size):
            nonlocal free_at
            if len(requests) - 1 not in poor_requests:
                return
            free_at = max(free_at, clock.now) + min(size, self.left) / rate
            self.left -= size
            if free_at > self.deadline or (self.left < 0 and is_silent):
                clock.now = self.deadline
                raise socket.timeout("timed out")
            clock.now = free_at
            if self.left < 0:
                raise ConnectionError("the connection was closed")

        def request(self, body):
            requests.append(body)
            self.deadline = clock.now + self.socket.gettimeout()
            self.carry(4 + len(body))
            return super().request(body)

        def read(self, size):
            self.carry(size)
            return super().read(size)

    with fake_time() as clock, unittest.mock.patch("retries.Connection", PoorConnection):
        with contextlib.redirect_stderr(io.StringIO()):
            yield clock, requests


def drawn_links():
    """Yields a file's size and a link: the worst that README.md allows, and then others."""
    yield MIB, {"rate": 4000}
    yield MIB, {"rate": 4000, "cut_after": 2000}
    yield MIB, {"rate": 4000, "cut_after": 20_000, "is_silent": True}
    for _ in range(40):
        cut_after = rng.choice([math.inf, round(2000 * 500 ** rng.random())])
        yield rng.randrange(rng.choice([30_000, 700_000])), {
            "rate": rng.choice([math.inf, round(4000 * 10 ** rng.random())]),
            "cut_after": cut_after,
            "is_silent": cut_after >= 20_000 and rng.random() < 0.5,
            "poor_requests": range(rng.randrange(3), 1 << 62),
        }


@server("--share")
def every_command_finishes_on_any_poor_link():
    many = b"m" * 200
    save_empty_files(many, range(1100))
    for revision, (size, link) in enumerate(drawn_links()):
        name, back = "n" * rng.choice([1, 200]), pathlib.Path(f"back-{revision}")
        contents = rng.randbytes(size)
        pathlib.Path(name).write_bytes(contents)
        print(f"{size} bytes over {link}")
        with simulated_link(**link):
            assert upload(new_link(), name, revision) == size
        with simulated_link(**link):
            assert fetch(new_link(), name.encode(), back) == (revision, size)
        with simulated_link(**link):
            assert [entry.revision for entry in entries(new_link(), many)] == list(range(1100))
        assert read(finished_path(name, revision)) == contents == back.read_bytes()


@server("--share")
def a_good_link_takes_few_requests():
    save_a_full_page_and_more()
    pathlib.Path("large").write_bytes(rng.randbytes(8 * MIB))
    with simulated_link() as (_, requests):
        upload(new_link(), "large", 1)
        fetch(new_link(), b"large", pathlib.Path("large-back"))
        assert len(list(entries(new_link(), b"a"))) == 1000
    kinds = [ANNOUNCE, *[CHUNK] * 32, ANNOUNCE, LIST, *[FETCH] * 32, LIST]
    assert [body[:1] for body in requests] == kinds

    # And so does one that has got better.
    with simulated_link(cut_after=2000, poor_requests=range(10)) as (_, requests):
        upload(new_link(), "large", 2)
    assert len(requests) <= 10 + 34 + 10, len(requests)


@server("--share")
def gives_up_if_nothing_gets_through():
    pathlib.Path("stuck").write_bytes(rng.randbytes(MIB))
    for cut_after in [0, 500]:  # The second lets an announcement through, but no chunk.
        with simulated_link(cut_after=cut_after) as (clock, _):
            with unittest.TestCase().assertRaisesRegex(TimeoutError, "gave up"):
                upload(new_link(), "stuck", 1)
        assert 60 <= clock.now <= 62, clock.now


run_each(
    sends_and_fetches_though_cut_every_20_000_bytes,
    lists_though_cut_every_20_000_bytes,
    every_command_finishes_on_any_poor_link,
    a_good_link_takes_few_requests,
    gives_up_if_nothing_gets_through,
)
