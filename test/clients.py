#!/usr/bin/env -S python3 -B
"""Tries the sample client's commands on the built server, over bad links."""
import contextlib
import errno
import itertools
import os
import pathlib
import random
import subprocess
import threading
import unittest.mock

from harness import (
    ADDRESS, DIGITS, MIB, command, error_of, fake_time, finished_path, new_link, read, run,
    run_each, save, save_empty_files, server,
)
from relay import relay

# The harness has put client/ on the path.
from fetch import fetch
from protocol import ANNOUNCE, CHUNK, FETCH, LIST, Refused, chunk_body, manifest
from retries import CHUNK_SIZE
from upload import manifest_of, upload

TRY_LATER, NOT_ANNOUNCED = b"\xff\x05try_later", b"\xff\x06not_announced"
rng = random.Random(1)


def write(path, mebibytes):
    contents = rng.randbytes(mebibytes * MIB)
    pathlib.Path(path).write_bytes(contents)
    return contents


def save_two_revisions(name):
    """Saves 1 MiB as each of revisions 1 and 2, and returns their contents."""
    first, second = rng.randbytes(MIB), rng.randbytes(MIB)
    save(name, 1, first)
    save(name, 2, second)
    return first, second


def listed(*name):
    return run("revisions.py", ADDRESS, *name).stdout.splitlines()


def got(revision, count):
    return f"got revision {revision}, after fetching {count} bytes\n"


def partial_files():
    return list(pathlib.Path().glob(".fetch-*"))


@contextlib.contextmanager
def fetch_held_at(offset, *arguments):
    """Starts a fetch, holds it up when it asks for this offset, and kills it at the end."""
    has_asked, is_killed = threading.Event(), threading.Event()

    def hold(body):
        if body.startswith(FETCH) and int.from_bytes(body[-12:-4], "big") == offset:
            has_asked.set()
            is_killed.wait()

    with relay(hold) as address, subprocess.Popen(command("fetch.py", address, *arguments)) as process:
        try:
            assert has_asked.wait(120)
            yield
        finally:
            process.kill()
            is_killed.set()


@contextlib.contextmanager
def gives_up_after_a_minute(reason):
    with fake_time() as clock, unittest.TestCase().assertRaisesRegex((Refused, OSError), reason):
        yield
    assert 60 <= clock.now <= 62, clock.now


@server("--share")
def sends_and_fetches_200_mib_though_cut_every_8_mib():
    contents = write("cover.psd", 200)
    with relay(cut_after=8 * MIB) as address:
        result = run("upload.py", address, "cover.psd", 1)
        assert result.stdout == f"saved, after sending {200 * MIB} bytes\n", result
        result = run("fetch.py", address, "cover.psd", "back.psd")
        assert result.stdout == got(1, 200 * MIB), result
    assert read(finished_path("cover.psd", 1)) == contents == read("back.psd")
    assert listed() == ["cover.psd  revision 1  209,715,200 bytes  saved"]


@server("--share")
def upload_outlasts_minutes_of_failures_if_it_gets_on():
    contents, tries = write("patient", 1), itertools.count(1)
    with fake_time() as clock, relay(lambda _: next(tries) % 30 and TRY_LATER) as address:
        assert upload(new_link(address), "patient", 1) == MIB
    assert clock.now > 200 and read(finished_path("patient", 1)) == contents
    assert listed() == ["patient  revision 1  1,048,576 bytes  saved"]


@server("--share")
def upload_starts_again_once_it_is_dropped():
    contents, tries = write("dropped", 1), itertools.count()

    def delete_log(_):
        if next(tries) == 3:
            [log] = pathlib.Path("data/incoming").iterdir()
            log.unlink()

    with relay(delete_log) as address:
        assert upload(new_link(address), "dropped", 1) == MIB + 2 * CHUNK_SIZE
    assert read(finished_path("dropped", 1)) == contents
    assert listed() == ["dropped  revision 1  1,048,576 bytes  saved"]


@server("--share")
def upload_gives_up_though_announcements_work():
    write("stuck", 1)
    for reply in [TRY_LATER, NOT_ANNOUNCED]:
        with relay(lambda body: body.startswith(CHUNK) and reply) as address:
            with gives_up_after_a_minute(reply[2:].decode()):
                upload(new_link(address), "stuck", 1)

    # Any other refusal is final.
    write("stuck", 1)
    result = run("upload.py", ADDRESS, "stuck", 1)
    assert result.stderr == "upload.py: revision_taken: 1048576 missing, 1048576 bytes\n"
    assert listed() == ["stuck  revision 1  1,048,576 bytes  unfinished, 1,048,576 missing"]


def upload_gives_up_if_there_is_no_server():
    write("stuck", 1)
    with gives_up_after_a_minute("refused"):
        upload(new_link(), "stuck", 1)


@server("--share")
def lists_over_several_of_the_largest_pages():
    link, name = new_link(), "m" * 200
    save("cover.psd", 1, DIGITS)
    save_empty_files(name.encode(), range(1001))
    save("team.psd", 1, b"abc")
    odd = manifest("z\x9b2J".encode(), 7, 5000, bytes(32))
    link.request(ANNOUNCE + odd)
    link.request(chunk_body(odd, 0, b"abc"))

    many = [f"{name}  revision {revision}  0 bytes  saved" for revision in range(1001)]
    assert listed() == [
        "cover.psd  revision 1  10 bytes  saved",
        *many,
        "team.psd  revision 1  3 bytes  saved",
        r"z\x9b2J  revision 7  5,000 bytes  unfinished, 4,997 missing",
    ]
    assert listed(name) == many
    assert listed("cover") == []


@server("--share")
def fetch_never_mixes_revisions():
    earlier = rng.randbytes(200 * MIB)
    save("cover.psd", 1, earlier)
    contents = write("cover.psd", 200)
    new_link().request(ANNOUNCE + manifest_of("cover.psd", 2))
    assert run("fetch.py", ADDRESS, "cover.psd", "new.psd", 2).stderr == "fetch.py: not_saved\n"
    assert run("fetch.py", ADDRESS, "cover.psd", "new.psd", 0).stderr == "fetch.py: not_announced\n"
    with fetch_held_at(100 * MIB, "cover.psd", "new.psd"):
        assert read(*partial_files()) == earlier[:100 * MIB]
    assert not os.path.lexists("new.psd")

    upload(new_link(), "cover.psd", 2)
    assert run("fetch.py", ADDRESS, "cover.psd", "new.psd").stdout == got(2, 200 * MIB)
    result = run("fetch.py", ADDRESS, "cover.psd", "new.psd")
    assert (result.returncode, result.stderr) == (1, "fetch.py: new.psd already exists\n")
    assert read("new.psd") == contents and partial_files() == []


@server("--share")
def fetch_resumes_and_keeps_other_runs_out():
    first, _ = save_two_revisions("small")
    with fetch_held_at(CHUNK_SIZE, "small", "resumed", 1):
        assert "another run" in run("fetch.py", ADDRESS, "small", "resumed", 1).stderr

    requests = []
    with relay(requests.append) as address:
        assert run("fetch.py", address, "small", "resumed", 1).stdout == got(1, MIB - CHUNK_SIZE)
    assert [body[:1] for body in requests] == [LIST, FETCH, FETCH, FETCH]
    assert read("resumed") == first


@server("--share")
def fetch_starts_afresh_after_a_mismatch():
    _, second = save_two_revisions("small")
    with fetch_held_at(CHUNK_SIZE, "small", "afresh"):
        partial_files()[0].write_bytes(b"wrong")
    result = run("fetch.py", ADDRESS, "small", "afresh")
    assert result.returncode == 1 and "checksum" in result.stderr and not os.path.lexists("afresh")
    assert run("fetch.py", ADDRESS, "small", "afresh").stdout == got(2, MIB)
    assert read("afresh") == second


@server("--share")
def fetch_keeps_a_file_that_appears_meanwhile():
    _, second = save_two_revisions("small")
    no_links = unittest.mock.patch("os.link", side_effect=OSError(errno.EPERM, "no links"))
    for index, disk in enumerate([contextlib.nullcontext(), no_links]):
        path = pathlib.Path(f"taken-{index}")
        with disk, relay(lambda _: path.touch()) as address:
            with unittest.TestCase().assertRaises(FileExistsError):
                fetch(new_link(address), b"small", path)
            assert read(path) == b""
            path.unlink()
            assert fetch(new_link(), b"small", path) == (2, 0)
        assert read(path) == second and partial_files() == []


@server("--share")
def fetch_gives_up_though_lists_work():
    save_two_revisions("small")
    with relay(lambda body: body.startswith(FETCH) and TRY_LATER) as address:
        with gives_up_after_a_minute("try_later"):
            fetch(new_link(address), b"small", pathlib.Path("never"))


@server("--share")
def upload_says_which_file_has_its_number():
    cover = pathlib.Path("cover.psd")
    cover.write_bytes(DIGITS)
    assert run("upload.py", ADDRESS, cover, 1).stdout == "saved, after sending 10 bytes\n"
    cover.write_bytes(b"abc")
    requests = []
    with relay(requests.append) as address:
        result = run("upload.py", address, cover, 1)
    assert (result.returncode, result.stdout, len(requests)) == (1, "", 1)
    assert result.stderr == (
        "upload.py: revision_taken: saved, 10 bytes, "
        "sha256 84d89877f0d4041efb6bf91a16f0248f2fd573e6af05c19f96bedb9f882f7882\n"
    )
    assert run("upload.py", ADDRESS, cover, 2).stdout == "saved, after sending 3 bytes\n"


@server("--share")
def upload_says_what_to_do_if_the_saved_file_is_gone():
    cover = pathlib.Path("cover.psd")
    save("cover.psd", 2, b"abc")
    save("cover.psd", 1, DIGITS)
    os.remove(finished_path("cover.psd", 1))
    requests = []
    with relay(requests.append) as address:
        result = run("upload.py", address, cover, 1)
    assert (result.returncode, result.stdout, len(requests)) == (1, "", 1), result
    assert result.stderr == (
        "upload.py: unavailable: the server's file of revision 1 is gone, "
        "so keep your copy and send it under a new number\n"
    )
    assert listed()[0] == "cover.psd  revision 1  10 bytes  saved"
    assert run("upload.py", ADDRESS, cover, 3).stdout == "saved, after sending 10 bytes\n"


@server("--share")
def sends_lists_and_fetches_an_empty_file():
    pathlib.Path("e").write_bytes(b"")
    assert run("upload.py", ADDRESS, "e", 1).stdout == "saved, after sending 0 bytes\n"
    assert run("fetch.py", ADDRESS, "e", "out").stdout == got(1, 0)
    assert read("out") == b"" and partial_files() == []
    assert run("revisions.py", ADDRESS).stdout == "e  revision 1  0 bytes  saved\n"


@server("--share")
def fetch_takes_the_highest_revision_and_not_the_newest():
    for revision, contents in [(1, DIGITS), (4_294_967_295, b""), (2, b"abc")]:
        save("b", revision, contents)
    assert run("fetch.py", ADDRESS, "b", "out").stdout == got(4_294_967_295, 0)
    assert read("out") == b""


@server()
def nothing_is_listed_or_fetched_without_share():
    save("a", 1, DIGITS)
    before = sorted(os.listdir())
    assert error_of("revisions.py", ADDRESS) == "revisions.py: not_shared\n"
    assert error_of("fetch.py", ADDRESS, "a", "out") == "fetch.py: not_shared\n"
    assert sorted(os.listdir()) == before


run_each(
    sends_and_fetches_200_mib_though_cut_every_8_mib,
    upload_outlasts_minutes_of_failures_if_it_gets_on,
    upload_starts_again_once_it_is_dropped,
    upload_gives_up_though_announcements_work,
    upload_gives_up_if_there_is_no_server,
    lists_over_several_of_the_largest_pages,
    fetch_never_mixes_revisions,
    fetch_resumes_and_keeps_other_runs_out,
    fetch_starts_afresh_after_a_mismatch,
    fetch_keeps_a_file_that_appears_meanwhile,
    fetch_gives_up_though_lists_work,
    upload_says_which_file_has_its_number,
    upload_says_what_to_do_if_the_saved_file_is_gone,
    sends_lists_and_fetches_an_empty_file,
    fetch_takes_the_highest_revision_and_not_the_newest,
    nothing_is_listed_or_fetched_without_share,
)
