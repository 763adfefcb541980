#!/usr/bin/env -S python3 -B
"""Gives the sample client's commands wrong arguments, or none."""
import contextlib
import os
import pathlib
import random
import runpy
import socket
import subprocess
import unittest.mock

from harness import (
    ADDRESS, CLIENT, DIGITS, command, error_of, finished_path, read, run, run_each, server,
)

rng = random.Random(1)


def commands(address, revision):
    return [
        ["upload.py", address, "a", revision],
        ["fetch.py", address, "a", "out", revision],
        ["revisions.py", address],
    ]


def expect_complaint(words, argument, listener):
    """The command fails at once, with one line that names the argument, and does nothing."""
    result = subprocess.run(command(*words), capture_output=True, text=True, timeout=30)
    lines = result.stderr.splitlines()
    assert (result.returncode, result.stdout, len(lines)) == (1, "", 1), result
    assert lines[0].startswith(f"{words[0]}: the {argument} "), result
    assert os.listdir() == ["a"]
    try:
        listener.accept()
    except BlockingIOError:
        return
    raise AssertionError(f"{words} made a connection")


def refuses_typos():
    pathlib.Path("a").write_bytes(DIGITS)
    with socket.create_server(("127.0.0.1", 0)) as listener:
        listener.setblocking(False)
        port = listener.getsockname()[1]
        for revision in ["v3", "-1", "+3", "1_0", "4294967296", ""]:
            for words in commands(f"127.0.0.1:{port}", revision)[:2]:
                expect_complaint(words, "revision", listener)
        for ending in ["", ":", ":x", ":0", ":65536", f":{65536 + port}"]:
            for words in commands("127.0.0.1" + ending, 1):
                expect_complaint(words, "port", listener)


class Connected(Exception):
    pass


def outcome(script, *arguments):
    """Runs a command until it connects. Returns the port, or else the one line of its complaint."""

    def connect(address, timeout):
        with contextlib.suppress(OSError):  # Python itself may refuse the host, before any lookup.
            socket.getaddrinfo(*address, flags=socket.AI_NUMERICHOST)
        raise Connected(address[1])

    with unittest.mock.patch("socket.create_connection", connect):
        with unittest.mock.patch("sys.argv", [script, *arguments]):
            try:
                runpy.run_path(str(CLIENT / script), run_name="__main__")
            except Connected as connected:
                return connected.args[0]
            except SystemExit as stop:
                [line] = stop.code.splitlines()
                return line


def drawn_text():
    numbers = ["0", "1", "7", "65535", "65536", "4294967295", "4294967296", "0" * 5000, "9" * 5000]
    others = [*"+-_.,ex \t\n", "0x", "\u0663", "\uff13", "\u00b2", "\udcff"]
    return "".join(rng.choice(rng.choice([numbers, numbers, others])) for _ in range(rng.randrange(4)))


def value_of(text):
    value = 0
    for char in text:
        if char not in "0123456789":
            return -1
        value = min(10 * value + "0123456789".index(char), 1 << 64)
    return value if text else -1


def any_text_is_read_right_or_refused():
    pathlib.Path("a").write_bytes(DIGITS)
    for _ in range(300):
        text = drawn_text()
        for words in commands("127.0.0.1:9", text)[:2]:
            if 0 <= value_of(text) <= 4_294_967_295:
                assert outcome(*words) == 9, words
            else:
                assert str(outcome(*words)).startswith(f"{words[0]}: the revision "), words
        for words in commands(f"127.0.0.1:{text}", "1"):
            if 1 <= value_of(text) <= 65_535:
                assert outcome(*words) == value_of(text), words
            else:
                assert str(outcome(*words)).startswith(f"{words[0]}: the port "), words
        for words in commands(f"127.0.{text}.1:9", "1"):
            result = outcome(*words)
            assert result == 9 or result.startswith(f"{words[0]}: the host "), words


@server("--share")
def takes_any_revision_in_range():
    pathlib.Path("a").write_bytes(DIGITS)
    for text, number in [("0", 0), ("007", 7), ("4294967295", 4_294_967_295)]:
        assert run("upload.py", ADDRESS, "a", text).stdout == "saved, after sending 10 bytes\n"
        assert read(finished_path("a", number)) == DIGITS
        result = run("fetch.py", ADDRESS, "a", f"out-{number}", text)
        assert result.stdout == f"got revision {number}, after fetching 10 bytes\n"


def gives_its_usage_if_it_has_no_arguments():
    assert error_of("upload.py").startswith("upload.py HOST:PORT FILE REVISION\n")
    assert error_of("fetch.py").startswith("fetch.py HOST:PORT NAME PATH [REVISION]\n")
    assert error_of("revisions.py").startswith("revisions.py HOST:PORT [NAME]\n")


@server("--share")
def upload_refuses_a_hidden_or_missing_file():
    pathlib.Path(".a").write_bytes(DIGITS)
    assert error_of("upload.py", ADDRESS, ".a", 1) == "upload.py: bad_name\n"
    [line] = error_of("upload.py", ADDRESS, "nowhere.psd", 1).splitlines()
    assert "nowhere.psd" in line


@server("--share")
def looks_for_a_name_of_up_to_255_bytes():
    result = run("revisions.py", ADDRESS, "x" * 255)
    assert (result.returncode, result.stdout, result.stderr) == (0, "", ""), result
    assert error_of("fetch.py", ADDRESS, "x" * 255, "out") == "fetch.py: not_announced\n"
    assert error_of("revisions.py", ADDRESS, "x" * 256) == "revisions.py: bad_name\n"
    assert error_of("fetch.py", ADDRESS, "x" * 256, "out") == "fetch.py: bad_name\n"


run_each(
    refuses_typos,
    any_text_is_read_right_or_refused,
    takes_any_revision_in_range,
    gives_its_usage_if_it_has_no_arguments,
    upload_refuses_a_hidden_or_missing_file,
    looks_for_a_name_of_up_to_255_bytes,
)
