#!/usr/bin/env python3
"""Gives the sample client's commands wrong revisions and addresses."""
import os
import pathlib
import socket
import subprocess
import sys

sys.dont_write_bytecode = True
from harness import ADDRESS, command, finished_path, run, server


def commands(address, revision):
    return [
        ["upload.py", address, "a", revision],
        ["fetch.py", address, "a", "out", revision],
        ["revisions.py", address],
    ]


def expect_complaint(words, argument):
    """The command fails at once, with one line that names the argument, and does nothing."""
    result = subprocess.run(command(*words), capture_output=True, text=True, timeout=30)
    lines = result.stderr.splitlines()
    assert (result.returncode, result.stdout, len(lines)) == (1, "", 1), result
    assert lines[0].startswith(f"{words[0]}: the {argument} "), result
    assert os.listdir() == ["a"]
    try:
        listener.accept()
    except BlockingIOError:
        return
    raise AssertionError(f"{words} made a connection")


def refuses_typos():
    for revision in ["v3", "-1", "+3", "1_0", "4294967296", ""]:
        for words in commands(f"127.0.0.1:{port}", revision)[:2]:
            expect_complaint(words, "revision")
    for ending in ["", ":", ":x", ":0", ":65536", f":{65536 + port}"]:
        for words in commands("127.0.0.1" + ending, 1):
            expect_complaint(words, "port")


def takes_any_revision_in_range():
    for text, number in [("0", 0), ("007", 7), ("4294967295", 4_294_967_295)]:
        assert run("upload.py", ADDRESS, "a", text).stdout == "saved, after sending 10 bytes\n"
        assert pathlib.Path(finished_path("a", number)).read_bytes() == b"0123456789"
        result = run("fetch.py", ADDRESS, "a", f"out-{number}", text)
        assert result.stdout == f"got revision {number}, after fetching 10 bytes\n"


pathlib.Path("a").write_bytes(b"0123456789")
with socket.create_server(("127.0.0.1", 0)) as listener:
    listener.setblocking(False)
    port = listener.getsockname()[1]
    refuses_typos()

with server("--share"):
    takes_any_revision_in_range()
