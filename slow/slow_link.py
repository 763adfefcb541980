#!/usr/bin/env -S python3 -B
"""Tries the sample client in real time, over a link that carries 4,000 bytes a second, and over one
that carries nothing. Start it in an empty folder, with the program's path in PROGRAM and a free port
in PORT. It takes about seven minutes."""
import contextlib
import pathlib
import queue
import random
import socket
import socketserver
import sys
import threading
import time

sys.path.append(str(pathlib.Path(__file__).parent.parent / "test"))
from harness import PORT, finished_path, read, run, save_empty_files, server
from relay import listening, relay


@contextlib.contextmanager
def slow_relay(rate):
    """All bytes wait in one line, even those of a connection that the client has given up on."""
    line = queue.SimpleQueue()

    def carry():
        while True:
            data, to = line.get()
            time.sleep(len(data) / rate)
            with contextlib.suppress(OSError):
                to.sendall(data) if data else to.close()

    def take_in(source, to):
        with contextlib.suppress(OSError):
            while data := source.recv(1000):
                line.put((data, to))
        line.put((b"", to))

    class Handler(socketserver.BaseRequestHandler):
        def handle(self):
            far = socket.create_connection(("127.0.0.1", PORT))
            threading.Thread(target=take_in, args=[far, self.request], daemon=True).start()
            take_in(self.request, far)

    threading.Thread(target=carry, daemon=True).start()
    with listening(Handler) as address:
        yield address


def timed(*words):
    start = time.monotonic()
    result = run(*words)
    seconds = time.monotonic() - start
    print(f"{words[0]} took {seconds:.0f} s", flush=True)
    return result, seconds


contents = random.randbytes(300_000)
pathlib.Path("cover.psd").write_bytes(contents)
with server("--share"):
    name = "m" * 200
    save_empty_files(name.encode(), range(1000))

    with slow_relay(4000) as address:
        result, _ = timed("upload.py", address, "cover.psd", 1)
        assert result.returncode == 0, result
        result, _ = timed("fetch.py", address, "cover.psd", "back.psd")
        assert result.returncode == 0, result
        result, _ = timed("revisions.py", address, name)
        assert len(result.stdout.splitlines()) == 1000, result
    for path in [finished_path("cover.psd", 1), "back.psd"]:
        assert read(path) == contents

    with relay(cut_after=0) as address:
        result, seconds = timed("upload.py", address, "cover.psd", 2)
    assert "gave up" in result.stderr and 60 <= seconds <= 70, result
