"""Runs the built server and the sample client for the scripts in test/ and slow/, which are given PROGRAM and PORT."""
import contextlib
import os
import pathlib
import subprocess
import sys
import unittest.mock

PORT = int(os.environ["PORT"])
ADDRESS = f"127.0.0.1:{PORT}"
COMMAND = [os.environ["PROGRAM"], "--listen", ADDRESS, "--data", "data"]
CLIENT = pathlib.Path(__file__).parent.parent / "client"


@contextlib.contextmanager
def server(*options):
    """Runs the server, and kills it at the end."""
    with subprocess.Popen([*COMMAND, *options], stdout=subprocess.PIPE) as process:
        try:
            assert process.stdout.readline().startswith(b"listening on")
            yield process
        finally:
            process.kill()


def finished_path(name, revision):
    return f"data/spreads/{name}/r{revision}-{name}"


def command(script, *arguments):
    return [sys.executable, "-B", CLIENT / script, *map(str, arguments)]


def run(*words):
    return subprocess.run(command(*words), capture_output=True, text=True, timeout=300)


def error_of(*words):
    """Runs a command that has to fail, and returns its error."""
    result = run(*words)
    assert (result.returncode, result.stdout) == (1, ""), result
    return result.stderr


class FakeTime:
    now = 0

    def monotonic(self):
        return self.now

    def sleep(self, seconds):
        self.now += seconds


@contextlib.contextmanager
def fake_time():
    """Puts the sample client on a simulated clock, and yields that."""
    clock = FakeTime()
    with unittest.mock.patch("retries.time", clock), unittest.mock.patch("upload.time", clock):
        yield clock
