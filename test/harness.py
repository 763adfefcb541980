"""Starts the built server for the scripts in test/ and slow/, which are given PROGRAM and PORT."""
import contextlib
import os
import subprocess

PORT = int(os.environ["PORT"])
ADDRESS = f"127.0.0.1:{PORT}"
COMMAND = [os.environ["PROGRAM"], "--listen", ADDRESS, "--data", "data"]


@contextlib.contextmanager
def server(*options):
    """Runs the server, and kills it at the end."""
    with subprocess.Popen([*COMMAND, *options], stdout=subprocess.PIPE) as process:
        try:
            assert process.stdout.readline().startswith(b"listening on")
            yield process
        finally:
            process.kill()


def finished_path(name, revision):
    return f"data/spreads/{name}/r{revision}-{name}"
