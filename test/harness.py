"""Runs the built server and the sample client for the scripts in test/ and slow/, which are given
PROGRAM and PORT. It puts client/ on the path, so a script imports it before the client's modules."""
import contextlib
import hashlib
import os
import pathlib
import subprocess
import sys
import tempfile
import unittest.mock

CLIENT = pathlib.Path(__file__).resolve().parent.parent / "client"
sys.path.append(str(CLIENT))
from command_line import parse_address
from protocol import ANNOUNCE, GAPS, Connection, Refused, chunk_body, manifest, read_gaps
from retries import Link
from upload import manifest_of, upload

MIB = 1 << 20
DIGITS = b"0123456789"
PORT = int(os.environ["PORT"])
ADDRESS = f"127.0.0.1:{PORT}"
COMMAND = [os.path.abspath(os.environ["PROGRAM"]), "--listen", ADDRESS, "--data", "data"]


def run_each(*tests):
    """Runs each test in an empty folder of its own, so that none can rely on what another left."""
    home = os.getcwd()
    for test in tests:
        with tempfile.TemporaryDirectory(dir=home) as folder:
            os.chdir(folder)
            try:
                test()
            finally:
                os.chdir(home)


@contextlib.contextmanager
def server(*options):
    """Runs the server, and kills it at the end of the `with` or of the test that this decorates."""
    with subprocess.Popen([*COMMAND, *options], stdout=subprocess.PIPE) as process:
        try:
            assert process.stdout.readline().startswith(b"listening on")
            yield process
        finally:
            process.kill()


def finished_path(name, revision):
    return f"data/spreads/{name}/r{revision}-{name}"


def read(path):
    return pathlib.Path(path).read_bytes()


def new_link(address=ADDRESS):
    """Returns a link that retries, as the commands' do."""
    return Link(*parse_address(address))


def connect():
    """Returns one connection, with no retries."""
    return Connection("127.0.0.1", PORT)


def send_chunk(connection, spread, offset, data):
    """Returns the kind of the reply."""
    return connection.request(chunk_body(spread, offset, data)).kind


def gaps(connection, body):
    """Makes a request whose reply has to be the gaps, and returns those."""
    reply = connection.request(body)
    assert reply.kind == GAPS, reply
    return read_gaps(reply.payload)


def refusal(connection, body):
    """Returns the text of the request's refusal, or None if it's accepted."""
    try:
        connection.request(body)
    except Refused as reason:
        return str(reason)


def save(name, revision, contents):
    """Writes a file and uploads it. Returns its manifest."""
    pathlib.Path(name).write_bytes(contents)
    upload(new_link(), name, revision)
    return manifest_of(name, revision)


def save_empty_files(name, revisions):
    link = new_link()
    for revision in revisions:
        link.request(ANNOUNCE + manifest(name, revision, 0, hashlib.sha256().digest()))


def command(script, *arguments):
    return [sys.executable, "-B", CLIENT / script, *map(str, arguments)]


def run(*words):
    return subprocess.run(command(*words), capture_output=True, text=True, timeout=300)


def error_of(*words):
    """Runs a command that has to fail, and returns its error."""
    result = run(*words)
    assert (result.returncode, result.stdout) == (1, ""), result
    return result.stderr


class FakeTime:
    now = 0

    def monotonic(self):
        return self.now

    def sleep(self, seconds):
        self.now += seconds


@contextlib.contextmanager
def fake_time():
    """Puts the sample client on a simulated clock, and yields that."""
    clock = FakeTime()
    with unittest.mock.patch("retries.time", clock), unittest.mock.patch("upload.time", clock):
        yield clock
