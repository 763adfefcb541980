#!/usr/bin/env -S python3 -B
"""Changes the built server's folder as the staff might: with links, or by losing its state."""
import os
import pathlib
import subprocess

from harness import (
    COMMAND, DIGITS, connect, finished_path, gaps, new_link, refusal, run_each, save, send_chunk,
    server,
)

# The harness has put client/ on the path.
from listing import entries
from protocol import ANNOUNCE, ASK, BYTES, SAVED, Reply, chunk_body, fetch_body


def follows_a_link_to_a_finished_file_only_inside_its_folder():
    with server("--share"):
        spread, finished = save("a", 1, DIGITS), pathlib.Path(finished_path("a", 1))
        connection = connect()
        requests = [ANNOUNCE + spread, ASK + spread, chunk_body(spread, 0, b"01"), fetch_body(spread, 0, 3)]
        as_saved = [Reply(SAVED, b"")] * 3 + [Reply(BYTES, b"012")]

        kept = finished.rename(finished.with_name("kept"))
        finished.symlink_to("kept")
        assert [connection.request(body) for body in requests] == as_saved

        kept = kept.rename("kept")
        finished.unlink()
        finished.symlink_to(kept.absolute())
        assert [refusal(connection, body) for body in requests] == ["try_later"] * 4
        assert kept.read_bytes() == DIGITS

        kept.replace(finished)
        assert [connection.request(body) for body in requests] == as_saved


def lost_state_forgets_a_saved_revision_until_it_is_sent_again():
    with server("--share") as process:
        spread = save("a", 1, DIGITS)
        process.terminate()
        assert process.wait(30) == 0
    for path in pathlib.Path("data").glob("state.*"):
        path.unlink()

    expecting_data = {**os.environ, "DATA_THERE": "1"}
    result = subprocess.run([*COMMAND, "--share"], env=expecting_data, capture_output=True, timeout=60)
    assert result.returncode == 2, result

    with server("--share"):
        connection, fetch = connect(), fetch_body(spread, 0, 3)
        assert list(entries(new_link())) == []
        assert refusal(connection, fetch) == "not_announced"
        assert gaps(connection, ANNOUNCE + spread) == [(0, 10)]
        assert send_chunk(connection, spread, 0, DIGITS) == SAVED
        assert connection.request(fetch) == Reply(BYTES, b"012")


run_each(
    follows_a_link_to_a_finished_file_only_inside_its_folder,
    lost_state_forgets_a_saved_revision_until_it_is_sent_again,
)
