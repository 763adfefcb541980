"""Gets requests through a poor link, by connecting again, pausing, and asking for less at a time."""
import sys
import time

from protocol import TRY_LATER_CODE, Connection, Refused

CHUNK_SIZE = 256 << 10


class Patience:
    """Pauses between failed tries, and gives up after a minute of them."""

    def __init__(self):
        self.deadline, self.pause = None, 0.05

    def wait(self, error):
        if self.deadline is None:
            self.deadline = time.monotonic() + 60
            print(f"{error}: trying again", file=sys.stderr)
        elif time.monotonic() >= self.deadline:
            raise TimeoutError(f"gave up after a minute of failed tries: {error}")
        time.sleep(self.pause)
        self.pause = min(2 * self.pause, 2)


class Pace:
    """Judges how many bytes one request should carry. On a good link that's always CHUNK_SIZE."""

    SMALL, SMALLEST = 16 << 10, 1 << 10
    SLOW_SECONDS = 10  # Anything quicker can be doubled, and still be well within its timeout.

    def __init__(self):
        self.size = CHUNK_SIZE

    def after_success(self, connection, seconds):
        if seconds < self.SLOW_SECONDS and connection.carried >= 2 * self.size:
            self.size = min(2 * self.size, CHUNK_SIZE)

    def after_lost_connection(self, connection, seconds):
        # A minute has room for only two more timeouts, so the first step down is a long one.
        if seconds >= self.SLOW_SECONDS or connection.carried < self.size:
            self.size = max(min(self.size // 2, self.SMALL), self.SMALLEST)


class Link:
    """Connects as often as it takes. Every request is safe to repeat."""

    def __init__(self, host, port):
        self.host, self.port = host, port
        self.connection, self.pace = None, Pace()

    def request(self, body, file_size=0):
        """Returns the reply to a request that can't be made any smaller."""
        patience = Patience()
        while True:
            if reply := self.try_once(body, file_size, patience):
                return reply

    def request_part(self, wanted, body_for, file_size=0):
        """Requests as many of `wanted` bytes as suit the link, and returns that count and the reply."""
        patience = Patience()
        while True:
            count = min(wanted, self.pace.size)
            if reply := self.try_once(body_for(count), file_size, patience):
                return count, reply

    def try_once(self, body, file_size, patience):
        """Returns the reply, or else pauses and returns None if it's worth trying again."""
        # A link can be cut without a word. But the server is silent too, as it saves or checks a file.
        timeout = 30 + file_size / (7 << 20)
        start = time.monotonic()
        try:
            self.connection = self.connection or Connection(self.host, self.port)
            self.connection.socket.settimeout(timeout)
            reply = self.connection.request(body)
            self.pace.after_success(self.connection, time.monotonic() - start)
            return reply
        except (Refused, OSError) as error:
            if isinstance(error, Refused) and error.code != TRY_LATER_CODE:
                raise
            if self.connection:
                if isinstance(error, OSError):
                    self.pace.after_lost_connection(self.connection, time.monotonic() - start)
                self.connection.close()
                self.connection = None
            patience.wait(error)
            return None
