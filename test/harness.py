"""What the scripts share: running the built server, and playing its clients.

PROGRAM and PORT have to be set. This has no #! line, so stet doesn't run it as a test.
"""
import hashlib
import os
import socket
import subprocess
import time
from concurrent.futures import ThreadPoolExecutor
from contextlib import contextmanager

PORT = int(os.environ["PORT"])
MAX_PIECES, MAX_PIECE_SIZE = 1 << 14, 1 << 20
CALLERS = 64
COMMAND = [os.environ["PROGRAM"], "--listen", f"127.0.0.1:{PORT}", "--data", "data"]
ENV = {"TOKENS": "ann:secret-token-of-ann,bo:secret-token-of-bo"}


@contextmanager
def running_server(*flags, **settings):
    """Starts the server on the folder "data", and kills it at the end if it's still running."""
    server = subprocess.Popen([*COMMAND, *flags], env={**ENV, **settings}, stdout=subprocess.PIPE)
    try:
        assert server.stdout.readline().startswith(b"listening"), "the server didn't start"
        yield server
    finally:
        server.kill()
        server.wait()


def pack_size():
    return os.path.getsize("data/pieces")


def digest_of(data):
    return hashlib.sha256(data).hexdigest()


def request(line, body=b""):
    return line.encode() + b"\n" + body


class TurnedAway(Exception):
    """The server has no room for another connection."""


class Client:
    def __init__(self, who="ann"):
        self.socket = socket.create_connection(("127.0.0.1", PORT), timeout=300)
        self.input = self.socket.makefile("rb")
        greeting = self.ask(f"HELLO secret-token-of-{who}")
        if greeting == "ERR busy":
            raise TurnedAway()
        assert greeting == "WELCOME"

    def read_line(self):
        line = self.input.readline()
        if not line.endswith(b"\n"):
            raise ConnectionResetError()
        return line.decode().strip()

    def ask(self, line, body=b""):
        self.socket.sendall(request(line, body))
        return self.read_line()


class Bundle:
    """A bundle of random bytes, whose pieces all have the same size."""

    def __init__(self, name, count, piece_size, who="ann"):
        self.name, self.count, self.piece_size, self.who = name, count, piece_size, who
        self.size = count * piece_size
        self.noise = os.urandom(piece_size + count)
        whole = hashlib.sha256()
        for number in range(count):
            whole.update(self.piece(number))
        self.digest = whole.hexdigest()

    def piece(self, number):
        return self.noise[number : number + self.piece_size]

    def plan(self):
        return f"{self.size} {self.piece_size} {self.digest}"

    def begin_line(self):
        return f"BEGIN {self.name} {self.plan()}"

    def put_request(self, number):
        """Returns the line and the bytes that follow it."""
        piece = self.piece(number)
        return f"PUT {self.name} {number} {len(piece)} {digest_of(piece)}", piece

    def withdraw_line(self, number):
        return f"WITHDRAW {self.name} {number} {digest_of(self.piece(number))}"

    def drop_line(self):
        return f"DROP {self.name} {self.digest}"

    def begin(self):
        """Begins or resumes the upload, and returns the missing pieces."""
        word, count, *runs = Client(self.who).ask(self.begin_line()).split()
        missing = []
        for run in runs:
            ends = run.split("-")
            missing += range(int(ends[0]), int(ends[-1]) + 1)
        assert (word, int(count)) == ("MISSING", len(missing))
        return missing

    def put(self, client, number):
        assert client.ask(*self.put_request(number)) == f"SAFE {number}"

    def withdraw(self, client, number):
        return client.ask(self.withdraw_line(number))

    def drop(self, client):
        return client.ask(self.drop_line())

    def listing(self):
        """What SHOW sends before the status, if every piece is held."""
        held = [f"HELD {number} {digest_of(self.piece(number))}" for number in range(self.count)]
        return [f"PLAN {self.plan()}"] + held

    def show(self, client):
        lines = [client.ask(f"SHOW {self.name}")]
        while lines[-1].startswith(("PLAN", "HELD")):
            lines.append(client.read_line())
        return lines

    def send(self, numbers, kill_midway=None, callers=CALLERS):
        """Sends pieces on many connections, and returns those that were acknowledged."""
        safe, clients = set(), [Client(self.who) for _ in range(callers)]

        def send_share(caller):
            for number in numbers[caller::callers]:
                try:
                    self.put(clients[caller], number)
                except ConnectionError:
                    assert kill_midway
                    return
                safe.add(number)
                if kill_midway and len(safe) >= len(numbers) // 2:
                    kill_midway.kill()

        with ThreadPoolExecutor(callers) as pool:
            list(pool.map(send_share, range(callers)))
        return safe

    def expect_fetched(self, receipt):
        client = Client(self.who)
        line = client.ask(f"FETCH {self.name}")
        for number in range(self.count):
            piece = self.piece(number)
            assert line == f"PIECE {len(piece)}"
            assert client.input.read(len(piece)) == piece
            line = client.read_line()
        assert line == receipt


class SmallBundle(Bundle):
    """A bundle of the given pieces, of which the last may be short."""

    def __init__(self, name, pieces):
        self.pieces = pieces
        super().__init__(name, len(pieces), len(pieces[0]))
        self.size = sum(map(len, pieces))

    def piece(self, number):
        return self.pieces[number]


def timed(label, work):
    began = time.monotonic()
    result = work()
    print(f"{label}: {time.monotonic() - began:.2f} s", flush=True)
    return result
