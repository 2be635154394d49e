#!/usr/bin/env python3
"""Runs the built server on real sockets and a real disk, and kills it in the middle of an upload.

PROGRAM and PORT have to be set. With the argument "largest", it sends a bundle of 16 GiB instead.
"""
import hashlib
import os
import socket
import subprocess
import sys
import time
from concurrent.futures import ThreadPoolExecutor
from contextlib import contextmanager

PORT = int(os.environ["PORT"])
MAX_PIECES, MAX_PIECE_SIZE = 1 << 14, 1 << 20
CALLERS = 64
COMMAND = [os.environ["PROGRAM"], "--listen", f"127.0.0.1:{PORT}", "--data", "data"]
ENV = {"TOKENS": "ann:secret-token-of-ann,bo:secret-token-of-bo"}


def start_server(*flags, **settings):
    server = subprocess.Popen([*COMMAND, *flags], env={**ENV, **settings}, stdout=subprocess.PIPE)
    assert server.stdout.readline().startswith(b"listening"), "the server didn't start"
    return server


@contextmanager
def server_until_killed():
    server = start_server()
    try:
        yield server
    finally:
        server.kill()
        server.wait()


def pack_size():
    return os.path.getsize("data/pieces")


def expect_refusal_without_pack():
    os.rename("data/pieces", "away")
    server = subprocess.run(COMMAND, env=ENV, capture_output=True, timeout=60)
    assert (server.returncode, server.stdout) == (4, b"")
    assert b"the pieces file is missing" in server.stderr
    assert not os.path.exists("data/pieces")
    os.rename("away", "data/pieces")


class TurnedAway(Exception):
    """The server has no room for another connection."""


class Client:
    def __init__(self, who="ann"):
        self.socket = socket.create_connection(("127.0.0.1", PORT), timeout=300)
        self.input = self.socket.makefile("rb")
        greeting = self.ask(f"HELLO secret-token-of-{who}")
        if greeting == "ERR busy":
            raise TurnedAway()
        assert greeting == "WELCOME"

    def read_line(self):
        line = self.input.readline()
        if not line.endswith(b"\n"):
            raise ConnectionResetError()
        return line.decode().strip()

    def ask(self, line, body=b""):
        self.socket.sendall(line.encode() + b"\n" + body)
        return self.read_line()


class Bundle:
    def __init__(self, name, count, piece_size, who="ann"):
        self.name, self.count, self.piece_size, self.who = name, count, piece_size, who
        self.noise = os.urandom(piece_size + count)
        whole = hashlib.sha256()
        for number in range(count):
            whole.update(self.piece(number))
        self.digest = whole.hexdigest()

    def piece(self, number):
        return self.noise[number : number + self.piece_size]

    def begin(self):
        """Begins or resumes the upload, and returns the missing pieces."""
        size = self.count * self.piece_size
        line = f"BEGIN {self.name} {size} {self.piece_size} {self.digest}"
        word, count, *runs = Client(self.who).ask(line).split()
        missing = []
        for run in runs:
            ends = run.split("-")
            missing += range(int(ends[0]), int(ends[-1]) + 1)
        assert (word, int(count)) == ("MISSING", len(missing))
        return missing

    def piece_digest(self, number):
        return hashlib.sha256(self.piece(number)).hexdigest()

    def put(self, client, number):
        line = f"PUT {self.name} {number} {self.piece_size} {self.piece_digest(number)}"
        assert client.ask(line, self.piece(number)) == f"SAFE {number}"

    def withdraw(self, client, number):
        return client.ask(f"WITHDRAW {self.name} {number} {self.piece_digest(number)}")

    def drop(self, client):
        return client.ask(f"DROP {self.name} {self.digest}")

    def listing(self):
        """What SHOW sends before the status, if every piece is held."""
        plan = f"PLAN {self.count * self.piece_size} {self.piece_size} {self.digest}"
        return [plan] + [f"HELD {number} {self.piece_digest(number)}" for number in range(self.count)]

    def show(self, client):
        lines = [client.ask(f"SHOW {self.name}")]
        while lines[-1].startswith(("PLAN", "HELD")):
            lines.append(client.read_line())
        return lines

    def send(self, numbers, kill_midway=None, callers=CALLERS):
        """Sends pieces on many connections, and returns those that were acknowledged."""
        safe, clients = set(), [Client(self.who) for _ in range(callers)]

        def send_share(caller):
            for number in numbers[caller::callers]:
                try:
                    self.put(clients[caller], number)
                except ConnectionError:
                    assert kill_midway
                    return
                safe.add(number)
                if kill_midway and len(safe) >= len(numbers) // 2:
                    kill_midway.kill()

        with ThreadPoolExecutor(callers) as pool:
            list(pool.map(send_share, range(callers)))
        return safe

    def expect_fetched(self, receipt):
        client = Client(self.who)
        line = client.ask(f"FETCH {self.name}")
        for number in range(self.count):
            assert line == f"PIECE {self.piece_size}"
            assert client.input.read(self.piece_size) == self.piece(number)
            line = client.read_line()
        assert line == receipt


def timed(label, work):
    began = time.monotonic()
    result = work()
    print(f"{label}: {time.monotonic() - began:.2f} s", flush=True)
    return result


def main():
    if sys.argv[1:] == ["largest"]:
        bundles = [Bundle("largest", MAX_PIECES, MAX_PIECE_SIZE)]
    else:
        bundles = [Bundle("most-pieces", MAX_PIECES, 100), Bundle("large-pieces", 256, MAX_PIECE_SIZE)]

    server = start_server()
    try:
        for index, bundle in enumerate(bundles):
            receipt = f"RECEIPT {index + 1}"
            safe = timed("first half", lambda: bundle.send(bundle.begin(), kill_midway=server))
            server.wait()
            timed("refusal", expect_refusal_without_pack)
            server = timed("recovery", start_server)
            missing = bundle.begin()
            assert missing and safe.isdisjoint(missing)
            timed("second half", lambda: bundle.send(missing))
            assert timed("finish", lambda: Client().ask(f"FINISH {bundle.name}")) == receipt

            server.kill()
            server.wait()
            server = start_server()
            assert Client().ask(f"FINISH {bundle.name}") == receipt
            timed("fetch", lambda: bundle.expect_fetched(receipt))

        # Many accountants file small bundles at once, and each gets a receipt of their own.
        def file_small(index):
            bundle, client = Bundle(f"small-{index}", 1, 1000), Client()
            assert bundle.begin() == [0]
            bundle.put(client, 0)
            return int(client.ask(f"FINISH {bundle.name}").removeprefix("RECEIPT "))

        with ThreadPoolExecutor(200) as pool:
            receipts = timed("2,000 filings", lambda: list(pool.map(file_small, range(2000))))
        assert sorted(receipts) == [len(bundles) + 1 + index for index in range(2000)]

        # Receipts are counted again at each start: first from the records, and then from a summary.
        for _ in range(2):
            server.kill()
            server.wait()
            server = start_server()
            client = Client()
            for index, number in enumerate(receipts):
                assert client.ask(f"FINISH small-{index}") == f"RECEIPT {number}"

        server.terminate()
        assert server.wait(15) == 0, "the server didn't stop cleanly"
    finally:
        server.kill()


if __name__ == "__main__":
    main()
