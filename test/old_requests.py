#!/usr/bin/env python3
"""Has a WITHDRAW or a DROP wait in the built server, behind the FINISH of a large bundle.

PROGRAM and PORT have to be set.
"""
import hashlib
import shutil
import socket
import time
from contextlib import contextmanager

from filing_day import MAX_PIECE_SIZE, Bundle, Client, server_until_killed

PIECES = [b"income", b"-12"]
BIG = Bundle("big", 256, MAX_PIECE_SIZE)


def digest(data):
    return hashlib.sha256(data).hexdigest()


def begin(name):
    return f"BEGIN {name} 9 6 {digest(b'income-12')}"


def put(name, number, piece):
    return f"PUT {name} {number} {len(piece)} {digest(piece)}"


def send_pieces(client, name, numbers=(0, 1)):
    for number in numbers:
        assert client.ask(put(name, number, PIECES[number]), PIECES[number]) == f"SAFE {number}"


DROP = f"DROP x {digest(b'income-12')}"
WITHDRAW = f"WITHDRAW x 0 {digest(b'income')}"


@contextmanager
def big_sent_and_x_begun():
    shutil.rmtree("data", ignore_errors=True)
    with server_until_killed():
        BIG.send(BIG.begin(), callers=8)
        client = Client()
        assert client.ask(begin("x")) == "MISSING 2 0-1"
        yield client


def send_behind_finish(client, line):
    client.socket.sendall(f"FINISH big\n{line}\n".encode())
    time.sleep(0.02)


def a_closed_connection_takes_back_nothing_later(line, reply):
    with big_sent_and_x_begun() as first:
        if line == WITHDRAW:
            send_pieces(first, "x", [0])
        send_behind_finish(first, line)
        first.input.close()
        first.socket.close()

        second = Client()
        assert second.ask(line) == reply
        assert second.ask(begin("x")) == "MISSING 2 0-1"
        send_pieces(second, "x")
        while second.ask("STATUS big") != "RECEIPT 1":
            time.sleep(0.05)
        time.sleep(1)
        assert second.ask("STATUS x") == "MISSING 0"

    with server_until_killed():
        assert Client().ask("STATUS x") == "MISSING 0"


def an_open_connection_is_told_and_can_repeat_it():
    with big_sent_and_x_begun() as first:
        first.ask(begin("acme"))
        send_pieces(first, "acme")
        assert first.ask("FINISH acme") == "RECEIPT 1"
        send_behind_finish(first, DROP)

        second = Client()
        replies = [second.ask(line) for line in [DROP, begin("x"), "FILL x acme"]]
        assert replies == ["DROPPED", "MISSING 2 0-1", "MISSING 0"]

        # On a busy machine, the FINISH may be over too soon, and then the DROP comes first.
        was_in_time = second.ask("STATUS big") == "MISSING 0"
        assert first.read_line() == "RECEIPT 2"
        reply = first.read_line()
        assert reply == "ERR conflict" or (reply == "DROPPED" and not was_in_time)
        assert second.ask("STATUS x") == "MISSING 0"
        assert first.ask(DROP) == "DROPPED"


def a_connection_takes_back_its_own():
    shutil.rmtree("data")
    with server_until_killed():
        client = Client()
        lines = [
            begin("y"),
            put("y", 0, b"incone"),
            f"inconeWITHDRAW y 0 {digest(b'incone')}",
            f"DROP y {digest(b'income-12')}\n",
        ]
        client.socket.sendall("\n".join(lines).encode())
        client.socket.shutdown(socket.SHUT_WR)
        assert client.input.read() == b"MISSING 2 0-1\nSAFE 0\nMISSING 2 0-1\nDROPPED\n"


a_closed_connection_takes_back_nothing_later(DROP, "DROPPED")
a_closed_connection_takes_back_nothing_later(WITHDRAW, "MISSING 2 0-1")
an_open_connection_is_told_and_can_repeat_it()
a_connection_takes_back_its_own()
