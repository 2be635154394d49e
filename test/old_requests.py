#!/usr/bin/env python3
"""Has a WITHDRAW or a DROP wait in the built server, behind the FINISH of a large bundle.

PROGRAM and PORT have to be set.
"""
import shutil
import socket
import time
from contextlib import contextmanager

from harness import MAX_PIECE_SIZE, Bundle, Client, SmallBundle, request, running_server

PIECES = [b"income", b"-12"]
ACME, X = SmallBundle("acme", PIECES), SmallBundle("x", PIECES)
BIG = Bundle("big", 256, MAX_PIECE_SIZE)
DROP, WITHDRAW = X.drop_line(), X.withdraw_line(0)


def send_pieces(client, bundle):
    for number in range(bundle.count):
        bundle.put(client, number)


@contextmanager
def big_sent_and_x_begun():
    shutil.rmtree("data", ignore_errors=True)
    with running_server():
        BIG.send(BIG.begin(), callers=8)
        client = Client()
        assert client.ask(X.begin_line()) == "MISSING 2 0-1"
        yield client


def send_behind_finish(client, line):
    client.socket.sendall(f"FINISH big\n{line}\n".encode())
    time.sleep(0.02)


def a_closed_connection_takes_back_nothing_later(line, reply):
    with big_sent_and_x_begun() as first:
        if line == WITHDRAW:
            X.put(first, 0)
        send_behind_finish(first, line)
        first.input.close()
        first.socket.close()

        second = Client()
        assert second.ask(line) == reply
        assert second.ask(X.begin_line()) == "MISSING 2 0-1"
        send_pieces(second, X)
        while second.ask("STATUS big") != "RECEIPT 1":
            time.sleep(0.05)
        time.sleep(1)
        assert second.ask("STATUS x") == "MISSING 0"

    with running_server():
        assert Client().ask("STATUS x") == "MISSING 0"


def an_open_connection_is_told_and_can_repeat_it():
    with big_sent_and_x_begun() as first:
        first.ask(ACME.begin_line())
        send_pieces(first, ACME)
        assert first.ask("FINISH acme") == "RECEIPT 1"
        send_behind_finish(first, DROP)

        second = Client()
        replies = [second.ask(line) for line in [DROP, X.begin_line(), "FILL x acme"]]
        assert replies == ["DROPPED", "MISSING 2 0-1", "MISSING 0"]

        # On a busy machine, the FINISH may be over too soon, and then the DROP comes first.
        was_in_time = second.ask("STATUS big") == "MISSING 0"
        assert first.read_line() == "RECEIPT 2"
        reply = first.read_line()
        assert reply == "ERR conflict" or (reply == "DROPPED" and not was_in_time)
        assert second.ask("STATUS x") == "MISSING 0"
        assert first.ask(DROP) == "DROPPED"


def a_connection_takes_back_its_own():
    shutil.rmtree("data")
    with running_server():
        client = Client()
        right, wrong = SmallBundle("y", PIECES), SmallBundle("y", [b"incone", b"-12"])
        requests = [
            request(right.begin_line()),
            request(*wrong.put_request(0)),
            request(wrong.withdraw_line(0)),
            request(right.drop_line()),
        ]
        client.socket.sendall(b"".join(requests))
        client.socket.shutdown(socket.SHUT_WR)
        assert client.input.read() == b"MISSING 2 0-1\nSAFE 0\nMISSING 2 0-1\nDROPPED\n"


a_closed_connection_takes_back_nothing_later(DROP, "DROPPED")
a_closed_connection_takes_back_nothing_later(WITHDRAW, "MISSING 2 0-1")
an_open_connection_is_told_and_can_repeat_it()
a_connection_takes_back_its_own()
