#!/usr/bin/env python3
"""Runs the built server with little memory, and many callers who all want some of it at once.

PROGRAM and PORT have to be set.
"""
import itertools
import os
import shutil
import time
from concurrent.futures import ThreadPoolExecutor
from contextlib import contextmanager

from harness import MAX_PIECE_SIZE, MAX_PIECES, Bundle, Client, TurnedAway, running_server

TRY_LATER = {"ERR busy", "ERR full"}


def small_server():
    """Each part starts the server again, so that no earlier connection still has a place."""
    return running_server("--flush-after", "1ms", STET_MEMORY="32M")


@contextmanager
def data_folder_moved_away():
    """Meanwhile, every request that needs a write gets ERR disk."""
    os.rename("data", "away")
    yield
    os.rename("away", "data")


def at_once(work, clients):
    with ThreadPoolExecutor(len(clients)) as pool:
        return list(pool.map(work, clients))


def fetcher(bundle, receipt):
    """Returns a function that fetches the bundle, checks its pieces and returns the last line."""
    header = f"PIECE {bundle.piece_size}\n".encode()
    pieces = b"".join(header + bundle.piece(number) for number in range(bundle.count))

    def fetch(client):
        client.socket.sendall(f"FETCH {bundle.name}\n".encode())
        time.sleep(0.2)  # The server has to wait for a slow reader.
        reply = client.input.read(len(pieces) + len(receipt) + 1)
        if reply == pieces + f"{receipt}\n".encode():
            return receipt

        sent = reply.removesuffix(b"ERR busy\n")
        assert sent != reply and pieces.startswith(sent), "the reply was cut off, or is wrong"
        assert len(sent) % (len(header) + bundle.piece_size) == 0, "a piece was cut off"
        return "ERR busy"

    return fetch


def everyone_fetches():
    bundle = Bundle("shared", 8, MAX_PIECE_SIZE)
    with small_server():
        bundle.send(bundle.begin(), callers=8)
        assert Client().ask("FINISH shared") == "RECEIPT 1"
        clients = [Client() for _ in range(50)]
        assert at_once(fetcher(bundle, "RECEIPT 1"), clients) == ["RECEIPT 1"] * 50


def expect_answered(work, answer):
    """As many callers as the server lets in do the work at once. Each has to get the answer or be
    told to try later, and never be cut off."""
    with small_server():
        clients = []
        try:
            while len(clients) < 800:
                clients.append(Client())
        except TurnedAway:
            assert len(clients) >= 50, "it lets too few in"

        replies = set(at_once(work, clients))
        assert replies - TRY_LATER == {answer}, replies


def nobody_is_cut_off(bundle, receipt):
    with small_server():
        bundle.begin()
    put = bundle.put_request(0)
    expect_answered(lambda client: client.ask(*put), "SAFE 0")

    with small_server():
        bundle.send(bundle.begin(), callers=32)
    expect_answered(lambda client: client.ask(f"FINISH {bundle.name}"), receipt)
    expect_answered(fetcher(bundle, receipt), receipt)


def nobody_who_takes_back_is_cut_off(bundle):
    listing = bundle.listing() + ["MISSING 0"]

    def show(client):
        lines = bundle.show(client)
        return "all" if lines == listing else "\n".join(lines)

    with small_server():
        bundle.send(bundle.begin(), callers=32)
    expect_answered(show, "all")
    expect_answered(bundle.drop, "DROPPED")

    # Each of these replies comes from a list of every piece.
    with small_server():
        bundle.begin()
        bundle.put(Client(), 0)
    expect_answered(lambda client: bundle.withdraw(client, 0), f"MISSING {bundle.count} 0-{bundle.count - 1}")


def fill_the_books():
    def begin_until_refused(caller):
        client = Client()
        for number in itertools.count():
            reply = client.ask(f"BEGIN {caller}-{number:0120} 1 1 {'00' * 32}")
            if reply != "MISSING 1 0":
                return reply

    assert set(at_once(begin_until_refused, range(24))) == {"ERR full"}


def full_books_can_be_filed(bundle, receipt):
    with small_server():
        bundle.send(bundle.begin(), callers=24)
        fill_the_books()
        assert Client().ask(f"FINISH {bundle.name}") == receipt
        bundle.expect_fetched(receipt)


def full_books_can_be_given_up(bundle):
    shutil.rmtree("data")
    with small_server():
        bundle.send(bundle.begin(), callers=24)
        fill_the_books()
        client = Client()
        assert bundle.show(client) == bundle.listing() + ["MISSING 0"]

        # A DROP that has failed leaves its pieces in doubt, so one that's sent again is saved again.
        with data_folder_moved_away():
            assert bundle.drop(client) == "ERR disk"
        bundle.put(client, 7)

        assert bundle.withdraw(client, 7) == "MISSING 1 7"
        assert bundle.drop(client) == "DROPPED"
        assert Bundle("next", 1, 1).begin() == [0]


def fills_stop_when_the_books_are_full(bundle, callers):
    """One line adds a whole bundle's pieces to the books. These would take more than all the memory."""
    names = [f"copy-{number}" for number in range(500_000 // bundle.count)]

    def ask_of_each(request, names):
        def ask_share(caller):
            client, replies = Client(), {}
            for name in names[caller::callers]:
                replies[name] = client.ask(request.format(name))
                if replies[name] == "ERR busy":
                    break
            return replies

        return {name: reply for share in at_once(ask_share, range(callers)) for name, reply in share.items()}

    shutil.rmtree("data")
    with small_server():
        bundle.send(bundle.begin(), callers=24)
        assert Client().ask(f"FINISH {bundle.name}") == "RECEIPT 1"
        ask_of_each("BEGIN {} " + bundle.plan(), names)

    with small_server():
        replies = ask_of_each("FILL {} " + bundle.name, names)
        assert set(replies.values()) - {"ERR busy"} == {"MISSING 0", "ERR full"}
        filled = [name for name, reply in replies.items() if reply == "MISSING 0"]
        assert Client().ask(f"FILL {filled[0]} {bundle.name}") == "MISSING 0"

    with small_server():
        receipts = ask_of_each("FINISH {}", filled)
        assert set(receipts.values()) == {f"RECEIPT {index + 2}" for index in range(len(filled))}


everyone_fetches()

# The listener only waits for memory before a reply of over 64 KiB, or a read of over 128 KiB.
shapes = [(100, 64 << 10), (50, 128 << 10), (8, MAX_PIECE_SIZE), (MAX_PIECES // 2, 100)]
for index, (count, piece_size) in enumerate(shapes):
    nobody_is_cut_off(Bundle(f"shape-{index}", count, piece_size), f"RECEIPT {index + 2}")

nobody_who_takes_back_is_cut_off(Bundle("mistake", MAX_PIECES, 100))
full_books_can_be_filed(Bundle("last", MAX_PIECES, 100), f"RECEIPT {len(shapes) + 2}")
full_books_can_be_given_up(Bundle("unwanted", MAX_PIECES, 100))
for count, callers in [(MAX_PIECES, 1), (4000, 32), (200, 32)]:
    fills_stop_when_the_books_are_full(Bundle("original", count, 100), callers)
