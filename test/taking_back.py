#!/usr/bin/env python3
"""Has the built server take back large uploads, and use their room again.

PROGRAM and PORT have to be set. With the argument "largest", it takes back a bundle of 16 GiB instead.
"""
import os
import shutil
import sys
import threading
from concurrent.futures import ThreadPoolExecutor

from harness import CALLERS, MAX_PIECE_SIZE, MAX_PIECES, Bundle, Client, pack_size, request, running_server, timed

MIB = 1 << 20


def send(bundle, callers=8):
    bundle.send(bundle.begin(), callers=callers)


def turns_share_the_same_room():
    bundles = [Bundle("hers", 16, MIB), Bundle("his", 256, 64 << 10, who="bo")]
    for first_turn in range(0, 40, 5):
        with running_server():
            for turn in range(first_turn, first_turn + 5):
                bundle = bundles[turn % 2]
                send(bundle)
                assert bundle.drop(Client(bundle.who)) == "DROPPED"
                assert pack_size() == 16 * MIB


def the_room_goes_with_the_pack():
    os.remove("data/pieces")
    bundle = Bundle("larger", 512, 64 << 10, who="bo")
    with running_server():
        send(bundle)
        assert Client("bo").ask("FINISH larger") == "RECEIPT 1"
        bundle.expect_fetched("RECEIPT 1")
    with running_server():
        bundle.expect_fetched("RECEIPT 1")


def finishes_race_drops():
    filings, is_over = {}, threading.Event()

    def keep_filing():
        client = Client("bo")
        while not is_over.is_set():
            bundle = Bundle(f"his-{len(filings)}", 2, 5000, who="bo")
            send(bundle, callers=2)
            filings[bundle] = client.ask(f"FINISH {bundle.name}")

    def race(bundle, clients, is_drop_first):
        send(bundle, callers=2)
        requests = list(zip(clients, [f"FINISH {bundle.name}", bundle.drop_line()]))
        for client, line in reversed(requests) if is_drop_first else requests:
            client.socket.sendall(request(line))
        finished, dropped = (client.read_line() for client in clients)
        if (finished, dropped) != ("ERR unknown", "DROPPED"):
            assert dropped == "ERR filed"
            filings[bundle] = finished

    shutil.rmtree("data")
    with running_server(), ThreadPoolExecutor(1) as pool:
        bo, clients = pool.submit(keep_filing), [Client(), Client()]
        try:
            for number in range(200):
                race(Bundle(f"hers-{number}", 2, 5000), clients, is_drop_first=number % 2 == 1)
        finally:
            is_over.set()
        bo.result()

    assert set(filings.values()) == {f"RECEIPT {number + 1}" for number in range(len(filings))}
    with running_server():
        for bundle, receipt in filings.items():
            bundle.expect_fetched(receipt)


def the_most_pieces_can_be_taken_back(piece_size):
    """Withdrawing every other piece leaves the most stretches of room."""
    bundle, numbers = Bundle("most-pieces", MAX_PIECES, piece_size), list(range(0, MAX_PIECES, 2))

    def withdraw_share(caller):
        client = Client()
        return [int(bundle.withdraw(client, number).split(" ", 2)[1]) for number in numbers[caller::CALLERS]]

    listing = bundle.listing()
    with running_server(), ThreadPoolExecutor(CALLERS) as pool:
        timed("sending", lambda: send(bundle, CALLERS))
        size = pack_size()
        assert timed("show", lambda: bundle.show(Client())) == listing + ["MISSING 0"]
        counts = timed("withdrawals", lambda: sum(pool.map(withdraw_share, range(CALLERS)), []))
        assert sorted(counts) == list(range(1, len(numbers) + 1)), "they didn't take turns"

    with running_server():
        assert bundle.begin() == numbers
        timed("sending them again", lambda: send(bundle, CALLERS))
        assert timed("drop", lambda: bundle.drop(Client())) == "DROPPED"
        timed("sending it all again", lambda: send(bundle, CALLERS))
        assert pack_size() == size
        assert Client().ask("FINISH most-pieces").startswith("RECEIPT")


if sys.argv[1:] == ["largest"]:
    the_most_pieces_can_be_taken_back(MAX_PIECE_SIZE)
else:
    timed("40 turns", turns_share_the_same_room)
    the_room_goes_with_the_pack()
    timed("200 races", finishes_race_drops)
    the_most_pieces_can_be_taken_back(100)
