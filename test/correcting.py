#!/usr/bin/env python3
"""Has the built server file a correction of a large bundle, of which one piece has changed.

PROGRAM and PORT have to be set. With the argument "largest", the bundle has 16 GiB.
"""
import sys

from harness import MAX_PIECE_SIZE, MAX_PIECES, Bundle, Client, pack_size, running_server, timed

CHANGED = 100


class Correction(Bundle):
    def __init__(self, name, original):
        self.original = original
        super().__init__(name, original.count, original.piece_size)

    def piece(self, number):
        piece = self.original.piece(number)
        return bytes([piece[0] ^ 1]) + piece[1:] if number == CHANGED else piece


def fill_in(correction):
    correction.begin()
    correction.put(Client(), CHANGED)
    size = pack_size()
    assert timed("fill", lambda: Client().ask(f"FILL {correction.name} acme")) == "MISSING 0"
    assert pack_size() == size


original = Bundle("acme", MAX_PIECES, MAX_PIECE_SIZE if sys.argv[1:] == ["largest"] else 4096)
correction = Correction("fix", original)
with running_server():
    original.send(original.begin())
    assert timed("finish", lambda: Client().ask("FINISH acme")) == "RECEIPT 1"
    fill_in(correction)

# Of all that's dropped, only the changed piece leaves room, so the other bundle harms nothing.
with running_server():
    assert correction.begin() == []
    assert correction.drop(Client()) == "DROPPED"
    other, size = Bundle("other", 8, original.piece_size), pack_size()
    other.send(other.begin(), callers=8)
    assert pack_size() == size + 7 * original.piece_size

    fill_in(correction)
    assert Client().ask("FINISH fix") == "RECEIPT 2"
    original.expect_fetched("RECEIPT 1")
    correction.expect_fetched("RECEIPT 2")
