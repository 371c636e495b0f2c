#!/usr/bin/env python3
# Sends the largest screen through the built relay, compressed, and unpacks it with Python's zlib,
# which shares no code with the relay's. The screen is hatched, with a band of noise along the top.
import functools
import random
import struct
import time
import zlib

from clients import WHITE, block, button_press, credit, handled, running_relay, screen, sign_in_both

SIDE = 8192
NOISY_ROWS = 48
GRAY = b"\x80\x80\x80"


def unpack(stream):
    unpacker = zlib.decompressobj()
    body = unpacker.decompress(stream)
    assert unpacker.eof and not unpacker.unused_data, "a frame isn't one whole stream"
    return body


@functools.cache
def colors_of_runs(runs):
    return b"".join(runs[at + 1 : at + 4] * runs[at] for at in range(0, len(runs), 4))


def check_picture():
    rng = random.Random(1)
    hatched = [b"".join(WHITE if (x + y) % 8 else GRAY for x in range(SIDE)) for y in range(8)]
    rows = [rng.randbytes(3 * SIDE) if y < NOISY_ROWS else hatched[y % 8] for y in range(SIDE)]

    office, home = sign_in_both()
    office.send(screen(SIDE, SIDE))
    for y in range(0, SIDE, 2):
        office.send(block(0, y, SIDE, 2, rows[y] + rows[y + 1]))

    # The relay has read all of the drawing once it passes on this confirmation.
    home.send(button_press(1))
    office.receive()
    office.send(handled(1))
    assert home.receive() == handled(1)

    began = time.monotonic()
    home.send(b"Z", credit(64 << 20))
    assert home.receive() == screen(SIDE, SIDE)
    tiles = {(x, y) for x in range(0, SIDE, 32) for y in range(0, SIDE, 32)}
    size = 0
    while tiles:
        frame = home.receive()
        size += 2 + len(frame)
        assert 2 + len(frame) <= 3083

        body = unpack(frame[1:]) if frame.startswith(b"Z") else frame
        letter, x, y, width, height = struct.unpack(">c4H", body[:9])
        assert letter in (b"B", b"R") and (width, height) == (32, 32)
        assert frame.startswith(b"Z") == (y + 32 > NOISY_ROWS), "only tiles of noise stay plain"

        colors = body[9:] if letter == b"B" else colors_of_runs(body[9:])
        assert colors == b"".join(row[3 * x : 3 * (x + 32)] for row in rows[y : y + 32])
        tiles.remove((x, y))

    print(f"the picture took {size:,} bytes and {time.monotonic() - began:.1f} s")


with running_relay():
    check_picture()
