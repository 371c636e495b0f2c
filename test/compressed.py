#!/usr/bin/env python3
# Sends the largest screen through the built relay, compressed, and unpacks it with Python's zlib,
# which shares no code with the relay's. The screen is hatched, with a band of noise along the top.
import functools
import os
import random
import socket
import struct
import subprocess
import time
import zlib

SIDE = 8192
NOISY_ROWS = 48
WHITE, GRAY = b"\xff\xff\xff", b"\x80\x80\x80"
ADDRESS = ("127.0.0.1", int(os.environ["PORT"]))


def send(end, body):
    end.write(struct.pack(">H", len(body)) + body)
    end.flush()


def receive(end):
    return end.read(int.from_bytes(end.read(2), "big"))


def sign_in(hello):
    end = socket.create_connection(ADDRESS, timeout=60).makefile("rwb")
    send(end, hello)
    assert receive(end).startswith(b"O")
    return end


def unpack(stream):
    unpacker = zlib.decompressobj()
    body = unpacker.decompress(stream)
    assert unpacker.eof and not unpacker.unused_data, "a frame isn't one whole stream"
    return body


@functools.cache
def colors_of_runs(runs):
    return b"".join(runs[at + 1 : at + 4] * runs[at] for at in range(0, len(runs), 4))


def check_picture():
    rng = random.Random(1)
    hatched = [b"".join(WHITE if (x + y) % 8 else GRAY for x in range(SIDE)) for y in range(8)]
    rows = [rng.randbytes(3 * SIDE) if y < NOISY_ROWS else hatched[y % 8] for y in range(SIDE)]

    office = sign_in(b"W" + bytes(8) + b"office-0123456789")
    home = sign_in(b"V" + b"home-0123456789ab")
    send(office, b"S" + struct.pack(">2H", SIDE, SIDE))
    for y in range(0, SIDE, 2):
        send(office, b"B" + struct.pack(">4H", 0, y, SIDE, 2) + rows[y] + rows[y + 1])

    # The relay has read all of the drawing once it passes on this confirmation.
    send(home, b"K" + struct.pack(">Q2H2B", 1, 0, 0, 1, 1))
    receive(office)
    send(office, b"H" + struct.pack(">Q", 1))
    assert receive(home) == b"H" + struct.pack(">Q", 1)

    began = time.monotonic()
    send(home, b"Z")
    send(home, b"M" + struct.pack(">I", 64 << 20))
    assert receive(home) == b"S" + struct.pack(">2H", SIDE, SIDE)
    tiles = {(x, y) for x in range(0, SIDE, 32) for y in range(0, SIDE, 32)}
    size = 0
    while tiles:
        frame = receive(home)
        size += 2 + len(frame)
        assert 2 + len(frame) <= 3083

        body = unpack(frame[1:]) if frame.startswith(b"Z") else frame
        letter, x, y, width, height = struct.unpack(">c4H", body[:9])
        assert letter in (b"B", b"R") and (width, height) == (32, 32)
        assert frame.startswith(b"Z") == (y + 32 > NOISY_ROWS), "only tiles of noise stay plain"

        colors = body[9:] if letter == b"B" else colors_of_runs(body[9:])
        assert colors == b"".join(row[3 * x : 3 * (x + 32)] for row in rows[y : y + 32])
        tiles.remove((x, y))

    print(f"the picture took {size:,} bytes and {time.monotonic() - began:.1f} s")


relay = subprocess.Popen(
    [os.environ["PROGRAM"], "--listen", "%s:%d" % ADDRESS],
    stdout=subprocess.PIPE,
    env={
        "WORKSTATION_TOKENS": "ann:office-0123456789",
        "VIEWER_TOKENS": "ann:home-0123456789ab",
        "STET_MEMORY": "1600M",
    },
)
try:
    assert relay.stdout.readline().startswith(b"listening"), "the relay didn't start"
    check_picture()
finally:
    relay.terminate()
assert relay.wait(10) == 0, "the relay didn't stop cleanly"
