#!/usr/bin/env python3
# Gives the built relay little more memory than its screen takes, and then the largest drawings.
import contextlib
import itertools
import random

from clients import WHITE, block, copy, credit, fill, handled, key_press, picture_after, pointer
from clients import running_relay, runs, screen, sign_in_both, sign_in_office

MAX_RUNS = 65526 // 4


def even_runs(top, width, height, length, colors):
    whole, rest = divmod(width * height, length)
    counts = [length] * whole + [rest] * (rest > 0)
    return runs(0, top, width, height, zip(counts, colors))


def wait_for_relay(office, home, x):
    """Returns once the relay has read all that the workstation has sent, and has answered it."""
    move = pointer(x, 0)
    home.send(move)
    office.send(b"Q")
    assert office.receive() == move, "the workstation was cut off"


def expect_picture(memory, bodies):
    """The workstation has to stay connected, and the viewer has to get what it drew."""
    with running_relay(memory=memory):
        office, home = sign_in_both()
        office.send(*bodies)
        wait_for_relay(office, home, 1)
        home.send(credit(1 << 30))
        wanted, sent = picture_after(bodies), []
        while picture_after(sent) != wanted:
            sent.extend(home.receive_for_a_while())

        office.close()
        home.close()


def tallest_screen(memory, width):
    """Returns the height of a screen that's within 8 rows of the largest that the relay takes."""
    with running_relay(memory=memory):
        for height in range(8192, 0, -8):
            office = sign_in_office()
            office.send(screen(width, height), credit(0))
            answer = office.receive()
            office.close()
            if answer != b"Xtry_later":
                return height - 8


def largest_drawings(width, height, rng):
    """Returns each kind of drawing, as large as a frame or the screen allows."""
    noise_rows = 65526 // 3 // width
    drawings = [
        fill(0, 0, width, height, rng.randbytes(3)),
        block(0, 0, width, noise_rows, rng.randbytes(3 * width * noise_rows)),
        copy(0, 1, width, height - 1, 0, 0),
        copy(0, 0, width - 1, height, 1, 0),
    ]
    for length in [255, rng.randrange(2, 255), 1]:
        rows = min(height, MAX_RUNS * length // width)
        colors = itertools.cycle([rng.randbytes(3), WHITE])
        drawings.append(even_runs(rng.randrange(height - rows + 1), width, rows, length, colors))

    rng.shuffle(drawings)
    return drawings


def expect_goodbyes_when_full():
    """Keys, and then 7 MB of copies, take more than the screen has left. Both ends have to be told."""
    with running_relay(memory="44M"):
        office, home = sign_in_both()
        rng = random.Random(1)
        office.send(screen(1920, 1080))
        for y in range(0, 32, 8):
            office.send(block(0, y, 1920, 8, rng.randbytes(3 * 1920 * 8)))

        wait_for_relay(office, home, 1)
        home.send(credit(7 + 60 * 3083))
        home.receive_for_a_while()
        for y, x in itertools.product(range(32, 1080, 8), range(0, 1920, 8)):
            office.send(copy(x, y, 8, 8, rng.randrange(1912), rng.randrange(24)))

        wait_for_relay(office, home, 2)
        home.send(*[key_press(key, key) for key in range(1, 65536)])
        home.send(credit(15))
        assert home.receive().startswith(b"C")
        assert home.receive() == b"Xtry_later"

        # Each confirmed key takes more.
        while (body := office.receive()).startswith(b"T"):
            with contextlib.suppress(ConnectionError):
                office.send(handled(int.from_bytes(body[1:9], "big")))

        assert body == b"Xtry_later"


white = itertools.repeat(WHITE)
for memory in ["44M", "52M", "60M"]:
    expect_picture(memory, [screen(1920, 1080), even_runs(0, 1920, 1080, 255, white)])

expect_picture("180M", [screen(3840, 2160), even_runs(0, 3840, 1087, 255, white)])

rng = random.Random(1)
for megabytes in [32, 48, 80]:
    memory, width = f"{megabytes}M", rng.randrange(1000, 8193)
    height = tallest_screen(memory, width)
    expect_picture(memory, [screen(width, height)] + largest_drawings(width, height, rng))

expect_goodbyes_when_full()
