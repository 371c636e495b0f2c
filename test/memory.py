#!/usr/bin/env python3
# Gives the built relay little more memory than its screen takes, and then the largest drawings.
import struct

from clients import WHITE, picture_after, running_relay, screen, sign_in_both


def white_runs(width, height):
    whole, rest = divmod(width * height, 255)
    runs = (b"\xff" + WHITE) * whole + (bytes([rest]) + WHITE) * (rest > 0)
    return b"R" + struct.pack(">4H", 0, 0, width, height) + runs


def expect_picture(memory, bodies):
    """The workstation has to stay connected, and the viewer has to get what it drew."""
    with running_relay(memory=memory):
        office, home = sign_in_both()
        click = b"K" + struct.pack(">Q2H2B", 1, 0, 0, 1, 1)
        home.send(click)
        assert office.receive() == click
        office.send(*bodies, b"H" + struct.pack(">Q", 1), b"Q")
        home.send(b"P" + struct.pack(">2H", 1, 1))
        assert office.receive().startswith(b"P"), f"the workstation was cut off at {memory}"
        assert home.receive().startswith(b"H")

        home.send(b"M" + struct.pack(">I", 1 << 30))
        wanted, sent = picture_after(bodies), []
        while picture_after(sent) != wanted:
            sent.extend(home.receive_for_a_while())

        office.close()
        home.close()


for memory in ["44M", "52M", "60M"]:
    expect_picture(memory, [screen(1920, 1080), white_runs(1920, 1080)])

expect_picture("180M", [screen(3840, 2160), white_runs(3840, 1087)])
