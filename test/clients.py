# What the scripts in Python use to start the built relay, and to play its two ends.
import contextlib
import os
import select
import socket
import struct
import subprocess

PORT = int(os.environ["PORT"])
WHITE, BLACK = b"\xff\xff\xff", b"\0\0\0"


@contextlib.contextmanager
def running_relay(port=PORT, memory="1600M"):
    relay = subprocess.Popen(
        [os.environ["PROGRAM"], "--listen", f"127.0.0.1:{port}"],
        stdout=subprocess.PIPE,
        env={
            "WORKSTATION_TOKENS": "ann:office-0123456789",
            "VIEWER_TOKENS": "ann:home-0123456789ab",
            "STET_MEMORY": memory,
        },
    )
    try:
        assert relay.stdout.readline().startswith(b"listening"), "the relay didn't start"
        yield relay
    finally:
        relay.terminate()
    assert relay.wait(10) == 0, "the relay didn't stop cleanly"


def frames(*bodies):
    return b"".join(struct.pack(">H", len(body)) + body for body in bodies)


class End:
    def __init__(self, port, hello):
        self.socket = socket.create_connection(("127.0.0.1", port), timeout=120)
        self.socket.setsockopt(socket.IPPROTO_TCP, socket.TCP_NODELAY, 1)
        self.input = bytearray()
        self.send(hello)
        assert self.receive().startswith(b"O")

    def send(self, *bodies):
        self.socket.sendall(frames(*bodies))

    def receive(self):
        """Returns the next frame's body, or no bytes once the connection has closed."""
        return self.read(int.from_bytes(self.read(2), "big"))

    def read(self, size):
        while len(self.input) < size and (more := self.socket.recv(1 << 16)):
            self.input += more

        taken = bytes(self.input[:size])
        del self.input[:size]
        return taken

    def receive_for_a_while(self):
        """Waits for a frame, and returns all that come until there's a pause."""
        bodies = [self.receive()]
        while bodies[-1] and (self.input or select.select([self.socket], [], [], 0.3)[0]):
            bodies.append(self.receive())

        assert bodies[-1], "the connection was closed"
        return bodies

    def close(self):
        self.socket.shutdown(socket.SHUT_RDWR)


def sign_in_office(port=PORT):
    return End(port, b"W" + bytes(8) + b"office-0123456789")


def sign_in_both(port=PORT):
    return sign_in_office(port), End(port, b"V" + b"home-0123456789ab")


def screen(width, height):
    return b"S" + struct.pack(">2H", width, height)


def fill(x, y, width, height, color):
    return b"F" + struct.pack(">4H", x, y, width, height) + color


def block(x, y, width, height, colors):
    return b"B" + struct.pack(">4H", x, y, width, height) + colors


def runs(x, y, width, height, counted_colors):
    body = b"".join(bytes([count]) + color for count, color in counted_colors)
    return b"R" + struct.pack(">4H", x, y, width, height) + body


def copy(x, y, width, height, from_x, from_y):
    return b"C" + struct.pack(">6H", x, y, width, height, from_x, from_y)


def credit(size):
    return b"M" + struct.pack(">I", size)


def pointer(x, y):
    return b"P" + struct.pack(">2H", x, y)


def button_press(number):
    return b"K" + struct.pack(">Q2H2B", number, 0, 0, 1, 1)


def key_press(number, key=1):
    return b"T" + struct.pack(">Q3HB", number, 0, 0, key, 1)


def handled(number):
    return b"H" + struct.pack(">Q", number)


def let_go(number):
    return b"U" + struct.pack(">Q", number)


def picture_after(bodies):
    """Returns the rows of pixels that these messages draw."""
    rows = []
    for body in bodies:
        letter = body[:1]
        if letter == b"S":
            width, height = struct.unpack(">2H", body[1:])
            rows = [bytes(3 * width)] * height
            continue

        x, y, width, height = struct.unpack(">4H", body[1:9])
        rest, size = body[9:], 3 * width
        if letter == b"F":
            lines = [rest * width] * height
        elif letter == b"C":
            from_x, from_y = struct.unpack(">2H", rest)
            lines = [row[3 * from_x : 3 * from_x + size] for row in rows[from_y : from_y + height]]
        else:
            if letter == b"R":
                rest = b"".join(rest[at + 1 : at + 4] * rest[at] for at in range(0, len(rest), 4))
            lines = [rest[at : at + size] for at in range(0, len(rest), size)]

        for at, line in enumerate(lines, y):
            rows[at] = rows[at][: 3 * x] + line + rows[at][3 * x + size :]

    return rows
