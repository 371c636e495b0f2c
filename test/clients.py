# What the scripts in Python use to start the built relay, and to play its two ends.
import contextlib
import os
import socket
import struct
import subprocess

PORT = int(os.environ["PORT"])
WHITE, BLACK = b"\xff\xff\xff", b"\0\0\0"


@contextlib.contextmanager
def running_relay(port=PORT, memory="1600M"):
    relay = subprocess.Popen(
        [os.environ["PROGRAM"], "--listen", f"127.0.0.1:{port}"],
        stdout=subprocess.PIPE,
        env={
            "WORKSTATION_TOKENS": "ann:office-0123456789",
            "VIEWER_TOKENS": "ann:home-0123456789ab",
            "STET_MEMORY": memory,
        },
    )
    try:
        assert relay.stdout.readline().startswith(b"listening"), "the relay didn't start"
        yield relay
    finally:
        relay.terminate()
    assert relay.wait(10) == 0, "the relay didn't stop cleanly"


def frames(*bodies):
    return b"".join(struct.pack(">H", len(body)) + body for body in bodies)


class End:
    def __init__(self, port, hello):
        self.socket = socket.create_connection(("127.0.0.1", port), timeout=120)
        self.socket.setsockopt(socket.IPPROTO_TCP, socket.TCP_NODELAY, 1)
        self.input = self.socket.makefile("rb")
        self.send(hello)
        assert self.receive().startswith(b"O")

    def send(self, *bodies):
        self.socket.sendall(frames(*bodies))

    def receive(self):
        """Returns the next frame's body, or no bytes once the connection has closed."""
        return self.input.read(int.from_bytes(self.input.read(2), "big"))

    def close(self):
        self.socket.shutdown(socket.SHUT_RDWR)


def sign_in_both(port=PORT):
    office = End(port, b"W" + bytes(8) + b"office-0123456789")
    return office, End(port, b"V" + b"home-0123456789ab")
