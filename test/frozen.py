#!/usr/bin/env python3
# Freezes the built relay for over 3 seconds while a viewer has a key down. A message that becomes
# whole in that time was only waiting for the relay, so the viewer isn't silent.
import signal
import struct
import time

from clients import frames, running_relay, sign_in_both


def key(number):
    return b"T" + struct.pack(">Q3HB", number, 0, 0, 1, 1)


with running_relay() as relay:
    office, home = sign_in_both()
    for number, early in [(1, 0), (3, 5)]:
        late = frames(key(number + 1))
        home.socket.sendall(frames(key(number)) + late[:early])
        assert office.receive() == key(number)
        relay.send_signal(signal.SIGSTOP)
        try:
            time.sleep(1)
            home.socket.sendall(late[early:])
            time.sleep(2.5)
        finally:
            relay.send_signal(signal.SIGCONT)
        assert office.receive() == key(number + 1), "a viewer was blamed for a busy relay"

    assert office.receive() == b"U" + struct.pack(">Q", 4)
    assert home.receive() == b"Xsilent"
    home.close()
