#!/usr/bin/env python3
# Freezes the built relay for over 3 seconds while a viewer has a key down. A message that becomes
# whole in that time was only waiting for the relay, so the viewer isn't silent.
import signal
import time

from clients import frames, key_press, let_go, running_relay, sign_in_both

with running_relay() as relay:
    office, home = sign_in_both()
    for number, early in [(1, 0), (3, 5)]:
        late = frames(key_press(number + 1))
        home.socket.sendall(frames(key_press(number)) + late[:early])
        assert office.receive() == key_press(number)
        relay.send_signal(signal.SIGSTOP)
        try:
            time.sleep(1)
            home.socket.sendall(late[early:])
            time.sleep(2.5)
        finally:
            relay.send_signal(signal.SIGCONT)
        assert office.receive() == key_press(number + 1), "a viewer was blamed for a busy relay"

    assert office.receive() == let_go(4)
    assert home.receive() == b"Xsilent"
    home.close()
