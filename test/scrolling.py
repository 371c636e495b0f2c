#!/usr/bin/env python3
# Sends bursts of drawing through the built relay, with a viewer and without. Other scripts run
# beside this one, so the two relays run at once, and are compared by their processor time.
# slow/scroll_times.py goes by the clock.
from concurrent.futures import ThreadPoolExecutor

from clients import PORT
from scrolling_ends import draw, erase_step, flash_step, log_step, pan_step, plan_step


def watch_burst(size, step_of, count):
    """A neighbor can slow either relay by a third, so a slow result is measured up to twice more."""
    for _ in range(3):
        with ThreadPoolExecutor() as pool:
            alone = pool.submit(draw, size, step_of, count, is_watched=False, port=PORT + 1)
            watched = draw(size, step_of, count)

        ratio = watched.relay_time / alone.result().relay_time
        print(f"{step_of.__name__}: {ratio:.2f} times as long, and {watched.size:,} bytes")
        if ratio <= 1.5:
            return watched

    raise AssertionError("watching slowed the relay down")


assert watch_burst((1920, 1080), log_step, 3000).size < 100_000, "outdated steps were sent"
for step_of in [plan_step, pan_step, erase_step, flash_step]:
    watch_burst((1920, 1080), step_of, 500)
