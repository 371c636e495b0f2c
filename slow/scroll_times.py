#!/usr/bin/env python3
# Checks how far a viewer falls behind a scrolling screen. It goes by the clock, so run it on an idle
# machine:
#
#     stet build && PROGRAM=tmp/main PORT=5900 slow/scroll_times.py
import pathlib
import sys

sys.path.append(str(pathlib.Path(__file__).parent.parent / "test"))
from scrolling_ends import draw, log_step, plan_step

SMALL, LARGE = (1920, 1080), (3840, 2160)


def is_on_time(outcome):
    return max(outcome.oldest, outcome.move_after, outcome.picture_after) <= 2


for step_of, count in [(log_step, 300), (log_step, 1800), (plan_step, 600)]:
    outcome = draw(LARGE, step_of, count, rate=60)
    print(f"{count} of {step_of.__name__}: {outcome}")
    assert is_on_time(outcome) and outcome.copies > 0

alone, watched = (draw(SMALL, log_step, 3000, is_watched=watched) for watched in [False, True])
print(f"a burst took {alone.move_after:.1f} s with no viewer, and with one: {watched}")
assert max(watched.move_after, watched.picture_after) <= 1.5 * alone.move_after
assert watched.size < 100_000
