#!/usr/bin/env python3
# Checks how far a viewer falls behind a scrolling screen. It goes by the clock, so run it on an idle
# machine:
#
#     stet build && PROGRAM=tmp/main PORT=5900 slow/scroll_times.py
import pathlib
import sys

sys.path.append(str(pathlib.Path(__file__).parent.parent / "test"))
from scrolling_ends import draw, log_step, plan_step

SMALL, LARGE = (1920, 1080), (3840, 2160)


def is_on_time(outcome):
    return max(outcome.oldest, outcome.move_after, outcome.picture_after) <= 2


for step_of, count in [(log_step, 300), (log_step, 1800), (plan_step, 600)]:
    outcome = draw(LARGE, step_of, count, rate=60)
    print(f"{count} of {step_of.__name__}: {outcome}")
    assert is_on_time(outcome) and outcome.copies > 0

alone, watched = (draw(SMALL, log_step, 3000, is_watched=watched) for watched in [False, True])
print(f"a burst took {alone.move_after:.1f} s with no viewer, and with one: {watched}")
assert max(watched.move_after, watched.picture_after) <= 1.5 * alone.move_after
assert watched.size < 100_000

# However long a backlog lasts, the picture goes on.
outcome = draw(SMALL, log_step, 10_000)
print(f"a long burst: {outcome}")
assert outcome.longest_pause < 2

# README.md gives these rates. A shared machine's speed drifts, so the steady one keeps a margin.
for size in [SMALL, LARGE]:
    for step_of in [log_step, plan_step]:
        alone, watched = (
            1000 / draw(size, step_of, 1000, is_watched=watched).move_after
            for watched in [False, True]
        )
        rate = int(0.8 * watched)
        outcome = draw(size, step_of, 10 * rate, rate)
        print(f"{size}, {step_of.__name__}: {alone:.0f} a second alone, and {watched:.0f} watched")
        print(f"    at {rate} a second: {outcome}")
        assert max(outcome.oldest, outcome.move_after) <= 2
