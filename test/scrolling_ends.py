# What the scripts on scrolling share: a workstation that draws by the clock, and a viewer on a line
# of 2 Mbit/s and 40 ms. The viewer only notes what arrives, and draws it afterward, so that Python's
# speed doesn't count.
import collections
import contextlib
import dataclasses
import queue
import re
import threading
import time

from clients import BLACK, PORT, WHITE, copy, credit, fill, picture_after, pointer, running_relay
from clients import runs, screen, sign_in_both

BYTES_A_SECOND, ROUND_TRIP, FIRST_GRANT = 250_000, 0.04, 16_000


def marker(step):
    """Shows in the top left corner which step a picture has reached."""
    return fill(0, 0, 8, 8, step.to_bytes(3, "big"))


def log_step(width, height, step):
    """A terminal prints a line."""
    return [
        copy(0, 32, width, height - 48, 0, 48),
        fill(0, height - 16, width, 16, WHITE),
        fill(0, height - 12, 20 + 37 * step % 600, 8, BLACK),
        marker(step),
    ]


def plan_step(width, height, step, sparseness=3):
    """A floor plan moves up by 8 pixels. With a sparseness of 1, it's that of src/canvas.tests."""
    rows = []
    for y in range(8 * step, 8 * step + 8):
        row = bytearray(width)
        for x in range(5, width, 47 * sparseness):
            row[x] = (y + x * 7) % 111 < 50
        for x in range(-y * 31 % 301, width, 301) if y % (13 * sparseness) == 7 else []:
            row[x : x + 120] = b"\1" * min(120, width - x)
        for x in range(-y % (389 * sparseness), width, 389 * sparseness):
            row[x] = 1
        rows.append(row)

    stretches = re.findall(b"\0{1,255}|\1{1,255}", b"".join(rows))
    counted_colors = [(len(stretch), BLACK if stretch[0] else WHITE) for stretch in stretches]
    return [
        copy(0, 32, width, height - 40, 0, 40),
        runs(0, height - 8, width, 8, counted_colors),
        marker(step),
    ]


def pan_step(width, height, step):
    """A chart moves to the left."""
    return [
        copy(0, 32, width - 8, height - 32, 8, 32),
        fill(width - 8, 32, 8, height - 32, WHITE),
        fill(width - 8, 32 + 37 * step % (height - 40), 8, 8, BLACK),
        marker(step),
    ]


def erase_step(width, height, step):
    """A square moves, by having the whole screen wiped and drawn again."""
    square = fill(step * 7 % (width - 50), 32 + step * 13 % (height - 82), 50, 50, BLACK)
    return [fill(0, 32, width, height - 32, WHITE), square, marker(step)]


def flash_step(width, height, step):
    """Every pixel changes."""
    return [fill(0, 32, width, height - 32, step.to_bytes(3, "big")), marker(step)]


Arrival = collections.namedtuple("Arrival", "time size body")


class Line:
    """Grants what it receives, as a viewer at the far end of the line would."""

    def __init__(self, home):
        self.home, self.arrivals, self.grants = home, [], queue.Queue()
        home.send(credit(FIRST_GRANT))
        for work in (self.receive, self.grant):
            threading.Thread(target=work, daemon=True).start()

    def receive(self):
        free_at = 0
        while body := self.home.receive():
            size = 2 + len(body)
            free_at = max(free_at, time.monotonic()) + size / BYTES_A_SECOND
            self.grants.put((free_at + ROUND_TRIP, size))
            self.arrivals.append(Arrival(free_at + ROUND_TRIP / 2, size, body))

    def grant(self):
        with contextlib.suppress(OSError):
            while True:
                due, size = self.grants.get()
                time.sleep(max(0, due - time.monotonic()))
                self.home.send(credit(size))

    def all_until_quiet(self):
        count = None
        while count != len(self.arrivals):
            count = len(self.arrivals)
            time.sleep(2)

        return list(self.arrivals)


@dataclasses.dataclass
class Outcome:
    move_after: float  # seconds from the last step to the answer to the workstation's Q
    relay_time: float = 0  # seconds of processor time that the relay used until then
    picture_after: float = 0  # seconds from the last step to the last frame
    oldest: float = 0  # how many seconds old the viewer's marker ever was
    longest_pause: float = 0  # seconds without a frame, until the workstation's Q was answered
    size: int = 0  # bytes of picture
    copies: int = 0


def processor_time(process):
    with open(f"/proc/{process.pid}/schedstat") as counts:
        return int(counts.read().split()[0]) / 1e9


def draw(size, step_of, count, rate=None, is_watched=True, port=PORT):
    """Draws `count` steps on a fresh relay, `rate` a second or else all at once."""
    start = [screen(*size), fill(0, 0, *size, WHITE)]
    steps = [step_of(*size, step) for step in range(1, count + 1)]
    with running_relay(port) as relay:
        office, home = sign_in_both(port)
        home.send(pointer(3, 3))
        office.send(*start, b"Q")
        office.receive()
        home.send(pointer(4, 4))
        line = Line(home) if is_watched else None
        time.sleep(0.5)

        began, time_before = time.monotonic(), processor_time(relay)
        due = [began + (at / rate if rate else 0) for at in range(count)]
        for at, step in zip(due, steps):
            if rate:
                time.sleep(max(0, at - time.monotonic()))
            office.send(*step)

        office.send(b"Q")
        assert office.receive() == pointer(4, 4)
        outcome = Outcome(move_after=time.monotonic() - due[-1])
        outcome.relay_time = processor_time(relay) - time_before
        arrivals = line.all_until_quiet() if line else []
        office.close()
        home.close()

    if not is_watched:
        return outcome

    sent = [arrival.body for arrival in arrivals]
    drawn = start + [body for step in steps for body in step]
    assert picture_after(sent) == picture_after(drawn), "the pictures differ"
    outcome.picture_after = arrivals[-1].time - due[-1]
    outcome.size = sum(arrival.size for arrival in arrivals)
    outcome.copies = sum(body.startswith(b"C") for body in sent)

    answered = due[-1] + outcome.move_after
    times = [began] + [at for at, _, _ in arrivals if began < at < answered] + [answered]
    outcome.longest_pause = max(later - earlier for earlier, later in zip(times, times[1:]))

    # A marker is out of date from when the next step is due.
    shown = 0
    for arrived, _, body in arrivals:
        if arrived > began and body[:1] in b"FBR" and body[1:5] == bytes(4) and shown < count:
            outcome.oldest = max(outcome.oldest, arrived - due[shown])
            shown = int.from_bytes(body[10:13] if body[:1] == b"R" else body[9:12], "big")

    return outcome
