# Remote Drawing Screen

This is a TCP relay for someone who works on an office machine from home, over a connection that's
too slow for everything that its screen does. The office machine is the *workstation*, and the one at
home is the *viewer*. Together they make a *desk*, and one relay can serve many desks.

The workstation sends fills, blocks of pixels and copies as fast as it likes. The relay discards
painting that has been covered, merges scrolls, and keeps the parts of each copy that are valid for
what the viewer really has. It sends only as many bytes as the viewer has granted as *credit*, and
starts at the viewer's pointer.

The relay also carries the viewer's clicks and keys back, and the pointer's latest position whenever
the workstation asks. If the viewer's line drops while a key is down, the workstation is told to let
go. If the workstation reconnects, it's told to hold the key again.

This project is only the relay. [PROTOCOL.md](PROTOCOL.md) has what you need to write the two ends,
and [NOTES.md](NOTES.md) lists the rules that must always hold.

## Running it

    stet build
    export WORKSTATION_TOKENS=ann:office-0123456789 VIEWER_TOKENS=ann:home-0123456789ab
    tmp/main --listen 127.0.0.1:5900

Each variable holds `desk:token` pairs, with commas between them. Make real tokens from 16 random
bytes, and keep them under 1,000 characters. Nothing is encrypted, and a flood of connections can
keep others from signing in, so cross the Internet through a VPN or an SSH tunnel.

To try it, save this program and run it with `python3` while the relay is running. Its workstation
paints the screen 200 times, and its viewer is sent just one fill.

```python
import socket, struct

def send(end, body):
    end.write(struct.pack(">H", len(body)) + body)
    end.flush()

def receive(end):
    return end.read(int.from_bytes(end.read(2), "big"))

def sign_in(hello):
    end = socket.create_connection(("127.0.0.1", 5900)).makefile("rwb")
    send(end, hello)
    assert receive(end).startswith(b"O")
    return end

office = sign_in(b"W" + bytes(8) + b"office-0123456789")
home = sign_in(b"V" + b"home-0123456789ab")

send(office, b"S" + struct.pack(">2H", 64, 48))
for red in range(1, 201):
    send(office, b"F" + struct.pack(">4H3B", 0, 0, 64, 48, red, 0, 0))

input("Press Enter to give the viewer some credit. ")
send(home, b"M" + struct.pack(">I", 4096))
print(struct.unpack(">c2H", receive(home)))    # (b'S', 64, 48)
print(struct.unpack(">c4H3B", receive(home)))  # (b'F', 0, 0, 64, 48, 200, 0, 0)
```

To check a change, run `stet prove --thorough`, and then `stet test --thorough --scripts`. The two
scripts in slow/ go by the clock, so run them by hand on an idle machine, as their first lines say.

## What's proved, and what's only tested

The proofs cover what a desk does with each message, and the bytes that it gives a connection to send.
They trust the network and Stet's listener and zlib, and suppose that both ends follow PROTOCOL.md.

Every rule below also depends on these, which are only tested:

- An end that behaves is let in, and isn't closed without cause.
- A connection reads all of its input in order, and goes on sending whenever there's something to send.
- When a workstation signs in, its desk is told so, and is given the last click that it handled.
- A desk is told when its workstation has a backlog, and when that's gone. The picture's rests end.

The rules use a few words of their own:

- A *tile* is a square of 32 by 32 pixels. It's *wrong* while the viewer's differs from the
  workstation's.
- The *share* is the part of the picture's bytes that goes to the tiles that have waited longest, and
  not to the nearest.
- A workstation has a *backlog* while the relay hasn't read all that it has sent. The picture then
  *rests* between short batches.
- A *let-go* is the message `U`, which tells the workstation to let go of all keys.

### The pictures end up identical

It's proved that each drawing that a desk accepts changes exactly the pixels that it should. Once the
workstation is quiet, sending comes to an end, and the frames that the viewer was sent draw the
workstation's screen. That's for a viewer that grants at least 3,083 bytes, and then whatever it
receives. However busy the workstation is, each chance to send carries some of the picture, unless
nothing is wrong, the relay is waiting for credit, or the picture is resting behind a backlog.

It's only tested that the picture goes on after the queue of clicks has been full.

### No copy has an outdated source

It's proved that when the viewer gets a copy, its source holds exactly what its target should now
show. That's because each copy is checked just before it's sent, and one that fails is cut down or
painted. It's also proved that a new viewer is sent a screen before any drawing.

It's only tested that copies are found and merged, that they save bytes even if a scroll has been
drawn on, and that they're ordered so as not to spoil each other.

### Covered painting isn't sent

It's proved that every pixel that's sent has the color that the workstation last gave it, and that
each drawing puts some pixel right.

### The pointer's area goes first

It's proved that, outside the share, each fill or block puts right the wrong tile that's nearest to
the viewer's last move, click or key. The share is at most a quarter of the picture's bytes, and at
most 16,000 of them after any one drawing. It only begins once newer drawing has been sent ahead of a
tile that was already left waiting.

Which copies go ahead of that painting is only tested. So is the rule that the share gets nothing if
all the drawing came before any was sent.

### Every wrong tile gets its turn

It's proved that a tile keeps its place in line for as long as it's wrong. Each fill or block in the
share puts right the tile that has waited longest, or the nearest of several.

It's only tested that the turn does come while the workstation goes on drawing or scrolling, and that
the share is then at least a fifth over a long run.

### No more is sent than fits

It's proved that credit starts at zero, grows by just what's granted, and pays for each byte of the
picture. The relay only waits for more before the first grant, or after a frame that didn't fit. No
frame of the picture is over 3,083 bytes.

### Compression changes no pixel

It's proved that a compressed frame unpacks by itself, with Stet's zlib, to just the block or runs
that would have been sent plain. So the other rules hold with it too, in the bytes that are really
sent. Once a viewer has asked, each of its blocks is compressed unless that would be over 3,083 bytes,
and nothing else is. Asking changes nothing else, and a viewer that hasn't asked gets only plain
frames.

It's only tested that another zlib, Python's, unpacks the frames too, how much compression saves, and
that it adds 12 bytes at most.

### Watching doesn't hold up the workstation

It's proved that the picture is held back just while the desk has a backlog and the picture hasn't
rested, and that a confirmation of clicks never is.

How long a rest lasts is only tested. So are all the times and sizes under [Scrolling](#scrolling),
and that a burst takes at most half again as long with a viewer.

### Clicks and keys arrive once, in order

It's proved that a desk accepts the next click or key, and keeps it unchanged and in order until the
workstation confirms it, whatever else either end does. The desk sends them with no gap, up to 1,024
ahead of the confirmations. Once it's told of a new workstation connection, it resumes after the last
one confirmed. The viewer is never told too early that one is handled.

The whole trip is only tested, through broken connections, a full queue, racing viewers and a killed
relay.

### Moves keep their place

It's proved that a move carries the connected viewer's latest position. It's sent just when the
workstation has asked, every click, key and let-go has gone before it, and that position isn't the
last one that this connection was sent. A workstation that has asked is only left with an older one
while over 1,024 clicks and keys are unconfirmed.

The whole trip, while both ends talk at once, is only tested.

### No key is stuck, or let go too soon

It's proved that a workstation that stays connected and catches up holds just the keys that are down
on the viewer's present connection, and none once that has ended or been replaced. A let-go is only
added at such an ending, and only if a key was down. It's sent in its place among the clicks, and
again on each new connection until a later number is confirmed.

It's also proved that a viewer is only closed as silent if it has a key down and the queue has room.
Once its 3 seconds are over, the next wait for it needs a whole frame to go on.

It's only tested that a silent viewer is closed, even on a full network, and that its 3 seconds run
from its last whole message, or from when a full queue has room again. It's only tested too that a
message which waited for a busy relay counts.

### A held key outlasts a reconnection

A workstation lets go of all keys by itself when its connection ends. It's proved that its next
connection is first told to hold each key that the confirmed clicks, keys and let-gos have left down,
once each and lowest first, and no other. So the rest of the queue finds it holding what it would have
held had it stayed.

The whole trip is only tested, and so is the rule that a workstation which obeys all that it's sent
ends up with the viewer's keys.

### A desk needs its token

It's proved that a connection only joins the desk and the end that its token was verified for. It
can't change another desk, and what its desk answers doesn't depend on any other. Once it has been
replaced, it can change nothing and is only told so.

Reading the tokens from the environment and verifying one are only tested. So is the rule that a
stranger who stalls gives way to a newcomer.

### Messages, numbers and memory

It's proved that each message is written as PROTOCOL.md lays it out, that all those the relay sends
fit in a frame, and that every well-formed frame from either end is read as the message that it stands
for. No index or sum in the relay's own code goes out of range, apart from the 64-bit counts of
connections and drawings, which are checked at run time.

It's only tested that malformed frames are refused, that a desk can always keep the size it has and
draw anything on it, and that an end gets a goodbye when memory runs out.

### What isn't checked

It's neither proved nor tested that no goodbye lands inside a half-written frame when memory runs out.
Nor is it proved or tested that a viewer's keys are let go after a panic in its connection.

## Limits

Nothing is saved. After a restart, the picture and any unconfirmed clicks and keys come from the two
ends again.

A desk has one viewing device at a time. A device that returns after another has clicked can't tell
whether its own unconfirmed clicks arrived.

A viewer has to send a whole message at least every 3 seconds while it has a key down, or it's closed.

A desk holds up to 65,536 unconfirmed clicks and keys. With that many, no grant is read until the
workstation confirms one, so the picture stops once its credit runs out.

Marks cut a scroll into many copies, and up to 32,768 can wait. Beyond that, the smallest are painted.
A screen of 1920 by 1080 can't reach the limit. There, a photo that's scrolled by 8 pixels costs 50 KB
with 50 dots on it, 77 KB with 500 and 424 KB with 2,000.

A screen can be up to 8192 pixels on a side. A desk takes 12 to 15 bytes of memory for each pixel, or
27 MB at 1920 by 1080, and keeps it until the relay stops. Thousands of waiting copies took 7 MB more
at that size. A screen that's been accepted takes any valid frame. If memory still runs out, as
waiting copies and clicks can make it, the end that needed more is told `try_later`.

All desks share one core and the same memory. So one desk can tell that another is busy, or has too
large a screen to leave room for its own.

## Measurements

### Scrolling

The relay reads what the workstation has drawn before it works on the picture, so a burst skips its
outdated steps. These are the steps a second that it kept up with, scrolling nearly the whole screen,
with a viewer on a line of 2 Mbit/s and 40 ms. slow/scroll_times.py measured them on one core of a
shared machine, where they drift by a third from run to run. It times a burst, and then checks that
steady scrolling at four fifths of that rate leaves the viewer under 2 seconds behind.

| Screen | What scrolls | With no viewer | With one |
|-|-|-|-|
| 1920 by 1080 | a log, by 16 pixels | 500 to 790 | 560 to 690 |
| 1920 by 1080 | a floor plan, by 8 | 420 to 560 | 380 |
| 3840 by 2160 | a log, by 16 pixels | 105 to 140 | 110 to 140 |
| 3840 by 2160 | a floor plan, by 8 | 80 to 130 | 70 to 105 |

At 60 steps a second and 3840 by 2160, the picture by the pointer was about a second old at most, and
all of it was right within a second of the last step. In runs side by side, a burst took about 1.1
times as long with a viewer for the log, and 1.2 to 1.4 for the plan.

Each update during such a scroll takes a new search for copies, and carries one grant at most. At
3840 by 2160, that came to between 50 and 150 KB a second, from grants of 16,000 bytes. A plan with
three times the lines needs 220, and was finished about 3 seconds after the last step.

### Compression

A viewer that sends `Z` gets its blocks and runs compressed with zlib, each by itself. This is what it
costs to open a screen of 1920 by 1080:

| Picture | Plain | Compressed |
|-|-|-|
| The tests' floor plan, of thin lines on white | 246 KB | 88 KB |
| Diagonal hatching all over | 2,096 KB | 94 KB |
| Two colors at random | 4,164 KB | 679 KB |
| Noise | 6,243 KB | 6,244 KB |

That took the relay 10 to 50 ms more. A block that doesn't shrink costs up to 12 bytes more, and one
that would then be over 3,083 bytes stays plain.

### How long a click waits

A click, key or move waits while the relay searches for copies, and so does another desk's drawing.
slow/click_waits.stet times clicks for ten hard patterns. These are the longest waits in several runs.
The worst pattern is a screen of small pieces that have all been shuffled.

| Screen | A scroll with 2,000 dots | The worst pattern |
|-|-|-|
| 1920 by 1080 | 0.05 s | 0.2 s |
| 4096 by 4096 | 0.24 s | 0.83 s |

At the largest size, 8192 by 8192, the shuffle took 2.6 s.

## The code

A message passes through these files in src/:

| File | What it does |
|-|-|
| main.stet | It reads the settings and listens. |
| talk.stet | It runs one connection, and rest.stet tells it when to hold the picture back. |
| wire.stet | It reads and writes messages. |
| relay.stet | It finds the connection's desk. |
| desk.stet | It says what each message does. Its parts, viewer.stet and workstation.stet, say what each end is sent. |
| clicks.stet | It holds the clicks, keys and let-gos on their way to the workstation. |
| mirror.stet | It works out what the viewer's picture needs next. |

mirror.stet relies on these:

| File | What it does |
|-|-|
| changes.stet | It draws on the workstation's screen, and finds the tiles that change. |
| share.stet | It says whether it's the turn of the nearest tile or the oldest. |
| damage.stet, waits.stet | They find the nearest tile, and the oldest. |
| copies.stet | It chooses a copy. origins.stet finds the copies, and schedule.stet orders them, with rect_index.stet. |
| paint.stet | It chooses a fill or a block for whatever isn't copied. |
| geometry.stet, tile.stet, grid.stet, picture.stet, run_list.stet | They define areas, tiles, pictures and drawings. |

layout.stet and replay.stet restate PROTOCOL.md for the claims: one gives a message's bytes, and the
other what a viewer draws. src/proofs/ has the longer arguments, such as catching_up.stet and
privacy.stet.

The tests are in four places:

- src/scenes/ runs the whole relay on a simulated network, with a file for each subject. Its helpers
  are in src/main.tests.
- The other .tests files in src/ each test the module of the same name. canvas.tests is a slow model
  of a screen, which they share. test/samples.stet builds their clicks, keys and copies.
- The scripts in test/ try the built relay. run.stet tries its largest sizes, memory.py nearly fills
  it, frozen.py holds it up, scrolling.py sends it bursts of drawing, and compressed.py unpacks its
  largest picture with Python's zlib. They play the two ends with ends.stet, clients.py and
  scrolling_ends.py.
- The scripts in slow/ time clicks and scrolling by the clock.
