# Remote Drawing Screen

A TCP relay between a workstation and a viewer on a slow connection. The workstation sends fills,
pixel blocks and copies as fast as it likes. The relay discards painting that has been covered,
merges scrolls, and keeps the parts of each copy that are valid for what the viewer really has. It
sends what fits, starting at the viewer's pointer, and carries her clicks back.

This is only the relay. [PROTOCOL.md](PROTOCOL.md) has what you need to write the two ends.

## Running it

    stet build
    export WORKSTATION_TOKENS=ann:office-0123456789 VIEWER_TOKENS=ann:home-0123456789ab
    tmp/main --listen 127.0.0.1:5900

Each variable holds `desk:token` pairs, with commas between them. Make real tokens from 16 random
bytes. Nothing is encrypted, so cross the Internet through a VPN or an SSH tunnel.

Here a workstation paints its screen 200 times, and the viewer is sent one fill:

```python
import socket, struct

def send(end, body):
    end.write(struct.pack(">H", len(body)) + body)
    end.flush()

def receive(end):
    return end.read(int.from_bytes(end.read(2), "big"))

def sign_in(hello):
    end = socket.create_connection(("127.0.0.1", 5900)).makefile("rwb")
    send(end, hello)
    assert receive(end).startswith(b"O")
    return end

office = sign_in(b"W" + bytes(8) + b"office-0123456789")
home = sign_in(b"V" + b"home-0123456789ab")

send(office, b"S" + struct.pack(">2H", 64, 48))
for red in range(1, 201):
    send(office, b"F" + struct.pack(">4H3B", 0, 0, 64, 48, red, 0, 0))

input("Press Enter to give the viewer some credit. ")
send(home, b"M" + struct.pack(">I", 4096))
print(struct.unpack(">c2H", receive(home)))    # (b'S', 64, 48)
print(struct.unpack(">c4H3B", receive(home)))  # (b'F', 0, 0, 64, 48, 200, 0, 0)
```

A desk takes 12 bytes of memory for each pixel, which is 25 MB at 1920 by 1080, and keeps it until
the relay stops. All desks share one core. Under heavy drawing, a click waited up to about 60 ms at
that size, and 1.4 s at the largest, 8192 by 8192.

## What's proved, and what's only tested

The proofs are about the relay's record of the two pictures, and its queue of clicks. Turning
messages into bytes and back, and carrying them between the connections and that record, is only
tested.

| Rule | Proved | Only tested |
|-|-|-|
| The pictures end up identical | Each drawing changes exactly the pixels that it should. Unless the relay is waiting for credit, it has work to do for as long as any pixel differs. | That the work comes to an end. |
| No copy has an outdated source | On the viewer, a copy's source holds exactly what its target should now show. Each copy is checked for this just before it's sent, and one that fails is cut down or painted. | That copies are found and merged, and ordered so that they don't spoil each other. |
| Clicks arrive once, in order | The queue keeps each click that it accepts, unchanged and in order, until it's confirmed. It hands them out with no gap, and a new connection resumes after the last one confirmed. | The whole trip, through broken connections, a full queue, racing viewers and a killed relay. |
| Covered painting isn't sent | Every pixel that's sent has the color that the workstation shows at that moment. | That each message puts some pixel right. |
| The pointer's area goes first | Of the 32-pixel tiles that are waiting, the one that's picked is nearest to the pointer. | That the painting which is sent follows that order. |
| No more is sent than fits | Each byte of picture comes out of the viewer's credit, which can't go below zero. | That credit is added as it's granted. |
| A desk needs its token | | All of it. |

It's also proved that no index or sum in the relay's own code goes out of range, apart from the
64-bit counts of connections. That each message fits in a frame is checked at run time.

## The code

In src/, talk.stet runs a connection, relay.stet finds its desk, and desk.stet says what each message
does. mirror.stet is the core: it asks damage.stet where to work, copies.stet and origins.stet what
can be copied, and paint.stet for the rest. test/run.stet tries the built relay at its largest sizes.
