# Reviews

## 2027-01-08, at f751930

One small bug. I found no wrong pixel, outdated copy, lost click or crash.

### What I tried
All of it was against the built relay, over TCP, with two ends written from PROTOCOL.md.

- 880 random sessions of fills, blocks, copies, new screens, new viewers, `Z` and odd grants, with
  each frame checked against the workstation's screen and the credit, and unpacked by Python's zlib.
- Scrolls in eight directions on the least credit, with dots, lines and a toolbar on them, and a
  dragged window. The share under seven kinds of animation, plain and compressed.
- 20,874 clicks and keys through broken connections, replaced viewers and killed relays. Up to 40,000
  more keys behind a full queue, from a viewer that then closed its sending side.
- Wrong tokens, malformed frames, messages in the same packet as the sign-in, 300 stalled strangers
  on a full listener, 200 seconds of silence and a 37-second flood of fills.
- Stamped, flipped and shredded screens up to 8192 by 8192, and screens that are rotated or shuffled
  close to the memory limit.

### Bugs
1. **A viewer that trickles an unfinished frame keeps its key down past the 3 seconds.** It takes a
   faulty viewer, such as one whose frames have got out of step, since every real message is short.
   - Input: both ends sign in. The viewer sends `T` 1, a press of key 1, and the workstation gets it.
     The viewer then sends the bytes `ff ff`, and one more byte every 8 ms.
   - Right answer: after 3 seconds the viewer gets `X` `silent`, and the workstation gets `U` 1.
     NOTES.md and PROTOCOL.md both say so of a viewer with a key down that sends no *whole* message.
   - What it did: there was no `U` in 30 seconds. It came only once the bytes stopped. A byte every
     2 ms does the same. With one every 50 ms, both messages came at 3.01 seconds.

### For the owner to decide
These follow the documents, but could hurt a user. I saw each of them.

- **A held key is lost when the workstation reconnects.** The viewer presses Shift, and the
  workstation confirms it. The workstation's connection breaks, so it lets go of all keys, and it signs
  in again. The viewer still holds Shift, and clicks. The workstation gets just the click, and the
  viewer is told nothing, so a Shift-click acts as a plain one. Should held keys be pressed again?
- **With two devices, a lost click looks delivered.** A second device replaces the first, whose click 1
  is never accepted, and sends a click 1 of its own. When the first returns, it's welcomed with 1 and
  sent `H` 1. README.md names this limit.
- **A viewer that grants too much holds up its own clicks.** One granted 1 GB for a 3840 by 2160 photo,
  and stopped reading. Its click hadn't arrived 10 seconds later, and came once it read again.
