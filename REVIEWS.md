# Reviews

## 2027-01-08, second review, at 79d03bb

Three bugs. The first is one that a user would meet. The code hasn't changed since the review below,
so its bug is still open too.

### What I tried
All of it was against the built relay, over TCP, and in places that the last review left alone.

- Scrolling by the clock, from 1920 by 1080 to 5120 by 2880, and a terminal that prints a long log.
- The largest `R` frames on a relay that's nearly full of screens, with limits of 42 MB to 1 GB.
- Forty desks that ask for a screen at once. The 15 that fitted then drew and clicked together, and
  each got just its own picture and click.
- Which copies go ahead of the painting beside the pointer.
- These showed nothing wrong: click numbers around 2^56, odd and repeated tokens in the environment,
  200 wrong tokens before a right one, a relay frozen for 5 seconds with a key down, room coming in a
  full queue while the network is full too, a full queue for 75 seconds with a key down, 150 seconds
  of packets that all end inside a frame, and a viewer that reads 4 KB a second.

### Bugs
1. **Steady scrolling leaves the viewer over a minute behind, watching pictures that were painted over
   long ago.** The pointer's moves stop for that time too. Clicks still arrive, so she'd be clicking
   on a screen that she can't see.
   - Input: the screen is W by H and white. The viewer's pointer is at 4, 4. It grants 16,000 bytes,
     and then what it receives, as a line of 2 Mbit/s and 40 ms would. For step i, from 1, the
     workstation sends the four drawings below. After the last step it sends `Q`, and goes quiet.
     - `C` to 0, 32, W, H-48 from 0, 48, which scrolls by 16 pixels
     - `F` 0, H-16, W, 16 in white
     - `F` 0, H-12, 20 + 37i mod 600, 8 in black
     - `F` 0, 0, 8, 8 in color i, which shows the step that the viewer has reached
   - Right answer: the last picture and the `P` come within a second or so of the last step, and
     covered painting isn't sent. SPEC.md says that scrolls are merged and covered painting is
     discarded, as does NOTES.md's rule 4. README.md says that the workstation draws "as fast as it
     likes", and its Limits don't mention falling behind. The last picture of the log below costs a new
     viewer just 14.5 KB.
   - What it did, in two runs of each slow case:

     | Screen | Steps | Last frame and `P`, after the last step | Sent in that time |
     |-|-|-|-|
     | 3840 by 2160 | 60 a second for 30 s | 74 and 84 s | 110 KB, with over 700 outdated colors at 0, 0 |
     | 1920 by 1080 | a log of 10,000 lines at once, 570 KB | 102 and 112 s | 1 MB, with over 3,400 |
     | 1920 by 1080 | 60 a second for 30 s | at once | 388 bytes |

     With no viewer, the log still took 25 s. Scrolling a plan by 8 pixels, 60 times a second for just
     10 s, left the viewer 6 s behind at 2560 by 1440, 22 s at 3840 by 2160 and 43 s at 5120 by 2880.
     An `H` came just as late. These times will vary by machine.
2. **On a relay that's short of memory, a screen is accepted, but a valid frame for it cuts the
   workstation off, with no goodbye.** It happens again at each reconnection, so the picture never comes.
   - Input: `STET_MEMORY=60M`. The workstation sends `S` 1920, 1080, and one `R` of 32,537 bytes that
     paints it all white.
   - Right answer: the viewer gets a white screen, as it does if that's sent as 27 `R` frames. NOTES.md
     only lets memory refuse a screen that has grown, and PROTOCOL.md only asks to split a block that's
     too large for a frame. At the least, a relay that's short of memory says `X` `try_later`.
   - What it did: it logged `task stopped: Memory`, and closed the connection with no `X`, three times
     out of three. The viewer stayed black. So it did at 44 and 52 MB, at 128 MB with three such desks,
     and at 180 MB with one of 3840 by 2160 and an `R` of 1,087 rows. I didn't see it at 200 MB or more.
3. **Copies that no nearby tile needs go ahead of the painting beside the pointer.** This is small, and
   the input is contrived.
   - Input: a screen of 1920 by 1080 is black left of x = 320, and noise from there on. The viewer has
     it all, and no credit. For y from 1079 down to 1, the workstation sends `C` to 65 - y mod 2, y,
     1855, 1 from 64 + y mod 2, y - 1. Then it fills 60, 5, 2, 2 with red. The viewer sends `P` 70, 5,
     and grants 1 MB.
   - Right answer: the red fill comes first. The pointer's own tile is still right, so the fill's is the
     nearest wrong one. It needs no copy and overwrites no source, which are NOTES.md's only reasons for
     a copy to go ahead.
   - What it did: all 1,079 copies came first, which is 16 KB.

## 2027-01-08, at f751930

One small bug. I found no wrong pixel, outdated copy, lost click or crash.

### What I tried
All of it was against the built relay, over TCP, with two ends written from PROTOCOL.md.

- 880 random sessions of fills, blocks, copies, new screens, new viewers, `Z` and odd grants, with
  each frame checked against the workstation's screen and the credit, and unpacked by Python's zlib.
- Scrolls in eight directions on the least credit, with dots, lines and a toolbar on them, and a
  dragged window. The share under seven kinds of animation, plain and compressed.
- 20,874 clicks and keys through broken connections, replaced viewers and killed relays. Up to 40,000
  more keys behind a full queue, from a viewer that then closed its sending side.
- Wrong tokens, malformed frames, messages in the same packet as the sign-in, 300 stalled strangers
  on a full listener, 200 seconds of silence and a 37-second flood of fills.
- Stamped, flipped and shredded screens up to 8192 by 8192, and screens that are rotated or shuffled
  close to the memory limit.

### Bugs
1. **A viewer that trickles an unfinished frame keeps its key down past the 3 seconds.** It takes a
   faulty viewer, such as one whose frames have got out of step, since every real message is short.
   - Input: both ends sign in. The viewer sends `T` 1, a press of key 1, and the workstation gets it.
     The viewer then sends the bytes `ff ff`, and one more byte every 8 ms.
   - Right answer: after 3 seconds the viewer gets `X` `silent`, and the workstation gets `U` 1.
     NOTES.md and PROTOCOL.md both say so of a viewer with a key down that sends no *whole* message.
   - What it did: there was no `U` in 30 seconds. It came only once the bytes stopped. A byte every
     2 ms does the same. With one every 50 ms, both messages came at 3.01 seconds.

### For the owner to decide
These follow the documents, but could hurt a user. I saw each of them.

- **A held key is lost when the workstation reconnects.** The viewer presses Shift, and the
  workstation confirms it. The workstation's connection breaks, so it lets go of all keys, and it signs
  in again. The viewer still holds Shift, and clicks. The workstation gets just the click, and the
  viewer is told nothing, so a Shift-click acts as a plain one. Should held keys be pressed again?
- **With two devices, a lost click looks delivered.** A second device replaces the first, whose click 1
  is never accepted, and sends a click 1 of its own. When the first returns, it's welcomed with 1 and
  sent `H` 1. README.md names this limit.
- **A viewer that grants too much holds up its own clicks.** One granted 1 GB for a 3840 by 2160 photo,
  and stopped reading. Its click hadn't arrived 10 seconds later, and came once it read again.
