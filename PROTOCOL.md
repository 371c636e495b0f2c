# The protocol

A *desk* has one workstation and one viewer, which both connect to the relay over TCP.

Each message is a frame: a 2-byte size, and then that many bytes. The first of those is a letter
that says what the message is. Numbers are unsigned and big-endian, and `name:2` below is a number
of two bytes.

## Signing in

| Message | Fields | Sent by |
|-|-|-|
| `W` workstation | `handled:8 token` | the workstation, first |
| `V` viewer | `token` | the viewer, first |
| `O` welcome | `last_click:8` | the relay, in answer |
| `X` goodbye | `reason` | the relay, before it closes the connection |

The first frame's size can be up to 1,024. Its token says which desk is meant. A viewer can sign in
once its workstation has done so, even if the workstation has left since. A new connection replaces
the desk's earlier one of the same kind.

| Reason | Meaning |
|-|-|
| `bad_token` | The token is unknown, or is for the other end. |
| `bad_message` | A frame is malformed, or isn't one that this end may send. |
| `bad_click` | A click or key is out of sequence, or the workstation has confirmed one that it was never sent. |
| `off_screen` | A drawing reaches outside the screen. |
| `no_workstation` | The desk's workstation hasn't signed in since the relay started. |
| `replaced` | A newer connection has taken this one's place. |
| `silent` | The viewer has a key down, and has sent no whole message for 3 seconds. |
| `try_later` | The relay is full, short of memory or stopping, or this address has tried too many wrong tokens. |

## The picture

An `area` is `x:2 y:2 width:2 height:2`, in pixels from the top left. A `color` is three bytes: red,
green and blue. A screen can be up to 8192 pixels on a side, and an area that reaches beyond that is
malformed.

The workstation sends these to the relay, and the relay sends them to the viewer. Each takes effect
in turn.

| Message | Fields | Meaning |
|-|-|-|
| `S` screen | `width:2 height:2` | Start again with a black screen of this size. |
| `F` fill | `area color` | Fill the area. |
| `B` block | `area color…` | Set the area's pixels, row by row. Split a block that's too large for a frame. |
| `R` runs | `area (count:1 color)…` | The same, with each color repeated `count` times. A run may go on into the next row. |
| `C` copy | `area x:2 y:2` | Give the area the pixels that were in the same-sized one at x, y. They may overlap. |

The viewer sends these to the relay.

| Message | Fields | Meaning |
|-|-|-|
| `M` credit | `bytes:4` | The relay may send this many more bytes of drawing. |
| `P` pointer | `x:2 y:2` | The pointer is here, which may be off the screen. |
| `Z` compress | none | Compress blocks and runs from now on, as described below. |

The viewer sets the pace. It starts with no credit, and each frame of the picture costs its whole
size, with the two bytes in front. The largest that the relay sends is 3,083 bytes. So a viewer
should grant what its connection carries in one round trip, but at least that much, and then grant
again whatever it receives. More than that only queues up old pictures in the network, and once the
network is full, the viewer's clicks and moves wait too, unless it has a key down. Unspent credit has
to fit in four bytes.

While the relay is behind with the workstation's drawings, it reads those first. The picture may then
pause for a second at a time, even with credit to spare.

A viewer's picture always begins with `S`, which is 0 by 0 until the workstation has sent one. The
pointer is at the top left until the viewer says otherwise.

The relay keeps the picture when the workstation leaves, but the last drawings may have been lost on
the way. So a workstation begins each connection with `S`, and paints its whole screen.

## A compressed picture

| Message | Fields | Goes from |
|-|-|-|
| `Z` compressed | `stream` | the relay to a viewer that has asked |

A viewer asks by sending `Z` with no fields, at any time after signing in. There's no answer, and
asking again changes nothing. The request lasts until that viewer's connection ends, even if the
workstation reconnects or starts a new screen. It doesn't blank the picture, send any of it again, or
count as a grant.

From then on, the relay sends blocks and runs as `Z` frames. `stream` is one whole stream in the zlib
format (RFC 1950), with no preset dictionary. It unpacks to exactly one `B` or `R` message, with its
letter and without its size. Each frame unpacks by itself, and its exact bytes aren't fixed. It costs
the credit of its own size, and not that of what it unpacks to.

The viewer still has to understand every plain message:

- Screens, fills, copies, confirmations and goodbyes stay plain.
- So does a block whose `Z` frame would be over 3,083 bytes, as a 32 by 32 one of noise would be.
- Plain blocks and runs may already be on their way when it asks.

`Z` from a workstation is `bad_message`, and so is a viewer's `Z` with anything after the letter.

## Clicks and keys

| Message | Fields | Goes from |
|-|-|-|
| `K` click | `number:8 x:2 y:2 button:1 press:1` | the viewer to the workstation |
| `T` key | `number:8 x:2 y:2 key:2 press:1` | the viewer to the workstation |
| `H` handled | `number:8` | the workstation to the viewer |

`press` is 1 for a press and 0 for a release. The two ends agree on what `button` means. A click also
moves the pointer. `H` confirms every click up to that number. None of these messages costs credit.

Keys and clicks share one sequence of numbers, and all that this page says of clicks covers both
together. The two ends agree on what `key` means, and x, y is where the pointer was. Repeated presses
are passed on, and so are releases of keys that aren't down.

A desk's clicks are numbered from 1 to at most 2^56, with no gaps. That's what carries them across
broken connections, and restarts of the relay:

- The workstation signs in with the number of the last click that it handled, and is sent those after
  it. If it has no record, it says 0, and is sent all that it hadn't confirmed.
- The viewer keeps each click until it's confirmed. After a welcome, it goes on from `last_click` + 1,
  beginning with any later clicks that it has kept. If the relay has restarted and the workstation had
  no record, `last_click` is 0 again, and the viewer has to renumber those clicks from 1.
- The numbers are for one viewing device at a time. A device that returns after another has clicked
  can't tell whether its own unconfirmed clicks arrived.
- The workstation is sent at most 1,024 clicks beyond the last that it has confirmed.
- The relay holds 65,536 unconfirmed clicks, and they never expire. While it has that many, it goes on
  sending to the viewer, but reads nothing from it, not even credit. A viewer that holds back its
  65,536th never meets this.

## Moves

| Message | Fields | Goes from |
|-|-|-|
| `Q` next move | none | the workstation to the relay |
| `P` pointer | `x:2 y:2` | the relay to the workstation, in answer |

The answer is one `P`, with the latest position that the viewer gave in a `P`, `K` or `T`, even if
that's off the screen. It goes as soon as all of these are true:

- No click, key or `U` is still to be sent on the workstation's connection.
- A viewer is connected, and has given a position on its present connection.
- That position isn't the last one that the workstation's connection was sent, in a `P`, `K` or `T`.

So a busy workstation skips old moves. Several `Q`s before an answer count as one, and a `Q` ends with
its connection. Moves have no number, and cost no credit. After a welcome, a viewer should send the
clicks that it has kept before any `P`, or the move could overtake them.

## Letting go of keys

| Message | Fields | Goes from |
|-|-|-|
| `U` let go of all keys | `number:8` | the relay to the workstation |

A key is *down* from an accepted press until an accepted release of that key on the same viewer
connection. If that connection ends with any key down, for whatever reason, including being replaced,
the workstation is sent `U`. A held button causes none, since letting go would drop what's being
dragged.

- The number is that of the last click or key accepted. `U` comes after that one and before the next,
  and doesn't count toward the 1,024 or the 65,536.
- It's kept until a later number is confirmed. Until then, each new workstation connection is sent it
  again, in its place.
- A restarted relay knows of no keys. So a workstation should also let go of all keys when its own
  connection breaks or is closed.

A line often dies without closing. So a viewer that has a key down, and sends no whole message for 3
seconds, is sent `X` `silent` and closed. It can send `M` 0 each second to stay connected. Time when
the relay reads nothing because 65,536 are unconfirmed doesn't count. With no key down, a viewer may
be silent for hours.

## Holding keys again

| Message | Fields | Goes from |
|-|-|-|
| `D` hold this key again, without typing it | `key:2` | the relay to the workstation |

The viewer may still be holding a key that a workstation let go of when its connection ended. So
straight after its welcome, a workstation connection is sent one `D` for each key that the confirmed
clicks and keys have left down, lowest key first. Its sign-in counts as confirming. The clicks, keys
and `U`s that it's owed follow as usual.

- A `U` numbered at or below the last confirmed number has let go of the keys before it, so they get
  no `D`.
- `D` has no number, isn't confirmed, and counts toward no limit.
- Buttons get none, and a restarted relay knows of no keys.
- `D` from either end is `bad_message`.
