# Notes

## Open question
- Is it all right that watching still lowers the fastest scrolling that the relay keeps up with, by about a tenth for a log and up to 30% for a floor plan? Rule 14 holds below that. Some of it is the picture's turn each second. The rest is checking, at each step, whether a waiting tile has come right. That could go if a tile that scrolls to right and back to wrong may keep its place in line.

## What must always hold
1. When the workstation goes quiet, my picture becomes identical to it, pixel for pixel.
2. I'm never told to copy from a part of my picture that's out of date, whichever tile's turn it is.
3. My clicks and keys reach the workstation once each, in the order that I made them.
4. My connection isn't spent on painting that has since been painted over.
5. What's near my pointer arrives first, apart from a bounded share for the tiles that have waited longest.
6. I'm never sent more than I said my connection can take.
7. Nobody sees, paints, clicks or types on my screen without its token.
8. However long the workstation goes on drawing, every wrong tile gets its turn, so long as I go on granting credit.
9. A move never arrives before a click or key that I made earlier, or after one that I made later, and the workstation that keeps asking ends up with my latest position.
10. No key stays down once my connection has gone, and the relay never lets go of one that I pressed on a connection that's still alive. Bytes that make no whole message don't keep a key down.
11. Each compressed frame unpacks to one well-formed block or run message, with exactly the workstation's colors.
12. A viewer connection that hasn't asked for compression is never sent `Z`, and sees no change.
13. A workstation that has caught up holds just the keys that I hold, even after it reconnects, unless the relay has restarted.
14. Watching doesn't make the relay fall behind my workstation.

## Other rules
- Nearness is measured to 32-pixel tiles. A tile needs the copies that put its wrong pixels right, so one that's right needs none. Any other copy goes ahead of the tile whose turn it is only if that tile's painting, or a copy that it needs, would overwrite its source.
- While the workstation keeps spoiling nearer tiles, so that farther ones go on waiting, about a quarter of the picture's bytes go to the tiles that have waited longest. Over a long run that's a fifth to a third. The share begins when something is sent that was drawn after a tile, still waiting, had been passed over.
- A tile has waited since the drawing that made it wrong. Painting it again or moving the pointer doesn't change that, and among equals the nearest goes first. For a new viewer, all have waited equally long.
- No share is saved up. At most 16,000 bytes go out of turn after any one drawing. If all the drawing was done before any of it was sent, none do.
- Where the two clash, the 16 KB stands and the fifth gives way. If over about 64 KB goes out between one drawing and the next, the oldest tiles can get under a fifth. They still get their turns.
- Once the share has spent 3,083 bytes on copies in a row, it paints the oldest tile, even if a copy would do.
- A valid copy may be sent as painting: if it's under 64 pixels, if it has been cut into slivers, or if more than 32,768 are waiting. Its edge may be trimmed to a tile where the source is partly out of date.
- A source is up to date if the viewer has the right pixels there, even by chance. So a scroll of a mostly white plan may come with many small copies.
- While the relay has a backlog of the workstation's messages, it reads those first. The picture then gets about 4 KB at a time, in a hundredth of the relay's time, but at least once a second. Confirmations don't wait for that.
- Once a frame hasn't fitted the viewer's credit, no more of the picture is sent until its next grant, even if a later frame would fit. Asking for compression isn't a grant.
- Once a viewer has sent `Z`, its blocks and runs are compressed one by one until its connection ends, whatever the workstation does. One that would then be over 3,083 bytes goes plain. Smaller ones are compressed even if that adds 12 bytes.
- Credit, the share and its 16,000 bytes all count a compressed frame at the size that's sent.
- Clicks and keys never expire. With 65,536 of them unconfirmed, the picture gives way: it stops once the viewer's credit runs out, until one is confirmed.
- A desk has one viewing device at a time.
- A workstation's `S` blanks the viewer, even when it's only reconnecting, and the whole picture is sent again.
- Keys are numbered with clicks, follow all their rules, and steer the picture as they do. Both reach the workstation unchanged, even a repeated press, the release of a key that isn't down, or one outside the screen.
- The workstation is sent one move when it has asked, however often it asked. That's the position in the connected viewer's latest move, click or key. It waits for every click, key and `U`, and until it differs from the last position that this workstation connection was sent.
- If a viewer's connection ends with a key down, the workstation is sent `U`, "let go of all keys", after the last click or key accepted. Each new workstation connection is sent it again, until a later number is confirmed. It counts toward neither the 1,024 nor the 65,536. A held button causes none.
- A viewer with a key down is closed as `silent` after 3 seconds without a whole message, not counting time when 65,536 are unconfirmed. That goes by what it sends, even if it has stopped reading.
- A viewer that grants more than the network holds has its clicks, keys and moves wait behind the picture, except while it has a key down.
- A workstation lets go of all keys by itself when its own connection ends. So a relay that's stopping doesn't wait to send it `U`. Its next connection begins with a `D` for each key that the confirmed clicks, keys and `U`s have left down.
- A screen is only refused for lack of memory if it has more pixels than the desk's present one, and then the picture stays as it was. One that's been accepted takes any valid frame. If memory still runs out, as waiting copies and clicks can make it, the end that needed more is told `try_later`.
- Nothing is saved. After a restart, the picture and any unconfirmed clicks and keys come from the two ends again.
