# Notes

## What must always hold
1. When the workstation goes quiet, my picture becomes identical to it, pixel for pixel.
2. I'm never told to copy from a part of my picture that's out of date, whichever tile's turn it is.
3. My clicks and keys reach the workstation once each, in the order that I made them.
4. My connection isn't spent on painting that has since been painted over.
5. What's near my pointer arrives first, apart from a bounded share for the tiles that have waited longest.
6. I'm never sent more than I said my connection can take.
7. Nobody sees, paints, clicks or types on my screen without its token.
8. However long the workstation goes on drawing, every wrong tile gets its turn, so long as I go on granting credit.
9. A move never arrives before a click or key that I made earlier, or after one that I made later, and the workstation that keeps asking ends up with my latest position.
10. A workstation that has caught up holds just the keys that I hold, even after it reconnects, unless the relay has restarted. So no key stays down once my connection has gone, and the relay never lets go of one that I pressed on a connection that's still alive. Bytes that make no whole message don't keep a key down.
11. I'm only sent compressed frames on a connection that has asked for them. Each unpacks to one well-formed block or run message, with exactly the workstation's colors.
12. Watching doesn't make the relay fall behind my workstation, up to the rates that README.md gives with a viewer.

## Other rules
- A tile needs the copies that put its wrong pixels right, so one that's right needs none. Any other copy goes ahead of the tile whose turn it is only if that tile's painting, or a copy that it needs, would overwrite its source.
- A valid copy may be sent as painting if it's under 64 pixels, or has been cut into slivers. Its edge may be trimmed to a tile where the source is partly out of date.
- A source is up to date if the viewer has the right pixels there, even by chance. So a scroll of a mostly white plan may come with many small copies.
- A tile has waited since the drawing that made it wrong. For a new viewer, all have waited equally long.
- The share is never saved up, and its limit of 16,000 bytes after a drawing outranks its fifth. So if over about 64 KB goes out between one drawing and the next, the oldest tiles can get under a fifth, though they still get their turns. Once the share has spent 3,083 bytes on copies in a row, it paints the oldest tile, even if a copy would do.
- Behind a backlog, the picture gets about 4 KB at a time, in a hundredth of the relay's time, but at least once a second.
- Once a frame hasn't fitted the viewer's credit, no more of the picture is sent until its next grant, even if a later frame would fit.
- A workstation's `S` blanks the viewer, even when it's only reconnecting, and the whole picture is sent again.
- A screen is only refused for lack of memory if it has more pixels than the desk's present one, and a refusal doesn't touch the picture.
- A click or key outside the screen is passed on like any other.
- A relay that's stopping doesn't wait to send `U`, since the workstation lets go of all keys by itself.
