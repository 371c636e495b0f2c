# Notes

## Open questions
- **Should a busy area under the pointer be allowed to hold up the rest of the screen?** The spec says that the pointer's area goes first, so it always does. A video there that fills the connection leaves the rest as it was, until the video stops or the pointer moves.
- **Should an old click ever expire?** The spec says that none is dropped, so a workstation that comes back after an hour gets the clicks that were made meanwhile.

## What must always hold
1. When the workstation goes quiet, my picture becomes identical to it, pixel for pixel.
2. I'm never told to copy from a part of my picture that's out of date.
3. My clicks reach the workstation once each, in the order that I made them.
4. My connection isn't spent on painting that has since been painted over.
5. What's near my pointer arrives first.
6. I'm never sent more than I said my connection can take.
7. Nobody sees, paints or clicks on my screen without its token.

## Other rules
- Nearness is measured to 32-pixel tiles. A distant copy goes ahead of nearer painting only if that painting, or a nearer copy, would overwrite its source.
- A valid copy may be sent as painting: if it's under 64 pixels, if it has been cut into slivers, or if more than 256 are waiting. Its edge may be trimmed to a tile where the source is partly out of date.
- A source is up to date if the viewer has the right pixels there, even by chance. So a scroll of a mostly white plan may come with many small copies.
- Once a frame hasn't fitted the viewer's credit, no more of the picture is sent until its next grant, even if a later frame would fit.
- Pointer moves only steer the relay. The workstation is sent clicks alone, unchanged, even if one is outside the screen.
- A screen is only refused for lack of memory if it has more pixels than the desk's present one, and then the picture stays as it was.
- Nothing is saved. After a restart, the picture and any unconfirmed clicks come from the two ends again.
