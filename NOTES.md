# Notes

## Open questions about the spec
None.

## Rules that must always hold
1. Every bit of paper that leaves the forest is in exactly one falling piece, and keeps its color.
2. A piece lands whole: mirrored, shifted by the draft, and with nothing lost over the edge.
3. Pieces land exactly where I was shown before I cut.
4. Paper that's no longer joined to the frame falls, and paper that's still joined stays.
5. A later piece covers an earlier one, and changes nothing else.
6. She never walks through paper above, and below she only stands on grass or ice.
7. Every page can be won in its par.
8. Leaving and coming back changes nothing: every move, snip and undo then does just what it would have done had I stayed.
9. No kill, failed save or second game ever spoils a book that was saved, and a refused file is never changed.
10. Whatever book opens, each bit of paper that's gone from its forest has landed exactly once, and she's somewhere that she may be.
11. One press makes at most one snip, and moves her at most one cell in the forest.
12. A direction key without Shift, or a small letter for one, never cuts, even if it arrives in pieces less than a second apart.
13. A game never overwrites anything but its own book, as it last read or wrote it.
14. With a working disk and no other file in its place, my book has all my play once I've left or suspended the game.

## Other rules
- A piece that the draft would blow off the sheet stops at its edge. It's never clipped or wrapped.
- The player chooses a shape, from a few that each page offers.
- Home is just off the lower sheet's near edge.
- She slides on ice, and can't cross water.
- She drops straight down, and isn't mirrored.
- Par needn't be the fewest snips, and may be beaten.
- Planning a snip needn't be proved to end.
- A piece is mirrored left to right, about the middle of the sheet, and then shifted.
- Paper is joined by the sides of its cells, and not by corners. All four sides of the frame hold it.
- A snip takes only the paper under the shape that's joined, within the shape, to the cell that she faces.
- Loose pieces ride the same gust as the snipped one. They land after it, in reading order, and the edge stops each one separately.
- Each snip uses up one gust, and a page's gusts repeat. There's no limit on snips.
- At the gate she only faces right, and once she's in the forest she can't go back to it.
- She can't cut below. She refuses a step into water or onto the blank sheet, but a drop onto either, or a slide into water, ends the trip until it's undone.
- Shift with an arrow, or a capital `W`, `A`, `S`, `D`, `H`, `J`, `K` or `L`, makes an ordinary snip and steps into the gap, if she's facing paper that way. One undo takes back both. Otherwise it does just what it does without Shift.
- Toward paper that she isn't facing, Shift only turns her, so that the landing is shown before the cut.
- Any other capital does what its small letter does.
- A drop onto ice doesn't start a slide.
- Undo goes back to just before the last snip, drop, soaking, homecoming or restart. It skips ordinary steps.
- Undo and restart leave her shape, its flip and the page's best score as they are.
- A green arrow is about the offcuts as they lie now. She may have to cut her way to it, and those pieces can spoil the way home.
- At the far edge, the hint warns of a bad drop only while no row leads home.
- Every page is open from the start, and keeps its cuts and its best score in the book. A won page shows ●, or ★ for par or better.
- The key that closes the help does nothing else, even if it's `q`.
- A key that arrives in pieces does what it does whole. But if its Esc comes 50 ms or more before the rest, it counts as just Esc.
- While the terminal is too small, the game takes no keys but those that quit.
- A key that's held with Ctrl or Alt does nothing in the game or the help, but Ctrl-H is Backspace, Ctrl-C quits, Ctrl-Z suspends and Ctrl-L redraws.
- In the forest she looks different each way that she faces, even without color. Below, where facing does nothing, it isn't shown.
- The legend's samples of ice look like paper, and not like words: they're the two white papers as they look once they've landed.
- A homecoming has a brief celebration, and only the one that wins the last unwon page has the large one. Neither delays or swallows a key.
- It keeps the open page and, for each page, both sheets, her place and facing, her shape and flip, the snips, the next gust, the best score and all that there is to undo. It reopens with the help closed and nothing in the air.
- `q`, Ctrl-C, SIGTERM and a closed terminal lose nothing. A kill loses at most the last second's play, and Ctrl-Z saves before it suspends. But SIGTERM, a closed terminal and Ctrl-Z wait only five seconds for a stalled disk, so what's unsaved by then can be lost.
- `--book` makes no folders, so a PATH in a missing one is refused. Only the usual book's are made.
- A missing or empty file is a new book, which is written before the game takes the screen.
- A book that's damaged, isn't a book, can't be read, created or locked, or is open in another game is refused with one line and exit code 1. So is the usual book if it has no home.
- A book that can be read and locked but not written opens, and its saves fail.
- After a failed save, every screen says "Not saved" until one succeeds. It's tried again after further play, at Ctrl-Z, and at the end.
- If the last try fails, the game says so, and exits with 1 in place of 0. Ctrl-C and signals keep their own exit codes.
- A book that hasn't changed since it was saved is only written again if it's found missing or empty, at any key that the game takes. One that can't even be looked for is taken to be there still.
- While "Not saved" shows, there's play to save, even if it has all been undone.
- A save waits up to five seconds for another game's save of the same book, and then fails.
- A book with 10,000 things to undo opens within two seconds.
