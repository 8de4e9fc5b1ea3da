# Notes

## Open questions about the spec
None.

## Rules that must always hold
1. Every bit of paper that leaves the forest is in exactly one falling piece, and keeps its color.
2. A piece lands whole: mirrored, shifted by the draft, and with nothing lost over the edge.
3. Pieces land exactly where I was shown before I cut.
4. Paper that's no longer joined to the frame falls, and paper that's still joined stays.
5. A later piece covers an earlier one, and changes nothing else.
6. She never walks through paper above, and below she only stands on grass or ice.
7. Every page can be won in its par.
8. Leaving and coming back changes nothing: every move, snip and undo then does just what it would have done had I stayed.
9. No kill, failed save or second game ever spoils a book that was saved, and a refused file is never changed.
10. Whatever book opens, each bit of paper that's gone from its forest has landed exactly once, and she's somewhere that she may be.
11. One press makes at most one snip, and moves her at most one cell in the forest.
12. A direction key without Shift, or a small letter for one, never cuts, even if it arrives in pieces less than a second apart.
13. A game never overwrites anything but its own book, as it last read or wrote it.
14. With a working disk and no other file in its place, my book has all my play once I've left or suspended the game.

## Other rules
### Cutting and crossing
- Paper is joined by the sides of its cells, and not by corners. All four sides of the frame hold it.
- A piece is mirrored left to right, about the middle of the sheet, and then shifted.
- Loose pieces ride the same gust as the snipped one, and the edge stops each one separately.
- A page's gusts repeat, and there's no limit on snips.
- At the gate she only faces right, and once she's in the forest she can't go back to it.
- Below, she can't cut, and she refuses a step into water or onto the blank sheet. A drop onto either, or a slide into water, ends the trip until it's undone. A drop onto ice doesn't start a slide.
- Undo and restart leave her shape and its flip as they are.

### Keys
- A capital that isn't a direction does what its small letter does.
- The key that closes the help does nothing else, even if it's `q`.
- A key that's held with Ctrl or Alt does nothing in the game or the help, but Ctrl-H is Backspace, Ctrl-C quits, Ctrl-Z suspends and Ctrl-L redraws.
- While the terminal is too small, the game takes no keys but those that quit or suspend it.
- If a key's Esc comes 50 ms or more before the rest of it, the key counts as just Esc.

### The screen
- A green arrow is about the offcuts as they lie now. She may have to cut her way to it, and those pieces can spoil the way home.
- At the far edge, the hint warns of a bad drop only while no row leads home.
- Below, where it does nothing, the way that she faces isn't shown.
- The legend shows the two white papers as they look once they've landed, so that its samples of ice don't read as words.
- A homecoming has a brief celebration, and only the one that wins the last unwon page has the large one. Neither delays or swallows a key.

### The book
- A book reopens with the help closed and nothing in the air.
- A new book is written before the game takes the screen. The usual book's folders are made for it, but `--book` makes none.
- A book is also refused if it can't be locked, and the usual one if it has no home. A refusal is one line.
- A book that can be read and locked but not written opens, and its saves fail.
- A book that hasn't changed since it was saved is only written again if it's found missing or empty, at any key that the game takes. One that can't even be looked for is taken to be there still.
- While "Not saved" shows, there's play to save, even if it has all been undone.
- A save waits up to five seconds for another game's save of the same book, and then fails.
- Ctrl-C and signals keep their own exit codes, even if the last save fails.
