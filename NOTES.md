# Notes

## Open questions about the spec
- **What if the draft would blow a piece off the sheet?** Every piece has to appear whole, so it stops at the sheet's edge. It's never clipped or wrapped.
- **Who chooses a shape?** The player does, from a few patterns that each page offers.
- **Where is home?** Just off the lower sheet's near edge, so that the offcuts really are the only ground.
- **What do ice and water do?** She slides on ice, and can't cross water.
- **Is she mirrored when she drops?** No. She drops straight down, so she has the whole sheet to cross.
- **Should par be the fewest snips known?** It's left at 11 on The Brook and 13 on Lantern Night, though they can be won in 10 and 12. Lowering it would make those two stars harder to earn.

## Rules that must always hold
1. Every bit of paper that leaves the forest is in exactly one falling piece, and keeps its color.
2. A piece lands whole: mirrored, shifted by the draft, and with nothing lost over the edge.
3. Pieces land exactly where I was shown before I cut.
4. Paper that's no longer joined to the frame falls, and paper that's still joined stays.
5. A later piece covers an earlier one, and changes nothing else.
6. She never walks through paper above, and below she only stands on grass or ice.
7. Every page can be won in its par.

## Other rules
- A piece is mirrored left to right, about the middle of the sheet, and then shifted.
- Paper is joined by the sides of its cells, and not by corners. All four sides of the frame hold it.
- A snip takes only the paper under the shape that's joined, within the shape, to the cell that she faces.
- Loose pieces ride the same gust as the snipped one. They land after it, in reading order, and the edge stops each one separately.
- Each snip uses up one gust, and a page's gusts repeat. There's no limit on snips.
- At the gate she only faces right, and once she's in the forest she can't go back to it.
- She can't cut below. She refuses a step into water or onto the blank sheet, but a drop onto either, or a slide into water, ends the trip until it's undone.
- A drop onto ice doesn't start a slide.
- Undo goes back to just before the last snip, drop, soaking, homecoming or restart. It skips ordinary steps.
- Undo and restart leave her shape, its flip and the page's best score as they are.
- A green arrow is about the offcuts as they lie now. She may have to cut her way to it, and those pieces can spoil the way home.
- At the far edge, the hint warns of a bad drop only while no row leads home.
- Every page is open from the start, and keeps its cuts and its best score until the program ends. A won page shows ●, or ★ for par or better.
- The key that closes the help does nothing else, even if it's `q`.
- While the terminal is too small, the game takes no keys but those that quit.
- A key that's held with Ctrl or Alt does nothing in the game or the help, but Ctrl-H is Backspace, Ctrl-C quits, Ctrl-Z suspends and Ctrl-L redraws.
