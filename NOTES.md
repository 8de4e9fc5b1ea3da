# Notes

## Open questions about the spec
- **What if the draft would blow a piece off the sheet?** Every piece has to appear whole, so it stops at the sheet's edge. It's never clipped or wrapped.
- **Who chooses a shape?** The player does, from a few patterns that each page offers.
- **Where is home?** Just off the lower sheet's near edge, so that the offcuts really are the only ground.
- **What do ice and water do?** She slides on ice, and can't cross water.
- **Is she mirrored when she drops?** No. She drops straight down, so she has the whole sheet to cross.

## Rules that must always hold
1. Every bit of paper that leaves the forest is in exactly one falling piece, and keeps its color.
2. A piece lands whole: mirrored, shifted by the draft, and with nothing lost over the edge.
3. Pieces land exactly where I was shown before I cut.
4. Paper that's no longer joined to the frame falls, and paper that's still joined stays.
5. A later piece covers an earlier one, and changes nothing else.
6. She never walks through paper above, and below she only stands on grass or ice.
7. Every page can be won in its par.

## Other rules
