# The Offcut Country

A puzzle for the terminal. A paper girl cuts her way through a collage forest, and each piece that she snips flutters to the sheet below, mirrored and shifted by the draft. At the far edge she drops after them, and has to walk home with only the offcuts for ground. There are eight pages, each with a par to match.

    stet build
    tmp/main

It needs a UTF-8 terminal of at least 80 by 24, and looks best with 256 colors or more. It saves nothing.

## Playing
Face some paper. `╳╳` marks what you would cut, `↓↓` what would come loose from the frame and fall too, and `▒▒` where it would all land. Later pieces cover earlier ones.

Green, gold and brown become grass. White becomes ice, on which she slides until she meets grass, the end of the paper, or water. Blue becomes water, and she can't swim. When the offcuts make a way home, a green arrow shows where to step off the right edge.

| Keys | What they do |
|-|-|
| arrows, `wasd` or `hjkl` | walk, or turn to face paper |
| space or Enter | snip |
| Tab or `1` to `4`, and `f` | choose a shape, and flip it |
| `u`, `z` or Backspace | undo |
| `r` | restart the page |
| `n`, `p` | next page, previous page |
| `?`, `q` | help, quit |

If you're stuck, src/solutions.tests has the keys that win each page.

## What's proved
For any forest, draft and snip:
- Each cell that leaves the forest is in exactly one falling piece, with its color.
- Each piece lands once, whole and mirrored. It's moved by the full gust whenever that keeps it on the sheet.
- Paper that's no longer joined to the frame falls, and no other uncut paper does.
- A later piece covers an earlier one, and the rest of the ground stays as it was.
- A snip does just what was worked out for its preview.
- She's never inside paper in the forest, and below she only stands on grass or ice.

## What's only tested
- That the screen draws the preview truly, which is compared cell by cell in solved and in random games.
- That every page can be won in its par. Par is the best that a search found, so it might be beaten.
- The shapes, the order of the gusts, where the sheet's edge stops a piece, and how loose paper splits into pieces.
- Walking, sliding, the hints, undo, the animation, and putting the terminal back.

The program isn't proved free of panics or endless loops. Ranges that the compiler couldn't prove are checked at run time.
