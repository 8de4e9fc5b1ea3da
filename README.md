# The Offcut Country

A puzzle for the terminal. A paper girl cuts her way through a collage forest, and each piece that she snips flutters to the sheet below, mirrored and shifted by the draft. At the far edge she drops after them, and has to walk home with only the offcuts for ground. There are eight pages, each with a par to match.

    stet build
    tmp/main

It needs a UTF-8 terminal of at least 80 by 24, and looks best with 256 colors or more.

## Playing
Face some paper: she shows as `♀✂` or `✂♀` facing right or left, and `♀▲` or `♀▼` facing up or down. `╳╳` marks what you would cut, `↓↓` what would come loose from the frame and fall too, and `▒▒` where it would all land (`▒/` as ice, `▒≈` as water). Later pieces cover earlier ones.

Green, gold and brown become grass. White becomes ice, on which she slides until she meets grass, the end of the paper, or water. Blue becomes water, and she can't swim. When the offcuts make a way home, a green arrow shows where to step off the right edge.

| Keys | What they do |
|-|-|
| arrows, `wasd` or `hjkl` | walk, or turn to face paper |
| Shift with an arrow, `WASD` or `HJKL` | snip the paper that she faces, and step into the gap |
| space or Enter | snip |
| Tab or `1` to `4`, and `f` | choose a shape, and flip it |
| `u`, `z` or Backspace | undo |
| `r` | restart the page |
| `n`, `p` | next page, previous page |
| `?`, `q` | help, quit |

Hold Shift to cut her way through. Each cut is an ordinary snip, and one undo takes back both it and the step. If she isn't facing the paper yet, the first press only turns her, so that you see where it will land. Where there's no paper in the way, Shift makes no difference.

**Caps Lock makes `wasd` and `hjkl` cut,** since it turns them into capitals.

Over a slow connection, an arrow or a function key may arrive in pieces. If they're less than a second apart, it does what the whole key does, or at most closes the help. Longer pauses can't be told from typing, so the end of such a key may then count as a letter, and even cut.

If you're stuck, src/solutions.tests has the keys that win each page.

## Your book
The game saves itself as you play, and opens where you left it, with every page's cuts, its best score and all that there is to undo. `q`, Ctrl-C, SIGTERM and a closed terminal lose nothing, and Ctrl-Z saves before it suspends. But SIGTERM, a closed terminal and Ctrl-Z wait only five seconds for a stalled disk, so what's unsaved by then can be lost. A kill loses at most the last second's play, so long as the disk takes well under a second to save.

The usual book is `$XDG_STATE_HOME/offcut-country/book` or, if that variable is unset or empty, `~/.local/state/offcut-country/book`.

| Option | What it does |
|-|-|
| `--book PATH` | uses another file, in a folder that exists, for a second player or a fresh start. A missing or empty file is a new book |
| `--no-save` | reads and writes no book |

If PATH is a link, or its folder is, the book is the file that it led to when the game opened. Beside a book is an empty file whose name ends in `.offcut-lock`, and while it's being saved, a hidden copy. Neither needs clearing away after a crash, unless the game was run as another user.

A book that's damaged, isn't a book, can't be read or created, or is open in another game is refused with exit code 1, and left as it was. If a save fails during play, the last good book stays, and the screen says "Not saved" until one succeeds. The game tries again after your next move, at Ctrl-Z, which suspends it either way, and at the end. If that last try fails it says so, and `q` exits with 1.

A save goes ahead only if the file is missing, empty, or holds just what this game last read or wrote there, which includes what its own failed save left. Any other file, such as a restored backup or a second game's play, is left alone: the save fails, and the closing message says that the book was changed outside this game. Move that file away, and the next try succeeds. A change in the very instant of a save may be missed, and overwritten.

If the book has been deleted or emptied, leaving or Ctrl-Z writes it again, even with no new play, and it's a failed save if that can't be done. But if everything was saved and another file has since taken its place, the game leaves that and quits quietly.

A book holds the moves that you haven't undone, and opening it plays them again. So a later release that changes a page or a rule has to provide for old books.

## What's proved
A key gives the game a command, such as "walk left" or "undo". The proofs about play say what each command does. Reading the keys and drawing the screen are only tested, as are the tables of shapes, papers and pages.

For any forest, draft and snip:
- A snip takes just the paper under her shape, turned and flipped as she holds it, that's joined within the shape to the cell that she faces. She can snip whenever she faces paper, and that always clears the cell.
- Each cell that leaves the forest is in exactly one falling piece, with its color.
- Paper that's no longer joined to the frame falls, and no other uncut paper does. It falls after the snipped piece, in reading order, and no loose piece is split or put together with another.
- Each piece lands once, whole and mirrored. Both across and down, it's moved by the full gust or else as far as the sheet's edge.
- A later piece covers an earlier one, and the rest of the ground stays as it was.
- A snip does just what was worked out for its preview, uses up one gust, and doesn't move her.

For any step:
- In the forest she moves one cell the way that she's sent if it's clear, and otherwise stays. She's never inside paper.
- She leaves the forest only by stepping off its far edge, and drops straight down.
- Below, she goes in a straight line, passes over nothing but ice, and only stands on grass or ice. A slide ends just at grass, the end of the paper, water or the door, and a step onto grass or ice is never refused.
- She gets home when she walks or slides in at the door, and in no other way.
- The spots that are found to lead home are just those from which some steps get her there.

For any command:
- Walking and snipping follow the rules above. Only they, cutting through, undo and restart move her or change what there is to undo.
- Cutting through, which is Shift's command, snips just when she's already facing paper that way. It then makes the cut that was worked out for the preview and moves her into the cell that she faced, and one undo takes back both. Otherwise it's a step like any other.
- Apart from undo and restart, none makes more than one snip, or moves her more than one cell in the forest. A walk never cuts.
- Only a snip, an undo or a restart changes either sheet, and only on the open page.
- Restart puts her at the gate of a whole forest, with a blank sheet below and no snips.
- Undo puts her, both sheets and the count of snips back to just before the last snip, drop, soaking, homecoming or restart. A restart that changed nothing doesn't count.
- A page's best score changes only when she gets home, to that trip's snips if it's the first or has fewer.

For any book that opens, and all play after it:
- Each bit of paper that's gone from a page's forest has landed exactly once, with its color, though it may since have been covered. There's no other ground. That the pieces have the shapes and places that you left them in is only tested.
- She isn't inside paper, and stands only on grass or ice. If she's soaked she's in water, and if she has drifted away there's no ground there.

Opening a book writes to it only if the game has taken its lock, and has found it missing or empty. Every save uses the library's all-or-nothing write. Telling an empty file or the game's own book from any other, and that the lock keeps other games out, are only tested.

An arrow without Shift, or a small letter of `wasd` or `hjkl`, stands for a walk, and never for a cut. Which way each one sends her, and joining an arrow that arrives in pieces, are only tested.

## What's only tested
- That a saved book opens, as just the game that was left. Tests compare the whole state, after each key of each solution and in random games, and open a book that the first release wrote.
- That each way of leaving saves, what's refused, and the "Not saved" warning. Tests run the real program on a simulated machine, with kills, second games and a full, failing or slow disk, and cut the power at each step of a save. The built program is closed, killed and reopened, and opens 10,000 things to undo within two seconds.
- That a save overwrites nothing but the game's own book, and that a deleted one comes back. Tests repoint links, run two games on one book, and mix saves and failed saves with outside changes at random.
- That the end of a key which arrives in pieces is never taken as typing. Tests split each form of key at every place.
- That the screen is true. Tests type at the real view and read it cell by cell, with their own table of marks and colors. They check the preview in solved and in random games, some with Shift held. In solved ones they also check both sheets, the girl, the house, the green arrows, the forecast and both ends of a piece's flight.
- What each key does, with Shift and without: that it's read from the terminal, and chooses the shape that's then cut, turns the page, or gives the command that's proved above.
- That every page can be won in its par. Par isn't always the fewest snips: The Brook and Lantern Night can be won in one fewer, and others might be.
- Which cells each shape has, which ground each paper becomes, and the order of the gusts.
- That each page's advice is true of that page.
- The hints, the side panel, the stars, the celebrations, the animation's length, and putting the terminal back.
- With 256 or 16 colors, that no mark has the color of its background, and that grass, ice and water never share a color. How well they stand out depends on the terminal's theme.

## What's checked at run time
Working out a step or a snip is proved never to panic, and a step to end. The rest of the program isn't proved free of panics or endless loops, and the claims are about calls that return. Ranges that the compiler couldn't prove are checked at run time.
