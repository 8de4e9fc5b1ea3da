# The Offcut Country

The Offcut Country is a puzzle game for the terminal. A paper girl cuts her way through a collage forest, and each piece that she snips flutters to the sheet below, mirrored and shifted by the draft. At the far edge she drops after them, and has to walk home with only the offcuts for ground. The game is a book of eight pages, and each page has a par, which is a number of snips to match.

## A first game
You need the Stet toolchain, and a UTF-8 terminal of at least 80 by 24. The game looks best with 256 colors or more. In this folder, build it and start a game that isn't saved:

    stet build
    tmp/main --no-save

It opens at the first page, The Pond. To win that, type these keys, with the capitals as shown. The first line cuts her out of the forest and drops her to the sheet below, and the second walks her home. Don't press Enter between them, and don't paste them, since the game ignores pasted text.

    2fDDDWd1DDDDDDDD2DDD1DDDD2fDDDDDDSD
    AAWAAAAAAAAAAAAAAAAAAAAASA

The side panel now shows a `★` and `Best 7`, and the line under the lower sheet says:

    Home in 7 snips! That's par. Press n to turn the page.

Press `q` to quit. To play a game that's saved, run `tmp/main` with no options.

## Playing
She starts at a gate on the left of the forest, and her house is just off the left edge of the sheet below. Each page offers a few shapes to cut with. She shows as `♀✂` or `✂♀` when she faces right or left, and as `♀▲` or `♀▼` when she faces up or down.

When she faces paper, `╳╳` marks what she would cut, and `↓↓` marks what would come loose from the frame and fall too. `▒▒` marks where it would all land, or `▒/` where it would be ice and `▒≈` where it would be water. Later pieces cover earlier ones.

Green, gold and brown become grass. White becomes ice, on which she slides until she meets grass, the end of the paper, or water. Blue becomes water, and she can't swim. When the offcuts make a way home, a green arrow shows where to step off the right edge.

| Keys | What they do |
|-|-|
| arrows, `wasd` or `hjkl` | walk, or turn to face paper |
| Shift with an arrow, `WASD` or `HJKL` | snip the paper that she faces, and step into the gap |
| space or Enter | snip |
| Tab or `1` to `4`, and `f` | choose a shape, and flip it |
| `u`, `z` or Backspace | undo |
| `r` | restart the page |
| `n`, `p` | turn to the next page, or the previous one |
| `?`, `q` | show the help, or quit |

Hold Shift to cut her way through. Each cut is an ordinary snip, and one undo takes back both it and the step. If she isn't facing the paper yet, the first press only turns her, so that you see where it will land. Where there's no paper in the way, Shift makes no difference. **Caps Lock makes `wasd` and `hjkl` cut,** since it turns them into capitals.

You can play the pages in any order. A page that you've won shows `●`, or `★` if you won it in par or better. If you're stuck, src/solutions.tests has the keys that win each page.

Over a slow connection, an arrow or a function key may arrive in pieces. If they're less than a second apart, it does what the whole key does, or at most closes the help. Longer pauses can't be told from typing, so the end of such a key may then count as a letter, and even cut.

## Your book
The game saves itself as you play, in a file that's called your book. It opens where you left it, with every page's cuts, her place and shape there, its best score and all that there is to undo. You lose nothing by leaving with `q`, Ctrl-C, SIGTERM or a closed terminal, and Ctrl-Z saves before it suspends.

The usual book is `$XDG_STATE_HOME/offcut-country/book` or, if that variable is unset or empty, `~/.local/state/offcut-country/book`. Two options change that:

- `--book PATH` uses another file, for a second player or a fresh start. Its folder has to exist, and a missing or empty file is a new book.
- `--no-save` reads and writes no book.

A book that's damaged, isn't a book, can't be read or created, or is open in another game is refused with exit code 1, and left as it was.

If a save fails during play, the last good book stays, and every screen says "Not saved" until one succeeds. The game tries again after your next move, at Ctrl-Z, which suspends it either way, and at the end. If that last try fails it says so, and `q` exits with 1.

### Rare cases
- **The game is killed.** You lose at most the last second's play, so long as the disk takes well under a second to save.
- **The disk stalls.** SIGTERM, a closed terminal and Ctrl-Z wait only five seconds for it, so what's unsaved by then can be lost.
- **Another file takes the book's place.** A save goes ahead only if the file is missing, empty, or holds just what this game last read or wrote there, which includes what its own failed save left. Any other file, such as a restored backup or a second game's play, is left alone. The save fails, and the closing message says that the book was changed outside this game. Move that file away, and the next try succeeds. If there was nothing new to save, the game quits quietly. A change in the very instant of a save may be missed, and overwritten.
- **The book is deleted or emptied.** Leaving or Ctrl-Z writes it again, even with no new play, and it's a failed save if that can't be done.
- **The book or its folder is a link.** The book is the file that the link led to when the game opened. But in a path such as `link/../book`, the link is followed again at each save, so pointing it elsewhere sends the saves elsewhere.
- **You find other files beside the book.** An empty file whose name ends in `.offcut-lock` keeps other games out, and there's a hidden copy while the book is being saved. Neither needs clearing away after a crash, unless the game was run as another user.
- **You give `--book` a lock file.** Since that's empty, the game takes it for a new book, and this lets a second game into the book that it locked.
- **A later release changes a page or a rule.** A book holds the moves that you haven't undone, and opening it plays them again, so that release has to provide for old books.

## What's proved
`stet prove` checks the proofs, and `stet test --scripts` runs the tests.

A key gives the game a command, such as "walk left" or "undo". The proofs about play say what each command does. Reading the keys and drawing the screen are only tested, as are the tables of shapes, papers and pages.

For any forest, draft and snip:
- A snip takes just the paper under her shape, turned and flipped as she holds it, that's joined within the shape to the cell that she faces. She can snip whenever she faces paper, and that always clears the cell.
- Each cell that leaves the forest is in exactly one falling piece, with its color.
- Paper that's no longer joined to the frame falls, and no other uncut paper does. It falls after the snipped piece, in reading order, and no loose piece is split or put together with another.
- Each piece lands once, whole and mirrored. Both across and down, it's moved by the full gust or else as far as the sheet's edge.
- A later piece covers an earlier one, and the rest of the ground stays as it was.
- A snip does just what was worked out for its preview, uses up one gust, and doesn't move her.

For any step:
- In the forest she moves one cell the way that she's sent if it's clear, and otherwise stays. She's never inside paper.
- She leaves the forest only by stepping off its far edge, and drops straight down.
- Below, she goes in a straight line, passes over nothing but ice, and only stands on grass or ice. A slide ends just at grass, the end of the paper, water or the door, and a step onto grass or ice is never refused.
- She gets home when she walks or slides in at the door, and in no other way.
- The spots that are found to lead home are just those from which some steps get her there.

For any command:
- Walking and snipping follow the rules above. Only they, cutting through, undo and restart move her or change what there is to undo.
- Cutting through, which is Shift's command, snips just when she's already facing paper that way. It then makes the cut that was worked out for the preview and moves her into the cell that she faced, and one undo takes back both. Otherwise it's a step like any other.
- Apart from undo and restart, none makes more than one snip, or moves her more than one cell in the forest. A walk never cuts.
- Only a snip, an undo or a restart changes either sheet, and only on the open page.
- Restart puts her at the gate of a whole forest, with a blank sheet below and no snips.
- Undo puts her, both sheets and the count of snips back to just before the last snip, drop, soaking, homecoming or restart. A restart that changed nothing doesn't count.
- A page's best score changes only when she gets home, to that trip's snips if it's the first or has fewer.

For any book that opens, and all play after it:
- Each bit of paper that's gone from a page's forest has landed exactly once, with its color, though it may since have been covered. There's no other ground. That the pieces have the shapes and places that you left them in is only tested.
- She isn't inside paper, and stands only on grass or ice. If she's soaked she's in water, and if she has drifted away there's no ground there.

Opening a book writes to it only if the game has taken its lock, and has found it missing or empty. Every save uses the library's all-or-nothing write. Telling an empty file or the game's own book from any other, and that the lock keeps other games out, are only tested.

An arrow without Shift, or a small letter of `wasd` or `hjkl`, stands for a walk, and never for a cut. Which way each one sends her, and joining an arrow that arrives in pieces, are only tested.

## What's only tested
- A saved book opens as just the game that was left. Tests compare the whole state, after each key of each solution and in random games, and open a book that the first release wrote.
- Each way of leaving saves, a bad book is refused, and a failed save brings the "Not saved" warning. Tests run the real program on a simulated machine, with kills, second games and a full, failing or slow disk, and cut the power at each step of a save. The built program is closed, killed and reopened, and opens 10,000 things to undo within two seconds.
- A save overwrites nothing but the game's own book, and a deleted one comes back. Tests repoint links, run two games on one book, and mix saves and failed saves with outside changes at random.
- The end of a key that arrives in pieces is never taken as typing. Tests split each form of key at every place.
- The screen is true. Tests type at the real view and read it cell by cell, with their own table of marks and colors. They check the preview in solved and in random games, some with Shift held. In solved ones they also check both sheets, the girl, the house, the green arrows, the forecast and both ends of a piece's flight.
- Each key, with Shift and without, is read from the terminal and does its job. It chooses the shape that's then cut, turns the page, or gives the command that's proved above.
- Every page can be won in its par. Par isn't always the fewest snips: The Brook and Lantern Night can be won in one fewer, and others might be.
- Each shape has the right cells, each paper becomes the right ground, and the gusts come in order.
- Each page's advice is true of that page.
- With 256 or 16 colors, no mark has the color of its background, and grass, ice and water never share a color. How well they stand out depends on the terminal's theme.
- Tests also cover the hints, the side panel, the stars, the celebrations, the animation's length, and putting the terminal back.

## What's checked at run time
Working out a step or a snip is proved never to panic, and a step to end. The rest of the program isn't proved free of panics or endless loops, and the claims are about calls that return. Ranges that the compiler couldn't prove are checked at run time.
