# Reviews

## 2027-01-08, of 6cb52ba
**No bug found.**

### What was tried
All of it was on the built program, in a pseudo-terminal or tmux.
- About 34,000 keys of solutions and random play, on all eight pages, with and without Shift, against a separate model of the rules. Some 2,900 screens agreed on each cell of both sheets, the preview, the girl, the green arrows and the scores. Those games were left and reopened over 400 times, by `q`, Ctrl-C, SIGTERM, SIGHUP, a closed terminal, and a kill after a second's rest.
- Keys from the ticket's cases, winning the whole book and then its last page again, pasted text, odd spellings of keys, and sizes from 0 by 0 to 1,000 by 300.
- Ctrl-Z followed by `fg`, a second game, SIGTERM or a kill. A terminal that stops reading, and the program piped into itself.
- A book cut short at every length, the first release's book, a folder, a pipe and devices as the book, odd names, and odd `HOME` and `XDG_STATE_HOME`. Links to a book and its folders, and a second game through them.
- A book's folder moved away during play. "Not saved" came, and went once it was back. If it stayed away, `q`, Ctrl-C and signals each reported the loss.
- Two books of 10,000 things to undo, one full of falling lanterns. Each opened within 0.3 s.

A full disk and files that the player may not write weren't tried.

### For the owner to decide
1. **Shift takes two presses at a corner.** In a new book, `DW` leaves her in the sixth row, facing up, with Snips 1. By the ticket's words she'd be in the fifth with Snips 2, which takes `DWW`. So she can't cut a staircase: after `DDDD`, `WDWDWD` only turns her to and fro. It's deliberate, so that each landing is shown before its cut, and is the open question in NOTES.md.
2. **A book that's deleted or replaced during play goes unnoticed.** Type `DDDDD`, wait a second, delete the book and press `q`. The game exits with 0 and no warning, and next opens with Snips 0. That follows NOTES.md's rule that an unchanged book isn't written again. Likewise, a backup that's copied over an open book is overwritten at the next move.
3. **Deleting the lock file during play lets a second game in,** and whichever saves last silently replaces the other's play. A second game's 6 snips were lost that way to one key in the first. A player might do it when a game that they suspended and forgot makes the book "open in another game".

### What's called proved
No statement in README.md was found false. These parts were reworded:
- The claim about an opened book's paper is met by any pieces, landed anywhere, even single cells in one heap. README.md now says that it doesn't fix their shapes or places.
- A plain direction key is proved to mean a walk, but not which way. "A walk never cuts" is about the command, and the way from the terminal to it is only tested.
- Restart was said to work "as described here", and wasn't described. "Command" and "trip" weren't explained.

## 2027-01-08, of a760cd3
**Two bugs found.** Neither comes up in ordinary play at a local terminal.

### Bugs
1. **If the link to an open book is pointed elsewhere, the game overwrites that other file.**
   - Input: with `--book a`, type `D` and quit. With `--book b`, win The Pond by the ticket's case 4 and quit. Run `ln -s a current`, and start a game with `--book current`. While it's open, switch players by `ln -sfn b current`. In the game, type `DDDD` and `q`.
   - Right answer: `b` keeps its Best 7 and ★, and the play goes to `a` or is reported as not saved. This game never opened or locked `b`. Rule 9 in NOTES.md says that no second game spoils a saved book, and the ticket for books (0b64de8) that "the game touches only the book and its own helper files beside it".
   - What it did: it exited with 0 and no warning. `b` now opens at Snips 2 with no best score or star, and `a` still at Snips 1. It does the same while `b` is open and locked in another game, and when `b` is a text file that holds "shopping list".
2. **A plain arrow cuts if its bytes arrive more than 50 ms apart,** as they may over a slow connection.
   - Input: in a new book, type `DDDD`. Send the left arrow, without Shift, as `ESC [`, a pause of 55 ms, and `D`. A pause of 80 ms in `ESC`, `[D` or in `ESC O`, `D` does the same.
   - Right answer: she steps left to the third column, or at worst stays, with Snips 1. The ticket's second "must hold", which is rule 12, says that a direction key without Shift never cuts.
   - What it did: she cut to the *right* and stepped into the fifth column, with Snips 2. One `u` takes it back. With a pause of 45 ms nothing was cut. An up arrow that's split cuts paper that she faces to the left.

### For the owner to decide
1. **On a stalled disk, a closed terminal or SIGTERM does lose play,** though README.md and NOTES.md say without condition that they lose nothing. With each sync delayed by 5.5 s, a game that was closed at Snips 3 reopened at Snips 1, and at 4.5 s nothing was lost. The five seconds' limit looks deliberate. `q` and Ctrl-C wait for as long as it takes, and lose nothing.
2. **Ctrl-Z doesn't try a failed save again.** Make saving fail, type `DDDD`, let the disk recover, press Ctrl-Z and kill the game: those moves are lost. NOTES.md says both that "Ctrl-Z saves before it suspends" and that a failed save is tried again "after further play, and at the end".
3. **A lock file is taken for a new book,** since it's empty. `--book a.offcut-lock`, a slip of tab completion, replaces it with a book. If `a` is open, a second game can then open it too, as in the last review's third point.

### What was tried
All of it was on the built program, in a pseudo-terminal, and where the last review hadn't looked. README.md's "What's proved" wasn't checked again.
- A full disk, by injected errors and a limit on file size: at the write, the sync and the rename, for a new book, and with recovery during play. Also I/O errors, and disks without locks or attributes.
- Books, folders, lock files and leftover copies that the player may not read or write. Each was refused, saved or reported as NOTES.md says.
- Disks that take 0.3 to 6 s to sync, with each way of leaving, and closing the terminal during the last save. 80 kills within milliseconds of a key, of which about a third left a half-made save.
- Under bash: starting with `&`, `bg`, `kill %1`, and closing or leaving the shell while the game is suspended. Keys that arrive together with `q` or Ctrl-C.
- Hard links, paths with `.` and `..`, the longest names, and 1,500 altered books with a good checksum. None caused a panic.
- About 13,000 keys at a player's pace on all eight pages, with paper in the air and the terminal resized. At 200 points the settled screen had just the text of the reopened game's.
- Twelve settings of `TERM`, color and locale, function keys, a terminal's replies, and bursts of 10,000 arrows. A paste whose end never comes swallows every later key, even Ctrl-C, but a working terminal doesn't send one.
- A book of 200,000 steps, and one of 100,000 things to undo. Keys took under 10 ms in both, and the second opened in 2.3 s, in 150 MB.
