# Reviews

## 2027-01-08, of 6cb52ba
**No bug found.**

### What was tried
All of it was on the built program, in a pseudo-terminal or tmux.
- About 34,000 keys of solutions and random play, on all eight pages, with and without Shift, against a separate model of the rules. Some 2,900 screens agreed on each cell of both sheets, the preview, the girl, the green arrows and the scores. Those games were left and reopened over 400 times, by `q`, Ctrl-C, SIGTERM, SIGHUP, a closed terminal, and a kill after a second's rest.
- Keys from the ticket's cases, winning the whole book and then its last page again, pasted text, odd spellings of keys, and sizes from 0 by 0 to 1,000 by 300.
- Ctrl-Z followed by `fg`, a second game, SIGTERM or a kill. A terminal that stops reading, and the program piped into itself.
- A book cut short at every length, the first release's book, a folder, a pipe and devices as the book, odd names, and odd `HOME` and `XDG_STATE_HOME`. Links to a book and its folders, and a second game through them.
- A book's folder moved away during play. "Not saved" came, and went once it was back. If it stayed away, `q`, Ctrl-C and signals each reported the loss.
- Two books of 10,000 things to undo, one full of falling lanterns. Each opened within 0.3 s.

A full disk and files that the player may not write weren't tried.

### For the owner to decide
1. **Shift takes two presses at a corner.** In a new book, `DW` leaves her in the sixth row, facing up, with Snips 1. By the ticket's words she'd be in the fifth with Snips 2, which takes `DWW`. So she can't cut a staircase: after `DDDD`, `WDWDWD` only turns her to and fro. It's deliberate, so that each landing is shown before its cut, and is the open question in NOTES.md.
2. **A book that's deleted or replaced during play goes unnoticed.** Type `DDDDD`, wait a second, delete the book and press `q`. The game exits with 0 and no warning, and next opens with Snips 0. That follows NOTES.md's rule that an unchanged book isn't written again. Likewise, a backup that's copied over an open book is overwritten at the next move.
3. **Deleting the lock file during play lets a second game in,** and whichever saves last silently replaces the other's play. A second game's 6 snips were lost that way to one key in the first. A player might do it when a game that they suspended and forgot makes the book "open in another game".

### What's called proved
No statement in README.md was found false. These parts were reworded:
- The claim about an opened book's paper is met by any pieces, landed anywhere, even single cells in one heap. README.md now says that it doesn't fix their shapes or places.
- A plain direction key is proved to mean a walk, but not which way. "A walk never cuts" is about the command, and the way from the terminal to it is only tested.
- Restart was said to work "as described here", and wasn't described. "Command" and "trip" weren't explained.
