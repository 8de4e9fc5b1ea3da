// The page that tells the story and lists the keys.
import extra/tui { Frame }
import ./tiles

const text = """
  A paper girl ♀✂ must cut her way through the forest, from left to right.
  Each piece that she snips turns over as it falls, drifts with the draft,
  and lands on the sheet below. So does any paper that's no longer joined
  to the frame. Later pieces cover earlier ones.

  At the far edge she drops straight down, and must walk back to her house
  with only the offcuts for ground. Cut a way out that makes a way home.

    Green, gold and brown become grass, which is safe.
    White becomes ice. She slides to the end of it, or into what's next.
    Blue becomes water, and she can't swim.

    arrows, wasd, hjkl         walk, or turn to face paper
    shift+arrows, WASD, HJKL   the same, but cut through paper she faces
    space, enter               snip
    tab, 1 to 4                choose a shape       f   flip the shape
    u, z, backspace            undo                 r   restart the page
    n, p                       turn the page        q   quit

  The game saves your book as you play, and opens where you left it.
  Start it with --book PATH for another book, or with --no-save for none.
  """

pub fn draw(edit screen: Frame) {
  screen.put(4, 0, "THE OFFCUT COUNTRY", tiles.heading)
  screen.append("  ✂" + " -".repeat(25), tiles.on_desk(tiles.wood))
  for row, line in text.lines() { screen.put(4, 2 + row, line, tiles.on_desk(tiles.cream)) }
  screen.put(4, 23, "Press any key to go back.", tiles.on_desk(tiles.faint))
}
