// Draws a celebration. It stays on the two sheets, so the scores and the hint can still be read.
import extra/tui { Color, Frame, Style }
import ./grid { Row, height, width }
import ./layout { forest_top, left, nearest, offcuts_top }
import ./motion { Celebration }
import ./tiles

const marks: List<Text> = ["✦", "◆", "✿"]
const colors: List<Color> = [:rgb(255, 214, 80), :rgb(255, 130, 170), tiles.green, tiles.cream]

pub fn draw(edit screen: Frame, celebration: Celebration, home_row: Row, progress: F64) {
  draw_fountain(edit screen, offcuts_top + home_row, progress)
  match celebration {
    :page_won => draw_banner(edit screen, "Hooray!")
    :book_won => {
      draw_shower(edit screen, progress)
      draw_banner(edit screen, "H O O R A Y !   Every page is won!")
    }
  }
}

// Scraps fly up from her door, and fall back.
fn draw_fountain(edit screen: Frame, door: Int, progress: F64) {
  for scrap in 0..18 {
    (reach, lift) = (F64(4 + 2 * scrap), F64(1 + scrap * 3 % 7))
    rise = lift * 4.0 * progress * (1.0 - progress)
    put_scrap(edit screen, scrap, left + nearest(reach * progress), door - nearest(rise))
  }
}

// Scraps start above the forest, and have all fallen past the lower sheet by the end.
fn draw_shower(edit screen: Frame, progress: F64) {
  scraps = 200  // enough to look thick, with the sheets still showing through
  depth = 31    // in rows. That's more than both sheets, so for a while it covers them both.
  fallen = nearest(F64(depth + offcuts_top + height) * progress)
  for scrap in 0..scraps {
    // 29 shares no factor with the number of columns, so each column gets its turn. The square
    // keeps the scraps from lining up in diagonals, and dividing it mixes them further.
    (across, behind) = (scrap * 29 % (2 * width), scrap.pow(2) / 7 % depth)
    put_scrap(edit screen, scrap, left + across, fallen - behind)
  }
}

fn put_scrap(edit screen: Frame, scrap: Size, column: Int, row: Int) {
  if [forest_top, offcuts_top].any(top => top <= row < top + height) {
    screen.put(column, row, marks[scrap % marks.size], tiles.on_desk(colors[scrap % colors.size]))
  }
}

// It hangs on the top of the frame.
fn draw_banner(edit screen: Frame, words: Str) {
  text = "  {words}  "
  style = Style { ..tiles.heading, reverse: true }
  screen.put(left + width - text.size / 2, forest_top - 1, text, style)
}
