import colors { ColorSupport }
import extra/tui
import ./player { Screen, Sight }

fn sight_of(tile: Tile, row: Int) -> Sight {
  var frame = Frame.new((2, 24))
  frame.put(0, row, tile.text, tile.style)
  Screen.new(frame).sight_at(0, row)
}

test "every paper keeps its color and shows its ground, however it's drawn" {
  paper = each(Paper.all)
  (above, below) = (2, 13)
  expect sight_of(to_be_cut(paper), above) == :to_be_cut(paper)
  expect sight_of(to_come_loose(paper), above) == :to_come_loose(paper)
  expect sight_of(ghost(paper), below) == :to_land(paper)
  for spot in grid.spots() {
    expect sight_of(forest(paper, spot), above) == :forest(paper)
    expect sight_of(ground(paper, spot), below) == :ground(paper)
  }
}

test "white paper becomes ice, blue becomes water, and the rest becomes grass" {
  paper = each(Paper.all)
  (r, g, b) = rgb(paper)
  expect paper.ground
    == if min(r, min(g, b)) >= 200 { :ice } else if b > max(r, g) { :water } else { :grass }
}

test "papers that become different ground never share a color, even with only 256 or 16" {
  (a, b, palette) =
    (each(Paper.all), each(Paper.all), each(ColorSupport.ansi256, ColorSupport.ansi16))
  shown = [a, b].map(
    paper => tui.format_runs(
      [tui.Run { text: "x", style: Style { color: color_of(paper) } }],
      palette,
    )
  )
  expect a.ground == b.ground or shown[0] != shown[1]
}
