import random
import ./app { App }
import ./keys
import ./solutions

// What's drawn in each cell of the sheet that starts in row `top`.
fn shown(game: App, top: Int) -> Map<Spot, Tile> {
  var frame = Frame.new((80, 24))
  draw(edit frame, game.attempt().journey, game.attempt().plan(), game.in_motion)
  for row in 0..24 { frame.put(79, row, "|", Style {}) }  // This keeps a row's trailing spaces.
  lines = frame.runs()
    .map(runs => runs.flat_map(run => run.text.char_list().map(char => (char, run.style))))
  Map.of(grid.spots(), spot => {
    line = lines[top + spot.row]
    (first, style) = line[left + 2 * spot.column]
    (spot, Tile { text: "{first}{line[left + 2 * spot.column + 1].0}", style })
  })
}

// Snips, and compares what changed with what the screen had promised.
fn check_snip(edit game: App) {
  before = game.attempt().journey
  (above, below) = (shown(game, forest_top), shown(game, offcuts_top))
  game.run(:snip)
  after = game.attempt().journey
  for spot, tile in above {
    expect after.forest.at(spot)
      == if tile.text is "╳╳" | "↓↓" { none } else { before.forest.at(spot) }
  }

  for spot, tile in below {
    promised = Paper.all.first_where(paper => tiles.ghost(paper) == tile)
    expect after.offcuts.at(spot) == (promised else before.offcuts.at(spot))
  }
}

fn press(edit game: App, letter: Char) {
  command = keys.command_for(:char(letter)) else panic("{letter} does nothing")
  if command == :snip { check_snip(edit game) } else { game.run(command) }
}

test "each snip of each solution does just what the screen showed" {
  page = each(0..pages.all.size)
  var game = App.new()
  game.run(:turn_page(page))
  for letter in solutions.all[page].chars { press(edit game, letter) }
}

test "so does each snip of a long, aimless game, even with paper in the air" {
  page = each(0..pages.all.size)
  var game = App.new(), rng = random.new(page)
  game.run(:turn_page(page))
  for _ in 0..400 {
    letter = rng.choice("wwaassdddd  1234f".char_list()) else panic("there are keys to choose from")
    press(edit game, letter)
    if not game.attempt().journey.is_cutting() { game.run(:undo) }
    for _ in 0..rng.below(5) { game.advance_motion() }
  }

  expect game.attempt().journey.snips >= 8
}
