// Draws all that's around the two sheets: the title, the side panel, the draft and the advice.
import extra/tui { Color, Frame, Style }
import ./app { App }
import ./attempt { Attempt }
import ./grid { Offset, Spot }
import ./journey { Journey }
import ./layout
import ./outlook { Mood }
import ./paper { Ground, Paper }
import ./scissors { Scissors }
import ./tiles { cream, faint, on_desk }

pub const side = 57

const key_help: List<(Text, Text)> = [
  ("arrows", "walk"),
  ("space", "snip"),
  ("tab", "shape"),
  ("f", "flip"),
  ("u", "undo"),
  ("r", "restart"),
  ("n", "page"),
  ("?", "help"),
  ("q", "quit"),
]

pub fn draw(edit screen: Frame, game: App) {
  journey = game.attempt().journey
  screen.put(layout.left - 1, 0, "{game.open_page + 1}. {journey.page.title}", tiles.heading)
  screen.put(side, 0, "THE OFFCUT COUNTRY", on_desk(tiles.wood))
  draw_scores(edit screen, 2, game)
  draw_shapes(edit screen, 6, game.attempt())
  draw_draft(edit screen, layout.offcuts_top - 1, journey)
  draw_legend(edit screen, layout.offcuts_top + 1)

  message = outlook.message(journey, game.is_finished())
  screen.put(1, 22, message.text, on_desk(color_of(message.mood)))
  draw_keys(edit screen, 23)
}

// There's no room for wider gaps, so the keys are bold to set them apart from what they do.
fn draw_keys(edit screen: Frame, row: Int) {
  screen.put(0, row, " ", on_desk(faint))
  for (key, meaning) in key_help {
    screen.append(key, tiles.heading)
    screen.append(" {meaning} ", on_desk(faint))
  }
}

table color_of(mood: Mood) -> Color {
  :calm => cream
  :good => tiles.green
  :bad  => :rgb(255, 140, 120)
}

fn draw_scores(edit screen: Frame, top: Int, game: App) {
  for index, page in game.attempts {
    color = if page.best is none { faint } else { tiles.green }
    screen.put(side + 2 * index, top, medal(page), Style {
      ..on_desk(color),
      reverse: index == game.open_page,
    })
  }

  journey = game.attempt().journey
  screen.put(side, top + 1, "Snips {journey.snips}   Par {journey.page.par}", on_desk(cream))
  if game.attempt().best is some(best) { screen.put(side, top + 2, "Best {best}", on_desk(faint)) }
}

fn medal(page: Attempt) -> Str {
  best = page.best else return "○"
  if best <= page.journey.page.par { "★" } else { "●" }
}

// Lists the page's shapes, with a picture beside the chosen one.
fn draw_shapes(edit screen: Frame, top: Int, attempt: Attempt) {
  screen.put(side, top, "Scissors", tiles.heading)
  for index, shape in attempt.journey.page.shapes {
    (row, is_chosen) = (top + 1 + index, shape == attempt.scissors.shape)
    style = Style { ..on_desk(cream), reverse: is_chosen }
    screen.put(side, row, " {index + 1} {shape.name}".pad_end(10), style)
    if is_chosen { draw_picture(edit screen, row, attempt.scissors) }
  }
}

// Draws the shape as it's cut when she faces right. It may reach the rows of other names, so a line
// joins it to its own.
fn draw_picture(edit screen: Frame, row: Int, scissors: Scissors) {
  screen.put(side + 10, row, "──", on_desk(faint))
  for spot in scissors.outline(Spot { column: 0, row: 1 }, :right) {
    screen.put(side + 13 + 2 * spot.column, row - 1 + spot.row, "██", on_desk(tiles.wood))
  }
}

fn draw_draft(edit screen: Frame, row: Int, journey: Journey) {
  screen.put(layout.left, row, "Draft ", on_desk(faint))
  screen.append(arrows(journey.gust()), tiles.heading)
  for later in 1..journey.page.gusts.size {
    screen.append("  then {arrows(journey.gust(later))}", on_desk(faint))
  }
}

// One arrow for each cell that the gust moves a piece.
fn arrows(gust: Offset) -> Text {
  across = (if gust.columns < 0 { "←" } else { "→" }).repeat(gust.columns.abs())
  along = (if gust.rows < 0 { "↑" } else { "↓" }).repeat(gust.rows.abs())
  if across.is_empty() and along.is_empty() { "calm" } else { across + along }
}

fn draw_legend(edit screen: Frame, top: Int) {
  for index, ground in Ground.all {
    screen.put(side, top + index, ground.name.pad_end(7), on_desk(cream))
    for paper in Paper.all.filter(paper => paper.ground == ground) {
      tile = tiles.sample(paper)
      screen.append(tile.text, tile.style)
    }
  }

  marks = [
    (tiles.to_be_cut(:fern), "will be cut"),
    (tiles.to_come_loose(:fern), "will fall too"),
    (tiles.ghost(:fern), "will land here"),
  ]
  for index, (tile, meaning) in marks {
    screen.put(side, top + 4 + index, tile.text, tile.style)
    screen.append(" {meaning}", on_desk(faint))
  }
}
