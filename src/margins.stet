// Draws all that's around the two sheets: the title, the side panel, the draft and the advice.
import extra/tui { Color, Frame, Style }
import ./app { App }
import ./attempt { Attempt }
import ./grid { Offset, Spot }
import ./journey { Journey }
import ./layout
import ./outlook { Mood }
import ./paper { Ground, Paper }
import ./scissors { Scissors }
import ./tiles { cream, faint, on_desk }

pub const side = 57

const key_help: List<(Text, Text)> = [
  ("arrows", "walk"),
  ("space", "snip"),
  ("tab", "shape"),
  ("f", "flip"),
  ("u", "undo"),
  ("r", "restart"),
  ("n", "page"),
  ("?", "help"),
  ("q", "quit"),
]

pub fn draw(edit frame: Frame, game: App) {
  journey = game.attempt().journey
  frame.put(layout.left - 1, 0, "{game.open_page + 1}. {journey.page.title}", tiles.heading)
  frame.put(side, 0, "THE OFFCUT COUNTRY", on_desk(tiles.wood))
  draw_scores(edit frame, 2, game)
  draw_shapes(edit frame, 6, game.attempt())
  draw_draft(edit frame, layout.offcuts_top - 1, journey)
  draw_legend(edit frame, layout.offcuts_top + 1)

  message = outlook.message(journey, game.is_finished())
  frame.put(1, 22, message.text, on_desk(color_of(message.mood)))
  draw_keys(edit frame, 23)
}

// There's no room for wider gaps, so the keys are bold to set them apart from what they do.
fn draw_keys(edit frame: Frame, row: Int) {
  frame.put(0, row, " ", on_desk(faint))
  for (key, meaning) in key_help {
    frame.append(key, tiles.heading)
    frame.append(" {meaning} ", on_desk(faint))
  }
}

table color_of(mood: Mood) -> Color {
  :calm => cream
  :good => tiles.green
  :bad  => :rgb(255, 140, 120)
}

fn draw_scores(edit frame: Frame, top: Int, game: App) {
  for index, page in game.attempts {
    color = if page.best is none { faint } else { tiles.green }
    frame.put(side + 2 * index, top, medal(page), Style {
      ..on_desk(color),
      reverse: index == game.open_page,
    })
  }

  journey = game.attempt().journey
  frame.put(side, top + 1, "Snips {journey.snips}   Par {journey.page.par}", on_desk(cream))
  if game.attempt().best is some(best) { frame.put(side, top + 2, "Best {best}", on_desk(faint)) }
}

fn medal(page: Attempt) -> Str {
  best = page.best else return "○"
  if best <= page.journey.page.par { "★" } else { "●" }
}

// Lists the page's shapes, with a picture beside the chosen one.
fn draw_shapes(edit frame: Frame, top: Int, attempt: Attempt) {
  frame.put(side, top, "Scissors", tiles.heading)
  for index, shape in attempt.journey.page.shapes {
    (row, is_chosen) = (top + 1 + index, shape == attempt.scissors.shape)
    style = Style { ..on_desk(cream), reverse: is_chosen }
    frame.put(side, row, " {index + 1} {shape.name}".pad_end(10), style)
    if is_chosen { draw_picture(edit frame, row, attempt.scissors) }
  }
}

// Draws the shape as it's cut when she faces right. It may reach the rows of other names, so a line
// joins it to its own.
fn draw_picture(edit frame: Frame, row: Int, scissors: Scissors) {
  frame.put(side + 10, row, "──", on_desk(faint))
  for spot in scissors.outline(Spot { column: 0, row: 1 }, :right) {
    frame.put(side + 13 + 2 * spot.column, row - 1 + spot.row, "██", on_desk(tiles.wood))
  }
}

fn draw_draft(edit frame: Frame, row: Int, journey: Journey) {
  frame.put(layout.left, row, "Draft ", on_desk(faint))
  frame.append(arrows(journey.gust()), tiles.heading)
  for later in 1..journey.page.gusts.size {
    frame.append("  then {arrows(journey.gust(later))}", on_desk(faint))
  }
}

// One arrow for each cell that the gust moves a piece.
fn arrows(gust: Offset) -> Text {
  across = (if gust.columns < 0 { "←" } else { "→" }).repeat(gust.columns.abs())
  along = (if gust.rows < 0 { "↑" } else { "↓" }).repeat(gust.rows.abs())
  if across.is_empty() and along.is_empty() { "calm" } else { across + along }
}

fn draw_legend(edit frame: Frame, top: Int) {
  for index, ground in Ground.all {
    frame.put(side, top + index, ground.name.pad_end(7), on_desk(cream))
    for paper in Paper.all.filter(paper => paper.ground == ground) {
      tile = tiles.sample(paper)
      frame.append(tile.text, tile.style)
    }
  }

  marks = [
    (tiles.to_be_cut(:fern), "will be cut"),
    (tiles.to_come_loose(:fern), "will fall too"),
    (tiles.ghost(:fern), "will land here"),
  ]
  for index, (tile, meaning) in marks {
    frame.put(side, top + 4 + index, tile.text, tile.style)
    frame.append(" {meaning}", on_desk(faint))
  }
}
