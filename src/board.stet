// Draws the framed forest, and the sheet below it.
import extra/tui { Frame, Style }
import ./grid { Spot, height, width }
import ./journey { Journey, Plan }
import ./outlook
import ./paper { Paper }
import ./sheet { Sheet }
import ./tiles { Tile }

// Where the first cell of each sheet is on the screen.
pub const left = 4
pub const forest_top = 2
pub const offcuts_top = 13

const right = left + 2 * width

fn put_cell(edit frame: Frame, top: Int, spot: Spot, tile: Tile) {
  frame.put(left + 2 * spot.column, top + spot.row, tile.text, tile.style)
}

fn put_sheet(edit frame: Frame, top: Int, sheet: Sheet, tile_for: fn(Paper, Spot) -> Tile) {
  for spot in grid.spots() {
    if sheet.at(spot) is some(paper) { put_cell(edit frame, top, spot, tile_for(paper, spot)) }
  }
}

pub fn draw(edit frame: Frame, journey: Journey, plan: Plan?) {
  for top in [forest_top, offcuts_top] {
    for spot in grid.spots() { put_cell(edit frame, top, spot, tiles.bare()) }
  }

  draw_frame(edit frame, journey.page.gate_row)
  draw_house(edit frame, journey.page.home_row)
  put_sheet(edit frame, forest_top, journey.forest, tiles.forest)
  put_sheet(edit frame, offcuts_top, journey.offcuts, tiles.ground)
  if plan is some(next) { draw_plan(edit frame, next) }
  if journey.is_cutting() { draw_drops(edit frame, journey) }
  draw_girl(edit frame, journey)
}

fn draw_frame(edit frame: Frame, gate_row: grid.Row) {
  style = tiles.on_desk(tiles.wood)
  frame.put(left - 1, forest_top - 1, "▄".repeat(2 * width + 2), style)
  frame.put(left - 1, forest_top + height, "▀".repeat(2 * width + 2), style)
  for row in 0..height {
    if row != gate_row { frame.put(left - 1, forest_top + row, "█", style) }
    frame.put(right, forest_top + row, "█", style)
  }
}

fn draw_house(edit frame: Frame, home_row: grid.Row) {
  frame.put(0, offcuts_top + home_row - 1, "▄██▄", tiles.on_desk(tiles.red))
  frame.put(0, offcuts_top + home_row, "▫ ∩ ", Style {
    color: tiles.cream,
    background: tiles.desk,
    reverse: true,
  })
}

fn draw_plan(edit frame: Frame, plan: Plan) {
  for order, piece in plan.cut.pieces {
    put_sheet(edit frame, forest_top, piece, (paper, _) => if order == 0 {
      tiles.to_be_cut(paper)
    } else {
      tiles.to_come_loose(paper)
    })
  }

  put_sheet(edit frame, offcuts_top, plan.preview(), (paper, _) => tiles.ghost(paper))
}

// Marks the rows where a drop leads home and, once she's at the edge, where she would come down.
fn draw_drops(edit frame: Frame, journey: Journey) {
  if journey.place is :above(spot) and spot.is_on_far_edge() {
    frame.put(right, offcuts_top + spot.row, "◁♀", tiles.on_desk(tiles.cream))
  }

  for spot in outlook.good_drops(journey) {
    frame.put(right, forest_top + spot.row, "►", tiles.on_desk(tiles.green))
    frame.put(right, offcuts_top + spot.row, "◄", tiles.on_desk(tiles.green))
  }
}

fn draw_girl(edit frame: Frame, journey: Journey) {
  with_scissors = tiles.girl(if journey.facing == :left { "✂♀" } else { "♀✂" })
  walking = tiles.girl("♀ ")
  match journey.place {
    :gate => frame.put(
      left - 2,
      forest_top + journey.page.gate_row,
      with_scissors.text,
      with_scissors.style,
    )
    :above(spot) => put_cell(edit frame, forest_top, spot, with_scissors)
    :below(spot) => put_cell(edit frame, offcuts_top, spot, walking)
    :soaked(spot) => put_cell(edit frame, offcuts_top, spot, tiles.girl("♀≈"))
    :fallen(spot) => put_cell(edit frame, offcuts_top, spot, tiles.girl("♀?"))
    :home => frame.put(left - 2, offcuts_top + journey.page.home_row, walking.text, walking.style)
  }
}
