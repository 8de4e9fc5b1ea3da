// Draws the framed forest, and the sheet below it.
import math { pi }
import extra/tui { Frame, Style }
import ./confetti
import ./draft
import ./grid { Direction, Spot, height, width }
import ./journey { Journey, Place, Plan }
import ./layout { Point, between, forest_top, left, nearest, offcuts_top, point_of, right }
import ./motion { Flutter, Motion }
import ./outlook
import ./pages { Page }
import ./paper { Paper }
import ./sheet { Sheet }
import ./tiles { Tile }

fn put(edit screen: Frame, point: Point, tile: Tile) {
  screen.put(point.0, point.1, tile.text, tile.style)
}

fn put_sheet(edit screen: Frame, top: Int, sheet: Sheet, tile_for: fn(Paper, Spot) -> Tile) {
  for spot in grid.spots() {
    if sheet.at(spot) is some(paper) {
      put(edit screen, point_of(top, spot), tile_for(paper, spot))
    }
  }
}

pub fn draw(edit screen: Frame, journey: Journey, plan: Plan?, in_motion: Motion?) {
  for top in [forest_top, offcuts_top] {
    for spot in grid.spots() { put(edit screen, point_of(top, spot), tiles.bare()) }
  }

  draw_wooden_frame(edit screen, journey.page.gate_row)
  draw_house(edit screen, journey.page.home_row)
  put_sheet(edit screen, forest_top, journey.forest, tiles.forest)
  landed = if in_motion?.subject is some(:paper(flutter)) {
    flutter.beneath
  } else {
    journey.offcuts
  }

  put_sheet(edit screen, offcuts_top, landed, tiles.ground)
  if in_motion is some(moving) and moving.subject is :paper(flutter) {
    draw_flutter(edit screen, flutter, moving.progress())
  }

  // The next cut is drawn over whatever is still in the air, so that it's never hidden.
  if plan is some(next) { draw_plan(edit screen, next) }
  if journey.is_cutting() { draw_drops(edit screen, journey) }
  if in_motion is some(moving) and moving.subject is :confetti(celebration) {
    confetti.draw(edit screen, celebration, journey.page.home_row, moving.progress())
  }

  draw_girl(edit screen, journey, in_motion)
}

fn draw_wooden_frame(edit screen: Frame, gate_row: grid.Row) {
  style = tiles.on_desk(tiles.wood)
  screen.put(left - 1, forest_top - 1, "▄".repeat(2 * width + 2), style)
  screen.put(left - 1, forest_top + height, "▀".repeat(2 * width + 2), style)
  for row in 0..height {
    if row != gate_row { screen.put(left - 1, forest_top + row, "█", style) }
    screen.put(right, forest_top + row, "█", style)
  }
}

fn draw_house(edit screen: Frame, home_row: grid.Row) {
  screen.put(0, offcuts_top + home_row - 1, "▄██▄", tiles.on_desk(tiles.red))
  screen.put(0, offcuts_top + home_row, "▫ ∩ ", Style {
    color: tiles.cream,
    background: tiles.desk,
    reverse: true,
  })
}

fn draw_plan(edit screen: Frame, plan: Plan) {
  for order, piece in plan.cut.pieces {
    put_sheet(edit screen, forest_top, piece, (paper, _) => if order == 0 {
      tiles.to_be_cut(paper)
    } else {
      tiles.to_come_loose(paper)
    })
  }

  put_sheet(edit screen, offcuts_top, plan.preview(), (paper, _) => tiles.ghost(paper))
}

// Marks the rows where a drop leads home and, once she's at the edge, where she would come down.
fn draw_drops(edit screen: Frame, journey: Journey) {
  if journey.place is :above(spot) and spot.is_on_far_edge() {
    screen.put(right, offcuts_top + spot.row, "◁♀", tiles.on_desk(tiles.cream))
  }

  for spot in outlook.good_drops(journey) {
    screen.put(right, forest_top + spot.row, "►", tiles.on_desk(tiles.green))
    screen.put(right, offcuts_top + spot.row, "◄", tiles.on_desk(tiles.green))
  }
}

// Each cell heads for its mirrored place, so a piece narrows and turns over on the way down.
fn draw_flutter(edit screen: Frame, flutter: Flutter, progress: F64) {
  for order, piece in flutter.pieces {
    shift = draft.shift_of(piece, flutter.gust)
    sway = sway_of(order, progress)
    for spot in grid.spots() {
      paper = piece.at(spot) else continue
      end = spot.mirrored().moved(shift) else panic("a shift keeps its piece on the sheet")
      (column, row) = between(point_of(forest_top, spot), point_of(offcuts_top, end), progress)
      put(edit screen, (column + sway, row), tiles.forest(paper, spot))
    }
  }
}

// How many columns a falling piece has swung aside. `order` puts it out of step with the rest.
fn sway_of(order: Size, progress: F64) -> Int {
  (widest, swings) = (5.0, 3.0)  // enough to look like paper, while it stays near its path

  // This is 0 at both ends, so a piece leaves from its hole and lands where it was shown.
  strength = (pi * progress).sin()
  nearest(widest * strength * (swings * pi * progress + F64(order)).sin())
}

fn draw_girl(edit screen: Frame, journey: Journey, in_motion: Motion?) {
  var point = point_of_place(journey.place, journey.page.value)
  if in_motion is some(moving) and moving.subject is :girl(from) {
    point = between(point_of_place(from, journey.page.value), point, moving.progress())
  }

  text = match journey.place {
    :gate | :above(_) => girl_facing(journey.facing)
    :below(_) | :home => "♀ "
    :soaked(_) => "♀≈"
    :fallen(_) => "♀?"
  }

  put(edit screen, point, tiles.girl(text))
}

table girl_facing(facing: Direction) -> Str {
  :up    => "♀▲"
  :down  => "♀▼"
  :left  => "✂♀"
  :right => "♀✂"
}

fn point_of_place(place: Place, page: Page) -> Point {
  match place {
    :gate => (left - 2, forest_top + page.gate_row)
    :above(spot) => point_of(forest_top, spot)
    :below(spot) | :soaked(spot) | :fallen(spot) => point_of(offcuts_top, spot)
    :home => (left - 2, offcuts_top + page.home_row)
  }
}
