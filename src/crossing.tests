import random

fn top(column: grid.Column) -> Spot { Spot { column, row: 0 } }

// One step to the right, from the first cell of a row that's far from home.
fn step_along(row: Str) -> Stride { stride(Sheet.from_picture(row), top(0), :right, 8) }

test "grass is crossed a step at a time" { expect step_along("FFF") == :stands(top(1)) }

test "she won't step into water, onto the blank sheet or over its edge" {
  expect step_along(each("F~F", "F.F", "i-F")) == :refused
  expect stride(Sheet.from_picture("F"), top(0), each(:left, :up), 8) == :refused
}

test "ice carries her to grass, to the end of the paper, or into water" {
  expect step_along("FioFF") == :stands(top(3))
  expect step_along("Fio.F") == :stands(top(2))
  expect step_along("i".repeat(24)) == :stands(top(23))
  expect step_along("Fio~F") == :soaked(top(3))
}

test "she can walk or slide in at the door, and nowhere else" {
  expect stride(Sheet.from_picture("F"), top(0), :left, 0) == :home
  expect stride(Sheet.from_picture("iiF"), top(2), :left, 0) == :home
  expect stride(Sheet.from_picture("iiF"), top(2), :left, 1) == :stands(top(0))
}

test "ice that carries her past a turning doesn't lead home" {
  start = Spot { column: 1, row: 2 }
  expect not spots_leading_home(Sheet.from_picture(".i\nFi\n.F"), 1).has(start)
  expect spots_leading_home(Sheet.from_picture(".i\nFF\n.F"), 1).has(start)
  expect spots_leading_home(Sheet.from_picture("..\nFi\n.F"), 1).has(start)
}

// A slow model, which tries every stride from `start`, and then from wherever those end.
fn gets_home(offcuts: Sheet, start: Spot, home_row: Row) -> Bool {
  var reached: List<Spot> = [start], tried = 0
  while tried < reached.size {
    for direction in Direction.all {
      end = stride(offcuts, reached[tried], direction, home_row)
      if end == :home { return true }
      if end is :stands(spot) and not reached.has(spot) { reached.push(spot) }
    }

    tried += 1
  }

  false
}

test "the spots that lead home are those from which some strides get her there" (
  seed: u16,
  home_row: Row,
) {
  var rng = random.new(seed), picture = ""
  for spot in grid.spots() {
    picture.push("FFFFiiii~."[rng.below(10)])
    if spot.is_on_far_edge() { picture.push('\n') }
  }

  offcuts = Sheet.from_picture(picture)
  found = spots_leading_home(offcuts, home_row)
  for spot in grid.spots() {
    expect found.has(spot) == (can_stand(offcuts, spot) and gets_home(offcuts, spot, home_row))
  }
}
