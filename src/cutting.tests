import random

fn cut_picture(picture: Str, column: grid.Column, row: grid.Row) -> Cut {
  cut(Sheet.from_picture(picture), [Spot { column, row }])
}

fn pictures(all: [Str]) -> List<Sheet> { all.map(picture => Sheet.from_picture(picture)) }

test "fruit falls after its stem" {
  result = cut_picture("..B\n..B\n.GG~", 2, 1)
  expect result.forest == Sheet.from_picture("..B")
  expect result.pieces == pictures(["\n..B", "\n\n.GG~"])
}

test "fruit with two stems stays up when one is cut" {
  expect cut_picture(".B.B\n.B.B\n.GGG", 1, 1).pieces == pictures(["\n.B"])
}

test "a corner holds nothing, and what isn't joined falls separately" {
  result = cut_picture("..B\n.FBM\n..i", 2, 1)
  expect result.pieces == pictures(["\n..B", "\n.F", "\n...M", "\n\n..i"])
}

test "each side of the frame holds paper" {
  (column, row) = each((0, 4), (23, 4), (9, 0), (9, 8))
  forest = Sheet.of(spot => if spot.column == column and spot.row == row { :fern } else { none })
  expect cut(forest, []).forest == forest
}

// A slow model, in which the frame's hold spreads through the paper until it gets no further.
fn held_by_spreading(paper: [Spot]) -> List<Spot> {
  var held = paper.filter(spot => spot.column is 0 | 23 or spot.row is 0 | 8)
  loop {
    wider =
      paper.filter(a => held.any(b => (a.column - b.column).abs() + (a.row - b.row).abs() <= 1))
    if wider == held { return held }
    held = wider
  }
}

test "a ragged cut leaves what a slow model says is held" {
  var rng = random.new(each(0..40))
  snipped = rng.sample(grid.spots(), 90)
  result = cut(Sheet.of(_ => :pine), snipped)
  expect result.forest.spots()
    == held_by_spreading(grid.spots().filter(spot => not snipped.has(spot)))
  expect result.forest.spots().size + result.pieces.sum(piece => piece.spots().size) == 24 * 9
}
