const middle = Spot { column: 10, row: 4 }

test "a shape turns with her, and flips from her right to her left" {
  hook = Scissors { shape: :hook }
  expect hook.outline(middle, :right)[3] == Spot { column: 12, row: 5 }
  expect hook.outline(middle, :up)[3] == Spot { column: 11, row: 2 }
  expect Scissors { ..hook, is_flipped: true }.outline(middle, :right)[3]
    == Spot { column: 12, row: 3 }
}

test "in thick forest a snip takes the whole shape" {
  scissors = Scissors { shape: each(Shape.all), is_flipped: each(false, true) }
  bite = scissors.bite(Sheet.of(_ => :pine), middle, each(Direction.all))
  expect bite.size == scissors.shape.cells.size and bite.has(middle)
}

test "the blades stop at a gap, and at the frame" {
  strip = Scissors { shape: :strip }
  forest = Sheet.from_picture("PP.PP")
  expect strip.bite(forest, Spot { column: 0, row: 0 }, :right).size == 2
  expect strip.bite(forest, Spot { column: 1, row: 0 }, :left).size == 2
}

test "each shape cuts the hole that it's named for" {
  (shape, hole) = each(
    (Shape.strip, "\nPPPP"),
    (Shape.square, "\nPP\nPP"),
    (Shape.hook, "\nPPP\n..P"),
    (Shape.zigzag, "\nPP\n.PP"),
    (Shape.clover, ".P\nPPP\n.P"),
  )
  expect Scissors { shape }.bite(Sheet.of(_ => :pine), Spot { column: 0, row: 1 }, :right)
    == Sheet.from_picture(hole).spots()
}

test "paper past a gap stays, even if it's joined round the outside of the shape" {
  corner = Spot { column: 0, row: 0 }
  expect Scissors { shape: :strip }.bite(Sheet.from_picture("P.PP\nPPPP"), corner, :right)
    == [corner]
}
