import ./sheet { Sheet }

fn in_a_meadow() -> Attempt {
  Attempt.new(Page { ..pages.all[0], forest: Sheet.of(_ => :moss) })
}

fn Attempt.go_straight_home(edit self) {
  while @journey.is_cutting() {
    _ = @snip()
    @walk(:right)
  }

  for _ in 0..grid.width { @walk(:left) }
}

test "undo puts a piece back, and her with it" {
  var attempt = in_a_meadow()
  _ = attempt.snip()
  attempt.walk(:right)
  for _ in 0..each(1, 2) { attempt.undo() }
  expect attempt.journey == in_a_meadow().journey
}

test "undo takes back the last step home, then the drop, and then a snip" {
  var attempt = in_a_meadow()
  attempt.go_straight_home()
  attempt.undo()
  expect attempt.journey.place is :below(grid.Spot { column: 0, .. })
  attempt.undo()
  expect attempt.journey.place is :above(grid.Spot { column: 23, .. })
    and attempt.journey.snips == 6
  attempt.undo()
  expect attempt.journey.snips == 5
}

test "a restart can be undone" {
  var attempt = in_a_meadow()
  _ = attempt.snip()
  for _ in 0..each(1, 2) { attempt.restart() }
  expect attempt.journey == in_a_meadow().journey
  attempt.undo()
  expect attempt.journey.snips == 1
}

test "a worse trip doesn't replace the best" {
  var attempt = in_a_meadow()
  attempt.go_straight_home()
  attempt.restart()
  attempt.next_shape()
  attempt.go_straight_home()
  expect attempt.journey.place == :home and attempt.journey.snips == 8 and attempt.best == 6
}

test "she only has the page's shapes" {
  var attempt = in_a_meadow()
  attempt.choose_shape(1)
  attempt.choose_shape(2)
  expect attempt.scissors.shape == :hook
  attempt.next_shape()
  expect attempt.scissors.shape == :strip
}
