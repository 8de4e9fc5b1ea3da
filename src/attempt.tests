import ./sheet { Sheet }

fn in_a_meadow() -> Attempt {
  Attempt.new(Page { ..pages.all[0], forest: Sheet.of(_ => :moss) })
}

fn Attempt.go_straight_home(edit self) {
  while @journey.is_cutting() {
    _ = @snip()
    @walk(:right)
  }

  for _ in 0..grid.width { @walk(:left) }
}

test "undo puts a piece back, and her with it" {
  var attempt = in_a_meadow()
  _ = attempt.snip()
  attempt.walk(:right)
  for _ in 0..each(1, 2) { attempt.undo() }
  expect attempt.journey == in_a_meadow().journey
}

test "undo takes back the last step home, then the drop, and then a snip" {
  var attempt = in_a_meadow()
  attempt.go_straight_home()
  attempt.undo()
  expect attempt.journey.place is :below(grid.Spot { column: 0, .. })
  attempt.undo()
  expect attempt.journey.place is :above(grid.Spot { column: 23, .. })
    and attempt.journey.snips == 6
  attempt.undo()
  expect attempt.journey.snips == 5
}

test "a restart can be undone" {
  var attempt = in_a_meadow()
  _ = attempt.snip()
  for _ in 0..each(1, 2) { attempt.restart() }
  expect attempt.journey == in_a_meadow().journey
  attempt.undo()
  expect attempt.journey.snips == 1
}

test "a worse trip doesn't replace the best" {
  var attempt = in_a_meadow()
  attempt.go_straight_home()
  attempt.restart()
  attempt.next_shape()
  attempt.go_straight_home()
  expect attempt.journey.place == :home and attempt.journey.snips == 8 and attempt.best == 6
}

test "she only has the page's shapes" {
  var attempt = in_a_meadow()
  attempt.choose_shape(1)
  attempt.choose_shape(2)
  expect attempt.scissors.shape == :hook
  attempt.next_shape()
  expect attempt.scissors.shape == :strip
}

test "her progress has each move that did something and wasn't undone" {
  var attempt = in_a_meadow()
  attempt.restart()
  attempt.walk(:up)
  for _ in 0..2 { _ = attempt.snip() }
  for direction in [Direction.right, :up, :up] { attempt.walk(direction) }
  attempt.flip()
  _ = attempt.snip()
  attempt.walk(:up)
  attempt.undo()
  attempt.restart()
  expect attempt.progress() == Progress {
    moves: [:snip(Scissors { shape: :strip }), :walk(:right), :walk(:up), :restart],
    scissors: Scissors { shape: :strip, is_flipped: true },
    best: none,
  }
}

test "a page is resumed with all that there is to undo, and a best score that was undone" {
  var attempt = in_a_meadow()
  attempt.go_straight_home()
  attempt.restart()
  attempt.next_shape()
  for _ in 0..each(0..11) { attempt.undo() }
  expect Attempt.resume(attempt.journey.page.value, attempt.progress()) == attempt
}

test "progress that couldn't have been played isn't resumed" {
  var attempt = in_a_meadow()
  attempt.go_straight_home()
  (won, clover) = (attempt.progress(), Scissors { shape: :clover })
  forged = each(
    Progress { ..won, moves: [:walk(:right)] },                        // into paper
    Progress { ..won, moves: won.moves + [Move.snip(won.scissors)] },  // at home
    Progress { ..won, moves: [:snip(clover)] },
    Progress { ..won, scissors: clover },
    Progress { ..won, best: none },
    Progress { ..won, best: 7 },
  )
  expect Attempt.resume(attempt.journey.page.value, forged) is none
}
