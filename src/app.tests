import random

fn after(commands: [Command]) -> App {
  var game = App.new()
  for command in commands { game.run(command) }
  game
}

test "cutting through is a snip and a step, with the piece still in the air" {
  game = after([:choose_shape(1), :flip, :cut_through(:right)])
  expect game == after([:choose_shape(1), :flip, :snip, :walk(:right)])
  expect game.attempt().journey.snips == 1 and game.in_motion?.subject is some(:paper(_))
}

test "paper that she isn't facing turns her, and is only cut the next time" {
  direction = each(Direction.up, Direction.down)
  var game = after([:cut_through(:right), :cut_through(direction)])
  expect game == after([:snip, :walk(:right), :walk(direction)])
  game.run(:cut_through(direction))
  expect game == after([:snip, :walk(:right), :walk(direction), :snip, :walk(direction)])
  expect game.attempt().journey.snips == 2
}

test "in aimless play, cutting through either just walks, or is taken back by one undo" {
  page = each(0..pages.all.size)
  var game = after([:turn_page(page)]), rng = random.new(page)
  for _ in 0..400 {
    direction = Direction.all[rng.below(4)]
    game.run(if rng.below(2) == 0 { :next_shape } else { :flip })
    var by_hand = copy game
    before = copy game.attempt()
    game.run(:cut_through(direction))
    if before.journey.facing == direction and before.plan() is not none {
      by_hand.run(:snip)
      var undone = copy game
      undone.run(:undo)
      expect undone.attempt() == before
    }

    by_hand.run(:walk(direction))
    expect game == by_hand
  }

  expect game.attempt().journey.snips >= 5
}
