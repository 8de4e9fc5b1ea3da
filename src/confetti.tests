import ./motion
import ./player { Player, Screen }
import ./solutions

fn scraps_on(screen: Screen) -> List<(Int, Int)> {
  ["✦", "◆", "✿"].flat_map(mark => screen.places_of(mark))
}

// For how long there's confetti after these keys, and the most that's seen at once.
fn confetti_after(keys: Str) -> (Duration, Int) {
  var player = Player.new(0), time = 0s, most = 0
  player.press(keys)
  while player.game.in_motion is not none {
    screen = player.look()
    scraps = scraps_on(screen)
    expect scraps.all(((column, row)) => 4 <= column < 52 and row is 2..=10 | 13..=21)
    expect screen.places_of("♀").size == 1
    if not scraps.is_empty() { time += motion.tick }
    most = max(most, scraps.size)
    player.wait(1)
  }

  expect scraps_on(player.look()).is_empty()
  (time, most)
}

test "coming home brings a second of confetti, on every page" {
  page = each(0..solutions.all.size)
  (time, most) = confetti_after("n".repeat(page) + solutions.all[page])
  expect time == 1080ms and 10 <= most <= 20
}

test "winning the last unwon page brings a long shower of confetti, whichever page that is" {
  (time, most) =
    confetti_after(each(solutions.all.join("n"), "p" + solutions.all.reversed().join("p")))
  expect time == 2700ms and most >= 80
}

test "once every page is won, a homecoming is celebrated only briefly" {
  expect confetti_after(solutions.all.join("n") + "ua").0 == 1080ms
}

test "a slide in at the door is seen before the celebration" {
  from = grid.Spot { column: 3, row: 0 }
  var moving = motion.of_homecoming(:below(from), :page_won)
  for _ in 0..4 {
    expect moving.subject == :girl(:below(from))
    moving = moving.advanced() else panic("it ended early")
  }

  expect moving.subject == :confetti(:page_won)
}

test "a drop isn't celebrated, and undo, restart and turning the page clear the confetti" {
  keys = each(" dddd".repeat(6) + "d", solutions.all[0] + each("u", "r", "n", "np"))
  expect confetti_after(keys) == (0s, 0)
}

test "a key does the same during a celebration as after it" {
  var winner = Player.new(0)
  winner.press(each(solutions.all[0], solutions.all.join("n")))
  for key in ["u", "r", "n", "f", "?"] {
    var hasty = copy winner, patient = copy winner
    hasty.press(key)
    hasty.let_everything_land()
    patient.let_everything_land()
    patient.press(key)
    expect hasty.game == patient.game
  }
}
