import random
import ./player { Player, Sight }
import ./solutions

// Snips, and compares what changed with what the screen had promised.
fn check_snip(edit player: Player) {
  (before, screen) = (player.journey(), player.look())
  snipped = player.game.attempt().plan()?.cut.pieces[0] else Sheet.blank()
  player.press(" ")
  after = player.journey()
  for spot in grid.spots() {
    if before.forest.at(spot) is some(paper) and not after.forest.has(spot) {
      expect screen.above(spot)
        == if snipped.has(spot) { :to_be_cut(paper) } else { :to_come_loose(paper) }
    } else {
      expect screen.above(spot) is not (:to_be_cut(_) | :to_come_loose(_) | :unknown("╳╳" | "↓↓"))
      expect after.forest.at(spot) == before.forest.at(spot)
    }

    expect after.offcuts.at(spot)
      == if screen.below(spot) is :to_land(paper) { paper } else { before.offcuts.at(spot) }
  }
}

fn press(edit player: Player, letter: Char) {
  if letter == ' ' { check_snip(edit player) } else { player.press("{letter}") }
}

test "each snip of each solution does just what the screen showed" {
  page = each(0..pages.all.size)
  var player = Player.new(page)
  for letter in solutions.all[page].chars { press(edit player, letter) }
}

test "so does each snip of a long, aimless game, even with paper in the air" {
  page = each(0..pages.all.size)
  var player = Player.new(page), rng = random.new(page)
  for _ in 0..400 {
    letter = rng.choice("wwaassdddd  1234f".char_list()) else panic("there are keys to choose from")
    press(edit player, letter)
    if not player.journey().is_cutting() { player.press("u") }
    player.wait(rng.below(5))
  }

  expect player.journey().snips >= 8
}
