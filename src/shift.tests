// These tests cut her way through with Shift, and read what the screen then shows.
import ./grid { Spot }
import ./player { Player, Screen, landed_screen_after }
import ./solutions

// Columns and rows of the forest count from 1 here, so the gate is column 0.
fn expect_girl(keys: Str, look: Str, column: Int, row: Int, snips: Int) {
  screen = landed_screen_after(keys)
  expect screen.places_of(look) == [(2 + 2 * column, 1 + row)]
  expect screen.places_of("Snips {snips} ") == [(57, 3)]
}

fn gaps_on(screen: Screen) -> List<Spot> {
  grid.spots().filter(spot => screen.above(spot) is :bare | :girl)
}

test "one press with Shift snips, and steps in from the gate" {
  key = each("D", "L", "\x1b[1;2C")
  expect_girl(key, "♀✂", column: 1, row: 6, snips: 1)
  screen = landed_screen_after(key)
  expect gaps_on(screen) == List.filled_by(4, column => Spot { column, row: 5 })
  ground = grid.spots().filter(spot => screen.below(spot) != :bare)
  expect ground == List.filled_by(4, at => Spot { column: 20 + at, row: 5 })
  expect ground.map(spot => screen.below(spot))
    == [:ground(:bark), :ground(:pine), :ground(:pine), :ground(:fern)]
}

test "at the gate, neither a small letter nor Shift any other way cuts" {
  expect_girl(each("d", "WAS"), "♀✂", column: 0, row: 6, snips: 0)
}

test "Shift only snips where paper is in her way, and one undo takes back a snip and its step" {
  expect_girl("DDDD", "♀✂", column: 4, row: 6, snips: 1)
  expect landed_screen_after("DDDDd") == landed_screen_after("DDDD")
  expect_girl("DDDDdD", "♀✂", column: 5, row: 6, snips: 2)
  expect_girl("DDDDdDu", "♀✂", column: 4, row: 6, snips: 1)
  expect landed_screen_after("DDDDdDuu") == landed_screen_after("")
}

test "with Shift she cuts her way to the far edge, and drops without a snip" {
  to_the_edge = "n" + "D".repeat(24)
  expect_girl(to_the_edge, "♀✂", column: 24, row: 7, snips: 6)
  screen = landed_screen_after(to_the_edge + "D")
  expect screen.below(Spot { column: 23, row: 6 }) == :girl
  expect screen.places_of("There's no ground here") == [(1, 22)]
  expect screen.places_of("Snips 6") == [(57, 3)]
}

test "Shift toward the frame stops her there, and doesn't cut the paper that she was facing" {
  expect_girl("DwAA", "✂♀", column: 1, row: 6, snips: 1)
}

test "The Pond can be won with Shift held, out and home" {
  screen = landed_screen_after(solutions.pond_with_shift)
  expect screen.places_of("Home in 7 snips!") == [(1, 22)]
  expect screen.places_of("Best 7") == [(57, 4)] and screen.places_of("★") == [(57, 2)]
}

test "cutting through a lantern's thread brings the lantern down" {
  keys = "nnnnnnDDDWDDDDWWWWAA"
  expect_girl(keys, "✂♀", column: 5, row: 2, snips: 2)
  screen = landed_screen_after(keys)
  expect screen.below(Spot { column: 22, row: 2 }) == :ground(:bark)
  for row in 0..3 {
    for column in 0..3 {
      expect screen.above(Spot { column: 3 + column, row: 2 + row }) == :bare
      expect screen.below(Spot { column: 21 + column, row: 3 + row })
        == :ground(if (column, row) == (1, 1) { :birch } else { :gold })
    }
  }
}

test "a capital that closes the help doesn't cut" {
  expect landed_screen_after("?D") == landed_screen_after("")
}

test "a restart leaves the flipped hook in her hand, and that's what she then cuts" {
  expect_girl("2fDr", "♀✂", column: 0, row: 6, snips: 0)
  expect landed_screen_after("2fDr") == landed_screen_after("2f")
  expect_girl("2fDrD", "♀✂", column: 1, row: 6, snips: 1)
  expect gaps_on(landed_screen_after("2fDrD"))
    == [Spot { column: 2, row: 4 }] + List.filled_by(3, column => Spot { column, row: 5 })
}

test "a key that's held with Ctrl or Alt leaves the help open, and r only closes it" {
  var player = Player.new(0)
  player.press("D?")
  for key in ["\x12", "\x1br", "\x1b[1;5C"] {  // Ctrl-R, Alt-R and Ctrl with the right arrow
    player.press(key)
    expect player.look().places_of("Press any key to go back.") == [(4, 23)]
  }

  player.press("r")
  player.let_everything_land()
  expect player.look() == landed_screen_after("D")
  expect_girl("D", "♀✂", column: 1, row: 6, snips: 1)
}
