import random
import ./crossing
import ./player { Player, Screen }
import ./solutions

// Snips with this key, and compares what changed with what the screen had promised.
fn check_snip(edit player: Player, key: Str = " ") {
  (before, screen) = (player.journey(), player.look())
  snipped = player.game.attempt().plan()?.cut.pieces[0] else Sheet.blank()
  player.press(key)
  after = player.journey()
  for spot in grid.spots() {
    if before.forest.at(spot) is some(paper) and not after.forest.has(spot) {
      expect screen.above(spot)
        == if snipped.has(spot) { :to_be_cut(paper) } else { :to_come_loose(paper) }
    } else {
      expect screen.above(spot) is not (:to_be_cut(_) | :to_come_loose(_) | :unknown("╳╳" | "↓↓"))
      expect after.forest.at(spot) == before.forest.at(spot)
    }

    expect after.offcuts.at(spot)
      == if screen.below(spot) is :to_land(paper) { paper } else { before.offcuts.at(spot) }
  }
}

// Expects every cell of both sheets to show what's there, once nothing is in the air.
fn check_sheets(edit player: Player) {
  player.let_everything_land()
  (journey, screen) = (player.journey(), player.look())
  landing = player.game.attempt().plan()?.preview() else Sheet.blank()
  for spot in grid.spots() {
    match screen.above(spot) {
      :girl => expect journey.place == :above(spot)
      :bare => expect not journey.forest.has(spot)
      :forest(paper) | :to_be_cut(paper) | :to_come_loose(paper) =>
        expect journey.forest.at(spot) == paper
      else => panic("the forest shows {screen.above(spot)} at {spot}")
    }

    match screen.below(spot) {
      :girl => expect [Place.below(spot), :soaked(spot), :fallen(spot)].has(journey.place)
      :bare => expect not journey.offcuts.has(spot) and not landing.has(spot)
      :ground(paper) => expect journey.offcuts.at(spot) == paper and not landing.has(spot)
      :to_land(paper) => expect landing.at(spot) == paper
      else => panic("the lower sheet shows {screen.below(spot)} at {spot}")
    }
  }

  expect :girl == match journey.place {
    :gate => screen.sight_at(2, 2 + journey.page.gate_row)
    :above(spot) => screen.above(spot)
    :below(spot) | :soaked(spot) | :fallen(spot) => screen.below(spot)
    :home => screen.sight_at(2, 13 + journey.page.home_row)
  }
}

fn press_and_check_any_snip(edit player: Player, letter: Char) {
  if letter == ' ' { check_snip(edit player) } else { player.press("{letter}") }
}

test "each snip of each solution does just what the screen showed" {
  page = each(0..pages.all.size)
  var player = Player.new(page)
  for letter in solutions.all[page].chars { press_and_check_any_snip(edit player, letter) }
}

test "each snip of a long, aimless game does what the screen showed, even with paper in the air" {
  page = each(0..pages.all.size)
  var player = Player.new(page), rng = random.new(page)
  for _ in 0..400 {
    letter = rng.choice("wwaassdddd  1234f".char_list()) else panic("there are keys to choose from")
    press_and_check_any_snip(edit player, letter)
    if not player.journey().is_cutting() { player.press("u") }
    player.wait(rng.below(5))
  }

  expect player.journey().snips >= 8
}

test "with Shift held, however she turns, nothing is cut that the screen hadn't shown" {
  page = each(0..pages.all.size)
  var player = Player.new(page), rng = random.new(page)
  for _ in 0..200 {
    key = "{rng.choice("WWAASSDDDD1234f".char_list()) else panic("there are keys to choose from")}"
    var trial = copy player
    trial.press(key)
    does_cut = trial.journey().forest != player.journey().forest
    if does_cut { check_snip(edit player, key) } else { player = trial }
  }

  expect player.journey().snips >= 5
}

test "both sheets and the girl are drawn truly, all the way out and home" {
  page = each(0..pages.all.size)
  var player = Player.new(page)
  check_sheets(edit player)
  for letter in solutions.all[page].chars {
    player.press("{letter}")
    check_sheets(edit player)
  }
}

test "both sheets and the girl are drawn truly when she cuts straight across, and drops" {
  var player = Player.new(each(0..pages.all.size))
  for _ in 0..=width {
    player.press(" d")
    check_sheets(edit player)
  }

  expect not player.journey().is_cutting()
}

// Snips, and looks at both ends of the pieces' flight.
fn check_flight(edit player: Player) {
  (before, promise) = (player.journey(), player.look())
  player.press(" ")
  some(:paper(flutter)) = player.game.in_motion?.subject else panic("nothing is in the air")

  // The game's last picture is just short of the end, so this draws the end itself.
  var frame = Frame.new((80, 24))
  for spot in grid.spots() { put(edit frame, point_of(offcuts_top, spot), tiles.bare()) }
  draw_flutter(edit frame, flutter, 1.0)

  (start, end) = (player.look(), Screen.new(frame))
  for spot in grid.spots() {
    if before.forest.at(spot) is some(paper) { expect start.above(spot) == :forest(paper) }
    expect start.below(spot)
      == if before.offcuts.at(spot) is some(paper) { :ground(paper) } else { :bare }
    if promise.below(spot) is :to_land(paper) {
      expect end.below(spot) is :forest(seen) | :ground(seen) and seen == paper
    } else {
      expect end.below(spot) == :bare
    }
  }
}

test "pieces flutter from their holes to the places that were shown" {
  page = each(0..pages.all.size)
  var player = Player.new(page)
  for letter in solutions.all[page].chars {
    if letter == ' ' { check_flight(edit player) } else { player.press("{letter}") }
  }
}

test "the frame is open only where she starts, and the house stands where she ends" {
  page = each(0..pages.all.size)
  var player = Player.new(page)
  start = player.look()
  for row in 2..11 {
    expect start.text_at(3, row, 1) == if row == 2 + pages.all[page].gate_row { "✂" } else { "█" }
  }

  player.press(solutions.all[page])
  player.let_everything_land()
  end = player.look()
  door = 13 + pages.all[page].home_row
  expect end.text_at(3, 2 + pages.all[page].gate_row, 1) == " "
  expect start.places_of("▄██▄") == [(0, door - 1)] and start.places_of("∩") == [(2, door)]
  expect end.places_of("♀") == [(2, door)]
}

test "green arrows mark just the rows that lead home, and a pointer shows where she would drop" {
  page = each(0..pages.all.size)
  var player = Player.new(page), arrows_seen = 0
  for letter in solutions.all[page].chars {
    player.press("{letter}")
    (journey, screen) = (player.journey(), player.look())
    leading_home = crossing.spots_leading_home(journey.offcuts, journey.page.home_row)
    rows = grid.spots()
      .filter(spot => journey.is_cutting() and spot.column == 23 and leading_home.has(spot))
      .map(spot => spot.row)
    expect screen.places_of("►") == rows.map(row => (52, 2 + row))
    expect screen.places_of("◄") == rows.map(row => (52, 13 + row))
    arrows_seen += rows.size

    if journey.place is :above(Spot { column: 23, row }) {
      expect screen.places_of(if rows.has(row) { "◄♀" } else { "◁♀" }) == [(52, 13 + row)]
    } else {
      expect screen.places_of("◁").is_empty()
    }
  }

  expect arrows_seen > 0
}

test "she looks different each way that she faces, even without color" {
  (keys, look) = each(("w", "♀▲"), ("s", "♀▼"), ("da", "✂♀"), ("ad", "♀✂"))
  var player = Player.new(0)
  player.press(" dd" + keys)
  expect player.look().places_of(look) == [(6, 7)]
}
