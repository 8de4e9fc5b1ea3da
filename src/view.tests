import ./grid
import ./layout
import ./player { Player, player_just_after, text_just_after }
import ./solutions

test "the screen names the page and counts the snips" {
  expect text_just_after("").contains("The Pond")
  expect text_just_after(" dddd ").contains("Snips 2")
}

test "a screen of any size shows the girl, or else asks for more room" (width: u8, height: u8) {
  var player = Player.with_size(Int(width), Int(height))
  text = player.look().text
  expect text.contains("♀") == (width >= 80 and height >= 24)
  if width >= 30 and height >= 1 { expect text.contains("♀") != text.contains("enlarge") }
}

test "nothing is cut while the screen is too small to show where it would land" {
  var player = Player.with_size(79, 24)
  player.press(" ")
  player.resize(80, 24)
  expect player.look().text == text_just_after("")
}

test "q quits from the game, once the help is closed, and from a screen that's too small" {
  (typed, width) = each(("", 80), ("?q", 80), ("", 79), ("?", 79), ("?", 1))
  var player = Player.with_size(each(width, 80), 24)
  player.press(typed)
  expect not player.has_quit()
  player.resize(width, 24)
  player.press(each("q", "Q"))
  expect player.has_quit()
}

test "the draft is shown for this snip and those after it" {
  expect text_just_after("nnnn").contains("Draft calm  then →→  then ←←")
  expect text_just_after("nnnn ").contains("Draft →→  then ←←  then calm")
}

test "a larger screen shows the same picture in its middle" {
  var player = Player.with_size(100, 30)
  lines = player.look().text.lines()
  for row, line in text_just_after("").lines() {
    expect lines[row + 3].trim_end() == (" ".repeat(10) + line).trim_end()
  }
}

test "cutting through the pond brings a warning, and then strands her" {
  to_the_edge = " dddd".repeat(6)
  expect text_just_after(to_the_edge).contains("doesn't lead home yet")
  expect not text_just_after(to_the_edge).contains("►")
  expect text_just_after(to_the_edge + "d").contains("no way home")
}

test "going round the pond opens a way home, and par earns a star" {
  out = "2f dddwd1 dddd dddd2 ddd1 dddd2f ddd "
  expect text_just_after(out).contains("by a green arrow") and text_just_after(out).count("►") == 1
  expect text_just_after(out + "ddd").contains("by a green arrow")
  expect text_just_after(out + "ddds").contains("Step off the edge!")
  expect text_just_after(out + "dddd").contains("drifts away")

  ending = text_just_after(solutions.all[0])
  expect ending.contains("Home in 7 snips! That's par.") and ending.contains("★ ○")
}

test "the story ends once every page is won" {
  expect not text_just_after(solutions.all[..7].join("n")).contains("The End")
  ending = text_just_after(solutions.all.join("n"))
  expect ending.contains("The End") and ending.count("★") == 8
}

test "the key that closes the help does nothing else" {
  expect text_just_after("?").contains("Cut a way out")
  expect text_just_after(each("? ", "?x", "??")) == text_just_after("")
}

test "q goes back from the help, and the game is still there" {
  var player = player_just_after(solutions.all[0] + "?q")
  expect not player.has_quit() and player.look().text.contains("★")
}

test "any key goes back from the help, and changes nothing else" {
  var player = player_just_after(" dddd")
  before = player.game

  // These are Enter, Tab, both Backspaces, Escape, an arrow, Delete, F1 and all that's printable.
  named: List<Text> = ["\r", "\t", "\x7f", "\x08", "\x1b", "\x1b[D", "\x1b[3~", "\x1bOP"]
  player.press("?" + each(named + List.filled_by(95, code => "{Char(u8(32 + code))}")))
  expect not player.has_quit() and player.game == before
}

fn film_after(keys: Str) -> List<Text> {
  var player = player_just_after(keys)
  player.film()
}

// The rows in which `mark` is first seen, from one screen to the next, left of the side panel.
fn rows_of(mark: Char, screens: [Text]) -> List<Int> {
  var seen: List<Int> = screens.filter_map(
    screen => screen.lines().find_where(line => line.char_list().first_items(52).has(mark))
  )
  seen.dedup()
  seen
}

test "no timer runs while nothing moves, or after an undo" {
  expect film_after(each("", " u", " n")).size == 1
}

test "a piece becomes ground only once it has fluttered down" {
  film = film_after(" ")
  expect film.size == 25 and rows_of('"', film[..24]).is_empty()
  expect rows_of('"', film[24..]) == [layout.offcuts_top + 5]
}

test "she's seen all the way down her drop" {
  expect rows_of('♀', film_after(" dddd".repeat(6) + "d"))
    == List.filled_by(12, fallen => 7 + fallen)
}

test "16 colors show the same picture, with the same paper in each cell" {
  var player = player_just_after("n".repeat(each(0..solutions.all.size)) + " dddd".repeat(3))
  player.let_everything_land()
  (expected, seen) = (player.look(), player.look(:ansi16))
  expect seen.text == expected.text
  for spot in grid.spots() {
    expect seen.above(spot) == expected.above(spot) and seen.below(spot) == expected.below(spot)
  }
}

test "the help explains saving, and all of it fits" {
  text = text_just_after("?")
  expect text.contains("saves your book") and text.contains("--book PATH")
  expect text.contains("--no-save for none.") and text.contains("Press any key to go back.")
}

test "the help lists the keys that cut through" {
  text = text_just_after("?")
  expect text.contains("shift+arrows, WASD, HJKL") and text.contains("cut through paper she faces")
}

test "the warning that a save failed hides nothing, on any screen" {
  var player = Player.with_size(each(80, 79), 24)
  player.press(each("", "?", "pp4 ", solutions.all[0], solutions.all.join("n")))
  before = player.look().text
  Autosave.end_save(false)
  after = player.look().text
  expect after.count("Not saved") == 1 and not before.contains("Not saved")
  expect after.replace("Not saved", "").words().list() == before.words().list()
}
