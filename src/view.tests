import ./grid
import ./player { Screen, render }
import ./solutions

// Returns the text on the screen after these keys are typed.
fn screen_after(typed: Str) -> Text {
  var game = App.new(), session = ui.Session.new((80, 24))
  session.send_keys(typed)
  render(edit session, edit game).text()
}

test "the screen names the page and counts the snips" {
  expect screen_after("").contains("The Pond")
  expect screen_after(" dddd ").contains("Snips 2")
}

test "a screen of any size shows the girl, or else asks for more room" (width: u8, height: u8) {
  var game = App.new(), session = ui.Session.new((Int(width), Int(height)))
  text = render(edit session, edit game).text()
  expect text.contains("♀") == (width >= 80 and height >= 24)
  if width >= 30 and height >= 1 { expect text.contains("♀") != text.contains("enlarge") }
}

test "nothing is cut while the screen is too small to show where it would land" {
  var game = App.new(), session = ui.Session.new((79, 24))
  session.send_keys(" ")
  _ = render(edit session, edit game)
  session.resize((80, 24))
  expect render(edit session, edit game).text() == screen_after("")
}

test "q quits from the game, once the help is closed, and from a screen that's too small" {
  (typed, width) = each(("", 80), ("?q", 80), ("", 79), ("?", 79), ("?", 1))
  var game = App.new(), session = ui.Session.new((each(width, 80), 24))
  session.send_keys(typed)
  _ = render(edit session, edit game)
  expect not session.has_quit()
  session.resize((width, 24))
  session.send_keys(each("q", "Q"))
  _ = render(edit session, edit game)
  expect session.has_quit()
}

test "the draft is shown for this snip and those after it" {
  expect screen_after("nnnn").contains("Draft calm  then →→  then ←←")
  expect screen_after("nnnn ").contains("Draft →→  then ←←  then calm")
}

test "a larger screen shows the same picture in its middle" {
  var game = App.new(), session = ui.Session.new((100, 30))
  lines = render(edit session, edit game).text().lines()
  for row, line in screen_after("").lines() {
    expect lines[row + 3].trim_end() == (" ".repeat(10) + line).trim_end()
  }
}

test "cutting through the pond brings a warning, and then strands her" {
  to_the_edge = " dddd".repeat(6)
  expect screen_after(to_the_edge).contains("doesn't lead home yet")
  expect not screen_after(to_the_edge).contains("►")
  expect screen_after(to_the_edge + "d").contains("no way home")
}

test "going round the pond opens a way home, and par earns a star" {
  out = "2f dddwd1 dddd dddd2 ddd1 dddd2f ddd "
  expect screen_after(out).contains("by a green arrow") and screen_after(out).count("►") == 1
  expect screen_after(out + "ddd").contains("by a green arrow")
  expect screen_after(out + "ddds").contains("Step off the edge!")
  expect screen_after(out + "dddd").contains("drifts away")

  ending = screen_after(solutions.all[0])
  expect ending.contains("Home in 7 snips! That's par.") and ending.contains("★ ○")
}

test "the story ends once every page is won" {
  expect not screen_after(solutions.all[..7].join("n")).contains("The End")
  ending = screen_after(solutions.all.join("n"))
  expect ending.contains("The End") and ending.count("★") == 8
}

test "the key that closes the help does nothing else" {
  expect screen_after("?").contains("Cut a way out")
  expect screen_after(each("? ", "?x", "??")) == screen_after("")
}

test "q goes back from the help, and the game is still there" {
  var game = App.new(), session = ui.Session.new((80, 24))
  session.send_keys(solutions.all[0] + "?q")
  screen = render(edit session, edit game).text()
  expect not session.has_quit() and screen.contains("★")
}

test "so does any other key, and nothing has changed" {
  var game = App.new(), session = ui.Session.new((80, 24))
  session.send_keys(" dddd")
  _ = render(edit session, edit game)
  before = game

  // These are Enter, Tab, both Backspaces, Escape, an arrow, Delete, F1 and all that's printable.
  named: List<Text> = ["\r", "\t", "\x7f", "\x08", "\x1b", "\x1b[D", "\x1b[3~", "\x1bOP"]
  session.send_keys("?" + each(named + List.filled_by(95, code => "{Char(u8(32 + code))}")))
  _ = render(edit session, edit game)
  expect not session.has_quit() and game == before
}

// Returns each screen that's drawn after these keys, until nothing is moving.
fn film_after(typed: Str) -> List<Text> {
  var game = App.new(), session = ui.Session.new((80, 24)), screens = List<Text>()
  session.send_keys(typed)
  loop {
    screens.push(render(edit session, edit game).text())
    session.advance(session.next_timeout() else return screens)
  }
}

// The rows in which `mark` is first seen, from one screen to the next, left of the side panel.
fn rows_of(mark: Char, screens: [Text]) -> List<Int> {
  var seen: List<Int> = screens.filter_map(
    screen => screen.lines().find_where(line => line.char_list().first_items(52).has(mark))
  )
  seen.dedup()
  seen
}

test "no timer runs while nothing moves, or after an undo" {
  expect film_after(each("", " u", " n")).size == 1
}

test "a piece becomes ground only once it has fluttered down" {
  film = film_after(" ")
  expect film.size == 25 and rows_of('"', film[..24]).is_empty()
  expect rows_of('"', film[24..]) == [board.offcuts_top + 5]
}

test "she's seen all the way down her drop" {
  expect rows_of('♀', film_after(" dddd".repeat(6) + "d"))
    == List.filled_by(12, fallen => 7 + fallen)
}

test "16 colors show the same picture, with the same paper in each cell" {
  var game = App.new(), session = ui.Session.new((80, 24))
  session.send_keys("n".repeat(each(0..solutions.all.size)) + " dddd".repeat(3))
  _ = render(edit session, edit game)
  while game.in_motion is not none { game.advance_motion() }

  full = render(edit session, edit game)
  few = session.render((edit provider) => with ui.View = edit provider { show(edit game, :ansi16) })
  expect few.text() == full.text()
  (seen, expected) = (Screen.new(few), Screen.new(full))
  for spot in grid.spots() {
    expect seen.above(spot) == expected.above(spot) and seen.below(spot) == expected.below(spot)
  }
}

test "the help explains saving, and all of it fits" {
  text = screen_after("?")
  expect text.contains("saves your book") and text.contains("--book PATH")
  expect text.contains("--no-save for none.") and text.contains("Press any key to go back.")
}

test "the help lists the keys that cut through" {
  text = screen_after("?")
  expect text.contains("shift+arrows, WASD, HJKL") and text.contains("cut through paper she faces")
}

test "the warning that a save failed hides nothing, on any screen" {
  var game = App.new(), session = ui.Session.new((each(80, 79), 24))
  session.send_keys(each("", "?", "pp4 ", solutions.all[0], solutions.all.join("n")))
  before = render(edit session, edit game).text()
  Autosave.end_save(false)
  after = render(edit session, edit game).text()
  expect after.count("Not saved") == 1 and not before.contains("Not saved")
  expect after.replace("Not saved", "").words().list() == before.words().list()
}
