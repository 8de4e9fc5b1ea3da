import server/scenarios
import ./app { App }
import ./grid { Direction }
import ./letters { game_just_after }
import ./machine { at_home, frame_of, look, press, press_and_rest, replay, shows, start }
import ./pages
import ./player { Player }
import ./scissors { Scissors, Shape }
import ./solutions

test "every page can be won in its par" {
  page = each(0..pages.all.size)
  game = game_just_after("n".repeat(page) + solutions.all[page])
  expect game.attempt().journey.place == :home
  expect game.attempt().best == pages.all[page].par
}

test "no page is won by cutting straight across" {
  game = game_just_after("n".repeat(each(0..pages.all.size)) + " d".repeat(25) + "a".repeat(25))
  expect not game.attempt().journey.is_cutting() and game.attempt().best is none
}

test "the pages turn both ways, and keep their cuts" {
  expect game_just_after("p").open_page == pages.all.size - 1
  expect game_just_after(" n").attempt().journey.snips == 0
  expect game_just_after(" np").attempt().journey.snips == 1
}

test "arrows and both sets of small letters all walk" {
  (arrow, letters) = each((Key.up, "wk"), (Key.down, "sj"), (Key.left, "ah"), (Key.right, "dl"))
  for letter in letters.chars { expect command_for(:char(letter)) == command_for(arrow) }
}

test "each direction key cuts the paper that she faces with Shift, and not without" {
  (to_face_paper, letters, arrow) = each(
    (" dw", ["w", "k"], "A"),
    (" ds", ["s", "j"], "B"),
    ("", ["d", "l"], "C"),
    (" ddw wa", ["a", "h"], "D"),
  )
  var player = Player.new(0)
  player.press("{to_face_paper}{letters[0]}{letters[1]}\x1b[{arrow}\x1bO{arrow}")
  expect player.game == game_just_after(to_face_paper) and player.game.attempt().plan() is not none

  // The last two are Shift with the arrow, as xterm and rxvt send it.
  player.press(each(each(letters).upper_ascii(), "\x1b[1;2{arrow}", "\x1b[{arrow.lower_ascii()}"))
  expect player.game == game_just_after("{to_face_paper} {letters[0]}")
}

test "Shift makes no difference to a key that isn't a direction" {
  for letter in "BCEFGIMNOPQRTUVXYZ".chars {
    expect command_for(:char(letter)) == command_for(:char(letter.lower_ascii()))
  }

  for key in [Key.enter, :tab, :backspace] { expect pressed(:key(key, :shift)) == key }
}

test "Shift doesn't cut if Ctrl or Alt is held too" {
  var player = Player.new(0)
  player.press(each("\x1b[1;6C", "\x1b[1;4C", "\x1bD"))
  expect player.game == App.new()
}

test "space and Enter snip" {
  var player = Player.new(0), expected = App.new()
  player.press(each(" ", "\r"))
  expected.run(:snip)
  expect player.game == expected and player.journey().snips == 1
}

test "Tab goes round the page's shapes, a digit picks one, and neither cuts" {
  (tabs, digit, shape) = each(
    (1, "2", Shape.hook),
    (2, "3", Shape.square),
    (3, "4", Shape.clover),
    (4, "1", Shape.strip),
  )
  var player = Player.new(6)
  player.press(each("\t".repeat(tabs), "2{digit}"))
  expect player.game.attempt().scissors == Scissors { shape }
  expect player.journey() == Player.new(6).journey()
}

test "f flips the shape, and flips it back" {
  var player = Player.new(0)
  player.press("f")
  expect player.game.attempt().scissors == Scissors { shape: :strip, is_flipped: true }
  player.press("F")
  expect player.game == App.new()
}

test "u, z and Backspace take back one snip, and r takes back all of them" {
  var player = Player.new(0)
  player.press(" dddd")
  after_one = player.journey()
  player.press(" " + each("u", "U", "z", "\x7f"))
  expect player.journey() == after_one and after_one.snips == 1
  player.press(" r")
  expect player.journey() == Player.new(0).journey()
}

test "each arrow key turns her its way" {
  (key, direction) =
    each(("A", Direction.up), ("B", Direction.down), ("C", Direction.right), ("D", Direction.left))
  var player = Player.new(0)
  player.press(" ddd{each("w", "s")}\x1b[{key}")
  expect player.journey().facing == direction
}

test "a key that the help doesn't list does nothing" {
  var player = Player.new(0)
  player.press(" dddd")
  before = player.game

  // These are Ctrl-R, Ctrl-U, Alt-R, Delete, Home, Page Down and F1.
  for key in ["\x12", "\x15", "\x1br", "\x1b[3~", "\x1b[H", "\x1b[6~", "\x1bOP"] {
    player.press(key)
    expect player.game == before
  }

  for letter in "bcegimotvxyX056789-./é".chars {
    player.press("{letter}")
    expect player.game == before
  }
}

test "Backspace undoes on a terminal that sends it as Ctrl-H" {
  var player = Player.new(0)
  player.press(" \x08")
  expect player.journey().snips == 0
}

test "each named key does what its letter does, however a terminal spells it" {
  spellings: List<(Text, List<Text>)> = [
    ("w", ["\x1b[A", "\x1bOA"]),
    ("s", ["\x1b[B", "\x1bOB"]),
    ("d", ["\x1b[C", "\x1bOC"]),
    ("a", ["\x1b[D", "\x1bOD"]),
    (" ", ["\r", "\x1bOM"]),
    ("2", ["\t"]),
    ("u", ["\x7f", "\x08"]),
  ]
  (letter, keys) = each(spellings)
  before = if letter == "s" { " ddw" } else { " dds" }  // From here, the key changes something.
  var player = Player.new(0)
  player.press(before + each(keys))
  expect player.game == game_just_after(before + letter) and player.game != game_just_after(before)
}

test "Ctrl-L draws the whole screen again, just as it was" with scenarios {
  at_home(() => {
    game = start()
    press_and_rest(game, "DDDD")
    (before, drawn) = (frame_of(game).runs(), game.terminal_output().size)
    press(game, "\x0c")
    expect replay(game.terminal_output().bytes[drawn..]).runs() == before
    expect frame_of(game).runs() == before
    expect look(game).places_of("♀✂") == [(10, 7)] and shows(game, "Snips 1")
  })
}
