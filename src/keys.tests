import ./app { App }
import ./pages
import ./solutions

fn after_typing(keys: Str) -> App {
  var game = App.new()
  for letter in keys.chars {
    game.run(command_for(:char(letter)) else panic("{letter} does nothing"))
  }

  game
}

test "every page can be won in its par" {
  page = each(0..pages.all.size)
  game = after_typing("n".repeat(page) + solutions.all[page])
  expect game.attempt().journey.place == :home
  expect game.attempt().best == pages.all[page].par
}

test "no page is won by cutting straight across" {
  game = after_typing("n".repeat(each(0..pages.all.size)) + " d".repeat(25) + "a".repeat(25))
  expect not game.attempt().journey.is_cutting() and game.attempt().best is none
}

test "the pages turn both ways, and keep their cuts" {
  expect after_typing("p").open_page == pages.all.size - 1
  expect after_typing(" n").attempt().journey.snips == 0
  expect after_typing(" np").attempt().journey.snips == 1
}

test "arrows, both sets of letters and capitals all walk" {
  (arrow, letters) = each((Key.up, "wkW"), (Key.down, "sjS"), (Key.left, "ahA"), (Key.right, "dlD"))
  for letter in letters.chars { expect command_for(:char(letter)) == command_for(arrow) }
}
