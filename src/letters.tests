// Plays letters straight into a game, with no view in between.
import ./app { App }
import ./keys

pub fn run_letters(edit game: App, letters: Str) {
  for letter in letters.chars {
    game.run(keys.command_for(:char(letter)) else panic("{letter} does nothing"))
  }
}

pub fn let_everything_land(edit game: App) {
  while game.in_motion is not none { game.advance_motion() }
}

// Whatever the last letters threw in the air is still there.
pub fn game_just_after(letters: Str) -> App {
  var game = App.new()
  run_letters(edit game, letters)
  game
}

pub fn landed_game_after(letters: Str) -> App {
  var game = game_just_after(letters)
  let_everything_land(edit game)
  game
}
