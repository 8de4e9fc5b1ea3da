// The screen, and the way from a key to the game.
import extra/term_ui as ui
import ./app { App }
import ./keys

// This runs again after every key or timer, so it changes the game only inside a handler.
pub fn show(edit game: App) {
  if ui.is_pressed(:char('q')) or ui.is_pressed(:char('Q')) { ui.quit() }
  ui.on_event(event => {
    :key(key, :plain | :shift) = event else return false
    game.run(keys.command_for(key) else return false)
    true
  })

  journey = game.attempt().journey
  ui.label("{journey.page.title}  Snips {journey.snips}")
}
