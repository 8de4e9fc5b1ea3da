// The screen, and the way from a key to the game.
import colors { ColorSupport }
import extra/term_ui as ui
import extra/tui { Frame, Style }
import ./app { App, Command }
import ./autosave { Autosave }
import ./board
import ./help
import ./keys
import ./margins
import ./motion
import ./tiles

const columns = 80
const rows = 24
const warning = "Not saved"

// This runs again after every key or timer, so it changes the game only inside a handler.
pub fn show(edit game: App, palette: ColorSupport) {
  // A suspended game can't save, and may be killed long afterward. The key goes on to suspend it.
  ui.intercept_keys(event => {
    if event is :key(:char('z'), :ctrl) { autosave.catch_up(game) }
    false
  })

  ui.with_size((width, height) => {
    if width >= columns and height >= rows {
      play(edit game, palette)
    } else {
      // The game takes no keys here, so that nothing is cut unseen.
      ui.text("Please enlarge the terminal to {columns} by {rows}, or press q to quit.")
      if Autosave.should_warn() { ui.text(warning) }
      quit_on_q()
    }
  })
}

fn quit_on_q() {
  if ui.is_pressed(:char('q')) or ui.is_pressed(:char('Q')) { ui.quit() }
}

fn play(edit game: App, palette: ColorSupport) {
  if not game.is_showing_help { quit_on_q() }
  ui.on_event(event => {
    key = keys.pressed(event) else return false
    command: Command? = if game.is_showing_help { :toggle_help } else { keys.command_for(key) }
    game.run(command else return false)
    Autosave.offer(game)
    true
  })

  if game.in_motion is not none and ui.every("motion", motion.tick) { game.advance_motion() }
  ui.canvas((edit screen) => draw_centered(edit screen, game, palette))
}

fn draw_centered(edit screen: Frame, game: App, palette: ColorSupport) {
  var frame = Frame.new((columns, rows))
  clear(edit frame)
  draw(edit frame, game)

  // The game and the help both leave this place blank.
  if Autosave.should_warn() { frame.put(margins.side, 1, warning, tiles.alarm) }
  if palette == :ansi16 { tiles.darken_prints(edit frame) }
  clear(edit screen)
  screen.put_frame((screen.columns - columns) / 2, (screen.rows - rows) / 2, frame)
}

// The game brings its own background, since white paper wouldn't show on a light terminal.
fn clear(edit frame: Frame) {
  blanks = " ".repeat(frame.columns)
  for row in 0..frame.rows { frame.put(0, row, blanks, tiles.on_desk(tiles.cream)) }
}

fn draw(edit frame: Frame, game: App) {
  if game.is_showing_help { return help.draw(edit frame) }
  margins.draw(edit frame, game)
  board.draw(edit frame, game.attempt().journey, game.attempt().plan(), game.in_motion)
}
