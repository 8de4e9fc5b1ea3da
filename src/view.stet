// The screen, and the way from a key to the game.
import colors { ColorSupport }
import extra/term_ui as ui
import extra/tui { Event, Frame }
import ./app { App }
import ./autosave { Autosave }
import ./board
import ./help
import ./keys { Showing }
import ./margins
import ./motion
import ./tiles

const columns = 80
const rows = 24
const warning = "Not saved"

// This runs again after every key or timer, so it changes the game only inside a handler.
pub fn show(edit game: App, palette: ColorSupport) {
  ui.with_size((width, height) => {
    has_room = width >= columns and height >= rows
    ui.on_event(event => handle(edit game, event, has_room))
    if has_room {
      if game.in_motion is not none and ui.every("motion", motion.tick) { game.advance_motion() }
      ui.canvas((edit terminal) => draw_centered(edit terminal, game, palette))
    } else {
      ui.text("Please enlarge the terminal to {columns} by {rows}, or press q to quit.")
      if Autosave.should_warn() { ui.text(warning) }
    }
  })
}

// Returns false if the event is left for the library.
fn handle(edit game: App, event: Event, has_room: Bool) -> Bool {
  showing: Showing = if game.is_showing_help { :help } else { :game }
  action = keys.action_for(event, if has_room { showing } else { :too_small }) else return false
  match action {
    :run(command) => {
      game.run(command)
      Autosave.offer(game)
    }
    :quit => ui.quit()

    // A suspended game can't save, and may be killed long afterward.
    :save_before_suspending => {
      autosave.catch_up(game)
      return false
    }
  }

  true
}

fn draw_centered(edit terminal: Frame, game: App, palette: ColorSupport) {
  var screen = Frame.new((columns, rows))
  clear(edit screen)
  draw(edit screen, game)

  // The game and the help both leave this place blank.
  if Autosave.should_warn() { screen.put(margins.side, 1, warning, tiles.alarm) }
  if palette == :ansi16 { tiles.darken_prints(edit screen) }
  clear(edit terminal)
  terminal.put_frame((terminal.columns - columns) / 2, (terminal.rows - rows) / 2, screen)
}

// The game brings its own background, since white paper wouldn't show on a light terminal.
fn clear(edit screen: Frame) {
  blanks = " ".repeat(screen.columns)
  for row in 0..screen.rows { screen.put(0, row, blanks, tiles.on_desk(tiles.cream)) }
}

fn draw(edit screen: Frame, game: App) {
  if game.is_showing_help { return help.draw(edit screen) }
  margins.draw(edit screen, game)
  board.draw(edit screen, game.attempt().journey, game.attempt().plan(), game.in_motion)
}
