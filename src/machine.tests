// Helpers for tests that run the real main on a simulated machine.
import io
import extra/tui
import server/scenarios { HostProcess, becomes_true, start_command, wait }
import ./main
import ./player { Screen }
import ./solutions

pub const usual_book = "/home/ann/.local/state/offcut-country/book"

// What the game writes as it leaves the full screen.
pub const leave_screen = "\x1b[?1049l"

pub fn at_home(scene: fn() fails io.Error) {
  scenarios.run(
    main.main,
    autostart: false,
    settings: ["HOME=/home/ann", "COLORTERM=truecolor"],
    () => scene() catch e { panic("the test couldn't use a file: {e}") },
  )
}

// What a blank terminal would show after this output.
pub fn replay(output: [u8]) -> tui.Frame {
  var pane = tui.Pane.new(80, 24, 0)
  _ = pane.push(output)
  pane.frame(0)
}

pub fn frame_of(game: HostProcess) -> tui.Frame { replay(game.terminal_output()) }

pub fn look(game: HostProcess) -> Screen { Screen.new(frame_of(game)) }

pub fn shows(game: HostProcess, text: Str) -> Bool { frame_of(game).text().contains(text) }

pub fn start(arguments: Str = "") -> HostProcess {
  game = start_command(arguments, has_terminal: true)
  expect becomes_true(2s, () => shows(game, "Snips"))
  game
}

// Types the keys, and waits just long enough for the screen to show what they did.
pub fn press(game: HostProcess, keys: Str) {
  game.type_text(keys)
  wait(20ms)
}

// Types the keys, and waits a second, in which paper lands and a working disk saves the book.
pub fn press_and_rest(game: HostProcess, keys: Str) {
  game.type_text(keys)
  wait(1s)
}

pub fn kill(game: HostProcess) {
  game.signal(:kill)
  expect game.wait_for_exit(1s) is not none
}

pub fn suspend(game: HostProcess) {
  game.type_text("\x1a")
  expect becomes_true(1s, () => game.terminal_output().contains(leave_screen))
}

// The ways of leaving a game, with the exit code of each if the play is saved. A real terminal
// that's closed both ends the input and sends SIGHUP.
pub table Way     | exit_code: Int {
  q               | 0
  ctrl_c          | 130
  sigterm         | 143
  end_of_input    | 130
  sighup          | 129
  ctrl_z_and_kill | 137
}

pub fn begin_leaving(game: HostProcess, way: Way) {
  match way {
    :q => game.type_text("q")
    :ctrl_c => game.type_text("\x03")
    :sigterm => game.signal(:term)
    :end_of_input => game.close_input()
    :sighup => game.signal(:hup)
    :ctrl_z_and_kill => {
      suspend(game)
      kill(game)
    }
  }
}

// Expects the game to end promptly, as one does that has saved its play.
pub fn leave(game: HostProcess, way: Way) {
  begin_leaving(game, way)
  expect game.wait_for_exit(1s) == way.exit_code
}

pub fn quit(game: HostProcess) { leave(game, :q) }

// Leaves, and returns the one line that says why the play wasn't saved.
pub fn leave_unsaved(game: HostProcess, way: Way) -> Text {
  begin_leaving(game, way)
  expect game.wait_for_exit(1s) == if way == :q { 1 } else { way.exit_code }
  (_, some(after)) = game.terminal_output().cut_text(leave_screen) else panic("it wasn't left")
  expect after.lines().size == 1 and after.contains("your latest play was not saved")
  after
}

// Book a has one snip, and b has a star.
pub fn with_two_books(scene: fn() fails io.Error) {
  at_home(() => {
    for (name, keys) in [("a", "D"), ("b", solutions.pond_with_shift)] {
      game = start("--book {name}")
      press_and_rest(game, keys)
      quit(game)
    }

    scene()
  })
}

pub fn opens_with(book: Str, text: Str) -> Bool {
  game = start("--book {book}")
  is_shown = shows(game, text)
  quit(game)
  is_shown
}
