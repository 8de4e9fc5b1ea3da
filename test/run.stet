// Plays the built program, PROGRAM, on a terminal of its own, with books in the working folder.
import exec
import net
import settings
import system { Setting }
import tasks
import extra/tui

// `screen` is a terminal emulator.
type Game { child: exec.Child, screen: tui.Pane }

fn start(state_folder: Setting) -> Game {
  program = settings.program("PROGRAM") else panic("PROGRAM isn't set")
  options = exec.Start {
    input: :terminal,
    output: :terminal,
    rows: 24,
    columns: 80,
    input_permit: exec.any_input(),
    settings: [exec.EnvVar { name: "XDG_STATE_HOME", value: state_folder }],
  }

  began = Clock.monotonic()
  :started(child) = exec.start(program, options) else panic("it didn't start")
  var game = Game { child, screen: tui.Pane.new(80, 24, 0) }
  game.wait_to_see("Snips")
  if Clock.monotonic() - began > 2s { panic("it took over two seconds to open") }
  game
}

// Plays the program's output on `screen` until that shows `text`.
fn wait_for(terminal: net.Conn, edit screen: tui.Pane, text: Str) {
  while not screen.frame(0).text().contains(text) {
    output = tasks.limit_waits(10s, () => terminal.next()) catch _ { none }
    _ = screen.push(output else panic("it didn't show {text}, but {screen.frame(0).text()}"))
  }
}

fn Game.press_until(edit self, keys: Str, text: Str) {
  terminal = Exec.stream(@child, :input) else panic("it has no terminal")
  terminal.add(keys.bytes)
  wait_for(terminal, edit @screen, text)
}

fn Game.wait_to_see(edit self, text: Str) { @press_until("", text) }

// Turns from the first page and back, to be sure that all of the keys have been played.
fn Game.press_all(edit self, keys: Str) {
  @press_until("{keys}n", "Updraft")
  @press_until("p", "The Pond")
}

fn Game.quit(self) {
  terminal = Exec.stream(@child, :input) else panic("it has no terminal")
  terminal.add("q".bytes)

  // Read to the end, since it can't end while the terminal's buffer is full.
  while tasks.limit_waits(10s, () => terminal.next()) is not none {}
  if not exec.wait_for_end(@child) is :exited(0) { panic("it didn't end cleanly") }
}

fn win_over_four_sittings() {
  var game = start("pond")
  game.wait_to_see("Snips 0")
  game.press_until("2f dddwd1 dddd ", "Snips 3")
  Net.close(Exec.stream(game.child, :input) else panic("it has no terminal"))
  _ = exec.wait_for_end(game.child)

  game = start("pond")
  game.press_until("dddd2 ddd1 dddd2f ddd ddd\x1b[B", "Step off the edge!")
  _ = tasks.sleep(2s)
  _ = Exec.signal(game.child, :kill, false)
  _ = exec.wait_for_end(game.child)

  game = start("pond")
  game.press_until("\x1b[Caaw{"a".repeat(21)}sa", "Home in 7 snips!")
  game.quit()

  game = start("pond")
  game.wait_to_see("Best 7")
  game.quit()
}

fn undo_ten_thousand_things() {
  var game = start("long")
  for _ in 0..20 { game.press_all(" r".repeat(250)) }
  game.quit()

  game = start("long")
  game.wait_to_see("Snips 0")
  for _ in 0..33 { game.press_all("u".repeat(303)) }  // 9,999 in all
  game.wait_to_see("Snips 1")
  game.press_until("u", "Snips 0")
  game.press_all("u")
  game.wait_to_see("Snips 0")
  game.quit()
}

fn main() {
  win_over_four_sittings()
  undo_ten_thousand_things()
}
