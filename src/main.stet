// The Offcut Country
//
// Runs the game on the terminal until the player quits.
import cli
import io
import screen_io { ScreenIo }
import terminal
import unix { SignalKind }
import extra/term_ui as ui
import ./app { App }
import ./autosave
import ./shelf { OpenBook }
import ./split_keys { WholeKeys }
import ./view

// Cut a way out of a paper forest, and walk home across the pieces. The game saves itself, and
// opens where you left it.
data Options {
  book: cli.File?,  // keep the book in this file, in place of the usual one
  no_save: Bool,    // read and write no book
} where book is none or not no_save, "--book and --no-save can't be used together"

Options is cli.Cli { book as "--book PATH" }

// The last save runs in `as_cleanup`, which gives up this long after a signal such as SIGTERM. That
// limit is the language's, so a change here wouldn't change it.
const cleanup_limit = 5s

// How long the program has after a signal, which leaves a moment to say that the save gave up.
const time_to_stop = cleanup_limit + 200ms

// How a sitting ended.
data Outcome {
  ending: ui.Ending,
  signal: SignalKind?,
  unsaved: io.Error?,  // why the last save failed
}

fn open_book(options: Options) -> (OpenBook?, App) {
  if options.no_save { return (none, App.new()) }
  (book, app) = shelf.open(options.book?.path() else shelf.usual_path())
  (book, app)
}

// Runs the view until it ends, and returns the game as it then stands.
fn run_view(take app: App) -> (ui.Ending, App) {
  palette = ScreenIo.palette()
  ending = with ScreenIo = WholeKeys {} {
    ui.run(
      edit app,
      ui.Options { uses_mouse: false, redraw_on: autosave.warning_changed },
      (edit draft, edit provider) => with ui.View = edit provider {
        view.show(edit draft, palette)
      },
    )
  }

  (ending, app)
}

// Saves during play and once more at the end, and returns why that last save failed, if it did.
fn run_view_and_save(app: App, edit book: OpenBook) -> (ui.Ending, io.Error?) {
  (ending, last) = autosave.during(edit book, () => run_view(app))
  as_cleanup(() => book.save(last)) catch e { return (ending, e) }
  (ending, none)
}

// Takes over the terminal until the game ends, and puts it back. Signals are caught only meanwhile,
// so the last save is made in here too, where a second hangup can't cut it short.
fn play(app: App, take book: OpenBook?) -> Outcome {
  var unsaved: io.Error? = none
  (ending, signal) = terminal.full_screen(time_to_stop, screen => with ScreenIo = screen.io() {
    edit opened = book else return run_view(app).0
    (ended, failure) = run_view_and_save(app, edit opened)
    unsaved = failure  // Only a plain value can be returned from here.
    ended
  })

  Outcome { ending, signal, unsaved }
}

fn explain_unsaved(failure: io.Error) -> LogLine {
  if failure.reason == :changed {
    "the book was changed outside this game ({failure.path})"
  } else {
    "{failure}"
  }
}

table exit_code(ending: ui.Ending, is_saved: Bool) -> u8 {
  :quit        | true  => 0
  :quit        | false => 1
  :interrupted | _     => 130  // as a shell reports Ctrl-C
}

// Says if play was lost, and returns the exit code.
fn report(outcome: Outcome) -> u8 {
  // If a signal stopped the program, it exits by that signal once main has returned.
  if outcome.signal is some(signal) { Signals.exit_with_signal(signal) }
  if outcome.unsaved is some(failure) {
    Log.line("offcut-country: your latest play was not saved: {explain_unsaved(failure)}")
  }

  exit_code(outcome.ending, outcome.unsaved is none)
}

pub fn main() -> u8 {
  options = cli.read<Options>("offcut-country") catch e { return cli.report(e) }
  (book, app) = open_book(options) catch e {
    return io.report(1, "offcut-country: {e}. To play anyway, use --book PATH or --no-save.")
  }

  outcome = play(app, book) catch e {
    return io.report(1, "offcut-country: can't use the terminal: {e}")
  }

  report(outcome)
}
