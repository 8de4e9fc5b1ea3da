// The Offcut Country
//
// Runs the game on the terminal until the player quits.
import cli
import io
import screen_io { ScreenIo }
import tasks
import terminal
import extra/term_ui as ui
import ./app { App }
import ./autosave { Autosave }
import ./shelf { OpenBook }
import ./split_keys { WholeKeys }
import ./view

// Cut a way out of a paper forest, and walk home across the pieces. The game saves itself, and
// opens where you left it.
data Options {
  book: cli.File?,  // keep the book in this file, in place of the usual one
  no_save: Bool,    // read and write no book
} where book is none or not no_save, "--book and --no-save can't be used together"

Options is cli.Cli { book as "--book PATH" }

// How long the program has to finish after a signal such as SIGTERM. The last save gives up after
// five seconds, which leaves a moment to say so.
const time_to_stop = 5.2s

// Runs the view until it ends, and returns the game as it then stands.
fn run_view(take app: App) -> (ui.Ending, App) {
  palette = ScreenIo.palette()
  ending = with ScreenIo = WholeKeys {} {
    ui.run(
      edit app,
      ui.Options { uses_mouse: false, redraw_on: autosave.warning_changed },
      (edit draft, edit provider) => with ui.View = edit provider {
        view.show(edit draft, palette)
      },
    )
  }

  Autosave.close()
  (ending, app)
}

// Takes over the terminal until the game ends, puts it back, and returns the exit code.
fn play(app: App, take book: OpenBook?) -> u8 {
  var failure: io.Error? = none
  (ending, received) = terminal.full_screen(time_to_stop, screen => with ScreenIo = screen.io() {
    edit opened = book else {
      Autosave.close()
      return run_view(app).0
    }

    (_, (ended, last)) = tasks.all(() => autosave.run(edit opened), () => run_view(app))

    // Signals are caught only in here, so a second hangup can't cut the last save short.
    as_cleanup(() => opened.save(last)) catch e { failure = e }
    ended
  }) catch e {
    return io.report(1, "offcut-country: can't use the terminal: {e}")
  }

  // If a signal stopped the program, it exits by that signal once main has returned.
  if received is some(signal) { Signals.exit_with_signal(signal) }
  if failure is some(e) {
    why: LogLine = if e.reason == :changed {
      "the book was changed outside this game ({e.path})"
    } else {
      "{e}"
    }

    Log.line("offcut-country: your latest play was not saved: {why}")
  }

  match ending {
    :quit => if failure is none { 0 } else { 1 }
    :interrupted => 130  // as a shell reports Ctrl-C
  }
}

pub fn main() -> u8 {
  options = cli.read<Options>("offcut-country") catch e { return cli.report(e) }
  if options.no_save { return play(App.new(), none) }
  (book, app) = shelf.open(options.book?.path() else shelf.usual_path()) catch e {
    return io.report(1, "offcut-country: {e}. To play anyway, use --book PATH or --no-save.")
  }

  play(app, book)
}
