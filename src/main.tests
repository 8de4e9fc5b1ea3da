// These tests run the real main on a fake terminal. Time is simulated, so waiting takes no time.
import sockets { FakeSignals }
import system { FakeDisk, FakeEnv, FakeLog, FakeStdin, FakeStdout }
import unix { FakeTerminal }
import extra/tui
import ./machine { leave_screen, replay }
import ./solutions

fn with_a_home() -> FakeEnv {
  var env = FakeEnv.new()
  env.vars["HOME"] = "/home/ann"
  env
}

with Env = with_a_home(),
  Fs, Disk, FileInfo, FileControl = FakeDisk.new(),
  Log = FakeLog.new(),
  Signals = FakeSignals.new(),
  Stdin = FakeStdin { input: [], stays_open: true },
  Stdout, Console = FakeStdout.new(),
  Terminal = FakeTerminal.new()

test "q quits, and the terminal is put back" {
  // If the q were lost, the program would rightly keep running.
  run_as_written()
  Stdin.after(1s, " ")
  Stdin.after(2s, "q")
  expect main() == 0 and Terminal.mode is :normal
  expect Stdout.out.contains("Snips")
}

test "Ctrl-C isn't a success" {
  run_as_written()
  Stdin.after(1s, "\x03")
  expect main() == 130
}

test "the terminal is put back after SIGTERM" {
  run_as_written()  // If the signal were lost, the program would rightly keep running.
  Signals.after(1s, :term)
  _ = main()
  expect Terminal.mode is :normal and Signals.exit_signal == :term
}

test "with no terminal, the game says that it can't use one, and exits with 1" {
  Terminal.attached = false
  expect main() == 1 and Log.lines.any(line => line.contains("can't use the terminal"))
}

// What a terminal with this TERM shows, once these keys are typed and nothing is in the air.
fn shown_on(term: Str, keys: Str) -> List<tui.Run> {
  Env.vars["TERM"] = term
  Stdin.after(1s, keys)
  Stdin.after(3s, "\x03")
  expect main() == 130

  (drawn, _) = Stdout.out.cut_bytes(leave_screen)
  replay(drawn).runs().flat_map(row => row)
}

test "water has waves on a terminal with only 16 colors" {
  run_as_written()
  water = shown_on("xterm", "n").filter(run => run.text.contains("~"))
  expect not water.is_empty() and water.all(run => run.style.color != run.style.background)
}

test "nothing is written in the color of its background, whatever colors the terminal has" {
  run_as_written()
  var scenes: List<Text> = ["?", " dddd".repeat(6)]  // the help, and a warning
  for page, solution in solutions.all {
    // Her last snip is shown, and then she's home.
    scenes.push("n".repeat(page) + solution.cut_last(' ').0)
    scenes.push("n".repeat(page) + solution)
  }

  runs = shown_on(each("xterm-256color", "xterm", "dumb"), each(scenes))
  expect runs.any(run => run.text.contains("♀"))
  for run in runs.filter(run => not run.text.is_blank()) {
    expect run.style.color == :usual or run.style.color != run.style.background
  }
}
