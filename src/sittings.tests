// These tests start, stop and restart the real main on a simulated machine.
import io
import server/scenarios {
  HostProcess, becomes_true, read_file_bytes, start_command, wait, write_file,
}
import ./grid { Spot }
import ./machine {
  Way, at_home, begin_leaving, frame_of, kill, leave, leave_screen, leave_unsaved, look, press,
  quit, replay, shows, start, suspend,
}
import ./main
import ./solutions

const usual_book = "/home/ann/.local/state/offcut-country/book"

fn expect_refusal(book: Str, why: Str) {
  before = read_file_bytes(book)
  game = start_command(if book == usual_book { "" } else { "--book {book}" }, has_terminal: true)
  expect game.wait_for_exit(1s) == 1
  expect game.terminal_output().trim_end()
    == "offcut-country: can't open the book {book}: {why}. To play anyway, use --book PATH or --no-save."
  expect read_file_bytes(book) == before
}

test "the game opens where it was left, with all that there is to undo" with scenarios {
  at_home(() => {
    first = start()
    press(first, "nnn dddd dddd2fw")
    wait(1s)
    left = frame_of(first).runs()
    quit(first)

    game = start()
    expect frame_of(game).runs() == left
    expect shows(game, "A Fickle Breeze") and shows(game, "Snips 2")
    expect shows(game, "Draft ↑  then calm  then ↓") and look(game).places_of("♀▲") == [(18, 6)]
    hook = look(game).places_of("██").filter(((column, _)) => column >= 70)
    expect hook.has((74, 7))
    press(game, "u")
    expect shows(game, "Snips 1")
      and shows(game, "Draft ↓")
      and look(game).places_of("♀✂") == [(10, 6)]
    press(game, "u")
    screen = look(game)
    expect screen.places_of("♀✂") == [(2, 6)]
      and grid.spots().all(spot => screen.above(spot) != :bare)
    expect screen.places_of("██").filter(((column, _)) => column >= 70) == hook
  })
}

test "one undo takes back a cut with Shift and its step, even in the next sitting" with scenarios {
  at_home(() => {
    first = start()
    press(first, "nnnDDDDDDDD2fwW")
    quit(first)

    game = start()
    expect shows(game, "A Fickle Breeze")
    expect shows(game, "Snips 3") and look(game).places_of("♀▲") == [(18, 5)]
    press(game, "u")
    expect shows(game, "Snips 2") and look(game).places_of("♀▲") == [(18, 6)]
  })
}

test "Ctrl-C keeps a star, and the win that a restart put away" with scenarios {
  at_home(() => {
    first = start()
    first.type_text(solutions.all[0] + "r\x03")
    expect first.wait_for_exit(1s) == 130

    game = start()
    expect look(game).places_of("♀") == [(2, 7)]
    expect shows(game, "Snips 0") and shows(game, "Best 7") and shows(game, "★")
    press(game, "u")
    expect shows(game, "Home in 7 snips")
    press(game, "u")
    expect look(game).places_of("♀") == [(4, 18)] and shows(game, "Best 7")
  })
}

test "a closed terminal or SIGTERM loses nothing, with paper in the air or no room to show it"
    with scenarios {
  (way, is_small) = (each(Way.end_of_input, Way.sighup, Way.sigterm), each(false, true))
  at_home(() => {
    first = start()
    press(first, "n")
    press(first, " ")
    if is_small { first.resize(40, 10) }
    leave(first, way)

    game = start()
    expect shows(game, "Updraft") and shows(game, "Snips 1")
    screen = look(game)
    expect grid.spots().filter(spot => screen.above(spot) == :bare)
      == List.filled_by(4, column => Spot { column, row: 6 })
    ground = grid.spots().filter(spot => screen.below(spot) != :bare)
    expect ground == List.filled_by(4, at => Spot { column: 20 + at, row: 4 })
    expect ground.map(spot => screen.below(spot))
      == [:ground(:bark), :ground(:fern), :ground(:fern), :ground(:fern)]
  })
}

test "a book is open in one game at a time, even a suspended one, and other games go on"
    with scenarios {
  at_home(() => {
    first = start("--book ./a")
    press(first, " ")
    expect_refusal("./a", "it's open in another game")
    first.signal(:stop)
    expect_refusal("./a", "it's open in another game")
    first.signal(:cont)
    for arguments in ["--book b", "--no-save"] {
      other = start(arguments)
      expect shows(other, "Snips 0")
      press(other, " dddd ")
      quit(other)
    }

    quit(first)
    expect shows(start("--book a"), "Snips 1") and read_file_bytes(usual_book) is none
  })
}

test "of games that start together on a new book, just one opens it" with scenarios {
  at_home(() => {
    games = List.filled_by(3, _ => start_command("", has_terminal: true))
    wait(1s)
    expect games.count(game => game.exit_code() == 1) == 2
    expect games.count(game => shows(game, "Snips 0")) == 1
  })
}

test "a damaged book and a shopping list are refused, and --no-save plays anyway" with scenarios {
  at_home(() => {
    first = start()
    press(first, solutions.all[0] + "r")
    quit(first)
    var saved = read_file_bytes(usual_book) else panic("nothing was saved")
    saved[saved.size / 2] ^= 1
    write_file(usual_book, saved)
    write_file("./list", "shopping list")
    expect_refusal(usual_book, "it's damaged")
    expect_refusal("./list", "it isn't a book")

    game = start("--no-save")
    press(game, " ")
    quit(game)
    expect read_file_bytes(usual_book) == saved
  })
}

test "with no home, only the usual book is refused" with scenarios {
  scenarios.run(main.main, autostart: false, settings: ["HOME="], () => {
    refused = scenarios.run_command("")
    expect refused.exit_code == 1 and refused.stdout == "" and refused.stderr.lines().size == 1
    expect refused.stderr.contains("no home") and refused.stderr.contains("--no-save")
    quit(start("--no-save"))
    quit(start("--book a"))
  })
}

test "both options together are a usage error" with scenarios {
  at_home(() => {
    expect scenarios.run_command("--book a --no-save").exit_code == 2
    expect read_file_bytes("a") is none
  })
}

test "a killed game opens where it was, though her trip had ended" with scenarios {
  at_home(() => {
    first = start()
    press(first, "n dddd dddd dddd dddd dddd ddddd")
    wait(2s)
    kill(first)

    game = start()
    fallen = frame_of(game).text()
    press(game, "awsd")
    expect fallen.contains("There's no ground here") and frame_of(game).text() == fallen
    press(game, "u")
    expect look(game).places_of("♀✂") == [(50, 8)] and shows(game, "Snips 6")
  })
}

test "a kill in the midst of steady play on a slow disk loses at most a second" with scenarios {
  (snips, delay) = (each(1..=12), each(0ms, 30ms, 60ms))
  at_home(() => {
    first = start()
    scenarios.set_disk_fault(:slow(50ms), optional: true)
    press(first, "n")
    for _ in 0..snips {
      wait(130ms)
      press(first, "2 dd")
    }

    wait(delay)
    kill(first)
    game = start()
    expect any kept in max(snips - 6, 0)..=snips { shows(game, "Snips {kept} ") }
  })
}

test "keys don't wait for a slow disk, and leaving in the middle of a save loses nothing"
    with scenarios {
  way = each(Way.q, Way.sighup)
  at_home(() => {
    first = start()
    scenarios.set_disk_fault(:slow(500ms))
    for snips in 1..=3 {
      press(first, " dddd")
      expect shows(first, "Snips {snips}")
    }

    begin_leaving(first, way)
    wait(700ms)
    if way == :sighup { begin_leaving(first, way) }  // A second hangup mustn't cut the save short.
    expect first.wait_for_exit(5s) == way.exit_code
    scenarios.set_disk_fault(:ok)
    expect shows(start(), "Snips 3")
  })
}

// A game whose first snip is saved, and whose second isn't.
fn on_a_failing_disk(fault: scenarios.DiskFault) -> HostProcess {
  game = start()
  press(game, " ")
  wait(1s)
  expect not shows(game, "Not saved")
  scenarios.set_disk_fault(fault)
  press(game, "dddd ")
  expect shows(game, "Snips 2") and becomes_true(2s, () => shows(game, "Not saved"))
  game
}

test "if saving keeps failing, the game says so at the end, and the last good book stays"
    with scenarios {
  (fault, way) =
    (each(scenarios.DiskFault.full, scenarios.DiskFault.error), each(Way.q, Way.ctrl_c))
  at_home(() => {
    game = on_a_failing_disk(fault)
    expect leave_unsaved(game, way).contains(usual_book)
    scenarios.set_disk_fault(:ok)
    expect shows(start(), "Snips 1")
  })
}

test "once the disk recovers, further play or quitting saves the book" with scenarios {
  plays_on = each(true, false)
  at_home(() => {
    game = on_a_failing_disk(:full)
    wait(5s)
    scenarios.set_disk_fault(:ok)
    expect shows(game, "Not saved")
    if plays_on {
      press(game, "d")
      expect becomes_true(1s, () => not shows(game, "Not saved"))
    }

    quit(game)
    expect shows(start(), "Snips 2")
  })
}

test "a game that's killed while Ctrl-Z has it suspended loses nothing" with scenarios {
  at_home(() => {
    first = start()
    press(first, " ")
    press(first, "dddd \x1a")
    expect becomes_true(1s, () => first.terminal_output().contains(leave_screen))
    kill(first)
    expect shows(start(), "Snips 2")
  })
}

test "with no book, Ctrl-Z has nothing to wait for" with scenarios {
  at_home(() => {
    game = start("--no-save")
    press(game, " \x1a")
    expect game.terminal_output().contains(leave_screen)
  })
}

test "Ctrl-Z tries a failed save again" with scenarios {
  at_home(() => {
    game = on_a_failing_disk(:full)
    wait(1s)
    scenarios.set_disk_fault(:ok)
    suspend(game)
    kill(game)
    expect shows(start(), "Snips 2")
  })
}

test "if that fails too, it still suspends, and the warning is there afterward" with scenarios {
  at_home(() => {
    game = on_a_failing_disk(:full)
    suspend(game)
    expect not shows(game, "Not saved")
    game.signal(:cont)
    expect becomes_true(1s, () => shows(game, "Not saved"))
  })
}

test "SIGTERM waits five seconds for a stalled disk, and then says that the play wasn't saved"
    with scenarios {
  at_home(() => {
    game = start()
    scenarios.set_disk_fault(:slow(8s))
    press(game, " ")
    game.signal(:term)
    expect game.wait_for_exit(4.9s) is none
    expect becomes_true(500ms, () => game.terminal_output().contains("not saved"))
  })
}

test "--help and a wrong argument make no book, and no folder for one" with scenarios {
  at_home(() => {
    io.make_folders("/home/ann")
    help = scenarios.run_command("--help")
    expect help.exit_code == 0
    expect help.stdout.contains("--book PATH") and help.stdout.contains("--no-save")
    expect scenarios.run_command("junk").exit_code == 2
    expect io.list_names("/home/ann").is_empty()
  })
}

test "Ctrl-L draws the whole screen again, just as it was" with scenarios {
  at_home(() => {
    game = start()
    press(game, "DDDD")
    wait(1s)
    (before, drawn) = (frame_of(game).runs(), game.terminal_output().size)
    press(game, "\x0c")
    expect replay(game.terminal_output().bytes[drawn..]).runs() == before
    expect frame_of(game).runs() == before
    expect look(game).places_of("♀✂") == [(10, 7)] and shows(game, "Snips 1")
  })
}
