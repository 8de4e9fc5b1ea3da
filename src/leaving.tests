// However the game is left, its book then has all the play, or after a kill all but a second's.
import io
import server/scenarios { becomes_true, remove_file, wait, write_file }
import ./grid { Spot }
import ./machine {
  Way, at_home, begin_leaving, frame_of, kill, leave, leave_screen, look, opens_with, press,
  press_and_rest, quit, shows, start, with_two_books,
}
import ./solutions

// What has become of the latest play.
type Fate = not_yet_saved | saved | disk_was_full | disk_was_failing

type Mishap = deleted | emptied

test "with a working disk, each way of leaving keeps all the play, whatever came before"
    with scenarios {
  (way, fate, is_small) = (each(Way.all), each(Fate.all), each(false, true))
  mishap: Mishap? = if each(false, true) { each(Mishap.all) } else { none }
  at_home(() => {
    first = start("--book a")
    press(first, "DDDD")
    if fate == :disk_was_full { scenarios.set_disk_fault(:full) }
    if fate == :disk_was_failing { scenarios.set_disk_fault(:error) }
    press(first, "D")
    if fate != :not_yet_saved { wait(1s) }
    scenarios.set_disk_fault(:ok)
    if mishap == :deleted { remove_file("a") }
    if mishap == :emptied { write_file("a", "") }
    if is_small { first.resize(40, 10) }
    leave(first, way)

    game = start("--book a")
    expect shows(game, "Snips 2")
    press(game, "u")
    expect shows(game, "Snips 1")
  })
}

test "Ctrl-C keeps a star, and the win that a restart put away" with scenarios {
  at_home(() => {
    first = start()
    first.type_text(solutions.all[0] + "r\x03")
    expect first.wait_for_exit(1s) == 130

    game = start()
    expect look(game).places_of("♀") == [(2, 7)]
    expect shows(game, "Snips 0") and shows(game, "Best 7") and shows(game, "★")
    press(game, "u")
    expect shows(game, "Home in 7 snips")
    press(game, "u")
    expect look(game).places_of("♀") == [(4, 18)] and shows(game, "Best 7")
  })
}

test "a closed terminal or SIGTERM loses nothing, with paper in the air or no room to show it"
    with scenarios {
  (way, is_small) = (each(Way.end_of_input, Way.sighup, Way.sigterm), each(false, true))
  at_home(() => {
    first = start()
    press(first, "n")
    press(first, " ")
    if is_small { first.resize(40, 10) }
    leave(first, way)

    game = start()
    expect shows(game, "Updraft") and shows(game, "Snips 1")
    screen = look(game)
    expect grid.spots().filter(spot => screen.above(spot) == :bare)
      == List.filled_by(4, column => Spot { column, row: 6 })
    ground = grid.spots().filter(spot => screen.below(spot) != :bare)
    expect ground == List.filled_by(4, at => Spot { column: 20 + at, row: 4 })
    expect ground.map(spot => screen.below(spot))
      == [:ground(:bark), :ground(:fern), :ground(:fern), :ground(:fern)]
  })
}

test "keys don't wait for a slow disk, and leaving in the middle of a save loses nothing"
    with scenarios {
  way = each(Way.q, Way.sighup)
  at_home(() => {
    first = start()
    scenarios.set_disk_fault(:slow(500ms))
    for snips in 1..=3 {
      press(first, " dddd")
      expect shows(first, "Snips {snips}")
    }

    begin_leaving(first, way)
    wait(700ms)
    if way == :sighup { begin_leaving(first, way) }  // A second hangup mustn't cut the save short.
    expect first.wait_for_exit(5s) == way.exit_code
    scenarios.set_disk_fault(:ok)
    expect shows(start(), "Snips 3")
  })
}

test "quitting writes a deleted book again" with scenarios {
  with_two_books(() => {
    game = start("--book a")
    press_and_rest(game, "DDDD")
    io.remove("a")
    quit(game)
    expect opens_with("a", "Snips 2")
  })
}

test "a game that's killed while Ctrl-Z has it suspended loses nothing" with scenarios {
  at_home(() => {
    first = start()
    press(first, " ")
    press(first, "dddd \x1a")
    expect becomes_true(1s, () => first.terminal_output().contains(leave_screen))
    kill(first)
    expect shows(start(), "Snips 2")
  })
}

test "with no book, Ctrl-Z has nothing to wait for" with scenarios {
  at_home(() => {
    game = start("--no-save")
    press(game, " \x1a")
    expect game.terminal_output().contains(leave_screen)
  })
}

test "a killed game opens where it was, though her trip had ended" with scenarios {
  at_home(() => {
    first = start()
    press(first, "n dddd dddd dddd dddd dddd ddddd")
    wait(2s)
    kill(first)

    game = start()
    fallen = frame_of(game).text()
    press(game, "awsd")
    expect fallen.contains("There's no ground here") and frame_of(game).text() == fallen
    press(game, "u")
    expect look(game).places_of("♀✂") == [(50, 8)] and shows(game, "Snips 6")
  })
}

test "a kill in the midst of steady play on a slow disk loses at most a second" with scenarios {
  (snips, delay) = (each(1..=12), each(0ms, 30ms, 60ms))
  at_home(() => {
    first = start()
    scenarios.set_disk_fault(:slow(50ms), optional: true)
    press(first, "n")
    for _ in 0..snips {
      wait(130ms)
      press(first, "2 dd")
    }

    wait(delay)
    kill(first)
    game = start()
    expect any kept in max(snips - 6, 0)..=snips { shows(game, "Snips {kept} ") }
  })
}

test "opening the help writes a deleted book again, so a kill then loses nothing" with scenarios {
  with_two_books(() => {
    game = start("--book a")
    io.remove("a")
    press_and_rest(game, "?")
    kill(game)
    expect opens_with("a", "Snips 1")
  })
}
