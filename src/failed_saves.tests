// When the disk can't take a save, the game says so, keeps the last good book and tries again.
import io
import server/scenarios { HostProcess, becomes_true, wait, write_file }
import ./machine {
  Way, at_home, kill, leave_unsaved, press, press_and_rest, quit, shows, start, suspend, usual_book,
  with_two_books,
}

// A game whose first snip is saved, and whose second isn't.
fn on_a_failing_disk(fault: scenarios.DiskFault) -> HostProcess {
  game = start()
  press(game, " ")
  wait(1s)
  expect not shows(game, "Not saved")
  scenarios.set_disk_fault(fault)
  press(game, "dddd ")
  expect shows(game, "Snips 2") and becomes_true(2s, () => shows(game, "Not saved"))
  game
}

test "if saving keeps failing, the game says so at the end, and the last good book stays"
    with scenarios {
  (fault, way) =
    (each(scenarios.DiskFault.full, scenarios.DiskFault.error), each(Way.q, Way.ctrl_c))
  at_home(() => {
    game = on_a_failing_disk(fault)
    expect leave_unsaved(game, way).contains(usual_book)
    scenarios.set_disk_fault(:ok)
    expect shows(start(), "Snips 1")
  })
}

test "once the disk recovers, further play or quitting saves the book" with scenarios {
  plays_on = each(true, false)
  at_home(() => {
    game = on_a_failing_disk(:full)
    wait(5s)
    scenarios.set_disk_fault(:ok)
    expect shows(game, "Not saved")
    if plays_on {
      press(game, "d")
      expect becomes_true(1s, () => not shows(game, "Not saved"))
    }

    quit(game)
    expect shows(start(), "Snips 2")
  })
}

test "Ctrl-Z tries a failed save again" with scenarios {
  at_home(() => {
    game = on_a_failing_disk(:full)
    wait(1s)
    scenarios.set_disk_fault(:ok)
    suspend(game)
    kill(game)
    expect shows(start(), "Snips 2")
  })
}

test "Ctrl-Z suspends the game even if its save fails, and the warning is there afterward"
    with scenarios {
  at_home(() => {
    game = on_a_failing_disk(:full)
    suspend(game)
    expect not shows(game, "Not saved")
    game.signal(:cont)
    expect becomes_true(1s, () => shows(game, "Not saved"))
  })
}

test "SIGTERM waits five seconds for a stalled disk, and then says that the play wasn't saved"
    with scenarios {
  at_home(() => {
    game = start()
    scenarios.set_disk_fault(:slow(8s))
    press(game, " ")
    game.signal(:term)
    expect game.wait_for_exit(4.9s) is none
    expect becomes_true(500ms, () => game.terminal_output().contains("not saved"))
  })
}

test "if the book's whole folder is gone, quitting says that the play wasn't saved" with scenarios {
  is_now_a_file = each(false, true)
  with_two_books(() => {
    io.make_folders("x")
    io.rename("a", "x/a")
    game = start("--book x/a")
    press_and_rest(game, "DDDD")
    io.remove_tree("x")
    if is_now_a_file { write_file("x", "shopping list") }
    expect not leave_unsaved(game, :q).contains("changed")
  })
}
