// However the game is left, its book then has all the play.
import server/scenarios { remove_file, wait, write_file }
import ./machine { Way, at_home, leave, press, shows, start }

// What has become of the latest play.
type Fate = not_yet_saved | saved | disk_was_full | disk_was_failing

type Mishap = deleted | emptied

test "with a working disk, each way of leaving keeps all the play, whatever came before"
    with scenarios {
  (way, fate, is_small) = (each(Way.all), each(Fate.all), each(false, true))
  mishap: Mishap? = if each(false, true) { each(Mishap.all) } else { none }
  at_home(() => {
    first = start("--book a")
    press(first, "DDDD")
    if fate == :disk_was_full { scenarios.set_disk_fault(:full) }
    if fate == :disk_was_failing { scenarios.set_disk_fault(:error) }
    press(first, "D")
    if fate != :not_yet_saved { wait(1s) }
    scenarios.set_disk_fault(:ok)
    if mishap == :deleted { remove_file("a") }
    if mishap == :emptied { write_file("a", "") }
    if is_small { first.resize(40, 10) }
    leave(first, way)

    game = start("--book a")
    expect shows(game, "Snips 2")
    press(game, "u")
    expect shows(game, "Snips 1")
  })
}
