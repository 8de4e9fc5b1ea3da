// These tests send keys to the real main in pieces, as a slow connection does.
import server/scenarios { HostProcess, wait }
import ./machine { at_home, frame_of, look, press, shows, start }

// She's in the fourth column, facing paper, and nothing is in the air.
fn start_in_the_forest() -> HostProcess {
  game = start("--no-save")
  press(game, "DDDD")
  wait(1s)
  game
}

// Each | stands for a pause.
fn send(game: HostProcess, pieces: Str, pause: Duration) {
  for at, piece in pieces.split('|').list() {
    if at > 0 { wait(pause) }
    game.type_text(piece)
  }

  wait(20ms)
}

fn is_at(game: HostProcess, column: Int, snips: Int) -> Bool {
  look(game).sight_at(2 + 2 * column, 7) == :girl and shows(game, "Snips {snips} ")
}

test "a left arrow that arrives in pieces doesn't cut" with scenarios {
  (second, rest) = each(("[", "D"), ("O", "D"), ("[", "1;2D"))
  pieces = each("\x1b|{second}{rest}", "\x1b{second}|{rest}", "\x1b|{second}|{rest}")
  pause = each(80ms, 300ms, 900ms)
  at_home(() => {
    game = start_in_the_forest()
    send(game, pieces, pause)
    expect is_at(game, 3, snips: 1) or is_at(game, 4, snips: 1)
    expect shows(game, "strip  ──")
  })
}

test "F3 that arrives in pieces doesn't restart the page" with scenarios {
  (pieces, pause) = (each("\x1b|OR", "\x1bO|R", "\x1b|O|R"), each(80ms, 300ms, 900ms))
  at_home(() => {
    game = start_in_the_forest()
    before = frame_of(game).runs()
    send(game, pieces, pause)
    expect frame_of(game).runs() == before
  })
}

test "the key that follows a split one is played at once" with scenarios {
  at_home(() => {
    game = start_in_the_forest()
    send(game, "\x1b[|CD", 80ms)
    expect is_at(game, 5, snips: 2)
  })
}

test "Esc closes the help promptly, and the next key is played" with scenarios {
  at_home(() => {
    game = start_in_the_forest()
    send(game, "?\x1b|", 50ms)
    expect is_at(game, 4, snips: 1)
    send(game, "|D", 130ms)
    expect is_at(game, 5, snips: 2)
  })
}
