// These tests send keys to the real main in pieces, as a slow connection does.
import server/scenarios { HostProcess, wait }
import ./machine { at_home, frame_of, look, press, shows, start }

// She's in the fourth column, facing paper, and nothing is in the air.
fn start_in_the_forest() -> HostProcess {
  game = start("--no-save")
  press(game, "DDDD")
  wait(1s)
  game
}

// Each | stands for a pause.
fn send(game: HostProcess, pieces: Str, pause: Duration) {
  for at, piece in pieces.split('|').list() {
    if at > 0 { wait(pause) }
    game.type_text(piece)
  }

  wait(20ms)
}

fn is_at(game: HostProcess, column: Int, snips: Int) -> Bool {
  look(game).sight_at(2 + 2 * column, 7) == :girl and shows(game, "Snips {snips} ")
}

test "a left arrow that arrives in pieces doesn't cut" with scenarios {
  (second, rest) = each(("[", "D"), ("O", "D"), ("[", "1;2D"))
  pieces = each("\x1b|{second}{rest}", "\x1b{second}|{rest}", "\x1b|{second}|{rest}")
  pause = each(80ms, 300ms, 900ms)
  at_home(() => {
    game = start_in_the_forest()
    send(game, pieces, pause)
    expect is_at(game, 3, snips: 1) or is_at(game, 4, snips: 1)
    expect shows(game, "strip  ──")
  })
}

test "F3 that arrives in pieces doesn't restart the page" with scenarios {
  (pieces, pause) = (each("\x1b|OR", "\x1bO|R", "\x1b|O|R"), each(80ms, 300ms, 900ms))
  at_home(() => {
    game = start_in_the_forest()
    before = frame_of(game).runs()
    send(game, pieces, pause)
    expect frame_of(game).runs() == before
  })
}

test "the key that follows a split one is played at once" with scenarios {
  at_home(() => {
    game = start_in_the_forest()
    send(game, "\x1b[|CD", 80ms)
    expect is_at(game, 5, snips: 2)
  })
}

test "Esc closes the help promptly, and the next key is played" with scenarios {
  at_home(() => {
    game = start_in_the_forest()
    send(game, "?\x1b|", 50ms)
    expect is_at(game, 4, snips: 1)
    send(game, "|D", 130ms)
    expect is_at(game, 5, snips: 2)
  })
}

// A key of each form that xterm, rxvt, Konsole and the Linux console send.
const long_keys: List<Text> = [
  "\x1b[A", "\x1bOD", "\x1b[d", "\x1b[1;2C", "\x1bOQ", "\x1bO2R", "\x1bO1;2S",
  "\x1b[[D", "\x1b[2~", "\x1b[2$",
]

// A pause at any one place, or at every place.
fn ways_to_split(key: Str) -> List<Text> {
  var ways = List.filled_by(key.size - 1, at => "{key[..at + 1]}|{key[at + 1..]}")
  ways.push(key.char_list().map(char => "{char}").join("|"))
  ways
}

test "any key in pieces does what it does whole, or nothing, and the next key isn't lost"
    with scenarios {
  (key, pause) = (each(long_keys), each(50ms, 990ms))
  at_home(() => {
    whole = start_in_the_forest()
    untouched = frame_of(whole).runs()
    press(whole, "{key}np")  // Turning the page ends any animation.
    for pieces in ways_to_split(key) {
      game = start_in_the_forest()
      send(game, pieces, pause)
      press(game, "n")
      expect shows(game, "Updraft")
      press(game, "p")
      expect [untouched, frame_of(whole).runs()].has(frame_of(game).runs())
    }
  })
}

test "a key in pieces does nothing once it has closed the help, or while the terminal is too small"
    with scenarios {
  at_home(() => {
    game = start_in_the_forest()
    send(game, "?\x1b|[D", 80ms)
    expect is_at(game, 4, snips: 1)
    game.resize(40, 10)
    send(game, "|\x1bO|Q\x1b[|", 80ms)
    game.resize(80, 24)
    send(game, "|D", 80ms)  // This arrow ends once there's room again, so it counts.
    expect is_at(game, 3, snips: 1)
  })
}

test "a key that's never finished takes nothing that couldn't be its tail" with scenarios {
  (keys, pause) = each(
    ("\x1b| ", 80ms),
    ("\x1b[|\r", 80ms),
    ("\x1b|O|\r", 80ms),
    ("\x1b[|\x1b[1;2C", 80ms),
    ("\x1b[|éD", 80ms),
    ("\x1b[|D", 1010ms),
    ("\x1b|O|D", 1010ms),
    ("\x1b[1;|D", 1010ms),
  )
  at_home(() => {
    game = start_in_the_forest()
    send(game, keys, pause)
    expect shows(game, "Snips 2")
  })
}

test "Ctrl-C works in the middle of a key, and P turns the page after Esc" with scenarios {
  at_home(() => {
    game = start_in_the_forest()
    send(game, "n\x1b|P", 80ms)
    expect shows(game, "The Pond")
    send(game, "\x1b|[|\x03", 80ms)
    expect game.wait_for_exit(20ms) == 130
  })
}

test "a paste whose marks arrive in pieces isn't played, and does end" with scenarios {
  (at, pause) = (each(0..6), each(80ms, 900ms))
  at_home(() => {
    game = start_in_the_forest()
    send(game, "{ways_to_split("\x1b[200~")[at]}r{ways_to_split("\x1b[201~")[at]}D", pause)
    expect is_at(game, 5, snips: 2)
  })
}

test "with paper in the air, a key's pieces are still joined, and Esc still closes the help"
    with scenarios {
  at_home(() => {
    game = start("--no-save")
    send(game, "DDDD\x1b|[D", 10ms)
    send(game, "\x1b[|D?\x1b|", 80ms)
    expect shows(game, "Snips 1")
    wait(1s)
    expect is_at(game, 2, snips: 1)
  })
}

test "keys that come with no pause are passed on unchanged, wherever the reads divide them" (
  choices: List<u8>,
  read_size: u8,
) {
  keys = long_keys + ["d", "O", "[", "é", "\x03", "\x1br", "\x1b\x1b[D"]
  input = choices.map(choice => keys[choice % keys.size]).join("")
  var joiner = Joiner {}
  for piece in input.bytes.chunks(Int(read_size) + 1) { joiner.receive(piece, Clock.monotonic()) }
  expect joiner.take_ready(input.size + 1) == input.bytes
}
