// A book opens as it was left, and one that can't be opened is refused and left alone.
import io
import server/scenarios { read_file_bytes, start_command, wait, write_file }
import ./grid
import ./machine { at_home, frame_of, look, press, quit, shows, start, usual_book }
import ./main
import ./solutions

fn expect_refusal(book: Str, why: Str) {
  before = read_file_bytes(book)
  game = start_command(if book == usual_book { "" } else { "--book {book}" }, has_terminal: true)
  expect game.wait_for_exit(1s) == 1
  expect game.terminal_output().trim_end()
    == "offcut-country: can't open the book {book}: {why}. To play anyway, use --book PATH or --no-save."
  expect read_file_bytes(book) == before
}

test "the game opens where it was left, with all that there is to undo" with scenarios {
  at_home(() => {
    first = start()
    press(first, "nnn dddd dddd2fw")
    wait(1s)
    left = frame_of(first).runs()
    quit(first)

    game = start()
    expect frame_of(game).runs() == left
    expect shows(game, "A Fickle Breeze") and shows(game, "Snips 2")
    expect shows(game, "Draft ↑  then calm  then ↓") and look(game).places_of("♀▲") == [(18, 6)]
    hook = look(game).places_of("██").filter(((column, _)) => column >= 70)
    expect hook.has((74, 7))
    press(game, "u")
    expect shows(game, "Snips 1")
      and shows(game, "Draft ↓")
      and look(game).places_of("♀✂") == [(10, 6)]
    press(game, "u")
    screen = look(game)
    expect screen.places_of("♀✂") == [(2, 6)]
      and grid.spots().all(spot => screen.above(spot) != :bare)
    expect screen.places_of("██").filter(((column, _)) => column >= 70) == hook
  })
}

test "one undo takes back a cut with Shift and its step, even in the next sitting" with scenarios {
  at_home(() => {
    first = start()
    press(first, "nnnDDDDDDDD2fwW")
    quit(first)

    game = start()
    expect shows(game, "A Fickle Breeze")
    expect shows(game, "Snips 3") and look(game).places_of("♀▲") == [(18, 5)]
    press(game, "u")
    expect shows(game, "Snips 2") and look(game).places_of("♀▲") == [(18, 6)]
  })
}

test "a book is open in one game at a time, even a suspended one, and other games go on"
    with scenarios {
  at_home(() => {
    first = start("--book ./a")
    press(first, " ")
    expect_refusal("./a", "it's open in another game")
    first.signal(:stop)
    expect_refusal("./a", "it's open in another game")
    first.signal(:cont)
    for arguments in ["--book b", "--no-save"] {
      other = start(arguments)
      expect shows(other, "Snips 0")
      press(other, " dddd ")
      quit(other)
    }

    quit(first)
    expect shows(start("--book a"), "Snips 1") and read_file_bytes(usual_book) is none
  })
}

test "of games that start together on a new book, just one opens it" with scenarios {
  at_home(() => {
    games = List.filled_by(3, _ => start_command("", has_terminal: true))
    wait(1s)
    expect games.count(game => game.exit_code() == 1) == 2
    expect games.count(game => shows(game, "Snips 0")) == 1
  })
}

test "a damaged book and a shopping list are refused, and --no-save plays anyway" with scenarios {
  at_home(() => {
    first = start()
    press(first, solutions.all[0] + "r")
    quit(first)
    var saved = read_file_bytes(usual_book) else panic("nothing was saved")
    saved[saved.size / 2] ^= 1
    write_file(usual_book, saved)
    write_file("./list", "shopping list")
    expect_refusal(usual_book, "it's damaged")
    expect_refusal("./list", "it isn't a book")

    game = start("--no-save")
    press(game, " ")
    quit(game)
    expect read_file_bytes(usual_book) == saved
  })
}

test "with no home, only the usual book is refused" with scenarios {
  scenarios.run(main.main, autostart: false, settings: ["HOME="], () => {
    refused = scenarios.run_command("")
    expect refused.exit_code == 1 and refused.stdout == "" and refused.stderr.lines().size == 1
    expect refused.stderr.contains("no home") and refused.stderr.contains("--no-save")
    quit(start("--no-save"))
    quit(start("--book a"))
  })
}

test "--book and --no-save together are a usage error" with scenarios {
  at_home(() => {
    expect scenarios.run_command("--book a --no-save").exit_code == 2
    expect read_file_bytes("a") is none
  })
}

test "--help and a wrong argument make no book, and no folder for one" with scenarios {
  at_home(() => {
    io.make_folders("/home/ann")
    help = scenarios.run_command("--help")
    expect help.exit_code == 0
    expect help.stdout.contains("--book PATH") and help.stdout.contains("--no-save")
    expect scenarios.run_command("junk").exit_code == 2
    expect io.list_names("/home/ann").is_empty()
  })
}
