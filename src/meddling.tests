// These tests change the files around a game while it's being played.
import file_details
import io
import server/scenarios { HostProcess, read_file_bytes, wait, write_file }
import ./machine { at_home, quit, shows, start }

fn play(game: HostProcess, keys: Str) {
  game.type_text(keys)
  wait(1s)
}

// Book a has one snip, and b has a star.
fn with_two_books(scene: fn() fails io.Error) {
  at_home(() => {
    for (name, keys) in [
      ("a", "D"),
      ("b", "2fDDDWd1DDDDDDDD2DDD1DDDD2fDDDDDDSDAAWAAAAAAAAAAAAAAAAAAAAASA"),
    ] {
      game = start("--book {name}")
      play(game, keys)
      quit(game)
    }

    scene() catch e { panic("the test couldn't change a file: {e}") }
  })
}

fn opens_with(book: Str, text: Str) -> Bool {
  game = start("--book {book}")
  is_shown = shows(game, text)
  quit(game)
  is_shown
}

fn point(link: Path, target: Path) {
  io.remove(link)
  file_details.make_symlink(target, link)
}

test "saving goes on in the book that was opened, when its link is pointed at another file"
    with scenarios {
  is_a_list = each(false, true)
  with_two_books(() => {
    if is_a_list { write_file("b", "shopping list") }
    before = io.read("b")
    point("current", "a")
    game = start("--book current")
    point("current", "b")
    play(game, "DDDD")
    expect not shows(game, "Not saved")
    quit(game)
    expect io.read("b") == before and file_details.link_target("current") == "b".bytes
    expect opens_with("a", "Snips 2")
  })
}

test "the same goes for a link to the book's folder" with scenarios {
  with_two_books(() => {
    io.make_folders("x")
    io.make_folders("y")
    io.rename("a", "x/book")
    io.copy_file("b", "y/book")
    point("current", "x")
    game = start("--book current/book")
    point("current", "y")
    play(game, "DDDD")
    quit(game)
    expect io.read("y/book") == io.read("b") and opens_with("x/book", "Snips 2")
  })
}
