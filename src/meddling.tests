// Whatever is done to the files around a game, it saves over nothing but its own book.
import file_details
import io
import server/scenarios { wait, write_file }
import ./machine {
  leave_screen, leave_unsaved, opens_with, press_and_rest, quit, shows, start, with_two_books,
}

fn point(link: Path, target: Path) {
  io.remove(link)
  file_details.make_symlink(target, link)
}

test "saving goes on in the book that was opened, when its link is pointed at another file"
    with scenarios {
  is_a_list = each(false, true)
  with_two_books(() => {
    if is_a_list { write_file("b", "shopping list") }
    before = io.read("b")
    point("current", "a")
    game = start("--book current")
    point("current", "b")
    press_and_rest(game, "DDDD")
    expect not shows(game, "Not saved")
    quit(game)
    expect io.read("b") == before and file_details.link_target("current") == "b".bytes
    expect opens_with("a", "Snips 2")
  })
}

test "saving goes on in the book that was opened, when the link to its folder is repointed"
    with scenarios {
  with_two_books(() => {
    io.make_folders("x")
    io.make_folders("y")
    io.rename("a", "x/book")
    io.copy_file("b", "y/book")
    point("current", "x")
    game = start("--book current/book")
    point("current", "y")
    press_and_rest(game, "DDDD")
    quit(game)
    expect io.read("y/book") == io.read("b") and opens_with("x/book", "Snips 2")
  })
}

test "a backup that's copied over an open book is left alone, until it's moved away"
    with scenarios {
  is_moved = each(false, true)
  with_two_books(() => {
    game = start("--book a")
    io.copy_file("b", "a")
    press_and_rest(game, "DDDD")
    expect shows(game, "Not saved")
    if is_moved {
      io.rename("a", "c")
      quit(game)
      expect opens_with("a", "Snips 2") and opens_with("c", "Best 7")
    } else {
      expect leave_unsaved(game, :q).contains("was changed outside this game")
      expect opens_with("a", "Best 7")
    }
  })
}

test "with nothing to save, quitting says nothing of a file in the book's place" with scenarios {
  keys = each("", "??")
  with_two_books(() => {
    game = start("--book a")
    io.copy_file("b", "a")
    press_and_rest(game, keys)
    quit(game)
    expect game.terminal_output().ends_with(leave_screen) and opens_with("a", "Best 7")
  })
}

test "a second game that got in when the lock was deleted keeps its play" with scenarios {
  with_two_books(() => {
    first = start("--book a")
    io.remove("a.offcut-lock")
    second = start("--book a")
    press_and_rest(second, "n" + "D".repeat(24))
    quit(second)
    press_and_rest(first, "d")
    expect shows(first, "Not saved")
    expect leave_unsaved(first, :q).contains("was changed outside this game")
    expect opens_with("a", "Updraft") and opens_with("a", "Snips 6")
  })
}

test "a book whose folder takes the place of this one's is left alone" with scenarios {
  with_two_books(() => {
    io.make_folders("x")
    io.make_folders("y")
    io.rename("a", "x/book")
    io.rename("b", "y/book")
    game = start("--book x/book")
    io.rename("x", "old")
    io.rename("y", "x")
    press_and_rest(game, "DDDD")
    expect leave_unsaved(game, :q).contains("was changed outside this game")
    expect opens_with("x/book", "Best 7")
  })
}

test "a file that's put there while a save waits for a slow disk is left alone" with scenarios {
  with_two_books(() => {
    game = start("--book a")
    scenarios.set_disk_fault(:slow(2s))
    press_and_rest(game, "d")
    write_file("a", "shopping list")
    wait(5s)
    expect shows(game, "Not saved") and io.read_text("a") == "shopping list"
  })
}

test "of two games that save one book at the same time, one does and the other says it didn't"
    with scenarios {
  delay = each(0ms, 30ms, 70ms)
  with_two_books(() => {
    first = start("--book a")
    io.remove("a.offcut-lock")
    second = start("--book a")
    scenarios.set_disk_fault(:slow(50ms))
    first.type_text("d")
    wait(delay)
    press_and_rest(second, "n")
    expect shows(first, "Not saved") != shows(second, "Not saved")
    (saver, other, page) = if shows(second, "Not saved") {
      (first, second, "The Pond")
    } else {
      (second, first, "Updraft")
    }

    quit(saver)
    expect leave_unsaved(other, :q).contains("was changed outside this game")
      and opens_with("a", page)
  })
}

test "play that another file kept from being saved stays unsaved, even once it's taken back"
    with scenarios {
  with_two_books(() => {
    game = start("--book a")
    write_file("a", "shopping list")
    press_and_rest(game, "f")
    press_and_rest(game, "f")
    expect shows(game, "Not saved")
    expect leave_unsaved(game, :q).contains("the book was changed outside this game")
    expect io.read_text("a") == "shopping list"
  })
}

test "saving goes on in a working folder that has been renamed" with scenarios {
  with_two_books(() => {
    game = start("--book a")
    io.rename("/here", "/moved")
    press_and_rest(game, "DDDD")
    expect not shows(game, "Not saved")
    quit(game)
    expect opens_with("/moved/a", "Snips 2")
  })
}
