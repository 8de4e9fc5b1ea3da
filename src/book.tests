import random
import ./letters { landed_game_after, let_everything_land, run_letters }
import ./solutions

const first_edition: [u8] = embed "first_edition.book"

test "the whole game comes back after each key of each solution, and each undo of it" {
  page = each(0..solutions.all.size)
  var game = landed_game_after("n".repeat(page))
  for letter in "{solutions.all[page]}r{"u".repeat(17)}".chars {
    run_letters(edit game, "{letter}")
    let_everything_land(edit game)
    expect decode(encode(game)) == game
  }
}

test "the whole game comes back after aimless play on many pages" (seed: Int) {
  var game = App.new(), rng = random.new(seed)
  runs = ["w", "a", "s", "d", " ", " d", " w", " s", "1", "2", "3", "4", "f", "u", "r", "n", "p"]
  for _ in 0..60 {
    run = rng.choice(runs) else panic("there are keys to choose from")
    run_letters(edit game, run.repeat(if rng.below(4) == 0 { 25 } else { 1 }))
    let_everything_land(edit game)
  }

  expect decode(encode(game)) == game
}

test "the whole game comes back when her trip has ended badly" {
  (soaked, fallen) = (
    landed_game_after("n d{" w".repeat(6)}{" d".repeat(25)}"),
    landed_game_after("n{" d".repeat(25)}"),
  )
  expect soaked.attempt().journey.place is :soaked(_) and decode(encode(soaked)) == soaked
  expect fallen.attempt().journey.place is :fallen(_) and decode(encode(fallen)) == fallen
}

test "a book reopens with the help closed and everything landed" {
  var game = App.new()
  game.run(:snip)
  game.run(:toggle_help)
  expect decode(encode(game)) == landed_game_after(" ")
}

test "a book is refused if any byte is changed, or it's cut short or added to" {
  saved = encode(landed_game_after(solutions.all[0] + "r"))
  for at in 0..saved.size {
    flaw: Flaw = if at < first_line.size { :not_a_book } else { :damaged }
    expect flaw_of(saved[..at]) == flaw
    for bits in 1..=255 {
      var changed = copy saved
      changed[at] ^= u8(bits)
      expect flaw_of(changed) == flaw
    }
  }

  expect flaw_of(concat([saved, "\n"])) == :damaged
}

fn flaw_of(saved: [u8]) -> Flaw? {
  _ = decode(saved) catch flaw { return flaw }
  none
}

test "a good checksum doesn't open a book with the wrong pages, or an impossible move" {
  blank = App.new().attempts.map(page => page.progress())
  forged = each(
    Contents { open_page: 8, pages: blank },
    Contents { open_page: 0, pages: [] },
    Contents { open_page: 0, pages: blank + blank },
    Contents {
      open_page: 0,
      pages: blank.map(page => Progress { ..page, moves: [:walk(:right)] }),
    },
  )
  expect flaw_of(seal(forged)) == :damaged
}

// A book holds moves, so a change to a page or a rule changes what old books mean.
test "a book that the first release wrote still opens as it was left" {
  game = decode(first_edition)
  expect game == landed_game_after(solutions.all.join("n") + "nrnnnr1 dddd dddd2fw")
  expect game.attempts.map(page => page.best else 0) == [7, 8, 7, 9, 11, 12, 13, 13]
}
