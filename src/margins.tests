import ./pages
import ./player { Player }
import ./solutions

test "each page's forecast has an arrow for each cell of each gust" {
  (page, forecast) = each(
    (0, "calm"),
    (1, "↑↑"),
    (3, "calm  then ↓  then ↑"),
    (6, "↑↑  then →→→↓  then ←←←  then ↓↓"),
    (7, "↓  then ←←  then →↑"),
  )
  var player = Player.new(page)
  expect player.look().text_at(4, 12, 48).trim() == "Draft {forecast}"
}

test "a cut lands where its mirror image and the forecast's first arrows point" {
  page = each(0..pages.all.size)
  var player = Player.new(page), cuts_followed = 0
  for letter in solutions.all[page].chars {
    screen = player.look()
    (gust, _) = screen.text_at(4, 12, 48).cut_text("then")
    shift = Offset {
      columns: gust.count("→") - gust.count("←"),
      rows: gust.count("↓") - gust.count("↑"),
    }

    cut = grid.spots().filter(spot => screen.above(spot) is :to_be_cut(_))
    ends = cut.filter_map(spot => Spot { ..spot, column: 23 - spot.column }.moved(shift))

    // The edge stops a piece that would be blown off the sheet.
    if not cut.is_empty() and ends.size == cut.size {
      expect ends.all(spot => screen.below(spot) is :to_land(_))
      cuts_followed += 1
    }

    player.press("{letter}")
  }

  expect cuts_followed >= pages.all[page].par
}

test "the legend shows each paper beside its ground, and each mark beside its meaning" {
  var player = Player.new(0)
  screen = player.look()
  grounds: List<(Text, List<Paper>)> = [
    ("grass", [:pine, :fern, :moss, :gold, :bark]),
    ("ice", [:birch, :newsprint]),
    ("water", [:sky, :ink]),
  ]
  for row, (name, papers) in grounds {
    expect screen.text_at(57, 14 + row, 7).trim() == name
    for at, paper in papers {
      expect screen.sight_at(64 + 2 * at, 14 + row) is :forest(seen) | :ground(seen)
        and seen == paper
    }
  }

  expect screen.places_of("╳╳ will be cut") == [(57, 18)]
  expect screen.places_of("↓↓ will fall too") == [(57, 19)]
  expect screen.places_of("▒▒ will land here") == [(57, 20)]
}

test "the legend's samples of ice don't read as words" {
  var player = Player.new(0)
  screen = player.look()
  expect screen.text_at(57, 14, 23).trim() == "grass  ^ » . ° ||"
  expect screen.text_at(57, 15, 23).trim() == "ice    ////"
  expect screen.text_at(57, 16, 23).trim() == "water  ~ ≈"
}

test "the side panel pictures the shape that she would cut" {
  var player = Player.new(each(3, 4, 7))  // These start in thick forest, and have every shape.
  number = each(1, 2, 3)
  player.press("{number}" + each("", "f"))
  screen = player.look()
  gate_row = player.journey().page.gate_row
  for row in 0..3 {
    for column in 0..4 {
      is_cut = screen.above(Spot { column, row: gate_row - 1 + row }) is :to_be_cut(_)
      expect screen.text_at(70 + 2 * column, 5 + number + row, 2)
        == if is_cut { "██" } else { "  " }
    }
  }
}

test "the chosen shape's picture is joined to its name, and all of it shows" {
  (number, name, cells) = each((1, "strip", 4), (2, "hook", 4), (3, "square", 4), (4, "clover", 5))
  var player = Player.new(6)
  player.press("{number}" + each("", "f"))
  screen = player.look()
  expect screen.places_of("{name.pad_end(7)}── ██") == [(60, 6 + number)]
  expect screen.places_of("──").size == 1 and screen.places_of("Scissors") == [(57, 6)]
  expect screen.places_of("█").count(((column, _)) => column >= 57) == 2 * cells
}

test "a page that's won over par gets a dot, and not a star" {
  var player = Player.new(0)
  player.press(solutions.all[0].replace("dddsd", "dddw sd"))  // One needless snip at the far edge.
  screen = player.look()
  expect screen.places_of("Home in 8 snips! It can be done in 7.") == [(1, 22)]
  expect screen.places_of("● ○") == [(57, 2)] and screen.places_of("Best 8") == [(57, 4)]
}

test "a page that's won under par gets a star, and says so" {
  (page, keys) = each(solutions.under_par)
  var player = Player.new(page)
  player.press(keys)
  (screen, snips) = (player.look(), pages.all[page].par - 1)
  expect screen.places_of("Home in {snips} snips! That beats par.") == [(1, 22)]
  expect screen.places_of("★") == [(57 + 2 * page, 2)]
  expect screen.places_of("Best {snips}") == [(57, 4)]
}

test "each page's advice fits on the screen" {
  page = each(0..pages.all.size)
  var player = Player.new(page)
  expect player.look().places_of(pages.all[page].advice) == [(1, 22)]
}

test "the line of keys has r, and all of it fits" {
  var player = Player.new(0)
  expect player.look().text_at(0, 23, 80).trim()
    == "arrows walk space snip tab shape f flip u undo r restart n page ? help q quit"
}
