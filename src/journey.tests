const strip = Scissors { shape: :strip }

// A page whose gate and door are both in the top row.
fn journey_in(picture: Str, gusts: List<Offset> = [Offset { columns: 0, rows: 0 }]) -> Journey {
  Journey.new(Page {
    ..pages.all[0],
    forest: Sheet.from_picture(picture),
    gate_row: 0,
    home_row: 0,
    gusts,
  })
}

fn Journey.cut_straight_out(edit self) {
  while @is_cutting() {
    _ = @snip(strip)
    @walk(:right)
  }
}

test "paper stops her until she cuts it" {
  var journey = journey_in("F")
  journey.walk(each(Direction.all))
  expect journey.place == :gate
  expect journey.snip(strip) is not none and journey.snip(strip) is none
  journey.walk(:right)
  expect journey.place == :above(Spot { column: 0, row: 0 }) and journey.snips == 1
}

test "the way out becomes the way home" {
  var journey = journey_in("F".repeat(24))
  journey.cut_straight_out()
  expect journey.place == :below(Spot { column: 23, row: 0 })
  expect journey.plan(strip) is none
  for _ in 0..24 { journey.walk(:left) }
  expect journey.place == :home
}

test "a drop into water or onto the blank sheet ends the journey" {
  corner = Spot { column: 23, row: 0 }
  (picture, ending) = each(("~FF", Place.soaked(corner)), (".FF", Place.fallen(corner)))
  var journey = journey_in(picture)
  journey.cut_straight_out()
  journey.walk(:left)
  expect journey.place == ending
}

test "gusts take turns, and can blow one piece over another" {
  var journey =
    journey_in("~~~~FFFFiiii", [Offset { columns: 0, rows: 0 }, Offset { columns: 2, rows: 0 }])
  journey.cut_straight_out()
  expect journey.offcuts == Sheet.from_picture("............iiii..FFFF~~")
}

test "loose paper rides the same gust, and lands on top of the snipped piece" {
  var journey = journey_in(".BB\n.G", [Offset { columns: -1, rows: -1 }])
  journey.cut_straight_out()
  expect journey.forest == Sheet.blank() and journey.snips == 1
  expect journey.offcuts == Sheet.from_picture("....................BG")
}

test "the gusts come round in order, and cutting at nothing doesn't use one up" {
  gusts = List.filled_by(3, rows => Offset { columns: 0, rows })
  var journey = journey_in("F".repeat(24), gusts), blown = List<Int>()
  for _ in 0..6 {
    blown.push(journey.gust().rows)
    expect journey.snip(strip) is not none and journey.snip(strip) is none
    for _ in 0..4 { journey.walk(:right) }
  }

  expect blown == [0, 1, 2, 0, 1, 2]
}
