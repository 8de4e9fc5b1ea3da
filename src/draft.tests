const calm = Offset { columns: 0, rows: 0 }

test "in calm air a piece only turns over" {
  expect landing(Sheet.from_picture("P~i\nF"), calm) == Sheet.from_picture("""
    .....................i~P
    .......................F
    """)
}

test "a gust moves a piece after it has turned over" {
  expect landing(Sheet.from_picture("P~i\nF"), Offset { columns: -3, rows: 1 })
    == Sheet.from_picture("""
      ........................
      ..................i~P...
      ....................F...
      """)
}

test "an edge stops a piece, which still slides along it" {
  expect landing(Sheet.from_picture("\n.P~"), Offset { columns: 5, rows: 1 })
    == Sheet.from_picture("\n\n......................~P")
  expect landing(Sheet.from_picture("\n.P~"), Offset { columns: -1, rows: -4 })
    == Sheet.from_picture("....................~P")
}

test "no gust changes how much of each paper a piece has" (spots: List<Spot>, gust: Offset) {
  piece = Sheet.of(spot => if not spots.has(spot) {
    none
  } else if spot.column % 2 == 0 {
    :fern
  } else {
    :ink
  })

  landed = landing(piece, gust)
  expect landed.spots().size == piece.spots().size
  expect landed.spots().count(spot => landed.at(spot) == :ink)
    == piece.spots().count(spot => piece.at(spot) == :ink)
}
