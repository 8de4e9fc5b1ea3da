test "a picture has a letter for each cell" {
  sheet = Sheet.from_picture("P.\n.~")
  expect sheet.spots() == [Spot { column: 0, row: 0 }, Spot { column: 1, row: 1 }]
  expect sheet.at(Spot { column: 1, row: 1 }) == :ink
}

test "a later piece covers an earlier one, which shows through its holes" {
  expect Sheet.from_picture("PPP").covered_by(Sheet.from_picture("~.ii"))
    == Sheet.from_picture("~Pii")
}

test "taking a piece out leaves a hole of its shape" {
  expect Sheet.from_picture("PFM").without(Sheet.from_picture(".F")) == Sheet.from_picture("P.M")
}
