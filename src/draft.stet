// How a piece gets from the forest to the sheet below.
import ./grid { Offset, Spot, height, width }
import ./sheet { Sheet }

// Whether all of the piece is on the sheet, once it's mirrored and moved this far.
spec fn fits(piece: Sheet, columns: Int, rows: Int) -> Bool {
  every spot: Spot {
    if piece.has(spot) {
      0 <= width - 1 - spot.column + columns < width and 0 <= spot.row + rows < height
    }
  }
}

// Whether `landed` is the whole piece and nothing else, mirrored and then moved by `shift`.
pub spec fn is_carried(piece: Sheet, shift: Offset, landed: Sheet) -> Bool {
  fits(piece, shift.columns, shift.rows) and every spot: Spot {
    column = width - 1 - (spot.column - shift.columns)
    row = spot.row - shift.rows
    landed.at(spot)
      == if 0 <= column < width and 0 <= row < height {
        piece.at(Spot { column, row })
      } else {
        none
      }
  }
}

// How far a gust carries a piece: all the way, unless the sheet's edge stops it.
pub fn shift_of(piece: Sheet, gust: Offset) -> Offset {
  claim fits(piece, result.columns, result.rows)
  claim if fits(piece, gust.columns, gust.rows) { result == gust }

  // Along each axis, it's never blown backward or too far, and only falls short at the edge.
  claim min(gust.columns, 0) <= result.columns <= max(gust.columns, 0)
  claim min(gust.rows, 0) <= result.rows <= max(gust.rows, 0)
  claim result.columns == gust.columns or not fits(piece, result.columns + gust.columns.sign(), 0)
  claim result.rows == gust.rows or not fits(piece, 0, result.rows + gust.rows.sign())

  var columns = gust.columns, rows = gust.rows
  for spot in piece.spots() {
    // The shift only ever shrinks toward 0, so a cell that fitted earlier still fits.
    invariant min(gust.columns, 0) <= columns <= max(gust.columns, 0)

    // The same holds up and down.
    invariant min(gust.rows, 0) <= rows <= max(gust.rows, 0)

    mirrored = spot.mirrored()
    columns = columns.clamp(-mirrored.column, width - 1 - mirrored.column)
    rows = rows.clamp(-mirrored.row, height - 1 - mirrored.row)
  }

  Offset { columns, rows }
}

// The piece as it lies on the sheet below.
pub fn landing(piece: Sheet, gust: Offset) -> Sheet {
  claim is_carried(piece, shift_of(piece, gust), result)

  shift = shift_of(piece, gust)
  back = Offset { columns: -shift.columns, rows: -shift.rows }
  Sheet.of(spot => piece.at((try spot.moved(back)).mirrored()))
}
