// A Sheet says which paper is at each spot. The forest is one, and so is the ground below it. A
// single piece is one too, which is bare everywhere else.
import ./grid { Spot, height, width }
import ./paper { Paper }

pub type Sheet { cells: [Paper?; width * height] }

pub fn Sheet.blank() -> Sheet {
  claim every spot: Spot { result.at(spot) is none }

  Sheet { cells: [none; width * height] }
}

pub fn Sheet.of(paper_at: pure fn(Spot) -> Paper?) -> Sheet {
  claim every spot: Spot { result.at(spot) == paper_at(spot) }

  var sheet = Sheet.blank()
  spots = grid.spots()
  for done, spot in spots {
    invariant every earlier in spots[..done] { sheet.at(earlier) == paper_at(earlier) }

    sheet.cells[index_of(spot)] = paper_at(spot)
  }

  sheet
}

// Reads a picture that's written in the source, with a paper's letter or a dot for each cell.
// Whatever is past the end of a line, or below the last, is bare.
pub fn Sheet.from_picture(picture: Str) -> Sheet {
  var sheet = Sheet.blank()
  for row, line in picture.lines() {
    for column, letter in line.char_list() {
      if letter == '.' { continue }
      paper = Paper.from_letter(letter) else panic("no paper has the letter {letter}")
      sheet.cells[index_of(Spot { column, row })] = paper
    }
  }

  sheet
}

fn index_of(spot: Spot) -> Size { spot.row * width + spot.column }

pub fn Sheet.at(self, spot: Spot) -> Paper? { @cells[index_of(spot)] }

pub fn Sheet.has(self, spot: Spot) -> Bool { @at(spot) is not none }

// The spots that have paper, in reading order.
pub fn Sheet.spots(self) -> List<Spot> {
  claim every spot: Spot { result.has(spot) == @has(spot) }
  claim grid.is_in_reading_order(result)

  grid.spots().filter(spot => @has(spot))
}

pub fn Sheet.only(self, kept: [Spot]) -> Sheet {
  claim every spot: Spot {
    result.at(spot) == if kept.has(spot) { @at(spot) } else { none }
  }

  Sheet.of(spot => if kept.has(spot) { @at(spot) } else { none })
}

pub fn Sheet.without(self, piece: Sheet) -> Sheet {
  claim every spot: Spot {
    result.at(spot) == if piece.has(spot) { none } else { @at(spot) }
  }

  Sheet.of(spot => if piece.has(spot) { none } else { @at(spot) })
}

pub fn Sheet.covered_by(self, piece: Sheet) -> Sheet {
  claim every spot: Spot {
    result.at(spot) == if piece.has(spot) { piece.at(spot) } else { @at(spot) }
  }

  Sheet.of(spot => piece.at(spot) else @at(spot))
}
