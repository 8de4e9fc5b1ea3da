// Places on a sheet of paper. The forest and the sheet below it are the same size.

pub const width = 24
pub const height = 9

pub type Column = Int where 0 <= it < width
pub type Row = Int where 0 <= it < height
pub data Spot { column: Column, row: Row }

// A distance in cells, to the right and downward.
pub data Offset { columns: Int, rows: Int }
  where -width < columns < width and -height < rows < height

pub table Direction | offset: Offset {
  up                | Offset { columns: 0, rows: -1 }
  down              | Offset { columns: 0, rows: 1 }
  left              | Offset { columns: -1, rows: 0 }
  right             | Offset { columns: 1, rows: 0 }
}

// Every spot, in reading order.
pub fn spots() -> List<Spot> {
  claim every spot: Spot { result.has(spot) }
  claim is_in_reading_order(result)

  all = List.filled_by(width * height, index => Spot { column: index % width, row: index / width })
  prove every spot: Spot { all[spot.row * width + spot.column] == spot }
  all
}

pub spec fn is_before(a: Spot, b: Spot) -> Bool {
  a.row < b.row or (a.row == b.row and a.column < b.column)
}

pub spec fn is_in_reading_order(order: [Spot]) -> Bool {
  every at, spot in order {
    every earlier in 0..at { is_before(order[earlier], spot) }
  }
}

// Returns none if that's off the sheet.
pub fn Spot.moved(self, offset: Offset) -> Spot? {
  Spot { column: try Column.of(@column + offset.columns), row: try Row.of(@row + offset.rows) }
}

pub fn Spot.mirrored(self) -> Spot { Spot { column: width - 1 - @column, row: @row } }

pub fn Spot.is_on_far_edge(self) -> Bool { @column == width - 1 }

pub fn Spot.touches_frame(self) -> Bool {
  @column == 0 or @column == width - 1 or @row == 0 or @row == height - 1
}

// The spots that share a side with this one.
pub fn Spot.neighbors(self) -> List<Spot> {
  claim every other: Spot { result.has(other) == share_a_side(self, other) }

  Direction.all.filter_map(direction => @moved(direction.offset))
}

pub spec fn share_a_side(a: Spot, b: Spot) -> Bool {
  (a.column - b.column).abs() + (a.row - b.row).abs() == 1
}

// How far `to` is in front of someone at `from`. This and `steps_aside` don't use a Direction's
// offset, so that the claims check that table too.
pub spec fn steps_ahead(from: Spot, facing: Direction, to: Spot) -> Int {
  match facing {
    :up => from.row - to.row
    :down => to.row - from.row
    :left => from.column - to.column
    :right => to.column - from.column
  }
}

// How far `to` is to the right of someone at `from`.
pub spec fn steps_aside(from: Spot, facing: Direction, to: Spot) -> Int {
  match facing {
    :up => to.column - from.column
    :down => from.column - to.column
    :left => from.row - to.row
    :right => to.row - from.row
  }
}

// Whether `to` is one step from `from`, in this direction.
pub spec fn is_next(from: Spot, direction: Direction, to: Spot) -> Bool {
  steps_ahead(from, direction, to) == 1 and steps_aside(from, direction, to) == 0
}
