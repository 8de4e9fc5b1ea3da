// Where the two sheets are on the screen. Each of their cells is two columns wide.
import ./grid { Spot, width }

// Where the first cell of each sheet is.
pub const left = 4
pub const forest_top = 2
pub const offcuts_top = 13

// The first column past both sheets.
pub const right = left + 2 * width

// A column and a row of the screen.
pub type Point = (Int, Int)

pub fn point_of(top: Int, spot: Spot) -> Point { (left + 2 * spot.column, top + spot.row) }

pub fn between(from: Point, to: Point, progress: F64) -> Point {
  (from.0 + nearest(F64(to.0 - from.0) * progress), from.1 + nearest(F64(to.1 - from.1) * progress))
}

pub fn nearest(distance: F64) -> Int {
  distance.round().to_int() else panic("a distance on the screen is small")
}
