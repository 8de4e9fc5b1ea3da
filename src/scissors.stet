// The shapes that she can snip.
import ./cutting
import ./grid { Direction, Offset, Spot, share_a_side, steps_ahead, steps_aside }
import ./sheet { Sheet }

type Reach = Int where -1 <= it <= 3

// Each cell is so many steps ahead of the one that she faces, and so many to her right.
pub table Shape | cells: List<(Reach, Reach)> {
  strip         | [(0, 0), (1, 0), (2, 0), (3, 0)]
  square        | [(0, 0), (1, 0), (0, 1), (1, 1)]
  hook          | [(0, 0), (1, 0), (2, 0), (2, 1)]
  zigzag        | [(0, 0), (1, 0), (1, 1), (2, 1)]
  clover        | [(0, 0), (1, 0), (2, 0), (1, 1), (1, -1)]
}

pub data Scissors { shape: Shape, is_flipped: Bool = false }

// Whether a spot is under the shape.
spec fn Scissors.covers(self, start: Spot, facing: Direction, spot: Spot) -> Bool {
  any cell in @shape.cells {
    steps_ahead(start, facing, spot) == cell.0
      and steps_aside(start, facing, spot) == if @is_flipped { -cell.1 } else { cell.1 }
  }
}

// Whether `piece` is just the paper under the shape that's joined, within the shape, to `start`.
pub spec fn Scissors.takes(
  self,
  forest: Sheet,
  start: Spot,
  facing: Direction,
  piece: Sheet,
) -> Bool {
  piece.has(start) and cutting.is_one_piece(piece) and every spot: Spot {
    if piece.has(spot) {
      forest.has(spot) and @covers(start, facing, spot) and every next: Spot {
        if share_a_side(spot, next) and forest.has(next) and @covers(start, facing, next) {
          piece.has(next)
        }
      }
    }
  }
}

// The spots that the shape covers, when it starts at `start` and points the way that she faces.
pub fn Scissors.outline(self, start: Spot, facing: Direction) -> List<Spot> {
  claim every spot: Spot { result.has(spot) == @covers(start, facing, spot) }

  forward = facing.offset
  @shape.cells.filter_map(((ahead, right)) => {
    aside = if @is_flipped { -right } else { right }
    start.moved(Offset {
      columns: ahead * forward.columns - aside * forward.rows,
      rows: ahead * forward.rows + aside * forward.columns,
    })
  })
}

// The paper that one snip takes. It's always a single piece, since the blades don't reach across a
// gap.
pub fn Scissors.bite(self, forest: Sheet, start: Spot, facing: Direction) -> List<Spot> {
  require forest.has(start)
  claim @takes(forest, start, facing, forest.only(result))

  outline = @outline(start, facing)
  cutting.joined_to(forest.only(outline), [start]).spots()
}
