// The shapes that she can snip.
import ./cutting
import ./grid { Direction, Offset, Spot }
import ./sheet { Sheet }

type Reach = Int where -1 <= it <= 3

// Each cell is so many steps ahead of the one that she faces, and so many to her right.
pub table Shape | cells: List<(Reach, Reach)> {
  strip         | [(0, 0), (1, 0), (2, 0), (3, 0)]
  square        | [(0, 0), (1, 0), (0, 1), (1, 1)]
  hook          | [(0, 0), (1, 0), (2, 0), (2, 1)]
  zigzag        | [(0, 0), (1, 0), (1, 1), (2, 1)]
  clover        | [(0, 0), (1, 0), (2, 0), (1, 1), (1, -1)]
}

pub data Scissors { shape: Shape, is_flipped: Bool = false }

// The spots that the shape covers, when it starts at `start` and points the way that she faces.
pub fn Scissors.outline(self, start: Spot, facing: Direction) -> List<Spot> {
  forward = facing.offset
  @shape.cells.filter_map(((ahead, right)) => {
    aside = if @is_flipped { -right } else { right }
    start.moved(Offset {
      columns: ahead * forward.columns - aside * forward.rows,
      rows: ahead * forward.rows + aside * forward.columns,
    })
  })
}

// The paper that one snip takes. It's always a single piece, since the blades don't reach across a
// gap.
pub fn Scissors.bite(self, forest: Sheet, start: Spot, facing: Direction) -> List<Spot> {
  require forest.has(start)

  outline = @outline(start, facing)
  cutting.joined_to(forest.only(outline), [start]).spots()
}
