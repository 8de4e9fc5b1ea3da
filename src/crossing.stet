// Walking on the offcuts. Home is just left of the sheet, and its door is in `home_row`.
import graph
import ./grid { Direction, Row, Spot, is_next, steps_ahead, steps_aside }
import ./paper { Ground }
import ./sheet { Sheet }

// How one step ends, after any slide that it starts.
pub type Stride = refused | stands(Spot) | soaked(Spot) | home

pub fn ground_at(offcuts: Sheet, spot: Spot) -> Ground? { offcuts.at(spot)?.ground }

pub fn can_stand(offcuts: Sheet, spot: Spot) -> Bool {
  claim result == (offcuts.at(spot) is some(paper) and paper.ground != :water)

  ground_at(offcuts, spot) is some(:grass | :ice)
}

fn is_at_door(spot: Spot, direction: Direction, home_row: Row) -> Bool {
  direction == :left and spot == Spot { column: 0, row: home_row }
}

// Whether there's ice on every cell that she passes over, in going this many cells.
spec fn passes_only_ice(offcuts: Sheet, from: Spot, direction: Direction, cells: Int) -> Bool {
  every spot: Spot {
    if steps_aside(from, direction, spot) == 0 and 0 < steps_ahead(from, direction, spot) < cells {
      offcuts.at(spot)?.ground == :ice
    }
  }
}

// Whether `end` is straight ahead, with nothing but ice on the way.
spec fn reaches(offcuts: Sheet, from: Spot, direction: Direction, end: Spot) -> Bool {
  cells = steps_ahead(from, direction, end)
  cells >= 1
    and steps_aside(from, direction, end) == 0
    and passes_only_ice(offcuts, from, direction, cells)
}

// Whether the door is straight ahead, with nothing but ice on the way.
spec fn reaches_door(offcuts: Sheet, from: Spot, direction: Direction, home_row: Row) -> Bool {
  direction == :left
    and from.row == home_row
    and passes_only_ice(offcuts, from, direction, from.column + 1)
}

// Whether a step has to end this way.
pub spec fn is_stride(
  offcuts: Sheet,
  from: Spot,
  direction: Direction,
  home_row: Row,
  ending: Stride,
) -> Bool {
  if reaches_door(offcuts, from, direction, home_row) { return ending == :home }
  match ending {
    :refused => every next: Spot {
      not (is_next(from, direction, next) and can_stand(offcuts, next))
    }
    :stands(end) => reaches(offcuts, from, direction, end) and stops_her(offcuts, end, direction)
    :soaked(end) => reaches(offcuts, from, direction, end)
      and not is_next(from, direction, end)
      and offcuts.at(end)?.ground == :water
    :home => false
  }
}

// Whether the spot has grass, or has ice with no paper beyond it.
spec fn stops_her(offcuts: Sheet, spot: Spot, direction: Direction) -> Bool {
  paper = offcuts.at(spot) else return false
  match paper.ground {
    :grass => true
    :ice => every next: Spot { not (is_next(spot, direction, next) and offcuts.has(next)) }
    :water => false
  }
}

// She never chooses to step into water, but ice can carry her in.
pub fn stride(offcuts: Sheet, from: Spot, direction: Direction, home_row: Row) -> Stride {
  claim if result is :stands(spot) { can_stand(offcuts, spot) }
  claim if result is :soaked(spot) { ground_at(offcuts, spot) == :water }
  claim is_stride(offcuts, from, direction, home_row, result)
  claim terminates

  if is_at_door(from, direction, home_row) { return :home }
  var spot = from.moved(direction.offset) else return :refused
  if not can_stand(offcuts, spot) { return :refused }

  while ground_at(offcuts, spot) == :ice {
    invariant reaches(offcuts, from, direction, spot) and offcuts.has(spot)
    decreases grid.width + grid.height - steps_ahead(from, direction, spot)

    if is_at_door(spot, direction, home_row) { return :home }
    next = spot.moved(direction.offset) else break
    if not offcuts.has(next) { break }
    spot = next
  }

  if can_stand(offcuts, spot) { :stands(spot) } else { :soaked(spot) }
}

// Whether she can stand at `from`, and a step from there in one of these directions ends this way.
spec fn can_end(
  offcuts: Sheet,
  from: Spot,
  directions: [Direction],
  home_row: Row,
  ending: Stride,
) -> Bool {
  can_stand(offcuts, from)
    and any direction in directions { stride(offcuts, from, direction, home_row) == ending }
}

// For each way that a step can end, the spots that it can start from.
fn starts_by_ending(offcuts: Sheet, home_row: Row) -> Map<Stride, List<Spot>> {
  claim every ending: Stride {
    every spot: Spot {
      (result.get(ending) is some(found) and found.has(spot))
        == can_end(offcuts, spot, Direction.all, home_row, ending)
    }
  }

  var starts = Map<Stride, List<Spot>>()
  standing = offcuts.spots().filter(spot => can_stand(offcuts, spot))
  for done, from in standing {
    invariant every ending: Stride {
      every spot: Spot {
        (starts.get(ending) is some(found) and found.has(spot))
          == (standing[..done].has(spot)
            and can_end(offcuts, spot, Direction.all, home_row, ending))
      }
    }

    spec before = starts
    for tried, direction in Direction.all {
      invariant every ending: Stride {
        every spot: Spot {
          (starts.get(ending) is some(found) and found.has(spot))
            == ((before.get(ending) is some(had) and had.has(spot))
              or (spot == from
                and can_end(offcuts, from, Direction.all[..tried], home_row, ending)))
        }
      }

      starts.get_or_insert(stride(offcuts, from, direction, home_row), []).push(from)
    }
  }

  starts
}

// Whether one step from `from` can end at home, or on one of `nearer`.
spec fn leads_on(offcuts: Sheet, from: Spot, home_row: Row, nearer: [Spot]) -> Bool {
  can_end(offcuts, from, Direction.all, home_row, :home)
    or any to in nearer { can_end(offcuts, from, Direction.all, home_row, :stands(to)) }
}

// The spots from which she could get home. A slide can't always be retraced, so this searches
// backward from the door.
pub fn spots_leading_home(offcuts: Sheet, home_row: Row) -> Set<Spot> {
  // Each spot is a step from home or from an earlier spot, and no such spot is left out.
  claim every at, spot in result.keys() { leads_on(offcuts, spot, home_row, result.keys()[..at]) }
  claim every spot: Spot {
    if leads_on(offcuts, spot, home_row, result.keys()) { result.has(spot) }
  }

  starts = starts_by_ending(offcuts, home_row)
  graph.reachable(starts.get(:home) else [], spot => starts.get(:stands(spot)) else [])
}
