// Walking on the offcuts. Home is just left of the sheet, and its door is in `home_row`.
import graph
import ./grid { Direction, Row, Spot }
import ./paper { Ground }
import ./sheet { Sheet }

// How one step ends, after any slide that it starts.
pub type Stride = refused | stands(Spot) | soaked(Spot) | home

pub fn ground_at(offcuts: Sheet, spot: Spot) -> Ground? { offcuts.at(spot)?.ground }

pub fn can_stand(offcuts: Sheet, spot: Spot) -> Bool {
  claim result == (offcuts.at(spot) is some(paper) and paper.ground != :water)

  ground_at(offcuts, spot) is some(:grass | :ice)
}

fn is_at_door(spot: Spot, direction: Direction, home_row: Row) -> Bool {
  direction == :left and spot == Spot { column: 0, row: home_row }
}

// She never chooses to step into water, but ice can carry her in.
pub fn stride(offcuts: Sheet, from: Spot, direction: Direction, home_row: Row) -> Stride {
  claim if result is :stands(spot) { can_stand(offcuts, spot) }
  claim if result is :soaked(spot) { ground_at(offcuts, spot) == :water }

  if is_at_door(from, direction, home_row) { return :home }
  var spot = from.moved(direction.offset) else return :refused
  if not can_stand(offcuts, spot) { return :refused }

  while ground_at(offcuts, spot) == :ice {
    if is_at_door(spot, direction, home_row) { return :home }
    next = spot.moved(direction.offset) else break
    if not offcuts.has(next) { break }
    spot = next
  }

  if can_stand(offcuts, spot) { :stands(spot) } else { :soaked(spot) }
}

// The spots from which she could get home. A slide can't always be retraced, so this searches
// backward from the door.
pub fn spots_leading_home(offcuts: Sheet, home_row: Row) -> Set<Spot> {
  var last_stops = List<Spot>(), arrivals = Map<Spot, List<Spot>>()
  for from in offcuts.spots().filter(spot => can_stand(offcuts, spot)) {
    for direction in Direction.all {
      match stride(offcuts, from, direction, home_row) {
        :home => last_stops.push(from)
        :stands(to) => arrivals.get_or_insert(to, []).push(from)
        :refused | :soaked(_) => {}
      }
    }
  }

  graph.reachable(last_stops, spot => arrivals.get(spot) else [])
}
