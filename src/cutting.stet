// What comes out of the forest at a cut. Paper is joined along the sides of its cells, and never
// by just a corner.
import graph
import ./grid { Spot, share_a_side }
import ./sheet { Sheet }

// `pieces` are in the order that they fall: the one that was snipped, and then those it let go.
pub data Cut { forest: Sheet, pieces: List<Sheet> }

// Whether no paper of `sheet` is joined to `part` from outside it.
spec fn is_apart(part: Sheet, sheet: Sheet) -> Bool {
  every inner: Spot {
    every outer: Spot {
      if part.has(inner) and share_a_side(inner, outer) and sheet.has(outer) { part.has(outer) }
    }
  }
}

// Whether there's some paper, and it can't be divided without a cut: any part that the rest isn't
// joined to has all of it or none.
pub spec fn is_one_piece(piece: Sheet) -> Bool {
  (any spot: Spot { piece.has(spot) }) and every part: Sheet {
    if is_apart(part, piece) {
      every a: Spot {
        every b: Spot {
          if piece.has(a) and piece.has(b) { part.has(a) == part.has(b) }
        }
      }
    }
  }
}

// Whether `a` has a cell that comes before all of `b`'s, in reading order.
spec fn starts_before(a: Sheet, b: Sheet) -> Bool {
  any first: Spot {
    a.has(first) and every spot: Spot {
      if b.has(spot) { grid.is_before(first, spot) }
    }
  }
}

// Whether each is a single piece, none was joined to the rest of `sheet`, and they're in reading
// order.
spec fn are_whole_pieces(pieces: [Sheet], sheet: Sheet) -> Bool {
  every at, piece in pieces {
    is_one_piece(piece)
      and is_apart(piece, sheet)
      and every earlier in 0..at { starts_before(pieces[earlier], piece) }
  }
}

// Whether the loose paper falls in just the pieces that the snip left it in.
pub spec fn sheds_whole_pieces(before: Sheet, after: Cut) -> Bool {
  snipped = after.pieces.first() else return false
  are_whole_pieces(after.pieces[1..], before.without(snipped))
}

// Whether nothing holds `part` up, neither the frame nor any other paper of `sheet`.
spec fn is_loose(part: Sheet, sheet: Sheet) -> Bool {
  is_apart(part, sheet) and every spot: Spot {
    if part.has(spot) {
      0 < spot.column < grid.width - 1 and 0 < spot.row < grid.height - 1
    }
  }
}

// Whether no loose paper stays after the snip, and all that falls after the first piece is loose.
pub spec fn sheds_just_the_loose(before: Sheet, after: Cut) -> Bool {
  snipped = after.pieces.first() else return false
  remaining = before.without(snipped)
  is_loose(remaining.without(after.forest), remaining) and every part: Sheet {
    if is_loose(part, remaining) {
      every spot: Spot { not (part.has(spot) and after.forest.has(spot)) }
    }
  }
}

// Whether each cell that `before` has and `after` lacks is in exactly one of the pieces, with its
// color, and nothing else has changed or is in a piece.
pub spec fn accounts_for(before: Sheet, after: Sheet, pieces: [Sheet]) -> Bool {
  every spot: Spot {
    pieces.count(piece => piece.has(spot))
        == (if before.has(spot) and not after.has(spot) { 1 } else { 0 })
      and (not after.has(spot) or after.at(spot) == before.at(spot))
      and every piece in pieces { not piece.has(spot) or piece.at(spot) == before.at(spot) }
  }
}

// All the paper that's joined to any of `starts`.
pub fn joined_to(sheet: Sheet, starts: [Spot]) -> Sheet {
  require starts.all(start => sheet.has(start))
  claim every spot: Spot {
    if result.has(spot) { result.at(spot) == sheet.at(spot) }
  }

  claim every start in starts { result.has(start) }
  claim is_apart(result, sheet)
  claim if starts.size == 1 { is_one_piece(result) }
  claim every other: Sheet {
    if is_apart(other, sheet) and not starts.any(start => other.has(start)) {
      every spot: Spot { not (other.has(spot) and result.has(spot)) }
    }
  }

  joined = graph.reachable(starts, spot => paper_beside(sheet, spot))
  spec order = joined.keys()
  prove every inner in order {
    every outer: Spot {
      if paper_beside(sheet, inner).has(outer) { joined.has(outer) }
    }
  }

  // The search only moves between neighbors, so it never gets into a separate part.
  prove is_chain(sheet, starts, order)
  prove every other: Sheet {
    if is_apart(other, sheet) and not starts.any(start => other.has(start)) {
      every spot in order { not other.has(spot) }
    }
  }

  found = Sheet.of(spot => if joined.has(spot) { sheet.at(spot) } else { none })
  prove if starts.size == 1 { is_one_piece(found) } by { chain_is_one_piece(found, starts, order) }
  found
}

// Each spot is beside an earlier one, so a separate part has either all of them or none.
proof fn chain_is_one_piece(piece: Sheet, starts: [Spot], order: [Spot]) {
  require starts.size == 1 and piece.has(starts[0]) and is_chain(piece, starts, order)
  require every spot: Spot {
    if piece.has(spot) { order.has(spot) }
  }

  claim is_one_piece(piece)

  prove every part: Sheet {
    if is_apart(part, piece) {
      every spot in order { part.has(spot) == part.has(starts[0]) }
    }
  }
}

fn paper_beside(sheet: Sheet, spot: Spot) -> List<Spot> {
  claim every next: Spot {
    result.has(next) == (share_a_side(spot, next) and sheet.has(next))
  }

  spot.neighbors().filter(next => sheet.has(next))
}

// Whether each spot has paper, and is a start or beside an earlier spot.
spec fn is_chain(sheet: Sheet, starts: [Spot], order: [Spot]) -> Bool {
  every at, spot in order {
    sheet.has(spot)
      and (starts.has(spot) or any earlier in 0..at { share_a_side(spot, order[earlier]) })
  }
}

// Takes out the paper at `snipped`, and then whatever the frame no longer holds.
pub fn cut(forest: Sheet, snipped: [Spot]) -> Cut {
  claim accounts_for(forest, result.forest, result.pieces)
  claim result.pieces.first() == forest.only(snipped)
  claim sheds_just_the_loose(forest, result)
  claim sheds_whole_pieces(forest, result)

  first = forest.only(snipped)
  remaining = forest.without(first)
  held = joined_to(remaining, remaining.spots().filter(spot => spot.touches_frame()))
  Cut { forest: held, pieces: [first] + separate(remaining.without(held)) }
}

// Splits paper into the pieces that it would fall in, in reading order.
fn separate(paper: Sheet) -> List<Sheet> {
  claim accounts_for(paper, Sheet.blank(), result)
  claim are_whole_pieces(result, paper)

  var pieces = List<Sheet>(), rest = paper
  spots = paper.spots()
  for done, spot in spots {
    invariant accounts_for(paper, rest, pieces)
    invariant every earlier in spots[..done] { not rest.has(earlier) }
    invariant is_apart(rest, paper)
    invariant are_whole_pieces(pieces, paper)
    invariant every earlier in pieces { starts_before(earlier, rest) }

    if not rest.has(spot) { continue }
    piece = joined_to(rest, [spot])
    rest = rest.without(piece)
    pieces.push(piece)
  }

  pieces
}
