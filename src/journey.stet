// One trip through a page: out through the forest, and home across the offcuts.
import ./crossing
import ./cutting
import ./draft
import ./grid { Direction, Offset, Spot, is_next }
import ./pages { Page }
import ./paper { Paper }
import ./scissors { Scissors }
import ./sheet { Sheet }

pub type Place =
  | gate  // in the frame, just left of the forest
  | above(Spot)
  | below(Spot)
  | soaked(Spot)
  | fallen(Spot)  // where there was no ground to drop onto
  | home

pub type Journey {
  pub readonly page: Frozen<Page>,
  pub readonly forest: Sheet,
  pub readonly offcuts: Sheet,
  pub readonly place: Place,
  pub readonly facing: Direction,
  pub readonly snips: Size,
}
  // She's never inside the forest's paper, and below she only stands on grass or ice.
  claim if @place is :above(spot) { not @forest.has(spot) }
  claim if @place is :below(spot) { crossing.can_stand(@offcuts, spot) }
  claim if @place is :soaked(spot) { @offcuts.at(spot)?.ground == :water }
  claim if @place is :fallen(spot) { not @offcuts.has(spot) }
  claim if @place == :gate { @facing == :right }

  // Each bit of paper that's gone from the page has landed exactly once, and nothing else has.
  claim any falls: Falls { falls.explain(@page.forest, @forest, @offcuts) }

// Pieces in the order that they fell, and each as it landed.
spec data Falls { pieces: List<Sheet>, landings: List<Sheet> }

spec fn Falls.explain(self, whole: Sheet, forest: Sheet, offcuts: Sheet) -> Bool {
  cutting.accounts_for(whole, forest, @pieces)
    and have_landed(@pieces, @landings)
    and every spot: Spot { offcuts.at(spot) == top_paper(@landings, spot) }
}

spec fn have_landed(pieces: [Sheet], landings: [Sheet]) -> Bool {
  landings.size == pieces.size and every at, piece in pieces {
    any shift: Offset { draft.is_carried(piece, shift, landings[at]) }
  }
}

// What a snip would do. `landings` has each of the cut's pieces as it would lie below.
pub data Plan { cut: cutting.Cut, landings: List<Sheet> }

// All that would land, as it would be seen from above.
pub fn Plan.preview(self) -> Sheet {
  claim every spot: Spot { result.at(spot) == top_paper(@landings, spot) }

  var pile = Sheet.blank()
  for piece in @landings { pile = pile.covered_by(piece) }

  pile
}

// The paper of the last piece that has any at this spot.
spec fn top_paper(pieces: [Sheet], spot: Spot) -> Paper? {
  last = try pieces.last()
  if last.has(spot) { last.at(spot) } else { top_paper(pieces[..pieces.size - 1], spot) }
}

pub fn Journey.new(page: Page) -> Journey {
  claim result.page.value == page and result.forest == page.forest
  claim result.place == :gate and result.snips == 0
  claim every spot: Spot { not result.offcuts.has(spot) }

  Journey {
    page: Frozen.of(page),
    forest: page.forest,
    offcuts: Sheet.blank(),
    place: :gate,
    facing: :right,
    snips: 0,
  }
}

pub fn Journey.is_cutting(self) -> Bool { @place is :gate | :above(_) }

// The gust that will blow once she has made `later` more snips.
pub fn Journey.gust(self, later: Size = 0) -> Offset {
  @page.gusts[(@snips + later) % @page.gusts.size]
}

// Whether she would be facing this spot of the forest, if she were at `place`.
spec fn Journey.is_in_front(self, place: Place, spot: Spot) -> Bool {
  match place {
    :gate => spot.column == 0 and spot.row == @page.gate_row
    :above(here) => is_next(here, @facing, spot)
    else => false
  }
}

// The spot in the forest that she's facing.
fn Journey.ahead(self) -> Spot? {
  claim every spot: Spot { (result == spot) == @is_in_front(@place, spot) }

  match @place {
    :gate => Spot { column: 0, row: @page.gate_row }
    :above(spot) => spot.moved(@facing.offset)
    else => none
  }
}

// Returns none unless she's facing paper in the forest.
pub fn Journey.plan(self, scissors: Scissors) -> Plan? {
  claim never panics
  claim (result is not none) == (@ahead() is some(spot) and @forest.has(spot))
  claim if result is some(plan) {
    cutting.accounts_for(@forest, plan.cut.forest, plan.cut.pieces)
  }

  claim if result is some(plan) { cutting.sheds_just_the_loose(@forest, plan.cut) }
  claim if result is some(plan) { cutting.sheds_whole_pieces(@forest, plan.cut) }

  // The first piece is her shape, cut from the cell that she faces.
  claim if result is some(plan) {
    @ahead() is some(start)
      and plan.cut.pieces.first() is some(snipped)
      and scissors.takes(@forest, start, @facing, snipped)
  }

  // Every piece lands once, and whole.
  claim if result is some(plan) {
    plan.landings.size == plan.cut.pieces.size and every at, piece in plan.cut.pieces {
      draft.is_carried(piece, draft.shift_of(piece, @gust()), plan.landings[at])
    }
  }

  start = try @ahead()
  if not @forest.has(start) { return none }
  cut = cutting.cut(@forest, scissors.bite(@forest, start, @facing))
  gust = @gust()
  Plan { landings: cut.pieces.map(piece => draft.landing(piece, gust)), cut }
}

// Returns what was done, or none if there was nothing to cut.
pub fn Journey.snip(edit self, scissors: Scissors) -> Plan? {
  // What happens is what was planned, and so what the player was shown.
  claim result == (old self).plan(scissors)
  claim if result is some(plan) {
    @forest == plan.cut.forest and @offcuts == (old @offcuts).covered_by(plan.preview())
  } else {
    identical(self, old self)
  }

  claim @place == old @place and @facing == old @facing and @page == old @page

  // It uses up one gust, so the one that was forecast next is now blowing.
  claim if result is not none { @snips == old @snips + 1 and @gust() == (old self).gust(1) }

  // A snip is never wasted: it always clears the cell in front of her.
  claim if @ahead() is some(spot) { not @forest.has(spot) }

  plan = try @plan(scissors)
  @forest = plan.cut.forest
  @offcuts = @offcuts.covered_by(plan.preview())
  @snips += 1
  prove every falls: Falls {
    if falls.explain(@page.forest, old @forest, old @offcuts) {
      falls.and_then(plan).explain(@page.forest, @forest, @offcuts)
    }
  } by {
    one_more_snip(falls, plan, @page.forest, old @forest, old @offcuts, @offcuts)
  }

  plan
}

spec fn Falls.and_then(self, plan: Plan) -> Falls {
  Falls { pieces: @pieces + plan.cut.pieces, landings: @landings + plan.landings }
}

proof fn one_more_snip(
  falls: Falls,
  plan: Plan,
  whole: Sheet,
  forest: Sheet,
  ground: Sheet,
  covered: Sheet,
) {
  require falls.explain(whole, forest, ground)
  require cutting.accounts_for(forest, plan.cut.forest, plan.cut.pieces)
  require have_landed(plan.cut.pieces, plan.landings)
  require every spot: Spot {
    covered.at(spot) == (top_paper(plan.landings, spot) else ground.at(spot))
  }

  claim falls.and_then(plan).explain(whole, plan.cut.forest, covered)

  prove every spot: Spot {
    covered.at(spot) == top_paper(falls.landings + plan.landings, spot)
  }
}

// Whether she's where one step from `from` has to leave her.
pub spec fn Journey.has_walked(self, from: Place, direction: Direction) -> Bool {
  match from {
    :gate => if direction == :right { @has_stepped_ahead(from) } else { @place == from }
    :above(spot) => if direction == :right and spot.column == grid.width - 1 {
      @has_dropped_onto(spot)
    } else {
      @facing == direction and @has_stepped_ahead(from)
    }
    :below(spot) => @has_crossed(spot, direction)
    :soaked(_) | :fallen(_) | :home => @place == from
  }
}

// Whether she's at most one cell from `from`, unless she has left the forest.
pub spec fn Journey.is_within_a_cell_of(self, from: Place) -> Bool {
  match (from, @place) {
    (:gate, :above(end)) => end.column == 0 and end.row == @page.gate_row
    (:above(start), :above(end)) => end == start or grid.share_a_side(start, end)
    else => @place == from or not @is_cutting()
  }
}

// Whether she has moved to the next cell if that's clear, and has otherwise stayed where she was.
spec fn Journey.has_stepped_ahead(self, from: Place) -> Bool {
  if @place == from {
    every next: Spot {
      if @is_in_front(from, next) { @forest.has(next) }
    }
  } else {
    @place is :above(next) and @is_in_front(from, next) and not @forest.has(next)
  }
}

spec fn Journey.has_dropped_onto(self, spot: Spot) -> Bool {
  paper = @offcuts.at(spot) else return @place == :fallen(spot)
  @place == if paper.ground == :water { :soaked(spot) } else { :below(spot) }
}

spec fn Journey.has_crossed(self, from: Spot, direction: Direction) -> Bool {
  ending: crossing.Stride = match @place {
    :below(end) => if end == from { :refused } else { :stands(end) }
    :soaked(end) => :soaked(end)
    :home => :home
    :gate | :above(_) | :fallen(_) => return false
  }

  crossing.is_stride(@offcuts, from, direction, @page.home_row, ending)
}

pub fn Journey.walk(edit self, direction: Direction) {
  claim @forest == old @forest and @offcuts == old @offcuts
  claim @page == old @page and @snips == old @snips
  claim @has_walked(old @place, direction)
  claim never panics
  claim terminates

  // However she gets there, she's only home after crossing the offcuts, and can't climb back up.
  claim if @place == :home { old @place is :below(_) | :home }
  claim if @is_cutting() { (old self).is_cutting() }

  match @place {
    :gate => if direction == :right { @step_ahead() }
    :above(spot) => {
      @facing = direction
      if direction == :right and spot.is_on_far_edge() { @drop_onto(spot) } else { @step_ahead() }
    }
    :below(spot) => match crossing.stride(@offcuts, spot, direction, @page.home_row) {
      :refused => {}
      :stands(end) => @place = :below(end)
      :soaked(end) => @place = :soaked(end)
      :home => @place = :home
    }
    :soaked(_) | :fallen(_) | :home => {}
  }
}

fn Journey.step_ahead(edit self) {
  if @ahead() is some(spot) and not @forest.has(spot) { @place = :above(spot) }
}

fn Journey.drop_onto(edit self, spot: Spot) {
  @place = match crossing.ground_at(@offcuts, spot) {
    some(:grass | :ice) => :below(spot)
    some(:water) => :soaked(spot)
    none => :fallen(spot)
  }
}
