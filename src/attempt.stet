// The player's work on one page, with what's needed to take it back.
import ./grid { Direction }
import ./journey { Journey, Plan }
import ./pages { Page }
import ./scissors { Scissors }
import ./stack { Stack }

// Something that changed the journey.
pub type Move = walk(Direction) | snip(Scissors) | restart

// All that's needed to take a page up again. `moves` leaves out those that were undone.
pub data Progress { moves: List<Move>, scissors: Scissors, best: Size? }

// A journey that undo can bring back, and the moves that led to it from the stage before.
data Stage { journey: Journey, moves: List<Move> }

pub type Attempt {
  pub readonly journey: Journey,
  pub readonly scissors: Scissors,
  pub readonly best: Size? = none,  // the fewest snips that have brought her home
  moves: List<Move> = [],           // since the last of `earlier`

  // What undo can bring back. It's a Stack and not a List because it has no limit, and each key
  // copies the game, so copies have to share it.
  earlier: Stack<Frozen<Stage>> = Stack(),
}
  claim every method except [snip, walk, undo, restart, begin_stage] { @has_same_trip(old self) }

// Whether the journey, and what there is to undo, are as they were.
pub spec fn Attempt.has_same_trip(self, before: Attempt) -> Bool {
  @journey == before.journey and @moves == before.moves and @earlier == before.earlier
}

pub fn Attempt.new(page: Page) -> Attempt {
  Attempt { journey: Journey.new(page), scissors: Scissors { shape: page.shapes[0] } }
}

pub fn Attempt.plan(self) -> Plan? { @journey.plan(@scissors) }

// Whether one undo would bring back the journey that `before` had, with all that it could undo.
spec fn Attempt.undoes_to(self, before: Attempt) -> Bool {
  stages = @earlier.items()
  last = stages.last() else return false
  last.journey == before.journey
    and last.moves == before.moves
    and stages[..stages.size - 1] == before.earlier.items()
}

// Records a move that undo will take back.
fn Attempt.begin_stage(edit self, take before: Journey, move: Move) {
  @earlier.push(Frozen.of(Stage { journey: before, moves: replace(edit @moves, [move]) }))
}

// Whether she has made the cut that was planned, or done nothing if there was none.
pub spec fn Attempt.has_snipped(self, before: Attempt, planned: Plan?) -> Bool {
  plan = planned else return self == before
  @journey.forest == plan.cut.forest
    and @journey.offcuts == before.journey.offcuts.covered_by(plan.preview())
    and @journey.snips == before.journey.snips + 1
    and @journey.place == before.journey.place
    and @undoes_to(before)
}

pub fn Attempt.snip(edit self) -> Plan? {
  claim result == (old @journey).plan(old @scissors)
  claim @has_snipped(old self, result)

  before = @journey
  plan = try @journey.snip(@scissors)
  @begin_stage(before, :snip(@scissors))
  plan
}

pub spec fn Attempt.has_walked(self, before: Attempt, direction: Direction) -> Bool {
  @journey.has_walked(before.journey.place, direction)
    and @journey.snips == before.journey.snips
    and match (before.journey.place, @journey.place) {
      (:above(_), :below(_) | :soaked(_) | :fallen(_)) | (:below(_), :soaked(_) | :home) =>
        @undoes_to(before)
      else => @earlier == before.earlier
    }
}

pub fn Attempt.walk(edit self, direction: Direction) {
  claim @has_walked(old self, direction)

  before = @journey
  @journey.walk(direction)
  if @journey.place == before.place and @journey.facing == before.facing { return }

  // Undo skips ordinary steps, so that it gets back to the scissors quickly.
  is_ordinary = @journey.is_cutting() or (before.place, @journey.place) is (:below(_), :below(_))
  if is_ordinary { @moves.push(:walk(direction)) } else { @begin_stage(before, :walk(direction)) }
  if @journey.place == :home { @best = min(@journey.snips, @best else @journey.snips) }
}

// Whether she has made one snip and stepped into the cell that she faced, as one thing to undo.
pub spec fn Attempt.has_cut_through(self, before: Attempt) -> Bool {
  @journey.snips == before.journey.snips + 1
    and @journey.has_walked(before.journey.place, before.journey.facing)
    and @journey.place != before.journey.place
    and @undoes_to(before)
}

pub spec fn Attempt.has_undone(self, before: Attempt) -> Bool {
  if before.earlier.items().is_empty() { self == before } else { before.undoes_to(self) }
}

pub fn Attempt.undo(edit self) {
  claim @has_undone(old self)

  if @earlier.pop() is some(before) { (@journey, @moves) = (before.journey, before.moves) }
}

pub spec fn Attempt.has_restarted(self, before: Attempt) -> Bool {
  @journey == Journey.new(before.journey.page.value)
    and if @journey == before.journey { self == before } else { @undoes_to(before) }
}

// This can be undone too.
pub fn Attempt.restart(edit self) {
  claim @has_restarted(old self)

  fresh = Journey.new(@journey.page.value)
  if @journey != fresh { @begin_stage(replace(edit @journey, fresh), :restart) }
}

// Does nothing if the page doesn't have that many shapes.
pub fn Attempt.choose_shape(edit self, index: Int) {
  if @journey.page.shapes.get(index) is some(shape) { @scissors.shape = shape }
}

pub fn Attempt.next_shape(edit self) {
  shapes = @journey.page.shapes
  index = shapes.find(@scissors.shape) else panic("her shape is always one of the page's")
  @choose_shape((index + 1) % shapes.size)
}

pub fn Attempt.flip(edit self) { @scissors.is_flipped = not @scissors.is_flipped }

pub fn Attempt.progress(self) -> Progress {
  var moves = List<Move>()
  @earlier.for_each(stage => moves.extend(stage.moves))
  moves.extend(@moves)
  Progress { moves, scissors: @scissors, best: @best }
}

// Plays the moves again by the rules, so that no book can hold a trip that couldn't be played.
// Returns none if playing them wouldn't have left this progress.
pub fn Attempt.resume(page: Page, progress: Progress) -> Attempt? {
  claim if result is some(resumed) { resumed.journey.page.value == page }

  var attempt = Attempt.new(page)
  attempt.best = progress.best
  for move in progress.moves {
    match move {
      :walk(direction) => attempt.walk(direction)
      :snip(scissors) => {
        if not page.shapes.has(scissors.shape) { return none }
        attempt.scissors = scissors
        _ = attempt.snip()
      }
      :restart => attempt.restart()
    }
  }

  if not page.shapes.has(progress.scissors.shape) { return none }
  attempt.scissors = progress.scissors
  if attempt.progress() == progress { attempt } else { none }
}
