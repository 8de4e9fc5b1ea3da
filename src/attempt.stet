// The player's work on one page, with what's needed to take it back.
import ./grid { Direction }
import ./journey { Journey, Plan }
import ./pages { Page }
import ./scissors { Scissors }

pub type Attempt {
  pub readonly journey: Journey,
  pub readonly scissors: Scissors,
  pub readonly best: Size? = none,  // the fewest snips that have brought her home
  earlier: List<Frozen<Journey>> = [],
}
  // Nothing else changes the journey, or what there is to undo.
  claim every method except [snip, walk, undo, restart] {
    @journey == old @journey and @earlier == old @earlier
  }

pub fn Attempt.new(page: Page) -> Attempt {
  Attempt { journey: Journey.new(page), scissors: Scissors { shape: page.shapes[0] } }
}

pub fn Attempt.plan(self) -> Plan? { @journey.plan(@scissors) }

// Whether one undo would bring back the journey that `before` had, with all that it could undo.
spec fn Attempt.undoes_to(self, before: Attempt) -> Bool {
  last = @earlier.last() else return false
  last.value == before.journey and @earlier[..@earlier.size - 1] == before.earlier
}

pub fn Attempt.snip(edit self) -> Plan? {
  claim if result is none { self == old self } else { @undoes_to(old self) }

  before = @journey
  plan = try @journey.snip(@scissors)
  @earlier.push(Frozen.of(before))
  plan
}

pub fn Attempt.walk(edit self, direction: Direction) {
  claim match (old @journey.place, @journey.place) {
    (:above(_), :below(_) | :soaked(_) | :fallen(_)) | (:below(_), :soaked(_) | :home) =>
      @undoes_to(old self)
    else => @earlier == old @earlier
  }

  before = @journey
  @journey.walk(direction)
  if @journey.place == before.place { return }

  // Undo skips ordinary steps, so that it gets back to the scissors quickly.
  is_ordinary = @journey.is_cutting() or (before.place, @journey.place) is (:below(_), :below(_))
  if not is_ordinary { @earlier.push(Frozen.of(before)) }
  if @journey.place == :home { @best = min(@journey.snips, @best else @journey.snips) }
}

pub fn Attempt.undo(edit self) {
  claim if (old @earlier).is_empty() { self == old self } else { (old self).undoes_to(self) }

  if @earlier.pop() is some(before) { @journey = before.value }
}

// This can be undone too.
pub fn Attempt.restart(edit self) {
  claim @journey == Journey.new(old @journey.page.value)
  claim if @journey == old @journey { self == old self } else { @undoes_to(old self) }

  fresh = Journey.new(@journey.page.value)
  if @journey != fresh { @earlier.push(Frozen.of(replace(edit @journey, fresh))) }
}

// Does nothing if the page doesn't have that many shapes.
pub fn Attempt.choose_shape(edit self, index: Int) {
  if @journey.page.shapes.get(index) is some(shape) { @scissors.shape = shape }
}

pub fn Attempt.next_shape(edit self) {
  shapes = @journey.page.shapes
  index = shapes.find(@scissors.shape) else panic("her shape is always one of the page's")
  @choose_shape((index + 1) % shapes.size)
}

pub fn Attempt.flip(edit self) { @scissors.is_flipped = not @scissors.is_flipped }
