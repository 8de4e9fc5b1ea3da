// The whole game: a book of pages, and what the player can do with it.
import ./attempt { Attempt, Progress }
import ./grid { Direction }
import ./motion { Flutter, Motion }
import ./pages

pub type Command =
  | walk(Direction)
  | snip
  | cut_through(Direction)
  | choose_shape(Int)
  | next_shape
  | flip
  | undo
  | restart
  | turn_page(Int)
  | toggle_help

// Each page keeps its own attempt, so turning away from one loses nothing.
pub type App {
  pub readonly attempts: List<Attempt>,
  pub readonly open_page: Size = 0,
  pub readonly is_showing_help: Bool = false,
  pub readonly in_motion: Motion? = none,
} where open_page < attempts.size

pub fn App.new() -> App { App { attempts: pages.all.map(page => Attempt.new(page)) } }

// A journey accounts for the paper of its own page, so it matters which page that is.
pub spec fn App.has_the_real_pages(self) -> Bool {
  @attempts.size == pages.all.size
    and every at, attempt in @attempts { attempt.journey.page.value == pages.all[at] }
}

// Returns none unless there's progress for each page, and all of it could have been played.
pub fn App.resume(open_page: Size, progress: [Progress]) -> App? {
  claim if result is some(game) { game.has_the_real_pages() }

  if progress.size != pages.all.size or open_page >= progress.size { return none }
  var attempts = List<Attempt>()
  for at, page in pages.all { attempts.push(try Attempt.resume(page, progress[at])) }
  App { attempts, open_page }
}

pub fn App.attempt(self) -> read Attempt { @attempts[@open_page] }

pub fn App.is_finished(self) -> Bool { @attempts.all(page => page.best is not none) }

pub fn App.run(edit self, command: Command) {
  spec page = old @open_page
  spec before = (old self).attempt()
  spec does_snip = (command == :snip or command == :cut_through(before.journey.facing))
    and before.plan() is not none

  // The view draws `before.plan()`, so a snip does what's drawn.
  claim if does_snip and before.plan() is some(plan) {
    @attempts[page].journey.forest == plan.cut.forest
      and @attempts[page].journey.offcuts == before.journey.offcuts.covered_by(plan.preview())
  } else if command is not (:undo | :restart) {
    @attempts[page].journey.forest == before.journey.forest
      and @attempts[page].journey.offcuts == before.journey.offcuts
  }

  claim match command {
    :walk(direction) => @attempts[page].has_walked(before, direction)
    :snip => @attempts[page].has_snipped(before, before.journey.plan(before.scissors))
    :cut_through(direction) => if does_snip {
      @attempts[page].has_cut_through(before)
    } else {
      @attempts[page].has_walked(before, direction)
    }
    :undo => @attempts[page].has_undone(before)
    :restart => @attempts[page].has_restarted(before)
    else => @attempts[page].has_same_trip(before)
  }

  // One press makes at most one snip, and moves her at most one cell in the forest.
  claim if command is not (:undo | :restart) {
    @attempts[page].journey.snips <= before.journey.snips + 1
      and @attempts[page].journey.is_within_a_cell_of(before.journey.place)
  }

  // Only walking home earns a score, and a better one is never lost.
  claim @attempts[page].best
    == if command is :walk(_) | :cut_through(_)
        and before.journey.place != :home
        and @attempts[page].journey.place == :home {
          min(before.journey.snips, before.best else before.journey.snips)
        } else {
          before.best
        }

  claim every other, attempt in old @attempts { other == page or @attempts.get(other) == attempt }

  if command is :undo | :restart | :turn_page(_) { @in_motion = none }
  match command {
    :walk(direction) => @walk(direction)
    :snip => @snip()
    :cut_through(direction) => @cut_through(direction)
    :choose_shape(index) => @attempts[@open_page].choose_shape(index)
    :next_shape => @attempts[@open_page].next_shape()
    :flip => @attempts[@open_page].flip()
    :undo => @attempts[@open_page].undo()
    :restart => @attempts[@open_page].restart()
    :turn_page(step) => @open_page = (@open_page + step).floor_mod(@attempts.size)
    :toggle_help => @is_showing_help = not @is_showing_help
  }
}

fn App.walk(edit self, direction: Direction) {
  (from, was_finished) = (@attempt().journey.place, @is_finished())
  @attempts[@open_page].walk(direction)
  journey = @attempt().journey
  if journey.place == from or journey.is_cutting() { return }
  @in_motion = if journey.place == :home {
    motion.of_homecoming(
      from,
      if @is_finished() and not was_finished { :book_won } else { :page_won },
    )
  } else {
    motion.of_girl(from, journey.place)
  }
}

fn App.snip(edit self) {
  before = @attempt().journey
  plan = @attempts[@open_page].snip() else return
  @in_motion = motion.of_paper(Flutter {
    beneath: before.offcuts,
    pieces: plan.cut.pieces,
    gust: before.gust(),
  })
}

// Only the cut that she faces has had its landing shown, so paper any other way just turns her.
// The step is an ordinary one, so undoing the snip takes it back too.
fn App.cut_through(edit self, direction: Direction) {
  if @attempt().journey.facing == direction { @snip() }
  @walk(direction)
}

pub fn App.advance_motion(edit self) { @in_motion = @in_motion?.advanced() }
