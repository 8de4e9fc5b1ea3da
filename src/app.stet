// The whole game: a book of pages, and what the player can do with it.
import ./attempt { Attempt }
import ./grid { Direction }
import ./pages

pub type Command =
  | walk(Direction)
  | snip
  | choose_shape(Int)
  | next_shape
  | flip
  | undo
  | restart
  | turn_page(Int)
  | toggle_help

// Each page keeps its own attempt, so turning away from one loses nothing.
pub type App {
  pub readonly attempts: List<Attempt>,
  pub readonly open_page: Size = 0,
  pub readonly is_showing_help: Bool = false,
} where open_page < attempts.size

pub fn App.new() -> App { App { attempts: pages.all.map(page => Attempt.new(page)) } }

pub fn App.attempt(self) -> read Attempt { @attempts[@open_page] }

pub fn App.run(edit self, command: Command) {
  match command {
    :walk(direction) => @attempts[@open_page].walk(direction)
    :snip => _ = @attempts[@open_page].snip()
    :choose_shape(index) => @attempts[@open_page].choose_shape(index)
    :next_shape => @attempts[@open_page].next_shape()
    :flip => @attempts[@open_page].flip()
    :undo => @attempts[@open_page].undo()
    :restart => @attempts[@open_page].restart()
    :turn_page(step) => @open_page = (@open_page + step).floor_mod(@attempts.size)
    :toggle_help => @is_showing_help = not @is_showing_help
  }
}
