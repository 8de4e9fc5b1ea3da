// What each key does. The library itself quits at Ctrl-C, suspends at Ctrl-Z and redraws at Ctrl-L.
import extra/tui { Event, Key }
import ./app { Command }
import ./grid { Direction }

pub type Showing = game | help | too_small
pub type Action = run(Command) | quit | save_before_suspending

pub fn action_for(event: Event, showing: Showing) -> Action? {
  if event is :key(:char('z'), :ctrl) { return :save_before_suspending }
  if event is :key(:char('q' | 'Q'), :plain) and showing != :help { return :quit }
  key = try pressed(event)
  match showing {
    :game => :run(try command_for(key))
    :help => :run(:toggle_help)
    :too_small => none  // so that nothing is cut unseen
  }
}

// A key that's held with Ctrl or Alt isn't the game's, which leaves Ctrl-C and Ctrl-Z working.
// An arrow with Shift counts as its capital letter.
fn pressed(event: Event) -> Key? {
  match event {
    :key(:up, :shift) => :char('W')
    :key(:down, :shift) => :char('S')
    :key(:left, :shift) => :char('A')
    :key(:right, :shift) => :char('D')
    :key(key, :plain | :shift) => key
    :key(:char('h'), :ctrl) => :backspace  // as some terminals send it
    else => none
  }
}

pub fn command_for(key: Key) -> Command? {
  match key {
    :up => :walk(:up)
    :down => :walk(:down)
    :left => :walk(:left)
    :right => :walk(:right)
    :enter => :snip
    :tab => :next_shape
    :backspace => :undo
    :char(letter) => {
      small = letter.lower_ascii()
      direction = direction_for(small) else return command_for_other(small)
      if letter == small { :walk(direction) } else { :cut_through(direction) }
    }
    else => none
  }
}

// A direction key without Shift only walks, and `App.run` claims that a walk never cuts.
claim every key: Key {
  if key is :up | :down | :left | :right | :char('w' | 'a' | 's' | 'd' | 'h' | 'j' | 'k' | 'l') {
    pressed(:key(key, :plain)) == key
      and command_for(key) is some(:walk(_))
      and action_for(:key(key, :plain), :game) is some(:run(:walk(_)))
  }
}

table direction_for(letter: Char) -> Direction? {
  'w' or 'k' => :up
  's' or 'j' => :down
  'a' or 'h' => :left
  'd' or 'l' => :right
  else       => none
}

table command_for_other(letter: Char) -> Command? {
  ' '        => :snip
  '1'..='9'  => :choose_shape(Int(letter) - Int('1'))
  'f'        => :flip
  'u' or 'z' => :undo
  'r'        => :restart
  'n'        => :turn_page(1)
  'p'        => :turn_page(-1)
  '?'        => :toggle_help
  else       => none
}
