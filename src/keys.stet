// What each key does.
import extra/tui { Event, Key }
import ./app { Command }

// A key that's held with Ctrl or Alt isn't the game's, which leaves Ctrl-C and Ctrl-Z working.
pub fn pressed(event: Event) -> Key? {
  match event {
    :key(key, :plain | :shift) => key
    :key(:char('h'), :ctrl) => :backspace  // as some terminals send it
    else => none
  }
}

pub fn command_for(key: Key) -> Command? {
  match key {
    :up => :walk(:up)
    :down => :walk(:down)
    :left => :walk(:left)
    :right => :walk(:right)
    :enter => :snip
    :tab => :next_shape
    :backspace => :undo
    :char(letter) => command_for_letter(letter.lower_ascii())
    else => none
  }
}

table command_for_letter(letter: Char) -> Command? {
  'w' or 'k' => :walk(:up)
  's' or 'j' => :walk(:down)
  'a' or 'h' => :walk(:left)
  'd' or 'l' => :walk(:right)
  ' '        => :snip
  '1'..='9'  => :choose_shape(Int(letter) - Int('1'))
  'f'        => :flip
  'u' or 'z' => :undo
  'r'        => :restart
  'n'        => :turn_page(1)
  'p'        => :turn_page(-1)
  '?'        => :toggle_help
  else       => none
}
