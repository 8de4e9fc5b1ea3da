// What each key does.
import extra/tui { Event, Key }
import ./app { Command }

// A key that's held with Ctrl or Alt isn't the game's, which leaves Ctrl-C and Ctrl-Z working.
// An arrow with Shift counts as its capital letter.
pub fn pressed(event: Event) -> Key? {
  match event {
    :key(:up, :shift) => :char('W')
    :key(:down, :shift) => :char('S')
    :key(:left, :shift) => :char('A')
    :key(:right, :shift) => :char('D')
    :key(key, :plain | :shift) => key
    :key(:char('h'), :ctrl) => :backspace  // as some terminals send it
    else => none
  }
}

pub fn command_for(key: Key) -> Command? {
  match key {
    :up => :walk(:up)
    :down => :walk(:down)
    :left => :walk(:left)
    :right => :walk(:right)
    :enter => :snip
    :tab => :next_shape
    :backspace => :undo
    :char('W' | 'K') => :cut_through(:up)
    :char('S' | 'J') => :cut_through(:down)
    :char('A' | 'H') => :cut_through(:left)
    :char('D' | 'L') => :cut_through(:right)
    :char(letter) => command_for_letter(letter.lower_ascii())
    else => none
  }
}

// A direction key without Shift only walks, and `App.run` claims that a walk never cuts.
claim every key: Key {
  if key is :up | :down | :left | :right | :char('w' | 'a' | 's' | 'd' | 'h' | 'j' | 'k' | 'l') {
    pressed(:key(key, :plain)) == key and command_for(key) is some(:walk(_))
  }
}

table command_for_letter(letter: Char) -> Command? {
  'w' or 'k' => :walk(:up)
  's' or 'j' => :walk(:down)
  'a' or 'h' => :walk(:left)
  'd' or 'l' => :walk(:right)
  ' '        => :snip
  '1'..='9'  => :choose_shape(Int(letter) - Int('1'))
  'f'        => :flip
  'u' or 'z' => :undo
  'r'        => :restart
  'n'        => :turn_page(1)
  'p'        => :turn_page(-1)
  '?'        => :toggle_help
  else       => none
}
