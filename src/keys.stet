// What each key does.
import extra/tui { Key }
import ./app { Command }

pub fn command_for(key: Key) -> Command? {
  match key {
    :up => :walk(:up)
    :down => :walk(:down)
    :left => :walk(:left)
    :right => :walk(:right)
    :enter => :snip
    :tab => :next_shape
    :backspace => :undo
    :char(letter) => command_for_letter(letter.lower_ascii())
    else => none
  }
}

table command_for_letter(letter: Char) -> Command? {
  'w' or 'k' => :walk(:up)
  's' or 'j' => :walk(:down)
  'a' or 'h' => :walk(:left)
  'd' or 'l' => :walk(:right)
  ' '        => :snip
  '1'..='9'  => :choose_shape(Int(letter) - Int('1'))
  'f'        => :flip
  'u' or 'z' => :undo
  'r'        => :restart
  'n'        => :turn_page(1)
  'p'        => :turn_page(-1)
  '?'        => :toggle_help
  else       => none
}
