// What the user can ask for while she's drawing, and the key for each.
import extra/tui { Key, Mods }

pub table Command     | letter: Char {
  left                | 'h'
  down                | 'j'
  up                  | 'k'
  right               | 'l'
  far_left            | 'H'
  far_down            | 'J'
  far_up              | 'K'
  far_right           | 'L'
  go_to               | 'g'
  zoom_in             | '+'
  zoom_out            | '-'
  fit                 | 'f'
  add_point           | ' '
  add_corner          | 'v'
  finish              | 'V'
  cancel              | 'z'
  next_vertex         | 't'
  previous_vertex     | 'T'
  pin_start           | 'a'
  pin_end             | 'b'
  next_edge           | 'e'
  previous_edge       | 'E'
  next_on_line        | 'n'
  previous_on_line    | 'N'
  next_miss_left      | '['
  previous_miss_left  | '{'
  next_miss_right     | ']'
  previous_miss_right | '}'
  quit                | 'q'
}

pub fn for_key(key: Key, mods: Mods) -> Command? {
  if key is :char(letter) and mods is :plain and letter != '=' {
    return Command.all.first_where(command => command.letter == letter)
  }

  for_other_key(key, mods)
}

table for_other_key(key: Key, mods: Mods) -> Command? {
  :left      | :plain => :left
  :down      | :plain => :down
  :up        | :plain => :up
  :right     | :plain => :right
  :left      | :shift => :far_left
  :down      | :shift => :far_down
  :up        | :shift => :far_up
  :right     | :shift => :far_right
  :char('=') | :plain => :zoom_in
  :enter     | :plain => :finish
  :escape    | :plain => :cancel
  :tab       | :plain => :next_vertex
  :tab       | :shift => :previous_vertex
  _          | _      => none
}

test "each command has a key of its own" {
  command = each(Command.all)
  expect for_key(:char(command.letter), :plain) == command
}
