// What the user can ask for while she's drawing, and the key for each.
import extra/tui { Key, Mods }

// A command that `needs_idle_pen` is refused in the middle of a polygon or a move.
pub table Command     | letter: Char | needs_idle_pen: Bool {
  left                | 'h'          | false
  down                | 'j'          | false
  up                  | 'k'          | false
  right               | 'l'          | false
  far_left            | 'H'          | false
  far_down            | 'J'          | false
  far_up              | 'K'          | false
  far_right           | 'L'          | false
  go_to               | 'g'          | false
  zoom_in             | '+'          | false
  zoom_out            | '-'          | false
  fit                 | 'f'          | false
  add_point           | ' '          | true
  add_corner          | 'v'          | false
  finish              | 'V'          | false
  cancel              | 'z'          | false
  next_vertex         | 't'          | false
  previous_vertex     | 'T'          | false
  pin_start           | 'a'          | false
  pin_end             | 'b'          | false
  next_edge           | 'e'          | false
  previous_edge       | 'E'          | false
  next_on_line        | 'n'          | false
  previous_on_line    | 'N'          | false
  next_miss_left      | '['          | false
  previous_miss_left  | '{'          | false
  next_miss_right     | ']'          | false
  previous_miss_right | '}'          | false
  carry               | 'm'          | false
  insert_corner       | 'i'          | true
  delete_vertex       | 'x'          | true
  delete_polygon      | 'X'          | true
  reverse_polygon     | 'r'          | true
  undo                | 'u'          | false
  redo                | 'U'          | true
  browse              | 'o'          | true
  edit_rules          | 'p'          | true
  next_case           | '.'          | true
  previous_case       | ','          | true
  new_case            | 'c'          | true
  copy_case           | 'C'          | true
  delete_case         | 'D'          | true
  export              | 'w'          | true
  help                | '?'          | false
  quit                | 'q'          | true
}

pub fn for_key(key: Key, mods: Mods) -> Command? {
  if key is :char(letter) and mods is :plain and letter != '=' {
    return Command.all.first_where(command => command.letter == letter)
  }

  for_other_key(key, mods)
}

table for_other_key(key: Key, mods: Mods) -> Command? {
  :left      | :plain => :left
  :down      | :plain => :down
  :up        | :plain => :up
  :right     | :plain => :right
  :left      | :shift => :far_left
  :down      | :shift => :far_down
  :up        | :shift => :far_up
  :right     | :shift => :far_right
  :char('=') | :plain => :zoom_in
  :enter     | :plain => :finish
  :escape    | :plain => :cancel
  :tab       | :plain => :next_vertex
  :tab       | :shift => :previous_vertex
  _          | _      => none
}

test "each command has a key of its own" {
  command = each(Command.all)
  expect for_key(:char(command.letter), :plain) == command
}

// The keys and what they do, for the help screen.
pub const help_rows: List<(Text, Text)> = [
  ("arrows hjkl", "move the pen, or ten times as far with Shift"),
  ("g  Tab t T", "go to typed coordinates, or from vertex to vertex"),
  ("+ -  f", "zoom in and out, or fit the whole drawing"),
  ("Space", "draw a point"),
  ("v  Enter V", "add a polygon's next corner, and close the polygon"),
  ("a b", "pin the line's start and its end at the pen"),
  ("e E", "lay the line along the next or the previous edge"),
  ("n N", "jump to the next or previous grid point on the line"),
  ("[ \{", "the same, barely missing it on the left"),
  ("] }", "the same, barely missing it on the right"),
  ("m  i", "move a vertex, or insert a corner in the chosen edge"),
  ("x X  r", "delete a vertex or its polygon, or reverse that"),
  ("u U  Esc z", "undo and redo, or cancel and drop the line"),
  ("o", "browse the coincidences and near misses"),
  ("p", "set the problem's limits, layout and promises"),
  (", .  c C D", "previous and next case, or add, copy or delete one"),
  ("w  ?  q", "export the tests, show this help, or quit"),
]

test "the help has every command's key" {
  letter = each(Command.all.filter(command => not command.name.starts_with("far_"))).letter
  expect help_rows.any(((keys, _)) => keys.replace("Space", " ").chars.has(letter))
}
