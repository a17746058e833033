// How the tests type into the editor, with no terminal.
import extra/term_ui as ui
import extra/tui
import ./app { App }
import ./drawing { Drawing }
import ./problem { Problem }
import ./view

// A new problem, open on a screen.
pub data Editor { app: App, session: ui.Session }

pub fn Editor.new(columns: Int = 80, rows: Int = 24) -> Editor {
  Editor { app: App.new(Problem {}), session: ui.Session.new((columns, rows)) }
}

// Types the keys, and returns the screen.
pub fn Editor.press(edit self, keys: Str) -> tui.Frame {
  @session.send_keys(keys, uses_alt: false)
  @session.render((edit provider) => with ui.View = edit provider { view.show(edit @app) })
}

// Each of these types the keys into a new editor.

pub fn app_after(keys: Str) -> App {
  var editor = Editor()
  _ = editor.press(keys)
  editor.app
}

pub fn frame_after(keys: Str) -> tui.Frame {
  var editor = Editor()
  editor.press(keys)
}

pub fn screen_after(keys: Str) -> Text { frame_after(keys).text() }

// What a terminal sends for these keys.
pub const esc = "\x1b"
pub const up = "\x1b[A"
pub const down = "\x1b[B"
pub const left = "\x1b[D"
pub const shift_down = "\x1b[1;2B"
pub const shift_right = "\x1b[1;2C"
pub const shift_tab = "\x1b[Z"
pub const home = "\x1b[H"
pub const end = "\x1b[F"
pub const page_up = "\x1b[5~"
pub const page_down = "\x1b[6~"
pub const ctrl_c = "\x03"

pub fn paste(text: Str) -> Text { "\x1b[200~{text}\x1b[201~" }

// The keys that draw the polygons, and then the points.
pub fn draw(drawing: Drawing) -> Text {
  var keys = ""
  for polygon in drawing.polygons {
    for corner in polygon.corners { keys.add("g{corner.x} {corner.y}\rv") }
    keys.add("\r")
  }

  for point in drawing.points { keys.add("g{point.x} {point.y}\r ") }
  keys
}

// The rows of the rules dialog, from the top.
pub const rule_titles: List<Text> = [
  "Limits", "Layout", "Distinct", "No three in line", "Simple", "Convex", "Strictly convex",
  "Counterclockwise", "Clockwise", "Disjoint", "Points off edges", "Points inside", "Rectilinear",
]

// The keys that open the rules, turn a promise on or off or go to the next layout, and close them.
pub fn change_rule(title: Str) -> Text {
  row = rule_titles.find_where(each => each == title) else panic("there's no rule {title}")
  "p{down.repeat(row)} {esc}"
}

// The keys that open the rules, type the limits, and close them.
pub fn set_limits(low_and_high: Str) -> Text { "p\r{low_and_high}\r{esc}" }

// Keys that change the drawing, the case or the rules, in each way that there is.
pub table Edit   | keys: Text {
  point_right    | "l "
  point_above    | "k "
  triangle       | "vg8 0\rvg0 6\rv\r"
  move_vertex    | "\tmk\r"
  insert_corner  | "eni"
  delete_vertex  | "\tx"
  delete_polygon | "\tX"
  reverse        | "\tr"
  undo           | "u"
  redo           | "U"
  next_case      | "."
  previous_case  | ","
  new_case       | "c"
  copy_case      | "C"
  delete_case    | "D"
  limits         | set_limits("0 7")
  layout         | change_rule("Layout")
  promise        | change_rule("Distinct")
}
