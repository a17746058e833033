// These tests type into the view, with no terminal. What several subjects need comes first, and
// each subject begins with its own helpers.
import random
import ./coincidences
import ./drawing { Drawing }
import ./geometry { Point }
import ./keyboard {
  Edit, Editor, app_after, change_rule, down, end, esc, frame_after, home, left, page_down, page_up,
  rule_titles, screen_after, set_limits, shift_down, shift_right, shift_tab, up,
}
import ./near_misses
import ./samples

const triangle = "vg8 0\rvg0 6\rv\r"

// A triangle with p1 on its first edge, and p2 barely right of it.
const grazed = keyboard.draw(samples.grazed())

fn places_after(keys: Str) -> List<(Int, Int)> {
  app_after(keys).drawing().places().map(place => (Int(place.x), Int(place.y)))
}

// ---- The pen and the zoom ----

fn pen_row(frame: tui.Frame) -> Text {
  "{frame.text().lines().first_where(line => line.starts_with("Pen")) else panic("it has no pen")}"
}

test "letters and arrows move the pen by the zoom's step" {
  expect screen_after("llk").contains("Pen (2, 1)")
  expect screen_after("{left}{shift_down}").contains("Pen (-1, -10)")
  expect screen_after("l----l").contains(each("Pen (11, 0)", "step 10\n"))
}

test "= zooms in, as + does" {
  var editor = Editor()
  expect pen_row(editor.press("  ll--")).ends_with("step 2")
  expect pen_row(editor.press("=")).ends_with("step 1")
}

test "the pen goes to typed coordinates, and stops at the grid's edge" {
  screen = screen_after("g1e18 -7\rl")
  expect screen.contains("Pen (1000000000000000000, -7)") and screen.contains("leave the grid")
}

test "a mistake at the prompt can be mended or abandoned" {
  expect screen_after("g5\r").contains("Type two whole numbers")
  expect screen_after("g5\r 6\r").contains("Pen (5, 6)")
  expect screen_after("g5 6{esc}l").contains("Pen (1, 0)")
}

test "a refused entry stays at its prompt, and Esc leaves everything as it was" {
  var editor = Editor()
  screen = editor.press("g1 2 3\r").text()
  expect editor.app.mode is :going_to and screen.contains("1 2 3")
  expect screen.contains("Type two whole numbers from -1e18 to 1e18.")
  expect editor.press(esc).text() == screen_after("")

  refused = editor.press("p\r5 4\r").text()
  expect refused.contains("Type two whole numbers from -1e18 to 1e18, the lowest first.")
  expect editor.press(esc).text().contains("Limits  -1000000000 to 1000000000")
  expect editor.press("{esc}u").text().contains("There's nothing to undo.")
}

test "Tab visits each vertex, even where two are in one place" {
  expect screen_after("{triangle} \t").contains("Pen (0, 0) at A1")
  expect screen_after("{triangle} {shift_tab}").contains("Pen (0, 6) at A3")
  expect screen_after("{triangle} \t\t\t\t").contains("Pen (0, 6) at p1")
}

test "a step and a step back return the pen, though the line's description takes another row" {
  fitted = "g-1e8 -1e9\r ag-9e8 1e9\r bf"
  expect screen_after("{fitted}hl").contains("Pen (-900000000, 1000000000) at p2")
}

test "moving the pen never changes its step, at any size" (seed: u64) {
  var rng = random.new(seed)
  var editor = Editor(60 + rng.below(40), 12 + rng.below(12))
  ends = List.filled_by(4, _ => rng.below(2_000_000_000) - 1_000_000_000)
  moves = List.filled_by(3, _ => "{"hjklHJKL".char_list()[rng.below(8)]}")
  var steps = Set<Int>()
  for keys in ["g{ends[0]} {ends[1]}\r ag{ends[2]} {ends[3]}\r bf"] + moves {
    _ = editor.press(keys)
    steps.add(editor.app.camera.step())
  }

  expect steps.size == 1
}

test "f brings the whole drawing into sight" {
  screen = screen_after(" g-1e18 1e18\r g1e18 -1e18\r g5e17 5e17\rf")
  expect ["p1", "p2", "p3"].all(label => screen.contains(label))
}

test "f leaves room for the labels" {
  expect screen_after(" g12 0\r f").contains(each("p1", "●p2"))
}

test "long coordinates leave the vertex's name whole, and shorten the step only if they must" {
  var editor = Editor()
  _ = editor.press("g-1e18 -1e18\r ")
  rows = List.filled_by(55, _ => pen_row(editor.press("-")))
  expect rows.all(
    row => row.starts_with("Pen (-1000000000000000000, -1000000000000000000) at p1  ")
  )
  expect rows[44].ends_with("step 500,000,000,000,000")
  expect rows[45].ends_with("step 1e15") and rows[46].ends_with("step 2e15")
  expect rows[54].ends_with("step 1e18")
  expect pen_row(editor.press("g0 0\r")).ends_with("step 1,000,000,000,000,000,000")
}

test "the pen's row is whole for any length of place, name, zoom and width from 80" {
  var editor = Editor(each(80, 87), 5)
  (x, y) = (-geometry.grid_edge, -(10.pow(each(7..=18))))
  (keys, name) = each(("", ""), (" ", " at p1"), ("vvvvvvvvvv\r", " at A10"))
  pen = "Pen ({x}, {y}){name}"
  _ = editor.press("g{x} {y}\r{keys}{"-".repeat(30)}")
  for _ in 30..55 {
    frame = editor.press("-")
    (gap, rest) = (pen_row(frame).strip_prefix(pen) else panic("it's cut")).cut_text("step ")
    written = rest else panic("it has no step")
    expect gap.size >= 2 and gap.is_blank()

    step = editor.app.camera.step()
    if "{pen}  step {step.with_commas()}".size <= frame.columns {
      expect written == step.with_commas()
    } else {
      expect written.find('e') == 1 and typed.pair("{written} 0") == (step, 0)
    }
  }
}

// ---- The line and the jumps ----

test "the pen jumps along a pinned line, and barely misses it on either side" {
  pinned = "ag10 6\rbg0 0\r"
  for (keys, pen, relation) in [
    ("n", "(5, 3)", "Exactly on"),
    ("nnN", "(5, 3)", "Exactly on"),
    ("[", "(3, 2)", "Barely left of"),
    ("]", "(2, 1)", "Barely right of"),
    ("\{", "(-2, -1)", "Barely left of"),
    ("}", "(-3, -2)", "Barely right of"),
    ("k", "(0, 1)", "5 tracks left of"),
  ] {
    screen = screen_after(pinned + keys)
    expect screen.contains("Pen {pen}") and screen.contains("{relation} the line (0, 0) to (10, 6)")
  }
}

test "a jump needs a line, and stays within the limits" {
  expect screen_after(each("n", "abn", "alb{esc}n")).contains("Choose a line first")
  screen = screen_after("ag1e9 1\rbn")
  expect screen.contains("Pen (1000000000, 1)") and screen.contains("within the limits")
}

test "e chooses the edge that leaves the pen, and then the others" {
  expect screen_after("{triangle}e").contains("Exactly on the line A3-A1")
  expect screen_after("{triangle}ee").contains("the line A1-A2")
  expect screen_after("{triangle}eEN").contains("Pen (4, 3)")
}

// ---- Drawing and editing ----

test "Space draws a point, and v and Enter draw a polygon" {
  keys = "vllllvkkkv\rhhh j"
  expect places_after(keys) == [(0, 0), (4, 0), (4, 3), (1, 3)]
  expect screen_after(keys).contains(each("■A1", "■A2", "■A3", "●p1"))
}

test "two points in one place have their own mark" {
  (before_mark, after_mark) = screen_after("  ll").cut_text("◎p1+")
  (before_pen_at_origin, _) = screen_after("").cut_text("+")
  expect after_mark is not none and before_mark.char_count() == before_pen_at_origin.char_count()
}

test "a vertex can be moved, or left where it was" {
  expect places_after("{triangle}mll\r") == [(0, 0), (8, 0), (2, 6)]
  expect places_after("{triangle}mll{esc}") == [(0, 0), (8, 0), (0, 6)]
}

test "a corner can be put exactly on an edge, and deleted again" {
  expect places_after("{triangle}eENi") == [(0, 0), (8, 0), (4, 3), (0, 6)]
  expect places_after("{triangle}eENix") == places_after(triangle)
  expect screen_after("{triangle}x").contains("X deletes all of it")
  expect places_after("{triangle}X") == []
}

test "r turns a polygon the other way round" {
  expect places_after("{triangle}r") == [(0, 0), (0, 6), (8, 0)]
}

test "cases are added, copied, chosen and deleted" {
  expect screen_after(" c").contains("Case 2 of 2") and places_after(" c") == []
  expect places_after(" Cl ") == [(0, 0), (1, 0)] and places_after(" Cl ,") == [(0, 0)]
  expect places_after(" cl .D") == [(1, 0)] and places_after(" cl .Du") == [(0, 0)]
  expect screen_after("D").contains("needs a case")
}

test "each refusal has its own message, which the next command clears" {
  var editor = Editor()
  for (keys, message) in [
    ("\t", "Nothing has been drawn yet."),
    ("e", "There are no polygons yet."),
    ("x", "There's no vertex under the pen. Tab goes to one."),
    ("\r", "Press v at each corner of a polygon, and then Enter."),
    (" X", "That isn't a polygon's corner."),
    ("i", "First press e to choose the edge to split."),
    ("lvc", "First press Enter to finish, or Esc to cancel."),
  ] {
    expect editor.press(keys).text().contains(message)
  }

  expect not editor.press("l").text().contains("First press")
  expect editor.app.problem().cases.size == 1
  expect editor.app.drawing() == Drawing { points: samples.points([(0, 0)]) }
}

// ---- An unfinished polygon ----

fn question(corner_count: Size) -> Text {
  "Drop {corner_count} corners? y drops them, any other key keeps them."
}

// Every printable key, and others that a terminal sends.
fn any_key() -> List<Text> {
  List.filled_by(95, i => "{Char(u8(' ' + i))}")
    + ["\r", "\t", esc, "\x7f", "\x19", up, shift_right, shift_tab, "\x1b[3~", "\x1b[15~"]
}

fn corners_of(app: App) -> List<Point> {
  if app.gesture is :outlining(corners) { copy corners } else { [] }
}

test "an unfinished polygon isn't closed early, or lost by quitting" {
  expect screen_after("vlv\r").contains("needs three corners")
  expect app_after("vlvq").mode is :drawing
  expect app_after("vlv{esc}yq").mode is :quitting
}

test "one Esc too many asks before it drops the corners" {
  asked = "vllvkkvhhvg{esc}{esc}"
  expect screen_after(asked).contains(question(4))
  expect not screen_after("{asked}{esc}").contains("Drop")

  kept = "{asked}{esc}{esc}l"
  expect screen_after(kept).contains("Pen (0, 2)") and not screen_after(kept).contains("Drop")
  expect places_after("{kept}\r") == [(0, 0), (2, 0), (2, 2), (0, 2)]
}

test "y drops the corners, and one corner or a move needs no question" {
  expect app_after(each("vlv{esc}yq", "v{esc}q", " ml{esc}q")).mode is :quitting
}

test "any other key only closes the question" {
  var editor = Editor()
  screen = editor.press("albvkvlv").text()
  placed = corners_of(editor.app)
  key = each(any_key().filter(key => key != "y"))
  expect editor.press("{each(esc, "z")}{key}").text() == screen
  expect corners_of(editor.app) == placed and editor.app.mode is :drawing
}

test "the question counts the corners that are left, and a paste or a Y only closes it" {
  var editor = Editor()
  expect editor.press("vlvkv??{esc}").text().contains(question(3))
  expect not editor.press(keyboard.paste("y")).text().contains("Drop")
  expect editor.press("uz").text().contains(question(2))
  expect not editor.press("Y").text().contains("Drop")

  _ = editor.press("kv\r")
  expect editor.app.drawing() == Drawing { polygons: [samples.polygon([(0, 0), (1, 0), (1, 2)])] }
}

test "corners are only lost one at a time, or by a y that answers the question" (seed: u64) {
  var editor = Editor(), rng = random.new(seed), screen = ""
  common: List<Text> = ["v", "v", "l", esc, esc, "y"]
  for _ in 0..30 {
    keys = if rng.below(3) == 0 {
      any_key().filter(key => key != "q" and key != "w")
    } else {
      copy common
    }

    key = keys[rng.below(keys.size)]
    placed = corners_of(editor.app)
    was_asked = screen.contains(question(placed.size))
    screen = editor.press(key).text()

    is_closed = editor.app.drawing().polygons.last()?.corners == placed
    expect corners_of(editor.app).size >= placed.size - 1 or is_closed or (was_asked and key == "y")
  }
}

// ---- Undo and redo ----

const three_undone = " l l l uuu"

test "u takes back a corner of an unfinished polygon, or a whole change" {
  expect places_after("vlvlvukv\r") == [(0, 0), (1, 0), (2, 1)]
  expect places_after("{triangle}Xu") == places_after(triangle)
  expect places_after(" l uuU") == [(0, 0)]
}

test "a real move is a step, and ends redo" {
  moved = "{three_undone}\tmkm"
  expect places_after(moved) == [(0, 1)] and places_after("{moved}u") == [(0, 0)]
  expect screen_after("{moved}U").contains("There's nothing to redo")
}

test "putting a vertex back or typing the same limits isn't a step" {
  redone = "{three_undone}\tmm{set_limits("-1e9 1e9")}UUU"
  expect places_after(redone) == [(0, 0), (1, 0), (2, 0), (3, 0)]
  expect places_after("{redone}uuuu") == []
  expect screen_after("{redone}uuuuu").contains("There's nothing to undo.")
}

test "nor is reversing a polygon that's the same both ways" {
  expect places_after("vlvv\r u\trU") == [(0, 0), (1, 0), (1, 0), (1, 0)]
}

test "undo goes to the case that it changes" {
  expect screen_after(" cg1e9 5\r l ,u").contains(each("Case 2 of 2", "Pen (1000000000, 5)"))
}

test "undo and redo go to the case that they change, after a look at another" {
  expect screen_after(each(" c l u,Uu", " c l ,uU")).contains("Case 2 of 2")
}

// ---- The list of coincidences and near misses ----

// The dots of the highlighted edges.
fn highlighted_dots(keys: Str) -> Text {
  runs = frame_after(keys).runs().flat_map(row => row.filter(run => run.style.color == :yellow))
  runs.map(run => run.text).join("").replace("◆", "")
}

test "the list of coincidences follows each change" {
  expect screen_after(triangle).contains("0 coincidences")
  expect screen_after("{triangle}eEN ").contains(each("Touch: p1 on A2-A3", "In line: A2 A3 p1"))
  expect screen_after("{triangle}eEN u").contains("0 coincidences")
  expect screen_after("{triangle}eEN uU").contains("2 coincidences")
}

test "near misses are listed after the coincidences, and counted apart" {
  screen = screen_after(grazed)
  expect screen.contains(" 2 coincidences ") and screen.contains(" 1 near miss ")
  rows = ["Touch: p1 on A1-A2", "In line: A1 A2 p1", "Near miss: p2 right of A1-A2"].filter_map(
    label => screen.lines().find_where(line => line.contains(label))
  )
  expect rows.size == 3 and rows.is_sorted()
}

test "the near misses follow each change" {
  moved = screen_after("{grazed}mj\r")
  expect moved.contains(" 0 near misses ") and not moved.contains("Near miss:")
  expect screen_after("{grazed}mj\ru").contains(each(" 1 near miss ", "p2 right of A1-A2"))
}

test "o needs a coincidence or a near miss" {
  expect screen_after("{triangle}o").contains("There are no coincidences or near misses.")
  expect screen_after("vlvhkv\ro{down}\r").contains(each("at A1", "Barely left of the line A2-A3"))
}

test "a coincidence can be highlighted and visited" {
  expect screen_after("{triangle}eEN lfo{down}").count("◆") == 3
  expect screen_after("{triangle}eEN o{down}\r").contains("Pen (8, 0) at A2")
  expect screen_after("{triangle}eEN o{esc}l").contains("Pen (5, 3)")
}

test "Enter on a coincidence leaves the line alone" {
  expect screen_after("{grazed}o\r").contains(each("Pen (5, 3) at p1", "No line yet"))
}

test "a near miss can be highlighted and visited" {
  browsing = "{grazed}g0 3\rfo{down}{down}"
  expect screen_after(browsing).count("◆") == 1 and screen_after(browsing).contains("◆p2")

  // The list's first entry is a touch on the same edge.
  dots = highlighted_dots(browsing)
  expect not dots.is_empty() and dots == highlighted_dots("{browsing}{home}")

  visited = screen_after("{browsing}\r")
  expect visited.contains("Pen (7, 4) at p2") and visited.contains("Barely right of the line A1-A2")
}

test "a highlight leaves the vertices' names whole" {
  browsing = screen_after("{grazed}fo{down.repeat(each(0..3))}")
  for name in ["A1", "A2", "A3", "p1", "p2"] {
    expect ["■", "●", "◆"].any(glyph => browsing.contains("{glyph}{name}"))
  }
}

test "both counts and the chosen entry are in sight, even with every rule broken" {
  tangled = "vg10 6\rvg10 0\rvg0 6\rv\rvlvkv\r  g5 3\r g7e9 4\r "
  broken = rule_titles[1..].map(title => change_rule(title)).join("")
  long_line = each("", "g-1e18 -1e18\rag1e18 -7\rbg-1e18 1e18\r")
  screen = screen_after("{tangled}{broken}{long_line}o{end}")
  expect screen.count("✗") == 13
  expect screen.contains(" 9 coincidences ") and screen.contains(" 11 near misses ")
  expect screen.contains("Near miss: B2 left of B3-B1")
}

// ---- The rules and the verdicts ----

// The words in the top panel, however they're wrapped.
fn verdicts_after(keys: Str) -> Text {
  rows = screen_after(keys).lines().filter_map(line => line.split_text("│").get(1))
  rows.join(" ").words().list().join(" ")
}

test "the limits and the layout can be changed, and that can be undone" {
  expect screen_after("{triangle}{set_limits("0 7")}").contains("✗ Limits: A2 is outside")
  expect screen_after("{triangle}p\r7 0\r").contains("the lowest first")
  expect not screen_after("{triangle}{set_limits("0 7")}u").contains("NOT VALID")
  expect screen_after(change_rule("Layout")).contains("✗ Layout: needs exactly")
}

test "a declared promise is checked after each change" {
  strict = "{triangle}{change_rule("Strictly convex")}"
  expect screen_after(strict).contains(each("Valid", "Strictly"))
  expect screen_after("{strict}eENi").contains(each("NOT VALID", "✗ Strictly convex: A3 is"))
  expect not screen_after("{strict}eENi{change_rule("Strictly convex")}").contains("NOT VALID")
}

test "Rectilinear is checked after each change, and turning it on or off can be undone" {
  room =
    "{set_limits("0 6")}vg6 0\rvg6 2\rvg2 2\rvg2 5\rvg0 5\rv\rg1 3\r {change_rule("Rectilinear")}"
  moved = "{room}g2 2\rml\r"
  for keys in [room, "{moved}u", "{room}{change_rule("Rectilinear")}u"] {
    expect screen_after(keys).contains(": Valid")
    expect verdicts_after(keys).contains("✓ Limits, Layout, Rectilinear")
  }

  expect screen_after(moved).contains("NOT VALID")
  expect verdicts_after(moved).contains("✗ Rectilinear: A4-A5 is slanted")
  expect screen_after("{moved}{change_rule("Rectilinear")}").contains(": Valid")
  expect app_after("{room}u").rules().promises.is_empty()
}

test "Rectilinear is off in a new problem, and is listed last whenever it's turned on" {
  expect screen_after("p").contains("[ ] Rectilinear")
  expect verdicts_after("{change_rule("Rectilinear")}{change_rule("Points inside")}")
    .contains("Points inside, Rectilinear")
}

// ---- The rules dialog ----

// How a rule's row begins. A promise's title follows its check box.
fn row_start(title: Str) -> Text {
  if title is "Limits" | "Layout" { "{title} " } else { "] {title} " }
}

fn is_chosen_in_sight(frame: tui.Frame, title: Str) -> Bool {
  ui.highlighted_text(frame).contains(row_start(title))
}

test "the dialog shows every rule, and no more rows, where there's room" {
  var editor = Editor(80, each(15, 24, 60))
  lines = editor.press("p{end}").text().lines().map(line => "{line}")
  top = lines.find_where(line => line.contains("The problem's rules")) else panic("it isn't open")
  for row, title in rule_titles { expect lines[top + 1 + row].contains(row_start(title)) }
  expect lines[top + 1 + rule_titles.size].contains("╰{"─".repeat(62)}╯")
}

test "the chosen rule is in sight in a short terminal, going down and up" {
  var editor = Editor(80, each(12, 5))
  expect is_chosen_in_sight(editor.press("p"), "Limits")
  for title in rule_titles[1..] { expect is_chosen_in_sight(editor.press(down), title) }
  expect editor.press(" ").text().contains("[x] Rectilinear")
  for title in rule_titles.reversed()[1..] { expect is_chosen_in_sight(editor.press(up), title) }
}

test "the chosen rule stays in sight when the terminal shrinks" {
  var editor = Editor()
  expect is_chosen_in_sight(editor.press("p{end}"), "Rectilinear")
  editor.session.resize((80, 10))
  expect is_chosen_in_sight(editor.press(""), "Rectilinear")
}

test "a key only changes a rule whose row is chosen and in sight, at any size" (seed: u64) {
  keys: List<Text> = [up, down, home, end, page_up, page_down]
    + ["{up.repeat(3)} ", "{down.repeat(3)} ", "\t", " ", "\r", esc, "p"]
  var editor = Editor(80, 5), rng = random.new(seed)
  _ = editor.press("p")
  for _ in 0..30 {
    earlier = copy editor.app.rules()
    is_resize = rng.below(4) == 0
    if is_resize {
      editor.session.resize((80 + rng.below(3) * 20, 5 + rng.below(13)))
    }

    frame = editor.press(if is_resize { "" } else { keys[rng.below(keys.size)] })
    :editing_rules(row) = editor.app.mode else continue

    expect is_chosen_in_sight(frame, rule_titles[row])
    for i, rule in RuleRow.list() {
      expect i == row or rule_text(editor.app.rules(), rule) == rule_text(earlier, rule)
    }
  }
}

// ---- The whole screen ----

test "? shows the keys" {
  expect screen_after("?").contains("barely missing it on the right")
}

test "the panels describe the case that's on the screen, after every kind of change" (seed: u64) {
  set_time_limit(120s)
  var editor = Editor(80, 60), rng = random.new(seed)
  keys = Edit.all.map(each => each.keys)
    + ["u", change_rule("No three in line"), change_rule("Strictly convex"), "o\r"]
  for _ in 0..30 {
    screen = editor.press(keys[rng.below(keys.size)]).text()
    app = editor.app

    breaches = app.rules().judge(app.drawing()).filter(verdict => verdict.breach is not none)
    verdict = if breaches.is_empty() { "Valid" } else { "NOT VALID" }
    expect screen.contains("Case {app.case() + 1} of {app.problem().cases.size}: {verdict}")
    expect screen.count("✗") == breaches.size
    expect breaches.all(breach => screen.contains("✗ {breach.rule}:"))

    found = coincidences.find_all(app.drawing())
    expect screen.contains(" {found.size.with_noun("coincidence", "coincidences")} ")
    expect found.first_items(5).all(each => screen.contains(each.label().first_bytes(16)))

    misses = near_misses.find_all(app.drawing())
    expect screen.contains(" {misses.size.with_noun("near miss", "near misses")} ")
  }
}

test "no keys make the view panic, at any size" (choices: List<u8>, columns: u8, rows: u8) {
  keys = commands.Command.all
      .filter(command => command is not :quit | :export)
      .map(command => "{command.letter}")
    + ["\r", esc, up, down, "\t", "g-1e18 1e18\r", "1e18 1e18\r", "--------", triangle]
  var editor = Editor(columns % 100, rows % 30)
  for choice in choices.first_items(40) { _ = editor.press(keys[choice % keys.size]) }
}
