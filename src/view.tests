// These tests type into the view, with no terminal.

// Returns the state and the screen after these keys are typed.
fn after(keys: Str) -> (App, Text) {
  var app = App {}, session = ui.Session.new((80, 24))
  session.send_keys(keys, uses_alt: false)
  frame = session.render((edit provider) => with ui.View = edit provider { show(edit app) })
  (app, frame.text())
}

fn screen_after(keys: Str) -> Text { after(keys).1 }

test "letters and arrows move the pen by the zoom's step" {
  expect screen_after("llk").contains("Pen (2, 1)")
  expect screen_after("\x1b[D\x1b[1;2B").contains("Pen (-1, -10)")
  expect screen_after("l----l").contains("Pen (11, 0)   step 10")
}

test "the pen goes to typed coordinates, and stops at the grid's edge" {
  screen = screen_after("g1e18 -7\rl")
  expect screen.contains("Pen (1000000000000000000, -7)") and screen.contains("leave the grid")
}

test "a mistake at the prompt can be mended or abandoned" {
  expect screen_after("g5\r").contains("Type two whole numbers")
  expect screen_after("g5\r 6\r").contains("Pen (5, 6)")
  expect screen_after("g5 6\x1bl").contains("Pen (1, 0)")
}

test "Space draws a point, and v and Enter draw a polygon" {
  (app, screen) = after("vllllvkkkv\rhhh j")
  expect app.drawing.places().map(place => (place.x, place.y)) == [(0, 0), (4, 0), (4, 3), (1, 3)]
  expect ["■A1", "■A2", "■A3", "●p1"].all(label => screen.contains(label))
}

test "an unfinished polygon isn't closed early, or lost by quitting" {
  expect screen_after("vlv\r").contains("needs three corners")
  expect after("vlvq").0.mode is :drawing
  expect after("vlv\x1bq").0.mode is :quitting
}

test "f brings the whole drawing into sight" {
  screen = screen_after(" g-1e18 1e18\r g1e18 -1e18\r g5e17 5e17\rf")
  expect ["p1", "p2", "p3"].all(label => screen.contains(label))
}
