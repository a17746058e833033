// Paints the grid and what's on it.
import extra/tui { Frame, Style }
import ./app { App }
import ./camera { Camera }
import ./dots { Layer, Stroke }
import ./drawing { Drawing, Edge, Vertex }
import ./geometry { Limits, Point, Segment }

const polygon_style = Style { color: :cyan }
const point_style = Style { color: :green }
const highlight_style = Style { color: :yellow, bold: true }
const line_style = Style { color: :blue }
const unfinished_style = Style { color: :magenta }

pub fn paint(edit frame: Frame, app: App) {
  paint_marks(edit frame, app.camera, app.rules().limits)
  paint_line(edit frame, app)
  var drawing = copy app.drawing()
  if app.gesture is :carrying(vertex) { drawing.move(vertex, app.pen) }
  edges = drawing.edges().map(edge => drawing.segment_of(edge))
  paint_segments(edit frame, app.camera, edges, polygon_style)
  if app.gesture is :outlining(corners) { paint_outline(edit frame, app.camera, corners, app.pen) }
  if app.chosen_edge() is some(edge) {
    paint_segments(edit frame, app.camera, [drawing.segment_of(edge)], line_style)
  }

  // Highlighted edges are painted before the vertices, or they'd cover their names.
  (lit_vertices, lit_edges) = highlighted(app)
  lit_segments = lit_edges.map(edge => drawing.segment_of(edge))
  paint_segments(edit frame, app.camera, lit_segments, highlight_style)

  for (pin, glyph) in [(app.line_start, "a"), (app.line_end, "b")] {
    paint_glyph(edit frame, app.camera, pin else continue, glyph, Style {
      ..line_style,
      bold: true,
    })
  }

  paint_vertices(edit frame, app.camera, drawing)
  for vertex in lit_vertices {
    paint_glyph(edit frame, app.camera, drawing.place_of(vertex), "◆", highlight_style)
  }

  pen_glyph = if app.vertex_at_pen() is not none { "●" } else { "+" }
  paint_glyph(edit frame, app.camera, app.pen, pen_glyph, Style { reverse: true, bold: true })
}

fn paint_segments(
  edit frame: Frame,
  camera: Camera,
  segments: [Segment],
  style: Style,
  stroke: Stroke = :between_ends,
) {
  var layer = Layer.new(camera)
  for segment in segments { layer.add_segment(segment, stroke) }
  layer.paint(edit frame, style)
}

fn paint_line(edit frame: Frame, app: App) {
  line = app.line() else return
  paint_segments(
    edit frame,
    app.camera,
    [Segment { from: line.from, to: line.to }],
    line_style,
    :dotted_and_endless,
  )
}

fn highlighted(app: App) -> (List<Vertex>, List<Edge>) {
  :browsing(selected) = app.mode else return ([], [])
  app.findings.members_at(selected)
}

// Paints an unfinished polygon, whose last edge follows the pen.
fn paint_outline(edit frame: Frame, camera: Camera, corners: [Point], pen: Point) {
  segments =
    List.filled_by(corners.size, i => Segment { from: corners[i], to: corners.get(i + 1) else pen })
  paint_segments(edit frame, camera, segments, unfinished_style)
  for corner in corners {
    paint_glyph(edit frame, camera, corner, "□", unfinished_style)
  }
}

// A cell that holds several vertices shows a ring. A label is left out if it would cover a vertex
// or another label.
fn paint_vertices(edit frame: Frame, camera: Camera, drawing: Drawing) {
  var by_cell = Map<(Int, Int), List<Vertex>>()
  for vertex in drawing.vertices() {
    place = drawing.place_of(vertex)
    by_cell.get_or_insert(camera.cell_of(place.x, place.y) else continue, []).push(vertex)
  }

  var used = Set.of(by_cell.keys())
  for (column, row), vertices in by_cell {
    (glyph, style) = match vertices[0] {
      :point(_) => ("●", point_style)
      :corner(_, _) => ("■", polygon_style)
    }

    frame.put(column, row, if vertices.size > 1 { "◎" } else { glyph }, Style {
      ..style,
      bold: true,
    })

    label = vertices[0].label() + if vertices.size > 1 { "+" } else { "" }
    cells = List.filled_by(label.size, i => (column + 1 + i, row))
    if cells.any(cell => used.has(cell)) or column + label.size >= frame.columns { continue }
    used.extend(cells)
    frame.put(column + 1, row, label, style)
  }
}

fn paint_glyph(edit frame: Frame, camera: Camera, place: Point, glyph: Str, style: Style) {
  (column, row) = camera.cell_of(place.x, place.y) else return
  frame.put(column, row, glyph, style)
}

// Marks stop at the limits, which shows where those are.
fn paint_marks(edit frame: Frame, camera: Camera, limits: Limits) {
  (middle_x, middle_y) = camera.middle_mark()
  (middle_column, middle_row) = camera.middle_cell()
  across = middle_column / 2 / camera.rows_per_mark()
  up = middle_row / camera.rows_per_mark()
  step = i128(camera.step())
  for i in -across..=across {
    for j in -up..=up {
      mark = Point.at(middle_x + i * step, middle_y + j * step) else continue
      if not limits.has(mark) { continue }

      // Marks on every row would drown the lines, so then only every other one is shown.
      is_odd = mark.x % (2 * step) != 0 or mark.y % (2 * step) != 0
      if is_odd and camera.rows_per_mark() == 1 { continue }
      paint_glyph(edit frame, camera, mark, mark_glyph(mark.x == 0, mark.y == 0), Style {
        dim: true,
      })
    }
  }
}

table mark_glyph(is_on_y_axis: Bool, is_on_x_axis: Bool) -> Str {
  true  | true  => "┼"
  true  | false => "╎"
  false | true  => "╌"
  false | false => "·"
}
