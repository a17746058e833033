// Paints the grid and what's on it.
import extra/tui { Frame, Style }
import ./app { App }
import ./camera { Camera }
import ./geometry { Point }

pub fn paint(edit frame: Frame, app: App) {
  paint_marks(edit frame, app.camera)
  paint_glyph(edit frame, app.camera, app.pen, "+", Style { reverse: true, bold: true })
}

fn paint_glyph(edit frame: Frame, camera: Camera, place: Point, glyph: Str, style: Style) {
  (column, row) = camera.cell_of(place.x, place.y) else return
  frame.put(column, row, glyph, style)
}

fn paint_marks(edit frame: Frame, camera: Camera) {
  (middle_x, middle_y) = camera.middle_mark()
  (middle_column, middle_row) = camera.middle_cell()
  across = middle_column / 2 / camera.rows_per_mark()
  up = middle_row / camera.rows_per_mark()
  step = i128(camera.step())
  for i in -across..=across {
    for j in -up..=up {
      mark = Point.at(middle_x + i * step, middle_y + j * step) else continue
      paint_glyph(edit frame, camera, mark, mark_glyph(mark.x == 0, mark.y == 0), Style {
        dim: true,
      })
    }
  }
}

table mark_glyph(is_on_y_axis: Bool, is_on_x_axis: Bool) -> Str {
  true  | true  => "┼"
  true  | false => "╎"
  false | true  => "╌"
  false | false => "·"
}
