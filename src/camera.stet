// Which part of the grid is on the screen, and how large it's drawn.
//
// The screen shows *marks*, which are the grid points whose coordinates are multiples of the zoom's
// step. A cell is twice as tall as it's wide, so marks are twice as many columns apart as rows.
import ./geometry { Extent, Point }

// 0 is the closest. From 1 on, the steps are 1, 2, 5, 10, 20 and so on, up to half the grid.
type Zoom = Int where 0 <= it <= 55

// The columns and rows that the grid is drawn in.
pub data Area { columns: Size, rows: Size }

pub type Camera {
  focus: Point = geometry.origin,
  zoom: Zoom = 0,
  pub readonly area: Area,
  // What `fit` was last given. It's fitted again after a resize, until the camera moves or settles.
  fitted: Extent? = none,
}

pub fn Camera.new() -> Camera { Camera { area: Area { columns: 0, rows: 0 } } }

// The distance on the grid between neighboring marks.
pub fn Camera.step(self) -> Int {
  if @zoom == 0 { return 1 }
  [1, 2, 5][(@zoom - 1) % 3] * 10.pow((@zoom - 1) / 3)
}

pub fn Camera.rows_per_mark(self) -> Int {
  if @zoom == 0 { 2 } else { 1 }
}

// The coordinates of the mark in the middle of the area.
pub fn Camera.middle_mark(self) -> (Int, Int) {
  step = @step()
  (@focus.x.floor_div(step) * step, @focus.y.floor_div(step) * step)
}

pub fn Camera.middle_cell(self) -> (Int, Int) { (@area.columns / 2, @area.rows / 2) }

// Returns the column and row that show a place, or none if it's out of sight.
pub fn Camera.cell_of(self, x: i128, y: i128) -> (Int, Int)? {
  (middle_x, middle_y) = @middle_mark()
  (middle_column, middle_row) = @middle_cell()
  column = middle_column + rounded((x - middle_x) * 2 * @rows_per_mark(), @step())
  row = middle_row + rounded((middle_y - y) * @rows_per_mark(), @step())
  if not (0 <= column < @area.columns and 0 <= row < @area.rows) { return none }
  (Int(column), Int(row))
}

// Divides by a positive number, and rounds to the nearest whole one.
pub fn rounded(number: i128, divisor: i128) -> i128 {
  (2 * number + divisor).floor_div(2 * divisor)
}

pub fn Camera.zoom_in(edit self, pen: Point) { @zoom_to(@zoom - 1, pen) }
pub fn Camera.zoom_out(edit self, pen: Point) { @zoom_to(@zoom + 1, pen) }

fn Camera.zoom_to(edit self, zoom: Int, pen: Point) {
  @zoom = Zoom.of(zoom) else return
  @center(pen)
}

fn Camera.center(edit self, pen: Point) { (@focus, @fitted) = (pen, none) }

// Keeps the zoom as it is through a resize.
pub fn Camera.settle(edit self) { @fitted = none }

// Chooses the closest zoom that shows all of these places.
pub fn Camera.fit(edit self, places: [Point]) {
  box = Extent.around(places) else return
  @fitted = box
  @focus = Point { x: (box.low.x + box.high.x) / 2, y: (box.low.y + box.high.y) / 2 }
  @zoom = 0
  while [box.low, box.high].any(corner => not @has_room_to_label(corner)) {
    @zoom = Zoom.of(@zoom + 1) else return
  }
}

const label_columns = 4

fn Camera.has_room_to_label(self, place: Point) -> Bool {
  @cell_of(place.x, place.y) is some((column, _)) and column + label_columns < @area.columns
}

// Takes on the area's size, and centers the pen again if it has left the area.
pub fn Camera.follow(edit self, pen: Point, area: Area) {
  if area != @area {
    @area = area
    if @fitted is some(box) { @fit([box.low, box.high]) }
  }

  if area.columns > 0 and area.rows > 0 and @cell_of(pen.x, pen.y) is none { @center(pen) }
}

test "the pen is in sight at every zoom" (pen: Point, zoom: Zoom) {
  var camera = Camera { ..Camera.new(), zoom }
  camera.follow(pen, Area { columns: 9, rows: 5 })
  expect camera.cell_of(pen.x, pen.y) is not none
}

test "the steps are round numbers, and zooming stops at both ends" {
  var camera = Camera.new(), steps = List<Int>()
  camera.zoom_in(geometry.origin)
  for _ in 0..60 {
    steps.push(camera.step())
    camera.zoom_out(geometry.origin)
  }

  expect steps[..6] == [1, 1, 2, 5, 10, 20] and steps[59] == geometry.grid_edge
}
