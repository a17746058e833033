import ./camera { Area }
import ./geometry { Point, grid_edge, origin }

fn picture(camera: Camera, segment: Segment, stroke: Stroke = :between_ends) -> Text {
  var layer = Layer.new(camera), frame = Frame.new((camera.area.columns, camera.area.rows))
  layer.add_segment(segment, stroke)
  layer.paint(edit frame, Style {})
  frame.text()
}

fn small_camera() -> Camera {
  var camera = Camera.new()
  camera.follow(origin, Area { columns: 12, rows: 6 })
  camera
}

fn diagonal(reach: geometry.Coordinate) -> Segment {
  Segment { from: Point { x: -reach, y: -reach }, to: Point { x: reach, y: reach } }
}

test "a diagonal of the whole grid looks like a short one from close up" {
  expect picture(small_camera(), diagonal(grid_edge)) == picture(small_camera(), diagonal(5))
  expect not picture(small_camera(), diagonal(5)).is_blank()
}

test "any segment can be drawn at any zoom" (segment: Segment, stroke: Stroke, zooms: u8) {
  var camera = small_camera()
  for _ in 0..zooms % 64 { camera.zoom_out(segment.from) }
  _ = picture(camera, segment, stroke)
}
