import ./drawing { Polygon }
import ./samples { points, polygon }

test "each layout writes what it has room for, and refuses the rest" {
  shape = Drawing { polygons: [polygon([(0, 0), (4, 0), (0, -3)])] }
  loose = Drawing { points: points([(7, 8)]) }
  both = Drawing { ..shape, points: loose.points }
  corners = "3\n0 0\n4 0\n0 -3\n"

  expect Layout.polygons_and_points.file_text(both) == "1\n{corners}1\n7 8\n"
  expect Layout.polygons_and_points.file_text(loose) == "0\n1\n7 8\n"
  expect Layout.polygon_and_points.file_text(shape) == "{corners}0\n"
  expect Layout.polygons.file_text(shape) == "1\n{corners}"
  expect Layout.polygon.file_text(shape) == corners
  expect Layout.points.file_text(loose) == "1\n7 8\n"

  expect each(Layout.polygons, Layout.polygon, Layout.points).mismatch(both) is not none
  expect Layout.polygon_and_points.mismatch(loose) is not none
  expect Layout.polygon.mismatch(Drawing { polygons: shape.polygons + shape.polygons }) is not none
}

fn read_places(edit numbers: Deque<Int>) -> List<Point> {
  List.filled_by(Size(next(edit numbers)), _ => {
    x = next(edit numbers)
    Point { x, y: next(edit numbers) }
  })
}

fn next(edit numbers: Deque<Int>) -> Int { numbers.pop_front() else panic("the file ends early") }

test "a contestant's program reads back just what was drawn" (drawn: Drawing, shape: Polygon) {
  (layout, drawing) = each(
    (Layout.polygons_and_points, drawn),
    (Layout.polygon_and_points, Drawing { ..drawn, polygons: [shape] }),
    (Layout.polygons, Drawing { polygons: drawn.polygons }),
    (Layout.polygon, Drawing { polygons: [shape] }),
    (Layout.points, Drawing { points: drawn.points }),
  )

  var numbers = Deque<Int>(), seen = Drawing {}
  for word in layout.file_text(drawing).words() {
    numbers.push_back(word.to_int() else panic("it isn't a number"))
  }

  polygon_count = match layout {
    :polygons_and_points | :polygons => next(edit numbers)
    :polygon_and_points | :polygon => 1
    :points => 0
  }

  for _ in 0..polygon_count {
    seen.polygons.push(Polygon { corners: read_places(edit numbers) })
  }

  if layout is not :polygons | :polygon { seen.points = read_places(edit numbers) }
  expect seen == drawing and numbers.size == 0
}
