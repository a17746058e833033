import ./samples { points, polygon }

test "each layout writes what it has room for, and refuses the rest" {
  shape = Drawing { polygons: [polygon([(0, 0), (4, 0), (0, -3)])] }
  loose = Drawing { points: points([(7, 8)]) }
  both = Drawing { ..shape, points: loose.points }
  corners = "3\n0 0\n4 0\n0 -3\n"

  expect Layout.polygons_and_points.file_text(both) == "1\n{corners}1\n7 8\n"
  expect Layout.polygons_and_points.file_text(loose) == "0\n1\n7 8\n"
  expect Layout.polygon_and_points.file_text(shape) == "{corners}0\n"
  expect Layout.polygons.file_text(shape) == "1\n{corners}"
  expect Layout.polygon.file_text(shape) == corners
  expect Layout.points.file_text(loose) == "1\n7 8\n"

  expect each(Layout.polygons, Layout.polygon, Layout.points).mismatch(both) is not none
  expect Layout.polygon_and_points.mismatch(loose) is not none
  expect Layout.polygon.mismatch(Drawing { polygons: shape.polygons + shape.polygons }) is not none
}
