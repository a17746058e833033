import ./geometry { Coordinate, grid_edge }
import ./samples { polygon, square }

test "a polygon that touches itself in any way isn't simple" {
  expect find_tangle(square(0, 4)) is none
  expect find_tangle(polygon([(0, 0), (2, 0), (4, 0), (0, 4)])) is none
  expect find_tangle(polygon([(0, 0), (4, 4), (4, 0), (0, 4)])) == :contact(0, 2)
  expect find_tangle(polygon([(0, 0), (4, 0), (4, 4), (2, 0), (0, 4)])) == :contact(0, 2)
  expect find_tangle(polygon([(0, 0), (4, 0), (2, 0)])) == :contact(0, 1)
  expect find_tangle(polygon([(1, 1), (1, 1), (1, 1)])) == :no_length(0)
}

test "the smallest dent in the largest polygon is found" {
  bulge: Coordinate = each(-1, 0, 1)
  shape = polygon([(-grid_edge, 0), (0, -bulge), (grid_edge, 0), (0, grid_edge)])
  expect (find_dent(shape) is none) == (bulge >= 0)
  expect (find_dent(shape.reversed()) is none) == (bulge >= 0)
  expect find_flat_corner(shape) == if bulge == 0 { 1 } else { none }
}

test "an area that's too large for an i128 still has a sign" {
  laps = Polygon {
    corners: List.filled(100, square(-grid_edge, grid_edge)).flat_map(lap => lap.corners),
  }

  expect winding(laps) == 1 and winding(laps.reversed()) == -1
}

test "a ray through corners and along edges doesn't confuse inside with outside" {
  crown = polygon([(0, 0), (8, 0), (8, 4), (6, 2), (5, 2), (4, 4), (2, 2), (0, 4)])
  rows = [3, 2, 1, 0].map(y => {
    List.filled_by(10, x => if encloses(crown, Point { x: x - 1, y }) { "#" } else { "." }).join("")
  })

  expect rows == [".....#....", "..#.##..#.", "..#######.", ".........."]
}

test "polygons that touch or nest aren't disjoint" {
  expect find_clash(square(0, 4), square(5, 6)) is none
  expect find_clash(square(0, 4), square(4, 6)) == :edges_meet(1, 0)
  expect find_clash(square(0, 4), square(1, 2)) == :second_is_inside
  expect find_clash(square(1, 2), square(0, 4)) == :first_is_inside
}
