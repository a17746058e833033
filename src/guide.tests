import ./geometry { Coordinate, grid_edge, origin }
import ./samples { whole_grid }

fn guide_to(x: Coordinate, y: Coordinate) -> Guide {
  Guide.through(origin, Point { x, y }) else panic("it isn't the origin")
}

test "the pen steps along the line, and along the tracks beside it" {
  guide = guide_to(10, 6)
  expect guide.jump(origin, 0, :forward, whole_grid) == Point { x: 5, y: 3 }
  expect guide.jump(origin, 0, :backward, whole_grid) == Point { x: -5, y: -3 }
  expect guide.jump(origin, 1, :forward, whole_grid) == Point { x: 3, y: 2 }
  expect guide.jump(origin, -1, :forward, whole_grid) == Point { x: 2, y: 1 }
}

test "neighboring Fibonacci numbers, which take Euclid longest, barely miss" {
  guide = guide_to(679_891_637_638_612_258, 420_196_140_727_489_673)
  expect guide.jump(origin, 1, :forward, whole_grid)
    == Point { x: 420_196_140_727_489_673, y: 259_695_496_911_122_585 }
}

test "no jump overflows" (from: Point, to: Point, pen: Point, limits: Limits, heading: Heading) {
  guide = Guide.through(from, to) else return
  track = each(-1, 0, 1)
  if guide.jump(pen, track, heading, limits) is some(found) {
    expect guide.track_of(found) == track
  }
}

test "no jump overflows at the grid's corners" {
  ends: List<Coordinate> = [-grid_edge, 1 - grid_edge, 0, grid_edge - 1, grid_edge]
  places = ends.flat_map(x => ends.map(y => Point { x, y }))
  (track, heading) = (each(-1, 0, 1), each(Heading.all))
  for from in places {
    for to in places {
      guide = Guide.through(from, to) else continue
      for pen in places {
        found = guide.jump(pen, track, heading, whole_grid) else continue
        expect guide.track_of(found) == track
      }
    }
  }
}
