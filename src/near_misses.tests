import big { Integer }
import ./drawing { Polygon }
import ./geometry { Point, grid_edge }
import ./samples { Crowded, Sliver, grazed, points, polygon, square }

fn labels(drawing: Drawing) -> List<Text> { find_all(drawing).map(miss => miss.label()) }

test "a point beside an edge is a near miss, and one on it or further off isn't" {
  expect labels(grazed()) == ["Near miss: p2 right of A1-A2"]
  expect labels(Drawing { ..grazed(), points: points([(5, 3), (7, 3)]) }) == []
}

test "the line counts beyond the edge's ends" {
  polygons = [polygon([(0, 0), (4, 0), (0, 4)])]
  expect labels(Drawing { polygons, points: points([(9, 1), (2, -2)]) })
    == ["Near miss: p1 left of A1-A2"]
}

test "a polygon's own corners count" {
  expect labels(Drawing { polygons: [polygon([(0, 0), (1, 0), (0, 1)])] })
    == ["Near miss: A3 left of A1-A2", "Near miss: A1 left of A2-A3", "Near miss: A2 left of A3-A1"]
}

test "the least miss is told from the next, across half of the grid" {
  drawing = Drawing {
    polygons: [polygon([(0, 0), (grid_edge, grid_edge - 1), (0, grid_edge)])],
    points: points([(1, 1), (grid_edge - 1, grid_edge - 2), (2, 2)]),
  }

  expect labels(drawing) == [
    "Near miss: p1 left of A1-A2",
    "Near miss: p2 right of A1-A2",
    "Near miss: p1 left of A3-A1",
  ]
}

test "it takes an edge that has a length" {
  expect labels(Drawing { points: points([(0, 0), (1, 1), (3, 3), (0, 1)]) }) == []
  expect labels(Drawing { polygons: [square(0, 0)], points: points([(0, 1), (1, 0)]) }) == []
  expect labels(Drawing { polygons: [square(0, 10)] }) == []
}

// A slow model, whose numbers have no limit. The cross products of grid points with an edge are
// just the multiples of the greatest common divisor of its width and its height.
fn modeled_labels(drawing: Drawing) -> List<Text> {
  var named = List<(Text, Point)>(), found = List<Text>()
  for number, shape in drawing.polygons {
    for i, corner in shape.corners { named.push(("{Char(u8('A' + number))}{i + 1}", corner)) }
  }

  for i, point in drawing.points { named.push(("p{i + 1}", point)) }

  for number, shape in drawing.polygons {
    for i, from in shape.corners {
      (letter, next) = (Char(u8('A' + number)), (i + 1) % shape.corners.size)
      (across, up) = (shape.corners[next].x - from.x, shape.corners[next].y - from.y)
      for (name, place) in named {
        area = Integer.from_int(across)
          .mul_int(place.y - from.y)
          .sub(Integer.from_int(up).mul_int(place.x - from.x))
        if area.is_zero() or area.abs() != Integer.from_int(across.gcd(up)) { continue }
        side = if area.sign() > 0 { "left" } else { "right" }
        found.push("Near miss: {name} {side} of {letter}{i + 1}-{letter}{next + 1}")
      }
    }
  }

  found
}

test "the list is the same as the model's, in the same order" (crowded: Crowded, sliver: Sliver) {
  for drawing in [crowded.drawing(), sliver.drawing()] {
    expect labels(drawing) == modeled_labels(drawing)
  }
}

test "it's the same at the grid's corners" {
  ends = [-grid_edge, 1 - grid_edge, 0, 1, grid_edge - 1, grid_edge]
  places = ends.flat_map(x => ends.map(y => Point { x, y }))
  for from in places {
    drawing = Drawing { polygons: [Polygon { corners: places.flat_map(to => [from, to]) }] }
    expect labels(drawing) == modeled_labels(drawing)
  }
}
