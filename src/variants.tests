import ./coincidences
import ./geometry { Coordinate, grid_edge }
import ./promises { Promise }
import ./samples { Crowded, Sliver, points, polygon }

fn varied(drawing: Drawing, variation: Variation, limits: Limits) -> Drawing? {
  variant_of(drawing, variation, limits)?.drawing
}

test "each variation of a triangle" {
  drawing = Drawing { polygons: [polygon([(1, 1), (4, 1), (1, 3)])] }
  expected: List<List<(Coordinate, Coordinate)>> = [
    [(0, 2), (9, 2), (0, 8)],
    [(7, 8), (10, 8), (7, 10)],
    [(0, 0), (3, 0), (0, 2)],
    [(9, 1), (9, 3), (6, 1)],
    [(1, 9), (1, 7), (4, 9)],
    [(1, 1), (3, 1), (1, 4)],
  ]

  for i, variation in Variation.all {
    expect varied(drawing, variation, Limits { low: 0, high: 10 })
      == Drawing { polygons: [polygon(expected[i])] }
  }
}

test "there's no enlargement of one place, or of what fills over half the limits" {
  limits = Limits { low: 0, high: 9 }
  expect varied(Drawing { points: points([(3, 3), (3, 3)]) }, :enlarged, limits) is none
  expect varied(Drawing { points: points([(0, 0), (0, 5)]) }, :enlarged, limits) is none
}

// Describes the coincidences in a way that doesn't depend on the order of anything. With
// `is_reversed`, corners get the numbers that they had before the reflection.
fn summary(drawing: Drawing, is_reversed: Bool) -> List<Text> {
  lines = coincidences.find_all(drawing).map(found => {
    (vertices, edges) = found.members()
    vertex_names = vertices.map(vertex => match vertex {
      :point(_) => vertex.label()
      :corner(shape, index) => corner_name(drawing, shape, index, is_reversed)
    })

    edge_names = edges.map(edge => {
      [edge.from, edge.to]
        .map(end => corner_name(drawing, edge.polygon, end, is_reversed))
        .sorted()
        .join("-")
    })

    "{found.label().cut(':').0} {vertex_names.sorted()} {edge_names.sorted()}"
  })

  lines.sorted()
}

fn corner_name(drawing: Drawing, shape: Size, index: Size, is_reversed: Bool) -> Text {
  size = drawing.polygons[shape].corners.size
  "{shape}.{if is_reversed { (size - index) % size } else { index }}"
}

test "a variant has its original's coincidences, and keeps and breaks the same promises" (
  crowded: Crowded,
) {
  drawing = crowded.drawing()
  for limits in [Limits { low: -2, high: 11 }, Limits { low: -grid_edge, high: grid_edge }] {
    for variation in Variation.all {
      variant = variant_of(drawing, variation, limits) else continue
      expect summary(variant.drawing, variant.transform.mirror is not :unreflected)
        == summary(drawing, false)
      for promise in Promise.all {
        expect (promises.breach(promise, variant.drawing) is none)
          == (promises.breach(promise, drawing) is none)
      }
    }
  }
}

test "a sliver's variants have its coincidences, and its near misses still miss" (sliver: Sliver) {
  drawing = sliver.drawing()
  for variation in Variation.all {
    variant =
      variant_of(drawing, variation, Limits { low: -grid_edge, high: grid_edge }) else continue
    expect summary(variant.drawing, variant.transform.mirror is not :unreflected)
      == summary(drawing, false)
  }
}

test "no variation overflows" (places: List<Point>, variation: Variation) {
  _ = variant_of(Drawing { points: places }, variation, Limits { low: -grid_edge, high: grid_edge })
}
