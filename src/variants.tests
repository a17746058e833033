import ./coincidences
import ./geometry { Coordinate, grid_edge }
import ./near_misses
import ./promises { Promise }
import ./samples { Crowded, Sliver, grazed, points, polygon, whole_grid }

fn varied(drawing: Drawing, variation: Variation, limits: Limits) -> Drawing? {
  variant_of(drawing, variation, limits)?.drawing
}

test "each variation of a triangle" {
  drawing = Drawing { polygons: [polygon([(1, 1), (4, 1), (1, 3)])] }
  expected: List<List<(Coordinate, Coordinate)>> = [
    [(0, 2), (9, 2), (0, 8)],
    [(7, 8), (10, 8), (7, 10)],
    [(0, 0), (3, 0), (0, 2)],
    [(9, 1), (9, 3), (6, 1)],
    [(1, 9), (1, 7), (4, 9)],
    [(1, 1), (3, 1), (1, 4)],
    [(3, 3), (9, 6), (1, 3)],
    [(0, 8), (9, 2), (4, 6)],
  ]

  for i, variation in Variation.all {
    expect varied(drawing, variation, Limits { low: 0, high: 10 })
      == Drawing { polygons: [polygon(expected[i])] }
  }
}

test "there's no enlargement of one place, or of what fills over half the limits" {
  limits = Limits { low: 0, high: 9 }
  expect varied(Drawing { points: points([(3, 3), (3, 3)]) }, :enlarged, limits) is none
  expect varied(Drawing { points: points([(0, 0), (0, 5)]) }, :enlarged, limits) is none
}

fn places_of(drawing: Drawing, variation: Variation, limits: Limits) -> List<Point>? {
  varied(drawing, variation, limits)?.places()
}

test "a sheared variant is centered, and keeps the order of its corners and points" {
  (drawing, limits) = (grazed(), Limits { low: -100, high: 100 })
  expect places_of(drawing, :sheared_rising, limits)
    == points([(31, 28), (97, 90), (-97, -91), (64, 59), (80, 74)])
  expect places_of(drawing, :sheared_falling, limits)
    == points([(-93, 85), (93, -85), (-40, 37), (0, 0), (35, -32)])

  in_line = Drawing { points: points([(0, 0), (1, 1), (3, 3)]) }
  expect places_of(in_line, :sheared_falling, Limits { low: 0, high: 10 })
    == points([(0, 6), (3, 5), (9, 3)])
}

test "the least triangle is sheared across the whole grid, wherever it was" {
  (x, y) = each((0, 0), (grid_edge - 1, -grid_edge), (-grid_edge, -grid_edge))
  drawing = Drawing { polygons: [polygon([(x, y), (x + 1, y), (x, y + 1)])] }
  far = grid_edge
  expect places_of(drawing, :sheared_rising, whole_grid)
    == points([(-1, -1), (far - 1, far - 2), (-far, 1 - far)])
  expect places_of(drawing, :sheared_falling, whole_grid)
    == points([(-far, far - 1), (far, -far), (far - 1, 1 - far)])
}

// Describes the coincidences in a way that doesn't depend on the order of anything. With
// `is_reversed`, corners get the numbers that they had before the reflection.
fn summary(drawing: Drawing, is_reversed: Bool) -> List<Text> {
  lines = coincidences.find_all(drawing).map(found => {
    (vertices, edges) = found.members()
    vertex_names = vertices.map(vertex => match vertex {
      :point(_) => vertex.label()
      :corner(shape, index) => corner_name(drawing, shape, index, is_reversed)
    })

    edge_names = edges.map(edge => {
      [edge.from, edge.to]
        .map(end => corner_name(drawing, edge.polygon, end, is_reversed))
        .sorted()
        .join("-")
    })

    "{found.label().cut(':').0} {vertex_names.sorted()} {edge_names.sorted()}"
  })

  lines.sorted()
}

fn corner_name(drawing: Drawing, shape: Size, index: Size, is_reversed: Bool) -> Text {
  size = drawing.polygons[shape].corners.size
  "{shape}.{if is_reversed { (size - index) % size } else { index }}"
}

test "a variant has its original's coincidences, and keeps and breaks the same promises" (
  crowded: Crowded,
) {
  drawing = crowded.drawing()
  for limits in [Limits { low: -2, high: 11 }, whole_grid] {
    for variation in Variation.all {
      variant = variant_of(drawing, variation, limits) else continue
      expect summary(variant.drawing, variant.transform.warp.reflects()) == summary(drawing, false)
      for promise in Promise.all {
        // A shear changes which edges are slanted. export.tests checks what's done about that.
        if promise is :rectilinear and variation.is_shear() { continue }
        expect (promises.breach(promise, variant.drawing) is none)
          == (promises.breach(promise, drawing) is none)
      }
    }
  }
}

test "a sliver's variants have its coincidences, and no others" (sliver: Sliver) {
  drawing = sliver.drawing()
  for variation in Variation.all {
    variant = variant_of(drawing, variation, whole_grid) else continue
    expect summary(variant.drawing, variant.transform.warp.reflects()) == summary(drawing, false)
  }
}

// Names the near misses as `summary` names the coincidences.
fn miss_summary(drawing: Drawing, is_reversed: Bool) -> List<Text> {
  lines = near_misses.find_all(drawing).map(miss => {
    vertex = match miss.vertex {
      :point(_) => miss.vertex.label()
      :corner(shape, index) => corner_name(drawing, shape, index, is_reversed)
    }

    start = if is_reversed { miss.edge.to } else { miss.edge.from }
    "{vertex} {miss.side.name} {corner_name(drawing, miss.edge.polygon, start, is_reversed)}"
  })

  lines.sorted()
}

test "an enlargement has no near misses, and each other variant has its original's" (
  sliver: Sliver,
) {
  for drawing in [sliver.crowded.drawing(), sliver.drawing()] {
    for variation in Variation.all {
      variant = variant_of(drawing, variation, whole_grid) else continue
      expect miss_summary(variant.drawing, variant.transform.warp.reflects())
        == if variation is :enlarged { [] } else { miss_summary(drawing, false) }
    }
  }
}

test "no variation overflows" (places: List<Point>, variation: Variation) {
  _ = variant_of(Drawing { points: places }, variation, whole_grid)
}
