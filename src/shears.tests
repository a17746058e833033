import ./geometry { grid_edge }
import ./samples { Crowded, points, whole_grid }

fn factors(places: [Point], limits: Limits) -> List<Int?> {
  Diagonal.all.map(diagonal => largest(diagonal, places, limits)?.factor)
}

test "the factor can be nearly twice as large as the grid is wide" {
  expect factors(points([(0, 0), (1, 0), (0, 1)]), whole_grid) == [grid_edge - 1, 2 * grid_edge - 1]
  expect factors(points([(-grid_edge, -grid_edge), (grid_edge - 1, grid_edge)]), whole_grid)
    == [4 * grid_edge - 1, none]
}

test "places on one diagonal have no largest shear along it" {
  limits = Limits { low: 0, high: 10 }
  expect factors(points([(0, 0), (1, 1), (3, 3)]), limits) == [none, 1]
  expect factors(points([(4, 4), (4, 4)]), limits) == [none, none]
  expect Diagonal.all.filter(diagonal => diagonal.has_all(points([(0, 5), (2, 3)]))) == [:falling]
}

// Shears every place, and measures the result.
fn fits_in_model(diagonal: Diagonal, k: Int, places: [Point], room: Int) -> Bool {
  images = places.map(at => match diagonal {
    :rising => (at.x + k * (at.x - at.y), at.y + k * (at.x - at.y))
    :falling => (at.x + k * (at.x + at.y), at.y - k * (at.x + at.y))
  })

  images.all(a => images.all(b => a.0 - b.0 <= room and a.1 - b.1 <= room))
}

test "the factor is the last that fits, when each is tried" (crowded: Crowded, spare: u8) {
  (places, limits) = (crowded.drawing().places(), Limits { low: -2, high: 2 + spare % 40 })
  for diagonal in Diagonal.all {
    fitting = List
      .filled_by(100, i => i + 1)
      .filter(k => fits_in_model(diagonal, k, places, limits.high - limits.low))
    expect diagonal.has_all(places) == (fitting.size == 100)
    expect largest(diagonal, places, limits)?.factor
      == if fitting.size == 100 { none } else { fitting.last() }
  }
}
