fn segment(x1: Coordinate, y1: Coordinate, x2: Coordinate, y2: Coordinate) -> Segment {
  Segment { from: Point { x: x1, y: y1 }, to: Point { x: x2, y: y2 } }
}

test "a miss that no float could see is still a miss" {
  long = segment(-grid_edge, -grid_edge, grid_edge, grid_edge - 1)
  near = Point { x: grid_edge - 1, y: grid_edge - 2 }
  expect turn(long.from, long.to, near) == -1 and not long.has(near)
  expect segment(-grid_edge, -grid_edge, grid_edge, grid_edge).has(origin)
}

test "diagonals of the whole grid cross" {
  rising = segment(-grid_edge, -grid_edge, grid_edge, grid_edge)
  expect rising.crosses(segment(-grid_edge, grid_edge, grid_edge, -grid_edge))
}

type Small = Int where 0 <= it <= 3

// Lists the segment's spots on a grid that's `fine` times finer. Two segments within 0..=3 can only
// meet at a fraction whose denominator is at most 18, so the test tries each of those.
fn spots(of: Segment, fine: Int) -> List<(Int, Int)> {
  List.filled_by(
    fine + 1,
    part => (
      of.from.x * fine + part * (of.to.x - of.from.x),
      of.from.y * fine + part * (of.to.y - of.from.y),
    ),
  )
}

test "contacts agree with walking along both segments" (x: [Small; 4], y: [Small; 4]) {
  (a, b) = (segment(x[0], y[0], x[1], y[1]), segment(x[2], y[2], x[3], y[3]))
  var most_shared = 0
  for fine in 1..=18 {
    along_b = spots(b, fine)
    most_shared = max(most_shared, Set.of(spots(a, fine)).count(spot => along_b.has(spot)))
  }

  has_touching_end = [a.from, a.to].any(end => b.has(end)) or [b.from, b.to].any(end => a.has(end))
  expect a.meets(b) == (most_shared > 0)
  expect a.overlaps(b) == (most_shared > 1)
  expect a.crosses(b) == (most_shared == 1 and not has_touching_end)
}
