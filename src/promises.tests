import ./coincidences
import ./samples { Crowded, points, polygon, square }

fn breach_by(promise: Promise, shapes: [Polygon], loose: [Point] = []) -> Text? {
  breach(promise, Drawing { polygons: copy shapes, points: copy loose })
}

test "each breach says where it is" {
  flat = polygon([(0, 0), (2, 0), (4, 0), (0, 4)])
  dart = polygon([(0, 0), (4, 0), (1, 1), (0, 4)])
  expect breach_by(:distinct, [flat], points([(4, 0)])) == "A3 p1 are in one place"
  expect breach_by(:no_three_in_line, [flat]) == "A1 A2 A3 are in line"
  expect breach_by(:simple, [polygon([(0, 0), (4, 4), (4, 0), (0, 4)])]) == "A1-A2 meets A3-A4"
  expect breach_by(:convex, [flat, dart]) == "B4 is beyond B2-B3"
  expect breach_by(:strictly_convex, [flat]) == "A2 is flat"
  expect breach_by(:counterclockwise, [flat, flat.reversed()]) == "B runs the other way"
  expect breach_by(:clockwise, [flat]) == "A runs the other way"
  expect breach_by(:disjoint, [square(0, 9), square(1, 2)]) == "B is inside A"
  expect breach_by(:points_off_edges, [flat], points([(1, 1), (2, 2)])) == "p2 is on A3-A4"
  expect breach_by(:points_inside, [flat], points([(1, 1), (2, 2)])) == "p2 isn't inside a polygon"
  expect breach_of_limits(Limits { low: 0, high: 3 }, Drawing { polygons: [flat] })
    == "A3 is outside them"
}

test "a star turns left at every corner, but isn't convex" {
  star = polygon([(0, 10), (-6, -8), (10, 3), (-10, 3), (6, -8)])
  expect breach_by(each(:convex, :strictly_convex, :counterclockwise), [star]) is not none
}

test "an empty drawing keeps every promise" { expect breach_by(each(Promise.all), []) is none }

test "the promises agree with the list of coincidences" (crowded: Crowded) {
  for shape in crowded.drawing().polygons {
    drawing = Drawing { polygons: [shape] }
    found = coincidences.find_all(drawing)
    has_stack = found.any(each => each is :same_place(_))
    has_contact = found.any(each => each is :on_edge(_, _) | :overlap(_, _) | :crossing(_, _))
    has_line = found.any(each => each is :in_line(_))
    expect (breach(:distinct, drawing) is none) == not has_stack
    expect (breach(:simple, drawing) is none) == not (has_stack or has_contact)
    expect (breach(:no_three_in_line, drawing) is none) == not (has_stack or has_line)
  }
}

test "a simple polygon is convex just when it never turns both ways" (crowded: Crowded) {
  for shape in crowded.drawing().polygons {
    if breach_by(:simple, [shape]) is not none { continue }
    ring = shape.corners + shape.corners
    turns =
      List.filled_by(shape.corners.size, i => geometry.turn(ring[i], ring[i + 1], ring[i + 2]))
    expect (breach_by(:convex, [shape]) is none) == not (turns.has(1) and turns.has(-1))
    expect (breach_by(:strictly_convex, [shape]) is none) == (Set.of(turns).size == 1)
  }
}
