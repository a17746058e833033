import ./coincidences
import ./geometry { Segment, grid_edge }
import ./samples { Crowded, Sliver, points, polygon, square }

fn breach_by(promise: Promise, shapes: [Polygon], loose: [Point] = []) -> Text? {
  breach(promise, Drawing { polygons: copy shapes, points: copy loose })
}

test "each breach says where it is" {
  flat = polygon([(0, 0), (2, 0), (4, 0), (0, 4)])
  dart = polygon([(0, 0), (4, 0), (1, 1), (0, 4)])
  expect breach_by(:distinct, [flat], points([(4, 0)])) == "A3 p1 are in one place"
  expect breach_by(:no_three_in_line, [flat]) == "A1 A2 A3 are in line"
  expect breach_by(:simple, [polygon([(0, 0), (4, 4), (4, 0), (0, 4)])]) == "A1-A2 meets A3-A4"
  expect breach_by(:convex, [flat, dart]) == "B4 is beyond B2-B3"
  expect breach_by(:strictly_convex, [flat]) == "A2 is flat"
  expect breach_by(:counterclockwise, [flat, flat.reversed()]) == "B runs the other way"
  expect breach_by(:clockwise, [flat]) == "A runs the other way"
  expect breach_by(:disjoint, [square(0, 9), square(1, 2)]) == "B is inside A"
  expect breach_by(:points_off_edges, [flat], points([(1, 1), (2, 2)])) == "p2 is on A3-A4"
  expect breach_by(:points_inside, [flat], points([(1, 1), (2, 2)])) == "p2 isn't inside a polygon"
  expect breach_of_limits(Limits { low: 0, high: 3 }, Drawing { polygons: [flat] })
    == "A3 is outside them"
}

test "a star turns left at every corner, but isn't convex" {
  star = polygon([(0, 10), (-6, -8), (10, 3), (-10, 3), (6, -8)])
  expect breach_by(each(:convex, :strictly_convex, :counterclockwise), [star]) is not none
}

test "an empty drawing keeps every promise" { expect breach_by(each(Promise.all), []) is none }

test "the promises agree with the list of coincidences" (crowded: Crowded) {
  for shape in crowded.drawing().polygons {
    drawing = Drawing { polygons: [shape] }
    found = coincidences.find_all(drawing)
    has_stack = found.any(each => each is :same_place(_))
    has_contact = found.any(each => each is :on_edge(_, _) | :overlap(_, _) | :crossing(_, _))
    has_line = found.any(each => each is :in_line(_))
    expect (breach(:distinct, drawing) is none) == not has_stack
    expect (breach(:simple, drawing) is none) == not (has_stack or has_contact)
    expect (breach(:no_three_in_line, drawing) is none) == not (has_stack or has_line)
  }
}

test "a simple polygon is convex just when it never turns both ways" (crowded: Crowded) {
  for shape in crowded.drawing().polygons {
    if breach_by(:simple, [shape]) is not none { continue }
    ring = shape.corners + shape.corners
    turns =
      List.filled_by(shape.corners.size, i => geometry.turn(ring[i], ring[i + 1], ring[i + 2]))
    expect (breach_by(:convex, [shape]) is none) == not (turns.has(1) and turns.has(-1))
    expect (breach_by(:strictly_convex, [shape]) is none) == (Set.of(turns).size == 1)
  }
}

test "a simple polygon runs the way that it turns at its leftmost corner" (crowded: Crowded) {
  for shape in crowded.drawing().polygons {
    if breach_by(:simple, [shape]) is not none { continue }
    at = shape.corners.find_min_by(corner => (corner.x, corner.y)) else panic("it has corners")
    ring = shape.corners + shape.corners
    turn = geometry.turn(ring[at + shape.corners.size - 1], ring[at], ring[at + 1])
    expect (breach_by(:counterclockwise, [shape]) is none) == (turn == 1)
    expect (breach_by(:clockwise, [shape]) is none) == (turn == -1)
  }
}

// The ray is so nearly upright that it passes through no other grid point in the drawing.
fn is_inside_by_model(shape: Polygon, point: Point) -> Bool {
  ray = Segment { from: point, to: Point { x: point.x + 1, y: point.y + 1000 } }
  sides = List.filled_by(shape.corners.size, i => shape.side(i))
  not sides.any(side => side.has(point)) and sides.count(side => side.crosses(ray)) % 2 == 1
}

test "a point is inside just when a ray in another direction says so" (crowded: Crowded) {
  for shape in crowded.drawing().polygons {
    for point in List.filled_by(25, i => Point { x: i % 5 - 2, y: i / 5 - 2 }) {
      expect (breach_by(:points_inside, [shape], [point]) is none)
        == is_inside_by_model(shape, point)
    }
  }
}

test "polygons are disjoint just when no edges meet and no corner is inside" (crowded: Crowded) {
  // The first is enlarged and moved about, so that it often holds the second or is clear of it.
  [small, second, ..] = crowded.drawing().polygons else return
  for shift in -8..=8 {
    first = Polygon {
      corners: small.corners.map(corner => Point { x: 6 * corner.x + shift, y: 6 * corner.y }),
    }

    drawing = Drawing { polygons: [first, second] }
    has_contact = coincidences.find_all(drawing).any(found => {
      (vertices, edges) = found.members()
      owners = vertices.filter_map(vertex => if vertex is :corner(owner, _) {
        some(owner)
      } else {
        none
      }) + edges.map(edge => edge.polygon)

      found is :same_place(_) | :on_edge(_, _) | :crossing(_, _) and Set.of(owners).size == 2
    })

    has_corner_inside = first.corners.any(corner => is_inside_by_model(second, corner))
      or second.corners.any(corner => is_inside_by_model(first, corner))
    expect (breach(:disjoint, drawing) is none) == not (has_contact or has_corner_inside)
    expect (breach_by(:disjoint, [second, first]) is none) == not (has_contact or has_corner_inside)
  }
}

test "a huge sliver keeps the same promises as the drawing that it's sheared from" (
  crowded: Crowded,
) {
  sliver = Sliver { crowded, stretch: :sheared, nudges: 0 }.drawing()

  // A shear changes which edges are slanted.
  for promise in Promise.all.filter(promise => promise is not :rectilinear) {
    expect (breach(promise, sliver) is none) == (breach(promise, crowded.drawing()) is none)
  }
}

test "Rectilinear names the first slanted edge, which may be the one that closes a polygon" {
  triangle = polygon([(0, 0), (4, 0), (4, 3)])
  diamond = polygon([(1, 0), (2, 1), (1, 2), (0, 1)])
  expect breach_by(:rectilinear, [triangle, diamond]) == "A3-A1 is slanted"
  expect breach_by(:rectilinear, [square(0, 1), diamond, triangle]) == "B1-B2 is slanted"
}

test "a slant of one unit across the whole grid breaks Rectilinear" {
  far = grid_edge
  level = polygon([(-far, 0), (far, 0), (far, 5), (-far, 5)])
  slanted = polygon([(-far, 7), (far, 8), (far, 9), (-far, 10)])
  expect breach_by(:rectilinear, [level]) is none
  expect breach_by(:rectilinear, [level, slanted]) == "B1-B2 is slanted"

  leaning = polygon([(0, -far), (far, -far), (far - 1, far), (0, far)])
  expect breach_by(:rectilinear, [leaning]) == "A2-A3 is slanted"
}

test "Rectilinear allows a flat corner, an edge of no length, a crossing and any points" {
  tangled = polygon([(0, 2), (3, 2), (6, 2), (6, 2), (6, 4), (4, 4), (4, 0), (0, 0)])
  expect breach_by(:rectilinear, each([tangled], []), points([(0, 0), (1, 2), (5, 3)])) is none
  expect breach_by(:simple, [tangled]) is not none
}

test "Rectilinear names the first edge whose bounding box has an area" (sliver: Sliver, at: u8) {
  plan = sliver.crowded.floor_plan()
  expect breach(:rectilinear, plan) is none

  var nudged = copy plan
  if not plan.polygons.is_empty() {
    vertex = plan.vertices()[at % plan.vertices().size]
    nudged.move(vertex, Point { ..plan.place_of(vertex), x: 3 })
  }

  for drawing in [nudged, sliver.crowded.drawing(), sliver.drawing()] {
    slanted = drawing.edges().filter(edge => {
      Segment { from, to } = drawing.segment_of(edge)
      i128(to.x - from.x) * (to.y - from.y) != 0
    })

    expect breach(:rectilinear, drawing) == slanted.first().map(edge => "{edge.label()} is slanted")
  }
}
