import ./geometry { grid_edge }
import ./samples { Crowded, points, polygon, square }

fn labels(drawing: Drawing) -> List<Text> { find_all(drawing).map(found => found.label()) }

test "a corner that touches an edge" {
  drawing = Drawing {
    polygons: [polygon([(0, 0), (10, 6), (0, 7)]), polygon([(5, 3), (6, -1), (9, 1)])],
  }

  expect labels(drawing) == ["Touch: B1 on A1-A2", "In line: A1 A2 B1"]
}

test "a line is listed once, and two places don't make one" {
  expect labels(Drawing { points: points([(0, 0), (3, 3), (1, 1), (2, 2)]) })
    == ["In line: p1 p2 p3 p4"]
  expect labels(Drawing { points: points([(0, 0), (3, 3), (0, 0)]) }) == ["Same place: p1 p3"]
  expect labels(Drawing {}) == []
}

test "a square has two pairs of parallel edges" {
  expect labels(Drawing { polygons: [square(-grid_edge, grid_edge)] })
    == ["Parallel: A1-A2 A3-A4", "Parallel: A2-A3 A4-A1"]
}

test "three huge edges cross between grid points, unless one is nudged" {
  nudge = each(0, 1)
  far = grid_edge - 1
  drawing = Drawing {
    polygons: [
      polygon([(-far, -far), (far + 1, far + 1), (far + 1, -far), (-far, far + 1)]),
      polygon([(-far, 0), (far + 1, 1 + nudge), (7, far)]),
    ],
  }

  expect labels(drawing).has("Cross at one spot: A1-A2 A3-A4 B1-B2") == (nudge == 0)
}

// What follows is a slow model, for small coordinates. It shares no geometry with the program.

// The spot (x / whole, y / whole).
data Spot { x: Int, y: Int, whole: Int = 1 }

fn spot(point: Point) -> Spot { Spot { x: point.x, y: point.y } }

fn is_on_line(a: Point, b: Point, at: Spot) -> Bool {
  (b.x - a.x) * (at.y - a.y * at.whole) == (b.y - a.y) * (at.x - a.x * at.whole)
}

fn is_between(segment: Segment, at: Spot) -> Bool {
  ends = [segment.from, segment.to].map(end => (end.x * at.whole, end.y * at.whole)).sorted()
  is_on_line(segment.from, segment.to, at) and ends[0] < (at.x, at.y) and ends[1] > (at.x, at.y)
}

// Where the segments' lines meet, by Cramer's rule.
fn meeting(a: Segment, b: Segment) -> Spot? {
  (ax, ay, bx, by) = (a.to.x - a.from.x, a.to.y - a.from.y, b.to.x - b.from.x, b.to.y - b.from.y)
  whole = ax * by - ay * bx
  part = (b.from.x - a.from.x) * by - (b.from.y - a.from.y) * bx
  if whole == 0 { return none }
  Spot { x: a.from.x * whole + part * ax, y: a.from.y * whole + part * ay, whole }
}

fn modeled_vertices(drawing: Drawing) -> List<Coincidence> {
  var found = List<Coincidence>()
  vertices = drawing.vertices()
  for vertex in vertices {
    a = drawing.place_of(vertex)
    stack = vertices.filter(other => drawing.place_of(other) == a)
    if stack.size > 1 { found.push_unique(:same_place(stack)) }
    for edge in drawing.edges() {
      if is_between(drawing.segment_of(edge), spot(a)) { found.push(:on_edge(vertex, edge)) }
    }

    for b in drawing.places().filter(place => place != a) {
      line = vertices.filter(other => is_on_line(a, b, spot(drawing.place_of(other))))
      if Set.of(line.map(other => drawing.place_of(other))).size > 2 {
        found.push_unique(:in_line(line))
      }
    }
  }

  found
}

fn modeled_edges(drawing: Drawing) -> List<Coincidence> {
  var found = List<Coincidence>()
  edges =
    drawing.edges().filter(edge => drawing.segment_of(edge).from != drawing.segment_of(edge).to)
  for i, first in edges {
    for second in edges[i + 1..] {
      (a, b) = (drawing.segment_of(first), drawing.segment_of(second))
      if meeting(a, b) is some(at) {
        if not (is_between(a, at) and is_between(b, at)) { continue }
        found.push(:crossing(first, second))
        through = edges.filter(edge => is_between(drawing.segment_of(edge), at))
        if through.size > 2 { found.push_unique(:shared_crossing(through)) }
      } else if not is_on_line(a.from, a.to, spot(b.from)) {
        found.push_unique(
          :parallel(edges.filter(edge => meeting(a, drawing.segment_of(edge)) is none))
        )
      } else {
        // If they share a stretch, it has the spot that's halfway between the middle two ends.
        ends = [a.from, a.to, b.from, b.to].sorted_by(end => (end.x, end.y))
        middle = Spot { x: ends[1].x + ends[2].x, y: ends[1].y + ends[2].y, whole: 2 }
        if is_between(a, middle) and is_between(b, middle) { found.push(:overlap(first, second)) }
      }
    }
  }

  found
}

test "the list is the same as the model's" (crowded: Crowded) {
  drawing = crowded.drawing()
  modeled = modeled_vertices(drawing) + modeled_edges(drawing)
  expect labels(drawing).sorted() == modeled.map(found => found.label()).sorted()
}

test "nothing overflows" (drawing: Drawing) { _ = find_all(drawing) }
