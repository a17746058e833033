import big { Integer }
import ./geometry { grid_edge }
import ./samples { Crowded, Sliver, Stretch, points, polygon, square }

fn labels(drawing: Drawing) -> List<Text> { find_all(drawing).map(found => found.label()) }

test "a corner that touches an edge" {
  drawing = Drawing {
    polygons: [polygon([(0, 0), (10, 6), (0, 7)]), polygon([(5, 3), (6, -1), (9, 1)])],
  }

  expect labels(drawing) == ["Touch: B1 on A1-A2", "In line: A1 A2 B1"]
}

test "a line is listed once, and two places don't make one" {
  expect labels(Drawing { points: points([(0, 0), (3, 3), (1, 1), (2, 2)]) })
    == ["In line: p1 p2 p3 p4"]
  expect labels(Drawing { points: points([(0, 0), (3, 3), (0, 0)]) }) == ["Same place: p1 p3"]
  expect labels(Drawing {}) == []
}

test "a square has two pairs of parallel edges" {
  expect labels(Drawing { polygons: [square(-grid_edge, grid_edge)] })
    == ["Parallel: A1-A2 A3-A4", "Parallel: A2-A3 A4-A1"]
}

test "three huge edges cross between grid points, unless one is nudged" {
  nudge = each(0, 1)
  far = grid_edge - 1
  drawing = Drawing {
    polygons: [
      polygon([(-far, -far), (far + 1, far + 1), (far + 1, -far), (-far, far + 1)]),
      polygon([(-far, 0), (far + 1, 1 + nudge), (7, far)]),
    ],
  }

  expect labels(drawing).has("Cross at one spot: A1-A2 A3-A4 B1-B2") == (nudge == 0)
}

// What follows is a slow model, whose numbers have no limit. It shares no geometry with the
// program.

// The spot (x / whole, y / whole).
data BigSpot { x: Integer, y: Integer, whole: Integer }

fn spot(point: Point) -> BigSpot { halfway(point, point) }

fn halfway(a: Point, b: Point) -> BigSpot {
  BigSpot {
    x: Integer.from_int(a.x + b.x),
    y: Integer.from_int(a.y + b.y),
    whole: Integer.from_int(2),
  }
}

// From the point to the spot, multiplied by the spot's `whole`.
fn offset(point: Point, at: BigSpot) -> (Integer, Integer) {
  (at.x.sub(at.whole.mul_int(point.x)), at.y.sub(at.whole.mul_int(point.y)))
}

fn is_on_line(a: Point, b: Point, at: BigSpot) -> Bool {
  (across, up) = offset(a, at)
  up.mul_int(b.x - a.x) == across.mul_int(b.y - a.y)
}

fn is_between(segment: Segment, at: BigSpot) -> Bool {
  (from, to) = (offset(segment.from, at), offset(segment.to, at))
  is_on_line(segment.from, segment.to, at)
    and (from.0.sign() * to.0.sign() < 0 or from.1.sign() * to.1.sign() < 0)
}

fn determinant(a: Int, b: Int, c: Int, d: Int) -> Integer {
  Integer.from_int(a).mul_int(d).sub(Integer.from_int(b).mul_int(c))
}

// Where the segments' lines meet, by Cramer's rule.
fn meeting(a: Segment, b: Segment) -> BigSpot? {
  (ax, ay, bx, by) = (a.to.x - a.from.x, a.to.y - a.from.y, b.to.x - b.from.x, b.to.y - b.from.y)
  whole = determinant(ax, ay, bx, by)
  part = determinant(b.from.x - a.from.x, b.from.y - a.from.y, bx, by)
  if whole.is_zero() { return none }
  BigSpot {
    x: whole.mul_int(a.from.x).add(part.mul_int(ax)),
    y: whole.mul_int(a.from.y).add(part.mul_int(ay)),
    whole,
  }
}

fn modeled_vertices(drawing: Drawing) -> List<Coincidence> {
  var found = List<Coincidence>()
  vertices = drawing.vertices()
  for vertex in vertices {
    a = drawing.place_of(vertex)
    stack = vertices.filter(other => drawing.place_of(other) == a)
    if stack.size > 1 { found.push_unique(:same_place(stack)) }
    for edge in drawing.edges() {
      if is_between(drawing.segment_of(edge), spot(a)) { found.push(:on_edge(vertex, edge)) }
    }

    for b in drawing.places().filter(place => place != a) {
      line = vertices.filter(other => is_on_line(a, b, spot(drawing.place_of(other))))
      if Set.of(line.map(other => drawing.place_of(other))).size > 2 {
        found.push_unique(:in_line(line))
      }
    }
  }

  found
}

fn modeled_edges(drawing: Drawing) -> List<Coincidence> {
  var found = List<Coincidence>()
  edges =
    drawing.edges().filter(edge => drawing.segment_of(edge).from != drawing.segment_of(edge).to)
  for i, first in edges {
    for second in edges[i + 1..] {
      (a, b) = (drawing.segment_of(first), drawing.segment_of(second))
      if meeting(a, b) is some(at) {
        if not (is_between(a, at) and is_between(b, at)) { continue }
        found.push(:crossing(first, second))
        through = edges.filter(edge => is_between(drawing.segment_of(edge), at))
        if through.size > 2 { found.push_unique(:shared_crossing(through)) }
      } else if not is_on_line(a.from, a.to, spot(b.from)) {
        found.push_unique(
          :parallel(edges.filter(edge => meeting(a, drawing.segment_of(edge)) is none))
        )
      } else {
        // If they share a stretch, it has the spot that's halfway between the middle two ends.
        ends = [a.from, a.to, b.from, b.to].sorted_by(end => (end.x, end.y))
        middle = halfway(ends[1], ends[2])
        if is_between(a, middle) and is_between(b, middle) { found.push(:overlap(first, second)) }
      }
    }
  }

  found
}

fn modeled_labels(drawing: Drawing) -> List<Text> {
  (modeled_vertices(drawing) + modeled_edges(drawing)).map(found => found.label()).sorted()
}

test "the list is the same as the model's" (crowded: Crowded) {
  drawing = crowded.drawing()
  expect labels(drawing).sorted() == modeled_labels(drawing)
}

test "it's the same for huge slivers, nudged or not" (sliver: Sliver) {
  drawing = sliver.drawing()
  expect labels(drawing).sorted() == modeled_labels(drawing)
}

test "slivers have each kind of coincidence, and a nudge can make or break each kind" {
  stretch = each(Stretch.all)
  var kept = Set<Text>(), changed = Set<Text>()
  for seed in 0..40 {
    crowded = Crowded { seed: u64(seed), point_count: 3, polygon_count: 3 }
    before = Set.of(labels(Sliver { crowded, stretch, nudges: 0 }.drawing()))
    after = Set.of(labels(Sliver { crowded, stretch, nudges: 3 }.drawing()))
    for label in before.union(after) {
      edit kinds = if before.has(label) and after.has(label) { kept } else { changed }
      kinds.add(label.cut(':').0)
    }
  }

  expect kept.size == 7 and changed.size == 7
}

test "nothing overflows" (drawing: Drawing) { _ = find_all(drawing) }
