// Finds every exact coincidence in a drawing, in time that grows with the square of its size.
import ./drawing { Drawing, Edge, Vertex }
import ./geometry { Point, Segment, cross }

// Vertices and edges are listed in the drawing's order, and each list is as long as it can be.
pub type Coincidence =
  // Two or more vertices.
  | same_place(List<Vertex>)
  // The vertex is between the edge's ends.
  | on_edge(Vertex, Edge)
  | overlap(Edge, Edge)
  // The vertices on a line that has them in three or more places.
  | in_line(List<Vertex>)
  // Three or more edges that pass through a spot where two of them cross.
  | shared_crossing(List<Edge>)
  | crossing(Edge, Edge)
  // Edges that run the same way, on two or more lines.
  | parallel(List<Edge>)

// The rarer kinds come first.
pub fn find_all(drawing: Drawing) -> List<Coincidence> {
  vertices = drawing.vertices()
  places = drawing.places()
  edges = drawing.edges()
  segments = edges.map(edge => drawing.segment_of(edge))

  var found = List<Coincidence>()
  stacks = group_by_place(places)
  for stack in stacks {
    if stack.size > 1 { found.push(:same_place(stack.map(i => vertices[i]))) }
  }

  for i, place in places {
    for j, segment in segments {
      if segment.has_between_ends(place) { found.push(:on_edge(vertices[i], edges[j])) }
    }
  }

  for (i, j) in pairs_where(segments, (a, b) => a.overlaps(b)) {
    found.push(:overlap(edges[i], edges[j]))
  }

  for line in lines_through(stacks.map(stack => places[stack[0]])) {
    found.push(:in_line(line.flat_map(stack => stacks[stack]).sorted().map(i => vertices[i])))
  }

  for group in shared_crossings(segments) { found.push(:shared_crossing(group.map(i => edges[i]))) }
  for (i, j) in pairs_where(segments, (a, b) => a.crosses(b)) {
    found.push(:crossing(edges[i], edges[j]))
  }

  for group in parallel_groups(segments) { found.push(:parallel(group.map(i => edges[i]))) }
  found
}

// The helpers below answer with positions in the list that they're given.

fn group_by_place(places: [Point]) -> List<List<Size>> {
  var groups = Map<Point, List<Size>>()
  for i, place in places { groups.get_or_insert(place, []).push(i) }
  groups.values()
}

fn pairs_where(
  segments: [Segment],
  is_related: fn(Segment, Segment) -> Bool,
) -> List<(Size, Size)> {
  var pairs = List<(Size, Size)>()
  for i in 0..segments.size {
    for j in i + 1..segments.size {
      if is_related(segments[i], segments[j]) { pairs.push((i, j)) }
    }
  }

  pairs
}

// A key that's equal for two lines just when they're parallel.
fn slope(from: Point, to: Point) -> (Int, Int) {
  require from != to

  (x, y) = (to.x - from.x, to.y - from.y)
  divisor = if (x, y) < (0, 0) { -x.gcd(y) } else { x.gcd(y) }
  (x / divisor, y / divisor)
}

// The lines through three or more of the places, which have to be distinct.
fn lines_through(places: [Point]) -> List<List<Size>> {
  var lines = List<List<Size>>()
  for i, place in places {
    var by_slope = Map<(Int, Int), List<Size>>()
    for j, other in places {
      if j != i { by_slope.get_or_insert(slope(place, other), []).push(j) }
    }

    // Each line is seen from all of its places, and is reported from the first.
    for _, others in by_slope {
      if others.size >= 2 and others[0] > i { lines.push([i] + others) }
    }
  }

  lines
}

fn parallel_groups(segments: [Segment]) -> List<List<Size>> {
  var by_slope = Map<(Int, Int), List<Size>>()
  for i, segment in segments {
    if segment.from != segment.to {
      by_slope.get_or_insert(slope(segment.from, segment.to), []).push(i)
    }
  }

  by_slope.values().filter(group => {
    first = segments[group[0]]
    group.any(i => cross(first.from, first.to, segments[i].from) != 0)
  })
}

fn shared_crossings(segments: [Segment]) -> List<List<Size>> {
  var groups = List<List<Size>>()
  for i, segment in segments {
    var by_spot = Map<(i128, i128), List<Size>>(), alongside = List<Size>()
    for j, other in segments {
      if segment.crosses(other) {
        by_spot.get_or_insert(split_ratio(segment, other), []).push(j)
      } else if j == i or segment.overlaps(other) {
        alongside.push(j)
      }
    }

    // A segment on the same line as this one can cross another only where this one does.
    for _, across in by_spot {
      group = (across + alongside.filter(j => segments[j].crosses(segments[across[0]]))).sorted()
      if group.size >= 3 and group[0] == i { groups.push(group) }
    }
  }

  groups
}

// The ratio, in its lowest terms, of the two parts that a crossing cuts the segment into.
fn split_ratio(segment: Segment, cutter: Segment) -> (i128, i128) {
  before = cross(cutter.from, cutter.to, segment.from).abs()
  after = cross(cutter.from, cutter.to, segment.to).abs()
  var divisor = before, rest = after
  while rest != 0 { (divisor, rest) = (rest, divisor % rest) }
  (before / divisor, after / divisor)
}

// The vertices and the edges that take part.
pub fn Coincidence.members(self) -> (List<Vertex>, List<Edge>) {
  match self {
    :same_place(vertices) | :in_line(vertices) => (vertices, [])
    :on_edge(vertex, edge) => ([vertex], [edge])
    :overlap(a, b) | :crossing(a, b) => ([], [a, b])
    :shared_crossing(edges) | :parallel(edges) => ([], edges)
  }
}

pub fn Coincidence.label(self) -> Text {
  match self {
    :same_place(vertices) => "Same place: {vertices.map(vertex => vertex.label()).join(" ")}"
    :on_edge(vertex, edge) => "Touch: {vertex.label()} on {edge.label()}"
    :overlap(a, b) => "Overlap: {a.label()} {b.label()}"
    :in_line(vertices) => "In line: {vertices.map(vertex => vertex.label()).join(" ")}"
    :shared_crossing(edges) => "Cross at one spot: {edges.map(edge => edge.label()).join(" ")}"
    :crossing(a, b) => "Cross: {a.label()} {b.label()}"
    :parallel(edges) => "Parallel: {edges.map(edge => edge.label()).join(" ")}"
  }
}
