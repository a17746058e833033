// Finds every exact coincidence in a drawing, in time that grows with the square of its size.
import ./drawing { Drawing, Edge, Vertex, has_no_repeats }
import ./geometry {
  Point, Segment, Spot, are_parallel, cross, cross_at, exact_cross, have_one_slope,
  pass_through_each_other, share_a_stretch,
}
import ./grouping

part proofs/coincidences

// Vertices and edges are listed in the drawing's order, and each list is as long as it can be.
pub type Coincidence =
  // Two or more vertices.
  | same_place(List<Vertex>)
  // The vertex is between the edge's ends.
  | on_edge(Vertex, Edge)
  | overlap(Edge, Edge)
  // The vertices on a line that has them in three or more places.
  | in_line(List<Vertex>)
  // Three or more edges that pass through a spot where two of them cross.
  | shared_crossing(List<Edge>)
  | crossing(Edge, Edge)
  // Edges that run the same way, on two or more lines.
  | parallel(List<Edge>)

// What each kind of coincidence means.
pub spec fn Coincidence.holds_in(self, drawing: Drawing) -> Bool {
  match self {
    :same_place(vertices) => is_stack(drawing, vertices)
    :on_edge(vertex, edge) => is_touch(drawing, vertex, edge)
    :overlap(a, b) => is_overlap(drawing, a, b)
    :in_line(vertices) => is_line(drawing, vertices)
    :shared_crossing(edges) => is_shared_crossing(drawing, edges)
    :crossing(a, b) => is_crossing(drawing, a, b)
    :parallel(edges) => is_parallel_group(drawing, edges)
  }
}

// Two or more vertices, which are all of those in their place.
spec fn is_stack(drawing: Drawing, members: [Vertex]) -> Bool {
  members.size >= 2
    and has_no_repeats(members)
    and drawing.has_vertex(members[0])
    and every vertex: Vertex {
      members.has(vertex) == are_together(drawing, vertex, members[0])
    }
}

spec fn are_together(drawing: Drawing, a: Vertex, b: Vertex) -> Bool {
  drawing.has_vertex(a) and drawing.has_vertex(b) and drawing.place_of(a) == drawing.place_of(b)
}

spec fn is_touch(drawing: Drawing, vertex: Vertex, edge: Edge) -> Bool {
  drawing.has_vertex(vertex)
    and drawing.has_edge(edge)
    and drawing.segment_of(edge).has_between_ends(drawing.place_of(vertex))
}

spec fn are_two_edges(drawing: Drawing, a: Edge, b: Edge) -> Bool {
  drawing.has_edge(a) and drawing.has_edge(b) and a != b
}

spec fn is_overlap(drawing: Drawing, a: Edge, b: Edge) -> Bool {
  are_two_edges(drawing, a, b) and share_a_stretch(drawing.segment_of(a), drawing.segment_of(b))
}

// All of the vertices on a line that has them in three or more places.
spec fn is_line(drawing: Drawing, members: [Vertex]) -> Bool {
  has_no_repeats(members) and any a in members {
    any b in members {
      (any c in members { line_up(drawing, a, b, c) })
        and every vertex: Vertex { members.has(vertex) == is_on_line(drawing, vertex, a, b) }
    }
  }
}

spec fn is_on_line(drawing: Drawing, vertex: Vertex, a: Vertex, b: Vertex) -> Bool {
  drawing.has_vertex(vertex)
    and drawing.has_vertex(a)
    and drawing.has_vertex(b)
    and exact_cross(drawing.place_of(a), drawing.place_of(b), drawing.place_of(vertex)) == 0
}

spec fn line_up(drawing: Drawing, a: Vertex, b: Vertex, c: Vertex) -> Bool {
  drawing.has_vertex(a)
    and drawing.has_vertex(b)
    and drawing.has_vertex(c)
    and are_in_line(drawing.place_of(a), drawing.place_of(b), drawing.place_of(c))
}

spec fn are_in_line(a: Point, b: Point, c: Point) -> Bool {
  a != b and b != c and c != a and exact_cross(a, b, c) == 0
}

// Three or more edges, which are all of those that pass through a spot where two of them cross.
spec fn is_shared_crossing(drawing: Drawing, members: [Edge]) -> Bool {
  members.size >= 3
    and has_no_repeats(members)
    and (any a in members {
      any b in members { is_crossing(drawing, a, b) }
    })
    and any spot: Spot {
      every edge: Edge { members.has(edge) == passes_through(drawing, edge, spot) }
    }
}

spec fn passes_through(drawing: Drawing, edge: Edge, spot: Spot) -> Bool {
  drawing.has_edge(edge) and drawing.segment_of(edge).passes_through(spot)
}

spec fn cross_together(drawing: Drawing, a: Edge, b: Edge, c: Edge) -> Bool {
  is_crossing(drawing, a, b) and c != a and c != b and any spot: Spot {
    passes_through(drawing, a, spot)
      and passes_through(drawing, b, spot)
      and passes_through(drawing, c, spot)
  }
}

spec fn is_crossing(drawing: Drawing, a: Edge, b: Edge) -> Bool {
  are_two_edges(drawing, a, b)
    and pass_through_each_other(drawing.segment_of(a), drawing.segment_of(b))
}

// All of the edges that have some one slope, if they aren't all on one line.
spec fn is_parallel_group(drawing: Drawing, members: [Edge]) -> Bool {
  members.size > 0
    and has_no_repeats(members)
    and (any other in members { is_parallel_pair(drawing, members[0], other) })
    and every edge: Edge {
      members.has(edge) == run_the_same_way(drawing, members[0], edge)
    }
}

spec fn run_the_same_way(drawing: Drawing, a: Edge, b: Edge) -> Bool {
  drawing.has_edge(a)
    and drawing.has_edge(b)
    and have_one_slope(drawing.segment_of(a), drawing.segment_of(b))
}

spec fn is_parallel_pair(drawing: Drawing, a: Edge, b: Edge) -> Bool {
  are_two_edges(drawing, a, b) and are_parallel(drawing.segment_of(a), drawing.segment_of(b))
}

// What it means for a list to miss none of a kind.

spec fn has_every_stack(found: [Coincidence], drawing: Drawing) -> Bool {
  every a: Vertex {
    every b: Vertex {
      if a != b and are_together(drawing, a, b) {
        any each in found {
          each is :same_place(members) and members.has(a) and members.has(b)
        }
      }
    }
  }
}

spec fn has_every_touch(found: [Coincidence], drawing: Drawing) -> Bool {
  every vertex: Vertex {
    every edge: Edge {
      if is_touch(drawing, vertex, edge) { found.has(:on_edge(vertex, edge)) }
    }
  }
}

spec fn has_every_overlap(found: [Coincidence], drawing: Drawing) -> Bool {
  every a: Edge {
    every b: Edge {
      if is_overlap(drawing, a, b) { found.has(:overlap(a, b)) or found.has(:overlap(b, a)) }
    }
  }
}

spec fn has_every_line(found: [Coincidence], drawing: Drawing) -> Bool {
  every a: Vertex {
    every b: Vertex {
      every c: Vertex {
        if line_up(drawing, a, b, c) {
          any each in found {
            each is :in_line(members) and members.has(a) and members.has(b) and members.has(c)
          }
        }
      }
    }
  }
}

spec fn has_every_shared_crossing(found: [Coincidence], drawing: Drawing) -> Bool {
  every a: Edge {
    every b: Edge {
      every c: Edge {
        if cross_together(drawing, a, b, c) {
          any each in found {
            each is :shared_crossing(members)
              and members.has(a)
              and members.has(b)
              and members.has(c)
          }
        }
      }
    }
  }
}

spec fn has_every_crossing(found: [Coincidence], drawing: Drawing) -> Bool {
  every a: Edge {
    every b: Edge {
      if is_crossing(drawing, a, b) { found.has(:crossing(a, b)) or found.has(:crossing(b, a)) }
    }
  }
}

spec fn has_every_parallel(found: [Coincidence], drawing: Drawing) -> Bool {
  every a: Edge {
    every b: Edge {
      if is_parallel_pair(drawing, a, b) {
        any each in found {
          each is :parallel(members) and members.has(a) and members.has(b)
        }
      }
    }
  }
}

// The rarer kinds come first.
pub fn find_all(drawing: Drawing) -> List<Coincidence> {
  claim never panics
  claim every found in result { found.holds_in(drawing) }
  claim has_every_stack(result, drawing)
  claim has_every_touch(result, drawing)
  claim has_every_overlap(result, drawing)
  claim has_every_line(result, drawing)
  claim has_every_shared_crossing(result, drawing)
  claim has_every_crossing(result, drawing)
  claim has_every_parallel(result, drawing)

  var found = find_stacks(drawing)
  found.append(find_touches(drawing))
  found.append(find_overlaps(drawing))
  found.append(find_lines(drawing))
  found.append(find_shared_crossings(drawing))
  found.append(find_crossings(drawing))
  found.append(find_parallels(drawing))
  found
}

fn vertices_and_places(drawing: Drawing) -> (List<Vertex>, List<Point>) {
  claim every vertex: Vertex { result.0.has(vertex) == drawing.has_vertex(vertex) }
  claim has_no_repeats(result.0) and result.1.size == result.0.size
  claim every i, vertex in result.0 {
    drawing.has_vertex(vertex) and result.1[i] == drawing.place_of(vertex)
  }

  vertices = drawing.vertices()
  places = vertices.map(vertex => drawing.place_of(vertex))
  (vertices, places)
}

fn edges_and_segments(drawing: Drawing) -> (List<Edge>, List<Segment>) {
  claim every edge: Edge { result.0.has(edge) == drawing.has_edge(edge) }
  claim has_no_repeats(result.0) and result.1.size == result.0.size
  claim every i, edge in result.0 {
    drawing.has_edge(edge) and result.1[i] == drawing.segment_of(edge)
  }

  edges = drawing.edges()
  segments = edges.map(edge => drawing.segment_of(edge))
  (edges, segments)
}

fn find_stacks(drawing: Drawing) -> List<Coincidence> {
  claim every found in result { found.holds_in(drawing) }
  claim has_every_stack(result, drawing)

  (vertices, places) = vertices_and_places(drawing)
  stacks = group_by_place(places).filter(stack => stack.size > 1)
  found = stacks.map(stack => Coincidence.same_place(pick(vertices, stack)))
  prove every k in 0..stacks.size {
    found[k] is :same_place(members) and is_stack(drawing, members)
  }

  prove every i, a in vertices {
    every j, b in vertices {
      if i != j and places[i] == places[j] {
        any each in found {
          each is :same_place(members) and members.has(a) and members.has(b)
        }
      }
    }
  } by {
    prove any stack in stacks { stack.has(i) and stack.has(j) }
  }

  found
}

fn find_touches(drawing: Drawing) -> List<Coincidence> {
  claim every found in result { found.holds_in(drawing) }
  claim has_every_touch(result, drawing)

  (vertices, places) = vertices_and_places(drawing)
  (edges, segments) = edges_and_segments(drawing)
  var found = List<Coincidence>()
  for i, place in places {
    invariant every done in 0..i {
      every j, segment in segments {
        if segment.has_between_ends(places[done]) { found.has(:on_edge(vertices[done], edges[j])) }
      }
    }

    spec earlier = found
    for j, segment in segments {
      invariant earlier.is_prefix_of(found)
      invariant every done in 0..j {
        if segments[done].has_between_ends(place) { found.has(:on_edge(vertices[i], edges[done])) }
      }

      if segment.has_between_ends(place) { found.push(:on_edge(vertices[i], edges[j])) }
    }
  }

  found
}

fn find_overlaps(drawing: Drawing) -> List<Coincidence> {
  claim every found in result { found.holds_in(drawing) }
  claim has_every_overlap(result, drawing)

  (edges, segments) = edges_and_segments(drawing)
  found = pairs_where(segments, (a, b) => a.overlaps(b))
    .map(((i, j)) => Coincidence.overlap(edges[i], edges[j]))
  prove every i, a in edges {
    every j, b in edges {
      if is_overlap(drawing, a, b) { found.has(:overlap(a, b)) or found.has(:overlap(b, a)) }
    }
  } by {
    geometry.order_is_ignored(segments[i], segments[j])
    cases i < j
  }

  found
}

fn find_lines(drawing: Drawing) -> List<Coincidence> {
  claim every found in result { found.holds_in(drawing) }
  claim has_every_line(result, drawing)

  (vertices, places) = vertices_and_places(drawing)
  lines = lines_with_repeats(places)
  found = lines.map(line => Coincidence.in_line(pick(vertices, line)))
  prove every k, line in lines { found[k] is :in_line(members) and is_line(drawing, members) } by {
    if found[k] is :in_line(members) { names_line(drawing, members, line, vertices, places) }
  }

  prove every i, a in vertices {
    every j, b in vertices {
      every k, c in vertices {
        if are_in_line(places[i], places[j], places[k]) {
          any each in found {
            each is :in_line(members) and members.has(a) and members.has(b) and members.has(c)
          }
        }
      }
    }
  } by {
    prove any line in lines { line.has(i) and line.has(j) and line.has(k) }
  }

  found
}

fn find_shared_crossings(drawing: Drawing) -> List<Coincidence> {
  claim every found in result { found.holds_in(drawing) }
  claim has_every_shared_crossing(result, drawing)

  (edges, segments) = edges_and_segments(drawing)
  groups = shared_crossings(segments)
  found = groups.map(group => Coincidence.shared_crossing(pick(edges, group)))
  prove every k, group in groups {
    found[k] is :shared_crossing(members) and is_shared_crossing(drawing, members)
  } by {
    if found[k] is :shared_crossing(members) {
      names_junction(drawing, members, group, edges, segments)
    }
  }

  prove every i, a in edges {
    every j, b in edges {
      every k, c in edges {
        if cross_together(drawing, a, b, c) {
          any each in found {
            each is :shared_crossing(members)
              and members.has(a)
              and members.has(b)
              and members.has(c)
          }
        }
      }
    }
  } by {
    prove any spot: Spot {
      cross_at(segments[i], segments[j], spot) and segments[k].passes_through(spot)
    }

    prove any group in groups { group.has(i) and group.has(j) and group.has(k) }
  }

  found
}

fn find_crossings(drawing: Drawing) -> List<Coincidence> {
  claim every found in result { found.holds_in(drawing) }
  claim has_every_crossing(result, drawing)

  (edges, segments) = edges_and_segments(drawing)
  found = pairs_where(segments, (a, b) => a.crosses(b))
    .map(((i, j)) => Coincidence.crossing(edges[i], edges[j]))
  prove every i, a in edges {
    every j, b in edges {
      if is_crossing(drawing, a, b) { found.has(:crossing(a, b)) or found.has(:crossing(b, a)) }
    }
  } by {
    geometry.order_is_ignored(segments[i], segments[j])
    cases i < j
  }

  found
}

fn find_parallels(drawing: Drawing) -> List<Coincidence> {
  claim every found in result { found.holds_in(drawing) }
  claim has_every_parallel(result, drawing)

  (edges, segments) = edges_and_segments(drawing)
  groups = parallel_groups(segments)
  found = groups.map(group => Coincidence.parallel(pick(edges, group)))
  prove every k in 0..groups.size {
    found[k] is :parallel(members) and is_parallel_group(drawing, members)
  }

  prove every i, a in edges {
    every j, b in edges {
      if are_parallel(segments[i], segments[j]) {
        any each in found {
          each is :parallel(members) and members.has(a) and members.has(b)
        }
      }
    }
  } by {
    prove any group in groups { group.has(i) and group.has(j) }
  }

  found
}

// The helpers below answer with positions in the list that they're given.

fn pick<T: Copy + Equal + Owned>(items: [T], positions: [Size]) -> List<T> {
  claim result.size == positions.size
  claim every k, i in positions { i < items.size and result[k] == items[i] }
  claim if has_no_repeats(items) {
    (every i, item in items { result.has(item) == positions.has(i) })
      and if grouping.is_rising(positions) { has_no_repeats(result) }
  }

  positions.map(i => items[i])
}

fn group_by_place(places: [Point]) -> List<List<Size>> {
  claim every stack in result {
    stack.size > 0 and grouping.is_rising(stack) and stack[0] < places.size and every i: Size {
      stack.has(i) == (i < places.size and places[i] == places[stack[0]])
    }
  }

  claim every i in 0..places.size {
    any stack in result { stack.has(i) }
  }

  claim every i, stack in result {
    every j in 0..i { places[result[j][0]] != places[stack[0]] }
  }

  grouping.by_key(places.map(place => some(place)))
}

fn pairs_where(
  segments: [Segment],
  is_related: fn(Segment, Segment) -> Bool,
) -> List<(Size, Size)> {
  claim every (i, j) in result {
    i < j < segments.size and is_related(segments[i], segments[j])
  }

  claim every j in 0..segments.size {
    every i in 0..j {
      if is_related(segments[i], segments[j]) { result.has((i, j)) }
    }
  }

  var pairs = List<(Size, Size)>()
  for i in 0..segments.size {
    invariant every done in 0..i {
      every j in done + 1..segments.size {
        if is_related(segments[done], segments[j]) { pairs.has((done, j)) }
      }
    }

    spec earlier = pairs
    for j in i + 1..segments.size {
      invariant earlier.is_prefix_of(pairs)
      invariant every done in i + 1..j {
        if is_related(segments[i], segments[done]) { pairs.has((i, done)) }
      }

      if is_related(segments[i], segments[j]) { pairs.push((i, j)) }
    }
  }

  pairs
}

// A key that's equal for two lines just when they're parallel.
fn slope(from: Point, to: Point) -> (Int, Int) {
  require from != to
  claim is_slope_of(result, Segment { from, to })

  (x, y) = (to.x - from.x, to.y - from.y)
  divisor = if (x, y) < (0, 0) { -x.gcd(y) } else { x.gcd(y) }
  proof gcd_is_common_factor(x, y)
  proof dividing_gives_lowest_form(x, y, divisor)
  (x / divisor, y / divisor)
}

spec fn is_slope_group(group: [Size], segments: [Segment]) -> Bool {
  group.size > 0 and grouping.is_rising(group) and group[0] < segments.size and every i: Size {
    group.has(i) == (i < segments.size and have_one_slope(segments[group[0]], segments[i]))
  }
}

// Leaves out the segments that have no length.
fn group_by_slope(segments: [Segment]) -> List<List<Size>> {
  claim every group in result { is_slope_group(group, segments) }
  claim every j in 0..segments.size {
    every i in 0..segments.size {
      if have_one_slope(segments[i], segments[j]) {
        any group in result { group.has(i) and group.has(j) }
      }
    }
  }

  keys =
    segments.map(each => if each.from != each.to { some(slope(each.from, each.to)) } else { none })
  prove every i, a in segments {
    every j, b in segments {
      (keys[i] is not none and keys[i] == keys[j]) == have_one_slope(a, b)
    }
  } by {
    if keys[i] is some(a_key) and keys[j] is some(b_key) { slopes_match(a, b, a_key, b_key) }
  }

  grouping.by_key(keys)
}

// Whether these are the positions of all the places that are on the line through a and b.
spec fn lists_line(line: [Size], places: [Point], a: Point, b: Point) -> Bool {
  every i: Size {
    line.has(i) == (i < places.size and exact_cross(a, b, places[i]) == 0)
  }
}

spec fn is_full_line(line: [Size], places: [Point]) -> Bool {
  grouping.is_rising(line) and any a in 0..places.size {
    any b in 0..places.size {
      lists_line(line, places, places[a], places[b])
        and any c in 0..places.size { are_in_line(places[a], places[b], places[c]) }
    }
  }
}

spec fn has_every_trio(lines: [List<Size>], places: [Point]) -> Bool {
  every a in 0..places.size {
    every b in 0..places.size {
      every c in 0..places.size {
        if are_in_line(places[a], places[b], places[c]) {
          any line in lines { line.has(a) and line.has(b) and line.has(c) }
        }
      }
    }
  }
}

// The lines through three or more different places, with every repeat of those.
fn lines_with_repeats(places: [Point]) -> List<List<Size>> {
  claim every line in result { is_full_line(line, places) }
  claim has_every_trio(result, places)

  stacks = group_by_place(places)
  distinct = stacks.map(stack => places[stack[0]])
  prove has_no_repeats(distinct)
  prove every k, stack in stacks {
    every i: Size {
      stack.has(i) == (i < places.size and places[i] == distinct[k])
    }
  }

  prove every place in places { distinct.has(place) }
  prove grouping.are_separate(stacks)
  sparse = lines_through(distinct)
  lines = sparse.map(line => grouping.merge(stacks, line))
  prove every k, line in lines { adds_repeats(line, places, sparse[k], distinct) }
  prove every k, line in lines { is_full_line(line, places) } by {
    repeats_fill_line(line, places, sparse[k], distinct)
  }

  proof repeats_are_found(lines, places, sparse, distinct)
  lines
}

fn lines_through(places: [Point]) -> List<List<Size>> {
  proved require has_no_repeats(places)
  claim every line in result { is_full_line(line, places) }
  claim has_every_trio(result, places)

  var lines = List<List<Size>>()
  for first in 0..places.size {
    invariant every line in lines { is_full_line(line, places) }
    invariant every done in 0..first { has_lines_from(lines, places, done) }

    lines.append(lines_from(places, first))
  }

  prove every a in 0..places.size {
    every b in 0..places.size {
      every c in 0..places.size {
        if are_in_line(places[a], places[b], places[c]) {
          any line in lines { line.has(a) and line.has(b) and line.has(c) }
        }
      }
    }
  } by {
    line_is_found(lines, places, a, b, c)
  }

  lines
}

// Each line is seen from all of its places, and is reported from the first.
fn lines_from(places: [Point], first: Size) -> List<List<Size>> {
  require first < places.size
  proved require has_no_repeats(places)
  claim every line in result { is_full_line(line, places) }
  claim has_lines_from(result, places, first)

  rays = places.map(place => Segment { from: places[first], to: place })
  groups = group_by_slope(rays)
  prove every j in 0..places.size {
    every k in 0..places.size {
      have_one_slope(rays[j], rays[k])
        == (j != first and k != first and exact_cross(places[first], places[j], places[k]) == 0)
    }
  }

  kept = groups.filter(others => others.size >= 2 and others[0] > first)
  lines = kept.map(others => [first] + others)
  prove every k, others in kept { is_full_line(lines[k], places) } by {
    prove is_slope_group(others, rays)
    prove lists_line(lines[k], places, places[first], places[others[0]])
    prove others.has(others[1])
    prove are_in_line(places[first], places[others[0]], places[others[1]])
  }

  prove every j in first + 1..places.size {
    every k in first + 1..places.size {
      if j != k
          and exact_cross(places[first], places[j], places[k]) == 0
          and (every earlier in 0..first {
            exact_cross(places[first], places[j], places[earlier]) != 0
          }) {
        any line in lines { lists_line(line, places, places[first], places[j]) }
      }
    }
  } by {
    prove any others in groups { others.has(j) and others.has(k) }
    prove every others in groups {
      if others.has(j) and others.has(k) {
        kept.has(others) and lists_line([first] + others, places, places[first], places[j])
      }
    } by {
      prove is_slope_group(others, rays)
      geometry.is_same_line(places[first], places[others[0]], places[first], places[j])
      prove others.has(others[0])
    }
  }

  lines
}

fn parallel_groups(segments: [Segment]) -> List<List<Size>> {
  claim every group in result {
    is_slope_group(group, segments)
      and any i in group { are_parallel(segments[group[0]], segments[i]) }
  }

  claim every i, a in segments {
    every j, b in segments {
      if are_parallel(a, b) {
        any group in result { group.has(i) and group.has(j) }
      }
    }
  }

  groups = group_by_slope(segments)
  prove every group in groups {
    every i in group {
      every j in group {
        if are_parallel(segments[i], segments[j]) {
          are_parallel(segments[group[0]], segments[i])
            or are_parallel(segments[group[0]], segments[j])
        }
      }
    }
  } by {
    one_is_parallel(segments[group[0]], segments[i], segments[j])
  }

  parallel = groups.filter(group => {
    first = segments[group[0]]
    group.any(i => cross(first.from, first.to, segments[i].from) != 0)
  })

  prove every group in groups {
    if any i in group { are_parallel(segments[group[0]], segments[i]) } { parallel.has(group) }
  }

  prove every i, a in segments {
    every j, b in segments {
      if are_parallel(a, b) {
        any group in parallel { group.has(i) and group.has(j) }
      }
    }
  } by {
    prove any group in groups { group.has(i) and group.has(j) }
    prove every group in groups {
      if group.has(i) and group.has(j) { parallel.has(group) }
    }
  }

  parallel
}

// Whether these are the positions of all the segments that pass through the spot.
spec fn lists_spot(group: [Size], segments: [Segment], spot: Spot) -> Bool {
  every i: Size {
    group.has(i) == (i < segments.size and segments[i].passes_through(spot))
  }
}

// A junction is all of the segments that pass through a spot where two of them cross.
spec fn is_junction(group: [Size], segments: [Segment]) -> Bool {
  grouping.is_rising(group) and any a in segments {
    any b in segments {
      any spot: Spot { cross_at(a, b, spot) and lists_spot(group, segments, spot) }
    }
  }
}

fn shared_crossings(segments: [Segment]) -> List<List<Size>> {
  claim every group in result { group.size >= 3 and is_junction(group, segments) }
  claim every a in 0..segments.size {
    every b in 0..segments.size {
      every c in 0..segments.size {
        every spot: Spot {
          if a != b
              and b != c
              and c != a
              and cross_at(segments[a], segments[b], spot)
              and segments[c].passes_through(spot) {
            any group in result { group.has(a) and group.has(b) and group.has(c) }
          }
        }
      }
    }
  } by {
    shared_crossing_is_found(result, segments, a, b, c, spot)
  }

  var groups = List<List<Size>>()
  for first in 0..segments.size {
    invariant every group in groups { group.size >= 3 and is_junction(group, segments) }
    invariant every done in 0..first { has_shared_from(groups, segments, done) }

    groups.append(shared_from(segments, first))
  }

  groups
}

// Each junction is seen from all of its segments, and is reported from the first.
fn shared_from(segments: [Segment], first: Size) -> List<List<Size>> {
  require first < segments.size
  claim every group in result { group.size >= 3 and is_junction(group, segments) }
  claim has_shared_from(result, segments, first)

  junctions = junctions_on(segments, first)
  prove every group in junctions {
    every spot: Spot {
      if is_first_through(segments, first, spot) and lists_spot(group, segments, spot) {
        group.size >= 3 and group[0] == first
      }
    }
  } by {
    first_reports_it(group, segments, first, spot)
  }

  junctions.filter(group => group.size >= 3 and group[0] == first)
}

fn junctions_on(segments: [Segment], first: Size) -> List<List<Size>> {
  require first < segments.size
  claim every group in result { is_junction(group, segments) }
  claim has_junctions_on(result, segments, first)

  segment = segments[first]
  cutters = group_by_cut(segments, segment)
  alongside = overlapping(segments, segment)
  junctions = cutters.map(across => junction(segments, segment, across, alongside))
  prove every k, across in cutters { is_junction(junctions[k], segments) } by {
    geometry.crossing_has_a_spot(segment, segments[across[0]])
  }

  prove every j, other in segments {
    every spot: Spot {
      if cross_at(segment, other, spot) {
        any group in junctions { lists_spot(group, segments, spot) }
      }
    }
  } by {
    prove any across in cutters { across.has(j) }
    prove every k, across in cutters {
      if across.has(j) { lists_spot(junctions[k], segments, spot) }
    } by {
      geometry.who_passes_through(segment, other, segments[across[0]], spot)
      prove cross_at(segment, segments[across[0]], spot)
    }
  }

  junctions
}

// A segment on the same line as this one can cross another only where this one does.
fn junction(
  segments: [Segment],
  _segment: Segment,
  across: [Size],
  alongside: [Size],
) -> List<Size> {
  proved require is_cut_group(across, segments, _segment)
  proved require lists_overlaps(alongside, segments, _segment)
  claim grouping.is_rising(result)
  claim every spot: Spot {
    if cross_at(_segment, segments[across[0]], spot) { lists_spot(result, segments, spot) }
  } by {
    prove every i, other in segments { result.has(i) == other.passes_through(spot) } by {
      geometry.who_passes_through(_segment, segments[across[0]], other, spot)
    }
  }

  through = alongside.filter(j => segments[j].crosses(segments[across[0]]))
  prove has_no_repeats(across + through)
  (across + through).sorted()
}

spec fn lists_overlaps(positions: [Size], segments: [Segment], segment: Segment) -> Bool {
  grouping.is_rising(positions) and every i: Size {
    positions.has(i) == (i < segments.size and share_a_stretch(segment, segments[i]))
  }
}

fn overlapping(segments: [Segment], segment: Segment) -> List<Size> {
  claim lists_overlaps(result, segments, segment)

  var positions = List<Size>()
  for at, other in segments {
    invariant lists_overlaps(positions, segments[..at], segment)

    if segment.overlaps(other) { positions.push(at) }
  }

  positions
}

// Whether these are all of the segments that cross this one at some one spot.
spec fn is_cut_group(group: [Size], segments: [Segment], segment: Segment) -> Bool {
  group.size > 0 and grouping.is_rising(group) and group[0] < segments.size and every i: Size {
    group.has(i)
      == (i < segments.size
        and pass_through_each_other(segment, segments[i])
        and geometry.cut_alike(segment, segments[group[0]], segments[i]))
  }
}

fn group_by_cut(segments: [Segment], segment: Segment) -> List<List<Size>> {
  claim every group in result { is_cut_group(group, segments, segment) }
  claim every i, other in segments {
    if pass_through_each_other(segment, other) {
      any group in result { group.has(i) }
    }
  }

  keys = segments.map(other => if segment.crosses(other) {
    some(split_ratio(segment, other))
  } else {
    none
  })

  prove every i, a in segments {
    every j, b in segments {
      if keys[i] is not none and keys[j] is not none {
        (keys[i] == keys[j]) == geometry.cut_alike(segment, a, b)
      }
    }
  } by {
    if keys[i] is some(a_key) and keys[j] is some(b_key) {
      ratios_match(segment, a, b, a_key, b_key)
    }
  }

  grouping.by_key(keys)
}

// The ratio, in its lowest terms, of the two parts that a crossing cuts the segment into.
fn split_ratio(segment: Segment, cutter: Segment) -> (i128, i128) {
  claim is_ratio_of(result, segment, cutter)

  before = cross(cutter.from, cutter.to, segment.from).abs()
  after = cross(cutter.from, cutter.to, segment.to).abs()
  var divisor = before, rest = after
  while rest != 0 {
    invariant divisor >= 0
      and rest >= 0
      and common_factor(divisor, rest) == common_factor(before, after)

    (divisor, rest) = (rest, divisor % rest)
  }

  proof if before != 0 or after != 0 { dividing_gives_lowest_form(before, after, divisor) }
  (before / divisor, after / divisor)
}

// The vertices and the edges that take part.
pub fn Coincidence.members(self) -> (List<Vertex>, List<Edge>) {
  match self {
    :same_place(vertices) | :in_line(vertices) => (vertices, [])
    :on_edge(vertex, edge) => ([vertex], [edge])
    :overlap(a, b) | :crossing(a, b) => ([], [a, b])
    :shared_crossing(edges) | :parallel(edges) => ([], edges)
  }
}

pub fn Coincidence.label(self) -> Text {
  match self {
    :same_place(vertices) => "Same place: {vertices.map(vertex => vertex.label()).join(" ")}"
    :on_edge(vertex, edge) => "Touch: {vertex.label()} on {edge.label()}"
    :overlap(a, b) => "Overlap: {a.label()} {b.label()}"
    :in_line(vertices) => "In line: {vertices.map(vertex => vertex.label()).join(" ")}"
    :shared_crossing(edges) => "Cross at one spot: {edges.map(edge => edge.label()).join(" ")}"
    :crossing(a, b) => "Cross: {a.label()} {b.label()}"
    :parallel(edges) => "Parallel: {edges.map(edge => edge.label()).join(" ")}"
  }
}
