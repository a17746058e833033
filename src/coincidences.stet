// Finds every exact coincidence in a drawing, in time that grows with the square of its size.
import ./drawing { Drawing, Edge, Vertex, has_no_repeats }
import ./geometry {
  Point, Segment, Spot, are_parallel, cross, cross_at, exact_cross, have_one_slope,
  pass_through_each_other, share_a_stretch,
}
import ./grouping

part coincidences/definitions, coincidences/junctions, coincidences/slopes, proofs/coincidences

// Vertices and edges are listed in the drawing's order, and each list is as long as it can be.
pub type Coincidence =
  // Two or more vertices.
  | same_place(List<Vertex>)
  // The vertex is between the edge's ends.
  | on_edge(Vertex, Edge)
  | overlap(Edge, Edge)
  // The vertices on a line that has them in three or more places.
  | in_line(List<Vertex>)
  // Three or more edges that pass through a spot where two of them cross.
  | shared_crossing(List<Edge>)
  | crossing(Edge, Edge)
  // Edges that run the same way, on two or more lines.
  | parallel(List<Edge>)

// The rarer kinds come first.
pub fn find_all(drawing: Drawing) -> List<Coincidence> {
  claim never panics
  claim every found in result { found.holds_in(drawing) }
  claim has_every_stack(result, drawing)
  claim has_every_touch(result, drawing)
  claim has_every_overlap(result, drawing)
  claim has_every_line(result, drawing)
  claim has_every_shared_crossing(result, drawing)
  claim has_every_crossing(result, drawing)
  claim has_every_parallel(result, drawing)

  var found = find_stacks(drawing)
  found.append(find_touches(drawing))
  found.append(find_overlaps(drawing))
  found.append(find_lines(drawing))
  found.append(find_shared_crossings(drawing))
  found.append(find_crossings(drawing))
  found.append(find_parallels(drawing))
  found
}

fn vertices_and_places(drawing: Drawing) -> (List<Vertex>, List<Point>) {
  claim every vertex: Vertex { result.0.has(vertex) == drawing.has_vertex(vertex) }
  claim has_no_repeats(result.0) and result.1.size == result.0.size
  claim every i, vertex in result.0 {
    drawing.has_vertex(vertex) and result.1[i] == drawing.place_of(vertex)
  }

  vertices = drawing.vertices()
  places = vertices.map(vertex => drawing.place_of(vertex))
  (vertices, places)
}

fn edges_and_segments(drawing: Drawing) -> (List<Edge>, List<Segment>) {
  claim every edge: Edge { result.0.has(edge) == drawing.has_edge(edge) }
  claim has_no_repeats(result.0) and result.1.size == result.0.size
  claim every i, edge in result.0 {
    drawing.has_edge(edge) and result.1[i] == drawing.segment_of(edge)
  }

  edges = drawing.edges()
  segments = edges.map(edge => drawing.segment_of(edge))
  (edges, segments)
}

fn find_stacks(drawing: Drawing) -> List<Coincidence> {
  claim every found in result { found.holds_in(drawing) }
  claim has_every_stack(result, drawing)

  (vertices, places) = vertices_and_places(drawing)
  stacks = group_by_place(places).filter(stack => stack.size > 1)
  found = stacks.map(stack => Coincidence.same_place(pick(vertices, stack)))
  prove every k in 0..stacks.size {
    found[k] is :same_place(members) and is_stack(drawing, members)
  }

  prove every i, a in vertices {
    every j, b in vertices {
      if i != j and places[i] == places[j] {
        any each in found {
          each is :same_place(members) and members.has(a) and members.has(b)
        }
      }
    }
  } by {
    prove any stack in stacks { stack.has(i) and stack.has(j) }
  }

  found
}

fn find_touches(drawing: Drawing) -> List<Coincidence> {
  claim every found in result { found.holds_in(drawing) }
  claim has_every_touch(result, drawing)

  (vertices, places) = vertices_and_places(drawing)
  (edges, segments) = edges_and_segments(drawing)
  var found = List<Coincidence>()
  for i, place in places {
    invariant every done in 0..i {
      every j, segment in segments {
        if segment.has_between_ends(places[done]) { found.has(:on_edge(vertices[done], edges[j])) }
      }
    }

    for j, segment in segments {
      invariant every done in 0..j {
        if segments[done].has_between_ends(place) { found.has(:on_edge(vertices[i], edges[done])) }
      }

      if segment.has_between_ends(place) { found.push(:on_edge(vertices[i], edges[j])) }
    }
  }

  found
}

fn find_overlaps(drawing: Drawing) -> List<Coincidence> {
  claim every found in result { found.holds_in(drawing) }
  claim has_every_overlap(result, drawing)

  (edges, segments) = edges_and_segments(drawing)
  found = pairs_where(segments, (a, b) => a.overlaps(b))
    .map(((i, j)) => Coincidence.overlap(edges[i], edges[j]))
  prove every i, a in edges {
    every j, b in edges {
      if is_overlap(drawing, a, b) { found.has(:overlap(a, b)) or found.has(:overlap(b, a)) }
    }
  } by {
    geometry.order_is_ignored(segments[i], segments[j])
  }

  found
}

fn find_lines(drawing: Drawing) -> List<Coincidence> {
  claim every found in result { found.holds_in(drawing) }
  claim has_every_line(result, drawing)

  (vertices, places) = vertices_and_places(drawing)
  lines = lines_with_repeats(places)
  found = lines.map(line => Coincidence.in_line(pick(vertices, line)))
  prove every k, line in lines { found[k] is :in_line(members) and is_line(drawing, members) } by {
    if found[k] is :in_line(members) { names_line(drawing, members, line, vertices, places) }
  }

  prove every i, a in vertices {
    every j, b in vertices {
      every k, c in vertices {
        if are_in_line(places[i], places[j], places[k]) {
          any each in found {
            each is :in_line(members) and members.has(a) and members.has(b) and members.has(c)
          }
        }
      }
    }
  } by {
    prove any line in lines { line.has(i) and line.has(j) and line.has(k) }
  }

  found
}

fn find_shared_crossings(drawing: Drawing) -> List<Coincidence> {
  claim every found in result { found.holds_in(drawing) }
  claim has_every_shared_crossing(result, drawing)

  (edges, segments) = edges_and_segments(drawing)
  groups = shared_crossings(segments)
  found = groups.map(group => Coincidence.shared_crossing(pick(edges, group)))
  prove every k, group in groups {
    found[k] is :shared_crossing(members) and is_shared_crossing(drawing, members)
  } by {
    if found[k] is :shared_crossing(members) {
      names_junction(drawing, members, group, edges, segments)
    }
  }

  prove every i, a in edges {
    every j, b in edges {
      every k, c in edges {
        if cross_together(drawing, a, b, c) {
          any each in found {
            each is :shared_crossing(members)
              and members.has(a)
              and members.has(b)
              and members.has(c)
          }
        }
      }
    }
  } by {
    prove any spot: Spot {
      cross_at(segments[i], segments[j], spot) and segments[k].passes_through(spot)
    }

    prove any group in groups { group.has(i) and group.has(j) and group.has(k) }
  }

  found
}

fn find_crossings(drawing: Drawing) -> List<Coincidence> {
  claim every found in result { found.holds_in(drawing) }
  claim has_every_crossing(result, drawing)

  (edges, segments) = edges_and_segments(drawing)
  found = pairs_where(segments, (a, b) => a.crosses(b))
    .map(((i, j)) => Coincidence.crossing(edges[i], edges[j]))
  prove every i, a in edges {
    every j, b in edges {
      if is_crossing(drawing, a, b) { found.has(:crossing(a, b)) or found.has(:crossing(b, a)) }
    }
  } by {
    geometry.order_is_ignored(segments[i], segments[j])
  }

  found
}

fn find_parallels(drawing: Drawing) -> List<Coincidence> {
  claim every found in result { found.holds_in(drawing) }
  claim has_every_parallel(result, drawing)

  (edges, segments) = edges_and_segments(drawing)
  groups = parallel_groups(segments)
  found = groups.map(group => Coincidence.parallel(pick(edges, group)))
  prove every k in 0..groups.size {
    found[k] is :parallel(members) and is_parallel_group(drawing, members)
  }

  prove every i, a in edges {
    every j, b in edges {
      if are_parallel(segments[i], segments[j]) {
        any each in found {
          each is :parallel(members) and members.has(a) and members.has(b)
        }
      }
    }
  } by {
    prove any group in groups { group.has(i) and group.has(j) }
  }

  found
}

// The items at these positions.
fn pick<T: Copy + Equal + Owned>(items: [T], positions: [Size]) -> List<T> {
  claim result.size == positions.size
  claim every k, i in positions { i < items.size and result[k] == items[i] }
  claim if has_no_repeats(items) {
    (every i, item in items { result.has(item) == positions.has(i) })
      and if grouping.is_rising(positions) { has_no_repeats(result) }
  }

  positions.map(i => items[i])
}

// The helpers below answer with positions in the list that they're given.

fn group_by_place(places: [Point]) -> List<List<Size>> {
  claim every stack in result {
    stack.size > 0 and grouping.is_rising(stack) and stack[0] < places.size and every i: Size {
      stack.has(i) == (i < places.size and places[i] == places[stack[0]])
    }
  }

  claim every i in 0..places.size {
    any stack in result { stack.has(i) }
  }

  claim every i, stack in result {
    every j in 0..i { places[result[j][0]] != places[stack[0]] }
  }

  grouping.by_key(places.map(place => some(place)))
}

fn pairs_where(
  segments: [Segment],
  is_related: fn(Segment, Segment) -> Bool,
) -> List<(Size, Size)> {
  claim every (i, j) in result {
    i < j < segments.size and is_related(segments[i], segments[j])
  }

  claim every j in 0..segments.size {
    every i in 0..j {
      if is_related(segments[i], segments[j]) { result.has((i, j)) }
    }
  }

  var pairs = List<(Size, Size)>()
  for i in 0..segments.size {
    invariant every done in 0..i {
      every j in done + 1..segments.size {
        if is_related(segments[done], segments[j]) { pairs.has((done, j)) }
      }
    }

    spec earlier = pairs
    for j in i + 1..segments.size {
      invariant earlier.is_prefix_of(pairs)
      invariant every done in i + 1..j {
        if is_related(segments[i], segments[done]) { pairs.has((i, done)) }
      }

      if is_related(segments[i], segments[j]) { pairs.push((i, j)) }
    }
  }

  pairs
}

// The vertices and the edges that take part.
pub fn Coincidence.members(self) -> (List<Vertex>, List<Edge>) {
  match self {
    :same_place(vertices) | :in_line(vertices) => (vertices, [])
    :on_edge(vertex, edge) => ([vertex], [edge])
    :overlap(a, b) | :crossing(a, b) => ([], [a, b])
    :shared_crossing(edges) | :parallel(edges) => ([], edges)
  }
}

pub fn Coincidence.label(self) -> Text {
  match self {
    :same_place(vertices) => "Same place: {vertices.map(vertex => vertex.label()).join(" ")}"
    :on_edge(vertex, edge) => "Touch: {vertex.label()} on {edge.label()}"
    :overlap(a, b) => "Overlap: {a.label()} {b.label()}"
    :in_line(vertices) => "In line: {vertices.map(vertex => vertex.label()).join(" ")}"
    :shared_crossing(edges) => "Cross at one spot: {edges.map(edge => edge.label()).join(" ")}"
    :crossing(a, b) => "Cross: {a.label()} {b.label()}"
    :parallel(edges) => "Parallel: {edges.map(edge => edge.label()).join(" ")}"
  }
}
