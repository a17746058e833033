// What `find_all` is proved to find. These are only used by claims.
part of coincidences

// What each kind of coincidence means.
pub spec fn Coincidence.holds_in(self, drawing: Drawing) -> Bool {
  match self {
    :same_place(vertices) => is_stack(drawing, vertices)
    :on_edge(vertex, edge) => is_touch(drawing, vertex, edge)
    :overlap(a, b) => is_overlap(drawing, a, b)
    :in_line(vertices) => is_line(drawing, vertices)
    :shared_crossing(edges) => is_shared_crossing(drawing, edges)
    :crossing(a, b) => is_crossing(drawing, a, b)
    :parallel(edges) => is_parallel_group(drawing, edges)
  }
}

// Two or more vertices, which are all of those in their place.
spec fn is_stack(drawing: Drawing, members: [Vertex]) -> Bool {
  members.size >= 2
    and has_no_repeats(members)
    and drawing.has_vertex(members[0])
    and every vertex: Vertex {
      members.has(vertex) == are_together(drawing, vertex, members[0])
    }
}

spec fn are_together(drawing: Drawing, a: Vertex, b: Vertex) -> Bool {
  drawing.has_vertex(a) and drawing.has_vertex(b) and drawing.place_of(a) == drawing.place_of(b)
}

spec fn is_touch(drawing: Drawing, vertex: Vertex, edge: Edge) -> Bool {
  drawing.has_vertex(vertex)
    and drawing.has_edge(edge)
    and drawing.segment_of(edge).has_between_ends(drawing.place_of(vertex))
}

spec fn are_two_edges(drawing: Drawing, a: Edge, b: Edge) -> Bool {
  drawing.has_edge(a) and drawing.has_edge(b) and a != b
}

spec fn is_overlap(drawing: Drawing, a: Edge, b: Edge) -> Bool {
  are_two_edges(drawing, a, b) and share_a_stretch(drawing.segment_of(a), drawing.segment_of(b))
}

// All of the vertices on a line that has them in three or more places.
spec fn is_line(drawing: Drawing, members: [Vertex]) -> Bool {
  has_no_repeats(members) and any a in members {
    any b in members {
      (any c in members { line_up(drawing, a, b, c) })
        and every vertex: Vertex { members.has(vertex) == is_on_line(drawing, vertex, a, b) }
    }
  }
}

spec fn is_on_line(drawing: Drawing, vertex: Vertex, a: Vertex, b: Vertex) -> Bool {
  drawing.has_vertex(vertex)
    and drawing.has_vertex(a)
    and drawing.has_vertex(b)
    and exact_cross(drawing.place_of(a), drawing.place_of(b), drawing.place_of(vertex)) == 0
}

spec fn line_up(drawing: Drawing, a: Vertex, b: Vertex, c: Vertex) -> Bool {
  drawing.has_vertex(a)
    and drawing.has_vertex(b)
    and drawing.has_vertex(c)
    and are_in_line(drawing.place_of(a), drawing.place_of(b), drawing.place_of(c))
}

spec fn are_in_line(a: Point, b: Point, c: Point) -> Bool {
  a != b and b != c and c != a and exact_cross(a, b, c) == 0
}

// Three or more edges, which are all of those that pass through a spot where two of them cross.
spec fn is_shared_crossing(drawing: Drawing, members: [Edge]) -> Bool {
  members.size >= 3
    and has_no_repeats(members)
    and (any a in members {
      any b in members { is_crossing(drawing, a, b) }
    })
    and any spot: Spot {
      every edge: Edge { members.has(edge) == passes_through(drawing, edge, spot) }
    }
}

spec fn passes_through(drawing: Drawing, edge: Edge, spot: Spot) -> Bool {
  drawing.has_edge(edge) and drawing.segment_of(edge).passes_through(spot)
}

spec fn cross_together(drawing: Drawing, a: Edge, b: Edge, c: Edge) -> Bool {
  is_crossing(drawing, a, b) and c != a and c != b and any spot: Spot {
    passes_through(drawing, a, spot)
      and passes_through(drawing, b, spot)
      and passes_through(drawing, c, spot)
  }
}

spec fn is_crossing(drawing: Drawing, a: Edge, b: Edge) -> Bool {
  are_two_edges(drawing, a, b)
    and pass_through_each_other(drawing.segment_of(a), drawing.segment_of(b))
}

// All of the edges that have some one slope, if they aren't all on one line.
spec fn is_parallel_group(drawing: Drawing, members: [Edge]) -> Bool {
  members.size > 0
    and has_no_repeats(members)
    and (any other in members { is_parallel_pair(drawing, members[0], other) })
    and every edge: Edge {
      members.has(edge) == run_the_same_way(drawing, members[0], edge)
    }
}

spec fn run_the_same_way(drawing: Drawing, a: Edge, b: Edge) -> Bool {
  drawing.has_edge(a)
    and drawing.has_edge(b)
    and have_one_slope(drawing.segment_of(a), drawing.segment_of(b))
}

spec fn is_parallel_pair(drawing: Drawing, a: Edge, b: Edge) -> Bool {
  are_two_edges(drawing, a, b) and are_parallel(drawing.segment_of(a), drawing.segment_of(b))
}

// What it means for a list to miss none of a kind.

spec fn has_every_stack(found: [Coincidence], drawing: Drawing) -> Bool {
  every a: Vertex {
    every b: Vertex {
      if a != b and are_together(drawing, a, b) {
        any each in found {
          each is :same_place(members) and members.has(a) and members.has(b)
        }
      }
    }
  }
}

spec fn has_every_touch(found: [Coincidence], drawing: Drawing) -> Bool {
  every vertex: Vertex {
    every edge: Edge {
      if is_touch(drawing, vertex, edge) { found.has(:on_edge(vertex, edge)) }
    }
  }
}

spec fn has_every_overlap(found: [Coincidence], drawing: Drawing) -> Bool {
  every a: Edge {
    every b: Edge {
      if is_overlap(drawing, a, b) { found.has(:overlap(a, b)) or found.has(:overlap(b, a)) }
    }
  }
}

spec fn has_every_line(found: [Coincidence], drawing: Drawing) -> Bool {
  every a: Vertex {
    every b: Vertex {
      every c: Vertex {
        if line_up(drawing, a, b, c) {
          any each in found {
            each is :in_line(members) and members.has(a) and members.has(b) and members.has(c)
          }
        }
      }
    }
  }
}

spec fn has_every_shared_crossing(found: [Coincidence], drawing: Drawing) -> Bool {
  every a: Edge {
    every b: Edge {
      every c: Edge {
        if cross_together(drawing, a, b, c) {
          any each in found {
            each is :shared_crossing(members)
              and members.has(a)
              and members.has(b)
              and members.has(c)
          }
        }
      }
    }
  }
}

spec fn has_every_crossing(found: [Coincidence], drawing: Drawing) -> Bool {
  every a: Edge {
    every b: Edge {
      if is_crossing(drawing, a, b) { found.has(:crossing(a, b)) or found.has(:crossing(b, a)) }
    }
  }
}

spec fn has_every_parallel(found: [Coincidence], drawing: Drawing) -> Bool {
  every a: Edge {
    every b: Edge {
      if is_parallel_pair(drawing, a, b) {
        any each in found {
          each is :parallel(members) and members.has(a) and members.has(b)
        }
      }
    }
  }
}
