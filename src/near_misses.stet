// Finds the vertices that miss an edge's line by the least amount that the grid allows.
import ./drawing { Drawing, Edge, Vertex, has_no_repeats }
import ./geometry { exact_cross }
import ./guide { Guide }

// As seen from the edge's start, looking toward its end.
pub type Side = left | right

pub data NearMiss { vertex: Vertex, side: Side, edge: Edge }

pub spec fn NearMiss.holds_in(self, drawing: Drawing) -> Bool {
  if not (drawing.has_vertex(@vertex) and drawing.has_edge(@edge)) { return false }
  (segment, place) = (drawing.segment_of(@edge), drawing.place_of(@vertex))
  segment.is_barely_missed_by(place)
    and (@side is :left) == (exact_cross(segment.from, segment.to, place) > 0)
}

// They go by edge, and within an edge by vertex.
pub fn find_all(drawing: Drawing) -> List<NearMiss> {
  claim never panics except ["deep recursion"]
  claim every miss: NearMiss { result.has(miss) == miss.holds_in(drawing) }
  claim has_no_repeats(result)

  edges = drawing.edges()
  var found = List<NearMiss>()
  for at, edge in edges {
    invariant every miss: NearMiss {
      found.has(miss) == (edges[..at].has(miss.edge) and miss.holds_in(drawing))
    }

    found.append(find_along(drawing, edge))
  }

  found
}

fn find_along(drawing: Drawing, edge: Edge) -> List<NearMiss> {
  proved require drawing.has_edge(edge)
  claim never panics except ["deep recursion"]
  claim every miss: NearMiss {
    result.has(miss) == (miss.edge == edge and miss.holds_in(drawing))
  }

  claim has_no_repeats(result)

  (segment, vertices) = (drawing.segment_of(edge), drawing.vertices())
  line = Guide.through(segment.from, segment.to) else return []
  var found = List<NearMiss>()
  for at, vertex in vertices {
    invariant every miss: NearMiss {
      found.has(miss)
        == (miss.edge == edge and vertices[..at].has(miss.vertex) and miss.holds_in(drawing))
    }

    invariant has_no_repeats(found)

    place = drawing.place_of(vertex)
    proof guide.nearest_tracks_barely_miss(line, segment, place)
    side = side_of(line.track_of(place)) else continue
    found.push(NearMiss { vertex, side, edge })
  }

  found
}

table side_of(track: i128) -> Side? {
  1    => :left
  -1   => :right
  else => none
}

pub fn NearMiss.label(self) -> Text {
  "Near miss: {@vertex.label()} {@side.name} of {@edge.label()}"
}
