// Finds the vertices that miss an edge's line by the least amount that the grid allows.
import ./drawing { Drawing, Edge, Vertex }
import ./guide { Guide }

// As seen from the edge's start, looking toward its end.
pub type Side = left | right

pub data NearMiss { vertex: Vertex, side: Side, edge: Edge }

// They go by edge, and within an edge by vertex.
pub fn find_all(drawing: Drawing) -> List<NearMiss> {
  vertices = drawing.vertices()
  var found = List<NearMiss>()
  for edge in drawing.edges() {
    segment = drawing.segment_of(edge)
    line = Guide.through(segment.from, segment.to) else continue
    for vertex in vertices {
      side = side_of(line.track_of(drawing.place_of(vertex))) else continue
      found.push(NearMiss { vertex, side, edge })
    }
  }

  found
}

table side_of(track: i128) -> Side? {
  1    => :left
  -1   => :right
  else => none
}

pub fn NearMiss.label(self) -> Text {
  "Near miss: {@vertex.label()} {@side.name} of {@edge.label()}"
}
