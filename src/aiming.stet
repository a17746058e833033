// Commands that take the pen to a vertex, or along the chosen line.
part of app

// Where several vertices are at the pen, it's the one that Tab went to, or else the last.
pub fn App.vertex_at_pen(self) -> Vertex? {
  here = @drawing().vertices().filter(vertex => @drawing().place_of(vertex) == @pen)
  if @last_vertex is some(vertex) and here.has(vertex) { vertex } else { here.last() }
}

// The edge that the line was laid along, if it's still there.
pub fn App.chosen_edge(self) -> Edge? {
  edge = try @last_edge
  pinned = Segment { from: try @line_start, to: try @line_end }
  if @drawing().edges().has(edge) and @drawing().segment_of(edge) == pinned { edge } else { none }
}

pub fn App.line(self) -> Guide? { Guide.through(try @line_start, try @line_end) }

// Goes round the items from the current one, or starts at an end if there's none.
fn neighbor<T: Copy + Equal + Owned>(items: [T], current: T?, heading: Heading) -> T? {
  at = if current is some(item) { items.find(item) } else { none }
  match heading {
    :forward => items.get((at else -1) + 1) else items.first()
    :backward => items.get((at else 0) - 1) else items.last()
  }
}

fn App.visit_vertex(edit self, heading: Heading) {
  vertex = neighbor(@drawing().vertices(), @vertex_at_pen(), heading)
    else fail Refusal { reason: "Nothing has been drawn yet." }
  @last_vertex = vertex
  @pen = @drawing().place_of(vertex)
}

// Starts with the edge that leaves the pen's corner, unless an edge is chosen already.
fn App.choose_edge(edit self, heading: Heading) {
  edges = @drawing().edges()
  current = @chosen_edge()
  leaving = edges.first_where(
    edge => current is none and @vertex_at_pen() == :corner(edge.polygon, edge.from)
  )
  edge = leaving
    else neighbor(edges, current, heading)
    else fail Refusal { reason: "There are no polygons yet." }
  @lay_line(edge)
}

fn App.lay_line(edit self, edge: Edge) {
  segment = @drawing().segment_of(edge)
  @last_edge = edge
  (@line_start, @line_end) = (segment.from, segment.to)
}

fn App.jump(edit self, track: NearTrack, heading: Heading) {
  claim if succeeds {
    (old self).line() is some(line) and line.jump(old @pen, track, heading, @rules().limits) == @pen
  }

  line = @line() else fail Refusal {
    reason: "Choose a line first: press a and b in two places, or e for an edge.",
  }

  @pen = line.jump(@pen, track, heading, @rules().limits)
    else fail Refusal { reason: "There's no such grid point that way within the limits." }
}

fn App.browse(edit self) {
  if @findings.row_count() == 0 {
    fail Refusal { reason: "There are no coincidences or near misses." }
  }

  @open(:browsing(0))
}

// Brings a coincidence or a near miss into sight, and puts the pen on it.
pub fn App.visit_row(edit self, row: Size) {
  (vertices, edges) = @findings.members_at(row)
  ends =
    edges.flat_map(edge => [Vertex.corner(edge.polygon, edge.from), :corner(edge.polygon, edge.to)])
  members = vertices + ends
  @camera.fit(members.map(vertex => @drawing().place_of(vertex)))
  @pen = @drawing().place_of(members[0])
  @last_vertex = members[0]
  if @findings.near_miss_at(row) is some(miss) { @lay_line(miss.edge) }
  @open(:drawing)
}
