// The points and polygons of one test case, and the names that the user knows them by.
import ./geometry { Limits, Point, Segment }

// A polygon may cross itself or repeat a corner. Only a promise rules that out.
pub data Polygon { corners: List<Point> } where corners.size >= 3, "needs three corners"

pub data Drawing { points: List<Point> = [], polygons: List<Polygon> = [] }

// A loose point, such as p3, or a polygon's corner, such as B2.
pub type Vertex = point(index: Size) | corner(polygon: Size, index: Size)

// The edge from corner `from` to the one after it, which is `to`.
pub data Edge { polygon: Size, from: Size, to: Size }

pub fn Polygon.after(self, index: Size) -> Size {
  claim if index < @corners.size { result == (index + 1) % @corners.size }

  if index + 1 < @corners.size { index + 1 } else { 0 }
}

// The edge that starts at this corner.
pub fn Polygon.side(self, index: Size) -> Segment {
  require index < @corners.size
  claim result.from == @corners[index] and result.to == @corners[(index + 1) % @corners.size]

  Segment { from: @corners[index], to: @corners[@after(index)] }
}

// The same outline the other way round, from the same first corner.
pub fn Polygon.reversed(self) -> Polygon {
  Polygon { corners: @corners[..1] + @corners[1..].reversed() }
}

pub spec fn Drawing.has_vertex(self, vertex: Vertex) -> Bool {
  match vertex {
    :point(index) => index < @points.size
    :corner(polygon, index) => polygon < @polygons.size and index < @polygons[polygon].corners.size
  }
}

pub spec fn Drawing.has_edge(self, edge: Edge) -> Bool {
  @has_vertex(:corner(edge.polygon, edge.from))
    and edge.to == (edge.from + 1) % @polygons[edge.polygon].corners.size
}

pub spec fn has_no_repeats<T: Exact + Equal>(items: [T]) -> Bool {
  every i in 0..items.size {
    every j in 0..i { items[i] != items[j] }
  }
}

// Every vertex, with the polygons' corners first.
pub fn Drawing.vertices(self) -> List<Vertex> {
  claim every vertex: Vertex { result.has(vertex) == @has_vertex(vertex) }
  claim has_no_repeats(result) and result.size == @all_places().size

  var vertices = List<Vertex>()
  for number, polygon in @polygons {
    invariant vertices.size == @polygons[..number].flat_map(each => each.corners).size
    invariant has_no_repeats(vertices)

    for index in 0..polygon.corners.size {
      invariant every vertex: Vertex {
        vertices.has(vertex)
          == (@has_vertex(vertex)
            and vertex is :corner(shape, at)
            and (shape < number or (shape == number and at < index)))
      }

      vertices.push(:corner(number, index))
    }
  }

  for index in 0..@points.size {
    invariant every vertex: Vertex {
      vertices.has(vertex) == (@has_vertex(vertex) and not (vertex is :point(at) and at >= index))
    }

    vertices.push(:point(index))
  }

  vertices
}

// Where each of `vertices` is, in the same order.
pub fn Drawing.places(self) -> List<Point> {
  claim result == @all_places()

  @polygons.flat_map(polygon => polygon.corners) + @points
}

pub spec fn Drawing.all_places(self) -> [Point] {
  @polygons.flat_map(polygon => polygon.corners) + @points
}

pub spec fn Drawing.is_within(self, limits: Limits) -> Bool {
  (every point in @points { limits.has(point) }) and every polygon in @polygons {
    every corner in polygon.corners { limits.has(corner) }
  }
}

pub fn Drawing.edges(self) -> List<Edge> {
  claim every edge: Edge { result.has(edge) == @has_edge(edge) }
  claim has_no_repeats(result)

  var edges = List<Edge>()
  for number, polygon in @polygons {
    for from in 0..polygon.corners.size {
      invariant every edge: Edge {
        edges.has(edge)
          == (@has_edge(edge)
            and (edge.polygon < number or (edge.polygon == number and edge.from < from)))
      }

      edges.push(Edge { polygon: number, from, to: polygon.after(from) })
    }
  }

  edges
}

pub fn Drawing.place_of(self, vertex: Vertex) -> Point {
  match vertex {
    :point(index) => @points[index]
    :corner(polygon, index) => @polygons[polygon].corners[index]
  }
}

pub fn Drawing.move(edit self, vertex: Vertex, to: Point) {
  match vertex {
    :point(index) => @points[index] = to
    :corner(polygon, index) => @polygons[polygon].corners[index] = to
  }
}

pub fn Drawing.segment_of(self, edge: Edge) -> Segment { @polygons[edge.polygon].side(edge.from) }

// Polygons are A to Z, then AA, AB and so on.
pub fn polygon_label(number: Size) -> Text {
  letter = Char(u8('A' + number % 26))
  if number < 26 { "{letter}" } else { "{polygon_label(number / 26 - 1)}{letter}" }
}

pub fn Vertex.label(self) -> Text {
  match self {
    :point(index) => "p{index + 1}"
    :corner(polygon, index) => "{polygon_label(polygon)}{index + 1}"
  }
}

pub fn Edge.label(self) -> Text {
  "{Vertex.corner(@polygon, @from).label()}-{Vertex.corner(@polygon, @to).label()}"
}

expect [0, 25, 26, 701, 702].map(number => polygon_label(number)) == ["A", "Z", "AA", "ZZ", "AAA"]

test "vertices and places are in the same order" (drawing: Drawing) {
  expect drawing.vertices().map(vertex => drawing.place_of(vertex)) == drawing.places()
}
