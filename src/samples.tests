// Drawings for the tests.
import random
import ./drawing { Drawing, Polygon }
import ./geometry { Coordinate, Limits, Point, grid_edge }

pub const whole_grid = Limits { low: -grid_edge, high: grid_edge }

pub fn points(places: [(Coordinate, Coordinate)]) -> List<Point> {
  places.map(((x, y)) => Point { x, y })
}

pub fn polygon(corners: [(Coordinate, Coordinate)]) -> Polygon {
  Polygon { corners: points(corners) }
}

pub fn square(low: Coordinate, high: Coordinate) -> Polygon {
  polygon([(low, low), (high, low), (high, high), (low, high)])
}

// A triangle with p1 on its first edge, and p2 barely right of it.
pub fn grazed() -> Drawing {
  Drawing { polygons: [polygon([(0, 0), (10, 6), (-2, 7)])], points: points([(5, 3), (7, 4)]) }
}

// A drawing to generate. Its grid is 5 by 5, so that coincidences are common, and a seed spreads
// its vertices more evenly than generated coordinates would be.
pub data Crowded { seed: u64, point_count: Few, polygon_count: Few }

pub type Few = Int where 0 <= it <= 3

pub fn Crowded.drawing(self) -> Drawing {
  var rng = random.new(@seed), drawing = Drawing { points: scatter(edit rng, @point_count) }
  for _ in 0..@polygon_count {
    corner_count = 3 + rng.below(3)
    drawing.polygons.push(Polygon { corners: scatter(edit rng, corner_count) })
  }

  drawing
}

// The same drawing, with each edge replaced by a horizontal one and then a vertical one.
pub fn Crowded.floor_plan(self) -> Drawing {
  var drawing = @drawing()
  for edit shape in drawing.polygons {
    sides = List.filled_by(shape.corners.size, i => shape.side(i))
    corners = sides.flat_map(side => points([(side.from.x, side.from.y), (side.to.x, side.from.y)]))
    shape = Polygon { corners }
  }

  drawing
}

fn scatter(edit rng: random.Rng, count: Size) -> List<Point> {
  List.filled_by(count, _ => Point { x: rng.below(5) - 2, y: rng.below(5) - 2 })
}

// A crowded drawing that's stretched across the whole grid, which keeps its coincidences. Then some
// of its vertices are nudged by one, which turns theirs into misses that no float could see.
pub data Sliver { crowded: Crowded, stretch: Stretch, nudges: Few }

// A sheared drawing keeps its tiny area, so it's far thinner than the space between grid points.
pub type Stretch = sheared | askew

pub fn Sliver.drawing(self) -> Drawing {
  var rng = random.new(~@crowded.seed), drawing = @crowded.drawing()
  reach = grid_edge / 5
  shear = rng.below(reach)
  factors: List<Int> = match @stretch {
    :sheared => [shear, shear - 1, shear + 1, shear]
    :askew => List.filled_by(4, _ => rng.below(2 * reach) - reach)
  }

  (x, y) = (rng.below(reach) - reach / 2, rng.below(reach) - reach / 2)
  vertices = drawing.vertices()
  for vertex in vertices {
    small = drawing.place_of(vertex)
    drawing.move(vertex, Point {
      x: x + factors[0] * small.x + factors[1] * small.y,
      y: y + factors[2] * small.x + factors[3] * small.y,
    })
  }

  for _ in 0..@nudges {
    vertex = rng.choice(vertices) else break
    place = drawing.place_of(vertex)
    drawing.move(vertex, Point { x: place.x + rng.below(3) - 1, y: place.y + rng.below(3) - 1 })
  }

  drawing
}
