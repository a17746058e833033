// Drawings for the tests.
import random
import ./drawing { Drawing, Polygon }
import ./geometry { Coordinate, Point }

pub fn points(places: [(Coordinate, Coordinate)]) -> List<Point> {
  places.map(((x, y)) => Point { x, y })
}

pub fn polygon(corners: [(Coordinate, Coordinate)]) -> Polygon {
  Polygon { corners: points(corners) }
}

pub fn square(low: Coordinate, high: Coordinate) -> Polygon {
  polygon([(low, low), (high, low), (high, high), (low, high)])
}

// A drawing to generate. Its grid is 5 by 5, so that coincidences are common, and a seed spreads
// its vertices more evenly than generated coordinates would be.
pub data Crowded { seed: u64, point_count: Few, polygon_count: Few }

pub type Few = Int where 0 <= it <= 3

pub fn Crowded.drawing(self) -> Drawing {
  var rng = random.new(@seed), drawing = Drawing { points: scatter(edit rng, @point_count) }
  for _ in 0..@polygon_count {
    corner_count = 3 + rng.below(3)
    drawing.polygons.push(Polygon { corners: scatter(edit rng, corner_count) })
  }

  drawing
}

fn scatter(edit rng: random.Rng, count: Size) -> List<Point> {
  List.filled_by(count, _ => Point { x: rng.below(5) - 2, y: rng.below(5) - 2 })
}
