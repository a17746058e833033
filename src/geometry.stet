// The grid of whole numbers.

// The usual largest bound in contests, since a difference of two such numbers fits in 64 bits.
pub const grid_edge = 1_000_000_000_000_000_000

pub type Coordinate = Int where -grid_edge <= it <= grid_edge
pub data Point { x: Coordinate, y: Coordinate }

pub const origin = Point { x: 0, y: 0 }

// Returns none if the place is off the grid.
pub fn Point.at(x: i128, y: i128) -> Point? {
  if not (-grid_edge <= x <= grid_edge and -grid_edge <= y <= grid_edge) { return none }
  Point { x: Int(x), y: Int(y) }
}

pub fn Point.label(self) -> Text { "({@x}, {@y})" }
