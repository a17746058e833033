// The grid of whole numbers, and every decision about touching, crossing or lining up.
part proofs/crossings, proofs/geometry

// The usual largest bound in contests, since a difference of two such numbers fits in 64 bits.
pub const grid_edge = 1_000_000_000_000_000_000

pub type Coordinate = Int where -grid_edge <= it <= grid_edge
pub data Point { x: Coordinate, y: Coordinate }

pub const origin = Point { x: 0, y: 0 }

// Returns none if the place is off the grid.
pub fn Point.at(x: i128, y: i128) -> Point? {
  if not (-grid_edge <= x <= grid_edge and -grid_edge <= y <= grid_edge) { return none }
  Point { x: Int(x), y: Int(y) }
}

pub fn Point.label(self) -> Text { "({@x}, {@y})" }

// The range that a problem allows for every coordinate.
pub data Limits { low: Coordinate, high: Coordinate } where low <= high, "has low above high"

pub fn Limits.has(self, point: Point) -> Bool {
  // The claims about valid files and jumps all rest on this.
  claim result == (min(point.x, point.y) >= @low and max(point.x, point.y) <= @high)

  @low <= point.x <= @high and @low <= point.y <= @high
}

// An upright rectangle, by its lower left and upper right corners.
pub data Extent { low: Point, high: Point } where low.x <= high.x and low.y <= high.y

pub fn Extent.has(self, point: Point) -> Bool {
  @low.x <= point.x <= @high.x and @low.y <= point.y <= @high.y
}

// The smallest rectangle that has all of the places, or none if there aren't any.
pub fn Extent.around(places: [Point]) -> Extent? {
  claim (result is none) == places.is_empty()
  claim if result is some(box) {
    every place in places { box.has(place) }
  }

  claim if result is some(box) {
    places.any(place => place.x == box.low.x)
      and places.any(place => place.x == box.high.x)
      and places.any(place => place.y == box.low.y)
      and places.any(place => place.y == box.high.y)
  }

  first = try places.first()
  var low = first, high = first
  for place in places {
    low = Point { x: min(low.x, place.x), y: min(low.y, place.y) }
    high = Point { x: max(high.x, place.x), y: max(high.y, place.y) }
  }

  Extent { low, high }
}

// Its ends may be in the same place.
pub data Segment { from: Point, to: Point }

// Twice the area of the triangle, which is positive if a, b and c turn left. Like all arithmetic in
// a claim, it has no limit on its size.
pub spec fn exact_cross(a: Point, b: Point, c: Point) -> Int {
  (b.x - a.x) * (c.y - a.y) - (b.y - a.y) * (c.x - a.x)
}

// The dot product of the vectors from a to b and from a to c.
pub spec fn exact_dot(a: Point, b: Point, c: Point) -> Int {
  (b.x - a.x) * (c.x - a.x) + (b.y - a.y) * (c.y - a.y)
}

pub fn cross(a: Point, b: Point, c: Point) -> i128 {
  claim never panics
  claim result == exact_cross(a, b, c)

  i128(b.x - a.x) * (c.y - a.y) - i128(b.y - a.y) * (c.x - a.x)
}

// Returns 1 if a, b and c turn left, -1 if they turn right, and 0 if they line up.
pub fn turn(a: Point, b: Point, c: Point) -> Int {
  claim never panics
  claim result == exact_cross(a, b, c).sign()

  Int(cross(a, b, c).sign())
}

// Whether the point is on the segment, which includes its ends.
pub fn Segment.has(self, point: Point) -> Bool {
  claim never panics
  claim result == (exact_cross(@from, @to, point) == 0 and exact_dot(point, @from, @to) <= 0)

  if turn(@from, @to, point) != 0 { return false }
  i128(@from.x - point.x) * (@to.x - point.x) + i128(@from.y - point.y) * (@to.y - point.y) <= 0
}

// Whether the point is on the segment, and isn't at either end.
pub fn Segment.has_between_ends(self, point: Point) -> Bool {
  claim never panics
  claim result == (exact_cross(@from, @to, point) == 0 and exact_dot(point, @from, @to) < 0)

  @has(point) and point != @from and point != @to
}

// What it means for segments to meet, overlap or cross. These definitions only walk along the
// segments, so they share nothing with the code that decides them.

// A spot that's `along_a / whole` of the way along one segment, and `along_b / whole` of the way
// along another. It may be between grid points.
pub spec data Contact { along_a: Int, along_b: Int, whole: Int }

// The coordinates of the spot that's `part / whole` of the way along, multiplied by `whole`.
pub spec fn Segment.x_at(self, part: Int, whole: Int) -> Int {
  whole * @from.x + part * (@to.x - @from.x)
}

pub spec fn Segment.y_at(self, part: Int, whole: Int) -> Int {
  whole * @from.y + part * (@to.y - @from.y)
}

pub spec fn is_contact(a: Segment, b: Segment, at: Contact) -> Bool {
  at.whole > 0
    and 0 <= at.along_a <= at.whole
    and 0 <= at.along_b <= at.whole
    and a.x_at(at.along_a, at.whole) == b.x_at(at.along_b, at.whole)
    and a.y_at(at.along_a, at.whole) == b.y_at(at.along_b, at.whole)
}

// A contact that isn't at an end of either segment.
pub spec fn is_inner_contact(a: Segment, b: Segment, at: Contact) -> Bool {
  is_contact(a, b, at)
    and a.from != a.to
    and b.from != b.to
    and 0 < at.along_a < at.whole
    and 0 < at.along_b < at.whole
}

// Two contacts that are in different spots.
pub spec fn are_separate_contacts(a: Segment, b: Segment, one: Contact, other: Contact) -> Bool {
  is_contact(a, b, one)
    and is_contact(a, b, other)
    and a.from != a.to
    and one.along_a * other.whole != other.along_a * one.whole
}

pub spec fn share_a_spot(a: Segment, b: Segment) -> Bool {
  opaque
  any at: Contact { is_contact(a, b, at) }
}

pub spec fn share_a_stretch(a: Segment, b: Segment) -> Bool {
  opaque
  any one: Contact {
    any other: Contact { are_separate_contacts(a, b, one, other) }
  }
}

pub spec fn pass_through_each_other(a: Segment, b: Segment) -> Bool {
  opaque
  not share_a_stretch(a, b) and any at: Contact { is_inner_contact(a, b, at) }
}

// The spot (x / whole, y / whole), which may be between grid points.
pub spec data Spot { x: Int, y: Int, whole: Int }
pub spec data Fraction { part: Int, whole: Int }

// Whether the spot is that far along the segment, and isn't at either end.
pub spec fn Segment.is_at(self, along: Fraction, spot: Spot) -> Bool {
  @from != @to
    and 0 < along.part < along.whole
    and spot.whole > 0
    and @x_at(along.part, along.whole) * spot.whole == spot.x * along.whole
    and @y_at(along.part, along.whole) * spot.whole == spot.y * along.whole
}

pub spec fn Segment.passes_through(self, spot: Spot) -> Bool {
  opaque
  any along: Fraction { @is_at(along, spot) }
}

pub spec fn cross_at(a: Segment, b: Segment, spot: Spot) -> Bool {
  pass_through_each_other(a, b) and a.passes_through(spot) and b.passes_through(spot)
}

// Whether they're parallel, or on one line. A segment with no length has no slope.
pub spec fn have_one_slope(a: Segment, b: Segment) -> Bool {
  a.from != a.to
    and b.from != b.to
    and (a.to.x - a.from.x) * (b.to.y - b.from.y) == (a.to.y - a.from.y) * (b.to.x - b.from.x)
}

pub spec fn are_parallel(a: Segment, b: Segment) -> Bool {
  have_one_slope(a, b) and exact_cross(a.from, a.to, b.from) != 0
}

// From one grid point to another, on a grid that has no edge.
pub spec data Offset { x: Int, y: Int }

// By how much a grid point misses the segment's line, if it's this far from the segment's start.
pub spec fn Segment.miss_at(self, offset: Offset) -> Int {
  ((@to.x - @from.x) * offset.y - (@to.y - @from.y) * offset.x).abs()
}

// Whether the point is off the segment's line, and no grid point misses that line by less.
pub spec fn Segment.is_barely_missed_by(self, point: Point) -> Bool {
  opaque
  miss = exact_cross(@from, @to, point).abs()
  miss > 0 and every offset: Offset { @miss_at(offset) == 0 or @miss_at(offset) >= miss }
}

// Whether the other segment's ends are on opposite sides of this one's line.
fn Segment.separates(self, other: Segment) -> Bool {
  first = turn(@from, @to, other.from)
  first != 0 and turn(@from, @to, other.to) == -first
}

// Whether each passes through the other, at one spot that isn't an end of either.
pub fn Segment.crosses(self, other: Segment) -> Bool {
  claim never panics
  claim result == pass_through_each_other(self, other) by { crossing_is_exact(self, other) }

  @separates(other) and other.separates(self)
}

// Whether they have any spot in common, on the grid or between its points.
pub fn Segment.meets(self, other: Segment) -> Bool {
  claim never panics
  claim result == share_a_spot(self, other) by { meeting_is_exact(self, other) }

  @crosses(other) or @has(other.from) or @has(other.to) or other.has(@from) or other.has(@to)
}

// Whether they have a stretch in common, and not just one spot.
pub fn Segment.overlaps(self, other: Segment) -> Bool {
  claim never panics
  claim result == share_a_stretch(self, other) by { overlap_is_exact(self, other) }

  // Such a stretch would run between two of the four ends.
  @shares(other, @from, @to)
    or @shares(other, other.from, other.to)
    or @shares(other, @from, other.from)
    or @shares(other, @from, other.to)
    or @shares(other, @to, other.from)
    or @shares(other, @to, other.to)
}

fn Segment.shares(self, other: Segment, a: Point, b: Point) -> Bool {
  a != b and @has(a) and @has(b) and other.has(a) and other.has(b)
}

// Whether the spot that's `part / whole` of the way along the segment is (x / whole, y / whole).
spec fn is_spot_along(segment: Segment, part: Int, whole: Int, x: Int, y: Int) -> Bool {
  0 <= part <= whole
    and whole > 0
    and x == segment.x_at(part, whole)
    and y == segment.y_at(part, whole)
}

// No touch is missed: a grid point that's any fraction of the way along a segment is found on it.
pub proof fn no_touch_is_missed(segment: Segment, point: Point, part: Int, whole: Int) {
  require is_spot_along(segment, part, whole, whole * point.x, whole * point.y)
  claim segment.has(point)

  prove whole * exact_cross(segment.from, segment.to, point) == 0

  // It's between the ends on both axes, so the dot product isn't positive.
  lies_between(segment.from.x, segment.to.x, point.x, part, whole)
  lies_between(segment.from.y, segment.to.y, point.y, part, whole)
}

// No touch is invented: a point that's found on a segment is on its line, and within its extent.
pub proof fn no_touch_is_invented(segment: Segment, point: Point) {
  require segment.has(point)
  claim exact_cross(segment.from, segment.to, point) == 0
  claim min(segment.from.x, segment.to.x) <= point.x <= max(segment.from.x, segment.to.x)
  claim min(segment.from.y, segment.to.y) <= point.y <= max(segment.from.y, segment.to.y)
}

pub proof fn order_is_ignored(a: Segment, b: Segment) {
  claim a.overlaps(b) == b.overlaps(a) and a.crosses(b) == b.crosses(a)
}
