// The chosen line, and the grid points that lie on it or barely miss it.
//
// All grid points lie on evenly spaced *tracks* that run parallel to the line. Track 0 is the line
// itself, and tracks 1 and -1 are the nearest on its left and its right.
import ./geometry { Limits, Offset, Point, Segment, exact_cross, exact_dot, grid_edge }

part proofs/guide

// The tracks that the pen can jump to.
pub type NearTrack = Int where -1 <= it <= 1

data Vector { x: Int, y: Int }

const grid_width = 2 * grid_edge

spec fn Vector.fits_grid(self) -> Bool { @x.abs() <= grid_width and @y.abs() <= grid_width }

// The line that runs from one point through another.
pub type Guide {
  pub readonly from: Point,
  pub readonly to: Point,
  // How many strides it is from `from` to `to`.
  pub readonly strides: Int,
  // From a grid point to the next one on its track.
  stride: Vector,
  // From a grid point to one on the next track to the left.
  sidestep: Vector,
}
  claim @strides > 0
  claim @to.x - @from.x == @strides * @stride.x and @to.y - @from.y == @strides * @stride.y
  claim @stride.x * @sidestep.y - @stride.y * @sidestep.x == 1
  claim @stride.fits_grid() and @sidestep.fits_grid()

// Returns none if the points are in the same place.
pub fn Guide.through(from: Point, to: Point) -> Guide? {
  claim never panics except ["deep recursion"]
  claim (result is none) == (from == to)
  claim if result is some(guide) { guide.from == from and guide.to == to }

  if from == to { return none }
  (strides, stride, sidestep) = euclid(to.x - from.x, to.y - from.y)
  Guide { from, to, strides, stride, sidestep }
}

// The extended Euclidean algorithm. Returns the strides, the stride and the sidestep for (x, y).
fn euclid(x: Int, y: Int) -> (Int, Vector, Vector) {
  require x != 0 or y != 0
  proved require Vector { x, y }.fits_grid()
  claim never panics except ["deep recursion"]
  claim result.0 > 0 and x == result.0 * result.1.x and y == result.0 * result.1.y
  claim result.1.x * result.2.y - result.1.y * result.2.x == 1
  claim result.1.x.abs() <= x.abs() and result.1.y.abs() <= y.abs()
  claim result.2.x.abs() <= max(x.abs(), 1) and result.2.y.abs() <= max(y.abs(), 1)
  claim if y == 0 { result.2.x == 0 }

  if y == 0 {
    return (x.abs(), Vector { x: x.sign(), y: 0 }, Vector { x: 0, y: x.sign() })
  }

  times = x / y
  (strides, stride, sidestep) = euclid(y, x - times * y)
  prove times.abs() * y.abs() + (x - times * y).abs() == x.abs()
  proof bounds_product(times, sidestep.x, times.abs(), y.abs())
  (
    strides,
    Vector { x: times * stride.x + stride.y, y: stride.x },
    Vector { x: -(times * sidestep.x + sidestep.y), y: -sidestep.x },
  )
}

// The track that a point is on.
pub fn Guide.track_of(self, point: Point) -> i128 {
  claim never panics
  claim result * @strides == exact_cross(@from, @to, point)

  i128(@stride.x) * (point.y - @from.y) - i128(@stride.y) * (point.x - @from.x)
}

// No grid point misses the line by less than those on tracks 1 and -1 do.
pub proof fn nothing_misses_by_less(guide: Guide, point: Point) {
  require exact_cross(guide.from, guide.to, point) != 0
  claim exact_cross(guide.from, guide.to, point).abs() >= guide.strides

  spec track = guide.track_of(point)
  if track > 0 {
    mul_monotonic(1, track, guide.strides)
  } else {
    mul_monotonic(track, -1, guide.strides)
  }
}

// So the points that barely miss the line are just those on these two tracks.
pub proof fn nearest_tracks_barely_miss(guide: Guide, segment: Segment, point: Point) {
  require segment.from == guide.from, segment.to == guide.to
  claim segment.is_barely_missed_by(point) == (guide.track_of(point).abs() == 1)

  prove segment.miss_at(Offset { x: guide.sidestep.x, y: guide.sidestep.y }) == guide.strides
  prove every offset: Offset {
    segment.miss_at(offset) == 0 or segment.miss_at(offset) >= guide.strides
  } by {
    spec tracks = guide.stride.x * offset.y - guide.stride.y * offset.x
    prove segment.miss_at(offset) == tracks.abs() * guide.strides
  }
}

// A number that grows as a point moves along the line's direction.
spec fn progress(guide: Guide, point: Point) -> Int { exact_dot(guide.from, guide.to, point) }

spec fn is_on_track(guide: Guide, track: Int, point: Point) -> Bool {
  exact_cross(guide.from, guide.to, point) == track * guide.strides
}

pub type Heading = forward | backward

spec fn is_beyond(guide: Guide, heading: Heading, point: Point, other: Point) -> Bool {
  match heading {
    :forward => progress(guide, point) > progress(guide, other)
    :backward => progress(guide, point) < progress(guide, other)
  }
}

// Returns the next grid point on a track that's within the limits, going on from beside the pen.
pub fn Guide.jump(self, pen: Point, track: NearTrack, heading: Heading, limits: Limits) -> Point? {
  claim never panics
  claim if result is some(found) {
    is_on_track(self, track, found) and limits.has(found) and is_beyond(self, heading, found, pen)
  }

  // It skips nothing, and gives up only if there's nowhere to go.
  claim every point: Point {
    if is_on_track(self, track, point)
        and limits.has(point)
        and is_beyond(self, heading, point, pen) {
      result is some(found) and not is_beyond(self, heading, found, point)
    }
  }

  match heading {
    :forward => @jump_forward(pen, track, limits)
    :backward => @reversed().jump_forward(pen, -track, limits)
  }
}

fn Guide.reversed(self) -> Guide {
  Guide {
    from: @to,
    to: @from,
    strides: @strides,
    stride: Vector { x: -@stride.x, y: -@stride.y },
    sidestep: Vector { x: -@sidestep.x, y: -@sidestep.y },
  }
}

fn Guide.jump_forward(self, pen: Point, track: NearTrack, limits: Limits) -> Point? {
  claim never panics
  claim if result is some(found) {
    is_on_track(self, track, found)
      and limits.has(found)
      and progress(self, found) > progress(self, pen)
  }

  claim every point: Point {
    if is_on_track(self, track, point)
        and limits.has(point)
        and progress(self, point) > progress(self, pen) {
      result is some(found) and progress(self, found) <= progress(self, point)
    }
  }

  // The track's grid points are a whole number of strides from this one.
  start_x = @from.x + i128(track) * @sidestep.x
  start_y = @from.y + i128(track) * @sidestep.y
  to_pen = (pen.x - start_x) * @stride.x + (pen.y - start_y) * @stride.y
  stride_squared = i128(@stride.x) * @stride.x + i128(@stride.y) * @stride.y

  past_pen = to_pen.floor_div(stride_squared) + 1
  proof bounds_by_square(pen.x - start_x, @stride.x)
  proof bounds_by_square(pen.y - start_y, @stride.y)
  proof bounds_quotient(to_pen, stride_squared)
  past_side = enter(past_pen, start_x, @stride.x, limits)
  count = enter(past_side, start_y, @stride.y, limits)
  prove every point: Point {
    if is_on_track(self, track, point)
        and limits.has(point)
        and progress(self, point) > progress(self, pen) {
      count <= strides_to(self, point)
        and limits.low <= start_x + count * @stride.x <= limits.high
        and limits.low <= start_y + count * @stride.y <= limits.high
    }
  } by {
    spec n = strides_to(self, point)
    is_whole_strides_away(self, track, point)
    passes_pen(self, start_x, start_y, n, point, pen, stride_squared, to_pen)
    prove past_pen <= n

    // A point that's within the limits further on keeps each coordinate of this one within them.
    stays_inside(past_side, count, n, start_x, @stride.x, limits)
    stays_inside(count, count, n, start_y, @stride.y, limits)
  }

  proof bounds_product(count, @stride.x, 2 * grid_width + 1, grid_width)
  proof bounds_product(count, @stride.y, 2 * grid_width + 1, grid_width)
  found = try Point.at(start_x + count * @stride.x, start_y + count * @stride.y)
  proof passes_pen(self, start_x, start_y, count, found, pen, stride_squared, to_pen)
  prove past_pen * stride_squared > to_pen
  proof mul_monotonic(past_pen, count, stride_squared)
  prove every point: Point {
    if is_on_track(self, track, point) and count <= strides_to(self, point) {
      progress(self, found) <= progress(self, point)
    }
  } by {
    is_whole_strides_away(self, track, point)
    more_strides_go_further(self, start_x, start_y, count, found, strides_to(self, point), point)
  }

  if limits.has(found) { found } else { none }
}

// Whether a coordinate that moves by `stride` has yet to reach the limits.
spec fn is_short_of(coordinate: Int, stride: Int, limits: Limits) -> Bool {
  (stride > 0 and coordinate < limits.low) or (stride < 0 and coordinate > limits.high)
}

// Returns the least number of strides, from `count` on, after which one coordinate has passed the
// limit that it comes to first.
fn enter(count: i128, start: i128, stride: Int, limits: Limits) -> i128 {
  proved require start.abs() <= grid_edge + grid_width and stride.abs() <= grid_width
  claim never panics
  claim count <= result <= max(count, 2 * grid_width)
  claim not is_short_of(start + result * stride, stride, limits)
  claim result == count or is_short_of(start + (result - 1) * stride, stride, limits)

  if stride == 0 { return count }
  gap = if stride > 0 { limits.low - start } else { start - limits.high }
  max(count, (gap - 1).floor_div(stride.abs()) + 1)
}
