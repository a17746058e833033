// Enlarged, shifted and reflected copies of a drawing.
import ./drawing { Drawing, Polygon }
import ./geometry {
  Extent, Limits, Point, Fraction, Segment, Spot, are_parallel, exact_cross, exact_dot,
  have_one_slope,
}

part proofs/variants

// `word` goes in the file's name.
pub table Variation  | word: Str {
  enlarged           | "enlarged"
  shifted_high       | "shifted-high"
  shifted_low        | "shifted-low"
  reflected_x        | "reflected-x"
  reflected_y        | "reflected-y"
  reflected_diagonal | "reflected-diagonal"
}

pub type Mirror = unreflected | negate_x | negate_y | swap_axes

// Takes `anchor` to `target`, and reflects and enlarges everything around it.
pub data Transform { anchor: Point, target: Point, mirror: Mirror = :unreflected, scale: Int = 1 }
  where scale >= 1

pub spec fn Transform.image_x(self, point: Point) -> Int {
  @target.x
    + @scale * match @mirror {
      :unreflected | :negate_y => point.x - @anchor.x
      :negate_x => @anchor.x - point.x
      :swap_axes => point.y - @anchor.y
    }
}

pub spec fn Transform.image_y(self, point: Point) -> Int {
  @target.y
    + @scale * match @mirror {
      :unreflected | :negate_x => point.y - @anchor.y
      :negate_y => @anchor.y - point.y
      :swap_axes => point.x - @anchor.x
    }
}

pub spec fn Transform.takes(self, point: Point, image: Point) -> Bool {
  image.x == @image_x(point) and image.y == @image_y(point)
}

pub spec fn Transform.takes_segment(self, segment: Segment, image: Segment) -> Bool {
  @takes(segment.from, image.from) and @takes(segment.to, image.to)
}

// A reflection would turn a polygon the other way round, so its corners after the first are
// reversed.
pub spec fn Transform.takes_polygon(self, polygon: Polygon, image: Polygon) -> Bool {
  size = polygon.corners.size
  image.corners.size == size and every i in 0..size {
    @takes(
      polygon.corners[if @mirror is :unreflected or i == 0 { i } else { size - i }],
      image.corners[i],
    )
  }
}

pub spec fn Transform.takes_drawing(self, drawing: Drawing, image: Drawing) -> Bool {
  image.points.size == drawing.points.size
    and image.polygons.size == drawing.polygons.size
    and (every i, point in drawing.points { @takes(point, image.points[i]) })
    and every i, polygon in drawing.polygons { @takes_polygon(polygon, image.polygons[i]) }
}

// A transform changes nothing about what's in one place, lines up, touches, overlaps, crosses or
// is parallel.
pub proof fn keeps_coincidences(
  transform: Transform,
  a: Segment,
  b: Segment,
  new_a: Segment,
  new_b: Segment,
) {
  require transform.takes(a.from, new_a.from), transform.takes(a.to, new_a.to)
  require transform.takes(b.from, new_b.from), transform.takes(b.to, new_b.to)
  claim (a.from == a.to) == (new_a.from == new_a.to)
  claim (exact_cross(a.from, a.to, b.from) == 0)
    == (exact_cross(new_a.from, new_a.to, new_b.from) == 0)
  claim a.has_between_ends(b.from) == new_a.has_between_ends(new_b.from)
  claim a.overlaps(b) == new_a.overlaps(new_b)
  claim a.crosses(b) == new_a.crosses(new_b)
  claim have_one_slope(a, b) == have_one_slope(new_a, new_b)
  claim are_parallel(a, b) == are_parallel(new_a, new_b)

  // Each of these depends only on how the four ends lie against the two segments.
  keeps_contact(transform, a, a.from, new_a, new_a.from)
  keeps_contact(transform, a, a.to, new_a, new_a.to)
  keeps_contact(transform, a, b.from, new_a, new_b.from)
  keeps_contact(transform, a, b.to, new_a, new_b.to)
  keeps_contact(transform, b, a.from, new_b, new_a.from)
  keeps_contact(transform, b, a.to, new_b, new_a.to)
  keeps_contact(transform, b, b.from, new_b, new_b.from)
  keeps_contact(transform, b, b.to, new_b, new_b.to)
  keeps_slopes(transform, a, b, new_a, new_b)
}

// Nor does it change which edges pass through one spot, however many they are.
pub proof fn keeps_shared_spots(transform: Transform, segments: [Segment], images: [Segment]) {
  require images.size == segments.size
  require every i, segment in segments { transform.takes_segment(segment, images[i]) }
  claim share_one_spot(segments) == share_one_spot(images)

  prove every spot: Spot {
    if every segment in segments { segment.passes_through(spot) } { share_one_spot(images) }
  } by {
    prove every i, image in images { image.passes_through(transform.image_of(spot)) } by {
      keeps_spot(transform, segments[i], image, spot)
    }
  }

  prove every spot: Spot {
    if every image in images { image.passes_through(spot) } { share_one_spot(segments) }
  } by {
    prove every i, segment in segments { segment.passes_through(transform.source_of(spot)) } by {
      invents_no_spot(transform, segment, images[i], spot)
    }
  }
}

spec fn share_one_spot(segments: [Segment]) -> Bool {
  any spot: Spot {
    every segment in segments { segment.passes_through(spot) }
  }
}

// Each edge becomes an edge of the image. In a reflection, they're in reverse and run backward.
pub proof fn keeps_edges(transform: Transform, polygon: Polygon, image: Polygon, i: Size) {
  require transform.takes_polygon(polygon, image), i < polygon.corners.size
  claim if transform.mirror is :unreflected {
    transform.takes_segment(polygon.side(i), image.side(i))
  } else {
    side = image.side(polygon.corners.size - 1 - i)
    transform.takes_segment(polygon.side(i), Segment { from: side.to, to: side.from })
  }
}

// Nor does it matter that a reflected polygon's edges run backward.
pub proof fn direction_is_ignored(a: Segment, backward: Segment, b: Segment) {
  require backward.from == a.to, backward.to == a.from
  claim a.has_between_ends(b.from) == backward.has_between_ends(b.from)
  claim a.overlaps(b) == backward.overlaps(b), b.overlaps(a) == b.overlaps(backward)
  claim a.crosses(b) == backward.crosses(b), b.crosses(a) == b.crosses(backward)
  claim have_one_slope(a, b) == have_one_slope(backward, b)
  claim have_one_slope(b, a) == have_one_slope(b, backward)
  claim are_parallel(a, b) == are_parallel(backward, b)
  claim are_parallel(b, a) == are_parallel(b, backward)
  claim every spot: Spot { a.passes_through(spot) == backward.passes_through(spot) } by {
    // Each is the other one, backward.
    passes_either_way(a, backward, spot)
    passes_either_way(backward, a, spot)
  }
}

pub data Variant { transform: Transform, drawing: Drawing }

// Whether this is the variant that the variation asks for.
pub spec fn Variant.is_of(self, original: Drawing, variation: Variation, limits: Limits) -> Bool {
  @transform.takes_drawing(original, @drawing)
    and @drawing.is_within(limits)
    and @transform.carries_out(variation, original.all_places(), limits)
}

// What each variation does to a drawing's vertices.
spec fn Transform.carries_out(self, variation: Variation, places: [Point], limits: Limits) -> Bool {
  opaque
  match variation {
    :enlarged => @mirror is :unreflected
      and @scale >= 2
      and not can_enlarge(places, @scale + 1, limits)
      and is_centered(places, place => @image_x(place), limits)
      and is_centered(places, place => @image_y(place), limits)
    :shifted_high => @shifts_against(limits.high, places)
    :shifted_low => @shifts_against(limits.low, places)
    :reflected_x => @mirror is :negate_x and every place in places {
      @image_x(place) == limits.low + limits.high - place.x and @image_y(place) == place.y
    }
    :reflected_y => @mirror is :negate_y and every place in places {
      @image_x(place) == place.x and @image_y(place) == limits.low + limits.high - place.y
    }
    :reflected_diagonal => @mirror is :swap_axes
      and every place in places { @image_x(place) == place.y and @image_y(place) == place.x }
  }
}

spec fn Transform.shifts_against(self, limit: Int, places: [Point]) -> Bool {
  @mirror is :unreflected
    and @scale == 1
    and (any place in places { @image_x(place) == limit })
    and any place in places { @image_y(place) == limit }
}

// The two margins differ by at most one.
spec fn is_centered(places: [Point], coordinate: fn(Point) -> Int, limits: Limits) -> Bool {
  any first in places {
    any last in places {
      (every place in places { coordinate(first) <= coordinate(place) <= coordinate(last) })
        and ((coordinate(first) - limits.low) - (limits.high - coordinate(last))).abs() <= 1
    }
  }
}

spec fn can_enlarge(places: [Point], scale: Int, limits: Limits) -> Bool {
  every a in places {
    every b in places {
      scale * (a.x - b.x) <= limits.high - limits.low
        and scale * (a.y - b.y) <= limits.high - limits.low
    }
  }
}

// An empty drawing has no variants, and one is only enlarged if it has a size and that can double.
pub spec fn has_variant(original: Drawing, variation: Variation, limits: Limits) -> Bool {
  places = original.all_places()
  if variation is not :enlarged { return not places.is_empty() }
  (any place in places { place != places[0] }) and can_enlarge(places, 2, limits)
}

pub fn variant_of(drawing: Drawing, variation: Variation, limits: Limits) -> Variant? {
  proved require drawing.is_within(limits)
  claim never panics
  claim (result is not none) == has_variant(drawing, variation, limits)
  claim if result is some(variant) { variant.is_of(drawing, variation, limits) }

  box = try Extent.around(drawing.places())
  transform = try plan(variation, box, limits)
  prove transform.carries_out(variation, drawing.all_places(), limits) by {
    if variation is :enlarged {
      enlarges_places(transform, drawing.all_places(), box, limits)
    }
  }

  Variant { transform, drawing: transform.apply_to_drawing(drawing) }
}

// Shifts go into the limits' corners, and reflections are about the limits' middle.
fn plan(variation: Variation, box: Extent, limits: Limits) -> Transform? {
  proved require limits.has(box.low) and limits.has(box.high)
  claim if result is some(transform) {
    every point: Point {
      if box.has(point) {
        limits.low <= transform.image_x(point) <= limits.high
          and limits.low <= transform.image_y(point) <= limits.high
      }
    }
  }

  claim variation is :enlarged or result is not none

  lowest = Point { x: limits.low, y: limits.low }
  highest = Point { x: limits.high, y: limits.high }
  match variation {
    :enlarged => enlargement(box, limits)
    :shifted_high => Transform { anchor: box.high, target: highest }
    :shifted_low => Transform { anchor: box.low, target: lowest }
    :reflected_x => Transform {
      anchor: lowest,
      target: Point { ..lowest, x: highest.x },
      mirror: :negate_x,
    }
    :reflected_y => Transform {
      anchor: lowest,
      target: Point { ..lowest, y: highest.y },
      mirror: :negate_y,
    }
    :reflected_diagonal => Transform { anchor: lowest, target: lowest, mirror: :swap_axes }
  }
}

// Enlarges by the largest whole factor that fits, and centers the result in the limits.
fn enlargement(box: Extent, limits: Limits) -> Transform? {
  claim if result is some(transform) { transform.enlarges(box, limits) }

  (width, height) = (box.high.x - box.low.x, box.high.y - box.low.y)
  if width == 0 and height == 0 { return none }
  room = limits.high - limits.low
  scale = room / max(width, height)
  if scale < 2 { return none }
  target = Point {
    x: limits.low + (room - scale * width) / 2,
    y: limits.low + (room - scale * height) / 2,
  }

  Transform { anchor: box.low, target, scale }
}

spec fn Transform.keeps_on_grid(self, point: Point) -> Bool {
  @image_x(point).abs() <= geometry.grid_edge and @image_y(point).abs() <= geometry.grid_edge
}

fn Transform.apply(self, point: Point) -> Point {
  proved require @keeps_on_grid(point)
  claim never panics
  claim @takes(point, result)

  (x, y) = (point.x - @anchor.x, point.y - @anchor.y)
  (across, up) = match @mirror {
    :unreflected => (x, y)
    :negate_x => (-x, y)
    :negate_y => (x, -y)
    :swap_axes => (y, x)
  }

  Point { x: @target.x + @scale * across, y: @target.y + @scale * up }
}

fn Transform.apply_to_polygon(self, polygon: Polygon) -> Polygon {
  proved require every corner in polygon.corners { @keeps_on_grid(corner) }
  claim never panics
  claim @takes_polygon(polygon, result)

  image = Polygon { corners: polygon.corners.map(corner => @apply(corner)) }
  if @mirror is :unreflected { image } else { image.reversed() }
}

fn Transform.apply_to_drawing(self, drawing: Drawing) -> Drawing {
  proved require every place in drawing.all_places() { @keeps_on_grid(place) }
  claim never panics
  claim @takes_drawing(drawing, result)

  Drawing {
    points: drawing.points.map(point => @apply(point)),
    polygons: drawing.polygons.map(polygon => @apply_to_polygon(polygon)),
  }
}
