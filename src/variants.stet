// Enlarged, shifted, reflected and sheared copies of a drawing.
import ./drawing { Drawing, Edge, Polygon, Vertex }
import ./geometry {
  Extent, Limits, Offset, Point, Fraction, Segment, Spot, are_parallel, exact_cross, exact_dot,
  have_one_slope,
}
import ./near_misses { NearMiss }
import ./polygons { is_rectilinear }
import ./promises
import ./shears { Diagonal, Shear }

part proofs/near_misses, proofs/variants

// `word` goes in the file's name. A shear slides along its `diagonal`.
pub table Variation  | word: Str            | diagonal: Diagonal? {
  enlarged           | "enlarged"           | none
  shifted_high       | "shifted-high"       | none
  shifted_low        | "shifted-low"        | none
  reflected_x        | "reflected-x"        | none
  reflected_y        | "reflected-y"        | none
  reflected_diagonal | "reflected-diagonal" | none
  sheared_rising     | "sheared-rising"     | :rising
  sheared_falling    | "sheared-falling"    | :falling
}

// Each of these takes the grid onto itself, and keeps areas.
pub type Warp = unwarped | negate_x | negate_y | swap_axes | shear(Shear)

pub fn Warp.reflects(self) -> Bool { self is :negate_x | :negate_y | :swap_axes }

// Takes `anchor` to `target`, and warps and enlarges everything around it.
pub data Transform { anchor: Point, target: Point, warp: Warp = :unwarped, scale: Int = 1 }
  where scale >= 1

pub spec fn Transform.image_x(self, point: Point) -> Int {
  @target.x
    + @scale * match @warp {
      :unwarped | :negate_y => point.x - @anchor.x
      :negate_x => @anchor.x - point.x
      :swap_axes => point.y - @anchor.y
      :shear(shear) => shear.image_x(point.x - @anchor.x, point.y - @anchor.y)
    }
}

pub spec fn Transform.image_y(self, point: Point) -> Int {
  @target.y
    + @scale * match @warp {
      :unwarped | :negate_x => point.y - @anchor.y
      :negate_y => @anchor.y - point.y
      :swap_axes => point.x - @anchor.x
      :shear(shear) => shear.image_y(point.x - @anchor.x, point.y - @anchor.y)
    }
}

pub spec fn Transform.takes(self, point: Point, image: Point) -> Bool {
  image.x == @image_x(point) and image.y == @image_y(point)
}

pub spec fn Transform.takes_segment(self, segment: Segment, image: Segment) -> Bool {
  @takes(segment.from, image.from) and @takes(segment.to, image.to)
}

// A reflection would turn a polygon the other way round, so its corners after the first are
// reversed.
pub spec fn Transform.takes_polygon(self, polygon: Polygon, image: Polygon) -> Bool {
  size = polygon.corners.size
  image.corners.size == size and every i in 0..size {
    @takes(
      polygon.corners[if not @warp.reflects() or i == 0 { i } else { size - i }],
      image.corners[i],
    )
  }
}

pub spec fn Transform.takes_drawing(self, drawing: Drawing, image: Drawing) -> Bool {
  image.points.size == drawing.points.size
    and image.polygons.size == drawing.polygons.size
    and (every i, point in drawing.points { @takes(point, image.points[i]) })
    and every i, polygon in drawing.polygons { @takes_polygon(polygon, image.polygons[i]) }
}

// A transform changes nothing about what's in one place, lines up, touches, overlaps, crosses or
// is parallel.
pub proof fn keeps_coincidences(
  transform: Transform,
  a: Segment,
  b: Segment,
  new_a: Segment,
  new_b: Segment,
) {
  require transform.takes(a.from, new_a.from), transform.takes(a.to, new_a.to)
  require transform.takes(b.from, new_b.from), transform.takes(b.to, new_b.to)
  claim (a.from == a.to) == (new_a.from == new_a.to)
  claim (exact_cross(a.from, a.to, b.from) == 0)
    == (exact_cross(new_a.from, new_a.to, new_b.from) == 0)
  claim a.has_between_ends(b.from) == new_a.has_between_ends(new_b.from)
  claim a.overlaps(b) == new_a.overlaps(new_b)
  claim a.crosses(b) == new_a.crosses(new_b)
  claim have_one_slope(a, b) == have_one_slope(new_a, new_b)
  claim are_parallel(a, b) == are_parallel(new_a, new_b)

  // Each of these depends only on how the four ends lie against the two segments.
  keeps_contact(transform, a, a.from, new_a, new_a.from)
  keeps_contact(transform, a, a.to, new_a, new_a.to)
  keeps_contact(transform, a, b.from, new_a, new_b.from)
  keeps_contact(transform, a, b.to, new_a, new_b.to)
  keeps_contact(transform, b, a.from, new_b, new_a.from)
  keeps_contact(transform, b, a.to, new_b, new_a.to)
  keeps_contact(transform, b, b.from, new_b, new_b.from)
  keeps_contact(transform, b, b.to, new_b, new_b.to)
  keeps_slopes(transform, a, b, new_a, new_b)
}

// Nor does it change which edges pass through one spot, however many they are.
pub proof fn keeps_shared_spots(transform: Transform, segments: [Segment], images: [Segment]) {
  require images.size == segments.size
  require every i, segment in segments { transform.takes_segment(segment, images[i]) }
  claim share_one_spot(segments) == share_one_spot(images)

  prove every spot: Spot {
    if every segment in segments { segment.passes_through(spot) } { share_one_spot(images) }
  } by {
    prove every i, image in images { image.passes_through(transform.image_of(spot)) } by {
      keeps_spot(transform, segments[i], image, spot)
    }
  }

  prove every spot: Spot {
    if every image in images { image.passes_through(spot) } { share_one_spot(segments) }
  } by {
    prove every i, segment in segments { segment.passes_through(transform.source_of(spot)) } by {
      invents_no_spot(transform, segment, images[i], spot)
    }
  }
}

spec fn share_one_spot(segments: [Segment]) -> Bool {
  any spot: Spot {
    every segment in segments { segment.passes_through(spot) }
  }
}

// Each edge becomes an edge of the image. In a reflection, they're in reverse and run backward.
pub proof fn keeps_edges(transform: Transform, polygon: Polygon, image: Polygon, i: Size) {
  require transform.takes_polygon(polygon, image), i < polygon.corners.size
  claim if not transform.warp.reflects() {
    transform.takes_segment(polygon.side(i), image.side(i))
  } else {
    side = image.side(polygon.corners.size - 1 - i)
    transform.takes_segment(polygon.side(i), Segment { from: side.to, to: side.from })
  }
}

// Nor does it matter that a reflected polygon's edges run backward.
pub proof fn direction_is_ignored(a: Segment, backward: Segment, b: Segment) {
  require backward.from == a.to, backward.to == a.from
  claim a.has_between_ends(b.from) == backward.has_between_ends(b.from)
  claim a.overlaps(b) == backward.overlaps(b), b.overlaps(a) == b.overlaps(backward)
  claim a.crosses(b) == backward.crosses(b), b.crosses(a) == b.crosses(backward)
  claim have_one_slope(a, b) == have_one_slope(backward, b)
  claim have_one_slope(b, a) == have_one_slope(b, backward)
  claim are_parallel(a, b) == are_parallel(backward, b)
  claim are_parallel(b, a) == are_parallel(b, backward)
  claim every spot: Spot { a.passes_through(spot) == backward.passes_through(spot) } by {
    // Each is the other one, backward.
    passes_either_way(a, backward, spot)
    passes_either_way(backward, a, spot)
  }
}

pub data Variant { transform: Transform, drawing: Drawing }

// Whether this is the variant that the variation asks for.
pub spec fn Variant.is_of(self, original: Drawing, variation: Variation, limits: Limits) -> Bool {
  @transform.takes_drawing(original, @drawing)
    and @drawing.is_within(limits)
    and @transform.carries_out(variation, original.all_places(), limits)
}

// Every variant but the enlarged one has exactly the near misses of its original.
pub proof fn keeps_near_misses(
  variant: Variant,
  original: Drawing,
  variation: Variation,
  limits: Limits,
  miss: NearMiss,
) {
  require variant.is_of(original, variation, limits), variation is not :enlarged

  spec renamed = if variant.transform.warp.reflects() { in_reverse(miss, original) } else { miss }
  claim miss.holds_in(original) == renamed.holds_in(variant.drawing)

  // So every near miss in the variant is one of these.
  claim in_reverse(in_reverse(miss, original), original) == miss

  keeps_miss(variant.transform, original, variant.drawing, miss)
}

// The same vertex, side and edge, once each polygon's corners after the first are reversed.
spec fn in_reverse(miss: NearMiss, drawing: Drawing) -> NearMiss {
  if not (drawing.has_vertex(miss.vertex) and drawing.has_edge(miss.edge)) { return miss }
  Edge { polygon, from, to } = miss.edge
  NearMiss {
    vertex: match miss.vertex {
      :point(_) => miss.vertex
      :corner(shape, index) =>
        :corner(shape, reversed_index(drawing.polygons[shape].corners.size, index))
    },
    side: miss.side,
    edge: Edge {
      polygon,
      from: reversed_index(drawing.polygons[polygon].corners.size, to),
      to: reversed_index(drawing.polygons[polygon].corners.size, from),
    },
  }
}

spec fn reversed_index(size: Int, index: Int) -> Int {
  if index == 0 { 0 } else { size - index }
}

// The enlarged one has none at all.
pub proof fn enlargement_has_no_near_miss(
  variant: Variant,
  original: Drawing,
  limits: Limits,
  miss: NearMiss,
) {
  require variant.is_of(original, :enlarged, limits)
  claim not miss.holds_in(variant.drawing)

  if variant.drawing.has_vertex(miss.vertex) and variant.drawing.has_edge(miss.edge) {
    widens_miss(
      variant.transform,
      original.segment_of(miss.edge),
      original.place_of(miss.vertex),
      variant.drawing.segment_of(miss.edge),
      variant.drawing.place_of(miss.vertex),
    )
  }
}

// Only a shear can slant an edge, so no other variant of a rectilinear case breaks that promise.
pub proof fn keeps_rectilinear(
  variant: Variant,
  original: Drawing,
  variation: Variation,
  limits: Limits,
) {
  require variant.is_of(original, variation, limits),
    variation is not :sheared_rising | :sheared_falling
  require promises.is_kept(:rectilinear, original)
  claim promises.is_kept(:rectilinear, variant.drawing)

  prove every i, image in variant.drawing.polygons { is_rectilinear(image) } by {
    slants_no_edge(variant.transform, original.polygons[i], image)
  }
}

// In a sheared variant, any three vertices make a triangle of the same area as before, which runs
// the same way round.
pub proof fn shear_keeps_triangles(
  variant: Variant,
  original: Drawing,
  variation: Variation,
  limits: Limits,
  a: Vertex,
  b: Vertex,
  c: Vertex,
) {
  require variant.is_of(original, variation, limits),
    variation is :sheared_rising | :sheared_falling
  require original.has_vertex(a), original.has_vertex(b), original.has_vertex(c)

  spec image = variant.drawing
  claim image.has_vertex(a), image.has_vertex(b), image.has_vertex(c)
  claim exact_cross(image.place_of(a), image.place_of(b), image.place_of(c))
    == exact_cross(original.place_of(a), original.place_of(b), original.place_of(c))

  scales_area(
    variant.transform,
    original.place_of(a),
    original.place_of(b),
    original.place_of(c),
    image.place_of(a),
    image.place_of(b),
    image.place_of(c),
  )
}

// What each variation does to a drawing's vertices.
spec fn Transform.carries_out(self, variation: Variation, places: [Point], limits: Limits) -> Bool {
  opaque
  match variation {
    :enlarged => @warp is :unwarped
      and @scale >= 2
      and not can_enlarge(places, @scale + 1, limits)
      and is_centered(places, place => @image_x(place), limits)
      and is_centered(places, place => @image_y(place), limits)
    :shifted_high => @shifts_against(limits.high, places)
    :shifted_low => @shifts_against(limits.low, places)
    :reflected_x => @warp is :negate_x and @scale == 1 and every place in places {
      @image_x(place) == limits.low + limits.high - place.x and @image_y(place) == place.y
    }
    :reflected_y => @warp is :negate_y and @scale == 1 and every place in places {
      @image_x(place) == place.x and @image_y(place) == limits.low + limits.high - place.y
    }
    :reflected_diagonal => @warp is :swap_axes
      and @scale == 1
      and every place in places { @image_x(place) == place.y and @image_y(place) == place.x }
    :sheared_rising => @shears_along(:rising, places, limits)
    :sheared_falling => @shears_along(:falling, places, limits)
  }
}

spec fn Transform.shifts_against(self, limit: Int, places: [Point]) -> Bool {
  @warp is :unwarped
    and @scale == 1
    and (any place in places { @image_x(place) == limit })
    and any place in places { @image_y(place) == limit }
}

spec fn Transform.shears_along(self, diagonal: Diagonal, places: [Point], limits: Limits) -> Bool {
  @warp is :shear(shear)
    and shear.diagonal == diagonal
    and shear.is_largest(places, limits)
    and @scale == 1
    and is_centered(places, place => @image_x(place), limits)
    and is_centered(places, place => @image_y(place), limits)
}

// The two margins are equal, or the high one is larger by one.
spec fn is_centered(places: [Point], coordinate: fn(Point) -> Int, limits: Limits) -> Bool {
  any first in places {
    any last in places {
      (every place in places { coordinate(first) <= coordinate(place) <= coordinate(last) })
        and 0 <= (limits.high - coordinate(last)) - (coordinate(first) - limits.low) <= 1
    }
  }
}

spec fn can_enlarge(places: [Point], scale: Int, limits: Limits) -> Bool {
  every a in places {
    every b in places {
      scale * (a.x - b.x) <= limits.high - limits.low
        and scale * (a.y - b.y) <= limits.high - limits.low
    }
  }
}

pub spec fn has_variant(original: Drawing, variation: Variation, limits: Limits) -> Bool {
  can_carry_out(variation, original.all_places(), limits)
}

// An empty drawing has no variants, and one is only enlarged if it has a size and that can double.
spec fn can_carry_out(variation: Variation, places: [Point], limits: Limits) -> Bool {
  if variation.diagonal is some(diagonal) { return shears.has_largest(diagonal, places, limits) }
  if variation is not :enlarged { return not places.is_empty() }
  (any place in places { place != places[0] }) and can_enlarge(places, 2, limits)
}

// Says why a drawing that isn't empty doesn't have this variant.
pub fn why_not(drawing: Drawing, variation: Variation) -> Text {
  diagonal = variation.diagonal else return "it's in one place, or over half as large as the limits"
  if diagonal.has_all(drawing.places()) {
    "its vertices are all on one {diagonal.name} diagonal"
  } else {
    "no shear of 1 or more fits in the limits"
  }
}

pub fn variant_of(drawing: Drawing, variation: Variation, limits: Limits) -> Variant? {
  proved require drawing.is_within(limits)
  claim never panics
  claim (result is not none) == has_variant(drawing, variation, limits)
  claim if result is some(variant) { variant.is_of(drawing, variation, limits) }

  transform = try plan(variation, drawing.places(), limits)
  image = transform.apply_to_drawing(drawing)
  proof stays_within(transform, drawing, image, limits)
  Variant { transform, drawing: image }
}

// Shifts go into the limits' corners, and reflections are about the limits' middle.
fn plan(variation: Variation, places: [Point], limits: Limits) -> Transform? {
  proved require every place in places { limits.has(place) }
  claim (result is not none) == can_carry_out(variation, places, limits)
  claim if result is some(transform) {
    transform.carries_out(variation, places, limits) and transform.keeps_within(places, limits)
  }

  box = try Extent.around(places)
  lowest = Point { x: limits.low, y: limits.low }
  highest = Point { x: limits.high, y: limits.high }
  match variation {
    :enlarged => {
      transform = try enlargement(box, limits)
      proof enlarges_places(transform, places, box, limits)
      transform
    }
    :shifted_high => Transform { anchor: box.high, target: highest }
    :shifted_low => Transform { anchor: box.low, target: lowest }
    :reflected_x => Transform {
      anchor: lowest,
      target: Point { ..lowest, x: highest.x },
      warp: :negate_x,
    }
    :reflected_y => Transform {
      anchor: lowest,
      target: Point { ..lowest, y: highest.y },
      warp: :negate_y,
    }
    :reflected_diagonal => Transform { anchor: lowest, target: lowest, warp: :swap_axes }
    :sheared_rising => shearing(:rising, places, limits)
    :sheared_falling => shearing(:falling, places, limits)
  }
}

spec fn Transform.keeps_within(self, places: [Point], limits: Limits) -> Bool {
  every place in places {
    limits.low <= @image_x(place) <= limits.high and limits.low <= @image_y(place) <= limits.high
  }
}

// Enlarges by the largest whole factor that fits, and centers the result in the limits.
fn enlargement(box: Extent, limits: Limits) -> Transform? {
  claim if result is some(transform) { transform.enlarges(box, limits) }

  (width, height) = (box.high.x - box.low.x, box.high.y - box.low.y)
  if width == 0 and height == 0 { return none }
  room = limits.high - limits.low
  scale = room / max(width, height)
  if scale < 2 { return none }
  target = Point {
    x: limits.low + (room - scale * width) / 2,
    y: limits.low + (room - scale * height) / 2,
  }

  Transform { anchor: box.low, target, scale }
}

// Shears by the largest factor that fits, and centers the result in the limits.
fn shearing(diagonal: Diagonal, places: [Point], limits: Limits) -> Transform? {
  proved require every place in places { limits.has(place) }
  claim never panics
  claim (result is not none) == shears.has_largest(diagonal, places, limits)
  claim if result is some(transform) {
    transform.shears_along(diagonal, places, limits) and transform.keeps_within(places, limits)
  }

  anchor = try places.first()
  shear = try shears.largest(diagonal, places, limits)

  // Around the origin, the images could be far off the grid. Around a vertex they stay near it.
  offsets = places.map(place => shear.apply(place.x - anchor.x, place.y - anchor.y))
  (across, up) = (offsets.map(offset => offset.0), offsets.map(offset => offset.1))
  target = Point { x: centering(across, limits), y: centering(up, limits) }
  transform = Transform { anchor, target, warp: :shear(shear) }
  prove every i, place in places {
    transform.image_x(place) == target.x + across[i]
      and transform.image_y(place) == target.y + up[i]
  }

  proof centers_places(places, place => transform.image_x(place), across, target.x, limits)
  proof centers_places(places, place => transform.image_y(place), up, target.y, limits)
  transform
}

// The number to add to each offset, so that they're centered in the limits.
fn centering(offsets: [Int], limits: Limits) -> Int {
  proved require offsets.has(0)
  proved require every a in offsets {
    every b in offsets { a - b <= limits.high - limits.low }
  }

  claim never panics
  claim every offset in offsets { limits.low <= result + offset <= limits.high }
  claim centers(result, offsets, limits)

  least = offsets.min() else panic("it has 0")
  most = offsets.max() else panic("it has 0")
  margins = (limits.high - limits.low) - (most - least)
  limits.low + margins / 2 - least
}

spec fn Transform.keeps_on_grid(self, point: Point) -> Bool {
  @image_x(point).abs() <= geometry.grid_edge and @image_y(point).abs() <= geometry.grid_edge
}

fn Transform.apply(self, point: Point) -> Point {
  proved require @keeps_on_grid(point)
  claim never panics
  claim @takes(point, result)

  (x, y) = (point.x - @anchor.x, point.y - @anchor.y)
  (across, up) = match @warp {
    :unwarped => (x, y)
    :negate_x => (-x, y)
    :negate_y => (x, -y)
    :swap_axes => (y, x)
    :shear(shear) => shear.apply(x, y)
  }

  Point { x: @target.x + @scale * across, y: @target.y + @scale * up }
}

fn Transform.apply_to_polygon(self, polygon: Polygon) -> Polygon {
  proved require every corner in polygon.corners { @keeps_on_grid(corner) }
  claim never panics
  claim @takes_polygon(polygon, result)

  image = Polygon { corners: polygon.corners.map(corner => @apply(corner)) }
  if @warp.reflects() { image.reversed() } else { image }
}

fn Transform.apply_to_drawing(self, drawing: Drawing) -> Drawing {
  proved require every place in drawing.all_places() { @keeps_on_grid(place) }
  claim never panics
  claim @takes_drawing(drawing, result)

  Drawing {
    points: drawing.points.map(point => @apply(point)),
    polygons: drawing.polygons.map(polygon => @apply_to_polygon(polygon)),
  }
}
