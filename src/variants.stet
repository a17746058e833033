// Enlarged, shifted, reflected and sheared copies of a drawing, and how they're made.
// variants/definitions.stet says exactly what each one is, and variants/theorems.stet says what it
// keeps of its original.
import ./drawing { Drawing, Edge, Polygon, Vertex }
import ./geometry {
  Extent, Limits, Offset, Point, Fraction, Segment, Spot, are_parallel, exact_cross, exact_dot,
  have_one_slope,
}
import ./near_misses { NearMiss }
import ./polygons { is_rectilinear }
import ./promises
import ./shears { Diagonal, Shear }

part proofs/near_misses, proofs/variants, variants/definitions, variants/theorems

// `word` goes in the file's name. A shear slides along its `diagonal`.
pub table Variation  | word: Str            | diagonal: Diagonal? {
  enlarged           | "enlarged"           | none
  shifted_high       | "shifted-high"       | none
  shifted_low        | "shifted-low"        | none
  reflected_x        | "reflected-x"        | none
  reflected_y        | "reflected-y"        | none
  reflected_diagonal | "reflected-diagonal" | none
  sheared_rising     | "sheared-rising"     | :rising
  sheared_falling    | "sheared-falling"    | :falling
}

pub fn Variation.is_shear(self) -> Bool {
  // Claims use this too, so it's pinned down here.
  claim result == (self is :sheared_rising | :sheared_falling)

  @diagonal is not none
}

// Each of these takes the grid onto itself, and keeps areas.
pub type Warp = unwarped | negate_x | negate_y | swap_axes | shear(Shear)

pub fn Warp.reflects(self) -> Bool { self is :negate_x | :negate_y | :swap_axes }

// Takes `anchor` to `target`, and warps and enlarges everything around it.
pub data Transform { anchor: Point, target: Point, warp: Warp = :unwarped, scale: Int = 1 }
  where scale >= 1

pub data Variant { transform: Transform, drawing: Drawing }

pub fn variant_of(drawing: Drawing, variation: Variation, limits: Limits) -> Variant? {
  proved require drawing.is_within(limits)
  claim never panics
  claim (result is not none) == can_be_made(drawing, variation, limits)
  claim if result is some(variant) { variant.is_of(drawing, variation, limits) }

  transform = try plan(variation, drawing.places(), limits)
  image = transform.apply_to_drawing(drawing)
  proof stays_within(transform, drawing, image, limits)
  Variant { transform, drawing: image }
}

// Shifts go into the limits' corners, and reflections are about the limits' middle.
fn plan(variation: Variation, places: [Point], limits: Limits) -> Transform? {
  proved require every place in places { limits.has(place) }
  claim (result is not none) == can_carry_out(variation, places, limits)
  claim if result is some(transform) {
    transform.carries_out(variation, places, limits) and transform.keeps_within(places, limits)
  }

  box = try Extent.around(places)
  lowest = Point { x: limits.low, y: limits.low }
  highest = Point { x: limits.high, y: limits.high }
  match variation {
    :enlarged => {
      transform = try enlargement(box, limits)
      proof enlarges_places(transform, places, box, limits)
      transform
    }
    :shifted_high => Transform { anchor: box.high, target: highest }
    :shifted_low => Transform { anchor: box.low, target: lowest }
    :reflected_x => Transform {
      anchor: lowest,
      target: Point { ..lowest, x: highest.x },
      warp: :negate_x,
    }
    :reflected_y => Transform {
      anchor: lowest,
      target: Point { ..lowest, y: highest.y },
      warp: :negate_y,
    }
    :reflected_diagonal => Transform { anchor: lowest, target: lowest, warp: :swap_axes }
    :sheared_rising => shearing(:rising, places, limits)
    :sheared_falling => shearing(:falling, places, limits)
  }
}

// Enlarges by the largest whole factor that fits, and centers the result in the limits.
fn enlargement(box: Extent, limits: Limits) -> Transform? {
  claim if result is some(transform) { transform.enlarges(box, limits) }

  (width, height) = (box.high.x - box.low.x, box.high.y - box.low.y)
  if width == 0 and height == 0 { return none }
  scale = (limits.high - limits.low) / max(width, height)
  if scale < 2 { return none }
  target = Point {
    x: centering([0, scale * width], limits),
    y: centering([0, scale * height], limits),
  }

  Transform { anchor: box.low, target, scale }
}

// Shears by the largest factor that fits, and centers the result in the limits.
fn shearing(diagonal: Diagonal, places: [Point], limits: Limits) -> Transform? {
  proved require every place in places { limits.has(place) }
  claim never panics
  claim (result is not none) == shears.has_largest(diagonal, places, limits)
  claim if result is some(transform) {
    transform.shears_along(diagonal, places, limits) and transform.keeps_within(places, limits)
  }

  anchor = try places.first()
  shear = try shears.largest(diagonal, places, limits)

  // Around the origin, the images could be far off the grid. Around a vertex they stay near it.
  offsets = places.map(place => shear.apply(place.x - anchor.x, place.y - anchor.y))
  (across, up) = (offsets.map(offset => offset.0), offsets.map(offset => offset.1))
  target = Point { x: centering(across, limits), y: centering(up, limits) }
  transform = Transform { anchor, target, warp: :shear(shear) }
  prove every i, place in places {
    transform.image_x(place) == target.x + across[i]
      and transform.image_y(place) == target.y + up[i]
  }

  proof centers_places(places, place => transform.image_x(place), across, target.x, limits)
  proof centers_places(places, place => transform.image_y(place), up, target.y, limits)
  transform
}

// The number to add to each offset, so that they're centered in the limits.
fn centering(offsets: [Int], limits: Limits) -> Int {
  proved require offsets.has(0)
  proved require every a in offsets {
    every b in offsets { a - b <= limits.high - limits.low }
  }

  claim never panics
  claim every offset in offsets { limits.low <= result + offset <= limits.high }
  claim centers(result, offsets, limits)

  least = offsets.min() else panic("it has 0")
  most = offsets.max() else panic("it has 0")
  margins = (limits.high - limits.low) - (most - least)
  limits.low + margins / 2 - least
}

fn Transform.apply_to_drawing(self, drawing: Drawing) -> Drawing {
  proved require every place in drawing.all_places() { @keeps_on_grid(place) }
  claim never panics
  claim @takes_drawing(drawing, result)

  Drawing {
    points: drawing.points.map(point => @apply(point)),
    polygons: drawing.polygons.map(polygon => @apply_to_polygon(polygon)),
  }
}

fn Transform.apply_to_polygon(self, polygon: Polygon) -> Polygon {
  proved require every corner in polygon.corners { @keeps_on_grid(corner) }
  claim never panics
  claim @takes_polygon(polygon, result)

  image = Polygon { corners: polygon.corners.map(corner => @apply(corner)) }
  if @warp.reflects() { image.reversed() } else { image }
}

fn Transform.apply(self, point: Point) -> Point {
  proved require @keeps_on_grid(point)
  claim never panics
  claim @takes(point, result)

  (x, y) = (point.x - @anchor.x, point.y - @anchor.y)
  (across, up) = match @warp {
    :unwarped => (x, y)
    :negate_x => (-x, y)
    :negate_y => (x, -y)
    :swap_axes => (y, x)
    :shear(shear) => shear.apply(x, y)
  }

  Point { x: @target.x + @scale * across, y: @target.y + @scale * up }
}
