// Why a transform keeps coincidences: it multiplies every cross product by the same factor, apart
// from the sign that a reflection gives to them all, and it keeps the order of points on a line.
part of variants

proof fn keeps_products(
  transform: Transform,
  a: Point,
  b: Point,
  c: Point,
  new_a: Point,
  new_b: Point,
  new_c: Point,
) {
  require transform.takes(a, new_a), transform.takes(b, new_b), transform.takes(c, new_c)
  claim exact_cross(new_a, new_b, new_c).sign()
    == if not transform.warp.reflects() {
      exact_cross(a, b, c).sign()
    } else {
      -exact_cross(a, b, c).sign()
    }

  claim if exact_cross(a, b, c) == 0 {
    exact_dot(c, a, b).sign() == exact_dot(new_c, new_a, new_b).sign()
  }

  scales_area(transform, a, b, c, new_a, new_b, new_c)
  if transform.warp is :shear(shear) {
    if exact_cross(a, b, c) == 0 {
      spec (u, v) = (offset(c, a), offset(c, b))
      shear_keeps_order(shear, u, v)
      moves_offset(transform, c, a, new_c, new_a)
      moves_offset(transform, c, b, new_c, new_b)
      prove exact_dot(new_c, new_a, new_b)
        == transform.scale * transform.scale
          * dot(transform.warp.image_of(u), transform.warp.image_of(v))
    }
  } else {
    prove exact_dot(new_c, new_a, new_b) == transform.scale * transform.scale * exact_dot(c, a, b)
  }
}

proof fn scales_area(
  transform: Transform,
  a: Point,
  b: Point,
  c: Point,
  new_a: Point,
  new_b: Point,
  new_c: Point,
) {
  require transform.takes(a, new_a), transform.takes(b, new_b), transform.takes(c, new_c)
  claim exact_cross(new_a, new_b, new_c)
    == transform.scale * transform.scale * transform.warp.turned(exact_cross(a, b, c))

  moves_offset(transform, a, b, new_a, new_b)
  moves_offset(transform, a, c, new_a, new_c)
  warp_keeps_area(transform.warp, offset(a, b), offset(a, c))
}

spec fn offset(from: Point, to: Point) -> Offset { Offset { x: to.x - from.x, y: to.y - from.y } }
spec fn area(u: Offset, v: Offset) -> Int { u.x * v.y - u.y * v.x }
spec fn dot(u: Offset, v: Offset) -> Int { u.x * v.x + u.y * v.y }

spec fn Warp.turned(self, cross: Int) -> Int {
  if @reflects() { -cross } else { cross }
}

spec fn Warp.image_of(self, u: Offset) -> Offset {
  match self {
    :unwarped => u
    :negate_x => Offset { x: -u.x, y: u.y }
    :negate_y => Offset { x: u.x, y: -u.y }
    :swap_axes => Offset { x: u.y, y: u.x }
    :shear(shear) => Offset { x: shear.image_x(u.x, u.y), y: shear.image_y(u.x, u.y) }
  }
}

// A reflection undoes itself, and a shear is undone by sliding as far the other way.
spec fn Warp.source_of(self, u: Offset) -> Offset {
  image = @image_of(u)
  if self is :shear(_) { Offset { x: 2 * u.x - image.x, y: 2 * u.y - image.y } } else { image }
}

proof fn warp_is_undone(warp: Warp, u: Offset) {
  claim warp.source_of(warp.image_of(u)) == u, warp.image_of(warp.source_of(u)) == u
}

proof fn warp_keeps_area(warp: Warp, u: Offset, v: Offset) {
  claim area(warp.image_of(u), warp.image_of(v)) == warp.turned(area(u, v))
}

proof fn moves_offset(transform: Transform, a: Point, b: Point, new_a: Point, new_b: Point) {
  require transform.takes(a, new_a), transform.takes(b, new_b)
  claim new_b.x - new_a.x == transform.scale * transform.warp.image_of(offset(a, b)).x
  claim new_b.y - new_a.y == transform.scale * transform.warp.image_of(offset(a, b)).y
}

// A shear changes angles. But of two offsets on one line, one is a multiple of the other, and so
// are their images.
proof fn shear_keeps_order(shear: Shear, u: Offset, v: Offset) {
  require area(u, v) == 0
  claim dot(Warp.shear(shear).image_of(u), Warp.shear(shear).image_of(v)).sign() == dot(u, v).sign()

  spec (new_u, new_v) = (Warp.shear(shear).image_of(u), Warp.shear(shear).image_of(v))
  prove dot(u, u) * dot(new_u, new_v) == dot(u, v) * dot(new_u, new_u)
  warp_is_undone(:shear(shear), u)
  if u.x != 0 or u.y != 0 { prove dot(u, u) > 0 and dot(new_u, new_u) > 0 }
}

proof fn keeps_contact(
  transform: Transform,
  segment: Segment,
  point: Point,
  new_segment: Segment,
  new_point: Point,
) {
  require transform.takes(segment.from, new_segment.from),
    transform.takes(segment.to, new_segment.to)
  require transform.takes(point, new_point)
  claim (point == segment.from) == (new_point == new_segment.from)
  claim (point == segment.to) == (new_point == new_segment.to)
  claim segment.has(point) == new_segment.has(new_point)
  claim exact_cross(new_segment.from, new_segment.to, new_point).sign()
    == if not transform.warp.reflects() {
      exact_cross(segment.from, segment.to, point).sign()
    } else {
      -exact_cross(segment.from, segment.to, point).sign()
    }

  // A warp can be undone, so it never takes two places to one.
  moves_offset(transform, segment.from, point, new_segment.from, new_point)
  moves_offset(transform, segment.to, point, new_segment.to, new_point)
  warp_is_undone(transform.warp, offset(segment.from, point))
  warp_is_undone(transform.warp, offset(segment.to, point))
  keeps_products(
    transform, segment.from, segment.to, point, new_segment.from, new_segment.to, new_point,
  )
}

proof fn keeps_slopes(
  transform: Transform,
  a: Segment,
  b: Segment,
  new_a: Segment,
  new_b: Segment,
) {
  require transform.takes_segment(a, new_a), transform.takes_segment(b, new_b)
  claim (direction_cross(a, b) == 0) == (direction_cross(new_a, new_b) == 0)

  moves_offset(transform, a.from, a.to, new_a.from, new_a.to)
  moves_offset(transform, b.from, b.to, new_b.from, new_b.to)
  warp_keeps_area(transform.warp, offset(a.from, a.to), offset(b.from, b.to))
  prove direction_cross(new_a, new_b)
    == transform.scale * transform.scale * transform.warp.turned(direction_cross(a, b))
}

// The cross product of the segments' directions, which is 0 if they run the same way.
spec fn direction_cross(a: Segment, b: Segment) -> Int {
  (a.to.x - a.from.x) * (b.to.y - b.from.y) - (a.to.y - a.from.y) * (b.to.x - b.from.x)
}

// A spot that's some way along a segment goes to the one that's as far along its image.

spec fn Transform.image_of(self, spot: Spot) -> Spot {
  Offset { x, y } = @warp.image_of(Offset {
    x: spot.x - spot.whole * @anchor.x,
    y: spot.y - spot.whole * @anchor.y,
  })

  Spot {
    x: spot.whole * @target.x + @scale * x,
    y: spot.whole * @target.y + @scale * y,
    whole: spot.whole,
  }
}

spec fn Transform.source_of(self, spot: Spot) -> Spot {
  Offset { x, y } = @warp.source_of(Offset {
    x: spot.x - spot.whole * @target.x,
    y: spot.y - spot.whole * @target.y,
  })

  whole = spot.whole * @scale
  Spot { x: whole * @anchor.x + x, y: whole * @anchor.y + y, whole }
}

proof fn keeps_spot(transform: Transform, segment: Segment, image: Segment, spot: Spot) {
  require transform.takes_segment(segment, image), segment.passes_through(spot)
  claim image.passes_through(transform.image_of(spot))

  keeps_contact(transform, segment, segment.to, image, image.to)
  prove every along: Fraction {
    if segment.is_at(along, spot) { image.is_at(along, transform.image_of(spot)) }
  } by {
    cases transform.warp
  }
}

proof fn invents_no_spot(transform: Transform, segment: Segment, image: Segment, spot: Spot) {
  require transform.takes_segment(segment, image), image.passes_through(spot)
  claim segment.passes_through(transform.source_of(spot))

  prove every along: Fraction {
    if image.is_at(along, spot) { segment.is_at(along, transform.source_of(spot)) }
  } by {
    comes_from_segment(transform, segment, image, along, spot)
  }
}

proof fn comes_from_segment(
  transform: Transform,
  segment: Segment,
  image: Segment,
  along: Fraction,
  spot: Spot,
) {
  require transform.takes_segment(segment, image), image.is_at(along, spot)
  claim segment.is_at(along, transform.source_of(spot))

  spec (warp, anchor, target) = (transform.warp, transform.anchor, transform.target)
  spec near = Offset {
    x: segment.x_at(along.part, along.whole) - along.whole * anchor.x,
    y: segment.y_at(along.part, along.whole) - along.whole * anchor.y,
  }

  spec far = Offset { x: spot.x - spot.whole * target.x, y: spot.y - spot.whole * target.y }
  prove image.x_at(along.part, along.whole) - along.whole * target.x
    == transform.scale * warp.image_of(near).x

  prove image.y_at(along.part, along.whole) - along.whole * target.y
    == transform.scale * warp.image_of(near).y

  undoes_multiples(warp, near, spot.whole * transform.scale, far, along.whole)
}

proof fn undoes_multiples(warp: Warp, u: Offset, m: Int, v: Offset, n: Int) {
  require m * warp.image_of(u).x == n * v.x, m * warp.image_of(u).y == n * v.y
  claim m * u.x == n * warp.source_of(v).x, m * u.y == n * warp.source_of(v).y
}

proof fn passes_either_way(segment: Segment, backward: Segment, spot: Spot) {
  require backward.from == segment.to, backward.to == segment.from
  claim if segment.passes_through(spot) { backward.passes_through(spot) }

  prove every along: Fraction {
    if segment.is_at(along, spot) {
      backward.is_at(Fraction { part: along.whole - along.part, whole: along.whole }, spot)
    }
  }
}

// An enlargement is planned from the drawing's extent, and each side of that has a vertex on it.

spec fn Transform.enlarges(self, box: Extent, limits: Limits) -> Bool {
  middle = limits.low + limits.high
  @warp is :unwarped
    and @scale >= 2
    and ((@scale + 1) * (box.high.x - box.low.x) > limits.high - limits.low
      or (@scale + 1) * (box.high.y - box.low.y) > limits.high - limits.low)
    and 0 <= middle - @image_x(box.low) - @image_x(box.high) <= 1
    and 0 <= middle - @image_y(box.low) - @image_y(box.high) <= 1
}

proof fn enlarges_places(transform: Transform, places: [Point], box: Extent, limits: Limits) {
  require transform.enlarges(box, limits), every place in places { box.has(place) }
  require places.any(place => place.x == box.low.x), places.any(place => place.x == box.high.x)
  require places.any(place => place.y == box.low.y), places.any(place => place.y == box.high.y)
  claim transform.carries_out(:enlarged, places, limits)

  prove every place in places {
    transform.image_x(box.low) <= transform.image_x(place) <= transform.image_x(box.high)
      and transform.image_y(box.low) <= transform.image_y(place) <= transform.image_y(box.high)
  }
}

// A shear is centered by its places' offsets from one of them.

spec fn centers(shift: Int, offsets: [Int], limits: Limits) -> Bool {
  any i in 0..offsets.size {
    any j in 0..offsets.size {
      centers_between(shift, offsets, offsets[i], offsets[j], limits)
    }
  }
}

spec fn centers_between(shift: Int, offsets: [Int], least: Int, most: Int, limits: Limits) -> Bool {
  (every each in offsets { least <= each <= most })
    and 0 <= (limits.high - (shift + most)) - (shift + least - limits.low) <= 1
}

proof fn centers_places(
  places: [Point],
  coordinate: fn(Point) -> Int,
  offsets: [Int],
  shift: Int,
  limits: Limits,
) {
  require offsets.size == places.size, centers(shift, offsets, limits)
  require every i, place in places { coordinate(place) == shift + offsets[i] }
  claim is_centered(places, coordinate, limits)
}

proof fn stays_within(transform: Transform, drawing: Drawing, image: Drawing, limits: Limits) {
  require transform.takes_drawing(drawing, image),
    transform.keeps_within(drawing.all_places(), limits)
  claim image.is_within(limits)
}

proof fn slants_no_edge(transform: Transform, polygon: Polygon, image: Polygon) {
  require transform.takes_polygon(polygon, image), transform.warp is not :shear(_)
  require is_rectilinear(polygon)
  claim is_rectilinear(image)
}
