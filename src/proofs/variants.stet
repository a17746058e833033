// Why a transform keeps coincidences: it multiplies every cross and dot product by the same factor,
// apart from the sign that a reflection gives to all cross products.
part of variants

proof fn keeps_products(
  transform: Transform,
  a: Point,
  b: Point,
  c: Point,
  new_a: Point,
  new_b: Point,
  new_c: Point,
) {
  require transform.takes(a, new_a), transform.takes(b, new_b), transform.takes(c, new_c)
  claim exact_cross(new_a, new_b, new_c).sign()
    == if not transform.warp.reflects() {
      exact_cross(a, b, c).sign()
    } else {
      -exact_cross(a, b, c).sign()
    }

  claim exact_dot(c, a, b).sign() == exact_dot(new_c, new_a, new_b).sign()

  spec turned = if not transform.warp.reflects() {
    exact_cross(a, b, c)
  } else {
    -exact_cross(a, b, c)
  }

  prove exact_cross(new_a, new_b, new_c) == transform.scale * transform.scale * turned

  prove exact_dot(new_c, new_a, new_b) == transform.scale * transform.scale * exact_dot(c, a, b)
}

proof fn keeps_contact(
  transform: Transform,
  segment: Segment,
  point: Point,
  new_segment: Segment,
  new_point: Point,
) {
  require transform.takes(segment.from, new_segment.from),
    transform.takes(segment.to, new_segment.to)
  require transform.takes(point, new_point)
  claim (point == segment.from) == (new_point == new_segment.from)
  claim (point == segment.to) == (new_point == new_segment.to)
  claim segment.has(point) == new_segment.has(new_point)
  claim exact_cross(new_segment.from, new_segment.to, new_point).sign()
    == if not transform.warp.reflects() {
      exact_cross(segment.from, segment.to, point).sign()
    } else {
      -exact_cross(segment.from, segment.to, point).sign()
    }

  keeps_products(
    transform, segment.from, segment.to, point, new_segment.from, new_segment.to, new_point,
  )
}

proof fn keeps_slopes(
  transform: Transform,
  a: Segment,
  b: Segment,
  new_a: Segment,
  new_b: Segment,
) {
  require transform.takes_segment(a, new_a), transform.takes_segment(b, new_b)
  claim (slant(a, b) == 0) == (slant(new_a, new_b) == 0)

  spec turned = if not transform.warp.reflects() { slant(a, b) } else { -slant(a, b) }
  prove slant(new_a, new_b) == transform.scale * transform.scale * turned
}

spec fn slant(a: Segment, b: Segment) -> Int {
  (a.to.x - a.from.x) * (b.to.y - b.from.y) - (a.to.y - a.from.y) * (b.to.x - b.from.x)
}

// A spot that's some way along a segment goes to the one that's as far along its image.

spec fn Warp.reflect(self, x: Int, y: Int) -> (Int, Int) {
  match self {
    :unwarped => (x, y)
    :negate_x => (-x, y)
    :negate_y => (x, -y)
    :swap_axes => (y, x)
    :shear(shear) => (shear.image_x(x, y), shear.image_y(x, y))
  }
}

spec fn Transform.image_of(self, spot: Spot) -> Spot {
  (x, y) = @warp.reflect(spot.x - spot.whole * @anchor.x, spot.y - spot.whole * @anchor.y)
  Spot {
    x: spot.whole * @target.x + @scale * x,
    y: spot.whole * @target.y + @scale * y,
    whole: spot.whole,
  }
}

spec fn Transform.source_of(self, spot: Spot) -> Spot {
  (x, y) = @warp.reflect(spot.x - spot.whole * @target.x, spot.y - spot.whole * @target.y)
  whole = spot.whole * @scale
  Spot { x: whole * @anchor.x + x, y: whole * @anchor.y + y, whole }
}

proof fn keeps_spot(transform: Transform, segment: Segment, image: Segment, spot: Spot) {
  require transform.takes_segment(segment, image), segment.passes_through(spot)
  claim image.passes_through(transform.image_of(spot))

  keeps_contact(transform, segment, segment.to, image, image.to)
  prove every along: Fraction {
    if segment.is_at(along, spot) { image.is_at(along, transform.image_of(spot)) }
  } by {
    cases transform.warp
  }
}

proof fn invents_no_spot(transform: Transform, segment: Segment, image: Segment, spot: Spot) {
  require transform.takes_segment(segment, image), image.passes_through(spot)
  claim segment.passes_through(transform.source_of(spot))

  prove every along: Fraction {
    if image.is_at(along, spot) { segment.is_at(along, transform.source_of(spot)) }
  } by {
    cases transform.warp
  }
}

proof fn passes_either_way(segment: Segment, backward: Segment, spot: Spot) {
  require backward.from == segment.to, backward.to == segment.from
  claim if segment.passes_through(spot) { backward.passes_through(spot) }

  prove every along: Fraction {
    if segment.is_at(along, spot) {
      backward.is_at(Fraction { part: along.whole - along.part, whole: along.whole }, spot)
    }
  }
}

// An enlargement is planned from the drawing's extent, and each side of that has a vertex on it.

spec fn Transform.enlarges(self, box: Extent, limits: Limits) -> Bool {
  middle = limits.low + limits.high
  @warp is :unwarped
    and @scale >= 2
    and ((@scale + 1) * (box.high.x - box.low.x) > limits.high - limits.low
      or (@scale + 1) * (box.high.y - box.low.y) > limits.high - limits.low)
    and (@image_x(box.low) + @image_x(box.high) - middle).abs() <= 1
    and (@image_y(box.low) + @image_y(box.high) - middle).abs() <= 1
}

proof fn enlarges_places(transform: Transform, places: [Point], box: Extent, limits: Limits) {
  require transform.enlarges(box, limits), every place in places { box.has(place) }
  require places.any(place => place.x == box.low.x), places.any(place => place.x == box.high.x)
  require places.any(place => place.y == box.low.y), places.any(place => place.y == box.high.y)
  claim transform.carries_out(:enlarged, places, limits)

  prove every place in places {
    transform.image_x(box.low) <= transform.image_x(place) <= transform.image_x(box.high)
      and transform.image_y(box.low) <= transform.image_y(place) <= transform.image_y(box.high)
  }
}
