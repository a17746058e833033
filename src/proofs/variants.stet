// Why a transform keeps coincidences: it multiplies every cross and dot product by the same factor,
// apart from the sign that a reflection gives to all cross products.
part of variants

proof fn keeps_products(
  transform: Transform,
  a: Point,
  b: Point,
  c: Point,
  new_a: Point,
  new_b: Point,
  new_c: Point,
) {
  require transform.takes(a, new_a), transform.takes(b, new_b), transform.takes(c, new_c)
  claim exact_cross(new_a, new_b, new_c).sign()
    == if transform.mirror is :unreflected {
      exact_cross(a, b, c).sign()
    } else {
      -exact_cross(a, b, c).sign()
    }

  claim exact_dot(c, a, b).sign() == exact_dot(new_c, new_a, new_b).sign()

  spec turned = if transform.mirror is :unreflected {
    exact_cross(a, b, c)
  } else {
    -exact_cross(a, b, c)
  }

  prove exact_cross(new_a, new_b, new_c) == transform.scale * transform.scale * turned

  prove exact_dot(new_c, new_a, new_b) == transform.scale * transform.scale * exact_dot(c, a, b)
}

proof fn keeps_contact(
  transform: Transform,
  segment: Segment,
  point: Point,
  new_segment: Segment,
  new_point: Point,
) {
  require transform.takes(segment.from, new_segment.from),
    transform.takes(segment.to, new_segment.to)
  require transform.takes(point, new_point)
  claim (point == segment.from) == (new_point == new_segment.from)
  claim (point == segment.to) == (new_point == new_segment.to)
  claim segment.has(point) == new_segment.has(new_point)
  claim exact_cross(new_segment.from, new_segment.to, new_point).sign()
    == if transform.mirror is :unreflected {
      exact_cross(segment.from, segment.to, point).sign()
    } else {
      -exact_cross(segment.from, segment.to, point).sign()
    }

  keeps_products(
    transform, segment.from, segment.to, point, new_segment.from, new_segment.to, new_point,
  )
}
