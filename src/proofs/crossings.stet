// Which segments pass through the spot where two others cross.
part of geometry

// Two ratios that equal a third are equal.
pub proof fn ratios_chain(a: Int, b: Int, p: Int, q: Int, c: Int, d: Int) {
  require p != 0 or q != 0, a * q == b * p, c * q == d * p
  claim a * d == b * c
}

// Any two different places on a line give the same line.
pub proof fn is_same_line(a: Point, b: Point, p: Point, q: Point) {
  require a != b, p != q, exact_cross(a, b, p) == 0, exact_cross(a, b, q) == 0
  claim every r: Point { (exact_cross(a, b, r) == 0) == (exact_cross(p, q, r) == 0) } by {
    spec (x, y) = (b.x - a.x, b.y - a.y)
    if exact_cross(a, b, r) == 0 {
      ratios_chain(q.x - p.x, q.y - p.y, x, y, r.x - p.x, r.y - p.y)
    }

    if exact_cross(p, q, r) == 0 {
      ratios_chain(x, y, q.x - p.x, q.y - p.y, r.x - p.x, r.y - p.y)
    }
  }
}

// Like `exact_cross`, for a spot: it's 0 just if the spot is on the segment's line.
spec fn side_of(segment: Segment, spot: Spot) -> Int {
  (segment.to.x - segment.from.x) * (spot.y - spot.whole * segment.from.y)
    - (segment.to.y - segment.from.y) * (spot.x - spot.whole * segment.from.x)
}

// How far a spot along `a` is from b's line, in terms of how far a's ends are.
spec fn blend(a: Segment, b: Segment, along: Fraction) -> Int {
  (along.whole - along.part) * exact_cross(b.from, b.to, a.from)
    + along.part * exact_cross(b.from, b.to, a.to)
}

proof fn side_is_blend(a: Segment, b: Segment, along: Fraction, spot: Spot) {
  require a.is_at(along, spot)
  claim (side_of(b, spot) == 0) == (blend(a, b, along) == 0)

  prove side_of(b, spot) * along.whole == blend(a, b, along) * spot.whole
}

proof fn spot_is_on_line(segment: Segment, spot: Spot) {
  require segment.passes_through(spot)
  claim side_of(segment, spot) == 0 and segment.from != segment.to

  prove every along: Fraction {
    if segment.is_at(along, spot) { side_of(segment, spot) == 0 }
  } by {
    side_is_blend(segment, segment, along, spot)
  }
}

// If b crosses a, it passes through the one spot of a that's on its line.
proof fn line_decides(a: Segment, b: Segment, spot: Spot) {
  require a.crosses(b), a.passes_through(spot)
  claim b.passes_through(spot) == (side_of(b, spot) == 0)

  if b.passes_through(spot) { spot_is_on_line(b, spot) }
  crossing_is_real(a, b)
  spec at = crossing_of(a, b)
  prove every along: Fraction {
    if a.is_at(along, spot) and side_of(b, spot) == 0 {
      b.is_at(Fraction { part: at.along_b, whole: at.whole }, spot)
    }
  } by {
    side_is_blend(a, b, along, spot)
    is_same_fraction(a, along, Fraction { part: at.along_a, whole: at.whole }, spot)
  }
}

proof fn is_same_fraction(segment: Segment, one: Fraction, other: Fraction, spot: Spot) {
  require segment.is_at(one, spot), 0 < other.part < other.whole
  require one.part * other.whole == other.part * one.whole
  claim segment.is_at(other, spot)
}

proof fn shared_spot_is_contact(a: Segment, b: Segment, spot: Spot) {
  require a.passes_through(spot), b.passes_through(spot)
  claim a.crosses(b) or a.overlaps(b)

  prove every on_a: Fraction {
    every on_b: Fraction {
      if a.is_at(on_a, spot) and b.is_at(on_b, spot) { a.crosses(b) or a.overlaps(b) }
    }
  } by {
    spec at = Contact {
      along_a: on_a.part * on_b.whole,
      along_b: on_b.part * on_a.whole,
      whole: on_a.whole * on_b.whole,
    }

    prove spot.whole * (a.x_at(at.along_a, at.whole) - b.x_at(at.along_b, at.whole)) == 0
    prove spot.whole * (a.y_at(at.along_a, at.whole) - b.y_at(at.along_b, at.whole)) == 0
  }
}

spec fn have_one_line(a: Segment, b: Segment) -> Bool {
  every point: Point {
    (exact_cross(a.from, a.to, point) == 0) == (exact_cross(b.from, b.to, point) == 0)
  }
}

proof fn overlap_shares_line(a: Segment, b: Segment) {
  require a.overlaps(b)
  claim have_one_line(a, b) and a.from != a.to

  prove every p: Point {
    every q: Point {
      if a.shares(b, p, q) { have_one_line(a, b) and a.from != a.to }
    }
  } by {
    no_touch_is_invented(b, p)
    no_touch_is_invented(b, q)
    is_same_line(a.from, a.to, p, q)
    is_same_line(b.from, b.to, p, q)
  }
}

proof fn overlap_shares_spots(a: Segment, b: Segment, spot: Spot) {
  require a.overlaps(b), side_of(a, spot) == 0
  claim side_of(b, spot) == 0

  overlap_shares_line(a, b)
  ratios_chain(
    b.to.x - b.from.x,
    b.to.y - b.from.y,
    a.to.x - a.from.x,
    a.to.y - a.from.y,
    spot.x - spot.whole * b.from.x,
    spot.y - spot.whole * b.from.y,
  )
}

// Whether the lines of b and c divide a in one ratio.
pub spec fn cut_alike(a: Segment, b: Segment, c: Segment) -> Bool {
  exact_cross(b.from, b.to, a.from).abs() * exact_cross(c.from, c.to, a.to).abs()
    == exact_cross(b.from, b.to, a.to).abs() * exact_cross(c.from, c.to, a.from).abs()
}

proof fn ratio_decides(a: Segment, b: Segment, c: Segment, spot: Spot) {
  require cross_at(a, b, spot), a.crosses(c)
  claim (side_of(c, spot) == 0) == cut_alike(a, b, c)

  spot_is_on_line(b, spot)
  spec (b_from, b_to) =
    (exact_cross(b.from, b.to, a.from).abs(), exact_cross(b.from, b.to, a.to).abs())
  spec (c_from, c_to) =
    (exact_cross(c.from, c.to, a.from).abs(), exact_cross(c.from, c.to, a.to).abs())
  prove a.crosses(b) and b_from > 0
  prove every along: Fraction {
    if a.is_at(along, spot) { (side_of(c, spot) == 0) == cut_alike(a, b, c) }
  } by {
    spec rest = along.whole - along.part
    side_is_blend(a, b, along, spot)
    prove b_from * rest == b_to * along.part
    prove (blend(a, c, along) == 0) == (c_from * rest == c_to * along.part)
  }
}

pub proof fn crossing_has_a_spot(a: Segment, b: Segment) {
  require a.crosses(b)
  claim any spot: Spot { cross_at(a, b, spot) }

  crossing_is_real(a, b)
  spec at = crossing_of(a, b)
  spec spot = Spot {
    x: a.x_at(at.along_a, at.whole),
    y: a.y_at(at.along_a, at.whole),
    whole: at.whole,
  }

  prove a.is_at(Fraction { part: at.along_a, whole: at.whole }, spot)
  prove b.is_at(Fraction { part: at.along_b, whole: at.whole }, spot)
  prove cross_at(a, b, spot)
}

pub proof fn who_passes_through(a: Segment, b: Segment, c: Segment, spot: Spot) {
  require cross_at(a, b, spot)
  claim c.passes_through(spot)
    == if a.crosses(c) { cut_alike(a, b, c) } else { a.overlaps(c) and c.crosses(b) }
  claim if c.passes_through(spot) { c.crosses(a) or c.crosses(b) }

  order_is_ignored(a, c)
  order_is_ignored(b, c)
  if a.crosses(c) {
    line_decides(a, c, spot)
    ratio_decides(a, b, c, spot)
  } else if c.passes_through(spot) {
    // It overlaps a, so it can't overlap b as well, and has to cross it.
    shared_spot_is_contact(a, c, spot)
    shared_spot_is_contact(b, c, spot)
    overlap_shares_line(a, c)
    if b.overlaps(c) {
      overlap_shares_line(b, c)
      prove exact_cross(a.from, a.to, b.from) == 0
    }
  } else if a.overlaps(c) and c.crosses(b) {
    spot_is_on_line(a, spot)
    overlap_shares_spots(a, c, spot)

    // The spot is on c's line, which b meets only where c crosses it.
    line_decides(b, c, spot)
  }
}
