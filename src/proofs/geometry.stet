// Why segments that share a spot are found to meet.
part of geometry

// If a spot between b's ends is on a's line, those ends are on opposite sides of it, or both on it.
proof fn ends_straddle(
  a: Segment,
  b: Segment,
  along_a: Int,
  along_b: Int,
  whole: Int,
  x: Int,
  y: Int,
) {
  require is_spot_along(a, along_a, whole, x, y), is_spot_along(b, along_b, whole, x, y)
  claim if 0 < along_b < whole {
    exact_cross(a.from, a.to, b.from).sign() == -exact_cross(a.from, a.to, b.to).sign()
  }

  prove (whole - along_b) * exact_cross(a.from, a.to, b.from)
      + along_b * exact_cross(a.from, a.to, b.to)
    == 0
}

proof fn ranges_overlap(
  a: Int,
  b: Int,
  c: Int,
  d: Int,
  first: Int,
  second: Int,
  whole: Int,
  at: Int,
) {
  require whole > 0, 0 <= first <= whole, 0 <= second <= whole
  require at == whole * a + first * (b - a), at == whole * c + second * (d - c)
  claim min(a, b) <= max(c, d) and min(c, d) <= max(a, b)
}

spec fn is_between(a: Int, b: Int, number: Int) -> Bool { min(a, b) <= number <= max(a, b) }

// On a segment's line, one coordinate is enough to say whether a point is on the segment.
proof fn one_axis_decides(segment: Segment, point: Point) {
  require exact_cross(segment.from, segment.to, point) == 0
  claim if segment.from.x != segment.to.x and is_between(segment.from.x, segment.to.x, point.x) {
    segment.has(point)
  }

  claim if segment.from.y != segment.to.y and is_between(segment.from.y, segment.to.y, point.y) {
    segment.has(point)
  }

  if segment.from.x != segment.to.x and is_between(segment.from.x, segment.to.x, point.x) {
    no_touch_is_missed(
      segment,
      point,
      (point.x - segment.from.x).abs(),
      (segment.to.x - segment.from.x).abs(),
    )
  } else if segment.from.y != segment.to.y and is_between(segment.from.y, segment.to.y, point.y) {
    // The same, for an upright segment.
    no_touch_is_missed(
      segment,
      point,
      (point.y - segment.from.y).abs(),
      (segment.to.y - segment.from.y).abs(),
    )
  }
}

proof fn meet_on_one_line(a: Segment, b: Segment) {
  require exact_cross(a.from, a.to, b.from) == 0, exact_cross(a.from, a.to, b.to) == 0
  require exact_cross(b.from, b.to, a.from) == 0, exact_cross(b.from, b.to, a.to) == 0
  require min(a.from.x, a.to.x) <= max(b.from.x, b.to.x),
    min(b.from.x, b.to.x) <= max(a.from.x, a.to.x)
  require min(a.from.y, a.to.y) <= max(b.from.y, b.to.y),
    min(b.from.y, b.to.y) <= max(a.from.y, a.to.y)
  claim a.meets(b)

  // One of the four ends is within the other segment's extent.
  one_axis_decides(a, b.from)
  one_axis_decides(a, b.to)
  one_axis_decides(b, a.from)
  one_axis_decides(b, a.to)
}
