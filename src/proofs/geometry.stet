// Why `meets`, `overlaps` and `crosses` agree with their definitions. Their own proofs use these
// lemmas, so the lemmas spell out the three tests in place of calling them.
part of geometry

spec fn straddle(a: Segment, b: Segment) -> Bool { a.separates(b) and b.separates(a) }

spec fn has_touching_end(a: Segment, b: Segment) -> Bool {
  a.has(b.from) or a.has(b.to) or b.has(a.from) or b.has(a.to)
}

spec fn share_two_ends(a: Segment, b: Segment) -> Bool {
  a.shares(b, a.from, a.to)
    or a.shares(b, b.from, b.to)
    or a.shares(b, a.from, b.from)
    or a.shares(b, a.from, b.to)
    or a.shares(b, a.to, b.from)
    or a.shares(b, a.to, b.to)
}

proof fn meeting_is_exact(a: Segment, b: Segment) {
  claim (straddle(a, b) or has_touching_end(a, b)) == share_a_spot(a, b)

  prove every at: Contact {
    if is_contact(a, b, at) { straddle(a, b) or has_touching_end(a, b) }
  } by {
    no_meeting_is_missed(a, b, at)
  }

  if straddle(a, b) { crossing_is_real(a, b) }
  if a.has(b.from) { contact_is_real(a, b, b.from) }
  if a.has(b.to) { contact_is_real(a, b, b.to) }
  if b.has(a.from) { contact_is_real(a, b, a.from) }
  if b.has(a.to) { contact_is_real(a, b, a.to) }
}

proof fn overlap_is_exact(a: Segment, b: Segment) {
  claim share_two_ends(a, b) == share_a_stretch(a, b)

  prove every one: Contact {
    every other: Contact {
      if are_separate_contacts(a, b, one, other) { share_two_ends(a, b) }
    }
  } by {
    no_overlap_is_missed(a, b, one, other)
  }

  // Whichever two ends they share, those are two separate contacts.
  stretch_is_real(a, b, a.from, a.to)
  stretch_is_real(a, b, b.from, b.to)
  stretch_is_real(a, b, a.from, b.from)
  stretch_is_real(a, b, a.from, b.to)
  stretch_is_real(a, b, a.to, b.from)
  stretch_is_real(a, b, a.to, b.to)
}

proof fn crossing_is_exact(a: Segment, b: Segment) {
  claim straddle(a, b) == pass_through_each_other(a, b)

  overlap_is_exact(a, b)
  prove every at: Contact {
    if is_inner_contact(a, b, at) { straddle(a, b) or share_two_ends(a, b) }
  } by {
    no_crossing_is_missed(a, b, at)
  }

  if straddle(a, b) { crossing_is_real(a, b) }
}

// Nothing is invented: for each answer of yes, here are the contacts.

// A crossing divides each segment in the ratio of its ends' distances from the other's line.
spec fn crossing_of(a: Segment, b: Segment) -> Contact {
  Contact {
    along_a: exact_cross(b.from, b.to, a.from).abs(),
    along_b: exact_cross(a.from, a.to, b.from).abs(),
    whole: (exact_cross(b.from, b.to, a.from) - exact_cross(b.from, b.to, a.to)).abs(),
  }
}

proof fn crossing_is_real(a: Segment, b: Segment) {
  require straddle(a, b)
  claim is_inner_contact(a, b, crossing_of(a, b))

  spec p = exact_cross(b.from, b.to, a.from)
  spec q = exact_cross(a.from, a.to, b.from)
  spec whole = p - exact_cross(b.from, b.to, a.to)
  prove whole == exact_cross(a.from, a.to, b.to) - q
  prove a.x_at(p, whole) == b.x_at(-q, whole) and a.y_at(p, whole) == b.y_at(-q, whole)
  if p < 0 {
    prove crossing_of(a, b) == Contact { along_a: -p, along_b: q, whole: -whole }
  }
}

// A point on a segment is `steps_to / steps` of the way along it.
spec fn steps_to(segment: Segment, point: Point) -> Int {
  if segment.from.x != segment.to.x {
    (point.x - segment.from.x).abs()
  } else {
    (point.y - segment.from.y).abs()
  }
}

spec fn steps(segment: Segment) -> Int { max(steps_to(segment, segment.to), 1) }

proof fn touch_is_real(segment: Segment, point: Point) {
  require segment.has(point)
  claim is_spot_along(
    segment,
    steps_to(segment, point),
    steps(segment),
    steps(segment) * point.x,
    steps(segment) * point.y,
  )

  no_touch_is_invented(segment, point)
}

spec fn contact_at(a: Segment, b: Segment, point: Point) -> Contact {
  Contact {
    along_a: steps_to(a, point) * steps(b),
    along_b: steps_to(b, point) * steps(a),
    whole: steps(a) * steps(b),
  }
}

proof fn in_finer_steps(segment: Segment, point: Point, part: Int, whole: Int, factor: Int) {
  require is_spot_along(segment, part, whole, whole * point.x, whole * point.y), factor > 0
  claim is_spot_along(
    segment,
    part * factor,
    whole * factor,
    whole * factor * point.x,
    whole * factor * point.y,
  )
}

proof fn contact_is_real(a: Segment, b: Segment, point: Point) {
  require a.has(point), b.has(point)
  claim is_contact(a, b, contact_at(a, b, point))

  // The point is some fraction of the way along each, and these get one denominator.
  touch_is_real(a, point)
  touch_is_real(b, point)
  in_finer_steps(a, point, steps_to(a, point), steps(a), steps(b))
  in_finer_steps(b, point, steps_to(b, point), steps(b), steps(a))
}

proof fn stretch_is_real(a: Segment, b: Segment, one: Point, other: Point) {
  claim if a.shares(b, one, other) { share_a_stretch(a, b) }

  if a.shares(b, one, other) {
    contact_is_real(a, b, one)
    contact_is_real(a, b, other)
    touch_is_real(a, one)
    touch_is_real(a, other)
    prove steps_to(a, one) != steps_to(a, other)
    prove are_separate_contacts(a, b, contact_at(a, b, one), contact_at(a, b, other))
  }
}

// Nothing is missed: given the contacts, the answer is yes.

proof fn no_meeting_is_missed(a: Segment, b: Segment, at: Contact) {
  require is_contact(a, b, at)
  claim straddle(a, b) or has_touching_end(a, b)

  ends_straddle(a, b, at)
  if at.along_a == 0 {
    no_touch_is_missed(b, a.from, at.along_b, at.whole)
  } else if at.along_a == at.whole {
    no_touch_is_missed(b, a.to, at.along_b, at.whole)
  } else if at.along_b == 0 {
    no_touch_is_missed(a, b.from, at.along_a, at.whole)
  } else if at.along_b == at.whole {
    no_touch_is_missed(a, b.to, at.along_a, at.whole)
  } else if are_on_one_line(a, b) {
    // Their extents overlap on both axes, so one of the four ends is within the other's extent.
    ranges_overlap(a.from.x, a.to.x, b.from.x, b.to.x, at)
    ranges_overlap(a.from.y, a.to.y, b.from.y, b.to.y, at)
    meet_on_one_line(a, b)
  }
}

proof fn no_crossing_is_missed(a: Segment, b: Segment, at: Contact) {
  require is_inner_contact(a, b, at)
  claim straddle(a, b) or share_two_ends(a, b)

  ends_straddle(a, b, at)
  if are_on_one_line(a, b) {
    inner_ranges_overlap(a.from.x, a.to.x, b.from.x, b.to.x, at)
    inner_ranges_overlap(a.from.y, a.to.y, b.from.y, b.to.y, at)
    prove (a.from.x == a.to.x) == (b.from.x == b.to.x)
    overlap_on_one_line(a, b)
  }
}

proof fn no_overlap_is_missed(a: Segment, b: Segment, one: Contact, other: Contact) {
  require are_separate_contacts(a, b, one, other)
  claim share_two_ends(a, b)

  spec whole = one.whole * other.whole
  spec first = Contact {
    along_a: one.along_a * other.whole,
    along_b: one.along_b * other.whole,
    whole,
  }

  spec second = Contact {
    along_a: other.along_a * one.whole,
    along_b: other.along_b * one.whole,
    whole,
  }

  // Both get the same denominator.
  contact_in_finer_steps(a, b, one, other.whole, first)
  contact_in_finer_steps(a, b, other, one.whole, second)
  overlap_between(a, b, first, second)
}

proof fn contact_in_finer_steps(a: Segment, b: Segment, at: Contact, factor: Int, finer: Contact) {
  require is_contact(a, b, at), factor > 0
  require finer.along_a == at.along_a * factor, finer.along_b == at.along_b * factor
  require finer.whole == at.whole * factor
  claim is_contact(a, b, finer)
}

proof fn overlap_between(a: Segment, b: Segment, one: Contact, other: Contact) {
  require is_contact(a, b, one), is_contact(a, b, other), a.from != a.to
  require one.whole == other.whole, one.along_a != other.along_a
  claim share_two_ends(a, b)

  spec on_a = one.along_a - other.along_a
  spec on_b = one.along_b - other.along_b
  prove on_a * (a.to.x - a.from.x) == on_b * (b.to.x - b.from.x)
  prove on_a * (a.to.y - a.from.y) == on_b * (b.to.y - b.from.y)
  prove on_b != 0 and b.from != b.to

  // The spot that's halfway between the two contacts is a third, and is at no end.
  spec middle = Contact {
    along_a: one.along_a + other.along_a,
    along_b: one.along_b + other.along_b,
    whole: 2 * one.whole,
  }

  no_crossing_is_missed(a, b, middle)
}

spec fn are_on_one_line(a: Segment, b: Segment) -> Bool {
  exact_cross(a.from, a.to, b.from) == 0
    and exact_cross(a.from, a.to, b.to) == 0
    and exact_cross(b.from, b.to, a.from) == 0
    and exact_cross(b.from, b.to, a.to) == 0
}

// If a spot between b's ends is on a's line, those ends are on opposite sides of it, or both on it.
// The same goes for a's ends.
proof fn ends_straddle(a: Segment, b: Segment, at: Contact) {
  require is_contact(a, b, at)
  claim if 0 < at.along_a < at.whole and 0 < at.along_b < at.whole {
    straddle(a, b) or are_on_one_line(a, b)
  }

  if 0 < at.along_a < at.whole and 0 < at.along_b < at.whole {
    // Each segment's ends balance about the other's line.
    sides_balance(a, b, at)
    sides_balance(b, a, Contact { along_a: at.along_b, along_b: at.along_a, whole: at.whole })
  }
}

proof fn sides_balance(a: Segment, b: Segment, at: Contact) {
  require is_contact(a, b, at), 0 < at.along_b < at.whole
  claim exact_cross(a.from, a.to, b.from).sign() == -exact_cross(a.from, a.to, b.to).sign()

  prove (at.whole - at.along_b) * exact_cross(a.from, a.to, b.from)
      + at.along_b * exact_cross(a.from, a.to, b.to)
    == 0
}

proof fn ranges_overlap(a: Int, b: Int, c: Int, d: Int, at: Contact) {
  require at.whole > 0, 0 <= at.along_a <= at.whole, 0 <= at.along_b <= at.whole
  require at.whole * a + at.along_a * (b - a) == at.whole * c + at.along_b * (d - c)
  claim min(a, b) <= max(c, d) and min(c, d) <= max(a, b)
}

proof fn inner_ranges_overlap(a: Int, b: Int, c: Int, d: Int, at: Contact) {
  require 0 < at.along_a < at.whole, 0 < at.along_b < at.whole
  require at.whole * a + at.along_a * (b - a) == at.whole * c + at.along_b * (d - c)
  claim if a != b { share_a_range(a, b, c, d) }
}

spec fn share_a_range(a: Int, b: Int, c: Int, d: Int) -> Bool {
  min(a, b) < max(c, d) and min(c, d) < max(a, b)
}

spec fn is_between(a: Int, b: Int, number: Int) -> Bool { min(a, b) <= number <= max(a, b) }

proof fn lies_between(a: Int, b: Int, number: Int, part: Int, whole: Int) {
  require whole > 0, 0 <= part <= whole, whole * number == whole * a + part * (b - a)
  claim (a - number) * (b - number) <= 0
}

// On a segment's line, one coordinate is enough to say whether a point is on the segment.
proof fn one_axis_decides(segment: Segment, point: Point) {
  require exact_cross(segment.from, segment.to, point) == 0
  claim if segment.from.x != segment.to.x and is_between(segment.from.x, segment.to.x, point.x) {
    segment.has(point)
  }

  claim if segment.from.y != segment.to.y and is_between(segment.from.y, segment.to.y, point.y) {
    segment.has(point)
  }

  if segment.from.x != segment.to.x and is_between(segment.from.x, segment.to.x, point.x) {
    no_touch_is_missed(
      segment,
      point,
      (point.x - segment.from.x).abs(),
      (segment.to.x - segment.from.x).abs(),
    )
  } else if segment.from.y != segment.to.y and is_between(segment.from.y, segment.to.y, point.y) {
    // The same, for an upright segment.
    no_touch_is_missed(
      segment,
      point,
      (point.y - segment.from.y).abs(),
      (segment.to.y - segment.from.y).abs(),
    )
  }
}

proof fn meet_on_one_line(a: Segment, b: Segment) {
  require are_on_one_line(a, b)
  require min(a.from.x, a.to.x) <= max(b.from.x, b.to.x),
    min(b.from.x, b.to.x) <= max(a.from.x, a.to.x)
  require min(a.from.y, a.to.y) <= max(b.from.y, b.to.y),
    min(b.from.y, b.to.y) <= max(a.from.y, a.to.y)
  claim has_touching_end(a, b)

  // One of the four ends is within the other segment's extent.
  one_axis_decides(a, b.from)
  one_axis_decides(a, b.to)
  one_axis_decides(b, a.from)
  one_axis_decides(b, a.to)
}

proof fn overlap_on_one_line(a: Segment, b: Segment) {
  require are_on_one_line(a, b)
  require (a.from.x != a.to.x
      and b.from.x != b.to.x
      and share_a_range(a.from.x, a.to.x, b.from.x, b.to.x))
    or (a.from.y != a.to.y
      and b.from.y != b.to.y
      and share_a_range(a.from.y, a.to.y, b.from.y, b.to.y))
  claim share_two_ends(a, b)

  // The middle two of the four ends are on both segments.
  prove a.has(a.from) and a.has(a.to) and b.has(b.from) and b.has(b.to)

  one_axis_decides(a, b.from)
  one_axis_decides(a, b.to)
  one_axis_decides(b, a.from)
  one_axis_decides(b, a.to)
}
