// Why grouping by keys finds every line, parallel and shared crossing.
part of coincidences

// Equal keys mean equal ratios, since a ratio has only one lowest form.

spec data Factors { first: Int, second: Int }

spec fn are_coprime(p: Int, q: Int) -> Bool {
  opaque
  any factors: Factors { factors.first * p + factors.second * q == 1 }
}

// Whether p : q is x : y in its lowest terms, with its first part that isn't 0 positive.
spec fn is_lowest_form(p: Int, q: Int, x: Int, y: Int) -> Bool {
  (x != 0 or y != 0) and (p > 0 or (p == 0 and q > 0)) and x * q == y * p and are_coprime(p, q)
}

spec fn common_factor(x: Int, y: Int) -> Int {
  decreases y.abs()

  if y == 0 { x.abs() } else { common_factor(y, x % y) }
}

spec fn bezout(x: Int, y: Int) -> Factors {
  decreases y.abs()

  if y == 0 { return Factors { first: x.sign(), second: 0 } }
  rest = bezout(y, x % y)
  Factors { first: rest.second, second: rest.first - x / y * rest.second }
}

spec fn reduced(x: Int, y: Int) -> Factors {
  decreases y.abs()

  if y == 0 { return Factors { first: x.sign(), second: 0 } }
  rest = reduced(y, x % y)
  Factors { first: x / y * rest.first + rest.second, second: rest.first }
}

proof fn euclid_reduces(x: Int, y: Int) {
  require x != 0 or y != 0
  decreases y.abs()
  claim 0 < common_factor(x, y) <= max(x.abs(), y.abs())
  claim x == common_factor(x, y) * reduced(x, y).first
  claim y == common_factor(x, y) * reduced(x, y).second
  claim bezout(x, y).first * reduced(x, y).first + bezout(x, y).second * reduced(x, y).second == 1

  if y != 0 { euclid_reduces(y, x % y) }
}

proof fn gcd_is_common_factor(x: Int, y: Int) {
  require x != 0 or y != 0, x.abs() <= 2 * geometry.grid_edge, y.abs() <= 2 * geometry.grid_edge
  claim x.gcd(y) == common_factor(x, y)

  // Each of the two divides the other.
  euclid_reduces(x, y)
  spec (ours, theirs) = (common_factor(x, y), x.gcd(y))
  divides_exactly(x, ours, reduced(x, y).first)
  divides_exactly(y, ours, reduced(x, y).second)

  // Ours is a common divisor, and is also a sum of multiples of x and y.
  prove theirs % ours == 0
  prove ours == theirs * (bezout(x, y).first * (x / theirs) + bezout(x, y).second * (y / theirs))
}

proof fn divides_exactly(number: Int, divisor: Int, quotient: Int) {
  require divisor != 0, number == divisor * quotient
  claim number % divisor == 0 and number / divisor == quotient
}

proof fn dividing_gives_lowest_form(x: Int, y: Int, divisor: Int) {
  require x != 0 or y != 0
  require divisor
    == if x < 0 or (x == 0 and y < 0) { -common_factor(x, y) } else { common_factor(x, y) }
  claim divisor != 0 and is_lowest_form(x / divisor, y / divisor, x, y)

  euclid_reduces(x, y)
  spec sign = divisor.sign()
  divides_exactly(x, divisor, sign * reduced(x, y).first)
  divides_exactly(y, divisor, sign * reduced(x, y).second)
  spec factors = Factors { first: sign * bezout(x, y).first, second: sign * bezout(x, y).second }
  prove factors.first * (x / divisor) + factors.second * (y / divisor) == 1
}

proof fn lowest_form_is_unique(p: Int, q: Int, x: Int, y: Int, r: Int, s: Int, z: Int, w: Int) {
  require is_lowest_form(p, q, x, y), is_lowest_form(r, s, z, w)
  claim (p == r and q == s) == (x * w == y * z)

  if x * w == y * z {
    geometry.ratios_chain(p, q, z, w, r, s)
    prove every one: Factors {
      every other: Factors {
        if one.first * p + one.second * q == 1 and other.first * r + other.second * s == 1 {
          p == r and q == s
        }
      }
    } by {
      // Each pair is a whole multiple of the other.
      spec up = one.first * r + one.second * s
      prove up == 1 or up == -1
    }
  }
}

spec fn is_slope_of(key: (Int, Int), segment: Segment) -> Bool {
  is_lowest_form(key.0, key.1, segment.to.x - segment.from.x, segment.to.y - segment.from.y)
}

proof fn slopes_match(a: Segment, b: Segment, a_key: (Int, Int), b_key: (Int, Int)) {
  require is_slope_of(a_key, a), is_slope_of(b_key, b)
  claim (a_key == b_key) == have_one_slope(a, b)

  lowest_form_is_unique(
    a_key.0,
    a_key.1,
    a.to.x - a.from.x,
    a.to.y - a.from.y,
    b_key.0,
    b_key.1,
    b.to.x - b.from.x,
    b.to.y - b.from.y,
  )
}

// Of two parallel segments, one is parallel to any third that has their slope.
proof fn one_is_parallel(first: Segment, a: Segment, b: Segment) {
  require have_one_slope(first, a), have_one_slope(first, b), are_parallel(a, b)
  claim are_parallel(first, a) or are_parallel(first, b)

  if not are_parallel(first, a) and not are_parallel(first, b) {
    geometry.ratios_chain(
      a.to.x - a.from.x,
      a.to.y - a.from.y,
      first.to.x - first.from.x,
      first.to.y - first.from.y,
      b.from.x - a.from.x,
      b.from.y - a.from.y,
    )
  }
}

// Whether the lines include one that starts at `first`, if no earlier place is on it.
spec fn has_lines_from(lines: [List<Size>], places: [Point], first: Int) -> Bool {
  0 <= first < places.size and every j in first + 1..places.size {
    every k in first + 1..places.size {
      if j != k
          and exact_cross(places[first], places[j], places[k]) == 0
          and (every earlier in 0..first {
            exact_cross(places[first], places[j], places[earlier]) != 0
          }) {
        any line in lines { lists_line(line, places, places[first], places[j]) }
      }
    }
  }
}

// Every line has a first place.
proof fn line_is_found(lines: [List<Size>], places: [Point], a: Size, b: Size, c: Size) {
  require has_no_repeats(places),
    every first in 0..places.size { has_lines_from(lines, places, first) }
  require a < places.size, b < places.size, c < places.size
  require are_in_line(places[a], places[b], places[c])
  claim any line in lines { line.has(a) and line.has(b) and line.has(c) }

  spec first = places.find_where(place => exact_cross(places[a], places[b], place) == 0) else 0
  spec j = if first == a { b } else { a }
  geometry.is_same_line(places[a], places[b], places[first], places[j])
  prove has_lines_from(lines, places, first)
  prove every earlier in 0..first { exact_cross(places[first], places[j], places[earlier]) != 0 }
}

spec fn adds_repeats(line: [Size], places: [Point], sparse: [Size], distinct: [Point]) -> Bool {
  (every at in sparse { at < distinct.size }) and every i: Size {
    line.has(i) == (i < places.size and any at in sparse { distinct[at] == places[i] })
  }
}

proof fn repeats_fill_line(line: [Size], places: [Point], sparse: [Size], distinct: [Point]) {
  require every place in places { distinct.has(place) },
    every place in distinct { places.has(place) }
  require is_full_line(sparse, distinct), grouping.is_rising(line)
  require adds_repeats(line, places, sparse, distinct)
  claim is_full_line(line, places)

  prove every a in distinct {
    every b in distinct {
      if lists_line(sparse, distinct, a, b) { lists_line(line, places, a, b) }
    }
  }
}

proof fn repeats_are_found(
  lines: [List<Size>],
  places: [Point],
  sparse: [List<Size>],
  distinct: [Point],
) {
  require every place in places { distinct.has(place) }, has_every_trio(sparse, distinct)
  require lines.size == sparse.size
  require every k, line in lines { adds_repeats(line, places, sparse[k], distinct) }
  claim has_every_trio(lines, places)

  prove every a in 0..places.size {
    every b in 0..places.size {
      every c in 0..places.size {
        if are_in_line(places[a], places[b], places[c]) {
          any line in lines { line.has(a) and line.has(b) and line.has(c) }
        }
      }
    }
  } by {
    if distinct.find(places[a]) is some(i)
        and distinct.find(places[b]) is some(j)
        and distinct.find(places[c]) is some(k) {
      prove any line in sparse { line.has(i) and line.has(j) and line.has(k) }
    }
  }
}

proof fn names_line(
  drawing: Drawing,
  members: [Vertex],
  line: [Size],
  vertices: [Vertex],
  places: [Point],
) {
  require is_full_line(line, places), has_no_repeats(members), places.size == vertices.size
  require every vertex: Vertex { vertices.has(vertex) == drawing.has_vertex(vertex) }
  require every i, vertex in vertices {
    drawing.has_vertex(vertex) and places[i] == drawing.place_of(vertex)
  }

  require every vertex in members { vertices.has(vertex) }
  require every i, vertex in vertices { members.has(vertex) == line.has(i) }
  claim is_line(drawing, members)

  prove every a in 0..places.size {
    every b in 0..places.size {
      every c in 0..places.size {
        if lists_line(line, places, places[a], places[b])
            and are_in_line(places[a], places[b], places[c]) {
          is_line(drawing, members)
        }
      }
    }
  } by {
    prove every vertex: Vertex {
      members.has(vertex) == is_on_line(drawing, vertex, vertices[a], vertices[b])
    }
  }
}

// Segments that cross this one have equal keys just when they cut it in one ratio.
proof fn ratios_match(
  segment: Segment,
  a: Segment,
  b: Segment,
  a_key: (i128, i128),
  b_key: (i128, i128),
) {
  require is_ratio_of(a_key, segment, a), is_ratio_of(b_key, segment, b)
  claim (a_key == b_key) == geometry.cut_alike(segment, a, b)

  lowest_form_is_unique(
    a_key.0,
    a_key.1,
    exact_cross(a.from, a.to, segment.from).abs(),
    exact_cross(a.from, a.to, segment.to).abs(),
    b_key.0,
    b_key.1,
    exact_cross(b.from, b.to, segment.from).abs(),
    exact_cross(b.from, b.to, segment.to).abs(),
  )
}

spec fn is_ratio_of(key: (i128, i128), segment: Segment, cutter: Segment) -> Bool {
  is_lowest_form(
    key.0,
    key.1,
    exact_cross(cutter.from, cutter.to, segment.from).abs(),
    exact_cross(cutter.from, cutter.to, segment.to).abs(),
  )
}

// Whether there's a group for each spot where another segment crosses the one at `first`.
spec fn has_junctions_on(groups: [List<Size>], segments: [Segment], first: Int) -> Bool {
  0 <= first < segments.size and every other in segments {
    every spot: Spot {
      if cross_at(segments[first], other, spot) {
        any group in groups { lists_spot(group, segments, spot) }
      }
    }
  }
}

// The same, for the spots that three or more segments pass through, if none comes before `first`.
spec fn has_shared_from(groups: [List<Size>], segments: [Segment], first: Int) -> Bool {
  every spot: Spot {
    if is_first_through(segments, first, spot) {
      any group in groups { lists_spot(group, segments, spot) }
    }
  }
}

spec fn is_first_through(segments: [Segment], first: Int, spot: Spot) -> Bool {
  0 <= first < segments.size
    and (any other in segments { cross_at(segments[first], other, spot) })
    and (every earlier in 0..first { not segments[earlier].passes_through(spot) })
    and any j in first + 1..segments.size {
      any k in j + 1..segments.size {
        segments[j].passes_through(spot) and segments[k].passes_through(spot)
      }
    }
}

// Of the segments through a crossing, the first crosses one of the others.
proof fn shared_crossing_is_found(
  groups: [List<Size>],
  segments: [Segment],
  a: Size,
  b: Size,
  c: Size,
  spot: Spot,
) {
  require every first in 0..segments.size { has_shared_from(groups, segments, first) }
  require a < segments.size, b < segments.size, c < segments.size, a != b, b != c, c != a
  require cross_at(segments[a], segments[b], spot), segments[c].passes_through(spot)
  claim any group in groups { group.has(a) and group.has(b) and group.has(c) }

  spec first = segments.find_where(segment => segment.passes_through(spot)) else 0
  geometry.who_passes_through(segments[a], segments[b], segments[first], spot)
  prove cross_at(segments[first], segments[a], spot) or cross_at(segments[first], segments[b], spot)
}

proof fn names_junction(
  drawing: Drawing,
  members: [Edge],
  group: [Size],
  edges: [Edge],
  segments: [Segment],
) {
  require is_junction(group, segments), members.size >= 3, has_no_repeats(members)
  require segments.size == edges.size
  require every edge: Edge { edges.has(edge) == drawing.has_edge(edge) }
  require every i, edge in edges {
    drawing.has_edge(edge) and segments[i] == drawing.segment_of(edge)
  }

  require every edge in members { edges.has(edge) }
  require every i, edge in edges { members.has(edge) == group.has(i) }
  claim is_shared_crossing(drawing, members)

  prove every i, a in segments {
    every j, b in segments {
      every spot: Spot {
        if cross_at(a, b, spot) and lists_spot(group, segments, spot) {
          is_shared_crossing(drawing, members)
        }
      }
    }
  } by {
    prove a.crosses(b) and a != b
    prove members.has(edges[i])
      and members.has(edges[j])
      and is_crossing(drawing, edges[i], edges[j])
    prove every edge: Edge { members.has(edge) == passes_through(drawing, edge, spot) }
  }
}
