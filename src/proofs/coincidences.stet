// Why equal keys mean equal slopes: a ratio has only one lowest form.
part of coincidences

spec data Factors { first: Int, second: Int }

spec fn are_coprime(p: Int, q: Int) -> Bool {
  opaque
  any factors: Factors { factors.first * p + factors.second * q == 1 }
}

// Whether p : q is x : y in its lowest terms, with its first part that isn't 0 positive.
spec fn is_lowest_form(p: Int, q: Int, x: Int, y: Int) -> Bool {
  (x != 0 or y != 0) and (p > 0 or (p == 0 and q > 0)) and x * q == y * p and are_coprime(p, q)
}

spec fn common_factor(x: Int, y: Int) -> Int {
  decreases y.abs()

  if y == 0 { x.abs() } else { common_factor(y, x % y) }
}

spec fn bezout(x: Int, y: Int) -> Factors {
  decreases y.abs()

  if y == 0 { return Factors { first: x.sign(), second: 0 } }
  rest = bezout(y, x % y)
  Factors { first: rest.second, second: rest.first - x / y * rest.second }
}

spec fn reduced(x: Int, y: Int) -> Factors {
  decreases y.abs()

  if y == 0 { return Factors { first: x.sign(), second: 0 } }
  rest = reduced(y, x % y)
  Factors { first: x / y * rest.first + rest.second, second: rest.first }
}

proof fn euclid_reduces(x: Int, y: Int) {
  require x != 0 or y != 0
  decreases y.abs()
  claim 0 < common_factor(x, y) <= max(x.abs(), y.abs())
  claim x == common_factor(x, y) * reduced(x, y).first
  claim y == common_factor(x, y) * reduced(x, y).second
  claim bezout(x, y).first * reduced(x, y).first + bezout(x, y).second * reduced(x, y).second == 1

  if y != 0 { euclid_reduces(y, x % y) }
}

proof fn gcd_is_common_factor(x: Int, y: Int) {
  require x != 0 or y != 0, x.abs() <= 2 * geometry.grid_edge, y.abs() <= 2 * geometry.grid_edge
  claim x.gcd(y) == common_factor(x, y)

  // Each of the two divides the other.
  euclid_reduces(x, y)
  spec (ours, theirs) = (common_factor(x, y), x.gcd(y))
  divides_exactly(x, ours, reduced(x, y).first)
  divides_exactly(y, ours, reduced(x, y).second)
  prove theirs % ours == 0
  prove ours <= theirs
  prove x == theirs * (x / theirs) and y == theirs * (y / theirs)
  prove ours == bezout(x, y).first * x + bezout(x, y).second * y
  prove ours == theirs * (bezout(x, y).first * (x / theirs) + bezout(x, y).second * (y / theirs))
}

proof fn divides_exactly(number: Int, divisor: Int, quotient: Int) {
  require divisor != 0, number == divisor * quotient
  claim number % divisor == 0 and number / divisor == quotient
}

proof fn dividing_gives_lowest_form(x: Int, y: Int, divisor: Int) {
  require x != 0 or y != 0
  require divisor
    == if x < 0 or (x == 0 and y < 0) { -common_factor(x, y) } else { common_factor(x, y) }
  claim divisor != 0 and is_lowest_form(x / divisor, y / divisor, x, y)

  euclid_reduces(x, y)
  spec sign = divisor.sign()
  divides_exactly(x, divisor, sign * reduced(x, y).first)
  divides_exactly(y, divisor, sign * reduced(x, y).second)
  spec factors = Factors { first: sign * bezout(x, y).first, second: sign * bezout(x, y).second }
  prove factors.first * (x / divisor) + factors.second * (y / divisor) == 1
}

proof fn lowest_form_is_unique(p: Int, q: Int, x: Int, y: Int, r: Int, s: Int, z: Int, w: Int) {
  require is_lowest_form(p, q, x, y), is_lowest_form(r, s, z, w)
  claim (p == r and q == s) == (x * w == y * z)

  if p == r and q == s { ratios_chain(x, y, p, q, z, w) }
  if x * w == y * z {
    ratios_chain(p, q, x, y, z, w)
    ratios_chain(p, q, z, w, r, s)
    prove every one: Factors {
      every other: Factors {
        if one.first * p + one.second * q == 1 and other.first * r + other.second * s == 1 {
          p == r and q == s
        }
      }
    } by {
      // Each pair is a whole multiple of the other.
      spec up = one.first * r + one.second * s
      spec down = other.first * p + other.second * q
      prove r == up * p and s == up * q
      prove up * down == 1
      prove up == 1 or up == -1
    }
  }
}

// Two ratios that equal a third are equal.
proof fn ratios_chain(a: Int, b: Int, p: Int, q: Int, c: Int, d: Int) {
  require p != 0 or q != 0, a * q == b * p, c * q == d * p
  claim a * d == b * c

  prove p * (a * d - b * c) == 0 and q * (a * d - b * c) == 0
}

spec fn is_slope_of(key: (Int, Int), segment: Segment) -> Bool {
  is_lowest_form(key.0, key.1, segment.to.x - segment.from.x, segment.to.y - segment.from.y)
}

proof fn slopes_match(a: Segment, b: Segment, a_key: (Int, Int), b_key: (Int, Int)) {
  require is_slope_of(a_key, a), is_slope_of(b_key, b)
  claim (a_key == b_key) == have_one_slope(a, b)

  lowest_form_is_unique(
    a_key.0,
    a_key.1,
    a.to.x - a.from.x,
    a.to.y - a.from.y,
    b_key.0,
    b_key.1,
    b.to.x - b.from.x,
    b.to.y - b.from.y,
  )
}

// Of two parallel segments, one is parallel to any third that has their slope.
proof fn one_is_parallel(first: Segment, a: Segment, b: Segment) {
  require have_one_slope(first, a), have_one_slope(first, b), are_parallel(a, b)
  claim are_parallel(first, a) or are_parallel(first, b)

  if not are_parallel(first, a) and not are_parallel(first, b) {
    ratios_chain(
      a.to.x - a.from.x,
      a.to.y - a.from.y,
      first.to.x - first.from.x,
      first.to.y - first.from.y,
      b.from.x - a.from.x,
      b.from.y - a.from.y,
    )
  }
}
