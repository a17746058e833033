// Sliding vertices along a diagonal, and how far that can go within the limits.
import ./geometry { Limits, Point, grid_edge }

part proofs/shears

pub table Diagonal | slope: Int {
  rising           | 1
  falling          | -1
}

// Which line of this direction a place is on. It's 0 on the one through the origin.
fn Diagonal.line_of(self, x: Int, y: Int) -> Int { x - @slope * y }

// Whether the places are all on one line of this direction. A shear would only shift them.
pub spec fn lie_on_one(diagonal: Diagonal, places: [Point]) -> Bool {
  every a in places {
    every b in places {
      match diagonal {
        :rising => a.x - a.y == b.x - b.y
        :falling => a.x + a.y == b.x + b.y
      }
    }
  }
}

pub fn Diagonal.has_all(self, places: [Point]) -> Bool {
  claim result == lie_on_one(self, places)

  places.all(place => @line_of(place.x - places[0].x, place.y - places[0].y) == 0)
}

// `factor` is the k of the report.
pub data Shear { diagonal: Diagonal, factor: Int }

pub spec fn Shear.image_x(self, x: Int, y: Int) -> Int {
  match @diagonal {
    :rising => x + @factor * (x - y)
    :falling => x + @factor * (x + y)
  }
}

pub spec fn Shear.image_y(self, x: Int, y: Int) -> Int {
  match @diagonal {
    :rising => y + @factor * (x - y)
    :falling => y - @factor * (x + y)
  }
}

// Whether the width and the height of the sheared places both fit in the limits.
pub spec fn Shear.fits(self, places: [Point], limits: Limits) -> Bool {
  every a in places {
    every b in places { @keeps_near(a, b, limits) }
  }
}

spec fn Shear.keeps_near(self, a: Point, b: Point, limits: Limits) -> Bool {
  @image_x(a.x, a.y) - @image_x(b.x, b.y) <= limits.high - limits.low
    and @image_y(a.x, a.y) - @image_y(b.x, b.y) <= limits.high - limits.low
}

pub spec fn Shear.is_largest(self, places: [Point], limits: Limits) -> Bool {
  @factor >= 1 and @fits(places, limits) and every other: Shear {
    if other.diagonal == @diagonal and other.factor > @factor { not other.fits(places, limits) }
  }
}

// Whether the places aren't all on one such diagonal, and some factor of 1 or more fits.
pub spec fn has_largest(diagonal: Diagonal, places: [Point], limits: Limits) -> Bool {
  not lie_on_one(diagonal, places) and any shear: Shear {
    shear.diagonal == diagonal and shear.factor >= 1 and shear.fits(places, limits)
  }
}

pub fn Shear.apply(self, x: Int, y: Int) -> (Int, Int) {
  proved require [x, y, @image_x(x, y)].all(n => n.abs() <= 2 * grid_edge)
  claim never panics
  claim result.0 == @image_x(x, y) and result.1 == @image_y(x, y)

  slide = @factor * @diagonal.line_of(x, y)
  (x + slide, y + @diagonal.slope * slide)
}

// The largest shear after which the places' width and height both fit in the limits. Returns none
// if no factor of 1 or more fits, or if they all do.
pub fn largest(diagonal: Diagonal, places: [Point], limits: Limits) -> Shear? {
  proved require every place in places { limits.has(place) }
  claim never panics
  claim (result is not none) == has_largest(diagonal, places, limits)
  claim if result is some(shear) {
    shear.diagonal == diagonal and shear.is_largest(places, limits)
  }

  room = limits.high - limits.low
  var least: Int? = none
  for i, a in places {
    for b in places {
      invariant every done in places[..i] {
        every other in places { allows(diagonal, least, done, other, room) }
      }

      invariant if least is some(factor) { is_forced(diagonal, factor, places, room) }

      // Each unit of the factor takes a this much further right of b. They end up no further apart
      // in height than in width, unless they began so.
      gain = diagonal.line_of(a.x - b.x, a.y - b.y)
      if gain <= 0 { continue }
      most = (room - (a.x - b.x)) / gain
      least = min(least else most, most)
    }
  }

  factor = try least
  prove every shear: Shear {
    if shear.diagonal == diagonal and shear.factor >= 0 {
      shear.fits(places, limits) == (shear.factor <= factor)
    }
  } by {
    fits_up_to(shear, factor, places, limits)
  }

  if factor >= 1 { Shear { diagonal, factor } } else { none }
}
