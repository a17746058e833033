// Sliding vertices along a diagonal, and how far that can go within the limits.
import ./geometry { Limits, Point }

pub table Diagonal | slope: Int {
  rising           | 1
  falling          | -1
}

// Which line of this direction a place is on. It's 0 on the one through the origin.
fn Diagonal.line_of(self, x: Int, y: Int) -> Int { x - @slope * y }

// Whether the places are all on one line of this direction. A shear would only shift them.
pub fn Diagonal.has_all(self, places: [Point]) -> Bool {
  places.all(place => @line_of(place.x - places[0].x, place.y - places[0].y) == 0)
}

// `factor` is the k of the report.
pub data Shear { diagonal: Diagonal, factor: Int }

pub spec fn Shear.image_x(self, x: Int, y: Int) -> Int {
  match @diagonal {
    :rising => x + @factor * (x - y)
    :falling => x + @factor * (x + y)
  }
}

pub spec fn Shear.image_y(self, x: Int, y: Int) -> Int {
  match @diagonal {
    :rising => y + @factor * (x - y)
    :falling => y - @factor * (x + y)
  }
}

// Whether the width and the height of the sheared places both fit in the limits.
pub spec fn Shear.fits(self, places: [Point], limits: Limits) -> Bool {
  every a in places {
    every b in places {
      @image_x(a.x, a.y) - @image_x(b.x, b.y) <= limits.high - limits.low
        and @image_y(a.x, a.y) - @image_y(b.x, b.y) <= limits.high - limits.low
    }
  }
}

pub spec fn Shear.is_largest(self, places: [Point], limits: Limits) -> Bool {
  @factor >= 1 and @fits(places, limits) and every other: Shear {
    if other.diagonal == @diagonal and other.factor > @factor { not other.fits(places, limits) }
  }
}

// Whether the places aren't all on one such diagonal, and some factor of 1 or more fits.
pub spec fn has_largest(diagonal: Diagonal, places: [Point], limits: Limits) -> Bool {
  not diagonal.has_all(places) and any shear: Shear {
    shear.diagonal == diagonal and shear.factor >= 1 and shear.fits(places, limits)
  }
}

pub fn Shear.apply(self, x: Int, y: Int) -> (Int, Int) {
  slide = @factor * @diagonal.line_of(x, y)
  (x + slide, y + @diagonal.slope * slide)
}

// The largest shear after which the places' width and height both fit in the limits. Returns none
// if no factor of 1 or more fits, or if they all do.
pub fn largest(diagonal: Diagonal, places: [Point], limits: Limits) -> Shear? {
  room = limits.high - limits.low
  var least: Int? = none
  for a in places {
    for b in places {
      // Each unit of the factor takes a this much further right of b. They end up no further apart
      // in height than in width, unless they began so.
      gain = diagonal.line_of(a.x - b.x, a.y - b.y)
      if gain <= 0 { continue }
      most = (room - (a.x - b.x)) / gain
      least = min(least else most, most)
    }
  }

  factor = try least
  if factor >= 1 { Shear { diagonal, factor } } else { none }
}
