// Why the largest shear is found: each pair of places allows every factor up to one of its own.
part of shears

spec fn gain_of(diagonal: Diagonal, a: Point, b: Point) -> Int {
  (a.x - b.x) - diagonal.slope * (a.y - b.y)
}

// The largest factor that leaves a no more than `room` right of b, if a gains on b.
spec fn most_for(diagonal: Diagonal, a: Point, b: Point, room: Int) -> Int {
  (room - (a.x - b.x)) / max(gain_of(diagonal, a, b), 1)
}

// None stands for a factor with no limit.
spec fn allows(diagonal: Diagonal, factor: Int?, a: Point, b: Point, room: Int) -> Bool {
  gain_of(diagonal, a, b) <= 0 or (factor is some(k) and k <= most_for(diagonal, a, b, room))
}

// Some pair allows no more than this.
spec fn is_forced(diagonal: Diagonal, factor: Int, places: [Point], room: Int) -> Bool {
  factor >= 0 and any a in places {
    any b in places {
      gain_of(diagonal, a, b) > 0 and factor == most_for(diagonal, a, b, room)
    }
  }
}

proof fn pair_fits(shear: Shear, a: Point, b: Point, limits: Limits) {
  require shear.factor >= 0, limits.has(a), limits.has(b), gain_of(shear.diagonal, a, b) >= 0
  claim (shear.keeps_near(a, b, limits) and shear.keeps_near(b, a, limits))
    == (gain_of(shear.diagonal, a, b) == 0
      or shear.factor <= most_for(shear.diagonal, a, b, limits.high - limits.low))

  spec slide = shear.factor * gain_of(shear.diagonal, a, b)
  prove slide >= 0
}

proof fn fits_up_to(shear: Shear, most: Int, places: [Point], limits: Limits) {
  require shear.factor >= 0, every place in places { limits.has(place) }
  require is_forced(shear.diagonal, most, places, limits.high - limits.low)
  require every a in places {
    every b in places {
      gain_of(shear.diagonal, a, b) <= 0
        or most <= most_for(shear.diagonal, a, b, limits.high - limits.low)
    }
  }

  claim shear.fits(places, limits) == (shear.factor <= most)

  prove every a in places {
    every b in places {
      if shear.factor <= most { shear.keeps_near(a, b, limits) }
    }
  } by {
    // One of the two gains on the other, or neither does.
    if gain_of(shear.diagonal, a, b) >= 0 {
      pair_fits(shear, a, b, limits)
    } else {
      pair_fits(shear, b, a, limits)
    }
  }
}
