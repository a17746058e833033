// What each variant is, and when a drawing has it. `variant_of` is proved to make just these.
// They're only used by claims, so that a slip in the code can't change them too.
part of variants

// Whether this is the variant that the variation asks for.
pub spec fn Variant.is_of(self, original: Drawing, variation: Variation, limits: Limits) -> Bool {
  @transform.takes_drawing(original, @drawing)
    and @drawing.is_within(limits)
    and @transform.carries_out(variation, original.all_places(), limits)
}

// What each variation does to a drawing's vertices.
spec fn Transform.carries_out(self, variation: Variation, places: [Point], limits: Limits) -> Bool {
  opaque
  match variation {
    :enlarged => @warp is :unwarped
      and @scale >= 2
      and not can_enlarge(places, @scale + 1, limits)
      and is_centered(places, place => @image_x(place), limits)
      and is_centered(places, place => @image_y(place), limits)
    :shifted_high => @shifts_against(limits.high, places)
    :shifted_low => @shifts_against(limits.low, places)
    :reflected_x => @warp is :negate_x and @scale == 1 and every place in places {
      @image_x(place) == limits.low + limits.high - place.x and @image_y(place) == place.y
    }
    :reflected_y => @warp is :negate_y and @scale == 1 and every place in places {
      @image_x(place) == place.x and @image_y(place) == limits.low + limits.high - place.y
    }
    :reflected_diagonal => @warp is :swap_axes
      and @scale == 1
      and every place in places { @image_x(place) == place.y and @image_y(place) == place.x }
    :sheared_rising => @shears_along(:rising, places, limits)
    :sheared_falling => @shears_along(:falling, places, limits)
  }
}

spec fn Transform.shifts_against(self, limit: Int, places: [Point]) -> Bool {
  @warp is :unwarped
    and @scale == 1
    and (any place in places { @image_x(place) == limit })
    and any place in places { @image_y(place) == limit }
}

spec fn Transform.shears_along(self, diagonal: Diagonal, places: [Point], limits: Limits) -> Bool {
  @warp is :shear(shear)
    and shear.diagonal == diagonal
    and shear.is_largest(places, limits)
    and @scale == 1
    and is_centered(places, place => @image_x(place), limits)
    and is_centered(places, place => @image_y(place), limits)
}

// The two margins are equal, or the high one is larger by one.
spec fn is_centered(places: [Point], coordinate: fn(Point) -> Int, limits: Limits) -> Bool {
  any first in places {
    any last in places {
      (every place in places { coordinate(first) <= coordinate(place) <= coordinate(last) })
        and 0 <= (limits.high - coordinate(last)) - (coordinate(first) - limits.low) <= 1
    }
  }
}

spec fn can_enlarge(places: [Point], scale: Int, limits: Limits) -> Bool {
  every a in places {
    every b in places {
      scale * (a.x - b.x) <= limits.high - limits.low
        and scale * (a.y - b.y) <= limits.high - limits.low
    }
  }
}

pub spec fn can_be_made(original: Drawing, variation: Variation, limits: Limits) -> Bool {
  can_carry_out(variation, original.all_places(), limits)
}

// An empty drawing has no variants, and one is only enlarged if it has a size and that can double.
spec fn can_carry_out(variation: Variation, places: [Point], limits: Limits) -> Bool {
  if variation.diagonal is some(diagonal) { return shears.has_largest(diagonal, places, limits) }
  if variation is not :enlarged { return not places.is_empty() }
  (any place in places { place != places[0] }) and can_enlarge(places, 2, limits)
}

// Where a transform takes each part of a drawing.

pub spec fn Transform.image_x(self, point: Point) -> Int {
  @target.x
    + @scale * match @warp {
      :unwarped | :negate_y => point.x - @anchor.x
      :negate_x => @anchor.x - point.x
      :swap_axes => point.y - @anchor.y
      :shear(shear) => shear.image_x(point.x - @anchor.x, point.y - @anchor.y)
    }
}

pub spec fn Transform.image_y(self, point: Point) -> Int {
  @target.y
    + @scale * match @warp {
      :unwarped | :negate_x => point.y - @anchor.y
      :negate_y => @anchor.y - point.y
      :swap_axes => point.x - @anchor.x
      :shear(shear) => shear.image_y(point.x - @anchor.x, point.y - @anchor.y)
    }
}

pub spec fn Transform.takes(self, point: Point, image: Point) -> Bool {
  image.x == @image_x(point) and image.y == @image_y(point)
}

pub spec fn Transform.takes_segment(self, segment: Segment, image: Segment) -> Bool {
  @takes(segment.from, image.from) and @takes(segment.to, image.to)
}

// A reflection would turn a polygon the other way round, so its corners after the first are
// reversed.
pub spec fn Transform.takes_polygon(self, polygon: Polygon, image: Polygon) -> Bool {
  size = polygon.corners.size
  image.corners.size == size and every i in 0..size {
    @takes(
      polygon.corners[if not @warp.reflects() or i == 0 { i } else { size - i }],
      image.corners[i],
    )
  }
}

pub spec fn Transform.takes_drawing(self, drawing: Drawing, image: Drawing) -> Bool {
  image.points.size == drawing.points.size
    and image.polygons.size == drawing.polygons.size
    and (every i, point in drawing.points { @takes(point, image.points[i]) })
    and every i, polygon in drawing.polygons { @takes_polygon(polygon, image.polygons[i]) }
}

spec fn Transform.keeps_within(self, places: [Point], limits: Limits) -> Bool {
  every place in places {
    limits.low <= @image_x(place) <= limits.high and limits.low <= @image_y(place) <= limits.high
  }
}

spec fn Transform.keeps_on_grid(self, point: Point) -> Bool {
  @image_x(point).abs() <= geometry.grid_edge and @image_y(point).abs() <= geometry.grid_edge
}

// Terms that only the theorems use.

spec fn share_one_spot(segments: [Segment]) -> Bool {
  any spot: Spot {
    every segment in segments { segment.passes_through(spot) }
  }
}

// The same vertex, side and edge, once each polygon's corners after the first are reversed.
spec fn in_reverse(miss: NearMiss, drawing: Drawing) -> NearMiss {
  if not (drawing.has_vertex(miss.vertex) and drawing.has_edge(miss.edge)) { return miss }
  Edge { polygon, from, to } = miss.edge
  NearMiss {
    vertex: match miss.vertex {
      :point(_) => miss.vertex
      :corner(shape, index) =>
        :corner(shape, reversed_index(drawing.polygons[shape].corners.size, index))
    },
    side: miss.side,
    edge: Edge {
      polygon,
      from: reversed_index(drawing.polygons[polygon].corners.size, to),
      to: reversed_index(drawing.polygons[polygon].corners.size, from),
    },
  }
}

spec fn reversed_index(size: Int, index: Int) -> Int {
  if index == 0 { 0 } else { size - index }
}
