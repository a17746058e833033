// Why a transform that doesn't enlarge keeps near misses: it pairs off the grid's points, and each
// misses a line by as much as its image misses the line's.
part of variants

spec fn Transform.renamed(self, miss: NearMiss, drawing: Drawing) -> NearMiss {
  if @warp.reflects() { in_reverse(miss, drawing) } else { miss }
}

proof fn keeps_miss(transform: Transform, drawing: Drawing, image: Drawing, miss: NearMiss) {
  require transform.takes_drawing(drawing, image), transform.scale == 1
  claim miss.holds_in(drawing) == transform.renamed(miss, drawing).holds_in(image)

  if drawing.has_vertex(miss.vertex) and drawing.has_edge(miss.edge) {
    spec renamed = transform.renamed(miss, drawing)
    spec (segment, place) = (drawing.segment_of(miss.edge), drawing.place_of(miss.vertex))
    spec (new_segment, new_place) = (image.segment_of(renamed.edge), image.place_of(renamed.vertex))

    // A reflected edge runs backward, which puts the vertex on the same side again.
    if transform.warp.reflects() {
      keeps_least_miss(transform, segment, place, backward_of(new_segment), new_place)
      misses_either_way(new_segment, new_place)
    } else {
      keeps_least_miss(transform, segment, place, new_segment, new_place)
    }
  }
}

spec fn backward_of(segment: Segment) -> Segment { Segment { from: segment.to, to: segment.from } }

proof fn misses_either_way(segment: Segment, point: Point) {
  claim segment.is_barely_missed_by(point) == backward_of(segment).is_barely_missed_by(point)
  claim exact_cross(segment.to, segment.from, point)
    == -exact_cross(segment.from, segment.to, point)
}

proof fn keeps_least_miss(
  transform: Transform,
  segment: Segment,
  point: Point,
  new_segment: Segment,
  new_point: Point,
) {
  require transform.takes_segment(segment, new_segment), transform.takes(point, new_point)
  require transform.scale == 1
  claim segment.is_barely_missed_by(point) == new_segment.is_barely_missed_by(new_point)
  claim exact_cross(new_segment.from, new_segment.to, new_point)
    == transform.warp.turned(exact_cross(segment.from, segment.to, point))

  scales_area(
    transform, segment.from, segment.to, point, new_segment.from, new_segment.to, new_point,
  )
  prove every u: Offset {
    segment.miss_at(u) == new_segment.miss_at(transform.warp.image_of(u))
  } by {
    scales_miss(transform, segment, new_segment, u)
  }

  prove every u: Offset {
    new_segment.miss_at(u) == segment.miss_at(transform.warp.source_of(u))
  } by {
    warp_is_undone(transform.warp, u)
  }
}

proof fn scales_miss(transform: Transform, segment: Segment, new_segment: Segment, u: Offset) {
  require transform.takes_segment(segment, new_segment)
  claim new_segment.miss_at(transform.warp.image_of(u)) == transform.scale * segment.miss_at(u)

  moves_offset(transform, segment.from, segment.to, new_segment.from, new_segment.to)
  warp_keeps_area(transform.warp, offset(segment.from, segment.to), u)
}

// An enlargement moves the point further from the line, and leaves a grid point where it was.
proof fn widens_miss(
  transform: Transform,
  segment: Segment,
  point: Point,
  new_segment: Segment,
  new_point: Point,
) {
  require transform.takes_segment(segment, new_segment), transform.takes(point, new_point)
  require transform.scale >= 2
  claim not new_segment.is_barely_missed_by(new_point)

  scales_area(
    transform, segment.from, segment.to, point, new_segment.from, new_segment.to, new_point,
  )
  scales_miss(transform, segment, new_segment, offset(segment.from, point))
}
