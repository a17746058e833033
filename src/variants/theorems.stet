// What's proved of every variant: what it keeps of its original. The lemmas behind these theorems
// are in proofs/variants.stet and proofs/near_misses.stet.
part of variants

// A transform changes nothing about what's in one place, lines up, touches, overlaps, crosses or
// is parallel.
pub proof fn keeps_coincidences(
  transform: Transform,
  a: Segment,
  b: Segment,
  new_a: Segment,
  new_b: Segment,
) {
  require transform.takes(a.from, new_a.from), transform.takes(a.to, new_a.to)
  require transform.takes(b.from, new_b.from), transform.takes(b.to, new_b.to)
  claim (a.from == a.to) == (new_a.from == new_a.to)
  claim (exact_cross(a.from, a.to, b.from) == 0)
    == (exact_cross(new_a.from, new_a.to, new_b.from) == 0)
  claim a.has_between_ends(b.from) == new_a.has_between_ends(new_b.from)
  claim a.overlaps(b) == new_a.overlaps(new_b)
  claim a.crosses(b) == new_a.crosses(new_b)
  claim have_one_slope(a, b) == have_one_slope(new_a, new_b)
  claim are_parallel(a, b) == are_parallel(new_a, new_b)

  // Each of these depends only on how the four ends lie against the two segments.
  keeps_contact(transform, a, a.from, new_a, new_a.from)
  keeps_contact(transform, a, a.to, new_a, new_a.to)
  keeps_contact(transform, a, b.from, new_a, new_b.from)
  keeps_contact(transform, a, b.to, new_a, new_b.to)
  keeps_contact(transform, b, a.from, new_b, new_a.from)
  keeps_contact(transform, b, a.to, new_b, new_a.to)
  keeps_contact(transform, b, b.from, new_b, new_b.from)
  keeps_contact(transform, b, b.to, new_b, new_b.to)
  keeps_slopes(transform, a, b, new_a, new_b)
}

// Nor does it change which edges pass through one spot, however many they are.
pub proof fn keeps_shared_spots(transform: Transform, segments: [Segment], images: [Segment]) {
  require images.size == segments.size
  require every i, segment in segments { transform.takes_segment(segment, images[i]) }
  claim share_one_spot(segments) == share_one_spot(images)

  prove every spot: Spot {
    if every segment in segments { segment.passes_through(spot) } { share_one_spot(images) }
  } by {
    prove every i, image in images { image.passes_through(transform.image_of(spot)) } by {
      keeps_spot(transform, segments[i], image, spot)
    }
  }

  prove every spot: Spot {
    if every image in images { image.passes_through(spot) } { share_one_spot(segments) }
  } by {
    prove every i, segment in segments { segment.passes_through(transform.source_of(spot)) } by {
      invents_no_spot(transform, segment, images[i], spot)
    }
  }
}

// Each edge becomes an edge of the image. In a reflection, they're in reverse and run backward.
pub proof fn keeps_edges(transform: Transform, polygon: Polygon, image: Polygon, i: Size) {
  require transform.takes_polygon(polygon, image), i < polygon.corners.size
  claim if not transform.warp.reflects() {
    transform.takes_segment(polygon.side(i), image.side(i))
  } else {
    side = image.side(polygon.corners.size - 1 - i)
    transform.takes_segment(polygon.side(i), Segment { from: side.to, to: side.from })
  }
}

// Nor does it matter that a reflected polygon's edges run backward.
pub proof fn direction_is_ignored(a: Segment, backward: Segment, b: Segment) {
  require backward.from == a.to, backward.to == a.from
  claim a.has_between_ends(b.from) == backward.has_between_ends(b.from)
  claim a.overlaps(b) == backward.overlaps(b), b.overlaps(a) == b.overlaps(backward)
  claim a.crosses(b) == backward.crosses(b), b.crosses(a) == b.crosses(backward)
  claim have_one_slope(a, b) == have_one_slope(backward, b)
  claim have_one_slope(b, a) == have_one_slope(b, backward)
  claim are_parallel(a, b) == are_parallel(backward, b)
  claim are_parallel(b, a) == are_parallel(b, backward)
  claim every spot: Spot { a.passes_through(spot) == backward.passes_through(spot) } by {
    // Each is the other one, backward.
    passes_either_way(a, backward, spot)
    passes_either_way(backward, a, spot)
  }
}

// Every variant but the enlarged one has exactly the near misses of its original.
pub proof fn keeps_near_misses(
  variant: Variant,
  original: Drawing,
  variation: Variation,
  limits: Limits,
  miss: NearMiss,
) {
  require variant.is_of(original, variation, limits), variation is not :enlarged

  spec renamed = if variant.transform.warp.reflects() { in_reverse(miss, original) } else { miss }
  claim miss.holds_in(original) == renamed.holds_in(variant.drawing)

  // So every near miss in the variant is one of these.
  claim in_reverse(in_reverse(miss, original), original) == miss

  keeps_miss(variant.transform, original, variant.drawing, miss)
}

// The enlarged one has none at all.
pub proof fn enlargement_has_no_near_miss(
  variant: Variant,
  original: Drawing,
  limits: Limits,
  miss: NearMiss,
) {
  require variant.is_of(original, :enlarged, limits)
  claim not miss.holds_in(variant.drawing)

  if variant.drawing.has_vertex(miss.vertex) and variant.drawing.has_edge(miss.edge) {
    widens_miss(
      variant.transform,
      original.segment_of(miss.edge),
      original.place_of(miss.vertex),
      variant.drawing.segment_of(miss.edge),
      variant.drawing.place_of(miss.vertex),
    )
  }
}

// Only a shear can slant an edge, so no other variant of a rectilinear case breaks that promise.
pub proof fn keeps_rectilinear(
  variant: Variant,
  original: Drawing,
  variation: Variation,
  limits: Limits,
) {
  require variant.is_of(original, variation, limits), not variation.is_shear()
  require promises.is_kept(:rectilinear, original)
  claim promises.is_kept(:rectilinear, variant.drawing)

  prove every i, image in variant.drawing.polygons { is_rectilinear(image) } by {
    slants_no_edge(variant.transform, original.polygons[i], image)
  }
}

// In a sheared variant, any three vertices make a triangle of the same area as before, which runs
// the same way round.
pub proof fn shear_keeps_triangles(
  variant: Variant,
  original: Drawing,
  variation: Variation,
  limits: Limits,
  a: Vertex,
  b: Vertex,
  c: Vertex,
) {
  require variant.is_of(original, variation, limits), variation.is_shear()
  require original.has_vertex(a), original.has_vertex(b), original.has_vertex(c)

  spec image = variant.drawing
  claim image.has_vertex(a), image.has_vertex(b), image.has_vertex(c)
  claim exact_cross(image.place_of(a), image.place_of(b), image.place_of(c))
    == exact_cross(original.place_of(a), original.place_of(b), original.place_of(c))

  scales_area(
    variant.transform,
    original.place_of(a),
    original.place_of(b),
    original.place_of(c),
    image.place_of(a),
    image.place_of(b),
    image.place_of(c),
  )
}
