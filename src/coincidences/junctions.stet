// Finds the spots where three or more segments cross, by grouping them by where they cut each one.
// The answers are positions in the list that's given.
part of coincidences

// Whether these are the positions of all the segments that pass through the spot.
spec fn lists_spot(group: [Size], segments: [Segment], spot: Spot) -> Bool {
  every i: Size {
    group.has(i) == (i < segments.size and segments[i].passes_through(spot))
  }
}

// A junction is all of the segments that pass through a spot where two of them cross.
spec fn is_junction(group: [Size], segments: [Segment]) -> Bool {
  grouping.is_rising(group) and any a in segments {
    any b in segments {
      any spot: Spot { cross_at(a, b, spot) and lists_spot(group, segments, spot) }
    }
  }
}

fn shared_crossings(segments: [Segment]) -> List<List<Size>> {
  claim every group in result { group.size >= 3 and is_junction(group, segments) }
  claim every a in 0..segments.size {
    every b in 0..segments.size {
      every c in 0..segments.size {
        every spot: Spot {
          if a != b
              and b != c
              and c != a
              and cross_at(segments[a], segments[b], spot)
              and segments[c].passes_through(spot) {
            any group in result { group.has(a) and group.has(b) and group.has(c) }
          }
        }
      }
    }
  } by {
    shared_crossing_is_found(result, segments, a, b, c, spot)
  }

  var groups = List<List<Size>>()
  for first in 0..segments.size { groups.append(shared_from(segments, first)) }

  groups
}

// Each junction is seen from all of its segments, and is reported from the first.
fn shared_from(segments: [Segment], first: Size) -> List<List<Size>> {
  require first < segments.size
  claim every group in result { group.size >= 3 and is_junction(group, segments) }
  claim has_shared_from(result, segments, first)

  junctions = junctions_on(segments, first)
  prove every group in junctions {
    every spot: Spot {
      if is_first_through(segments, first, spot) and lists_spot(group, segments, spot) {
        group.size >= 3 and group[0] == first
      }
    }
  }

  junctions.filter(group => group.size >= 3 and group[0] == first)
}

fn junctions_on(segments: [Segment], first: Size) -> List<List<Size>> {
  require first < segments.size
  claim every group in result { is_junction(group, segments) }
  claim has_junctions_on(result, segments, first)

  segment = segments[first]
  cutters = group_by_cut(segments, segment)
  alongside = overlapping(segments, segment)
  junctions = cutters.map(across => junction(segments, segment, across, alongside))
  prove every k, across in cutters { is_junction(junctions[k], segments) } by {
    geometry.crossing_has_a_spot(segment, segments[across[0]])
  }

  prove every j, other in segments {
    every spot: Spot {
      if cross_at(segment, other, spot) {
        any group in junctions { lists_spot(group, segments, spot) }
      }
    }
  } by {
    prove every k, across in cutters {
      if across.has(j) { lists_spot(junctions[k], segments, spot) }
    } by {
      geometry.who_passes_through(segment, other, segments[across[0]], spot)
      prove cross_at(segment, segments[across[0]], spot)
    }
  }

  junctions
}

// A segment on the same line as this one can cross another only where this one does.
fn junction(
  segments: [Segment],
  _segment: Segment,
  across: [Size],
  alongside: [Size],
) -> List<Size> {
  proved require is_cut_group(across, segments, _segment)
  proved require lists_overlaps(alongside, segments, _segment)
  claim grouping.is_rising(result)
  claim every spot: Spot {
    if cross_at(_segment, segments[across[0]], spot) { lists_spot(result, segments, spot) }
  } by {
    prove every i, other in segments { result.has(i) == other.passes_through(spot) } by {
      geometry.who_passes_through(_segment, segments[across[0]], other, spot)
    }
  }

  through = alongside.filter(j => segments[j].crosses(segments[across[0]]))
  prove has_no_repeats(across + through)
  (across + through).sorted()
}

spec fn lists_overlaps(positions: [Size], segments: [Segment], segment: Segment) -> Bool {
  grouping.is_rising(positions) and every i: Size {
    positions.has(i) == (i < segments.size and share_a_stretch(segment, segments[i]))
  }
}

fn overlapping(segments: [Segment], segment: Segment) -> List<Size> {
  claim lists_overlaps(result, segments, segment)

  var positions = List<Size>()
  for at, other in segments {
    if segment.overlaps(other) { positions.push(at) }
  }

  positions
}

// Whether these are all of the segments that cross this one at some one spot.
spec fn is_cut_group(group: [Size], segments: [Segment], segment: Segment) -> Bool {
  group.size > 0 and grouping.is_rising(group) and group[0] < segments.size and every i: Size {
    group.has(i)
      == (i < segments.size
        and pass_through_each_other(segment, segments[i])
        and geometry.cut_alike(segment, segments[group[0]], segments[i]))
  }
}

fn group_by_cut(segments: [Segment], segment: Segment) -> List<List<Size>> {
  claim every group in result { is_cut_group(group, segments, segment) }
  claim every i, other in segments {
    if pass_through_each_other(segment, other) {
      any group in result { group.has(i) }
    }
  }

  keys = segments.map(other => if segment.crosses(other) {
    some(split_ratio(segment, other))
  } else {
    none
  })

  prove every i, a in segments {
    every j, b in segments {
      if keys[i] is not none and keys[j] is not none {
        (keys[i] == keys[j]) == geometry.cut_alike(segment, a, b)
      }
    }
  } by {
    if keys[i] is some(a_key) and keys[j] is some(b_key) {
      ratios_match(segment, a, b, a_key, b_key)
    }
  }

  grouping.by_key(keys)
}

// The ratio, in its lowest terms, of the two parts that a crossing cuts the segment into.
fn split_ratio(segment: Segment, cutter: Segment) -> (i128, i128) {
  claim is_ratio_of(result, segment, cutter)

  before = cross(cutter.from, cutter.to, segment.from).abs()
  after = cross(cutter.from, cutter.to, segment.to).abs()
  var divisor = before, rest = after
  while rest != 0 {
    invariant divisor >= 0
      and rest >= 0
      and common_factor(divisor, rest) == common_factor(before, after)

    (divisor, rest) = (rest, divisor % rest)
  }

  proof if before != 0 or after != 0 { dividing_gives_lowest_form(before, after, divisor) }
  (before / divisor, after / divisor)
}
