// Finds places that line up and segments that are parallel, by grouping them by slope.
// The answers are positions in the list that's given.
part of coincidences

// A key that's equal for two lines just when they're parallel.
fn slope(from: Point, to: Point) -> (Int, Int) {
  require from != to
  claim is_slope_of(result, Segment { from, to })

  (x, y) = (to.x - from.x, to.y - from.y)
  divisor = if (x, y) < (0, 0) { -x.gcd(y) } else { x.gcd(y) }
  proof gcd_is_common_factor(x, y)
  proof dividing_gives_lowest_form(x, y, divisor)
  (x / divisor, y / divisor)
}

spec fn is_slope_group(group: [Size], segments: [Segment]) -> Bool {
  group.size > 0 and grouping.is_rising(group) and group[0] < segments.size and every i: Size {
    group.has(i) == (i < segments.size and have_one_slope(segments[group[0]], segments[i]))
  }
}

// Leaves out the segments that have no length.
fn group_by_slope(segments: [Segment]) -> List<List<Size>> {
  claim every group in result { is_slope_group(group, segments) }
  claim every j in 0..segments.size {
    every i in 0..segments.size {
      if have_one_slope(segments[i], segments[j]) {
        any group in result { group.has(i) and group.has(j) }
      }
    }
  }

  keys =
    segments.map(each => if each.from != each.to { some(slope(each.from, each.to)) } else { none })
  prove every i, a in segments {
    every j, b in segments {
      (keys[i] is not none and keys[i] == keys[j]) == have_one_slope(a, b)
    }
  } by {
    if keys[i] is some(a_key) and keys[j] is some(b_key) { slopes_match(a, b, a_key, b_key) }
  }

  grouping.by_key(keys)
}

// Whether these are the positions of all the places that are on the line through a and b.
spec fn lists_line(line: [Size], places: [Point], a: Point, b: Point) -> Bool {
  every i: Size {
    line.has(i) == (i < places.size and exact_cross(a, b, places[i]) == 0)
  }
}

spec fn is_full_line(line: [Size], places: [Point]) -> Bool {
  grouping.is_rising(line) and any a in 0..places.size {
    any b in 0..places.size {
      lists_line(line, places, places[a], places[b])
        and any c in 0..places.size { are_in_line(places[a], places[b], places[c]) }
    }
  }
}

spec fn has_every_trio(lines: [List<Size>], places: [Point]) -> Bool {
  every a in 0..places.size {
    every b in 0..places.size {
      every c in 0..places.size {
        if are_in_line(places[a], places[b], places[c]) {
          any line in lines { line.has(a) and line.has(b) and line.has(c) }
        }
      }
    }
  }
}

// The lines through three or more different places, with every repeat of those.
fn lines_with_repeats(places: [Point]) -> List<List<Size>> {
  claim every line in result { is_full_line(line, places) }
  claim has_every_trio(result, places)

  stacks = group_by_place(places)
  distinct = stacks.map(stack => places[stack[0]])
  prove has_no_repeats(distinct)
  prove every k, stack in stacks {
    every i: Size {
      stack.has(i) == (i < places.size and places[i] == distinct[k])
    }
  }

  prove every place in places { distinct.has(place) }
  prove grouping.are_separate(stacks)
  sparse = lines_through(distinct)
  lines = sparse.map(line => grouping.merge(stacks, line))
  prove every k, line in lines { adds_repeats(line, places, sparse[k], distinct) }
  prove every k, line in lines { is_full_line(line, places) } by {
    repeats_fill_line(line, places, sparse[k], distinct)
  }

  proof repeats_are_found(lines, places, sparse, distinct)
  lines
}

fn lines_through(places: [Point]) -> List<List<Size>> {
  proved require has_no_repeats(places)
  claim every line in result { is_full_line(line, places) }
  claim has_every_trio(result, places)

  var lines = List<List<Size>>()
  for first in 0..places.size { lines.append(lines_from(places, first)) }

  prove every a in 0..places.size {
    every b in 0..places.size {
      every c in 0..places.size {
        if are_in_line(places[a], places[b], places[c]) {
          any line in lines { line.has(a) and line.has(b) and line.has(c) }
        }
      }
    }
  } by {
    line_is_found(lines, places, a, b, c)
  }

  lines
}

// Each line is seen from all of its places, and is reported from the first.
fn lines_from(places: [Point], first: Size) -> List<List<Size>> {
  require first < places.size
  proved require has_no_repeats(places)
  claim every line in result { is_full_line(line, places) }
  claim has_lines_from(result, places, first)

  rays = places.map(place => Segment { from: places[first], to: place })
  groups = group_by_slope(rays)
  prove every j in 0..places.size {
    every k in 0..places.size {
      have_one_slope(rays[j], rays[k])
        == (j != first and k != first and exact_cross(places[first], places[j], places[k]) == 0)
    }
  }

  kept = groups.filter(others => others.size >= 2 and others[0] > first)
  lines = kept.map(others => [first] + others)
  prove every k, others in kept { is_full_line(lines[k], places) } by {
    prove is_slope_group(others, rays)
    prove lists_line(lines[k], places, places[first], places[others[0]])
    prove are_in_line(places[first], places[others[0]], places[others[1]])
  }

  prove every j in first + 1..places.size {
    every k in first + 1..places.size {
      if j != k
          and exact_cross(places[first], places[j], places[k]) == 0
          and (every earlier in 0..first {
            exact_cross(places[first], places[j], places[earlier]) != 0
          }) {
        any line in lines { lists_line(line, places, places[first], places[j]) }
      }
    }
  } by {
    prove any others in groups { others.has(j) and others.has(k) }
    prove every others in groups {
      if others.has(j) and others.has(k) {
        kept.has(others) and lists_line([first] + others, places, places[first], places[j])
      }
    } by {
      prove is_slope_group(others, rays)
      geometry.is_same_line(places[first], places[others[0]], places[first], places[j])
    }
  }

  lines
}

fn parallel_groups(segments: [Segment]) -> List<List<Size>> {
  claim every group in result {
    is_slope_group(group, segments)
      and any i in group { are_parallel(segments[group[0]], segments[i]) }
  }

  claim every i, a in segments {
    every j, b in segments {
      if are_parallel(a, b) {
        any group in result { group.has(i) and group.has(j) }
      }
    }
  }

  groups = group_by_slope(segments)
  prove every group in groups {
    every i in group {
      every j in group {
        if are_parallel(segments[i], segments[j]) {
          are_parallel(segments[group[0]], segments[i])
            or are_parallel(segments[group[0]], segments[j])
        }
      }
    }
  } by {
    one_is_parallel(segments[group[0]], segments[i], segments[j])
  }

  parallel = groups.filter(group => {
    first = segments[group[0]]
    group.any(i => cross(first.from, first.to, segments[i].from) != 0)
  })

  prove every group in groups {
    if any i in group { are_parallel(segments[group[0]], segments[i]) } { parallel.has(group) }
  }

  prove every i, a in segments {
    every j, b in segments {
      if are_parallel(a, b) {
        any group in parallel { group.has(i) and group.has(j) }
      }
    }
  } by {
    prove any group in groups { group.has(i) and group.has(j) }
    prove every group in groups {
      if group.has(i) and group.has(j) { parallel.has(group) }
    }
  }

  parallel
}
