// What can be said of a polygon's shape. Each spec function is a definition, and the function after
// it is proved to decide just that.
import big
import ./drawing { Polygon }
import ./geometry { Point, Segment, cross, exact_cross, origin, share_a_spot, share_a_stretch }

// Edges that share a corner mustn't double back along each other, and others mustn't meet at all.
spec fn is_tangle(polygon: Polygon, i: Size, j: Size) -> Bool {
  if polygon.after(i) == j or polygon.after(j) == i {
    share_a_stretch(polygon.side(i), polygon.side(j))
  } else {
    share_a_spot(polygon.side(i), polygon.side(j))
  }
}

pub spec fn is_simple(polygon: Polygon) -> Bool {
  every i in 0..polygon.corners.size {
    polygon.side(i).from != polygon.side(i).to and every j in 0..i { not is_tangle(polygon, i, j) }
  }
}

// Why a polygon isn't simple. The numbers are those of edges.
pub type Tangle = no_length(Size) | contact(Size, Size)

pub fn find_tangle(polygon: Polygon) -> Tangle? {
  claim (result is none) == is_simple(polygon)

  for i in 0..polygon.corners.size {
    side = polygon.side(i)
    if side.from == side.to { return :no_length(i) }
    for j in 0..i {
      are_neighbors = polygon.after(i) == j or polygon.after(j) == i
      other = polygon.side(j)
      is_tangled = if are_neighbors { side.overlaps(other) } else { side.meets(other) }
      if is_tangled { return :contact(j, i) }
    }
  }

  none
}

// Twice the signed area, which is positive if a simple polygon runs counterclockwise.
pub spec fn exact_area(polygon: Polygon) -> Int {
  range_list(0, polygon.corners.size)
    .sum(i => exact_cross(origin, polygon.side(i).from, polygon.side(i).to))
}

// Returns 1 for counterclockwise, and -1 for clockwise.
pub fn winding(polygon: Polygon) -> Int {
  claim result == exact_area(polygon).sign()

  // The sum for a spiral that fills the grid can outgrow an i128 partway.
  var area = big.Integer.from_int(0)
  for i in 0..polygon.corners.size {
    invariant area.value()
      == range_list(0, i).sum(j => exact_cross(origin, polygon.side(j).from, polygon.side(j).to))

    area = area.add(big.Integer.from_i128(cross(origin, polygon.side(i).from, polygon.side(i).to)))
  }

  area.sign()
}

// No corner is beyond any edge's line. The outside is on the right of a counterclockwise polygon.
pub spec fn has_no_dent(polygon: Polygon) -> Bool {
  every i in 0..polygon.corners.size {
    every corner in polygon.corners {
      exact_cross(polygon.side(i).from, polygon.side(i).to, corner).sign()
        != -exact_area(polygon).sign()
    }
  }
}

// Returns an edge and a corner that's beyond it.
pub fn find_dent(polygon: Polygon) -> (Size, Size)? {
  claim (result is none) == has_no_dent(polygon)

  outside = -winding(polygon)
  for i in 0..polygon.corners.size {
    side = polygon.side(i)
    beyond =
      polygon.corners.find_where(corner => geometry.turn(side.from, side.to, corner) == outside)
    if beyond is some(corner) { return (i, corner) }
  }

  none
}

pub spec fn has_no_flat_corner(polygon: Polygon) -> Bool {
  every i in 0..polygon.corners.size {
    exact_cross(polygon.corners[i], polygon.side(i).to, polygon.side(polygon.after(i)).to) != 0
  }
}

pub fn find_flat_corner(polygon: Polygon) -> Size? {
  claim (result is none) == has_no_flat_corner(polygon)

  for i in 0..polygon.corners.size {
    next = polygon.side(polygon.after(i))
    if cross(polygon.corners[i], next.from, next.to) == 0 { return polygon.after(i) }
  }

  none
}

// Each corner has the same x or the same y as the next one, and the first comes after the last.
pub spec fn is_rectilinear(polygon: Polygon) -> Bool {
  every i, corner in polygon.corners {
    next = polygon.corners[(i + 1) % polygon.corners.size]
    corner.x == next.x or corner.y == next.y
  }
}

pub fn find_slanted_edge(polygon: Polygon) -> Size? {
  claim (result is none) == is_rectilinear(polygon)

  for i in 0..polygon.corners.size {
    side = polygon.side(i)
    if side.from.x != side.to.x and side.from.y != side.to.y { return i }
  }

  none
}

pub spec fn is_off_edges(polygon: Polygon, point: Point) -> Bool {
  every i in 0..polygon.corners.size { not polygon.side(i).has(point) }
}

pub fn find_edge_at(polygon: Polygon, point: Point) -> Size? {
  claim (result is none) == is_off_edges(polygon, point)

  for i in 0..polygon.corners.size {
    if polygon.side(i).has(point) { return i }
  }

  none
}

// Whether a ray that goes right from just above the point passes through the segment.
spec fn is_hit_by_ray(side: Segment, point: Point) -> Bool {
  (side.from.y <= point.y < side.to.y and exact_cross(side.from, side.to, point) > 0)
    or (side.to.y <= point.y < side.from.y and exact_cross(side.to, side.from, point) > 0)
}

// Strictly inside, by the even-odd rule.
pub spec fn is_inside(polygon: Polygon, point: Point) -> Bool {
  is_off_edges(polygon, point)
    and range_list(0, polygon.corners.size).count(i => is_hit_by_ray(polygon.side(i), point)) % 2
      == 1
}

pub fn encloses(polygon: Polygon, point: Point) -> Bool {
  claim result == is_inside(polygon, point)

  var hits = 0
  for i in 0..polygon.corners.size {
    side = polygon.side(i)
    (low, high) = if side.from.y < side.to.y { (side.from, side.to) } else { (side.to, side.from) }
    if low.y <= point.y < high.y and cross(low, high, point) > 0 { hits += 1 }
  }

  hits % 2 == 1 and find_edge_at(polygon, point) is none
}

// If no edges meet, then one corner of each says whether it's inside the other.
pub spec fn are_disjoint(a: Polygon, b: Polygon) -> Bool {
  not is_inside(a, b.corners[0])
    and not is_inside(b, a.corners[0])
    and every i in 0..a.corners.size {
      every j in 0..b.corners.size { not share_a_spot(a.side(i), b.side(j)) }
    }
}

// How two polygons fail to be disjoint.
pub type Clash = edges_meet(Size, Size) | first_is_inside | second_is_inside

pub fn find_clash(a: Polygon, b: Polygon) -> Clash? {
  claim (result is none) == are_disjoint(a, b)

  for i in 0..a.corners.size {
    for j in 0..b.corners.size {
      if a.side(i).meets(b.side(j)) { return :edges_meet(i, j) }
    }
  }

  if encloses(a, b.corners[0]) { return :second_is_inside }
  if encloses(b, a.corners[0]) { return :first_is_inside }
  none
}
