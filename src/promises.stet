// The promises that a problem's statement can make about its input.
import ./drawing { Drawing, Edge, Polygon, Vertex, polygon_label }
import ./geometry { Limits, Point, cross, exact_cross }
import ./polygons {
  are_disjoint, exact_area, has_no_dent, has_no_flat_corner, is_inside, is_off_edges,
  is_rectilinear, is_simple,
}

pub table Promise  | title: Str         | meaning: Str {
  distinct         | "Distinct"         | "no two vertices are in one place"
  no_three_in_line | "No three in line" | "no three vertices are on one line"
  simple           | "Simple"           | "no polygon touches or crosses itself"
  convex           | "Convex"           | "simple, with no dents"
  strictly_convex  | "Strictly convex"  | "convex, with no flat corners"
  counterclockwise | "Counterclockwise" | "simple, and listed counterclockwise"
  clockwise        | "Clockwise"        | "simple, and listed clockwise"
  disjoint         | "Disjoint"         | "no polygon touches or holds another"
  points_off_edges | "Points off edges" | "no point is on a polygon's boundary"
  points_inside    | "Points inside"    | "each is strictly inside a polygon"
  rectilinear      | "Rectilinear"      | "every edge is horizontal or vertical"
}

// What each promise means.
pub spec fn is_kept(promise: Promise, drawing: Drawing) -> Bool {
  match promise {
    :distinct => are_distinct(drawing.all_places())
    :no_three_in_line => has_no_three_in_line(drawing.all_places())
    :simple => every polygon in drawing.polygons { is_simple(polygon) }
    :convex => every polygon in drawing.polygons { is_convex(polygon) }
    :strictly_convex => every polygon in drawing.polygons {
      is_convex(polygon) and has_no_flat_corner(polygon)
    }
    :counterclockwise => every polygon in drawing.polygons {
      is_simple(polygon) and exact_area(polygon) > 0
    }
    :clockwise => every polygon in drawing.polygons {
      is_simple(polygon) and exact_area(polygon) < 0
    }
    :disjoint => every i, polygon in drawing.polygons {
      every j in 0..i { are_disjoint(drawing.polygons[j], polygon) }
    }
    :points_off_edges => every point in drawing.points {
      every polygon in drawing.polygons { is_off_edges(polygon, point) }
    }
    :points_inside => every point in drawing.points {
      any polygon in drawing.polygons { is_inside(polygon, point) }
    }
    :rectilinear => every polygon in drawing.polygons { is_rectilinear(polygon) }
  }
}

spec fn is_convex(polygon: Polygon) -> Bool { is_simple(polygon) and has_no_dent(polygon) }

spec fn are_distinct(places: [Point]) -> Bool {
  every i in 0..places.size {
    every j in 0..i { places[i] != places[j] }
  }
}

spec fn has_no_three_in_line(places: [Point]) -> Bool {
  every i in 0..places.size {
    every j in 0..i {
      every k in 0..j { exact_cross(places[i], places[j], places[k]) != 0 }
    }
  }
}

// Says where the drawing first breaks the promise, or returns none if it keeps it.
pub fn breach(promise: Promise, drawing: Drawing) -> Text? {
  claim (result is none) == is_kept(promise, drawing)

  match promise {
    :distinct => repeated_place(drawing)
    :no_three_in_line => three_in_line(drawing)
    :simple => tangle(drawing)
    :convex => tangle(drawing) else dent(drawing)
    :strictly_convex => tangle(drawing) else dent(drawing) else flat_corner(drawing)
    :counterclockwise => tangle(drawing) else wrong_winding(drawing, 1)
    :clockwise => tangle(drawing) else wrong_winding(drawing, -1)
    :disjoint => clash(drawing)
    :points_off_edges => point_on_edge(drawing)
    :points_inside => point_outside(drawing)
    :rectilinear => slanted_edge(drawing)
  }
}

// Names a vertex that's outside the limits, or returns none if they're all within them.
pub fn breach_of_limits(limits: Limits, drawing: Drawing) -> Text? {
  claim (result is none) == drawing.is_within(limits)

  at = try drawing.places().find_where(place => not limits.has(place))
  "{vertex_labels(drawing, [at])} is outside them"
}

fn vertex_labels(drawing: Drawing, positions: [Size]) -> Text {
  vertices = drawing.vertices()
  positions.map(at => vertices[at].label()).join(" ")
}

fn edge_label(drawing: Drawing, polygon: Size, from: Size) -> Text {
  Edge { polygon, from, to: drawing.polygons[polygon].after(from) }.label()
}

fn repeated_place(drawing: Drawing) -> Text? {
  claim (result is none) == are_distinct(drawing.all_places())

  places = drawing.places()
  for i in 0..places.size {
    for j in 0..i {
      if places[i] == places[j] { return "{vertex_labels(drawing, [j, i])} are in one place" }
    }
  }

  none
}

fn three_in_line(drawing: Drawing) -> Text? {
  claim (result is none) == has_no_three_in_line(drawing.all_places())

  places = drawing.places()
  for i in 0..places.size {
    for j in 0..i {
      for k in 0..j {
        if cross(places[i], places[j], places[k]) == 0 {
          return "{vertex_labels(drawing, [k, j, i])} are in line"
        }
      }
    }
  }

  none
}

fn tangle(drawing: Drawing) -> Text? {
  claim (result is none) == every polygon in drawing.polygons { is_simple(polygon) }

  for number, polygon in drawing.polygons {
    return match polygons.find_tangle(polygon) else continue {
      :no_length(edge) => "{edge_label(drawing, number, edge)} has no length"
      :contact(a, b) => "{edge_label(drawing, number, a)} meets {edge_label(drawing, number, b)}"
    }
  }

  none
}

fn dent(drawing: Drawing) -> Text? {
  claim (result is none) == every polygon in drawing.polygons { has_no_dent(polygon) }

  for number, polygon in drawing.polygons {
    (edge, corner) = polygons.find_dent(polygon) else continue
    return "{Vertex.corner(number, corner).label()} is beyond {edge_label(drawing, number, edge)}"
  }

  none
}

fn flat_corner(drawing: Drawing) -> Text? {
  claim (result is none) == every polygon in drawing.polygons { has_no_flat_corner(polygon) }

  for number, polygon in drawing.polygons {
    corner = polygons.find_flat_corner(polygon) else continue
    return "{Vertex.corner(number, corner).label()} is flat"
  }

  none
}

fn wrong_winding(drawing: Drawing, wanted: Int) -> Text? {
  claim (result is none)
    == every polygon in drawing.polygons { exact_area(polygon).sign() == wanted }

  for number, polygon in drawing.polygons {
    if polygons.winding(polygon) != wanted { return "{polygon_label(number)} runs the other way" }
  }

  none
}

fn clash(drawing: Drawing) -> Text? {
  claim (result is none) == is_kept(:disjoint, drawing)

  for i, polygon in drawing.polygons {
    for j in 0..i {
      return match polygons.find_clash(drawing.polygons[j], polygon) else continue {
        :edges_meet(a, b) => "{edge_label(drawing, j, a)} meets {edge_label(drawing, i, b)}"
        :first_is_inside => "{polygon_label(j)} is inside {polygon_label(i)}"
        :second_is_inside => "{polygon_label(i)} is inside {polygon_label(j)}"
      }
    }
  }

  none
}

fn point_on_edge(drawing: Drawing) -> Text? {
  claim (result is none) == is_kept(:points_off_edges, drawing)

  for index, point in drawing.points {
    for number, polygon in drawing.polygons {
      edge = polygons.find_edge_at(polygon, point) else continue
      return "{Vertex.point(index).label()} is on {edge_label(drawing, number, edge)}"
    }
  }

  none
}

fn point_outside(drawing: Drawing) -> Text? {
  claim (result is none) == is_kept(:points_inside, drawing)

  for index, point in drawing.points {
    if drawing.polygons.any(polygon => polygons.encloses(polygon, point)) { continue }
    return "{Vertex.point(index).label()} isn't inside a polygon"
  }

  none
}

fn slanted_edge(drawing: Drawing) -> Text? {
  claim (result is none) == is_kept(:rectilinear, drawing)

  for number, polygon in drawing.polygons {
    edge = polygons.find_slanted_edge(polygon) else continue
    return "{edge_label(drawing, number, edge)} is slanted"
  }

  none
}
