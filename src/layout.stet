// How a drawing is written as a contest's input file.
import ./drawing { Drawing }
import ./geometry { Point }

pub type PolygonCount = zero | one | counted

// A file has the number of polygons if they're counted, then each polygon, and then the points.
pub table Layout      | title: Str                 | polygon_count: PolygonCount | has_points: Bool {
  polygons_and_points | "polygons, then points"    | :counted                    | true
  polygon_and_points  | "one polygon, then points" | :one                        | true
  polygons            | "polygons"                 | :counted                    | false
  polygon             | "one polygon"              | :one                        | false
  points              | "points"                   | :zero                       | true
}

// Says why the drawing can't be written in this layout, or returns none if it can.
pub fn Layout.mismatch(self, drawing: Drawing) -> Text? {
  if not @has_points and not drawing.points.is_empty() { return "has no room for points" }
  match @polygon_count {
    :zero if not drawing.polygons.is_empty() => "has no room for polygons"
    :one if drawing.polygons.size != 1 => "needs exactly one polygon"
    else => none
  }
}

pub fn Layout.file_text(self, drawing: Drawing) -> Text {
  require @mismatch(drawing) is none

  var text = ""
  if @polygon_count is :counted { text.add("{drawing.polygons.size}\n") }
  for polygon in drawing.polygons { add_places(edit text, polygon.corners) }
  if @has_points { add_places(edit text, drawing.points) }
  text
}

fn add_places(edit text: Text, places: [Point]) {
  text.add("{places.size}\n")
  for place in places { text.add("{place.x} {place.y}\n") }
}
