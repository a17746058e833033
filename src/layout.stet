// How a drawing is written as a contest's input file.
import ./drawing { Drawing }
import ./geometry { Point }

pub type PolygonCount = zero | one | counted

// A file has the number of polygons if they're counted, then each polygon, and then the points.
pub table Layout      | title: Str                 | polygon_count: PolygonCount | has_points: Bool {
  polygons_and_points | "polygons, then points"    | :counted                    | true
  polygon_and_points  | "one polygon, then points" | :one                        | true
  polygons            | "polygons"                 | :counted                    | false
  polygon             | "one polygon"              | :one                        | false
  points              | "points"                   | :zero                       | true
}

// Whether the layout has room for all of the drawing, and needs nothing more.
pub spec fn Layout.fits(self, drawing: Drawing) -> Bool {
  match self {
    :polygons_and_points => true
    :polygon_and_points => drawing.polygons.size == 1
    :polygons => drawing.points.is_empty()
    :polygon => drawing.polygons.size == 1 and drawing.points.is_empty()
    :points => drawing.polygons.is_empty()
  }
}

// The text of a drawing that fits.
pub spec fn Layout.spelling(self, drawing: Drawing) -> [u8] {
  opaque
  count = signed_decimal(drawing.polygons.size) + "\n"
  polygons = drawing.polygons.flat_map(polygon => listing(polygon.corners))
  match self {
    :polygons_and_points => count + polygons + listing(drawing.points)
    :polygon_and_points => polygons + listing(drawing.points)
    :polygons => count + polygons
    :polygon => polygons
    :points => listing(drawing.points)
  }
}

spec fn listing(places: [Point]) -> [u8] {
  signed_decimal(places.size) + "\n" + places.flat_map(place => "{place.x} {place.y}\n".bytes)
}

// Says why the drawing can't be written in this layout, or returns none if it can.
pub fn Layout.mismatch(self, drawing: Drawing) -> Text? {
  claim (result is none) == @fits(drawing)

  if not @has_points and not drawing.points.is_empty() { return "has no room for points" }
  match @polygon_count {
    :zero if not drawing.polygons.is_empty() => "has no room for polygons"
    :one if drawing.polygons.size != 1 => "needs exactly one polygon"
    else => none
  }
}

pub fn Layout.file_text(self, drawing: Drawing) -> Text {
  require @mismatch(drawing) is none
  claim result == @spelling(drawing)

  var text = ""
  if @polygon_count is :counted { text.add("{drawing.polygons.size}\n") }
  for polygon in drawing.polygons { add_places(edit text, polygon.corners) }
  if @has_points { add_places(edit text, drawing.points) }
  text
}

fn add_places(edit text: Text, places: [Point]) {
  claim text == old text + listing(places)

  text.add("{places.size}\n")
  for place in places { text.add("{place.x} {place.y}\n") }
}
