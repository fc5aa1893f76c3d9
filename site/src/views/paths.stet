// Writes points in the form that SVG's attributes take.
import ../rules/geometry { Point }

pub fn path(points: [Point]) -> Text {
  if points.is_empty() { return "" }
  "M" + points.map(point => "{point.x} {point.y}").join("L")
}

pub fn shape(outlines: [List<Point>]) -> Text {
  outlines.map(outline => path(outline) + "Z").join("")
}

pub fn move_to(point: Point) -> Text { "translate({point.x} {point.y})" }

expect path([Point { x: 1, y: 2 }, Point { x: 30, y: 4 }]) == "M1 2L30 4"
