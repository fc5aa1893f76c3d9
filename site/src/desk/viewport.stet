// Which part of the sheet is in view, and so which point of the chart is under the pointer.
import ../rules/geometry { Point, height, width }

// The blank border round the chart, where a stroke may begin or end.
pub const margin = 90
pub const sheet_width = width + 2 * margin
pub const sheet_height = height + 2 * margin

pub const view_box = "{-margin} {-margin} {sheet_width} {sheet_height}"

// The sheet is as large as fits in its frame, and in the middle of it.
pub fn point_under(event: PointerEvent) -> Point {
  scale = min(event.width / F64(sheet_width), event.height / F64(sheet_height))
  Point.nearest(
    F64(width) / 2.0 + (event.x - event.width / 2.0) / scale,
    F64(height) / 2.0 + (event.y - event.height / 2.0) / scale,
  )
}
