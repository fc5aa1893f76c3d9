// Which part of the sheet is in view, and so which point of the chart is under the pointer.
import page
import extra/gestures { Motion }
import extra/zoomable/zoom { Extent, Zoom, point_at }
import ../rules/geometry { Point, height, width }

// The blank border round the chart, where a stroke may begin or end.
pub const margin = 90
pub const sheet_width = width + 2 * margin
pub const sheet_height = height + 2 * margin

const largest_scale = 4.0

var lens = Zoom()

pub live can_zoom_in = @lens.scale < largest_scale
pub live is_zoomed = @lens.scale > 1.0
pub live view_box = view_box_of(@lens)

// The browser centers this box in the frame, and fills any room that's left with what's beside it.
fn view_box_of(seen: Zoom) -> Text {
  (wide, tall) = (F64(sheet_width) / seen.scale, F64(sheet_height) / seen.scale)
  left = seen.x * F64(sheet_width) - F64(margin) - wide / 2.0
  top = seen.y * F64(sheet_height) - F64(margin) - tall / 2.0
  "{left} {top} {wide} {tall}"
}

// Before it's zoomed, the sheet is as large as fits in its frame.
fn extents(frame_width: F64, frame_height: F64) -> (Extent, Extent) {
  fit = min(frame_width / F64(sheet_width), frame_height / F64(sheet_height))
  (
    Extent.new(frame_width, F64(sheet_width) * fit),
    Extent.new(frame_height, F64(sheet_height) * fit),
  )
}

pub fn point_under(event: PointerEvent) -> Point {
  (across, down) = extents(event.width, event.height)
  Point.nearest(
    point_at(event.x, @lens.x, @lens.scale, across) * F64(sheet_width) - F64(margin),
    point_at(event.y, @lens.y, @lens.scale, down) * F64(sheet_height) - F64(margin),
  )
}

pub fn follow(motion: Motion, event: PointerEvent) {
  (across, down) = extents(event.width, event.height)
  @lens.follow(motion, across, down, largest_scale)
}

// While the whole sheet shows, a plain turn of the wheel is left to scroll the page.
pub fn turn_wheel(event: PointerEvent) {
  motion = gestures.wheel(event)
  if motion.scale == 1.0 and not @is_zoomed { return }
  event.prevent_default()
  follow(motion, event)
}

pub fn zoom_by(scale: F64) {
  frame = page.rect("#chart") else return
  (across, down) = extents(frame.width, frame.height)
  @lens.follow(
    Motion { x: frame.width / 2.0, y: frame.height / 2.0, scale },
    across,
    down,
    largest_scale,
  )
}

pub fn bring_into_view(point: Point) {
  if not @is_zoomed { return }
  @lens = Zoom(
    scale: @lens.scale,
    x: F64(point.x + margin) / F64(sheet_width),
    y: F64(point.y + margin) / F64(sheet_height),
  )
}

pub fn show_all() { @lens = Zoom() }
