// What a student does to the page.
import test_tabs { BrowserTab, css }
import ../rules/geometry { Point }
import ../rules/isobar { Isobar, Level }

pub fn point_to(tab: BrowserTab, point: Point) {
  tab.point_at(css("#chart"), F64(point.x), F64(point.y))
}

// Presses at the first point and moves through the others, without letting go.
pub fn hold_and_move(tab: BrowserTab, points: [Point]) {
  point_to(tab, points[0])
  tab.pointer_down()
  for point in points[1..] { point_to(tab, point) }
}

pub fn stroke(tab: BrowserTab, points: [Point]) {
  hold_and_move(tab, points)
  tab.pointer_up()
}

pub fn click_at(tab: BrowserTab, point: Point) { stroke(tab, [point]) }

pub fn click_out(tab: BrowserTab, points: [Point]) {
  for point in points { click_at(tab, point) }
}

pub fn choose_level(tab: BrowserTab, level: Level) {
  tab.click(css(".levels button", text: "{level}"))
}

// Follows a line roughly, as a quick hand would.
pub fn trace_line(tab: BrowserTab, line: Isobar) {
  choose_level(tab, line.level)
  stroke(tab, line.points.chunks(8).map(chunk => chunk[0]) + [line.points[line.points.size - 1]])
}

pub fn draw_ring(tab: BrowserTab, level: Level, corners: [Point]) {
  choose_level(tab, level)
  stroke(tab, corners + [corners[0]])
}

pub fn circle(middle: Point, radius: F64) -> List<Point> {
  List.filled_by(12, i => {
    angle = F64(i * 30).to_radians()
    Point.nearest(F64(middle.x) + radius * angle.cos(), F64(middle.y) + radius * angle.sin())
  })
}

pub fn mark(tab: BrowserTab, tool: Str, point: Point) {
  tab.click(tool)
  click_at(tab, point)
}

pub fn start_over(tab: BrowserTab) {
  tab.click("Start over")
  tab.click("Clear the chart")
}

pub fn hand_in_unfinished(tab: BrowserTab) {
  tab.click("Hand in for the debrief")
  tab.click("Hand it in")
}
