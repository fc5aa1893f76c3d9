// What a student does to the page, for the page tests to share.
import test_tabs { BrowserTab, css }
import ../rules/geometry { Point }
import ../rules/isobar { Isobar, Level }
import ./charts { chart_called }
import ./samples { at }

// The chart that a first visit opens.
pub const first_chart = chart_called("A1")

pub fn true_line(level: Level) -> Isobar {
  first_chart.true_lines.first_where(line => line.level == level) else panic("no such line")
}

// On the first chart, these go round every reading above 1012 but Wyre's.
pub const short_of_wyre = [
  at(1450, 900), at(1100, 620), at(600, 540), at(200, 640), at(70, 900), at(200, 1650),
  at(600, 1750), at(1000, 1520), at(1400, 1400),
]

pub fn point_to(tab: BrowserTab, point: Point) {
  tab.point_at(css("#chart"), F64(point.x), F64(point.y))
}

// Presses at the first point and moves through the others, without letting go.
pub fn hold_and_move(tab: BrowserTab, points: [Point]) {
  point_to(tab, points[0])
  tab.pointer_down()
  for point in points[1..] { point_to(tab, point) }
}

pub fn stroke(tab: BrowserTab, points: [Point]) {
  hold_and_move(tab, points)
  tab.pointer_up()
}

pub fn click_at(tab: BrowserTab, point: Point) { stroke(tab, [point]) }

pub fn choose_level(tab: BrowserTab, level: Level) {
  tab.click(css(".levels button", text: "{level}"))
}

// Follows a line roughly, as a quick hand would.
pub fn trace_line(tab: BrowserTab, line: Isobar) {
  choose_level(tab, line.level)
  stroke(tab, line.points.chunks(8).map(chunk => chunk[0]) + [line.points[line.points.size - 1]])
}

pub fn draw_ring(tab: BrowserTab, level: Level, corners: [Point]) {
  choose_level(tab, level)
  stroke(tab, corners + [corners[0]])
}

pub fn circle(middle: Point, radius: F64) -> List<Point> {
  List.filled_by(12, i => {
    angle = F64(i * 30).to_radians()
    Point.nearest(F64(middle.x) + radius * angle.cos(), F64(middle.y) + radius * angle.sin())
  })
}

pub fn mark(tab: BrowserTab, tool: Str, point: Point) {
  tab.click(tool)
  click_at(tab, point)
}

pub fn start_over(tab: BrowserTab) {
  tab.click("Start over")
  tab.click("Clear the chart")
}

pub fn hand_in_unfinished(tab: BrowserTab) {
  tab.click("Hand in for the debrief")
  tab.click("Hand it in")
}

pub fn labels(tab: BrowserTab) -> List<Text> { tab.texts(css(".isobar .label")) }

pub fn advice(tab: BrowserTab) -> Text { tab.texts(css(".advice p")).join("") }

// The verdicts in the list of lines, which has the newest first.
pub fn verdicts(tab: BrowserTab) -> List<Text> { tab.texts(css(".line p")) }
