// Decides on which side of each station its reading and its name are written.
import ../rules/geometry { height, width }
import ../rules/report { Report, Wind }

// From a station to the middle of its words.
pub data Offset { x: Int, y: Int }

// The room that a station's words take up.
const words_width = 200
const words_height = 100

// The words go square to the arrow, on the side that has no feathers, and just clear of the circle.
pub fn usual_offset(wind: Wind) -> Offset {
  bearing = F64(wind.toward).to_radians()
  (x, y) = (bearing.cos(), bearing.sin())
  distance = 1.0 / max(x.abs() / 120.0, y.abs() / 78.0)
  Offset { x: (x * distance).round().to_int_clamped(), y: (y * distance).round().to_int_clamped() }
}

// Each station's offset, by its name. Words that would run off the chart, or into others, go on the
// side with the feathers instead.
pub fn letter(reports: [Report]) -> Map<Text, Offset> {
  var offsets = Map.of(reports, report => (report.name, usual_offset(report.wind)))
  for report in reports {
    usual = usual_offset(report.wind)
    flipped = Offset { x: -usual.x, y: -usual.y }
    if is_cramped(report, usual, reports, offsets)
        and not is_cramped(report, flipped, reports, offsets) {
      offsets[report.name] = flipped
    }
  }

  offsets
}

fn is_cramped(
  report: Report,
  offset: Offset,
  reports: [Report],
  offsets: Map<Text, Offset>,
) -> Bool {
  (x, y) = (report.at.x + offset.x, report.at.y + offset.y)
  if min(x, width - x) < words_width / 2 or min(y, height - y) < words_height / 2 { return true }
  reports.any(other => {
    theirs = offsets.get(other.name) else panic("a station has no offset")
    other != report
      and (other.at.x + theirs.x - x).abs() < words_width
      and (other.at.y + theirs.y - y).abs() < words_height
  })
}
