// Decides on which side of each station its reading and its name are written. They keep off the
// signs, each of which is the room that an H, an L or a true center's + takes up.
import ../rules/centers { Mark }
import ../rules/geometry { Point, height, width }
import ../rules/report { Report, Wind }
import ./room { Ink, Rect }

// From a station to the middle of its words.
pub data Offset { x: Int, y: Int }

// The room that a station's words take up.
const words_width = 200
const words_height = 100

// Words that make way for a sign go at most this far, so that a click on them still finds their
// station in desk/marking.stet.
const furthest = 210

// The point in this direction on a rectangle of these half sizes. Degrees are clockwise from east.
pub fn offset_toward(degrees: Int, half_width: Int, half_height: Int) -> Offset {
  bearing = F64(degrees).to_radians()
  (x, y) = (bearing.cos(), bearing.sin())
  distance = 1.0 / max(x.abs() / F64(half_width), y.abs() / F64(half_height))
  Offset { x: (x * distance).round().to_int_clamped(), y: (y * distance).round().to_int_clamped() }
}

// With nothing to spare, the words are just clear of the station's circle.
fn words_offset(degrees: Int, spare: Int) -> Offset {
  offset_toward(degrees, 120 + spare, 78 + spare)
}

// The words go square to the arrow, on the side that has no feathers.
pub fn usual_offset(wind: Wind) -> Offset { words_offset(wind.toward, 0) }

// Each station's offset, by its name. Words that would run off the chart, or into others, go on the
// side with the feathers instead. Then any that a sign touches make way for it.
pub fn letter(reports: [Report], signs: [Rect]) -> Map<Text, Offset> {
  var offsets = Map.of(reports, report => (report.name, usual_offset(report.wind)))
  for report in reports {
    usual = usual_offset(report.wind)
    flipped = Offset { x: -usual.x, y: -usual.y }
    if is_cramped(report, usual, reports, offsets)
        and not is_cramped(report, flipped, reports, offsets) {
      offsets[report.name] = flipped
    }
  }

  for report in reports {
    offset = offset_of(report, offsets)
    if signs.any(sign => words_of(report, offset).any(ink => ink.rect.overlaps(sign))) {
      others = inks_of(reports.filter(other => other != report), offsets, signs)
      offsets[report.name] = make_way(report, offset, reports, others + arrow_of(report))
    }
  }

  offsets
}

pub fn offset_of(report: Report, offsets: Map<Text, Offset>) -> Offset {
  offsets.get(report.name) else panic("a station has no offset")
}

fn is_cramped(
  report: Report,
  offset: Offset,
  reports: [Report],
  offsets: Map<Text, Offset>,
) -> Bool {
  (x, y) = (report.at.x + offset.x, report.at.y + offset.y)
  if min(x, width - x) < words_width / 2 or min(y, height - y) < words_height / 2 { return true }
  reports.any(other => {
    theirs = offset_of(other, offsets)
    other != report
      and (other.at.x + theirs.x - x).abs() < words_width
      and (other.at.y + theirs.y - y).abs() < words_height
  })
}

// The nearest of the places that do least harm. Where none is clear, the name suffers before the
// reading does.
fn make_way(report: Report, from: Offset, reports: [Report], inks: [Ink]) -> Offset {
  var choices = [from].list()
  for spare in 0..=120 by 12 {
    ring = List.filled_by(24, i => words_offset(i * 15, spare))
    choices += ring
      .filter(offset => is_at_home(report, offset, reports))
      .sorted_by(offset => (offset.x - from.x).pow(2) + (offset.y - from.y).pow(2))
  }

  choices.min_by(offset => {
    (reading, name) = (reading_of(report, offset).harm(inks), name_of(report, offset).harm(inks))
    (max(reading, name), reading)
  }) else panic("the words have no place")
}

// The words are on the chart, within reach of their station, and nearer to it than to any other.
fn is_at_home(report: Report, offset: Offset, reports: [Report]) -> Bool {
  if not words_of(report, offset).all(ink => ink.rect.is_on_chart()) { return false }
  middle = Point { x: report.at.x + offset.x, y: report.at.y + offset.y }
  middle.is_within(furthest, report.at)
    and reports.min_by(other => other.at.squared_distance(middle)) == report
}

// All that the stations and the signs put on the chart.
pub fn inks_of(reports: [Report], offsets: Map<Text, Offset>, signs: [Rect]) -> List<Ink> {
  var inks = signs.map(rect => Ink { kind: :letter, rect })
  for report in reports {
    inks.push(Ink { kind: :site, rect: Rect.round(report.at, 30, 30) })
    inks += words_of(report, offset_of(report, offsets)) + arrow_of(report)
  }

  inks
}

fn words_of(report: Report, offset: Offset) -> List<Ink> {
  [
    Ink { kind: :reading, rect: reading_of(report, offset) },
    Ink { kind: :name, rect: name_of(report, offset) },
  ]
}

// The sizes from here on hold what station.stet, marks.stet and true_field.stet draw, with a
// phone's larger readings.
fn reading_of(report: Report, offset: Offset) -> Rect {
  Rect.round(report.at, 112, 42).moved(offset.x, offset.y - 24)
}

fn name_of(report: Report, offset: Offset) -> Rect {
  Rect.round(report.at, 85, 25).moved(offset.x, offset.y + 33)
}

pub fn room_for_mark(mark: Mark) -> Rect { Rect.round(mark.at, 84, 108) }

pub fn room_for_plus(at: Point) -> Rect { Rect.round(at, 48, 48) }

// Squares along the arrow, from its head to its tail.
fn arrow_of(report: Report) -> List<Ink> {
  if report.wind.is_calm() { return [] }
  bearing = F64(report.wind.toward).to_radians()
  [50.0, -50.0, -95.0].map(ahead => {
    at = Point.nearest(
      F64(report.at.x) + ahead * bearing.sin(),
      F64(report.at.y) - ahead * bearing.cos(),
    )
    Ink { kind: :arrow, rect: Rect.round(at, 16, 16) }
  })
}
