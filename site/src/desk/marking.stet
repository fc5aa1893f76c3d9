// Marks highs and lows, and circles the suspect station.
import ../rules/centers { Kind, Mark }
import ../rules/geometry { Point }
import ./session
import ./wording { cite }

// How near a click has to be, in kilometers. A station's reading is a little way from its circle.
const mark_reach = 120
const station_reach = 210

pub live suspect = session.reports.first_where(report => session.work.suspect == report.name)

fn mark_near(at: Point) -> Mark? {
  nearest = try session.work.marks.min_by(mark => mark.at.squared_distance(at))
  if nearest.at.is_within(mark_reach, at) { nearest } else { none }
}

// A click on a mark of the same kind takes it away, and one on the other kind replaces it.
pub fn toggle_mark(kind: Kind, at: Point) {
  existing = mark_near(at)
  session.step(work => {
    work.marks.retain(mark => mark != existing)
    if existing?.kind != kind { work.marks.push(Mark { kind, at }) }
  })
}

pub fn toggle_suspect(at: Point) {
  nearest = session.reports.min_by(report => report.at.squared_distance(at)) else return
  if not nearest.at.is_within(station_reach, at) {
    return session.tell("There's no station here. Click the one whose reading you doubt.")
  }

  if @suspect == nearest { return session.step(work => work.suspect = none) }
  session.step(work => work.suspect = nearest.name)
  session.tell("Circled {cite(nearest)}. The debrief will say whether you're right.")
}
