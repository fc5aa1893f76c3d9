// Decides where the debrief's red words and letters go.
import ../rules/geometry { Point }
import ../rules/isobar { Level }
import ../rules/missing { Missing }
import ../rules/pair { Pair }
import ../rules/report { Report }
import ../rules/survey { Review }
import ./lettering { offset_toward }
import ./room { Ink, Rect, find_room }

// The lists are in the order of the review's.
pub data Notes { unmarked: List<Rect>, faulty: Rect, missing: List<Rect> }

// How far a note may go from what it's about, in kilometers, when there's no room beside that.
const far_orbits = [110, 140, 170, 200, 240, 280, 320, 360, 400]

// These hold what corrections.stet draws, with some to spare, since a pixel on a phone is 11 km.
fn center_note(at: Point) -> Rect { Rect.round(at, 104, 82) }

fn faulty_note(at: Point) -> Rect { Rect.round(at, 226, 74) }

fn level_note(at: Point) -> Rect { Rect.round(at, 92, 42) }

// Each note keeps off `inks`, and off the notes before it.
pub fn place_notes(review: Review, faulty: Report, take inks: List<Ink>) -> Notes {
  Notes {
    unmarked: review.unmarked.map(
      center => place_beside(center.report, center_note(center.report.at), edit inks)
    ),
    faulty: place_beside(faulty, faulty_note(faulty.at), edit inks),
    missing: review.missing.map(missing => place_along(missing, edit inks)),
  }
}

// The first choice is across the station from where its words usually are.
fn place_beside(report: Report, note: Rect, edit inks: List<Ink>) -> Rect {
  opposite = report.wind.toward + 180
  place(orbits(note, opposite, [32, 56, 80]), orbits(note, opposite, far_orbits), edit inks)
}

// A level goes on its own dotted line, and in the gap that its finding names if there's room.
fn place_along(missing: Missing, edit inks: List<Ink>) -> Rect {
  (named, level) = (missing.clearest_gap(), missing.level)
  on_the_line = missing.gaps.flat_map(gap => through(gap, level))
  beside_it = orbits(level_note(named.place_of(level)), 0, [0, 40, 80] + far_orbits)
  place(through(named, level), on_the_line + beside_it, edit inks)
}

fn place(near: [Rect], far: [Rect], edit inks: List<Ink>) -> Rect {
  rect = find_room(near.filter(Rect.is_on_chart), far.filter(Rect.is_on_chart), inks)
  inks.push(Ink { kind: :letter, rect })
  rect
}

// Places all round the note's middle, that leave each of these distances to spare. They begin in
// one direction, and turn further from it to either side.
fn orbits(note: Rect, degrees: Int, spares: [Int]) -> List<Rect> {
  spares.flat_map(spare => List.filled_by(24, i => {
    turn = (i + 1) / 2 * if i % 2 == 0 { 15 } else { -15 }
    offset = offset_toward(degrees + turn, note.half_width + spare, note.half_height + spare)
    note.moved(offset.x, offset.y)
  }))
}

// Places along the way that the line would take through the gap, from its middle outward.
fn through(gap: Pair, level: Level) -> List<Rect> {
  (from, to) = (gap.lower.at, gap.higher.at)
  length = from.distance(to).round().to_int_clamped()
  [0, 40, -40, 80, -80, 120, -120].map(along => {
    level_note(gap.place_of(level))
      .moved((from.y - to.y) * along / length, (to.x - from.x) * along / length)
  })
}
