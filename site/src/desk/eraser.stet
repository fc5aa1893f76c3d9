// The eraser, which takes whatever has its ink nearest to the click.
import ../rules/centers { Mark }
import ../rules/draft { Draft }
import ../rules/geometry { Point }
import ../rules/report { Report }
import ../rules/shaping { subdivided }
import ./aim { nearest_ink }
import ./marking
import ./mending
import ./pencil
import ./session

// These are in kilometers, and are about the sizes that views/marks.stet draws.
const letter_radius = 55.0
const circle_half_width = 208.0
const circle_half_height = 160.0

type Drawn = circle(Report) | mark(Mark) | draft(Draft) | line(Size)

fn all_drawn() -> List<Drawn> {
  var all = List<Drawn>()
  if marking.suspect is some(report) { all.push(:circle(report)) }
  for mark in session.work.marks { all.push(:mark(mark)) }

  if session.work.draft is some(draft) { all.push(:draft(draft)) }
  for index in 0..session.lines.size { all.push(:line(index)) }

  all
}

// Points round an oval, and the one in its middle.
fn oval(middle: Point, half_width: F64, half_height: F64) -> List<Point> {
  rim = List.filled_by(36, i => {
    angle = F64(i * 10).to_radians()
    Point.nearest(
      F64(middle.x) + half_width * angle.cos(),
      F64(middle.y) + half_height * angle.sin(),
    )
  })

  rim + [middle]
}

fn Drawn.ink(self) -> List<Point> {
  match self {
    :circle(report) => oval(report.at, circle_half_width, circle_half_height)
    :mark(mark) => oval(mark.at, letter_radius, letter_radius)
    :draft(draft) => subdivided(draft.points)
    :line(index) => subdivided(session.lines[index].points)
  }
}

pub fn erase_at(point: Point) {
  all = all_drawn()
  nearest = nearest_ink(all.map(Drawn.ink), point)
    else return session.tell("There's nothing here to erase.")
  match all[nearest] {
    :circle(_) => session.step(work => work.suspect = none)
    :mark(mark) => session.step(work => work.marks.retain(other => other != mark))
    :draft(_) => pencil.drop_draft()
    :line(index) => mending.erase(index)
  }
}
