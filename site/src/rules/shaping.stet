// Reshapes a line, either to take the tremble out of it or because it's being pulled.
import ./consistency { is_consistent, only_sides_matter }
import ./geometry { Point, height, length_of, width }
import ./isobar { Isobar, is_whole }
import ./lines { Lines }
import ./report { Report }

// A reshaped line has a point about this often, in kilometers.
const spacing = 32.0

// Smooths a line as far as it can without moving it past a station, or onto or past another line.
pub fn tidy(line: Isobar, stations: [Point], lines: Lines) -> Isobar {
  claim result.level == line.level
  claim every station in stations { result.cuts_off(station) == line.cuts_off(station) }
  claim every other in lines.all { result.lies_like(line, other) }

  for passes in [8, 2, 0] {
    smooth = Isobar.through(relaxed(curve_through(line), passes), line.level) else continue
    keeps_sides = stations.all(station => smooth.cuts_off(station) == line.cuts_off(station))
      and lines.all.all(other => smooth.lies_like(line, other))
    if keeps_sides and not lines.all.any(other => smooth.clashes_with(other)) { return smooth }
  }

  line
}

// Smoothing a new line never changes whether the drawing is accepted.
pub proof fn tidying_changes_no_answer(
  line: Isobar,
  stations: [Point],
  lines: Lines,
  reports: [Report],
) {
  require lines.all.size < 1 << 48  // A list has room for one more.
  require every report in reports { stations.has(report.at) }
  claim if tidy(line, stations, lines) returns smooth {
    is_consistent(reports, lines.all + [smooth]) == is_consistent(reports, lines.all + [line])
  }

  // Each line can be swapped for the other.
  if tidy(line, stations, lines) returns smooth {
    only_sides_matter(reports, lines.all + [line], lines.all.size, smooth)
    only_sides_matter(reports, lines.all + [smooth], lines.all.size, line)
  }
}

// Evenly spaced points of a curve that passes through each of the line's own.
fn curve_through(line: Isobar) -> List<Point> {
  var curve = [line.points[0]].list()
  for i in 1..line.points.size {
    (from, to) = (line.points[i - 1], line.points[i])
    length = from.distance(to)
    steps = (length / spacing).round().to_int_clamped(1, 1000)
    (start, end) = (handle(line, i - 1, length / 3.0), handle(line, i, -length / 3.0))
    for step in 1..steps {
      curve.push(on_bezier(from, start, end, to, F64(step) / F64(steps)))
    }

    curve.push(to)
  }

  curve
}

// The point that's `distance` ahead of one of the line's points, in the direction that it has
// there.
fn handle(line: Isobar, index: Size, distance: F64) -> Point {
  (before, after) = neighbors(line.points, index)
  scale = distance / max(before.distance(after), 1.0)
  point = line.points[index]
  Point.nearest(
    F64(point.x) + F64(after.x - before.x) * scale,
    F64(point.y) + F64(after.y - before.y) * scale,
  )
}

fn on_bezier(a: Point, b: Point, c: Point, d: Point, share: F64) -> Point {
  middle = b.toward(c, share)
  a.toward(b, share).toward(middle, share).toward(middle.toward(c.toward(d, share), share), share)
}

// A ring's first and last points are the same one. An open line's ends are their own neighbors.
fn neighbors(points: [Point], index: Size) -> (Point, Point) {
  last = points.size - 1
  if points[0] == points[last] and (index == 0 or index == last) {
    return (points[last - 1], points[1])
  }

  (points[max(index - 1, 0)], points[min(index + 1, last)])
}

// Each pass moves every point halfway to the middle of its neighbors. The ends stay on the edge.
fn relaxed(points: [Point], passes: Int) -> List<Point> {
  var smooth = points.list()
  for _ in 0..passes {
    smooth = List.filled_by(points.size, i => {
      (before, after) = neighbors(smooth, i)
      (x, y) = (before.x + 2 * smooth[i].x + after.x, before.y + 2 * smooth[i].y + after.y)
      is_end = (i == 0 or i == points.size - 1) and points[i].is_on_edge()
      if is_end { points[i] } else { inside(F64(x) / 4.0, F64(y) / 4.0) }
    })
  }

  smooth
}

fn inside(x: F64, y: F64) -> Point {
  Point {
    x: x.round_half_even().to_int_clamped(1, width - 1),
    y: y.round_half_even().to_int_clamped(1, height - 1),
  }
}

// The line with the part that's nearest to `from` dragged along to `to`, like a length of string.
// The further it's pulled, the more of it follows. An end slides along its edge.
pub fn pull(line: Isobar, from: Point, to: Point) -> Isobar {
  claim result.level == line.level and result.is_ring() == line.is_ring()
  claim line.is_ring() or end_on_same_edges(line, result)

  points = subdivided(line.points)
  bend(line, points, nearest_between(points, 0, points.size, from), from, to)
}

// The same, but it's held on the segment before its point `index`, even if another part is nearer.
pub fn pull_segment(line: Isobar, index: Size, from: Point, to: Point) -> Isobar {
  require 1 <= index < line.points.size
  claim result.level == line.level and result.is_ring() == line.is_ring()
  claim line.is_ring() or end_on_same_edges(line, result)

  points = subdivided(line.points)
  (start, end) =
    (subdivided(line.points[..index]).size - 1, subdivided(line.points[..index + 1]).size)
  bend(line, points, nearest_between(points, start, end, from), from, to)
}

// The index of the point that's nearest to `target`, from `start` up to `end`.
fn nearest_between(points: [Point], start: Int, end: Int, target: Point) -> Int {
  indexes = List.filled_by(end - start, i => start + i)
  indexes.min_by(i => points[i].squared_distance(target)) else panic("an empty line")
}

// `points` are the line's own, subdivided, and it's held by the one at `held`.
fn bend(line: Isobar, points: [Point], held: Int, from: Point, to: Point) -> Isobar {
  require points.size >= line.points.size
  claim result.level == line.level and result.is_ring() == line.is_ring()
  claim line.is_ring() or end_on_same_edges(line, result)

  (total, held_at) = (length_of(points), length_of(points[..held + 1]))
  spread = 200.0 + 0.6 * from.distance(to)

  var pulled = List<Point>(), along = 0.0
  for i, point in points {
    invariant pulled.size == i and pulled.all(moved => not moved.is_on_edge())

    along += point.distance(points[max(i - 1, 0)])
    apart = (along - held_at).abs()
    distance = if line.is_ring() { min(apart, total - apart) } else { apart }
    share = (-(distance / spread).powi(2)).exp()
    (dx, dy) = (F64(to.x - from.x) * share, F64(to.y - from.y) * share)
    pulled.push(inside(F64(point.x) + dx, F64(point.y) + dy))
  }

  last = pulled.size - 1
  if line.is_ring() {
    pulled[last] = pulled[0]
  } else {
    pulled[0] = slid(line.points[0], pulled[0])
    pulled[last] = slid(line.points[line.points.size - 1], pulled[last])
  }

  // So a pull can't fail.
  prove is_whole(pulled)
  Isobar { level: line.level, points: pulled }
}

pub spec fn end_on_same_edges(a: Isobar, b: Isobar) -> Bool {
  share_an_edge(a.points[0], b.points[0])
    and share_an_edge(a.points[a.points.size - 1], b.points[b.points.size - 1])
}

spec fn share_an_edge(a: Point, b: Point) -> Bool {
  (a.x == b.x and (a.x == 0 or a.x == width)) or (a.y == b.y and (a.y == 0 or a.y == height))
}

// A line's end, moved along its edge until it's abreast of `to`.
fn slid(end: Point, to: Point) -> Point {
  if end.x == 0 or end.x == width {
    Point { x: end.x, y: to.y }
  } else {
    Point { x: to.x, y: end.y }
  }
}

// The same path, with points added wherever it has a long straight stretch.
pub fn subdivided(path: [Point]) -> List<Point> {
  claim result.size >= path.size

  var points = path[..1].list()
  for i in 1..path.size {
    steps = (path[i].distance(path[i - 1]) / spacing).to_int_clamped(1, 1000)
    for step in 1..=steps {
      points.push(path[i - 1].toward(path[i], F64(step) / F64(steps)))
    }
  }

  points
}
