// An isobar is a line of equal pressure. Each one closes or runs from edge to edge, so it cuts the
// chart into two sides.
import ./geometry { Point, paths_meet, segments_meet, straddling_segments_meet, turn }

part sides

// Isobars are drawn at every fourth hectopascal.
pub const interval = 4
pub const lowest_level = 960
pub const highest_level = 1060

pub type Level = Int where lowest_level <= it <= highest_level and it % interval == 0

// The levels from `low` to `high` hPa, including both.
pub fn levels_between(low: Int, high: Int) -> List<Level> {
  claim every level: Level { result.has(level) == (low <= level <= high) }

  var levels = List<Level>()
  for hpa in lowest_level..=highest_level {
    if low <= hpa <= high and Level.of(hpa) is some(level) { levels.push(level) }
  }

  levels
}

// All the other levels, starting with the closest.
pub fn levels_nearest(level: Level) -> List<Level> {
  claim every other: Level { result.has(other) == (other != level) }

  levels_between(lowest_level, highest_level)
    .filter(other => other != level)
    .sorted_by(other => (other - level).abs())
}

pub data Isobar { level: Level, points: List<Point> } where is_whole(points)

// Whether a path closes on itself, or has both of its ends on the chart's edge. No other point of
// it may be on the edge, since it would then be two lines.
pub fn is_whole(points: [Point]) -> Bool {
  if points.size < 3 { return false }
  (first, last) = (points[0], points[points.size - 1])
  is_ring = first == last and not first.is_on_edge()
  runs_edge_to_edge = first.is_on_edge() and last.is_on_edge()
  (is_ring or runs_edge_to_edge) and points[1..points.size - 1].all(point => not point.is_on_edge())
}

pub fn Isobar.through(points: [Point], level: Level) -> Isobar? {
  claim (result is none) == not is_whole(points)
  claim if result is some(line) { line.level == level and line.points == points }

  if not is_whole(points) { return none }
  Isobar { level, points }
}

pub fn Isobar.is_ring(self) -> Bool { not @points[0].is_on_edge() }

// A point of the line that isn't on the chart's edge.
pub fn Isobar.inner_point(self) -> Point { @points[1] }

// Two lines of one pressure may meet, as they do at a col. Lines of different pressure may not.
pub fn Isobar.clashes_with(self, other: Isobar) -> Bool {
  @level != other.level and paths_meet(@points, other.points)
}

// Whether the line lies between `point` and the chart's north-west corner, which for a ring means
// that the point is inside it. Imagine walking due west from the point until just off the chart,
// and then north to the corner. The answer is whether that walk crosses an odd number of times.
// A point on the line counts as west of it, or as south of a stretch that runs due east and west.
pub fn Isobar.cuts_off(self, point: Point) -> Bool {
  claim result == ((passes_west(@points, point) + ends_passed(@points, point)) % 2 == 1)

  var is_odd = false
  for i in 1..@points.size {
    invariant is_odd == (passes_west(@points[..i], point) % 2 == 1)

    if passes_west_of(@points[i - 1], @points[i], point) { is_odd = not is_odd }
  }

  for end in [@points[0], @points[@points.size - 1]] {
    if end.x == 0 and end.y <= point.y { is_odd = not is_odd }
  }

  is_odd
}

pub fn Isobar.separates(self, a: Point, b: Point) -> Bool { @cuts_off(a) != @cuts_off(b) }

// If the straight way from p to q crosses the line just once, the index of the line's point that
// comes after that. A tie is settled as it is for `separates`.
pub fn Isobar.only_crossing(self, p: Point, q: Point) -> Size? {
  claim (result is not none) == (crossings(@points, p, q) == 1)
  claim if result is some(i) {
    1 <= i < @points.size and crossings(@points[i - 1..i + 1], p, q) == 1
  }

  var found = List<Size>()
  for i in 1..@points.size {
    invariant found.size == crossings(@points[..i], p, q)

    if crosses(@points[i - 1], @points[i], p, q) { found.push(i) }
  }

  if found.size == 1 { found[0] } else { none }
}

// Moving the way a little west and south is the same as moving the segment east and north.
fn crosses(a: Point, b: Point, p: Point, q: Point) -> Bool {
  is_on_right(a, b, p, 1) != is_on_right(a, b, q, 1)
    and is_on_right(p, q, a, -1) != is_on_right(p, q, b, -1)
}

// A point that's in line counts as just west, or else south. If `westward` is -1, it's the reverse.
fn is_on_right(from: Point, to: Point, point: Point, westward: Int) -> Bool {
  side = turn(from, to, point)
  if side != 0 { return side > 0 }
  westward * (if to.y != from.y { to.y - from.y } else { to.x - from.x }) > 0
}

// Whether swapping `model` for this line would leave it and `other` on the same sides of each
// other. That only matters if their pressures differ.
pub fn Isobar.lies_like(self, model: Isobar, other: Isobar) -> Bool {
  other.level == @level
    or (@cuts_off(other.inner_point()) == model.cuts_off(other.inner_point())
      and not other.separates(@inner_point(), model.inner_point()))
}

// A corner that's level with the point counts as north of it, so that it's only crossed once.
fn passes_west_of(a: Point, b: Point, point: Point) -> Bool {
  if a.y <= point.y < b.y { return turn(a, b, point) < 0 }
  b.y <= point.y < a.y and turn(b, a, point) < 0
}
