// Proves that Isobar.separates, which every check rests on, means what it says: the straight way
// between two points crosses the line an odd number of times. Nothing here is ever run.
part of isobar

// A place in far finer units than a Point's.
spec data Spot { x: Int, y: Int }

const per_km = 100_000_000

spec fn exactly(point: Point) -> Spot { Spot { x: point.x * per_km, y: point.y * per_km } }

// A point is judged as if it stood 10 cm to the west and 0.01 mm to the south. That settles every
// tie, since it's then never on a line, and the way from it never passes through a line's corner.
spec fn beside(point: Point) -> Spot {
  Spot { x: point.x * per_km - 10_000, y: point.y * per_km + 1 }
}

spec fn fine_turn(from: Spot, to: Spot, spot: Spot) -> Int {
  (to.x - from.x) * (spot.y - from.y) - (to.y - from.y) * (spot.x - from.x)
}

spec fn are_opposite(a: Int, b: Int) -> Bool { a < 0 < b or b < 0 < a }

// Two segments cross if each has its ends on opposite sides of the other.
spec fn cross(a: Spot, b: Spot, p: Spot, q: Spot) -> Bool {
  are_opposite(fine_turn(a, b, p), fine_turn(a, b, q))
    and are_opposite(fine_turn(p, q, a), fine_turn(p, q, b))
}

// How many times the straight way from p to q crosses a path.
pub spec fn crossings(path: [Point], p: Point, q: Point) -> Int {
  if path.size < 2 { return 0 }
  (a, b) = (path[path.size - 2], path[path.size - 1])
  crossings(path[..path.size - 1], p, q) + Int(cross(exactly(a), exactly(b), beside(p), beside(q)))
}

// This holds for any line, wherever it ends, and however it crosses itself.
pub proof fn separates_just_if_crossed_oddly(line: Isobar, p: Point, q: Point) {
  require not p.is_on_edge(), not q.is_on_edge()
  claim line.separates(p, q) == (crossings(line.points, p, q) % 2 == 1)

  path_adds_up(line.points, p, q)
  shadow_on_edge(line.points[0], p, q)
  shadow_on_edge(line.points[line.points.size - 1], p, q)
}

// A way that doesn't meet a line stays on one side of it.
pub proof fn only_a_meeting_separates(line: Isobar, p: Point, q: Point) {
  require not p.is_on_edge(), not q.is_on_edge()
  claim if line.separates(p, q) {
    any i in 1..line.points.size { segments_meet(line.points[i - 1], line.points[i], p, q) }
  }

  separates_just_if_crossed_oddly(line, p, q)
  crossings_are_meetings(line.points, p, q)
}

// So a line lies wholly on one side of any other that it doesn't meet, and its inner point can
// stand for all of it.
pub proof fn lies_on_one_side(line: Isobar, other: Isobar, index: Size) {
  require not paths_meet(other.points, line.points)
  require 1 <= index < line.points.size, not line.points[index].is_on_edge()
  claim not other.separates(line.inner_point(), line.points[index])

  if index > 1 {
    lies_on_one_side(line, other, index - 1)
    only_a_meeting_separates(other, line.points[index - 1], line.points[index])
  }
}

proof fn crossings_are_meetings(path: [Point], p: Point, q: Point) {
  claim crossings(path, p, q) == 0
    or any i in 1..path.size { segments_meet(path[i - 1], path[i], p, q) }

  if path.size > 1 {
    crossings_are_meetings(path[..path.size - 1], p, q)
    crossing_is_a_meeting(path[path.size - 2], path[path.size - 1], p, q)
  }
}

proof fn crossing_is_a_meeting(a: Point, b: Point, p: Point, q: Point) {
  claim if cross(exactly(a), exactly(b), beside(p), beside(q)) { segments_meet(a, b, p, q) }

  way_misses_corner(p, q, a)
  if cross(exactly(a), exactly(b), beside(p), beside(q)) { straddling_segments_meet(a, b, p, q) }
}

// The way's shadow is all that lies due west of it. It's bounded by the way, and by the walks that
// `cuts_off` takes from its ends. So a path goes in or out just when it crosses one of those three.
spec fn is_in_shadow(spot: Spot, p: Spot, q: Spot) -> Bool {
  (p.y < spot.y < q.y and fine_turn(p, q, spot) > 0)
    or (q.y < spot.y < p.y and fine_turn(p, q, spot) < 0)
}

spec fn is_west_of(a: Spot, b: Spot, p: Spot) -> Bool {
  (a.y < p.y < b.y and fine_turn(a, b, p) < 0) or (b.y < p.y < a.y and fine_turn(a, b, p) > 0)
}

spec fn passes_west(path: [Point], point: Point) -> Int {
  claim result >= 0

  if path.size < 2 { return 0 }
  (a, b) = (path[path.size - 2], path[path.size - 1])
  passes_west(path[..path.size - 1], point) + Int(passes_west_of(a, b, point))
}

spec fn ends_passed(path: [Point], point: Point) -> Int {
  first = path.first() else return 0
  last = path[path.size - 1]
  Int(first.x == 0 and first.y <= point.y) + Int(last.x == 0 and last.y <= point.y)
}

proof fn path_adds_up(path: [Point], p: Point, q: Point) {
  require path.size >= 1
  claim (passes_west(path, p) + passes_west(path, q) + crossings(path, p, q)) % 2 == Int(
    is_in_shadow(exactly(path[0]), beside(p), beside(q))
      != is_in_shadow(exactly(path[path.size - 1]), beside(p), beside(q))
  )

  if path.size > 1 {
    path_adds_up(path[..path.size - 1], p, q)
    segment_adds_up(path[path.size - 2], path[path.size - 1], p, q)
  }
}

proof fn segment_adds_up(a: Point, b: Point, p: Point, q: Point) {
  claim ((passes_west_of(a, b, p) != passes_west_of(a, b, q))
      != cross(exactly(a), exactly(b), beside(p), beside(q)))
    == (is_in_shadow(exactly(a), beside(p), beside(q))
      != is_in_shadow(exactly(b), beside(p), beside(q)))

  if a != b and p != q {
    ties_are_broken(a, b, p)
    ties_are_broken(a, b, q)
    spots_add_up(exactly(a), exactly(b), beside(p), beside(q))
  }
}

proof fn ties_are_broken(a: Point, b: Point, p: Point) {
  claim fine_turn(exactly(a), exactly(b), beside(p))
    == per_km * (per_km * turn(a, b, p) + 10_000 * (b.y - a.y) + (b.x - a.x))
  claim a == b or fine_turn(exactly(a), exactly(b), beside(p)) != 0
  claim passes_west_of(a, b, p) == is_west_of(exactly(a), exactly(b), beside(p))
}

proof fn way_misses_corner(p: Point, q: Point, a: Point) {
  claim fine_turn(beside(p), beside(q), exactly(a))
    == per_km * (per_km * turn(p, q, a) - 10_000 * (q.y - p.y) - (q.x - p.x))
  claim p == q or fine_turn(beside(p), beside(q), exactly(a)) != 0
}

proof fn spots_add_up(a: Spot, b: Spot, p: Spot, q: Spot) {
  require a.y != p.y, a.y != q.y, b.y != p.y, b.y != q.y
  require fine_turn(a, b, p) != 0, fine_turn(a, b, q) != 0
  require fine_turn(p, q, a) != 0, fine_turn(p, q, b) != 0
  claim ((is_west_of(a, b, p) != is_west_of(a, b, q)) != cross(a, b, p, q))
    == (is_in_shadow(a, p, q) != is_in_shadow(b, p, q))

  (at_p, at_q) = (fine_turn(a, b, p), fine_turn(a, b, q))
  (at_a, at_b) = (fine_turn(p, q, a), fine_turn(p, q, b))

  // Seen from each of the four spots, the turns balance. The rest is only a matter of their signs.
  prove at_p - at_q == at_b - at_a
  prove at_a * (b.y - a.y) == at_q * (p.y - a.y) - at_p * (q.y - a.y)
  prove at_b * (b.y - a.y) == at_q * (p.y - b.y) - at_p * (q.y - b.y)
  prove at_p * (q.y - p.y) == at_b * (a.y - p.y) - at_a * (b.y - p.y)
  prove at_q * (q.y - p.y) == at_b * (a.y - q.y) - at_a * (b.y - q.y)
  signs_balance(at_a, b.y - a.y, at_q, p.y - a.y, at_p, q.y - a.y)
}

spec fn are_alike(a: Int, b: Int) -> Bool { (a > 0 and b > 0) or (a < 0 and b < 0) }

proof fn signs_balance(a: Int, b: Int, c: Int, d: Int, e: Int, f: Int) {
  require a * b == c * d - e * f
  claim if are_alike(c, d) and are_opposite(e, f) { are_alike(a, b) }
  claim if are_opposite(c, d) and are_alike(e, f) { are_opposite(a, b) }
}

proof fn shadow_on_edge(end: Point, p: Point, q: Point) {
  require not p.is_on_edge(), not q.is_on_edge()
  claim if end.is_on_edge() {
    is_in_shadow(exactly(end), beside(p), beside(q))
      == (end.x == 0 and (end.y <= p.y) != (end.y <= q.y))
  }

  way_misses_corner(p, q, end)
}
