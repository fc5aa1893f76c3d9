// A line that's still being drawn. It becomes an isobar when it closes, or has reached the edge at
// both ends.
import ./geometry { Point, length_of }
import ./isobar { Isobar, Level }

// The pencil is at the last point. If either end is on the edge, it's the first.
pub data Draft { level: Level, points: List<Point> } where not points.is_empty()

pub type Progress =
  | growing(Draft)
  // One end has reached the edge, so the pencil has gone to the other.
  | anchored(Draft)
  | whole(Isobar)

// Whether the line has just closed, or an end of it has just been put on the edge.
pub fn Progress.is_at_an_end(self) -> Bool {
  if self is :growing(draft) { draft.tip().is_on_edge() } else { true }
}

// Anything shorter or smaller than these is a slip of the hand.
const shortest_line = 150.0
const smallest_ring_area = 9000

// A ring may close on any of this much of its beginning, since a hand tends to overshoot.
const closing_stretch = 300.0

// `reach` is how near to the edge counts as on it.
pub fn Draft.new(level: Level, start: Point, reach: Int) -> Draft {
  Draft { level, points: [start.snapped_to_edge(reach)] }
}

pub fn Draft.start(self) -> Point { @points[0] }

pub fn Draft.tip(self) -> Point { @points[@points.size - 1] }

pub fn Draft.is_anchored(self) -> Bool { @start().is_on_edge() }

// The draft with the pencil at whichever loose end is nearest to `point`, if one is within reach.
pub fn Draft.taken_up_at(self, point: Point, reach: Int) -> Draft? {
  is_start_nearer = point.squared_distance(@start()) < point.squared_distance(@tip())
  draft = if is_start_nearer and not @is_anchored() {
    Draft { ..self, points: @points.reversed() }
  } else {
    self
  }

  if draft.tip().is_within(reach, point) { draft } else { none }
}

// Moves the pencil on. It closes a ring if it comes within `ring_reach` of its beginning, and goes
// on to the edge if it comes within `edge_reach` of that.
pub fn Draft.drawn_to(self, point: Point, ring_reach: Int, edge_reach: Int) -> Progress {
  if @closed_at(point, ring_reach) is some(ring) { return :whole(ring) }

  target = point.snapped_to_edge(edge_reach)
  points = if target == @tip() { @points } else { @points + [target] }
  if not target.is_on_edge() { return :growing(Draft { ..self, points }) }
  if not @is_anchored() {
    return :anchored(Draft { ..self, points: points.reversed() })
  }

  // A line needs a point between its ends. If it has only run along the edge, it starts afresh.
  path = if points.size == 2 {
    [@start(), @start().toward(target, 0.5), target].list()
  } else {
    points
  }

  if length_of(path) >= shortest_line and Isobar.through(path, @level) is some(line) {
    return :whole(line)
  }

  :growing(Draft { ..self, points: [target] })
}

fn Draft.closed_at(self, point: Point, reach: Int) -> Isobar? {
  if @is_anchored() { return none }
  var join = 0, traveled = 0.0
  for i in 1..@points.size / 3 {
    traveled += @points[i].distance(@points[i - 1])
    if traveled > closing_stretch { break }
    if @points[i].squared_distance(point) < @points[join].squared_distance(point) { join = i }
  }

  ring = @points[join..] + [@points[join]]
  if not @points[join].is_within(reach, point) or area_of(ring) < smallest_ring_area { return none }
  Isobar.through(ring, @level)
}

// The area inside a ring, added up a row at a time. A ring may cross itself, and the usual formula
// would then take one of its loops away from the other.
fn area_of(ring: [Point]) -> Int {
  var crossings = List<(Int, Int)>()
  for i in 1..ring.size {
    (a, b) = (ring[i - 1], ring[i])
    for y in min(a.y, b.y)..max(a.y, b.y) {
      crossings.push((y, a.x + (b.x - a.x) * (2 * (y - a.y) + 1) / (2 * (b.y - a.y))))
    }
  }

  // Along the middle of each row, the ring is entered and left by turns.
  crossings.sorted().chunks(2).map(pair => pair[1].1 - pair[0].1).sum()
}
