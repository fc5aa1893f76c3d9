// The places where a line is judged for tips, and the course that it takes through each.
import ./geometry { Point, length_of, turn }
import ./isobar { Isobar, crossings }
import ./network { Network }
import ./pair { Pair }

// These are in kilometers.
const widest_gap = 600
const course_reach = 100.0

// A line crosses the straight way between two stations, just before its point that has this index.
pub data Passage { pair: Pair, index: Size }

pub spec fn Passage.is_crossing_of(self, line: Isobar) -> Bool {
  1 <= @index < line.points.size
    and crossings(line.points[@index - 1..@index + 1], @pair.lower.at, @pair.higher.at) == 1
}

pub spec fn is_judged_at(line: Isobar, pair: Pair) -> Bool {
  pair.lower.at.squared_distance(pair.higher.at) <= 600 * 600
    and pair.lower.tenths < line.level * 10 < pair.higher.tenths
    and crossings(line.points, pair.lower.at, pair.higher.at) == 1
}

pub fn passages_of(network: Network, line: Isobar) -> List<Passage> {
  claim every pair: Pair {
    result.any(passage => passage.pair == pair)
      == (is_judged_at(line, pair) and network.links.any(link => network.pair(link) == pair))
  }

  claim every passage in result { passage.is_crossing_of(line) }

  network.links.filter_map(link => passage_through(network.pair(link), line))
}

fn passage_through(pair: Pair, line: Isobar) -> Passage? {
  claim (result is not none) == is_judged_at(line, pair)
  claim if result is some(passage) { passage.pair == pair and passage.is_crossing_of(line) }

  if not pair.lower.tenths < line.level * 10 < pair.higher.tenths { return none }
  if not pair.lower.at.is_within(widest_gap, pair.higher.at) { return none }
  Passage { pair, index: try line.only_crossing(pair.lower.at, pair.higher.at) }
}

// How far along the way from p to q it meets the line through a and b, from 0 to 1.
fn share_to_meeting(p: Point, q: Point, a: Point, b: Point) -> F64 {
  F64(turn(a, b, p)) / F64(turn(a, b, p) - turn(a, b, q))
}

// How far across the gap the line is, from 0 at the lower station to 1 at the higher.
pub fn Passage.share(self, line: Isobar) -> F64 {
  share_to_meeting(@pair.lower.at, @pair.higher.at, line.points[@index - 1], line.points[@index])
}

pub fn Passage.place(self, line: Isobar) -> Point {
  @pair.lower.at.toward(@pair.higher.at, @share(line))
}

// The bearing from 100 km before the crossing to 100 km after it, unless those are one spot.
pub fn Passage.course(self, line: Isobar) -> F64? {
  (a, b) = (line.points[@index - 1], line.points[@index])
  along = length_of(line.points[..@index])
    + a.distance(b) * share_to_meeting(a, b, @pair.lower.at, @pair.higher.at)
  (from, to) = (spot_at(line, along - course_reach), spot_at(line, along + course_reach))
  (east, north) = (to.x - from.x, from.y - to.y)
  if east.hypot(north) < 1.0e-6 { none } else { east.atan2(north).to_degrees() }
}

// A Point is rounded to a kilometer, which would turn a course by up to half a degree.
data Spot { x: F64, y: F64 }

// The spot that's this far along the line, going on round a ring and stopping at an end.
fn spot_at(line: Isobar, along: F64) -> Spot {
  var left = if line.is_ring() { along.floor_mod(length_of(line.points)) } else { max(along, 0.0) }
  for i in 1..line.points.size {
    (a, b) = (line.points[i - 1], line.points[i])
    length = a.distance(b)
    if left < length {
      return Spot {
        x: F64(a.x) + F64(b.x - a.x) * left / length,
        y: F64(a.y) + F64(b.y - a.y) * left / length,
      }
    }

    left -= length
  }

  end = line.points[line.points.size - 1]
  Spot { x: F64(end.x), y: F64(end.y) }
}
