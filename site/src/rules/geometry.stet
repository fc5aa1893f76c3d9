// Points and straight segments on the chart. A unit is a kilometer, and y grows toward the south.
// Coordinates are whole numbers, so whether two segments meet never depends on rounding.

part meeting

pub const width = 4000
pub const height = 2800

pub type X = Int where 0 <= it <= width
pub type Y = Int where 0 <= it <= height
pub data Point { x: X, y: Y }

// The point of the chart that's nearest to these coordinates, which may be off it.
pub fn Point.nearest(x: F64, y: F64) -> Point {
  Point { x: x.round().to_int_clamped(0, width), y: y.round().to_int_clamped(0, height) }
}

// The point that's this share of the way to `other`.
pub fn Point.toward(self, other: Point, share: F64) -> Point {
  Point.nearest(F64(@x) + F64(other.x - @x) * share, F64(@y) + F64(other.y - @y) * share)
}

pub fn Point.distance_to_edge(self) -> Int { min(min(@x, width - @x), min(@y, height - @y)) }

pub fn Point.is_on_edge(self) -> Bool { @x == 0 or @x == width or @y == 0 or @y == height }

// The nearest point of the edge if that's within reach, and otherwise this point itself.
pub fn Point.snapped_to_edge(self, reach: Int) -> Point {
  gap = @distance_to_edge()
  if gap > reach { return self }
  if @x == gap { return Point { x: 0, y: @y } }
  if @y == gap { return Point { x: @x, y: 0 } }
  if width - @x == gap { Point { x: width, y: @y } } else { Point { x: @x, y: height } }
}

pub fn Point.squared_distance(self, other: Point) -> Int {
  (dx, dy) = (@x - other.x, @y - other.y)
  dx * dx + dy * dy
}

pub fn Point.distance(self, other: Point) -> F64 { F64(@squared_distance(other)).sqrt() }

pub fn Point.is_within(self, reach: Int, other: Point) -> Bool {
  @squared_distance(other) <= reach * reach
}

pub fn length_of(path: [Point]) -> F64 {
  var length = 0.0
  for i in 1..path.size { length += path[i].distance(path[i - 1]) }

  length
}

// This is positive if `point` is on the right when one looks from `from` toward `to`, negative if
// it's on the left, and zero if the three are in line.
pub fn turn(from: Point, to: Point, point: Point) -> Int {
  (to.x - from.x) * (point.y - from.y) - (to.y - from.y) * (point.x - from.x)
}

// Whether any part of the path is at most `reach` from the point.
pub fn Point.is_within_path(self, reach: Int, path: [Point]) -> Bool {
  for i in 1..path.size {
    if @is_within_segment(reach, path[i - 1], path[i]) { return true }
  }

  false
}

fn Point.is_within_segment(self, reach: Int, a: Point, b: Point) -> Bool {
  // These two are the distances along the segment and away from it, each times its length.
  along = (@x - a.x) * (b.x - a.x) + (@y - a.y) * (b.y - a.y)
  away = turn(a, b, self)
  if along <= 0 { return @is_within(reach, a) }
  if along >= a.squared_distance(b) { return @is_within(reach, b) }
  away * away <= reach * reach * a.squared_distance(b)
}

fn have_same_sign(a: Int, b: Int) -> Bool { (a > 0 and b > 0) or (a < 0 and b < 0) }

fn spans_overlap(a: Int, b: Int, c: Int, d: Int) -> Bool {
  min(a, b) <= max(c, d) and min(c, d) <= max(a, b)
}

// Whether the segment from a to b crosses or touches the one from c to d.
pub fn segments_meet(a: Point, b: Point, c: Point, d: Point) -> Bool {
  spans_overlap(a.x, b.x, c.x, d.x)
    and spans_overlap(a.y, b.y, c.y, d.y)
    and not have_same_sign(turn(a, b, c), turn(a, b, d))
    and not have_same_sign(turn(c, d, a), turn(c, d, b))
}

// Whether any segment of one path crosses or touches any segment of the other.
pub fn paths_meet(first: [Point], second: [Point]) -> Bool {
  claim result == any i in 1..first.size {
    any j in 1..second.size {
      segments_meet(first[i - 1], first[i], second[j - 1], second[j])
    }
  }

  for i in 1..first.size {
    for j in 1..second.size {
      if segments_meet(first[i - 1], first[i], second[j - 1], second[j]) { return true }
    }
  }

  false
}
