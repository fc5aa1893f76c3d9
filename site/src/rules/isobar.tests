import ../testing/samples { at, north_south, ring, west_east }
import ./geometry { height, width }

test "a line has to close, or reach the edge at both ends" {
  expect is_whole([at(0, 50), at(60, 60), at(50, 0)])
  expect is_whole([at(10, 10), at(90, 10), at(50, 60), at(10, 10)])
  expect not is_whole([at(0, 50), at(60, 60), at(50, 1)])
  expect not is_whole([at(10, 10), at(90, 10), at(50, 60), at(10, 11)])
  expect not is_whole([at(0, 50), at(0, 60), at(0, 70)])
  expect not is_whole([])
}

test "a ring cuts off what's inside it, even level with a corner" {
  diamond = Isobar {
    level: 1000,
    points: [at(50, 10), at(90, 50), at(50, 90), at(10, 50), at(50, 10)],
  }

  expect diamond.cuts_off(at(50, 50))
  expect [at(95, 50), at(5, 50), at(70, 10), at(70, 90)].all(point => not diamond.cuts_off(point))
}

test "an open line separates the points on its two sides" {
  expect west_east(1000, 500).separates(at(900, 499), at(900, 501))
  expect not west_east(1000, 500).separates(at(10, 501), at(3990, 2700))
  expect north_south(1000, 500).separates(at(499, 10), at(501, 2000))
  expect not north_south(1000, 500).separates(at(10, 10), at(499, 2700))
}

test "a line that ends at a corner, or twice on the west edge, has two sides like any other" {
  (north_east, south_west) = (at(3000, 500), at(1000, 2300))
  falling = Isobar { level: 1000, points: [at(0, 0), at(2000, 1400), at(width, height)] }
  expect falling.separates(north_east, south_west) and not falling.separates(at(2, 1), north_east)
  rising = Isobar { level: 1000, points: [at(0, height), at(2000, 1400), at(width, 0)] }
  expect rising.separates(at(1, 2799), at(2, 2799)) and not rising.separates(at(1, 2799), at(1, 1))

  bay = Isobar { level: 1000, points: [at(0, 500), at(900, 700), at(0, 900)] }
  expect bay.separates(at(100, 700), each(at(100, 500), at(100, 900), at(901, 700), south_west))
}

test "a station that a line runs through counts as west of it, or else as south" {
  expect not north_south(1000, 500).separates(at(500, each(700, 1400)), at(499, 700))
  expect not west_east(1000, 500).separates(at(each(700, 2000), 500), at(700, 501))
}

test "where a line loops over itself, the part that's circled twice is outside again" {
  star = Isobar {
    level: 1000,
    points: [at(500, 100), at(740, 820), at(120, 380), at(880, 380), at(260, 820), at(500, 100)],
  }

  expect star.cuts_off(at(500, 300)) and not star.cuts_off(at(500, 500))
}

test "only lines of different pressure clash" {
  expect north_south(1000, 500).clashes_with(west_east(1004, 500))
  expect not north_south(1000, 500).clashes_with(west_east(1000, 500))
  expect not ring(1000, 500, 500, 100).clashes_with(ring(1004, 500, 500, 101))
}

fn inside(point: Point) -> Point {
  at(point.x.clamp(1, width - 1), point.y.clamp(1, height - 1))
}

fn on_edge(point: Point, edge: u8) -> Point {
  [at(0, point.y), at(width, point.y), at(point.x, 0), at(point.x, height)][edge % 4]
}

test "a line separates two points just when the way between them crosses it an odd number of times" (
  bend: Point,
  more_bends: List<Point>,
  ends: ((Point, u8), (Point, u8))?,
  from: Point,
  to: Point,
) {
  var points = ([bend, at(777, 1234)] + more_bends).map(inside)
  if ends is some((first, last)) {
    points.insert(0, on_edge(first.0, first.1))
    points.push(on_edge(last.0, last.1))
  } else {
    points.push(points[0])
  }

  // A corner that's in line with the way counts as being on its left.
  (a, b) = (inside(from), inside(to))
  var crossings = 0
  for i in 1..points.size {
    (p, q) = (points[i - 1], points[i])
    if segments_meet(p, q, a, a) or segments_meet(p, q, b, b) { return }
    if (turn(a, b, p) > 0) != (turn(a, b, q) > 0) and segments_meet(p, q, a, b) { crossings += 1 }
  }

  expect Isobar { level: 1000, points }.separates(a, b) == (crossings % 2 == 1)
}

expect levels_between(999, 1008) == [1000, 1004, 1008]
