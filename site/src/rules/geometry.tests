import ../testing/samples { at }

test "segments meet where they cross, touch or overlap" {
  expect segments_meet(at(0, 0), at(10, 10), at(0, 10), at(10, 0))
  expect segments_meet(at(0, 0), at(10, 10), at(5, 5), at(9, 0))
  expect segments_meet(at(0, 0), at(10, 0), at(10, 0), at(20, 0))
  expect segments_meet(at(0, 0), at(10, 0), at(4, 0), at(6, 0))
}

test "segments that only come close don't meet" {
  expect not segments_meet(at(0, 0), at(10, 10), at(6, 5), at(9, 0))
  expect not segments_meet(at(0, 0), at(10, 10), at(1, 0), at(11, 10))
  expect not segments_meet(at(0, 0), at(10, 0), at(11, 0), at(20, 0))
  expect not segments_meet(at(0, 0), at(10, 10), at(6, 5), at(6, 5))
}

test "a path is within reach of a point by its nearest part, which may be between its points" {
  // The first stretch is 1000 long, and the first point is 200 from the middle of it.
  path = [at(1000, 1000), at(1600, 1800), at(1600, 1800), at(3000, 1800)]
  point = each(at(1460, 1280), at(880, 840), at(2500, 2000), at(3120, 1960))
  expect point.is_within_path(200, path) and not point.is_within_path(199, path)
}

type Small = Int where 0 <= it <= 3

// On a grid this small, segments can only first meet at an end, or at a fraction of their length
// whose denominator is at most 18.
fn share_a_point(a: Point, b: Point, c: Point, d: Point) -> Bool {
  for n in 1..=18 {
    for i in 0..=n {
      for j in 0..=n {
        has_same_x = (n - i) * a.x + i * b.x == (n - j) * c.x + j * d.x
        has_same_y = (n - i) * a.y + i * b.y == (n - j) * c.y + j * d.y
        if has_same_x and has_same_y { return true }
      }
    }
  }

  false
}

test "segments meet just when a search finds a point on both" (
  a: (Small, Small),
  b: (Small, Small),
  c: (Small, Small),
  d: (Small, Small),
) {
  (p, q, r, s) = (at(a.0, a.1), at(b.0, b.1), at(c.0, c.1), at(d.0, d.1))
  expect segments_meet(p, q, r, s) == share_a_point(p, q, r, s)
}

expect Point.nearest(-5.0, 9000.0) == at(0, height)
expect Point.nearest(10.4, 10.6) == at(10, 11)
