// Proves that `segments_meet` is true just when two segments share a point. Nothing here is ever
// run.
part of geometry

// No shared point is ever missed. Here one is i/n of the way from a to b, and j/n from c to d.
pub proof fn shared_point_is_seen(a: Point, b: Point, c: Point, d: Point, i: Int, j: Int, n: Int) {
  require n > 0, 0 <= i <= n, 0 <= j <= n
  require (n - i) * a.x + i * b.x == (n - j) * c.x + j * d.x
  require (n - i) * a.y + i * b.y == (n - j) * c.y + j * d.y
  claim segments_meet(a, b, c, d)

  ends_straddle(a, b, c, d, i, j, n)
  ends_straddle(c, d, a, b, j, i, n)
}

// The shared point's turn is zero, and it's also a weighted mean of the turns of c and d.
proof fn ends_straddle(a: Point, b: Point, c: Point, d: Point, i: Int, j: Int, n: Int) {
  require n > 0, 0 <= j <= n
  require (n - i) * a.x + i * b.x == (n - j) * c.x + j * d.x
  require (n - i) * a.y + i * b.y == (n - j) * c.y + j * d.y
  claim not have_same_sign(turn(a, b, c), turn(a, b, d))

  // A mean of two numbers that have the same sign can't be zero.
  prove (n - j) * turn(a, b, c) + j * turn(a, b, d) == 0
}

// The segments aren't in line, and neither has both of its ends on one side of the other.
spec fn straddle(a: Point, b: Point, c: Point, d: Point) -> Bool {
  turn(a, b, c) != turn(a, b, d)
    and not have_same_sign(turn(a, b, c), turn(a, b, d))
    and not have_same_sign(turn(c, d, a), turn(c, d, b))
}

pub proof fn straddling_segments_meet(a: Point, b: Point, c: Point, d: Point) {
  require straddle(a, b, c, d)
  claim segments_meet(a, b, c, d)

  shares = crossing_of(a, b, c, d)
  shared_point_is_seen(a, b, c, d, shares.i, shares.j, shares.n)
}

// A place on each of two segments: i/n of the way along the first, and j/n along the second.
pub spec data Shares { i: Int, j: Int, n: Int }

pub spec fn Shares.coincide(self, a: Point, b: Point, c: Point, d: Point) -> Bool {
  @n > 0
    and 0 <= @i <= @n
    and 0 <= @j <= @n
    and (@n - @i) * a.x + @i * b.x == (@n - @j) * c.x + @j * d.x
    and (@n - @i) * a.y + @i * b.y == (@n - @j) * c.y + @j * d.y
}

// Nor are segments ever said to meet unless they do share a point.
pub proof fn meeting_has_a_point(a: Point, b: Point, c: Point, d: Point) {
  require segments_meet(a, b, c, d)
  claim any shares: Shares { shares.coincide(a, b, c, d) }

  if turn(a, b, c) != turn(a, b, d) {
    crossing_coincides(a, b, c, d)
  } else {
    an_end_is_within(a, b, c, d)
    if is_within_box(c, a, b) {
      lies_along(a, b, c)
      prove Shares { i: steps(a, c), j: 0, n: max(steps(a, b), 1) }.coincide(a, b, c, d)
    } else if is_within_box(d, a, b) {
      lies_along(a, b, d)
      prove Shares { i: steps(a, d), j: max(steps(a, b), 1), n: max(steps(a, b), 1) }.coincide(
        a, b, c, d,
      )
    } else {
      // Neither c nor d is in the first segment, so all of that is in the second.
      lies_along(c, d, a)
      prove Shares { i: 0, j: steps(c, a), n: max(steps(c, d), 1) }.coincide(a, b, c, d)
    }
  }
}

spec fn crossing_of(a: Point, b: Point, c: Point, d: Point) -> Shares {
  Shares {
    i: turn(c, d, a).abs(),
    j: turn(a, b, c).abs(),
    n: (turn(a, b, c) - turn(a, b, d)).abs(),
  }
}

proof fn crossing_coincides(a: Point, b: Point, c: Point, d: Point) {
  require straddle(a, b, c, d)
  claim crossing_of(a, b, c, d).coincide(a, b, c, d)
}

spec fn is_within_box(point: Point, a: Point, b: Point) -> Bool {
  spans_overlap(a.x, b.x, point.x, point.x) and spans_overlap(a.y, b.y, point.y, point.y)
}

// The distance for one who can only step east, west, north or south.
spec fn steps(a: Point, b: Point) -> Int { (b.x - a.x).abs() + (b.y - a.y).abs() }

proof fn lies_along(a: Point, b: Point, point: Point) {
  require turn(a, b, point) == 0, is_within_box(point, a, b)
  claim steps(a, point) <= steps(a, b)
  claim steps(a, b) * (point.x - a.x) == steps(a, point) * (b.x - a.x)
  claim steps(a, b) * (point.y - a.y) == steps(a, point) * (b.y - a.y)
}

// Of two segments that overlap in a line, one has an end in the other.
proof fn an_end_is_within(a: Point, b: Point, c: Point, d: Point) {
  require spans_overlap(a.x, b.x, c.x, d.x), spans_overlap(a.y, b.y, c.y, d.y)
  require turn(a, b, c) == 0, turn(a, b, d) == 0, turn(c, d, a) == 0, turn(c, d, b) == 0
  claim is_within_box(c, a, b) or is_within_box(d, a, b) or is_within_box(a, c, d)

  in_line_signs(a, b, c)
}

proof fn in_line_signs(a: Point, b: Point, point: Point) {
  require turn(a, b, point) == 0
  claim (b.x - a.x).sign() * (point.y - a.y).sign() == (b.y - a.y).sign() * (point.x - a.x).sign()
}
