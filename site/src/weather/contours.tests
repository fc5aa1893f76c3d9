import ../rules/isobar { is_whole }
import ../testing/samples { at }

test "a hill's contour is one ring, at the right distance from its top" {
  top = at(2000, 1400)
  [ring] = Surface.sample(point => -point.distance(top)).contours(-500.0) else panic("not one ring")
  expect ring.first() == ring.last()
  expect ring.all(point => point.distance(top).is_near(500.0, 2.0))
}

test "a slope's contour runs from edge to edge, and its outline goes round the high side" {
  slope = Surface.sample(point => F64(point.x))
  [line] = slope.contours(1010.0) else panic("not one line")
  expect is_whole(line) and line.all(point => point.x == 1010)
  [outline] = slope.outlines(1010.0) else panic("not one outline")
  expect outline.has(at(width, 0)) and outline.has(at(width, height)) and not outline.has(at(0, 0))
}

test "a valley has a contour on each side, and level ground has none" {
  valley = Surface.sample(point => F64((point.y - 1400).abs()))
  expect valley.contours(300.0).map(line => line[0].y).sorted() == [1100, 1700]
  expect valley.contours(each(-1.0, 5000.0)).is_empty()
}
