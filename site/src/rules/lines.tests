import ../testing/samples { north_south, ring, west_east }

test "a line that would cross one of another pressure is refused" {
  var lines = Lines.of([north_south(1000, 500)])
  expect lines.add(west_east(1004, 500)) fails Crossing { level: 1000 }
  expect lines.add(ring(1004, 600, 600, 100)) fails Crossing { level: 1000 }
  lines.add(ring(1004, 601, 600, 100))
  expect lines.all.map(line => line.level) == [1000, 1004]
}

test "lines of one pressure may cross, but then neither can be relabeled" {
  var lines = Lines.of([north_south(1000, 500), west_east(1000, 500)])
  expect lines.replace(1, west_east(1004, 500)) fails Crossing { level: 1000 }
  lines.remove(0)
  lines.replace(0, west_east(1004, 500))
  expect lines.all == [west_east(1004, 500)]
}
