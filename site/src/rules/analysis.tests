import ./samples { at, north_south }

test "a draft and a line of another pressure keep out of each other's way" {
  var analysis = Analysis()
  analysis.finish(north_south(1000, 500))
  analysis.sketch(Draft { level: 1004, points: [at(900, 500), at(600, 500)] })
  expect analysis.sketch(Draft {
    level: 1004,
    points: [at(900, 500), at(400, 500)],
  }) fails Crossing { level: 1000 }

  expect analysis.replace_line(0, north_south(1000, 700)) fails Crossing { level: 1004 }
  analysis.replace_line(0, north_south(1004, 700))
}
