import ../testing/samples { at, north_south, west_east }

test "a draft and a line of another pressure keep out of each other's way" {
  var analysis = Analysis()
  analysis.finish(north_south(1000, 500))
  analysis.sketch(Draft { level: 1004, points: [at(900, 500), at(600, 500)] })
  expect analysis.sketch(Draft {
    level: 1004,
    points: [at(900, 500), at(400, 500)],
  }) fails Crossing { level: 1000 }

  expect analysis.replace_line(0, north_south(1000, 700)) fails Crossing { level: 1004 }
  analysis.replace_line(0, north_south(1004, 700))
}

test "saved work comes back as it was, unless it breaks a rule" {
  var analysis = Analysis()
  analysis.finish(north_south(1000, 500))
  analysis.finish(west_east(1000, 700))
  analysis.sketch(Draft { level: 1004, points: [at(900, 900)] })
  analysis.marks.push(Mark { kind: :low, at: at(5, 6) })
  analysis.suspect = "Wick"
  text = json.encode(analysis)
  expect json.try_decode<Analysis>(text) == analysis

  crossing = text.replace(`1000,"points":[{"x":0`, `1008,"points":[{"x":0`)
  short_of_the_edge = text.replace(`"y":2800`, `"y":2799`)
  expect json.try_decode<Analysis>(each(crossing, short_of_the_edge)) is none
}
