import ../testing/samples { at, named, north_south, ring, slope, station, swerve }

fn levels_missing(network: Network, lines: [Isobar]) -> List<Level> {
  missing_lines(network, lines, []).map(missing => missing.level)
}

test "each level that falls between the readings is missing until it's drawn" {
  expect levels_missing(slope, []) == [1004, 1008, 1012]
  expect levels_missing(slope, [north_south(1004, 1000), north_south(1012, 3000)]) == [1008]
}

test "a missing line is placed between the stations that call for it" {
  gaps = missing_lines(slope, [], [])[1].gaps
  expect gaps.all(gap => gap.lower.name.starts_with("B") and gap.higher.name.starts_with("C"))
  gap = Pair { lower: station("", 1000, 500, 10070), higher: station("", 2000, 500, 10110) }
  expect gap.place_of(1008) == at(1250, 500)
}

test "a misplaced line isn't also called missing" {
  c2 = Blamed { level: 1008, report: named(slope.reports, "C2") }
  expect missing_lines(slope, [swerve(1008, 2000, 2700)], [c2])
      .map(missing => (missing.level, missing.gaps.size))
    == [(1004, 7), (1012, 7)]
}

test "a level that's needed twice is missing until both lines are drawn" {
  two_lows = Network([
    station("West", 500, 1400, 10020),
    station("Ridge", 2000, 1400, 10060),
    station("East", 3500, 1400, 10020),
  ])

  expect missing_lines(two_lows, [], []).map(both => (both.level, both.gaps.size)) == [(1004, 2)]
  [missing] = missing_lines(two_lows, [ring(1004, 500, 1400, 200)], []) else panic("not just one")
  expect missing.gaps.map(gap => gap.lower.name) == ["East"]
}

test "a misplaced line doesn't hide one of its level that's missing elsewhere" {
  two_lows = Network([
    station("West", 500, 1400, 10020),
    station("Beside", 1000, 1400, 10030),
    station("Ridge", 2000, 1400, 10060),
    station("Slope", 2800, 1400, 10050),
    station("East", 3500, 1400, 10020),
    station("North", 750, 700, 10060),
    station("North of the ridge", 1700, 700, 10060),
  ])

  // This ring should have gone round Beside too.
  beside = Blamed { level: 1004, report: two_lows.reports[1] }
  [missing] =
    missing_lines(two_lows, [ring(1004, 500, 1400, 200)], [beside]) else panic("not just one")
  expect missing.gaps.map(gap => (gap.lower.name, gap.higher.name)) == [("East", "Slope")]
}
