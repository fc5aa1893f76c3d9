import ../testing/samples { north_south, ring, station, west_east }

const pair = [station("West", 1000, 1400, 10020), station("East", 3000, 1400, 10060)]

test "a line is accepted anywhere between the stations that call for it" {
  expect accepts(pair, [north_south(1004, each(1001, 2000, 2999))])
  expect accepts(pair, [ring(1004, each(1000, 3000), 1400, 200)])
}

test "a line that's missing, misplaced, mislabeled or doubled isn't accepted" {
  expect not accepts(pair, [])
  expect not accepts(pair, [north_south(1004, 999)])
  expect not accepts(pair, [north_south(1008, 2000)])
  expect not accepts(pair, [north_south(1004, 1900), north_south(1004, 2100)])
}

test "a line that no station rules out is accepted, unless it skips a level" {
  needed = north_south(1004, 2000)
  expect accepts(pair, [needed, ring(1008, 3000, 500, 100)])
  expect accepts(pair, [needed, ring(1008, 3000, 500, 100), ring(1012, 3000, 500, 50)])
  expect not accepts(pair, [needed, ring(1012, 3000, 500, 50)])
  expect not accepts(pair, [needed, ring(1008, 1000, 500, 100)])
}

test "lines have to come in order between two stations" {
  steep = [station("West", 1000, 1400, 10020), station("East", 3000, 1400, 10100)]
  expect accepts(steep, [north_south(1004, 1500), north_south(1008, 2500)])
  expect not accepts(steep, [north_south(1008, 1500), north_south(1004, 2500)])
}

test "a reading that's exactly on a level may be on either side of it" {
  expect accepts(pair + [station("Middle", 2000, 1400, 10040)], [
    north_south(1004, each(1500, 2500)),
  ])
}

test "two lines of one pressure may cross at a col" {
  col = [
    station("A", 1000, 700, 10020),
    station("B", 3000, 700, 10060),
    station("C", 1000, 2100, 10060),
    station("D", 3000, 2100, 10020),
  ]

  expect accepts(col, [north_south(1004, 2000), west_east(1004, 1400)])
}

type Band = Int where 0 <= it <= 3
type Stop = reading(Band) | line(Band)
type Layout = upright | level | nested

// A model with no geometry in it. Someone walks past the stops in order, and knows which two levels
// the pressure is between. Band n is from level n up to level n + 1.
fn can_walk(stops: [Stop], first_band: Int) -> Bool {
  var band = first_band
  for stop in stops {
    match stop {
      :reading(read) => if read != band { return false }
      :line(crossed) if crossed == band => band -= 1
      :line(crossed) if crossed == band + 1 => band += 1
      :line(_) => return false
    }
  }

  true
}

test "a row of stations and lines is accepted just when it can be walked" (
  all_stops: List<Stop>,
  layout: Layout,
) {
  for count in 0..=min(all_stops.size, 8) {
    stops = all_stops[..count]
    var reports = List<Report>(), lines = List<Isobar>()
    for i, stop in stops {
      offset = 100 + 100 * i
      match stop {
        :reading(band) => reports.push(station("", 1000 + offset, 1000 + offset, 10020 + 40 * band))
        :line(band) => lines.push(match layout {
          :upright => north_south(1000 + 4 * band, 1000 + offset)
          :level => west_east(1000 + 4 * band, 1000 + offset)
          :nested => ring(1000 + 4 * band, 1000, 1000, offset)
        })
      }
    }

    expect accepts(reports, lines) == [-1, 0, 1, 2, 3].any(band => can_walk(stops, band))
  }
}
