import ../testing/samples { at, north_south, west_east }
import ./geometry { X, Y }
import ./shaping { pull }

// Pressure that rises by 2 hPa in 100 km toward the east.
const steady = Wind { toward: 345, knots: 26 }

fn blowing(name: Str, x: X, y: Y, tenths: Int, wind: Wind) -> Report {
  Report { name, at: at(x, y), tenths, wind }
}

// These rise by 8 hPa in 400 km, so 1004 is 150 km from West.
fn pair(west_wind: Wind, east_wind: Wind) -> Network {
  Network([
    blowing("West", 1000, 1000, 10010, west_wind),
    blowing("East", 1400, 1000, 10090, east_wind),
  ])
}

// For each tip, the stations and the badness of each place.
fn summary(network: Network, line: Isobar) -> List<Text> {
  tips_for(network, line).map(tip => {
    tip.places.map(place => "{place.first().name} {place.second().name} {place.badness}").join(", ")
  })
}

test "a line is too near a station once it's more than 1 hPa out" {
  network = pair(steady, steady)
  expect summary(network, north_south(1004, each(1100, 1150, 1200))) == []
  expect summary(network, north_south(1004, 1099)) == ["West East 1020000"]
  expect summary(network, north_south(1004, 1201)) == ["East West 1020000"]
  expect tips_for(network, north_south(1004, 1300))[0].worst().at == at(1300, 1000)
}

test "the winds can excuse a line, but can't give it a tip by themselves" {
  // Here the pressure rises fast at first. The cubic is 1004.14 at 1080 and 1006.1 at 1150.
  network = pair(Wind { ..steady, knots: 65 }, Wind {})
  expect summary(network, north_south(1004, each(1080, 1150))) == []
}

test "the smaller miss is how bad it is" {
  // Three quarters of the way across, the straight estimate is 1007. With no wind the cubic is
  // 1007.75, and with twice the steady wind it's 1006.25.
  strong = Wind { ..steady, knots: 52 }
  expect summary(pair(Wind {}, Wind {}), north_south(1004, 1300)) == ["East West 3000000"]
  expect summary(pair(strong, strong), north_south(1004, 1300)) == ["East West 2250000"]
}

test "there's no tip where the two estimates miss on opposite sides" {
  // The straight estimate is 1002.6, and the cubic is 1006.184.
  expect summary(pair(Wind { ..steady, knots: 117 }, steady), north_south(1004, 1080)) == []
}

test "the worst place comes first, and ties go by the names as they're said" {
  network = Network([
    blowing("Wick", 1000, 300, 10010, steady),
    blowing("Pell", 1400, 300, 10090, steady),
    blowing("Brae", 1200, 1000, 10005, steady),
    blowing("Zell", 1600, 1000, 10045, Wind {}),
    blowing("Unst", 1000, 1700, 10010, steady),
    blowing("Holt", 1400, 1700, 10090, steady),
    blowing("Lund", 1000, 2400, 10020, steady),
    blowing("Varn", 1400, 2400, 10100, steady),
  ])

  // At Brae, the straight estimate is 1001.5, and the cubic is 1002.25.
  expect summary(network, north_south(1004, 1300))
    == ["Varn Lund 4000000, Holt Unst 3000000, Pell Wick 3000000, Brae Zell 1750000"]
}

test "a tie at one station goes by the other" {
  network = Network([
    blowing("Wick", 1000, 1000, 10010, Wind {}),
    blowing("Pell", 1400, 700, 10090, Wind {}),
    blowing("Holt", 1400, 1300, 10090, Wind {}),
  ])

  expect summary(network, north_south(1004, 1040)) == ["Wick Holt 2200000, Wick Pell 2200000"]
}

// The isobar that this implies is so many degrees clockwise of north.
fn off_north(degrees: Int, knots: Int = 15) -> Wind {
  Wind { toward: (degrees - 15).floor_mod(360), knots }
}

const well_spaced = north_south(1004, 1150)

test "a line cuts across the wind once it's more than 35° off both, whichever way it's drawn" {
  line = each(well_spaced, Isobar { level: 1004, points: well_spaced.points.reversed() })
  (side, back) = (each(1, -1), each(0, 180))
  (barely, past, far) = (35 * side + back, 36 * side + back, 80 * side + back)
  expect summary(pair(off_north(barely), off_north(far)), line) == []
  expect summary(pair(off_north(far), off_north(barely)), line) == []
  expect summary(pair(off_north(past), off_north(far)), line) == ["West East 36000000"]
  expect summary(pair(off_north(far), off_north(past)), line) == ["West East 36000000"]
}

test "both winds have to be 15 knots or more" {
  (enough, light) = (off_north(90, knots: 15), off_north(90, knots: 14))
  expect summary(pair(enough, enough), well_spaced) == ["West East 90000000"]
  expect summary(each(pair(enough, light), pair(light, enough)), well_spaced) == []
}

test "the winds have to be at most 60° apart, and opposite ones aren't alike" {
  expect summary(pair(off_north(50), off_north(110)), well_spaced) == ["West East 50000000"]
  expect summary(pair(off_north(50), off_north(each(111, 230))), well_spaced) == []
}

test "winds on either side of north are alike" {
  network = Network([
    blowing("South", 1000, 1400, 10020, Wind { toward: 350, knots: 15 }),
    blowing("North", 1000, 1000, 10060, Wind { toward: 10, knots: 15 }),
  ])

  expect summary(network, west_east(1004, 1200)) == ["South North 65000000"]
}

fn ring_round_west(half_height: Int) -> Isobar {
  (north, south) = (1000 - half_height, 1000 + half_height)
  Isobar {
    level: 1004,
    points: [at(990, north), at(1110, north), at(1110, south), at(990, south), at(990, north)],
  }
}

test "a line has to be 400 km long to be held to the wind" {
  network = pair(off_north(90), off_north(90))
  expect summary(network, ring_round_west(40)) == ["West East 90000000"]
  expect summary(network, ring_round_west(39)) == []
}

test "the turn is the shorter one, to midway between the implied isobars" {
  line = each(well_spaced, Isobar { level: 1004, points: well_spaced.points.reversed() })
  (first, second, wanted) = each((40, 60, 50), (-60, -40, -50), (80, 120, -80))
  place = tips_for(pair(off_north(first), off_north(second)), line)[0].worst()
  expect place.remedy is :turn(_, degrees) and degrees == wanted
}

test "spacing comes first, and the wind's tip names the lower station first" {
  expect summary(pair(off_north(90), off_north(90)), north_south(1004, 1300))
    == ["East West 3000000", "West East 90000000"]
}

fn respaced_in(network: Network, line: Isobar) -> Isobar {
  respaced(line, tips_for(network, line)[0].worst())
}

// This has a point on the way between the pair, so that it's held just there.
fn upright(level: Level, x: X) -> Isobar {
  Isobar { level, points: [at(x, 0), at(x, 1000), at(x, 2800)] }
}

test "between 1007 and 1011, a 1008 line is pulled a quarter of the way across, whatever the wind" {
  wind = each(Wind {}, steady)
  network =
    Network([blowing("West", 1000, 1000, 10070, wind), blowing("East", 1400, 1000, 10110, wind)])

  moved = respaced_in(network, upright(1008, 1350))
  expect moved.points.has(at(1100, 1000))
  expect moved == pull(upright(1008, 1350), at(1350, 1000), at(1100, 1000))
}

test "a line is respaced to the same point from either side, whichever way it's drawn" {
  line = upright(1004, each(1020, 1380))
  drawn = each(line, Isobar { ..line, points: line.points.reversed() })
  expect respaced_in(pair(steady, steady), drawn).points.has(at(1150, 1000))
}

test "a line is taken where it crosses, even if it has a nearer point somewhere else" {
  // It comes back to (1315, 1010), which is nearer to the crossing than (1300, 970) is.
  points = [
    at(1300, 0), at(1300, 970), at(1300, 1030), at(1300, 1800), at(1315, 1800), at(1315, 1010),
    at(1700, 1010), at(1700, 2800),
  ].list()

  hooked = Isobar { level: 1004, points: each(points, points.reversed()) }
  moved = respaced_in(pair(steady, steady), hooked)

  // One end of the segment is held, and the other lags by 6 km.
  ends = moved.points.filter(point => point.y == 970 or point.y == 1030)
  expect ends.map(end => end.x).sorted() == [1150, 1156]
  expect moved.points.has(at(1315, 1010))
}
