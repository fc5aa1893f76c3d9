import ./geometry { X, Y }
import ./samples { at, north_south }

// Pressure that rises by 2 hPa in 100 km toward the east.
const steady = Wind { toward: 345, knots: 26 }

fn blowing(name: Str, x: X, y: Y, tenths: Int, wind: Wind) -> Report {
  Report { name, at: at(x, y), tenths, wind }
}

// These rise by 8 hPa in 400 km, so 1004 is 150 km from West.
fn pair(west_wind: Wind, east_wind: Wind) -> Network {
  Network([
    blowing("West", 1000, 1000, 10010, west_wind),
    blowing("East", 1400, 1000, 10090, east_wind),
  ])
}

// For each tip, the stations and the badness of each place.
fn summary(network: Network, line: Isobar) -> List<Text> {
  tips_for(network, line).map(tip => {
    tip.places.map(place => "{place.first.name} {place.second.name} {place.badness}").join(", ")
  })
}

test "a line is too near a station once it's more than 1 hPa out" {
  network = pair(steady, steady)
  expect summary(network, north_south(1004, each(1100, 1150, 1200))) == []
  expect summary(network, north_south(1004, 1099)) == ["West East 1020000"]
  expect summary(network, north_south(1004, 1201)) == ["East West 1020000"]
  expect tips_for(network, north_south(1004, 1300))[0].worst().at == at(1300, 1000)
}

test "the winds can excuse a line, but can't give it a tip by themselves" {
  // Here the pressure rises fast at first. The cubic is 1004.14 at 1080 and 1006.1 at 1150.
  network = pair(Wind { ..steady, knots: 65 }, Wind {})
  expect summary(network, north_south(1004, each(1080, 1150))) == []
}

test "the smaller miss is how bad it is" {
  // Three quarters of the way across, the straight estimate is 1007. With no wind the cubic is
  // 1007.75, and with twice the steady wind it's 1006.25.
  strong = Wind { ..steady, knots: 52 }
  expect summary(pair(Wind {}, Wind {}), north_south(1004, 1300)) == ["East West 3000000"]
  expect summary(pair(strong, strong), north_south(1004, 1300)) == ["East West 2250000"]
}

test "there's no tip where the two estimates miss on opposite sides" {
  // The straight estimate is 1002.6, and the cubic is 1006.184.
  expect summary(pair(Wind { ..steady, knots: 117 }, steady), north_south(1004, 1080)) == []
}

test "the worst place comes first, and ties go by the names as they're said" {
  network = Network([
    blowing("Wick", 1000, 300, 10010, steady),
    blowing("Pell", 1400, 300, 10090, steady),
    blowing("Brae", 1200, 1000, 10005, steady),
    blowing("Zell", 1600, 1000, 10045, Wind {}),
    blowing("Unst", 1000, 1700, 10010, steady),
    blowing("Holt", 1400, 1700, 10090, steady),
    blowing("Lund", 1000, 2400, 10020, steady),
    blowing("Varn", 1400, 2400, 10100, steady),
  ])

  // At Brae, the straight estimate is 1001.5, and the cubic is 1002.25.
  expect summary(network, north_south(1004, 1300))
    == ["Varn Lund 4000000, Holt Unst 3000000, Pell Wick 3000000, Brae Zell 1750000"]
}

test "a tie at one station goes by the other" {
  network = Network([
    blowing("Wick", 1000, 1000, 10010, Wind {}),
    blowing("Pell", 1400, 700, 10090, Wind {}),
    blowing("Holt", 1400, 1300, 10090, Wind {}),
  ])

  expect summary(network, north_south(1004, 1040)) == ["Wick Holt 2200000, Wick Pell 2200000"]
}
