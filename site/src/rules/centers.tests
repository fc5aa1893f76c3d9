import ../testing/samples { at, ring, station }
import ./checks { check_line }

// A low of 1001 hPa in the middle, with the highest readings close to the edges.
const basin = Network([
  station("Low", 2000, 1400, 10010),
  station("North", 2000, 700, 10060),
  station("South", 2000, 2100, 10060),
  station("East", 2700, 1400, 10050),
  station("Far east", 3400, 1400, 10060),
  station("Edge east", 3900, 1400, 10070),
  station("Edge north", 2000, 100, 10070),
  station("Edge south", 2000, 2700, 10070),
])

fn is_sound(kind: Kind, place: Point, lines: [Isobar]) -> Bool {
  Mark { kind, at: place }.is_supported(basin, lines)
}

test "only a center that's clear of the edge has to be marked, but the others may be" {
  expect centers_of(basin.reports) == [Center { kind: :low, report: basin.reports[0] }]
  expect is_sound(:high, at(3950, 1400), [])
}

test "a mark has to be of the right kind, and near" {
  expect is_sound(:low, at(2400, 1400), [])
  expect not is_sound(:low, at(2401, 1400), [])
  expect not is_sound(:high, at(2000, 1400), [])
}

test "a wrong mark is meant for the nearest center of its kind that's at most 800 km away" {
  west = Center { kind: :low, report: station("West", 1000, 1400, 10010) }
  east = Center { kind: :low, report: station("East", 2200, 1400, 10010) }
  expect Mark { kind: :low, at: at(1601, 1400) }.meant_for([west, east]) == east
  expect Mark { kind: :low, at: at(3000, 1400) }.meant_for([west, east]) == east
  expect Mark { kind: :low, at: at(3001, 1400) }.meant_for([west, east]) is none
  expect Mark { kind: :high, at: at(1601, 1400) }.meant_for([west, east]) is none
}

test "anywhere in the innermost ring will do" {
  outer = ring(1004, 2000, 1400, 600)
  far_corner = Mark { kind: :low, at: at(1500, 900) }
  low = centers_of(basin.reports)[0]
  expect low.is_marked_by(far_corner, basin, [outer])
  expect not low.is_marked_by(far_corner, basin, [outer, ring(1000, 2200, 1400, 50)])
}

test "a ring that still needs another inside it only finds a center that's near the mark" {
  deep = Network([station("Low", 2000, 1400, 9990)] + basin.reports[1..])
  far_corner = Mark { kind: :low, at: at(1500, 900) }
  expect not far_corner.is_supported(deep, [ring(1004, 2000, 1400, 600)])
  expect far_corner.is_supported(deep, [ring(1004, 2000, 1400, 600), ring(1000, 2000, 1400, 550)])
}

test "a center of the student's own is sound if its ring is of that kind" {
  bump = [ring(1008, 3000, 600, 100)]
  expect is_sound(:high, at(3000, 600), bump)
  expect not is_sound(:low, at(3000, 600), bump)
  expect not is_sound(:high, at(3000, 600), [])
}

test "a ring with the wrong label doesn't turn a low into a high" {
  expect not is_sound(:high, at(2000, 1400), [ring(1000, 2000, 1400, 300)])
}

test "a ring that's only faulted over a station close by still makes its center" {
  dip = station("Dip", 2750, 1900, 10030)
  (network, outer) = (Network(basin.reports + [dip]), ring(1004, 2000, 1400, 600))
  expect check_line(network, [outer], outer) == :wrong_side([dip])
  expect Mark { kind: :low, at: at(1500, 900) }.is_supported(network, [outer])
}
