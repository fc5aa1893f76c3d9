import ../testing/samples { at, north_south, ring, station, west_east }
import ./consistency { accepts }

fn zigzag() -> Isobar {
  points = List.filled_by(101, i => at(i * 40, 1000 + 20 * (i % 2)))
  Isobar { level: 1000, points }
}

test "tidying takes out a tremble, and leaves the ends on the edge" {
  smooth = tidy(zigzag(), [], Lines())
  expect smooth.points.first() == at(0, 1000) and smooth.points.last() == at(4000, 1000)
  expect smooth.points[10..90].all(point => point.y == 1010)
}

test "tidying leaves a tremble that goes round a station" {
  place = at(2000, 1005)
  expect tidy(zigzag(), [place], Lines()).cuts_off(place) == zigzag().cuts_off(place)
  expect tidy(zigzag(), [], Lines()).cuts_off(place) != zigzag().cuts_off(place)
}

test "a ring of four clicks is rounded, unless that would take it over another line" {
  square = ring(1000, 2000, 1400, 300)
  round = tidy(square, [], Lines())
  expect round.is_ring()
  expect round.points.all(point => point.distance(at(2000, 1400)).is_near(410.0, 20.0))
  expect tidy(square, [], Lines.of([north_south(1004, 2320)])) == square
}

test "tidying smooths a line that hugs the edge" {
  hugging = Isobar {
    level: 1000,
    points: [at(0, 2000), at(2000, 2799), at(3020, 2799), at(4000, 2000)],
  }

  expect tidy(hugging, [], Lines()).points.size > 100
}

test "pulling a line moves the part that's held, and leaves what's far off" {
  pulled = pull(west_east(1000, 1000), at(2000, 1000), at(2000, 1300))
  expect pulled.points.has(at(2000, 1300))
  expect pulled.points.first() == at(0, 1000) and pulled.points.last() == at(4000, 1000)
}

test "an end that's pulled inward slides along the edge" {
  pulled = pull(west_east(1000, 1000), at(0, 1000), at(200, 1300))
  expect pulled.points.first() == at(0, 1300)
}

test "a line can be pulled anywhere, and stays closed or open" (from: Point, to: Point) {
  line = each(ring(1000, 500, 500, 300), west_east(1000, 1000), north_south(1000, 20))
  expect pull(line, from, to).is_ring() == line.is_ring()
}

test "rounding a ring doesn't take it clean over a small one of another pressure" {
  square = ring(1008, 2000, 1400, 900)
  small = ring(1004, 3020, 1400, 50)
  reports = [station("In", 2000, 1400, 10100), station("Out", 200, 200, 10060)]
  expect accepts(reports, [small, square])
  expect accepts(reports, [
    small,
    tidy(square, reports.map(report => report.at), Lines.of([small])),
  ])
}
