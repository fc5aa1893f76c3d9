import ../testing/samples { at, north_south, ring, station }
import ./draft { Draft }

fn work_with(lines: [Isobar]) -> Analysis {
  var work = Analysis()
  for line in lines {
    work.finish(line) catch _ { panic("the lines cross") }
  }

  work
}

const wick = station("Wick", 1200, 500, 10060)
const holt = station("Holt", 1400, 2000, 10060)
const here = north_south(1004, 1000)
const there = north_south(1004, 1500)

test "a meeting is named first, then the first station alphabetically, and then a line" {
  (met, passed) = (ring(1008, 1500, 1400, 50), ring(1012, 1200, 1400, 50))
  expect with_line_moved(work_with([here, passed, met]), 0, there, [
    wick,
    holt,
  ]) fails Obstacle.meets_line(1008)
  expect with_line_moved(work_with([here, passed]), 0, there, [
    wick,
    holt,
  ]) fails Obstacle.past_station(holt)
  expect with_line_moved(work_with([here, passed]), 0, there, []) fails Obstacle.past_line(1012)
}

test "a small ring isn't carried clean across a line, unless that has its own pressure" {
  (small, moved) = (ring(1008, 900, 1400, 50), ring(1008, 1100, 1400, 50))
  expect with_line_moved(work_with([small, here]), 0, moved, []) fails Obstacle.past_line(1004)
  own = north_south(1008, 1000)
  expect with_line_moved(work_with([small, own]), 0, moved, []).lines.all == [moved, own]
}

test "an unfinished line of another pressure is in the way from its second point on" {
  var work = work_with([here])
  work.sketch(Draft { level: 1008, points: [at(1200, 0), at(1200, 900)] })
  expect with_line_moved(work, 0, there, []) fails Obstacle.past_line(1008)
  work.sketch(
    each(
      Draft { level: 1008, points: [at(1200, 900)] },
      Draft { level: 1004, points: [at(1200, 0), at(1200, 900)] },
    )
  )
  expect with_line_moved(work, 0, there, []).lines.all == [there]
}
