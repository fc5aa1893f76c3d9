import ../testing/samples { at, north_south, station }
import ./geometry { height }
import ./report { Report }

const west = station("West", 1000, 1000, 10020)
const east = station("East", 1400, 1000, 10060)

fn line_through(points: [Point]) -> Isobar { Isobar { level: 1004, points } }

fn shares(reports: [Report], line: Isobar) -> List<F64> {
  passages_of(Network(reports), line).map(passage => passage.share(line))
}

fn course_of(points: [Point]) -> F64? {
  line = line_through(points)
  passages_of(Network([west, east]), line)[0].course(line).map(degrees => degrees.round_to(6))
}

test "a share is counted from the lower station" {
  expect shares(each([west, east], [east, west]), north_south(1004, 1100)) == [0.25]
}

test "a line is judged between neighbors up to 600 km apart, on either side of its level" {
  line = north_south(1004, 1150)
  expect shares([west, station("Far", 1600, 1000, 10060)], line) == [0.25]
  expect shares([west, station("Far", 1601, 1000, 10060)], line) == []
  expect shares([west, east], north_south(each(1000, 1008), 1150)) == []

  // The third station parts the other two, which are then not neighbors.
  expect shares([west, east, station("Middle", 1200, 1000, 10050)], line) == [0.75]
}

test "a line isn't judged where it crosses the way twice, three times or not at all" {
  down_and_up = [at(1100, 0), at(1100, 1100), at(1200, 1100), at(1200, 900)]
  expect shares([west, east], line_through(down_and_up + [at(1200, 0)])) == []
  expect shares([west, east], line_through(down_and_up + [at(1300, 900), at(1300, height)])) == []
  expect shares([west, east], north_south(1004, 1500)) == []
}

test "a corner on the way is one crossing if the line goes on, and isn't if it turns back" {
  (top, bottom) = (at(1100, 0), at(1100, height))
  expect shares([west, east], line_through([top, at(1300, 1000), bottom])) == [0.75]
  expect shares([west, east], line_through([top, at(1300, 1000), at(1200, 0)])) == []
  expect shares([west, east], line_through([bottom, at(1300, 1000), at(1200, height)])) == []
}

test "a line through a station is judged on the side that it counts as passing" {
  expect shares([west, east], north_south(1004, 1000)) == [0.0]
  expect shares([west, east], north_south(1004, 1400)) == []
}

test "the course is from 100 km before the crossing to 100 km after" {
  // That's from (1200, 900) to (1250, 1050), which is 50 km east and 150 km south.
  bent = [at(1200, 0), at(1200, 1050), at(2000, 1050), at(2000, height)]
  expect course_of(bent) == 161.565051 and course_of(bent.reversed()) == -18.434949
}

test "the course goes on round a ring, wherever that begins" {
  corners = [at(1200, 980), at(1200, 1050), at(2000, 1050), at(2000, 980)]
  start = each(0..4)

  // That's from (1280, 980) to (1250, 1050).
  expect course_of(corners[start..] + corners[..start + 1]) == -156.801409
}

test "the course stops at an end" {
  network = Network([station("West", 1000, 30, 10020), station("East", 1400, 30, 10060)])
  points = [at(1200, 0), at(1200, 65), at(2000, 65), at(2000, height)]
  line = line_through(each(points, points.reversed()))

  // That's from (1200, 0) to (1265, 65).
  course = passages_of(network, line)[0].course(line) else panic("no course")
  expect course.floor_mod(180.0).is_near(135.0, 1.0e-6)
}

test "a line that loops back to the same spot has no course" {
  network = Network([station("West", 1000, 1000, 10020), station("East", 1220, 1000, 10060)])
  line = line_through([
    at(1250, 0),
    at(1250, 975),
    at(1250, 1025),
    at(1200, 1025),
    at(1200, 975),
    at(1250, 975),
    at(1250, height),
  ])

  // The loop is 200 km round, so the spots before and after are both at (1250, 1000).
  expect passages_of(network, line).map(passage => passage.course(line) is none) == [true]
}
