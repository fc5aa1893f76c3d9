import ../testing/samples { named, north_south, ring, slope, station, swerve, west_east }
import ./pair { Pair }

const b1_and_c1 = Pair { lower: named(slope.reports, "B1"), higher: named(slope.reports, "C1") }

fn verdicts(lines: [Isobar]) -> List<Verdict> { lines.map(line => check_line(slope, lines, line)) }

test "a right line fits, before the others are drawn" {
  expect verdicts([north_south(1012, 3000)]) == [:fits]
  expect verdicts([north_south(1004, 600), north_south(1012, 3400)]) == [:fits, :fits]
}

test "a line in the place of another level's is mislabeled, unless that's there already" {
  expect verdicts([north_south(1004, 2000)]) == [:mislabeled(1008)]
  expect verdicts([north_south(1008, 2100), north_south(1004, 2000)])
    == [:fits, :uncalled_for(b1_and_c1)]
}

test "a line that swerves round a station names it" {
  expect verdicts([swerve(1008, 2000, 2700)]) == [:wrong_side([named(slope.reports, "C2")])]
  expect verdicts([swerve(1008, 2000, 1300)]) == [:wrong_side([named(slope.reports, "B2")])]
}

test "two lines where one is needed are doubled" {
  doubled = Verdict.doubled(b1_and_c1)
  expect verdicts([north_south(1008, 1900), north_south(1008, 2100)]) == [doubled, doubled]
}

test "a ring with no station in it is unconfirmed, or out of order if it skips a level" {
  expect verdicts([ring(each(1012, 1016), 3600, 600, 50)]) == [:unconfirmed]
  expect verdicts([ring(1020, 3600, 600, 50)]) == [:out_of_order(named(slope.reports, "D1"), 1016)]
  expect verdicts([ring(1020, 3600, 600, 50), ring(1016, 3600, 600, 60)])
    == [:unconfirmed, :unconfirmed]
}

test "a ring round a lone low fits, and with no reports at all it's unconfirmed" {
  lone_low = Network([station("Low", 2000, 1400, 10020), station("Far", 500, 500, 10060)])
  line = ring(1004, 2000, 1400, 200)
  expect check_line(lone_low, [line], line) == :fits
  expect check_line(Network([]), [line], line) == :unconfirmed
}

// A 1004 ring round Middle alone, though its neighbor East is below 1004 too.
fn verdict_among(north: Int, south: Int, west: Int) -> (Verdict, List<Report>) {
  reports = [
    station("Middle", 2000, 1400, 10030),
    station("East", 2500, 1400, 10010),
    station("North", 2000, 900, north),
    station("South", 2000, 1900, south),
    station("West", 1500, 1400, west),
  ].list()

  line = ring(1004, 2000, 1400, 100)
  (check_line(Network(reports), [line], line), reports)
}

test "a station is only blamed if the other way is worse in both stations and hPa" {
  // A low inside leaves East wrong by 3 hPa. A high leaves the four others wrong by 3.1, or by 3.
  (settled, reports) = verdict_among(10047, 10047, 10047)
  expect settled == :wrong_side([reports[1]])
  expect verdict_among(10047, 10047, 10046).0
    == :parts_wrongly(Pair { lower: reports[1], higher: reports[0] })
}

const middle = north_south(1008, 2000)

// The last station is east of the middle, and so is its only neighbor.
fn with_outlier(outlier: Report) -> Network {
  Network([
    station("West", 1500, 500, 10060),
    station("East", 2500, 500, 10100),
    station("Between", 2500, 1500, 10100),
    outlier,
  ])
}

test "a line that would fit is held to a station that's at most 200 km from it" {
  (close, far) = (station("Close", 2200, 2500, 10070), station("Far", 2201, 2500, 10070))
  expect check_line(with_outlier(close), [middle], middle) == :wrong_side([close])
  expect check_line(with_outlier(far), [middle], middle) == :fits
  expect check_line(with_outlier(close), [middle, ring(1008, 2200, 2500, 50)], middle) == :fits
}

test "a right line isn't blamed for a station close by that another line has wrong" {
  (network, wrong) = (with_outlier(station("Close", 2200, 2500, 10090)), ring(1008, 2200, 2500, 50))
  expect check_line(network, [middle, wrong], middle) == :fits
  expect check_line(network, [middle, wrong], wrong) is :uncalled_for(_)
}

test "a line straight through a col doesn't fit until another crosses it there" {
  reports = [
    station("North-west", 1900, 500, 10060),
    station("North-east", 2100, 500, 10100),
    station("South-west", 1800, 2300, 10100),
    station("South-east", 2200, 2300, 10060),
  ].list()

  col = Network(reports)
  expect check_line(col, [middle], middle)
    == :parts_wrongly(Pair { lower: reports[0], higher: reports[3] })
  expect check_line(col, [middle, west_east(1008, 1400)], middle) == :fits
}
