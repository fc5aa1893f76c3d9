// Short ways for tests to write points, reports and lines.
import ../rules/geometry { Point, X, Y, height, width }
import ../rules/isobar { Isobar, Level }
import ../rules/network { Network }
import ../rules/report { Report }

pub fn at(x: X, y: Y) -> Point { Point { x, y } }

pub fn station(name: Str, x: X, y: Y, tenths: Int) -> Report {
  Report { name, at: at(x, y), tenths }
}

pub fn named(reports: [Report], name: Str) -> Report {
  reports.first_where(report => report.name == name) else panic("no such station")
}

pub fn north_south(level: Level, x: X) -> Isobar {
  Isobar { level, points: [at(x, 0), at(x, height / 2), at(x, height)] }
}

pub fn west_east(level: Level, y: Y) -> Isobar {
  Isobar { level, points: [at(0, y), at(width / 2, y), at(width, y)] }
}

// A square ring, whose sides are `radius` from its middle.
pub fn ring(level: Level, x: X, y: Y, radius: Int) -> Isobar {
  (west, east, north, south) = (x - radius, x + radius, y - radius, y + radius)
  Isobar {
    level,
    points: [at(west, north), at(east, north), at(east, south), at(west, south), at(west, north)],
  }
}

pub type Radius = Int where 50 <= it <= 4000

// A square ring that stops short of the chart's edge.
pub fn ring_round(middle: Point, level: Level, radius: Radius) -> Isobar {
  (west, east) = (max(middle.x - radius, 1), min(middle.x + radius, width - 1))
  (north, south) = (max(middle.y - radius, 1), min(middle.y + radius, height - 1))
  Isobar {
    level,
    points: [at(west, north), at(east, north), at(east, south), at(west, south), at(west, north)],
  }
}

// A line from north to south that bulges out to another x at the middle row of `slope_reports`.
pub fn swerve(level: Level, x: X, to: X) -> Isobar {
  Isobar { level, points: [at(x, 0), at(x, 900), at(to, 1400), at(x, 1900), at(x, height)] }
}

// Columns A to D are at x = 500, 1500, 2500 and 3500, and read 1002, 1006, 1010 and 1014 hPa. Rows
// 1 to 3 are at y = 500, 1400 and 2300.
pub fn slope_reports() -> List<Report> {
  var reports = List<Report>()
  for column, letter in ["A", "B", "C", "D"] {
    for row in 0..3 {
      reports.push(
        station("{letter}{row + 1}", 500 + 1000 * column, 500 + 900 * row, 10020 + 40 * column)
      )
    }
  }

  reports
}

pub const slope = Network(slope_reports())

// The three lines that those reports call for.
pub const right_lines =
  [north_south(1004, 1000), north_south(1008, 2000), north_south(1012, 3000)].list()
