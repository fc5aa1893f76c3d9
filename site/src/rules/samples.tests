// Short ways for tests to write points, reports and lines.
import ./geometry { Point, X, Y, height, width }
import ./isobar { Isobar, Level }
import ./report { Report }

pub fn at(x: X, y: Y) -> Point { Point { x, y } }

pub fn station(name: Str, x: X, y: Y, tenths: Int) -> Report { Report { name, at: at(x, y), tenths } }

pub fn north_south(level: Level, x: X) -> Isobar {
  Isobar { level, points: [at(x, 0), at(x, height / 2), at(x, height)] }
}

pub fn west_east(level: Level, y: Y) -> Isobar {
  Isobar { level, points: [at(0, y), at(width / 2, y), at(width, y)] }
}

// A square ring, whose sides are `radius` from its middle.
pub fn ring(level: Level, x: X, y: Y, radius: Int) -> Isobar {
  (west, east, north, south) = (x - radius, x + radius, y - radius, y + radius)
  Isobar {
    level,
    points: [at(west, north), at(east, north), at(east, south), at(west, south), at(west, north)],
  }
}
