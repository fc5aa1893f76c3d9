// The hidden pressure field, and the wind that it drives in the northern hemisphere.
import ../rules/geometry { Point }
import ../rules/isobar { Isobar }
import ../rules/report { Wind, inflow_degrees, knots_per_hpa_per_km }
import ../rules/shaping { subdivided }

// A high or a low, in the shape of an oval bell. A low's `strength`, in hPa, is negative. `bearing`
// is the direction of its long axis in radians, and `bend` curves that axis like a trough's.
pub data System {
  at: Point,
  strength: F64,
  length: F64,
  breadth: F64,
  bearing: F64 = 0.0,
  bend: F64 = 0.0,
}

// `base` is the pressure along the northern edge, and it rises by `slope` hPa a kilometer
// southward.
pub data Field { base: F64, slope: F64 = 0.0, systems: List<System> }

fn System.pressure(self, x: F64, y: F64) -> F64 {
  (dx, dy) = (x - F64(@at.x), y - F64(@at.y))
  (cos, sin) = (@bearing.cos(), @bearing.sin())
  along = (dx * cos + dy * sin) / @length
  across = (dy * cos - dx * sin) / @breadth + @bend * along * along
  @strength * (-along * along - across * across).exp()
}

fn Field.pressure_at(self, x: F64, y: F64) -> F64 {
  @base + @slope * y + @systems.sum(system => system.pressure(x, y))
}

pub fn Field.pressure(self, point: Point) -> F64 { @pressure_at(F64(point.x), F64(point.y)) }

// What a sound barometer would read, in tenths of a hectopascal.
pub fn Field.reading(self, point: Point) -> Int {
  (@pressure(point) * 10.0).round().to_int_clamped(0, 20_000)
}

// How far the true pressure is from the lines' labels, in hPa, on average along their length.
pub fn Field.mean_error(self, lines: [Isobar]) -> F64? {
  errors = lines.flat_map(
    line => subdivided(line.points).map(point => (@pressure(point) - F64(line.level)).abs())
  )
  if errors.is_empty() { none } else { errors.sum() / F64(errors.size) }
}

// How fast the pressure rises toward the east and toward the south, in hPa a kilometer.
fn Field.gradient(self, point: Point) -> (F64, F64) {
  (x, y) = (F64(point.x), F64(point.y))
  (
    @pressure_at(x + 0.5, y) - @pressure_at(x - 0.5, y),
    @pressure_at(x, y + 0.5) - @pressure_at(x, y - 0.5),
  )
}

// The wind keeps low pressure on its left, and is stronger where the isobars are closer.
pub fn Field.wind(self, point: Point) -> Wind {
  (east, south) = @gradient(point)
  uphill = east.atan2(-south).to_degrees()
  Wind {
    toward: (uphill - 90.0 - F64(inflow_degrees)).round().to_int_clamped().floor_mod(360),
    knots: (east.hypot(south) * knots_per_hpa_per_km).round().to_int_clamped(0, 200),
  }
}

// Where a system's pressure really peaks or bottoms out, which its neighbors shift a little.
pub fn Field.center_of(self, system: System) -> Point {
  var center = system.at
  for _ in 0..60 {
    (east, south) = @gradient(center)
    step = system.strength.sign() * 12.0 / max(east.hypot(south), 0.002)
    center = Point.nearest(F64(center.x) + east * step, F64(center.y) + south * step)
  }

  center
}
