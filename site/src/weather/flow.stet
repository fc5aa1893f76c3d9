// Short paths that follow the wind, for showing the air in motion.
import random
import ../rules/geometry { Point, height, width }
import ./field { Field }

const spacing = 220
const steps = 12
const km_per_knot = 1.6

// Each path is as long as its wind is strong, so one that's run in a fixed time shows the speed.
pub fn streamlines(field: Field) -> List<List<Point>> {
  var rng = random.new(0), paths = List<List<Point>>()
  for y in 0..height - spacing by spacing {
    for x in 0..width - spacing by spacing {
      path = follow(field, Point { x: x + rng.below(spacing), y: y + rng.below(spacing) })
      if path.size > steps / 2 { paths.push(path) }
    }
  }

  paths
}

fn follow(field: Field, start: Point) -> List<Point> {
  var path = List<Point>(), at = start
  while path.size < steps and not at.is_on_edge() {
    wind = field.wind(at)
    if wind.is_calm() { break }
    path.push(at)
    (bearing, distance) = (F64(wind.toward).to_radians(), F64(wind.knots) * km_per_knot)
    at = Point.nearest(F64(at.x) + bearing.sin() * distance, F64(at.y) - bearing.cos() * distance)
  }

  path
}

test "where pressure rises to the south, the air flows east and a little north" {
  paths = streamlines(Field { base: 1000.0, slope: 0.01, systems: [] })
  expect paths.size > 100
  expect paths.all(path => path[1].x - path[0].x == 20 and path[1].y - path[0].y == -5)
}
