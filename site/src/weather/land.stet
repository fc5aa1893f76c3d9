// An imaginary coast for the chart to be printed on. It has no effect on the weather.
import math { tau }
import random
import ../rules/geometry { Point }
import ./contours { Surface }

data Wave { east: F64, south: F64, phase: F64, height: F64 }

// The ground is a sum of waves that get shorter and lower, and the sea fills what's below zero.
pub fn terrain(seed: Int) -> Surface {
  var rng = random.new(seed), waves = List<Wave>()
  for i in 0..26 {
    length = 4200.0 * 0.88.powi(i)
    bearing = tau * rng.float()
    waves.push(Wave {
      east: bearing.cos() * tau / length,
      south: bearing.sin() * tau / length,
      phase: tau * rng.float(),
      height: 0.88.powi(i),
    })
  }

  Surface.sample(point => waves.sum(wave => wave.height_at(point)) - 0.2)
}

fn Wave.height_at(self, point: Point) -> F64 {
  @height * (F64(point.x) * @east + F64(point.y) * @south + @phase).sin()
}
