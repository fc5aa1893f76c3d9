// Tips on real charts, against a plain model that's written from the rules' words. It shares no
// geometry with the code that it checks.
import random
import ../rules/geometry { Point }
import ../rules/isobar { Isobar }
import ../rules/report { Report }
import ../rules/shaping { pull }
import ../rules/tips { Place, respaced, tips_for }
import ../testing/charts { sixty_charts }
import ./chart { Chart }
import ./code { Code }

// East and north, in kilometers.
data Vector { x: F64, y: F64 }

fn vector(point: Point) -> Vector { Vector { x: F64(point.x), y: -F64(point.y) } }

fn Vector.to(self, other: Vector) -> Vector { Vector { x: other.x - @x, y: other.y - @y } }

fn Vector.dot(self, other: Vector) -> F64 { @x * other.x + @y * other.y }

fn Vector.cross(self, other: Vector) -> F64 { @x * other.y - @y * other.x }

fn Vector.length(self) -> F64 { @dot(self).sqrt() }

fn Vector.degrees_from(self, other: Vector) -> F64 {
  @cross(other).abs().atan2(@dot(other)).to_degrees()
}

fn heading(degrees: Int) -> Vector {
  Vector { x: F64(degrees).to_radians().sin(), y: F64(degrees).to_radians().cos() }
}

fn implied_isobar(report: Report) -> Vector { heading(report.wind.toward + 15) }

fn slope(report: Report, way: Vector) -> F64 {
  isobar = implied_isobar(report)
  Vector { x: isobar.y, y: -isobar.x }.dot(way) * F64(report.wind.knots) / 1300.0
}

// Where the path ends up after this many kilometers.
fn walk(path: [Vector], distance: F64) -> Vector {
  var left = distance
  for i in 1..path.size {
    step = path[i - 1].to(path[i])
    if step.length() > left {
      share = left / step.length()
      return Vector { x: path[i - 1].x + step.x * share, y: path[i - 1].y + step.y * share }
    }

    left -= step.length()
  }

  path[path.size - 1]
}

data Flaw { words: Text, badness: F64 }

fn flaws_between(line: Isobar, low: Report, high: Report) -> List<Flaw> {
  // The stations stand a hair to the west, and a far finer one to the south.
  start = Vector { x: vector(low.at).x - 1.0e-6, y: vector(low.at).y - 1.0e-10 }
  (way, path) = (vector(low.at).to(vector(high.at)), line.points.map(vector))
  var hits = List<(Int, F64)>(), length = 0.0
  for i in 1..path.size {
    (step, offset) = (path[i - 1].to(path[i]), start.to(path[i - 1]))
    (t, u) = (offset.cross(step) / way.cross(step), offset.cross(way) / way.cross(step))
    if 0.0 < t < 1.0 and 0.0 < u < 1.0 { hits.push((i, t)) }
    length += step.length()
  }

  [(i, t)] = hits else return []
  (p, q, level) = (F64(low.tenths) / 10.0, F64(high.tenths) / 10.0, F64(line.level))
  straight = p * (1.0 - t) + q * t
  cubic = (2.0 * t * t * t - 3.0 * t * t + 1.0) * p
    + (t * t * t - 2.0 * t * t + t) * slope(low, way)
    + (3.0 * t * t - 2.0 * t * t * t) * q
    + (t * t * t - t * t) * slope(high, way)
  var flaws = List<Flaw>()
  miss = min((straight - level).abs(), (cubic - level).abs()).round_to(6)
  if miss > 1.0 and straight < level and cubic < level {
    flaws.push(Flaw { words: "move {low.name} {high.name}", badness: miss })
  } else if miss > 1.0 and straight > level and cubic > level {
    flaws.push(Flaw { words: "move {high.name} {low.name}", badness: miss })
  }

  crossing = Vector { x: start.x + way.x * t, y: start.y + way.y * t }
  (ahead, behind) = (path[i..].list(), path[..i].reversed())
  (onward, back) = if line.is_ring() {
    (ahead + path, behind + path.reversed())
  } else {
    (ahead, behind)
  }

  course = walk([crossing] + back, 100.0).to(walk([crossing] + onward, 100.0))
  angles = [low, high].map(report => course.degrees_from(implied_isobar(report)))
  off = angles.map(angle => min(angle, 180.0 - angle)).min() else panic("no angles")
  if low.wind.knots >= 15
      and high.wind.knots >= 15
      and heading(low.wind.toward).degrees_from(heading(high.wind.toward)) < 60.5
      and length >= 400.0
      and off > 35.0 {
    flaws.push(Flaw { words: "turn {low.name} {high.name}", badness: off })
  }

  flaws
}

fn model_flaws(reports: [Report], line: Isobar) -> List<Flaw> {
  var flaws = List<Flaw>()
  for low in reports.filter(report => report.tenths < line.level * 10) {
    for high in reports.filter(report => report.tenths > line.level * 10) {
      (a, b) = (vector(low.at), vector(high.at))
      is_crowded = reports.any(other => vector(other.at).to(a).dot(vector(other.at).to(b)) < 0.0)
      if a.to(b).length() <= 600.0 and not is_crowded { flaws += flaws_between(line, low, high) }
    }
  }

  flaws.sorted_by(flaw => (flaw.words[..4], -flaw.badness, flaw.words[..]))
}

fn words_of(place: Place) -> Text {
  "{if place.remedy is :move(_) { "move" } else { "turn" }} {place.first().name} {place.second().name}"
}

// Sharp waves are what cut across the wind, and they can cross a gap several times too.
fn wavy(line: Isobar) -> Isobar {
  var points = line.points
  for i in 1..points.size - 1 {
    (east, south) = (80.0 * (F64(i) * 0.5).sin(), 80.0 * (F64(i) * 0.4).sin())
    moved = Point.nearest(F64(points[i].x) + east, F64(points[i].y) + south)
    if not moved.is_on_edge() { points[i] = moved }
  }

  Isobar { ..line, points }
}

// The true lines, each pulled out of place at a few points, and then the same with waves in them.
fn bent_lines(chart: Chart) -> List<Isobar> {
  var rng = random.new(chart.code.seed()), lines = copy chart.true_lines
  for edit line in lines {
    for _ in 0..3 {
      from = copy line.points[rng.below(line.points.size)]
      (east, south) = (rng.between(-250, 250), rng.between(-250, 250))
      line = pull(line, from, Point.nearest(F64(from.x + east), F64(from.y + south)))
    }
  }

  lines + lines.map(wavy)
}

test "on sixty charts, bent lines get just the places that the model finds, in its order" {
  set_time_limit(2m)
  var seen = List<Flaw>()
  for chart in sixty_charts() {
    for line in bent_lines(chart) {
      places = tips_for(chart.survey.sound, line).flat_map(tip => tip.places)
      flaws = model_flaws(chart.survey.sound.reports, line)
      expect places.map(words_of) == flaws.map(flaw => flaw.words)
      for i, flaw in flaws {
        expect flaw.badness.is_near(F64(places[i].badness) / 1.0e6, 1.0e-4)
      }

      seen += flaws
    }
  }

  expect seen.count(flaw => flaw.words.starts_with("move")) > 300
  expect seen.count(flaw => flaw.words.starts_with("turn")) > 100
}

test "a tip never moves a line away from where its level really is" (code: Code) {
  set_time_limit(2m)
  chart = Chart(code)
  for line in bent_lines(chart) {
    for place in tips_for(chart.survey.sound, line).flat_map(tip => tip.places) {
      is_too_low = chart.field.pressure(place.at) < F64(line.level)
      expect place.remedy is not :move(_)
        or is_too_low == (place.first().tenths < place.second().tenths)
    }
  }
}

test "a line gets the same tips whichever way it was drawn" (code: Code) {
  set_time_limit(2m)
  chart = Chart(code)
  for line in bent_lines(chart) {
    [forth, back] = [line, Isobar { ..line, points: line.points.reversed() }].map(drawn => {
      tips_for(chart.survey.sound, drawn).map(tip => tip.places.map(words_of))
    }) else panic("not two ways")

    expect forth == back
  }
}

fn distance_to_path(spot: Vector, path: [Vector]) -> F64 {
  List
      .filled_by(path.size - 1, i => {
        (step, offset) = (path[i].to(path[i + 1]), path[i].to(spot))
        share = (offset.dot(step) / max(step.dot(step), 1.0)).clamp(0.0, 1.0)
        Vector { x: step.x * share, y: step.y * share }.to(offset).length()
      })
      .min()
    else panic("an empty path")
}

// Each station weighs as much as the other's reading is off the level.
fn balance_point(place: Place, level: Int) -> Vector {
  (a, b) = (vector(place.first().at), vector(place.second().at))
  (p, q) =
    (F64(place.second().tenths - level * 10).abs(), F64(place.first().tenths - level * 10).abs())
  Vector { x: (a.x * p + b.x * q) / (p + q), y: (a.y * p + b.y * q) / (p + q) }
}

test "on sixty charts, a line that's respaced passes where the readings put it, and loses that place" {
  set_time_limit(2m)
  var moves = 0
  for chart in sixty_charts() {
    for line in bent_lines(chart) {
      places = tips_for(chart.survey.sound, line).flat_map(tip => tip.places)
      for place in places.filter(it => it.remedy is :move(_)) {
        moved = respaced(line, place)
        expect distance_to_path(balance_point(place, line.level), moved.points.map(vector)) < 5.0
        left = tips_for(chart.survey.sound, moved).flat_map(tip => tip.places)
        expect not left.map(words_of).has(words_of(place))
        moves += 1
      }
    }
  }

  expect moves > 300
}
