// Proposes weather and stations at random. chart.stet decides whether they make a fair exercise.
import math { pi }
import random { Rng }
import ../rules/geometry { Point, height, width }
import ../rules/isobar { interval }
import ../rules/report { Report }
import ../rules/survey { Survey }
import ./code { Difficulty }
import ./field { Field, System }
import ./names { station_names }

const station_spacing = 370
const station_margin = 140
const system_margin = 620

// No reading is within this many tenths of a level, so there's always room to pass a station.
const clearance = 4

fn between(edit rng: Rng, low: F64, high: F64) -> F64 { low + (high - low) * rng.float() }

fn any_point(edit rng: Rng, margin: Int) -> Point {
  Point { x: rng.between(margin, width - margin), y: rng.between(margin, height - margin) }
}

// Lows and highs take turns, so that there's at least one of each.
pub fn invent_field(edit rng: Rng, difficulty: Difficulty) -> Field {
  var systems = List<System>()
  for i, at in spread_out(edit rng, difficulty.systems) {
    is_low = i % 2 == 0
    size = between(edit rng, 0.9, 1.15) * if is_low { 680.0 } else { 840.0 }
    stretch = between(edit rng, 1.08, 1.35)
    systems.push(System {
      at,
      strength: difficulty.depth * between(edit rng, 0.85, 1.15) * if is_low { -1.0 } else { 0.75 },
      length: size * stretch,
      breadth: size / stretch,
      bearing: between(edit rng, 0.0, pi),
      bend: between(edit rng, -0.4, 0.4),
    })
  }

  Field {
    base: between(edit rng, 1007.0, 1012.0),
    slope: between(edit rng, 0.0005, 0.003),
    systems,
  }
}

// Points that are well apart. The spacing eases with each miss, so that there's always room.
fn spread_out(edit rng: Rng, count: Int) -> List<Point> {
  var points = List<Point>(), spacing = 1700
  while points.size < count {
    point = any_point(edit rng, system_margin)
    if points.any(other => other.is_within(spacing, point)) {
      spacing -= 4
    } else {
      points.push(point)
    }
  }

  points
}

// Scatters stations over the chart, beginning with one close to each center.
pub fn invent_reports(edit rng: Rng, field: Field, centers: [Point]) -> List<Report> {
  claim every report in result { report.tenths == field.reading(report.at) }
  claim every report in result { not report.is_on_a_level() }

  var names = station_names(), reports = List<Report>()
  rng.shuffle(edit names)
  for attempt in 0..1500 {
    anywhere = any_point(edit rng, station_margin)
    at = if centers.get(attempt / 10) is some(center) {
      center.toward(anywhere, 0.07)
    } else {
      anywhere
    }

    if reports.any(other => other.at.is_within(station_spacing, at)) { continue }

    tenths = field.reading(at)
    if not (clearance <= tenths % (interval * 10) <= interval * 10 - clearance) { continue }
    reports.push(Report { name: names.pop() else break, at, tenths, wind: field.wind(at) })
  }

  reports
}

// Whether an error, up or down, is within five tenths of a hectopascal of `size`.
pub spec fn is_near_error(error: Int, size: Int) -> Bool { size - 5 <= error.abs() <= size + 5 }

// Spoils a report so that it can be found: it's away from the edge and the real centers, and it
// reads higher or lower than all of its neighbors. Its wind stays true, and so belies it.
pub fn invent_fault(edit rng: Rng, reports: [Report], centers: [Point], size: Int) -> Survey? {
  require size > 5
  claim if result is some(survey) {
    any i, victim in reports {
      survey.sound.reports == reports[..i] + reports[i + 1..]
        and survey.faulty.at == victim.at
        and is_near_error(survey.faulty.tenths - victim.tenths, size)
    }
  }

  for _ in 0..40 {
    index = rng.below(reports.size)
    error = (size + rng.between(-5, 5)) * if rng.chance(0.5) { 1 } else { -1 }
    victim = reports[index]
    is_clear = victim.at.distance_to_edge() >= 400
      and not centers.any(center => center.is_within(700, victim.at))
    neighbors = reports.sorted_by(other => other.at.squared_distance(victim.at))[1..6]
    stands_out = neighbors.all(other => (victim.tenths + error - other.tenths) * error.sign() >= 15)
    if is_clear and stands_out { return Survey(reports, index, error) }
  }

  none
}
