// Which stations a line is told that it passes on the wrong side of, on real charts. The model is
// written from the rules' words, and shares only the proved `cuts_off` with the code.
import ../desk/wording { cite, explain }
import ../rules/geometry { Point, height, width }
import ../rules/isobar { Isobar, Level }
import ../rules/report { Report }
import ../rules/shaping { pull }
import ../testing/charts { sixty_charts }
import ../testing/samples { ring }
import ./chart { Chart }

fn is_below(report: Report, level: Level) -> Bool { report.tenths < level * 10 }

// Each two neighbors, both ways round.
fn neighbors(reports: [Report]) -> List<(Report, Report)> {
  var pairs = List<(Report, Report)>()
  for a in reports {
    for b in reports {
      is_crowded = reports.any(other => {
        (p, q, o) = (a.at, b.at, other.at)
        (p.x - o.x) * (q.x - o.x) + (p.y - o.y) * (q.y - o.y) < 0
      })

      if a != b and not is_crowded { pairs.push((a, b)) }
    }
  }

  pairs
}

// The stations that are on the wrong side the better way, if one way is better on both counts.
fn wrong_the_better_way(line: Isobar, beside: [Report]) -> List<Report>? {
  ways = [true, false].map(is_high_inside => beside.filter(report => {
    is_on_high_side = line.cuts_off(report.at) == is_high_inside
    is_on_high_side == is_below(report, line.level)
  }))

  tenths = ways.map(wrong => wrong.sum(report => (report.tenths - line.level * 10).abs()))
  for way in 0..2 {
    if ways[way].size < ways[1 - way].size and tenths[way] < tenths[1 - way] { return ways[way] }
  }

  none
}

fn slid(line: Isobar, east: Int, south: Int) -> Isobar {
  Isobar {
    ..line,
    points: line.points.map(point => Point {
      x: (point.x + east).clamp(1, width - 1),
      y: (point.y + south).clamp(1, height - 1),
    }),
  }
}

// Each true ring slid in eight directions, and a ring round each station at the level below it.
fn misplaced_rings(chart: Chart) -> List<Isobar> {
  var rings = List<Isobar>()
  for line in chart.true_lines.filter(it => it.is_ring()) {
    for east in [-200, 0, 200] {
      for south in [-200, 0, 200] {
        if east != 0 or south != 0 { rings.push(slid(line, east, south)) }
      }
    }
  }

  for report in chart.survey.sound.reports {
    rings.push(ring(Level(report.tenths / 40 * 4), report.at.x, report.at.y, 100))
  }

  rings
}

fn names(reports: [Report]) -> List<Text> { reports.map(report => report.name).sorted() }

fn passes_between(lower: Report, higher: Report, level: Level) -> Text {
  side = if is_below(lower, level) { "below" } else { "above" }
  "Passes between {cite(lower)} and {cite(higher)}, which are both {side} {level}. Move it, or draw another {level} line there."
}

test "on sixty charts, stations are blamed just when one way is better, and then by that way" {
  set_time_limit(2m)
  var settled = 0, unsettled = 0
  for chart in sixty_charts() {
    reports = chart.survey.sound.reports
    pairs = neighbors(reports)
    for line in misplaced_rings(chart) {
      inside = reports.filter(report => line.cuts_off(report.at))
      parted = pairs.filter(((a, b)) => inside.has(a) != inside.has(b))
      wrongly = parted.filter(((a, b)) => is_below(a, line.level) == is_below(b, line.level))

      // A line that's right for all of them, or for none, gets another verdict.
      if wrongly.is_empty() or wrongly.size == parted.size { continue }
      verdict = chart.survey.check([line])[0]
      if verdict is :mislabeled(_) { continue }

      beside = reports.filter(report => parted.any(((a, _)) => a == report))
      if wrong_the_better_way(line, beside) is some(wrong) {
        :wrong_side(named) = verdict else panic("no station is blamed on {chart.code.name()}")
        expect names(named) == names(wrong.filter(report => wrongly.any(((a, _)) => a == report)))
        settled += 1
      } else {
        told = explain(verdict, line.level)
        expect wrongly.any(
          ((a, b)) => a.tenths <= b.tenths and told == passes_between(a, b, line.level)
        )
        unsettled += 1
      }
    }
  }

  expect settled > 1000 and unsettled > 100
}

// The line, pulled to 100 km beyond a station that's within 500 km of it.
fn pulled_over(line: Isobar, station: Point) -> Isobar? {
  from = try line.points.min_by(point => point.squared_distance(station))
  if not from.is_within(500, station) { return none }
  pull(line, from, from.toward(station, 1.0 + 100.0 / from.distance(station)))
}

test "on sixty charts, a true line that's pulled just over one station no longer fits" {
  set_time_limit(2m)
  var beyond_neighbors = 0
  for chart in sixty_charts() {
    reports = chart.survey.sound.reports
    pairs = neighbors(reports)
    for line in chart.true_lines {
      if chart.survey.check([line]) != [:fits] { continue }
      others = chart.true_lines.filter(other => other != line and other.level == line.level)
      for report in reports {
        pulled = pulled_over(line, report.at) else continue
        passed = reports.filter(other => pulled.cuts_off(other.at) != line.cuts_off(other.at))
        is_close = pulled.points.any(point => point.is_within(200, report.at))
        if passed != [report] or not is_close { continue }

        verdict = chart.survey.check([pulled] + others)[0]
        expect verdict != :fits
        is_beside = pairs.any(((a, b)) => a == report and pulled.separates(a.at, b.at))
        if not is_beside and verdict is :wrong_side(named) {
          expect named == [report]
          beyond_neighbors += 1
        }
      }
    }
  }

  expect beyond_neighbors > 20
}
