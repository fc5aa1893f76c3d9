// What the debrief finds in the lines that are drawn on real charts.
import math
import random
import ../desk/wording { explain }
import ../rules/geometry { Point }
import ../rules/isobar { Isobar, Level }
import ../rules/lines { Lines }
import ../rules/shaping { pull }
import ../testing/charts { chart_called, sample_chart }
import ../testing/samples { Radius, at, ring, ring_round }
import ./chart { Chart, levels_of }
import ./code { Code }
import ./contours { Surface }

test "the true lines could be penciled in, and none is faulted on the way" {
  chart = sample_chart()
  var order = chart.true_lines, rng = random.new(1), lines = Lines()
  rng.shuffle(edit order)
  for line in order {
    lines.add(line)
    expect chart.survey.check(lines.all).all(verdict => not verdict.is_fault())
  }

  expect chart.survey.review(lines.all, chart.true_centers).missing.is_empty()
}

test "leaving out a line that passes between stations is found" {
  chart = sample_chart()
  for left_out in chart.true_lines {
    review = chart.survey.review(chart.true_lines.filter(line => line != left_out), [])
    if chart.survey.check([left_out]) == [:fits] {
      expect not review.is_accepted and not review.missing.is_empty()
      expect review.missing.all(missing => missing.level == left_out.level)
    }
  }
}

test "a line of a consistent drawing can be faulted until the rest of its level is drawn" {
  chart = chart_called("C781")

  // The true field has one 1024 ring, round Ulva and its neighbor Korsk and three more.
  round_ulva = ring(1024, 1064, 1372, 80)
  round_the_rest = Isobar {
    level: 1024,
    points: [
      at(1620, 1620), at(2350, 1720), at(2500, 2100), at(2400, 2400), at(2020, 2550),
      at(1770, 2100), at(1620, 1620),
    ],
  }

  :wrong_side([blamed]) = chart.survey.check([round_ulva])[0] else panic("not on the wrong side")
  expect blamed.name == "Korsk"
  expect chart.survey.check([round_ulva, round_the_rest]) == [:fits, :fits]
  others = chart.true_lines.filter(line => line.level != 1024)
  expect chart.survey.review(Lines.of(others + [round_ulva, round_the_rest]).all, []).is_accepted
}

test "a line that nothing calls for has no say in what's missing" {
  survey = chart_called("A1").survey
  (misplaced, needless) = (ring(1008, 2200, 1500, 600), ring(1008, 3000, 2400, 300))
  review = survey.review([misplaced, needless], [])
  expect review.verdicts[1] is :uncalled_for(_)
  expect review.missing == survey.review([misplaced], []).missing
}

test "a ring of any level only takes away the gaps that it fills, or that its verdict names" (
  code: Code,
  middle: u8,
  radius: Radius,
) {
  set_time_limit(2m)
  survey = Chart(code).survey
  place = survey.sound.reports[Int(middle) % survey.sound.reports.size].at
  for blank in survey.review([], []).missing {
    line = ring_round(place, blank.level, radius)
    review = survey.review([line], [])
    unparted = blank.gaps.filter(gap => not line.separates(gap.lower.at, gap.higher.at))
    left = match review.verdicts[0] {
      :mislabeled(_) | :uncalled_for(_) => blank.gaps
      :wrong_side(named) =>
        unparted.filter(gap => not named.has(gap.lower) and not named.has(gap.higher))
      else => unparted
    }

    listed = review.missing.filter(missing => missing.level == blank.level)
    expect listed.size == min(left.size, 1)
    gaps = listed.flat_map(missing => missing.gaps)
    expect gaps.size == left.size and left.all(gap => gaps.has(gap))
  }
}

type Slip = erase | relabel(Level) | pull(Point, Point)

test "on any chart, the debrief lists something just when the drawing isn't accepted" (
  code: Code,
  slips: List<(u8, Slip)>,
) {
  set_time_limit(2m)
  chart = Chart(code)
  var lines = Lines.of(chart.true_lines)
  for (choice, slip) in slips[..min(slips.size, 3)] {
    index = Int(choice) % lines.all.size
    line = copy lines.all[index]

    // A change that would cross another line is left out, as it is on the page.
    match slip {
      :erase => lines.remove(index)
      :relabel(level) => lines.replace(index, Isobar { ..line, level }) catch _ {}
      :pull(from, toward) => lines.replace(
        index,
        pull(line, from, from.toward(toward, 0.1)),
      ) catch _ {}
    }

    review = chart.survey.review(lines.all, [])
    is_clean = review.missing.is_empty() and review.verdicts.all(verdict => not verdict.is_fault())
    expect is_clean == review.is_accepted
  }
}

// The isobars of another field that fits the sound reports. It weights each reading by its
// nearness, which makes it lumpy, with a bump at each one.
fn lumpy_lines(chart: Chart) -> List<Isobar> {
  reports = chart.survey.sound.reports
  surface = Surface.sample(point => {
    weights = reports.map(report => F64(report.at.squared_distance(point) + 1).powi(-2))
    math.dot(weights, reports.map(report => F64(report.tenths) / 10.0)) / math.sum(weights)
  })

  levels_of(surface).flat_map(level => {
    surface.contours(F64(level)).map(points => Isobar { level, points })
  })
}

test "a different field that fits the sound reports is accepted too" {
  chart = sample_chart()
  lines = lumpy_lines(chart)
  review = chart.survey.review(lines, [])
  expect lines != chart.true_lines and review.is_accepted and review.missing.is_empty()
}

test "a good line that's drawn first is never just told that it's in the wrong place" {
  set_time_limit(2m)
  for number in 1..=100 {
    chart = Chart(Code { difficulty: :stormy, number })
    for line in lumpy_lines(chart) {
      verdict = chart.survey.check([line])[0]
      if verdict.is_fault() and verdict is not :mislabeled(_) {
        expect explain(verdict, line.level).contains("Move it, or draw ")
      }
    }
  }
}
