import fnv
import math
import ../desk/wording { explain }
import ../rules/belief { believed_level }
import ../rules/centers { centers_of }
import ../rules/geometry { Point, height, width }
import ../rules/isobar { highest_level, lowest_level }
import ../rules/lines { Lines }
import ../rules/shaping { pull }
import ../testing/charts { chart_called, sample_chart, wrong_letter }
import ../testing/samples { at, ring }
import ./code { Difficulty, chart_count }

test "a code always gives the same chart, and another code gives another" {
  code = Code { difficulty: :changeable, number: 7 }
  expect Chart(code) == Chart(code)
  expect Chart(code).survey != Chart(Code { ..code, number: 8 }).survey
}

test "a typical chart has at least forty sound reports" {
  expect sample_chart().survey.sound.reports.size >= 40
}

test "two highs that have merged don't count as two centers" {
  // One of the proposals for this chart has a single ridge, with two stations tied on top of it.
  centers = chart_called("C1").survey.review([], []).centers
  for center in centers {
    expect centers.count(other => other.report.at.is_within(500, center.report.at)) == 1
  }
}

test "the true lines could be penciled in, and none is faulted on the way" {
  chart = sample_chart()
  var order = chart.true_lines, rng = random.new(1), lines = Lines()
  rng.shuffle(edit order)
  for line in order {
    lines.add(line)
    expect chart.survey.check(lines.all).all(verdict => not verdict.is_fault())
  }

  expect chart.survey.review(lines.all, chart.true_centers).missing.is_empty()
}

test "leaving out a line that passes between stations is found" {
  chart = sample_chart()
  for left_out in chart.true_lines {
    review = chart.survey.review(chart.true_lines.filter(line => line != left_out), [])
    if chart.survey.check([left_out]) == [:fits] {
      expect not review.is_accepted and not review.missing.is_empty()
      expect review.missing.all(missing => missing.level == left_out.level)
    }
  }
}

test "a line of a consistent drawing can be faulted until the rest of its level is drawn" {
  chart = chart_called("C781")

  // The true field has one 1024 ring, round Ulva and its neighbor Korsk and three more.
  round_ulva = ring(1024, 1064, 1372, 80)
  round_the_rest = Isobar {
    level: 1024,
    points: [
      at(1620, 1620), at(2350, 1720), at(2500, 2100), at(2400, 2400), at(2020, 2550),
      at(1770, 2100), at(1620, 1620),
    ],
  }

  :wrong_side([stray]) = chart.survey.check([round_ulva])[0] else panic("not on the wrong side")
  expect stray.name == "Korsk"
  expect chart.survey.check([round_ulva, round_the_rest]) == [:fits, :fits]
  others = chart.true_lines.filter(line => line.level != 1024)
  expect chart.survey.review(Lines.of(others + [round_ulva, round_the_rest]).all, []).is_accepted
}

test "a line that nothing calls for has no say in what's missing" {
  survey = chart_called("A1").survey
  (stray, needless) = (ring(1008, 2200, 1500, 600), ring(1008, 3000, 2400, 300))
  review = survey.review([stray, needless], [])
  expect review.verdicts[1] is :uncalled_for(_, _)
  expect review.missing == survey.review([stray], []).missing
}

test "a low that's marked on the high is stray, though its ring has the lowest reading nearby" {
  // The true 1016 ring goes round Denholm, at 1019.3, and Oban, which is by the edge at 1016.8.
  chart = chart_called("A575")
  on_denholm = Mark { kind: :low, at: at(3134, 805) }
  expect chart.survey.review(chart.true_lines, [on_denholm]).stray_marks == [on_denholm]
}

test "a low that's marked on the high is stray, though the lowest reading by the edge is near" {
  // Torsk reads 1030.4, and is 398 km from Harra, which is by the edge at 1026.4.
  survey = chart_called("C175").survey
  on_torsk = Mark { kind: :low, at: at(721, 1995) }
  expect survey.review([], [on_torsk]).stray_marks == [on_torsk]
}

type Radius = Int where 50 <= it <= 4000

// A square ring that stops short of the chart's edge.
fn ring_round(middle: Point, level: Level, radius: Radius) -> Isobar {
  (west, east) = (max(middle.x - radius, 1), min(middle.x + radius, width - 1))
  (north, south) = (max(middle.y - radius, 1), min(middle.y + radius, height - 1))
  Isobar {
    level,
    points: [at(west, north), at(east, north), at(east, south), at(west, south), at(west, north)],
  }
}

test "no ring, true or not, makes the wrong letter on a center right" (code: Code, radius: Radius) {
  set_time_limit(2m)
  chart = Chart(code)
  for center in chart.survey.review([], []).centers {
    wrong = wrong_letter(center)
    rings = chart.true_lines + chart.levels().map(level => ring_round(wrong.at, level, radius))
    for line in rings {
      review = chart.survey.review([line], [wrong])
      expect review.stray_marks == [wrong] and review.unmarked == review.centers
    }
  }
}

test "a ring of any level only takes away the gaps that it fills, or that its verdict names" (
  code: Code,
  middle: u8,
  radius: Radius,
) {
  set_time_limit(2m)
  survey = Chart(code).survey
  place = survey.sound.reports[Int(middle) % survey.sound.reports.size].at
  for blank in survey.review([], []).missing {
    line = ring_round(place, blank.level, radius)
    review = survey.review([line], [])
    unparted = blank.gaps.filter(gap => not line.separates(gap.lower.at, gap.higher.at))
    left = match review.verdicts[0] {
      :mislabeled(_) | :uncalled_for(_, _) => blank.gaps
      :wrong_side(named) =>
        unparted.filter(gap => not named.has(gap.lower) and not named.has(gap.higher))
      else => unparted
    }

    listed = review.missing.filter(missing => missing.level == blank.level)
    expect listed.size == min(left.size, 1)
    gaps = listed.flat_map(missing => missing.gaps)
    expect gaps.size == left.size and left.all(gap => gaps.has(gap))
  }
}

type Slip = erase | relabel(Level) | pull(Point, Point)

test "on any chart, the debrief lists something just when the drawing isn't accepted" (
  code: Code,
  slips: List<(u8, Slip)>,
) {
  set_time_limit(2m)
  chart = Chart(code)
  var lines = Lines.of(chart.true_lines)
  for (choice, slip) in slips[..min(slips.size, 3)] {
    index = Int(choice) % lines.all.size
    line = copy lines.all[index]

    // A change that would cross another line is left out, as it is on the page.
    match slip {
      :erase => lines.remove(index)
      :relabel(level) => lines.replace(index, Isobar { ..line, level }) catch _ {}
      :pull(from, toward) => lines.replace(
        index,
        pull(line, from, from.toward(toward, 0.1)),
      ) catch _ {}
    }

    review = chart.survey.review(lines.all, [])
    is_clean = review.missing.is_empty() and review.verdicts.all(verdict => not verdict.is_fault())
    expect is_clean == review.is_accepted
  }
}

// The isobars of another field that fits the sound reports. It weights each reading by its
// nearness, which makes it lumpy, with a bump at each one.
fn lumpy_lines(chart: Chart) -> List<Isobar> {
  reports = chart.survey.sound.reports
  surface = Surface.sample(point => {
    weights = reports.map(report => F64(report.at.squared_distance(point) + 1).powi(-2))
    math.dot(weights, reports.map(report => F64(report.tenths) / 10.0)) / math.sum(weights)
  })

  levels_of(surface).flat_map(level => {
    surface.contours(F64(level)).map(points => Isobar { level, points })
  })
}

test "a different field that fits the sound reports is accepted too" {
  chart = sample_chart()
  lines = lumpy_lines(chart)
  review = chart.survey.review(lines, [])
  expect lines != chart.true_lines and review.is_accepted and review.missing.is_empty()
}

test "a good line that's drawn first is never just told that it's in the wrong place" {
  set_time_limit(2m)
  for number in 1..=100 {
    chart = Chart(Code { difficulty: :stormy, number })
    for line in lumpy_lines(chart) {
      verdict = chart.survey.check([line])[0]
      if verdict.is_fault() and verdict is not :mislabeled(_) {
        expect explain(verdict, line.level).contains("Move it, or draw ")
      }
    }
  }
}

// Every report but one reads the true field, and that one is off by the promised amount.
fn expect_one_fault(chart: Chart) {
  for report in chart.survey.sound.reports {
    expect (F64(report.tenths) / 10.0).is_near(chart.field.pressure(report.at), 0.051)
    expect report.tenths % 40 != 0
  }

  faulty = chart.survey.faulty
  error = F64(faulty.tenths) - chart.field.pressure(faulty.at) * 10.0
  expect error.abs().is_near(F64(chart.code.difficulty.error), 5.5)
}

// The rules take no account of the edge itself, or of levels beyond their range, and the suspect is
// saved by its name.
fn expect_stations_in_scope(chart: Chart) {
  reports = chart.survey.plotted()
  expect 39 <= reports.size <= 55
  expect reports.all(report => report.at.distance_to_edge() >= 140)
  expect reports.all(report => lowest_level * 10 < report.tenths < highest_level * 10)
  expect Set.of(reports.map(report => report.name)).size == reports.size
}

// With the true lines, the true centers are right, and the other letter on a center is wrong.
fn expect_fair_marking(chart: Chart) {
  network = chart.survey.sound
  expect chart.true_centers.all(mark => mark.is_supported(network, chart.true_lines))
  for center in centers_of(network.reports) {
    expect not wrong_letter(center).is_supported(network, chart.true_lines)
  }
}

// The true lines get no tip and no remark.
fn expect_no_advice(chart: Chart) {
  tips = chart.survey.tips(chart.true_lines, chart.survey.check(chart.true_lines))
  expect (chart.code.name(), tips.flat_map(of_line => of_line)) == (chart.code.name(), [])
  true_tenths = chart.field.reading(chart.survey.faulty.at)
  expect believed_level(chart.survey, true_tenths, chart.true_lines) is none
}

// A chart's weather, in a form that doesn't depend on how its types are laid out.
fn weather_of(chart: Chart) -> Text {
  var text = "{chart.survey.faulty.name} is faulty."
  for report in chart.survey.plotted() {
    (at, wind) = (report.at, report.wind)
    text.add(" {report.name} {at.x} {at.y} {report.tenths} {wind.toward} {wind.knots}")
  }

  for center in chart.true_centers {
    text.add(" {center.kind.letter} {center.at.x} {center.at.y}")
  }

  for line in chart.true_lines {
    text.add(" {line.level}:")
    for point in line.points { text.add(" {point.x} {point.y}") }
  }

  text
}

// Links that were shared, and work that was saved, rely on each code keeping its weather. So if one
// of these hashes stops matching, undo the change, or give the new weather codes of its own.
table published_hash(difficulty: Difficulty) -> u64 {
  :settled    => 0x4cdb_a38c_a78b_e1dc
  :changeable => 0x3c52_bf9e_bf55_4b38
  :stormy     => 0x5a2b_99aa_b407_2f06
}

// site/test/same-charts.sh finds this test by its title, and runs it as JavaScript too.
test "every code gives the chart that it always has, with one fault and lines that can be drawn" {
  set_time_limit(10m)
  difficulty = each(Difficulty.settled, :changeable, :stormy)
  var hash = fnv.hash_64("")
  for number in 1..=chart_count {
    chart = Chart(Code { difficulty, number })
    hash = fnv.hash_64(weather_of(chart), earlier: hash)
    expect_one_fault(chart)
    expect_stations_in_scope(chart)
    expect_fair_marking(chart)
    expect_no_advice(chart)
    lines = Lines.of(chart.true_lines)
    expect lines.all.size >= 3 and chart.true_centers.size == difficulty.systems
    for line in lines.all {
      expect chart.levels().has(line.level) or chart.survey.check([line]) == [:unconfirmed]
    }
  }

  expect hash == published_hash(difficulty)
}
