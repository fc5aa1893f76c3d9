// The charts that the generator makes.
import fnv
import ../rules/belief { believed_level }
import ../rules/centers { centers_of }
import ../rules/isobar { highest_level, lowest_level }
import ../rules/lines { Lines }
import ../testing/charts { chart_called, sample_chart, wrong_letter }
import ./code { Difficulty, chart_count }

test "a code always gives the same chart, and another code gives another" {
  code = Code { difficulty: :changeable, number: 7 }
  expect Chart(code) == Chart(code)
  expect Chart(code).survey != Chart(Code { ..code, number: 8 }).survey
}

test "a typical chart has at least forty sound reports" {
  expect sample_chart().survey.sound.reports.size >= 40
}

test "two highs that have merged don't count as two centers" {
  // One of the proposals for this chart has a single ridge, with two stations tied on top of it.
  centers = chart_called("C1").survey.review([], []).centers
  for center in centers {
    expect centers.count(other => other.report.at.is_within(500, center.report.at)) == 1
  }
}

// Every report but one reads the true field, and that one is off by the promised amount.
fn expect_one_fault(chart: Chart) {
  for report in chart.survey.sound.reports {
    expect (F64(report.tenths) / 10.0).is_near(chart.field.pressure(report.at), 0.051)
    expect report.tenths % 40 != 0
  }

  faulty = chart.survey.faulty
  error = F64(faulty.tenths) - chart.field.pressure(faulty.at) * 10.0
  expect error.abs().is_near(F64(chart.code.difficulty.error), 5.5)
}

// The rules take no account of the edge itself, or of levels beyond their range, and the suspect is
// saved by its name.
fn expect_stations_in_scope(chart: Chart) {
  reports = chart.survey.plotted()
  expect 39 <= reports.size <= 55
  expect reports.all(report => report.at.distance_to_edge() >= 140)
  expect reports.all(report => lowest_level * 10 < report.tenths < highest_level * 10)
  expect Set.of(reports.map(report => report.name)).size == reports.size
}

// With the true lines, the true centers are right, and the other letter on a center is wrong.
fn expect_fair_marking(chart: Chart) {
  network = chart.survey.sound
  expect chart.true_centers.all(mark => mark.is_supported(network, chart.true_lines))
  for center in centers_of(network.reports) {
    expect not wrong_letter(center).is_supported(network, chart.true_lines)
  }
}

// The true lines get no tip and no remark.
fn expect_no_advice(chart: Chart) {
  tips = chart.survey.tips(chart.true_lines, chart.survey.check(chart.true_lines))
  expect (chart.code.name(), tips.flat_map(of_line => of_line)) == (chart.code.name(), [])
  true_tenths = chart.field.reading(chart.survey.faulty.at)
  expect believed_level(chart.survey, true_tenths, chart.true_lines) is none
}

// A chart's weather, in a form that doesn't depend on how its types are laid out.
fn weather_of(chart: Chart) -> Text {
  var text = "{chart.survey.faulty.name} is faulty."
  for report in chart.survey.plotted() {
    (at, wind) = (report.at, report.wind)
    text.add(" {report.name} {at.x} {at.y} {report.tenths} {wind.toward} {wind.knots}")
  }

  for center in chart.true_centers {
    text.add(" {center.kind.letter} {center.at.x} {center.at.y}")
  }

  for line in chart.true_lines {
    text.add(" {line.level}:")
    for point in line.points { text.add(" {point.x} {point.y}") }
  }

  text
}

// Links that were shared, and work that was saved, rely on each code keeping its weather. So if one
// of these hashes stops matching, undo the change, or give the new weather codes of its own.
table published_hash(difficulty: Difficulty) -> u64 {
  :settled    => 0x4cdb_a38c_a78b_e1dc
  :changeable => 0x3c52_bf9e_bf55_4b38
  :stormy     => 0x5a2b_99aa_b407_2f06
}

// Making all the charts is slow, so this one test asks everything that has to hold of each.
// site/test/same-charts.sh finds this test by its title, and runs it as JavaScript too.
test "every code gives the chart that it always has, with one fault and lines that can be drawn" {
  set_time_limit(10m)
  difficulty = each(Difficulty.settled, :changeable, :stormy)
  var hash = fnv.hash_64("")
  for number in 1..=chart_count {
    chart = Chart(Code { difficulty, number })
    hash = fnv.hash_64(weather_of(chart), earlier: hash)
    expect_one_fault(chart)
    expect_stations_in_scope(chart)
    expect_fair_marking(chart)
    expect_no_advice(chart)
    lines = Lines.of(chart.true_lines)
    expect lines.all.size >= 3 and chart.true_centers.size == difficulty.systems
    for line in lines.all {
      expect chart.levels().has(line.level) or chart.survey.check([line]) == [:unconfirmed]
    }
  }

  expect hash == published_hash(difficulty)
}
