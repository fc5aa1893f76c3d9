import test_tabs { css, open_tab, role }
import ./testing/a1 { first_chart }
import ./testing/samples { named }
import ./testing/screen { advice, fits, labels, verdicts }

with test_tabs

test "every report is plotted where its station is, the faulty one too" {
  tab = open_tab("/")
  survey = first_chart.survey
  expect tab.count(css(".station")) == survey.sound.reports.size + 1
  for report in [survey.faulty, survey.sound.reports[0], survey.sound.reports[20]] {
    station = ".station[transform='translate({report.at.x} {report.at.y})']"
    expect tab.texts(css("{station} text")) == [report.reading(), report.name]
  }
}

test "an arrow points the way that its wind blows, and a screen reader hears the report" {
  tab = open_tab("/")

  // Garvo is south of the low, so its wind is a westerly.
  garvo = ".station[aria-label^='Garvo, 998.6 hPa, wind from the west at ']"
  report = named(first_chart.survey.sound.reports, "Garvo")
  expect tab.attribute(css("{garvo} .wind"), "transform") == "rotate({report.wind.toward})"
}

test "the example is a line that fits, and is offered only on a chart with no lines" {
  tab = open_tab("/")
  tab.click("Draw the first one for me")
  expect labels(tab) == ["1008"] and verdicts(tab) == [fits]
  expect advice(tab).starts_with("All along this 1008 line")
  expect not tab.is_visible("Draw the first one for me")
  tab.click("Undo")
  expect tab.is_visible("Draw the first one for me")
}

test "the guide's sample station is the one that its words describe" {
  tab = open_tab("/")
  tab.click("Guide")
  expect tab.is_visible(role(:img, "Wick, 1009.4 hPa, wind from the west at 25 knots"))
  expect tab.has_text(role(:dialog), "Higher pressure")
  tab.click("Back to the chart")
  expect tab.count(role(:dialog)) == 0
}

test "the guide explains both kinds of tip, and shows their marks" {
  tab = open_tab("/")
  tab.click("Guide")
  expect tab.texts(css(".sample:has(.tip-mark) b")) == ["Too near.", "Cuts across the wind."]
  expect tab.texts(css(".sample:has(.course) b")) == ["Cuts across the wind."]
  expect tab.has_text(role(:dialog), "Tips are advice, and never count against you.")
  expect tab.has_text(css(".sample", showing: "Too near."), "press “Move it for me”")
}

test "nothing that's done at random makes the page panic" {
  set_time_limit(2m)
  open_tab("/").run_random_steps(80)
}
