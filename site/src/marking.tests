import test_tabs { css, open_tab }
import ./testing/a1 { first_chart }
import ./testing/samples { at }
import ./testing/screen { advice }
import ./testing/student { click_at, mark, stroke }

with test_tabs

test "a click makes a mark, the other tool replaces it, and a second click takes it away" {
  tab = open_tab("/")
  tab.click("High")
  click_at(tab, at(700, 1200))
  click_at(tab, at(2700, 1400))
  expect tab.is_visible("You've marked 2 highs and 0 lows.")
  tab.click("Low")
  click_at(tab, at(2750, 1400))
  expect tab.is_visible("You've marked 1 high and 1 low.")
  expect tab.attribute(css(".mark.low"), "transform") == "translate(2750 1400)"
  click_at(tab, at(2750, 1400))
  expect tab.texts(css(".mark")) == ["H"]
}

test "a click that slips still makes its mark" {
  tab = open_tab("/")
  tab.click("Low")
  stroke(tab, [at(2700, 1400), at(2780, 1400)])
  expect tab.attribute(css(".mark.low"), "transform") == "translate(2700 1400)"
}

test "only one station is circled at a time, and circling it gives nothing away" {
  tab = open_tab("/")
  (faulty, sound) = (first_chart.survey.faulty, first_chart.survey.sound.reports[0])
  tab.click("Suspect")
  for report in [sound, faulty] {
    click_at(tab, report.at)
    cited = "{report.name} ({report.reading()})"
    expect advice(tab) == "Circled {cited}. The debrief will say whether you're right."
    expect tab.is_visible("You suspect {cited}.")
    expect tab.attribute(css(".suspect"), "transform") == "translate({report.at.x} {report.at.y})"
  }

  click_at(tab, at(3990, 2790))
  expect advice(tab).starts_with("There's no station here.") and tab.count(css(".suspect")) == 1
  click_at(tab, faulty.at)
  expect tab.count(css(".suspect")) == 0
}

test "the eraser takes marks and the circle too, and Undo brings them back" {
  tab = open_tab("/")
  tab.click("High")
  click_at(tab, at(700, 1200))
  tab.click("Suspect")
  click_at(tab, first_chart.survey.faulty.at)
  tab.click("Eraser")
  click_at(tab, at(720, 1200))
  click_at(tab, first_chart.survey.faulty.at)
  expect tab.count(css(".mark, .suspect")) == 0
  tab.click("Undo")
  tab.click("Undo")
  expect tab.count(css(".mark, .suspect")) == 2
}

test "the eraser takes the circle when the circle itself is clicked" {
  tab = open_tab("/")
  station = first_chart.survey.faulty.at
  mark(tab, "Suspect", station)
  mark(tab, "Eraser", at(station.x + 208, station.y - 15))
  expect tab.count(css(".suspect")) == 0
}
