import test_tabs { css, open_tab }
import ./testing/a1 { down_the_chart, true_line }
import ./testing/samples { at }
import ./testing/screen { advice, drawn, fits, labels, unfinished, verdicts }
import ./testing/student { choose_level, click_at, stroke, trace_line }

with test_tabs

test "a mislabeled line is told its value, and can be relabeled" {
  tab = open_tab("/")
  trace_line(tab, true_line(1000))
  trace_line(tab, true_line(1004))
  tab.type("Label of line 1", "996")
  expect verdicts(tab) == [fits, "The reports on either side make this a 1000 line."]
  expect labels(tab) == ["996", "1004"] and tab.texts(css(".isobar.faulted .label")) == ["996"]
  tab.type("Label of line 1", "1000")
  expect verdicts(tab) == [fits, fits]
}

test "a line that crosses another of its level keeps its label" {
  tab = open_tab("/")
  stroke(tab, down_the_chart)
  stroke(tab, [at(0, 1000), at(4000, 1000)])
  tab.type("Label of line 2", "1012")
  expect advice(tab) == "That line crosses a 1008 line, so it can't become 1012."
  expect labels(tab) == ["1008", "1008"] and tab.value("Label of line 2") == "1008"
}

test "nudging a line over a station rings that station, and Undo takes back the whole nudge" {
  tab = open_tab("/")
  trace_line(tab, true_line(996))
  east_side = true_line(996).points.max_by(point => point.x) else panic("an empty line")
  tab.click("Nudge")
  stroke(tab, [east_side, at(east_side.x + 100, east_side.y), at(east_side.x + 200, east_side.y)])
  expect verdicts(tab)
    == ["Passes on the wrong side of Varn (996.8). Move it, or draw another 996 line there."]
  expect tab.texts(css(".station:has(.objection) .name")) == ["Varn"]
  tab.click("Undo")
  expect verdicts(tab) == [fits] and tab.count(css(".objection")) == 0
}

test "a line can't be nudged across another" {
  tab = open_tab("/")
  stroke(tab, down_the_chart)
  choose_level(tab, 1004)
  stroke(tab, [at(1400, 0), at(1400, 2800)])
  tab.click("Nudge")
  stroke(tab, [at(1400, 1400), at(1200, 1400), at(900, 1400)])
  expect advice(tab) == "A 1004 line can't be pulled across the 1008 line."
  drawn = tab.attribute(css(".isobar + .isobar .stroke"), "d") else ""
  expect drawn.contains("L1200 ") and not drawn.contains("L900 ")
}

test "a line can't be nudged across an unfinished one, and neither changes" {
  tab = open_tab("/")
  stroke(tab, down_the_chart)
  choose_level(tab, 1004)
  stroke(tab, [at(1300, 1000), at(1300, 1800)])
  before = drawn(tab)
  tab.click("Nudge")
  stroke(tab, [at(1000, 1400), at(1500, 1400)])
  expect advice(tab) == "A 1008 line can't be pulled across the 1004 line."
  expect drawn(tab) == before and unfinished(tab) == "M1300 1000L1300 1800"
}

test "a line can still be nudged after its end has been flattened against the edge" {
  tab = open_tab("/")
  stroke(tab, [at(2000, 0), at(2000, 1400), at(2000, 2800)])
  tab.click("Nudge")
  stroke(tab, [at(2000, 2400), at(2600, 2400)])
  stroke(tab, [at(2550, 2400), at(3050, 2600)])
  stroke(tab, [at(2000, 500), at(2300, 500)])
  expect (tab.attribute(css(".isobar .stroke"), "d") else "").contains("L2300 ")
}

test "the eraser takes the line that's clicked, and the list's button takes its own" {
  tab = open_tab("/")
  for level in [996, 1000, 1004] { trace_line(tab, true_line(level)) }

  tab.click("Eraser")
  click_at(tab, at(200, 2600))
  expect advice(tab) == "There's nothing here to erase."
  click_at(tab, true_line(1000).points[5])
  expect labels(tab) == ["996", "1004"]
  tab.click("Erase line 1")
  expect labels(tab) == ["1004"]
}

test "the eraser takes an unfinished line, and not the finished one beside it" {
  tab = open_tab("/")
  stroke(tab, down_the_chart)
  stroke(tab, [at(1100, 0), at(1100, 1000)])
  tab.click("Eraser")
  click_at(tab, at(1100, 500))
  expect labels(tab) == ["1008"] and tab.count(css(".draft")) == 0
}

test "Nudge and the eraser each reach a line from 110 km, and no further" {
  tab = open_tab("/")
  stroke(tab, down_the_chart)
  tab.click("Nudge")
  click_at(tab, at(1111, 0))
  expect advice(tab) == "There's no line here. Press on one, and drag it."
  click_at(tab, at(1110, 0))
  expect advice(tab)
    == "1008 hPa. Can't be here: Selby (1009.1) and Aldby (1011.0) are both above 1008."

  tab.click("Eraser")
  click_at(tab, at(1111, 0))
  expect advice(tab) == "There's nothing here to erase." and labels(tab) == ["1008"]
  click_at(tab, at(1110, 0))
  expect advice(tab) == "Erased a 1008 line." and labels(tab) == []
}

test "pointing at a row lights up its line" {
  tab = open_tab("/")
  for level in [996, 1000] { trace_line(tab, true_line(level)) }

  tab.hover("Erase line 1")
  expect tab.texts(css(".isobar:has(.halo) .label")) == ["996"]
}
