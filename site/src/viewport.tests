import test_tabs { css, open_tab }
import ./testing/a1 { down_the_chart }
import ./testing/samples { at }
import ./testing/screen { labels }
import ./testing/student { hand_in_unfinished, mark, stroke }

with test_tabs

test "a mark lands under the pointer, however the chart is zoomed and panned" {
  tab = open_tab("/")
  tab.click("Zoom in")
  expect tab.attribute(css("#chart"), "viewBox") == "955 655 2090 1490"
  tab.scroll_by(css("#chart"), 100.0, 50.0)
  expect tab.attribute(css("#chart"), "viewBox") != "955 655 2090 1490"
  mark(tab, "Low", at(2500, 1700))
  expect tab.attribute(css(".mark"), "transform") == "translate(2500 1700)"
}

test "two fingers zoom without drawing, and one draws again afterward" {
  tab = open_tab("/")
  chart = css("#chart")
  tab.finger_down(chart, 1800.0, 1400.0)
  tab.finger_down(chart, 2200.0, 1400.0, finger: 2)
  tab.finger_move(chart, 2600.0, 1400.0, finger: 2)
  tab.finger_up(finger: 2)
  tab.finger_move(chart, 1800.0, 1500.0)
  tab.finger_up()
  expect tab.is_enabled("Zoom out") and tab.is_disabled("Undo")
  tab.finger_down(chart, 1800.0, 1400.0)
  tab.finger_move(chart, 2000.0, 1600.0)
  tab.finger_up()
  expect tab.count(css(".draft")) == 1
}

test "the page fits a phone, and can be drawn on there" {
  tab = open_tab("/?chart=C1")
  tab.resize(390, 800)
  stroke(tab, down_the_chart)
  expect labels(tab).size == 1 and not tab.overflows_horizontally(css("html"))
  hand_in_unfinished(tab)
  expect not tab.overflows_horizontally(css("html"))
}
