import test_tabs { BrowserTab, css, open_tab }
import ./testing/a1 { down_the_chart }
import ./testing/samples { at }
import ./testing/screen { advice, chosen_level, fits, labels }
import ./testing/student { hand_in_unfinished, hold_and_move, point_to, stroke }

with test_tabs

fn press_times(tab: BrowserTab, key: Str, count: Int) {
  for _ in 0..count { tab.press(key) }
}

test "a ring can be drawn and marked with the keys alone" {
  tab = open_tab("/")
  tab.focus(css("#chart"))
  press_times(tab, "[", 3)
  for (key, count) in [("right", 4), ("up", 1), ("right", 3), ("down", 3), ("left", 3), ("up", 3)] {
    press_times(tab, key, count)
    tab.press("enter")
  }

  expect advice(tab) == "996 hPa. {fits}"
  for key in ["l", "right", "shift+down", "space"] { tab.press(key) }

  expect tab.attribute(css(".mark.low"), "transform") == "translate(2500 1320)"
}

test "the pressure keys stop at the ends of the scale" {
  tab = open_tab("/")
  press_times(tab, "]", 9)
  expect chosen_level(tab) == "1020"
  press_times(tab, "[", 9)
  expect chosen_level(tab) == "992"
}

test "a key that's pressed in the middle of a stroke ends the stroke" {
  tab = open_tab("/")
  hold_and_move(tab, [at(1000, 0), at(1000, 1000)])
  key = each("ctrl+z", "escape", "e")
  tab.press(key)
  point_to(tab, at(1000, 2800))
  tab.pointer_up()
  expect labels(tab).is_empty() and tab.count(css(".draft")) == Int(key == "e")
}

test "Undo's key does nothing during the debrief" {
  tab = open_tab("/")
  stroke(tab, down_the_chart)
  hand_in_unfinished(tab)
  tab.press("ctrl+z")
  expect labels(tab) == ["1008"]
  tab.click("Back to the pencil")
  tab.press("ctrl+z")
  expect labels(tab).is_empty()
  tab.press("ctrl+shift+z")
  expect labels(tab) == ["1008"]
}

test "the arrow keys pan a zoomed chart during the debrief, and Enter draws nothing" {
  tab = open_tab("/")
  hand_in_unfinished(tab)
  tab.click("Zoom in")
  tab.focus(css("#chart"))
  press_times(tab, "left", 5)
  expect tab.attribute(css("#chart"), "viewBox") == "455 655 2090 1490"
  tab.press("enter")
  tab.click("Back to the pencil")
  expect tab.is_disabled("Undo")
}

test "the keys reach the corners of a zoomed chart, whatever the page is doing" {
  set_time_limit(2m)
  tab = open_tab("/")
  if each(false, true) { hand_in_unfinished(tab) }
  tab.click("Zoom in")
  tab.focus(css("#chart"))
  for (across, down, view) in [("left", "up", "-1045 -745"), ("right", "down", "2955 2055")] {
    press_times(tab, across, 40)
    press_times(tab, down, 28)
    corner = (tab.attribute(css("#chart"), "viewBox") else "").words().list()[..2]
    expect corner.map(number => "{(number.to_float() else 0.0).round()}").join(" ") == view
  }
}
