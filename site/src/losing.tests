// Work is never lost without a word.
import test_tabs { becomes_true, css, open_tab }
import ./rules/geometry { Point }
import ./testing/a1 { short_of_wyre }
import ./testing/charts { east_of_garvo }
import ./testing/samples { at }
import ./testing/screen { advice, carry_on, labels, unfinished }
import ./testing/student { choose_level, click_at, draw_ring, mark, start_over, stroke }

with test_tabs

test "Start over asks first, and can still be undone" {
  tab = open_tab("/")
  draw_ring(tab, 1012, short_of_wyre)
  tab.click("Start over")
  expect tab.count(css(".isobar")) == 1
  tab.click("Keep my work")
  expect labels(tab) == ["1012"]
  tab.reload()
  expect becomes_true(2s, () => labels(tab) == ["1012"])
  start_over(tab)
  expect labels(tab).is_empty()
  tab.click("Undo")
  expect labels(tab) == ["1012"]
}

const dropped = "The unfinished 1012 line was dropped. Undo brings it back."
const loose_line = [at(1400, 1000), at(1400, 1300), at(1350, 1600)]

test "declining with Escape changes nothing, whatever keys were pressed at the question" {
  tab = open_tab("/")
  stroke(tab, loose_line)
  screen = tab.screen()
  tab.click("Start over")
  for key in ["]", "e", "ctrl+z", "escape"] { tab.press(key) }

  expect tab.count(css("dialog")) == 0 and tab.count(css(".draft")) == 1
  expect tab.screen() == screen
}

test "a stroke elsewhere, or the example, says that it dropped the unfinished line" {
  tab = open_tab("/")
  choose_level(tab, 1012)
  stroke(tab, loose_line)
  stroke(tab, [at(300, 600), at(900, 600)])
  expect advice(tab).starts_with(dropped)
  tab.click("Undo")
  expect unfinished(tab) == "M1400 1000L1400 1300L1350 1600" and advice(tab).starts_with("Carry on")
  tab.click("Draw the first one for me")
  expect advice(tab).starts_with("{dropped} All along this 1008 line")
  tab.click("Undo")
  expect unfinished(tab) == "M1400 1000L1400 1300L1350 1600"
}

// Each way that a stroke can end, and what else the page then says. A 1008 line is at x = 2000.
const endings: List<(List<Point>, Text)> = [
  ([at(300, 600), at(900, 600)], "Carry on from a loose end."),
  ([at(300, 600), at(300, 0)], "Carry on from the loose end"),
  ([at(0, 60), at(120, 120), at(60, 0)], "1012 hPa. "),
  ([at(300, 300), at(900, 300), at(900, 700), at(300, 700), at(300, 380)], "1012 hPa. "),
  ([at(300, 600), at(2500, 600)], "A 1012 line can't cross"),
  ([at(300, 600), at(2500, 600), at(900, 600)], "Carry on from a loose end."),
]

test "however a stroke ends, the page says what it dropped as well, and one Undo brings that back" {
  set_time_limit(2m)
  tab = open_tab("/")
  stroke(tab, [at(2000, 0), at(2000, 2800)])
  choose_level(tab, 1012)
  stroke(tab, [at(1400, each(1000, 2800)), at(1400, 1500)])
  earlier = unfinished(tab)
  for (points, also) in endings {
    stroke(tab, points)
    expect advice(tab).starts_with("{dropped} {also}")
    tab.click("Undo")
    expect unfinished(tab) == earlier and not advice(tab).contains(dropped)
  }
}

type Deed = carry_on | button | escape | eraser | interrupted_stroke

test "nothing is said of a single point, or of a line that's kept or is dropped on purpose" {
  set_time_limit(2m)
  tab = open_tab("/")
  choose_level(tab, 1012)
  click_at(tab, at(300, 600))
  stroke(tab, loose_line)
  expect not advice(tab).contains(dropped)
  match each(Deed.carry_on, :button, :escape, :eraser, :interrupted_stroke) {
    :carry_on => stroke(tab, [loose_line[0], at(1400, 500)])
    :button => tab.click("Drop this line")
    :escape => tab.press("escape")
    :eraser => mark(tab, "Eraser", loose_line[1])
    :interrupted_stroke => {
      tab.finger_down(css("#chart"), 300.0, 600.0)
      tab.finger_move(css("#chart"), 900.0, 600.0)
      tab.cancel_touch()
    }
  }

  expect not advice(tab).contains(dropped)
}

test "the page stops offering a dropped line once one Undo wouldn't bring it back" {
  (tab, other) = (open_tab("/"), open_tab("/"))
  choose_level(tab, 1012)
  stroke(tab, loose_line)
  stroke(tab, [at(300, 600), at(900, 600)])
  expect advice(tab).contains(dropped)
  mark(if each(true, false) { tab } else { other }, "High", at(850, 1200))
  expect becomes_true(2s, () => not advice(tab).contains(dropped))
}

test "the longest advice fits below the chart, on a screen of any width" {
  set_time_limit(2m)
  tab = open_tab("/")
  tab.resize(each(360, 861, 1151, 1271), 800)
  choose_level(tab, 1012)
  stroke(tab, loose_line)
  for points in [[at(300, 600), at(900, 600)], [at(700, 0), at(700, 2800)]] {
    stroke(tab, points)
    expect advice(tab).starts_with(dropped)
    expect tab.bounding_box(css(".advice p")).height <= tab.bounding_box(css(".advice")).height
  }
}

test "a “Passes between” verdict fits there too, after a dropped line" {
  set_time_limit(2m)
  tab = open_tab("/?chart=B114")
  tab.resize(each(360, 861, 1151, 1271), 800)
  choose_level(tab, 1004)
  stroke(tab, loose_line)
  stroke(tab, east_of_garvo + [east_of_garvo[0]])
  expect advice(tab).contains("was dropped") and advice(tab).contains("Passes between")
  expect tab.bounding_box(css(".advice p")).height <= tab.bounding_box(css(".advice")).height
}
