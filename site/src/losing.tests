// Work is never lost without a word.
import test_tabs { becomes_true, css, open_tab }
import ./rules/samples { at }
import ./student { draw_ring, labels, short_of_wyre, start_over, stroke }

with test_tabs

test "Start over asks first, and can still be undone" {
  tab = open_tab("/")
  draw_ring(tab, 1012, short_of_wyre)
  tab.click("Start over")
  expect tab.count(css(".isobar")) == 1
  tab.click("Keep my work")
  expect labels(tab) == ["1012"]
  tab.reload()
  expect becomes_true(2s, () => labels(tab) == ["1012"])
  start_over(tab)
  expect labels(tab).is_empty()
  tab.click("Undo")
  expect labels(tab) == ["1012"]
}

const unfinished = [at(1400, 1000), at(1400, 1300), at(1350, 1600)]

test "declining with Escape changes nothing, whatever keys were pressed at the question" {
  tab = open_tab("/")
  stroke(tab, unfinished)
  screen = tab.screen()
  tab.click("Start over")
  for key in ["]", "e", "ctrl+z", "escape"] { tab.press(key) }

  expect tab.count(css("dialog")) == 0 and tab.count(css(".draft")) == 1
  expect tab.screen() == screen
}
