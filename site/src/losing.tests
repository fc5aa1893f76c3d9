// Work is never lost without a word.
import test_tabs { becomes_true, css, open_tab }
import ./student { draw_ring, labels, short_of_wyre }

with test_tabs

test "Start over asks first, and can still be undone" {
  tab = open_tab("/")
  draw_ring(tab, 1012, short_of_wyre)
  tab.click("Start over")
  expect tab.count(css(".isobar")) == 1
  tab.click("Keep my work")
  expect labels(tab) == ["1012"]
  tab.reload()
  expect becomes_true(2s, () => labels(tab) == ["1012"])
  tab.click("Start over")
  tab.click("Clear the chart")
  expect labels(tab).is_empty()
  tab.click("Undo")
  expect labels(tab) == ["1012"]
}
