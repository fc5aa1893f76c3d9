// Work is never lost without a word.
import test_tabs { BrowserTab, becomes_true, css, open_tab }
import ./rules/samples { at }
import ./student { advice, choose_level, draw_ring, labels, short_of_wyre, start_over, stroke }

with test_tabs

test "Start over asks first, and can still be undone" {
  tab = open_tab("/")
  draw_ring(tab, 1012, short_of_wyre)
  tab.click("Start over")
  expect tab.count(css(".isobar")) == 1
  tab.click("Keep my work")
  expect labels(tab) == ["1012"]
  tab.reload()
  expect becomes_true(2s, () => labels(tab) == ["1012"])
  start_over(tab)
  expect labels(tab).is_empty()
  tab.click("Undo")
  expect labels(tab) == ["1012"]
}

const dropped = "The unfinished 1012 line was dropped. Undo brings it back."
const unfinished = [at(1400, 1000), at(1400, 1300), at(1350, 1600)]

test "declining with Escape changes nothing, whatever keys were pressed at the question" {
  tab = open_tab("/")
  stroke(tab, unfinished)
  screen = tab.screen()
  tab.click("Start over")
  for key in ["]", "e", "ctrl+z", "escape"] { tab.press(key) }

  expect tab.count(css("dialog")) == 0 and tab.count(css(".draft")) == 1
  expect tab.screen() == screen
}

fn draft_path(tab: BrowserTab) -> Text? { tab.attribute(css(".draft .stroke"), "d") }

test "a stroke elsewhere, or the example, says that it dropped the unfinished line" {
  tab = open_tab("/")
  choose_level(tab, 1012)
  stroke(tab, unfinished)
  stroke(tab, [at(300, 600), at(900, 600)])
  expect advice(tab).starts_with(dropped)
  tab.click("Undo")
  expect draft_path(tab) == "M1400 1000L1400 1300L1350 1600" and advice(tab).starts_with("Carry on")
  tab.click("Draw the first one for me")
  expect advice(tab).starts_with("{dropped} All along this 1008 line")
  tab.click("Undo")
  expect draft_path(tab) == "M1400 1000L1400 1300L1350 1600"
}
