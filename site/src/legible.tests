// Words on the chart keep off each other, as the browser measures them.
import test_tabs { BrowserTab, css, open_tab }
import ./rules/samples { at }
import ./student { hand_in_unfinished, mark }

with test_tabs

// The readings and names that something of this kind overlaps.
fn covered_by(tab: BrowserTab, selector: Str) -> List<Text> {
  (covers, words) = (tab.bounding_boxes(css(selector)), tab.texts(css(".station text")))
  expect not covers.is_empty()
  var covered = List<Text>()
  for i, box in tab.bounding_boxes(css(".station text")) {
    if covers.any(cover => cover.overlaps(box)) { covered.push(words[i]) }
  }

  covered
}

test "no red word covers a station's on A575 or A1" {
  tab = open_tab("/?chart={each("A575", "A1")}")
  hand_in_unfinished(tab)
  expect covered_by(tab, ".note") == []
}

test "Denholm's words make way for an H on A575's high" {
  tab = open_tab("/?chart=A575")
  hand_in_unfinished(tab)
  tab.click("Back to the pencil")
  mark(tab, "High", at(3300, 830))
  expect covered_by(tab, ".mark") == []
  expect tab.attribute(css(".mark"), "transform") == "translate(3300 830)"
}
