// A double click at the end of a line.
import test_tabs { BrowserTab, css, open_tab }
import ./rules/geometry { Point }
import ./rules/samples { at }
import ./student { advice, choose_level, click_at, labels }
import ./tips { fits }

with test_tabs

const edge_to_edge =
  [at(650, 0), at(1900, 400), at(1750, 1300), at(1480, 2300), at(2000, 2480), at(4000, 2300)].list()

const round_the_low = [
  at(3000, 1790), at(2600, 1860), at(2200, 1790), at(2080, 1500), at(2170, 1230), at(2400, 1020),
  at(2650, 970), at(3000, 1080), at(3080, 1300), at(3340, 1730), at(3000, 1790),
].list()

fn click_out(tab: BrowserTab, points: [Point]) {
  for point in points { click_at(tab, point) }
}

fn unfinished(tab: BrowserTab) -> Text? {
  if tab.count(css(".draft")) == 0 { none } else { tab.attribute(css(".draft .stroke"), "d") }
}

test "a double click at the end of a line leaves its verdict, and doesn't jam the next line" {
  tab = open_tab("/")
  click_out(tab, edge_to_edge + [at(4000, 2300)])
  expect labels(tab) == ["1008"] and unfinished(tab) is none and advice(tab) == "1008 hPa. {fits}"
  choose_level(tab, 1004)
  click_out(tab, [at(3500, 1900), at(3400, 2000)])
  expect unfinished(tab) == "M3500 1900L3400 2000"
  expect tab.texts(css(".levels [aria-pressed=true]")) == ["1004"]
}

test "after a double click has closed a ring, one Undo takes back what it would after one click" {
  tab = open_tab("/")
  choose_level(tab, 1000)
  click_out(tab, round_the_low + [at(3000, 1790)])
  expect labels(tab) == ["1000"] and unfinished(tab) is none
  tab.click("Undo")
  expect labels(tab) == [] and (unfinished(tab) else "").ends_with("L3080 1300L3340 1730")
}
