// What the page says of a line that strays, and of the lines that are missing beside it.
import test_tabs { BrowserTab, css, open_tab }
import ./rules/isobar { Level }
import ./rules/samples { at }
import ./student { circle, draw_ring, hand_in_unfinished }

with test_tabs

fn findings(tab: BrowserTab, level: Level) -> List<Text> {
  tags = tab.texts(css("#isobars .finding b"))
  var found = List<Text>()
  for i, text in tab.texts(css("#isobars .finding span")) {
    if tags[i] == "{level}" { found.push(text) }
  }

  found
}

fn dotted_gaps(tab: BrowserTab, level: Level) -> Int {
  tab.count(css(".missing[data-level='{level}'] .dash"))
}

test "a stray ring round Lanark doesn't hide the line that the high lacks" {
  tab = open_tab("/")
  draw_ring(tab, 1012, circle(at(1608, 925), 120.0))
  hand_in_unfinished(tab)
  expect dotted_gaps(tab, 1012) == 13
  [stray, missing] = findings(tab, 1012) else panic("not two findings")
  expect stray == "Passes on the wrong side of Lanark (1011.5)."
  expect missing.starts_with("Missing between ") and missing.ends_with(", and in 12 other gaps.")
}

test "a ring that only leaves out Wyre isn't called missing too" {
  tab = open_tab("/")
  draw_ring(tab, 1012, [
    at(1450, 900), at(1100, 620), at(600, 540), at(200, 640), at(70, 900), at(200, 1650),
    at(600, 1750), at(1000, 1520), at(1400, 1400),
  ])
  hand_in_unfinished(tab)
  expect findings(tab, 1012) == ["Passes on the wrong side of Wyre (1014.8)."]
  expect dotted_gaps(tab, 1012) == 0
}
