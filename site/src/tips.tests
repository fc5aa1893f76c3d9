import test_tabs { BrowserTab, css, open_tab }
import ./rules/samples { at }
import ./student { choose_level, draw_ring, hold_and_move, stroke, verdicts }

with test_tabs

const fits = "Fits the reports on either side."
const near_varn = "Too near Varn (996.8). Move it toward Halden (1001.4)."

const across_the_wind =
  "Cuts across the wind between Corvik and Ranna. Turn it to follow their arrows."

// The first three are 1000 rings on the first chart, and the last is a 1004 ring.
const west_arc = [
  at(3000, 1790), at(2600, 1860), at(2200, 1790), at(2080, 1500), at(2170, 1230), at(2400, 1020),
  at(2650, 970),
].list()

const well_spaced = west_arc + [at(3000, 1080), at(3230, 1330), at(3260, 1560)]
const tight = west_arc + [at(3000, 1080), at(3080, 1300), at(3100, 1520)]
const tighter = west_arc + [at(2930, 1170), at(3050, 1300), at(3060, 1520)]

const kinked = [
  at(2400, 770), at(2880, 760), at(3320, 1020), at(3600, 1440), at(3520, 1820), at(3150, 1950),
  at(3000, 1900), at(3000, 2130), at(2750, 2110), at(2320, 2080), at(1950, 1960), at(1870, 1560),
  at(2070, 1040),
].list()

fn tips(tab: BrowserTab) -> List<Text> { tab.texts(css(".line .tip .words")) }

test "a line that shares out its gaps has no tip" {
  tab = open_tab("/")
  draw_ring(tab, 1000, well_spaced)
  expect verdicts(tab) == [fits] and tips(tab) == []
}

test "a tip outlasts a reload, goes during a nudge, and comes back with Undo" {
  tab = open_tab("/")
  draw_ring(tab, 1000, tight)
  expect verdicts(tab) == [fits] and tips(tab) == [near_varn]
  tab.reload()
  expect tips(tab) == [near_varn]
  tab.click("Nudge")
  hold_and_move(tab, [at(3095, 1420), at(3250, 1480)])
  expect tips(tab) == []
  tab.pointer_up()
  expect verdicts(tab) == [fits] and tips(tab) == []
  tab.click("Undo")
  expect tips(tab) == [near_varn]
}

test "a tip counts the other places like it" {
  tab = open_tab("/")
  draw_ring(tab, 1000, tighter)
  expect tips(tab) == ["{near_varn} 1 more place like it."]
}

test "a line that cuts across the wind is told so, whichever way it's drawn" {
  tab = open_tab("/")
  draw_ring(tab, 1004, each(kinked, kinked.reversed()))
  expect verdicts(tab) == [fits] and tips(tab) == [across_the_wind]
}

test "a mislabeled line has no tip until it's relabeled" {
  tab = open_tab("/")
  draw_ring(tab, 1004, tight)
  expect verdicts(tab) == ["The reports on either side make this a 1000 line."] and tips(tab) == []
  tab.type("Label of line 1", "1000")
  expect tips(tab) == [near_varn]
}

test "a line loses its tip while another line gets it faulted" {
  tab = open_tab("/")
  draw_ring(tab, 1000, tight)
  draw_ring(tab, 1000, well_spaced)
  expect tab.count(css(".line.faulted")) == 2 and tips(tab) == []
  tab.click("Erase line 2")
  expect tips(tab) == [near_varn]
}

test "each tip is under its own line, and an unfinished line has none" {
  tab = open_tab("/")
  draw_ring(tab, 1004, kinked)
  choose_level(tab, 1000)
  stroke(tab, tight)
  expect tab.count(css(".draft")) == 1 and tips(tab) == [across_the_wind]
  stroke(tab, [tight[tight.size - 1], tight[0]])
  expect tab.texts(css(".line p, .line .words")) == [fits, near_varn, fits, across_the_wind]
}
