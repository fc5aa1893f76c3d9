import test_tabs { BrowserTab, css, open_tab }
import ./rules/geometry { Point }
import ./rules/isobar { Isobar }
import ./rules/tips { Place, tips_for }
import ./testing/samples { at }
import ./testing/student {
  choose_level, draw_ring, first_chart, hand_in_unfinished, hold_and_move, mark, stroke, trace_line,
  verdicts,
}

with test_tabs

pub const fits = "Fits the reports on either side."
pub const near_varn = "Too near Varn (996.8). Move it toward Halden (1001.4)."

pub const across_the_wind =
  "Cuts across the wind between Corvik and Ranna. Turn it to follow their arrows."

// The first three are 1000 rings on the first chart, and the last is a 1004 ring.
const west_arc = [
  at(3000, 1790), at(2600, 1860), at(2200, 1790), at(2080, 1500), at(2170, 1230), at(2400, 1020),
  at(2650, 970),
].list()

const well_spaced = west_arc + [at(3000, 1080), at(3230, 1330), at(3260, 1560)]
pub const tight = west_arc + [at(3000, 1080), at(3080, 1300), at(3100, 1520)]
pub const tighter = west_arc + [at(2930, 1170), at(3050, 1300), at(3060, 1520)]

const kinked = [
  at(2400, 770), at(2880, 760), at(3320, 1020), at(3600, 1440), at(3520, 1820), at(3150, 1950),
  at(3000, 1900), at(3000, 2130), at(2750, 2110), at(2320, 2080), at(1950, 1960), at(1870, 1560),
  at(2070, 1040),
].list()

pub fn tip_texts(tab: BrowserTab) -> List<Text> { tab.texts(css(".line .tip .words")) }

test "a line that shares out its gaps has no tip" {
  tab = open_tab("/")
  draw_ring(tab, 1000, well_spaced)
  expect verdicts(tab) == [fits] and tip_texts(tab) == []
  hand_in_unfinished(tab)
  expect tab.is_visible("The isobars need more work.") and not tab.is_visible("To polish")
}

test "a tip outlasts a reload, goes during a nudge, and comes back with Undo" {
  tab = open_tab("/")
  draw_ring(tab, 1000, tight)
  expect verdicts(tab) == [fits] and tip_texts(tab) == [near_varn]
  tab.reload()
  expect tip_texts(tab) == [near_varn]
  tab.click("Nudge")
  hold_and_move(tab, [at(3095, 1420), at(3250, 1480)])
  expect tip_texts(tab) == []
  tab.pointer_up()
  expect verdicts(tab) == [fits] and tip_texts(tab) == []
  tab.click("Undo")
  expect tip_texts(tab) == [near_varn]
}

test "a tip counts the other places like it" {
  tab = open_tab("/")
  draw_ring(tab, 1000, tighter)
  expect tip_texts(tab) == ["{near_varn} 1 more place like it."]
}

test "a line that cuts across the wind is told so, whichever way it's drawn" {
  tab = open_tab("/")
  draw_ring(tab, 1004, each(kinked, kinked.reversed()))
  expect verdicts(tab) == [fits] and tip_texts(tab) == [across_the_wind]
}

test "a mislabeled line has no tip until it's relabeled" {
  tab = open_tab("/")
  draw_ring(tab, 1004, tight)
  expect verdicts(tab) == ["The reports on either side make this a 1000 line."]
    and tip_texts(tab) == []
  tab.type("Label of line 1", "1000")
  expect tip_texts(tab) == [near_varn]
}

test "a line loses its tip while another line gets it faulted" {
  tab = open_tab("/")
  draw_ring(tab, 1000, tight)
  draw_ring(tab, 1000, well_spaced)
  expect tab.count(css(".line.faulted")) == 2 and tip_texts(tab) == []
  tab.click("Erase line 2")
  expect tip_texts(tab) == [near_varn]
}

test "each tip is under its own line, and an unfinished line has none" {
  tab = open_tab("/")
  draw_ring(tab, 1004, kinked)
  choose_level(tab, 1000)
  stroke(tab, tight)
  expect tab.count(css(".draft")) == 1 and tip_texts(tab) == [across_the_wind]
  stroke(tab, [tight[tight.size - 1], tight[0]])
  expect tab.texts(css(".line p, .line .words")) == [fits, near_varn, fits, across_the_wind]
}

pub fn marks(tab: BrowserTab) -> Int { tab.count(css(".tip-mark")) }

// The points of each line on the chart, oldest first.
pub fn drawn(tab: BrowserTab) -> List<List<Point>> {
  List.filled_by(tab.count(css(".isobar")), i => {
    path = tab.attribute(css(":nth-child({i + 1} of .isobar) > .stroke"), "d") else panic("no line")
    path[1..].split('L').list().map(pair => {
      [x, y] = pair.words().list().filter_map(word => word.to_float()) else panic("not a point")
      Point.nearest(x, y)
    })
  })
}

// The places of the tip on the page's one line, which is a 1000 ring, as it has been smoothed.
pub fn places(tab: BrowserTab) -> List<Place> {
  tips_for(first_chart.survey.sound, Isobar { level: 1000, points: drawn(tab)[0] })[0].places
}

fn miss_at(place: Place) -> Text {
  "{place.first.name} {place.second.name} {(F64(place.badness) / 1.0e6).to_fixed(1)}"
}

test "the tight ring misses by about 2 hPa, and the tighter one by about 2.4 and 1.7" {
  tab = open_tab("/")
  draw_ring(tab, 1000, tight)
  expect places(tab).map(miss_at) == ["Varn Halden 1.9"]
  tab.click("Undo")
  draw_ring(tab, 1000, tighter)
  expect places(tab).map(miss_at) == ["Varn Halden 2.4", "Varn Bodrin 1.7"]
}

test "pointing at a tip marks each of its places, with an arrow toward the other station" {
  tab = open_tab("/")
  draw_ring(tab, 1000, tighter)
  expect marks(tab) == 0
  tab.hover(css(".tip"))
  expect marks(tab) == 2 and tab.count(css(".tip-mark .course")) == 0

  // Halden is southeast of Varn, and Bodrin is just west of north.
  for i, bearing in [129, -4] {
    spot = places(tab)[i].at
    expect tab.count(css(".tip-mark[transform='translate({spot.x} {spot.y}) rotate({bearing})']"))
      == 1
  }

  tab.hover(css(".line p"))
  expect marks(tab) == 0 and tab.count(css(".isobar .halo")) == 1
}

test "the wind's tip shows a clockwise turn onto the winds' course, however the line was drawn" {
  tab = open_tab("/")
  draw_ring(tab, 1004, each(kinked, kinked.reversed()))
  tab.focus(css(".tip"))
  expect marks(tab) == 1 and tab.count(css(".tip-mark .arrow[d*='A120 120 0 0 1 ']")) == 2

  // The line runs north and south there, and the winds call for a little north of east.
  course = tab.bounding_box(css(".tip-mark .course"))
  expect course.width > 3.0 * course.height
}

test "a tip that has the focus keeps its marks, which keep up with Undo and Redo" {
  tab = open_tab("/")
  draw_ring(tab, 1000, tighter)
  tab.click("Nudge")
  stroke(tab, [at(2990, 1230), at(2990, 1130)])
  tab.click(css(".tip"))
  tab.hover("Hand in for the debrief")
  expect marks(tab) == 1
  tab.press("control+z")
  expect marks(tab) == 2
  tab.press("control+z")
  expect marks(tab) == 0 and tip_texts(tab) == []

  // It's back, but the focus isn't.
  tab.press("control+shift+z")
  expect marks(tab) == 0 and tip_texts(tab).size == 1
}

test "a tip that goes from under the pointer doesn't come back marked" {
  tab = open_tab("/")
  draw_ring(tab, 1000, tighter)
  tab.hover(css(".tip"))
  tab.press("control+z")
  expect marks(tab) == 0
  tab.hover("Guide")
  tab.press("control+shift+z")
  expect marks(tab) == 0 and tip_texts(tab).size == 1

  // The debrief has the same tip, in another place.
  tab.hover(css(".tip"))
  tab.press_in("Hand in for the debrief", "enter")
  tab.press_in("Hand it in", "enter")
  tab.hover("Guide")
  expect marks(tab) == 0 and tab.is_visible("To polish")
}

test "the marks are those of the tip that was last pointed at or given the focus" {
  tab = open_tab("/")
  draw_ring(tab, 1000, tighter)
  draw_ring(tab, 1004, kinked)
  (spacing, wind) = (css(".tip", showing: "Too near"), css(".tip", showing: "Cuts across"))
  tab.hover(spacing)
  tab.focus(wind)
  expect marks(tab) == 1
  tab.hover("Hand in for the debrief")
  tab.hover(spacing)
  expect marks(tab) == 2
  tab.hover("Hand in for the debrief")
  expect marks(tab) == 1
  tab.focus("Guide")
  expect marks(tab) == 0
}

test "a sound analysis is still sound with something to polish" {
  set_time_limit(2m)
  tab = open_tab("/")
  for line in first_chart.true_lines.filter(other => other.level != 1000) { trace_line(tab, line) }

  draw_ring(tab, 1000, tight)
  mark(tab, "Low", at(2620, 1420))
  mark(tab, "High", at(810, 1230))
  mark(tab, "Suspect", first_chart.survey.faulty.at)
  tab.click("Hand in for the debrief")
  expect tab.is_visible("A sound analysis. Pin it up.")
  expect tab.texts(css(".outcome")) == ["Right", "Right", "Right"]
  expect tab.count(css(".finding, .faulted")) == 0 and tab.is_visible("To polish")
  expect tab.texts(css(".polish b, .polish .words")) == ["1000", near_varn]
  expect tab.count(css(".mark ~ .station ~ .true-centers .true-center")) == 2
  tab.hover(css(".tip"))
  expect marks(tab) == 1
}

test "the debrief lists the tips after the findings, with each line's spacing first" {
  tab = open_tab("/")
  draw_ring(tab, 1000, tighter)

  // This comes in close to Oban too.
  draw_ring(tab, 1004, [at(2570, 820)] + kinked[1..])
  hand_in_unfinished(tab)
  expect tab.texts(css("#isobars b, #isobars h3"))
    == ["996", "1008", "1012", "1016", "To polish", "1000", "1004", "1004"]
  [first, second, third] = tab.texts(css(".polish .words")) else panic("not three tips")
  expect first == "{near_varn} 1 more place like it." and third == across_the_wind
  expect second.starts_with("Too near Oban (1002.1).")
  tab.focus(css(".tip", showing: "Too near Varn"))
  expect marks(tab) == 2
  tab.click("Back to the pencil")
  expect marks(tab) == 0
}
