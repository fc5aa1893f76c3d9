import test_tabs { css, open_tab }
import ./rules/tips { Place }
import ./testing/a1 {
  across_the_wind, first_chart, kinked, near_varn, tight, tighter, tip_places, well_spaced,
}
import ./testing/samples { at }
import ./testing/screen { fits, tip_marks, tip_texts, verdicts }
import ./testing/student {
  choose_level, draw_ring, hand_in_unfinished, hold_and_move, mark, stroke, trace_line,
}

with test_tabs

test "a line that shares out its gaps has no tip" {
  tab = open_tab("/")
  draw_ring(tab, 1000, well_spaced)
  expect verdicts(tab) == [fits] and tip_texts(tab) == []
  hand_in_unfinished(tab)
  expect tab.is_visible("The isobars need more work.") and not tab.is_visible("To polish")
}

test "a tip outlasts a reload, goes during a nudge, and comes back with Undo" {
  tab = open_tab("/")
  draw_ring(tab, 1000, tight)
  expect verdicts(tab) == [fits] and tip_texts(tab) == [near_varn]
  tab.reload()
  expect tip_texts(tab) == [near_varn]
  tab.click("Nudge")
  hold_and_move(tab, [at(3095, 1420), at(3250, 1480)])
  expect tip_texts(tab) == []
  tab.pointer_up()
  expect verdicts(tab) == [fits] and tip_texts(tab) == []
  tab.click("Undo")
  expect tip_texts(tab) == [near_varn]
}

test "a tip counts the other places like it" {
  tab = open_tab("/")
  draw_ring(tab, 1000, tighter)
  expect tip_texts(tab) == ["{near_varn} 1 more place like it."]
}

test "a line that cuts across the wind is told so, whichever way it's drawn" {
  tab = open_tab("/")
  draw_ring(tab, 1004, each(kinked, kinked.reversed()))
  expect verdicts(tab) == [fits] and tip_texts(tab) == [across_the_wind]
}

test "a mislabeled line has no tip until it's relabeled" {
  tab = open_tab("/")
  draw_ring(tab, 1004, tight)
  expect verdicts(tab) == ["The reports on either side make this a 1000 line."]
    and tip_texts(tab) == []
  tab.type("Label of line 1", "1000")
  expect tip_texts(tab) == [near_varn]
}

test "a line loses its tip while another line gets it faulted" {
  tab = open_tab("/")
  draw_ring(tab, 1000, tight)
  draw_ring(tab, 1000, well_spaced)
  expect tab.count(css(".line.faulted")) == 2 and tip_texts(tab) == []
  tab.click("Erase line 2")
  expect tip_texts(tab) == [near_varn]
}

test "each tip is under its own line, and an unfinished line has none" {
  tab = open_tab("/")
  draw_ring(tab, 1004, kinked)
  choose_level(tab, 1000)
  stroke(tab, tight)
  expect tab.count(css(".draft")) == 1 and tip_texts(tab) == [across_the_wind]
  stroke(tab, [tight[tight.size - 1], tight[0]])
  expect tab.texts(css(".line p, .line .words")) == [fits, near_varn, fits, across_the_wind]
}

fn miss_at(place: Place) -> Text {
  "{place.first().name} {place.second().name} {(F64(place.badness) / 1.0e6).to_fixed(1)}"
}

test "the tight ring misses by about 2 hPa, and the tighter one by about 2.4 and 1.7" {
  tab = open_tab("/")
  draw_ring(tab, 1000, tight)
  expect tip_places(tab).map(miss_at) == ["Varn Halden 1.9"]
  tab.click("Undo")
  draw_ring(tab, 1000, tighter)
  expect tip_places(tab).map(miss_at) == ["Varn Halden 2.4", "Varn Bodrin 1.7"]
}

test "pointing at a tip marks each of its places, with an arrow toward the other station" {
  tab = open_tab("/")
  draw_ring(tab, 1000, tighter)
  expect tip_marks(tab) == 0
  tab.hover(css(".tip"))
  expect tip_marks(tab) == 2 and tab.count(css(".tip-mark .course")) == 0

  // Halden is southeast of Varn, and Bodrin is just west of north.
  for i, bearing in [129, -4] {
    spot = tip_places(tab)[i].at
    expect tab.count(css(".tip-mark[transform='translate({spot.x} {spot.y}) rotate({bearing})']"))
      == 1
  }

  tab.hover(css(".line p"))
  expect tip_marks(tab) == 0 and tab.count(css(".isobar .halo")) == 1
}

test "the wind's tip shows a clockwise turn onto the winds' course, however the line was drawn" {
  tab = open_tab("/")
  draw_ring(tab, 1004, each(kinked, kinked.reversed()))
  tab.focus(css(".tip"))
  expect tip_marks(tab) == 1 and tab.count(css(".tip-mark .arrow[d*='A120 120 0 0 1 ']")) == 2

  // The line runs north and south there, and the winds call for a little north of east.
  course = tab.bounding_box(css(".tip-mark .course"))
  expect course.width > 3.0 * course.height
}

test "a tip that has the focus keeps its marks, which keep up with Undo and Redo" {
  tab = open_tab("/")
  draw_ring(tab, 1000, tighter)
  tab.click("Nudge")
  stroke(tab, [at(2990, 1230), at(2990, 1130)])
  tab.click(css(".tip"))
  tab.hover("Hand in for the debrief")
  expect tip_marks(tab) == 1
  tab.press("control+z")
  expect tip_marks(tab) == 2
  tab.press("control+z")
  expect tip_marks(tab) == 0 and tip_texts(tab) == []

  // It's back, but the focus isn't.
  tab.press("control+shift+z")
  expect tip_marks(tab) == 0 and tip_texts(tab).size == 1
}

test "a tip that goes from under the pointer doesn't come back marked" {
  tab = open_tab("/")
  draw_ring(tab, 1000, tighter)
  tab.hover(css(".tip"))
  tab.press("control+z")
  expect tip_marks(tab) == 0
  tab.hover("Guide")
  tab.press("control+shift+z")
  expect tip_marks(tab) == 0 and tip_texts(tab).size == 1

  // The debrief has the same tip, in another place.
  tab.hover(css(".tip"))
  tab.press_in("Hand in for the debrief", "enter")
  tab.press_in("Hand it in", "enter")
  tab.hover("Guide")
  expect tip_marks(tab) == 0 and tab.is_visible("To polish")
}

test "the marks are those of the tip that was last pointed at or given the focus" {
  tab = open_tab("/")
  draw_ring(tab, 1000, tighter)
  draw_ring(tab, 1004, kinked)
  (spacing, wind) = (css(".tip", showing: "Too near"), css(".tip", showing: "Cuts across"))
  tab.hover(spacing)
  tab.focus(wind)
  expect tip_marks(tab) == 1
  tab.hover("Hand in for the debrief")
  tab.hover(spacing)
  expect tip_marks(tab) == 2
  tab.hover("Hand in for the debrief")
  expect tip_marks(tab) == 1
  tab.focus("Guide")
  expect tip_marks(tab) == 0
}

test "a sound analysis is still sound with something to polish" {
  set_time_limit(2m)
  tab = open_tab("/")
  for line in first_chart.true_lines.filter(other => other.level != 1000) { trace_line(tab, line) }

  draw_ring(tab, 1000, tight)
  mark(tab, "Low", at(2620, 1420))
  mark(tab, "High", at(810, 1230))
  mark(tab, "Suspect", first_chart.survey.faulty.at)
  tab.click("Hand in for the debrief")
  expect tab.is_visible("A sound analysis. Pin it up.")
  expect tab.texts(css(".outcome")) == ["Right", "Right", "Right"]
  expect tab.count(css(".finding, .faulted")) == 0 and tab.is_visible("To polish")
  expect tab.texts(css(".polish b, .polish .words")) == ["1000", near_varn]
  expect tab.count(css(".mark ~ .station ~ .true-centers .true-center")) == 2
  tab.hover(css(".tip"))
  expect tip_marks(tab) == 1
}

test "the debrief lists the tips after the findings, with each line's spacing first" {
  tab = open_tab("/")
  draw_ring(tab, 1000, tighter)

  // This comes in close to Oban too.
  draw_ring(tab, 1004, [at(2570, 820)] + kinked[1..])
  hand_in_unfinished(tab)
  expect tab.texts(css("#isobars b, #isobars h3"))
    == ["996", "1008", "1012", "1016", "To polish", "1000", "1004", "1004"]
  [first, second, third] = tab.texts(css(".polish .words")) else panic("not three tips")
  expect first == "{near_varn} 1 more place like it." and third == across_the_wind
  expect second.starts_with("Too near Oban (1002.1).")
  tab.focus(css(".tip", showing: "Too near Varn"))
  expect tip_marks(tab) == 2
  tab.click("Back to the pencil")
  expect tip_marks(tab) == 0
}
