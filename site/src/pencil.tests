import test_tabs { css, open_tab }
import ./testing/a1 { down_the_chart, first_chart, true_line }
import ./testing/samples { at }
import ./testing/screen { advice, carry_on, chosen_level, fits, labels, unfinished, verdicts }
import ./testing/student {
  choose_level, click_at, click_out, hold_and_move, point_to, start_over, stroke, trace_line,
}

with test_tabs

// On the first chart, these go round Kaldo, which is the only reading below 996.
const round_kaldo = [at(2400, 1300), at(2750, 1300), at(2750, 1600), at(2400, 1600), at(2400, 1300)]

test "a line is labeled and checked as soon as it closes" {
  tab = open_tab("/")
  choose_level(tab, 996)
  stroke(tab, round_kaldo)
  expect labels(tab) == ["996"] and tab.count(css(".faulted, .draft")) == 0
  expect advice(tab) == "996 hPa. {fits}"
}

test "a line round the wrong stations names the one on the wrong side" {
  tab = open_tab("/")
  choose_level(tab, 996)
  stroke(tab, [at(2400, 1250), at(3150, 1200), at(3150, 1550), at(2400, 1600), at(2400, 1250)])
  expect advice(tab)
    == "996 hPa. Passes on the wrong side of Varn (996.8). Move it, or draw another 996 line there."
  expect tab.count(css(".isobar.faulted")) == 1
}

test "each line is checked along with the others, and its verdict changes when they do" {
  tab = open_tab("/")
  choose_level(tab, 996)
  stroke(tab, round_kaldo)
  stroke(tab, [at(2500, 1400), at(2650, 1400), at(2650, 1520), at(2500, 1520), at(2500, 1400)])
  expect verdicts(tab).map(verdict => verdict.starts_with("Another 996 line also")) == [true, true]
  tab.click("Erase line 1")
  expect verdicts(tab) == [fits]
}

test "a ring isn't rounded out past a station" {
  tab = open_tab("/")
  choose_level(tab, 996)

  // Varn reads 996.8, and is 39 km beyond the east side.
  stroke(tab, [at(2400, 1150), at(2960, 1150), at(2960, 1600), at(2400, 1600), at(2400, 1150)])
  expect verdicts(tab) == [fits]
}

test "a ring isn't rounded out onto another line, and so refused" {
  tab = open_tab("/")
  choose_level(tab, 1000)
  stroke(tab, [at(2770, 0), at(2770, 2800)])
  choose_level(tab, 996)
  stroke(tab, round_kaldo)
  expect labels(tab) == ["1000", "996"]
}

test "a line is drawn where the pencil went, and ends on the edge" {
  tab = open_tab("/")
  stroke(tab, [at(1000, 30), at(1000, 1400), at(1000, 2770)])
  drawn = tab.attribute(css(".isobar .stroke"), "d") else ""
  expect drawn.starts_with("M1000 0L1000 ") and drawn.ends_with("L1000 2800")
  expect (tab.attribute(css(".isobar .label"), "transform") else "").starts_with("translate(1000 ")
}

test "a ring that's overshot closes once, and its corners are rounded" {
  tab = open_tab("/")
  choose_level(tab, 996)
  stroke(tab, round_kaldo + [at(2600, 1280), at(2800, 1300)])
  expect labels(tab) == ["996"] and tab.count(css(".draft")) == 0
  expect (tab.attribute(css(".isobar .stroke"), "d") else "").split('L').list().size > 30
}

test "the readings are tinted by which side of the pencil's level they're on" {
  tab = open_tab("/")
  choose_level(tab, 1000)
  expect tab.texts(css(".station.below .reading")).sorted()
    == ["994.3", "996.8", "998.6", "999.2", "999.6"]
  expect tab.count(css(".station.above")) == first_chart.survey.plotted().size - 5
}

test "a reading that's exactly on the pencil's level is tinted as a higher one" {
  tab = open_tab("/?chart=A7")
  choose_level(tab, 1004)
  expect tab.count(css(".station.above[aria-label^='Calvo, 1004.0 hPa']")) == 1
  choose_level(tab, 1008)
  expect tab.count(css(".station.below[aria-label^='Calvo, 1004.0 hPa']")) == 1
}

test "at every level, each reading has just the tint of its side" {
  set_time_limit(2m)

  // On all of these but the first, the faulty report reads exactly a level.
  tab = open_tab("/?chart={each("A1", "A78", "B70", "C79")}")
  readings = tab.texts(css(".reading"))
  for level in tab.texts(css(".levels button")) {
    tab.click(css(".levels button", text: level))
    lower = readings.filter(reading => number_in(reading) < number_in(level))
    expect tab.texts(css(".below .reading")) == lower
    expect tab.texts(css(".above .reading")) == readings.filter(reading => not lower.has(reading))
  }
}

fn number_in(text: Str) -> F64 { text.to_float() else panic("not a number") }

test "a line that stops short waits to be carried on, from either end" {
  tab = open_tab("/")
  stroke(tab, [at(1000, 1000), at(1000, 1500)])
  expect labels(tab).is_empty() and tab.count(css(".loose-end")) == 2
  stroke(tab, [at(1010, 990), at(1000, 500), at(1000, 0)])
  expect labels(tab).is_empty() and tab.count(css(".loose-end")) == 1
  expect advice(tab) == carry_on
  stroke(tab, [at(1000, 1520), at(1000, 2000), at(1000, 2800)])
  expect labels(tab) == ["1008"] and tab.count(css(".draft")) == 0
}

test "a ring can be clicked out, and Undo takes back one click at a time" {
  tab = open_tab("/")
  choose_level(tab, 996)
  click_out(tab, round_kaldo)
  expect labels(tab) == ["996"]
  tab.click("Undo")
  tab.click("Undo")
  expect unfinished(tab) == "M2400 1300L2750 1300L2750 1600"
  tab.click("Redo")
  tab.click("Redo")
  expect labels(tab) == ["996"] and tab.is_disabled("Redo")
}

test "a ring closes if it holds 9,000 km², and stays unfinished if it holds less" {
  tab = open_tab("/")
  choose_level(tab, 996)
  south = each(1500, 1499)
  click_out(tab, [at(2530, 1410), at(2630, 1410), at(2630, south), at(2530, south), at(2530, 1410)])
  if south == 1500 {
    expect advice(tab) == "996 hPa. {fits}" and unfinished(tab) is none
  } else {
    expect labels(tab) == [] and unfinished(tab) is not none
  }
}

test "a click that slips doesn't throw away the line that's being clicked out" {
  tab = open_tab("/")
  click_out(tab, [at(1000, 0), at(1000, 600), at(1100, 1200)])
  stroke(tab, [at(1100, 1800), at(1120, 1800)])
  expect unfinished(tab) == "M1000 0L1000 600L1100 1200L1100 1800"
}

test "a line is clicked out the same, whichever way every click after the first slips" {
  set_time_limit(2m)
  tab = open_tab("/")
  to_the_edge = [at(1000, 0), at(1200, 900), at(1000, 1800), at(1000, 2770)].list()
  path = each(round_kaldo.list(), to_the_edge)
  click_out(tab, path)
  steady = tab.attribute(css(".isobar .stroke"), "d") else panic("no line")
  for (east, south) in [(50, 0), (-35, 30), (0, -50)] {
    start_over(tab)
    click_at(tab, path[0])
    for point in path[1..] { stroke(tab, [point, at(point.x + east, point.y + south)]) }

    expect tab.count(css(".draft")) == 0 and tab.attribute(css(".isobar .stroke"), "d") == steady
  }
}

test "a short stroke still carries a line on, and a long one elsewhere starts over" {
  tab = open_tab("/")
  stroke(tab, [at(80, 1000), at(1000, 1000)])
  stroke(tab, [at(1000, 1000), at(1040, 1000)])
  stroke(tab, [at(45, 1000), at(0, 1000)])
  expect unfinished(tab) == "M0 1000L80 1000L1000 1000L1040 1000"
  stroke(tab, [at(2000, 2000), at(2030, 2000), at(2100, 2000)])
  expect unfinished(tab) == "M2000 2000L2100 2000"
}

test "the pencil stops at a line of another pressure, and can go round it" {
  tab = open_tab("/")
  trace_line(tab, true_line(996))
  choose_level(tab, 1000)
  hold_and_move(tab, [at(2650, 0), at(2650, 900), at(2650, 2000)])
  expect advice(tab) == "A 1000 line can't cross the 996 line. One place can't have two pressures."
  expect unfinished(tab) == "M2650 0L2650 900"
  point_to(tab, at(1500, 1000))
  expect tab.count(css(".stop")) == 0 and advice(tab).starts_with("Carry on")
  point_to(tab, at(1500, 2800))
  tab.pointer_up()
  expect labels(tab) == ["996", "1000"]
}

test "choosing a pressure relabels an unfinished line, and one Undo puts its label back" {
  tab = open_tab("/")
  choose_level(tab, 1012)
  stroke(tab, [at(1400, 1000), at(1400, 1300)])
  choose_level(tab, 1000)
  expect unfinished(tab) == "M1400 1000L1400 1300" and chosen_level(tab) == "1000"
  tab.click("Undo")
  expect unfinished(tab) == "M1400 1000L1400 1300" and chosen_level(tab) == "1012"
}

test "an unfinished line that crosses its own level can't change to another" {
  tab = open_tab("/")
  stroke(tab, down_the_chart)
  stroke(tab, [at(500, 1000), at(1500, 1000)])
  choose_level(tab, 1012)
  expect advice(tab) == "The unfinished line crosses a 1008 line, so it can't become 1012."
  expect chosen_level(tab) == "1008"
  tab.click("Drop this line")
  expect tab.count(css(".draft")) == 0
}

test "a stroke that's interrupted, or joined by a second finger, leaves nothing" {
  tab = open_tab("/")
  chart = css("#chart")
  tab.finger_down(chart, 1000.0, 1000.0)
  tab.finger_move(chart, 1000.0, 1500.0)
  expect tab.count(css(".draft")) == 1
  if each(true, false) {
    tab.cancel_touch()
  } else {
    tab.finger_down(chart, 2000.0, 1000.0, finger: 2)
  }

  expect tab.count(css(".draft")) == 0 and tab.is_disabled("Undo")
}
