// A double click at either end of a line, case by case.
import test_tabs { BrowserTab, becomes_true, css, open_tab }
import ./testing/a1 { lopsided }
import ./testing/samples { at }
import ./testing/screen { advice, carry_on, chosen_level, fits, labels, seen, unfinished }
import ./testing/student {
  choose_level, click_at, click_out, draw_ring, hand_in_unfinished, hold_and_move, mark, start_over,
  stroke,
}

with test_tabs

const edge_to_edge =
  [at(650, 0), at(1900, 400), at(1750, 1300), at(1480, 2300), at(2000, 2480), at(4000, 2300)].list()

test "a double click at the end of a line leaves its verdict, and doesn't jam the next line" {
  tab = open_tab("/")
  click_out(tab, edge_to_edge + [at(4000, 2300)])
  expect labels(tab) == ["1008"] and unfinished(tab) is none and advice(tab) == "1008 hPa. {fits}"
  choose_level(tab, 1004)
  click_out(tab, [at(3500, 1900), at(3400, 2000)])
  expect unfinished(tab) == "M3500 1900L3400 2000"
  expect chosen_level(tab) == "1004"
}

test "after a double click has closed a ring, one Undo takes back what it would after one click" {
  tab = open_tab("/")
  choose_level(tab, 1000)
  click_out(tab, lopsided + [lopsided[0], lopsided[0]])
  expect labels(tab) == ["1000"] and unfinished(tab) is none
  tab.click("Undo")
  expect labels(tab) == [] and (unfinished(tab) else "").ends_with("L3080 1300L3340 1730")
}

test "however a click finishes a line, more clicks within 25 km of it change nothing" {
  set_time_limit(3m)
  tab = open_tab("/")

  // The last two are only near the edge, or near the ring's beginning.
  path = each(
    [at(1000, 0), at(1200, 1400), at(1000, 2800)].list(),
    [at(1000, 0), at(1200, 1400), at(1000, 2750)].list(),
    [at(500, 500), at(1500, 500), at(1000, 1500), at(560, 560)].list(),
  )

  last = path[path.size - 1]
  click_out(tab, path[..path.size - 1])
  earlier = unfinished(tab)
  click_at(tab, last)
  finished = seen(tab)
  expect labels(tab) == ["1008"] and advice(tab).starts_with("1008 hPa. ")
  for (east, north) in [(0, 0), (25, 0), (-15, 20), (0, 25)] {
    again = at(last.x + east, last.y - north)
    hold_and_move(tab, [again])
    expect seen(tab) == finished
    tab.pointer_up()
    expect seen(tab) == finished

    // A click may slip, as any other may.
    stroke(tab, [again, at(again.x + 50, again.y)])
    expect seen(tab) == finished
  }

  tab.click("Undo")
  expect labels(tab) == [] and unfinished(tab) == earlier
}

const end = at(1000, 2800)

fn finish_by_click(tab: BrowserTab) { click_out(tab, [at(1000, 0), at(1200, 1400), end]) }

test "a click that's further off starts a line, and so does a drag, or a click after a drag" {
  set_time_limit(2m)
  tab = open_tab("/")
  finish_by_click(tab)
  click_at(tab, at(1026, 2800))
  expect unfinished(tab) == "M1026 2800"

  start_over(tab)
  finish_by_click(tab)
  stroke(tab, [end, at(600, 2400)])
  expect unfinished(tab) == "M1000 2800L600 2400"
  tab.click("Undo")
  expect labels(tab) == ["1008"] and unfinished(tab) is none

  start_over(tab)
  stroke(tab, [at(1000, 0), at(1200, 1400), end])
  click_at(tab, end)
  expect unfinished(tab) == "M1000 2800"
}

type Interlude = pressure | tool | key | undo_and_redo | erase | guide | zoom | debrief | other_tab

fn go_through(tab: BrowserTab, interlude: Interlude) {
  match interlude {
    :pressure => choose_level(tab, 1008)
    :tool => tab.click("Pencil")
    :key => tab.press("escape")
    :undo_and_redo => for button in ["Undo", "Redo"] { tab.click(button) }
    :erase => tab.click("Erase line 1")
    :guide => for button in ["Guide", "Back to the chart"] { tab.click(button) }
    :zoom => for button in ["Zoom in", "Zoom out"] { tab.click(button) }
    :debrief => {
      hand_in_unfinished(tab)
      tab.click("Back to the pencil")
    }
    :other_tab => {
      mark(open_tab("/"), "Low", at(2600, 1400))
      expect becomes_true(2s, () => tab.count(css(".mark.low")) == 1)
    }
  }
}

test "after anything else, a click in the same place starts a line" {
  set_time_limit(3m)
  tab = open_tab("/")
  finish_by_click(tab)
  go_through(tab, each(Interlude.all))
  click_at(tab, end)
  expect unfinished(tab) == "M1000 2800"
}

test "Enter can be pressed twice at the end of a line too" {
  tab = open_tab("/")
  tab.focus(css("#chart"))
  for key in ["up", "down"] {
    for _ in 0..28 { tab.press(key) }

    tab.press("enter")
  }

  finished = seen(tab)
  tab.press("enter")
  expect labels(tab) == ["1008"] and seen(tab) == finished
}

test "the chart stays under the pointer between the two clicks, whatever the verdict's length" {
  set_time_limit(2m)
  tab = open_tab("/")
  (wide, tall) = each((1400, 900), (1000, 600), (390, 800))
  tab.resize(wide, tall)
  finish_by_click(tab)
  finished = seen(tab)
  tab.pointer_down()
  tab.pointer_up()
  expect advice(tab).contains("Can't be here") and seen(tab) == finished
}

const half_line = edge_to_edge[2..].list()
const half_drawn = "M4000 2300L2000 2480L1480 2300L1750 1300"

fn loose_ends(tab: BrowserTab) -> List<Text> {
  List.filled_by(tab.count(css(".loose-end")), i => {
    tab.attribute(css(":nth-child({i + 1} of .loose-end)"), "transform") else panic("no place")
  })
}

test "a double click that brings one end to the edge leaves the line waiting at its other end" {
  tab = open_tab("/")
  click_out(tab, half_line + [at(4000, 2300)])
  expect seen(tab) == ([], half_drawn, carry_on) and loose_ends(tab) == ["translate(1750 1300)"]
  click_out(tab, [at(1900, 400), at(650, 0), at(650, 0)])
  expect labels(tab) == ["1008"] and unfinished(tab) is none and advice(tab) == "1008 hPa. {fits}"
}

test "one Undo takes back a double click that brought one end to the edge" {
  tab = open_tab("/")
  click_out(tab, half_line + [at(4000, 2300)])
  tab.click("Undo")
  expect unfinished(tab) == "M1750 1300L1480 2300L2000 2480" and loose_ends(tab).size == 2
}

test "a double click is one click after Undo too, and is forgotten when its line is dropped" {
  tab = open_tab("/")
  click_out(tab, half_line)
  tab.click("Undo")
  click_out(tab, [at(4000, 2300), at(4000, 2300)])
  expect unfinished(tab) == half_drawn
  tab.click("Drop this line")
  click_at(tab, at(4000, 2300))
  expect unfinished(tab) == "M4000 2300"
}

test "a double click at the edge isn't told that it crosses a ring that it went nowhere near" {
  tab = open_tab("/")
  draw_ring(tab, 1000, lopsided)
  choose_level(tab, 1008)
  click_out(tab, half_line + [at(4000, 2300)])
  expect labels(tab) == ["1000"] and unfinished(tab) == half_drawn and advice(tab) == carry_on
}

test "the 25 km are measured from the click, and not from where it took the line to the edge" {
  tab = open_tab("/")
  click_out(tab, [at(1200, 1400), at(1000, 2750), at(1025, 2750)])
  expect seen(tab) == ([], "M1000 2800L1200 1400", carry_on)
  stroke(tab, [at(1025, 2750), at(1075, 2750)])
  expect seen(tab) == ([], "M1000 2800L1200 1400", carry_on)
  click_at(tab, at(1026, 2750))
  expect labels(tab) == ["1008"] and unfinished(tab) is none
}

test "after a pressure is chosen, a click where one end reached the edge finishes the line" {
  tab = open_tab("/")
  click_out(tab, half_line)
  choose_level(tab, 1008)
  click_at(tab, at(4000, 2300))
  expect labels(tab) == ["1008"] and unfinished(tab) is none
  expect advice(tab).starts_with(
    "1008 hPa. Passes between Kaldo (994.3) and Garvo (998.6), which are both below 1008."
  )
}

test "Enter can be pressed twice where one end reaches the edge" {
  tab = open_tab("/")
  tab.focus(css("#chart"))
  for key in ["up", "enter"] + List.filled(13, "up") + ["enter", "enter"] { tab.press(key) }

  expect seen(tab) == ([], "M2000 0L2000 1300", carry_on)
}

test "after anything else, a click where one end reached the edge carries the line on" {
  set_time_limit(3m)
  tab = open_tab("/")

  // This line is there to be erased. Escape is left out, since it drops the unfinished one.
  stroke(tab, [at(3800, 0), at(4000, 300)])
  click_out(tab, [at(1200, 1400), end])
  go_through(tab, each(Interlude.all.filter(interlude => interlude != :key)))
  lines = labels(tab).size
  click_at(tab, end)
  expect labels(tab).size == lines + 1 and unfinished(tab) is none
}

test "a double click that begins a line on the edge is one click too" {
  tab = open_tab("/")
  click_out(tab, [at(1000, 50), at(1020, 50), at(1000, 70)])
  expect seen(tab) == ([], "M1000 0", carry_on)
  tab.click("Undo")
  expect unfinished(tab) is none and tab.is_disabled("Undo")
}

test "a double click is still one if its first click slips, close to the loose end" {
  tab = open_tab("/")
  click_out(tab, [at(1200, 1400), at(1000, 2680)])
  stroke(tab, [at(1000, 2780), at(1004, 2780)])
  once = seen(tab)
  click_at(tab, at(1004, 2780))
  expect advice(tab) == carry_on and seen(tab) == once

  click_at(tab, at(1000, 120))
  stroke(tab, [at(1000, 0), at(1004, 0)])
  click_at(tab, at(1004, 0))
  expect labels(tab) == ["1008"] and unfinished(tab) is none
}

test "a drag from where a line was begun on the edge follows the pointer all the way" {
  tab = open_tab("/")
  click_at(tab, at(1000, 0))
  stroke(tab, [at(1000, 0), at(1000, 30), at(1030, 40), at(1300, 400)])
  expect unfinished(tab) == "M1000 0L1000 30L1030 40L1300 400"
}

test "a drag from where a click has just finished a line goes straight for its first 60 km" {
  tab = open_tab("/")
  finish_by_click(tab)
  stroke(tab, [end, at(1000, 2770), at(970, 2760), at(700, 2400)])
  expect unfinished(tab) == "M1000 2800L700 2400"
}

test "a click at the edge that another line stops can be tried again straight away" {
  tab = open_tab("/")
  choose_level(tab, 1000)
  stroke(tab, [at(1050, 0), at(0, 1500)])
  choose_level(tab, 1008)
  click_out(tab, [at(1500, 2000), at(1040, 0)])
  expect advice(tab).contains("can't cross") and unfinished(tab) == "M1500 2000"
  click_at(tab, at(1064, 0))
  expect unfinished(tab) == "M1064 0L1500 2000"
}

test "the chart stays under the pointer when a click at the edge leaves the line unfinished" {
  set_time_limit(2m)
  tab = open_tab("/")
  (wide, tall) = each((1400, 900), (1000, 600), (390, 800))
  tab.resize(wide, tall)
  click_out(tab, each([end].list(), half_line))
  once = seen(tab)
  tab.pointer_down()
  tab.pointer_up()
  expect advice(tab) == carry_on and seen(tab) == once
}
