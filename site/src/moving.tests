// The button on a spacing tip, which moves the line.
import test_tabs { BrowserTab, css, open_blank_tab, open_tab }
import ./rules/geometry { Point }
import ./rules/isobar { Isobar, Level }
import ./testing/a1 { across_the_wind, bulging, lopsided, near_varn, tight, tighter, tip_places }
import ./testing/charts { chart_called }
import ./testing/samples { at }
import ./testing/screen { advice, drawn, fits, tip_marks, tip_texts, unfinished, verdicts }
import ./testing/student {
  choose_level, draw_ring, hand_in_unfinished, hold_and_move, mark, point_to, stroke,
}

with test_tabs

const move_it = "Move it for me"

// Where the two readings put 1000, between Varn and Halden.
const short_of_halden = at(3250, 1551)

fn passes(line: [Point], spot: Point) -> Bool {
  for i in 1..line.size {
    for step in 0..=50 {
      if line[i - 1].toward(line[i], F64(step) / 50.0).is_within(15, spot) { return true }
    }
  }

  false
}

fn buttons(tab: BrowserTab) -> Int { tab.count(css("button", text: move_it)) }

test "a press moves the line, as one step that's saved" {
  tab = open_tab("/")
  draw_ring(tab, 1000, tight)
  [before] = drawn(tab) else panic("not one line")
  expect tip_texts(tab) == [near_varn] and buttons(tab) == 1
  expect not passes(before, short_of_halden)
  tab.click(move_it)
  [after] = drawn(tab) else panic("not one line")
  expect passes(after, short_of_halden) and after.first() == after.last()
  expect tip_texts(tab) == [] and buttons(tab) == 0 and advice(tab) == "1000 hPa. {fits}"
  tab.click("Undo")
  expect drawn(tab) == [before] and tip_texts(tab) == [near_varn]
  tab.click("Redo")
  expect drawn(tab) == [after]
  tab.reload()
  expect drawn(tab) == [after]
}

test "a wind tip has no button, and stays when the line is moved elsewhere" {
  tab = open_tab("/")
  draw_ring(tab, 1004, bulging)
  near_ulva = "Too near Ulva (1010.4). Move it toward Morva (1002.9)."
  expect tip_texts(tab) == [near_ulva, across_the_wind] and buttons(tab) == 1
  expect tab.texts(css(".tip:has(button) .words")) == [near_ulva]
  description = tab.attribute(move_it, "aria-describedby") else panic("it has no description")
  expect tab.texts(css("#{description} .words")) == [near_ulva]
  tab.click(move_it)
  expect passes(drawn(tab)[0], at(1872, 1549))
  expect tip_texts(tab) == [across_the_wind] and buttons(tab) == 0
  expect tab.is_focused("Label of line 1")
}

test "an end that's near the move slides along its edge" {
  tab = open_tab("/")
  choose_level(tab, 1012)
  stroke(tab, [
    at(0, 680), at(300, 540), at(700, 520), at(1100, 560), at(1450, 800), at(1520, 1150),
    at(1450, 1500), at(1330, 1760), at(900, 1960), at(550, 1930), at(400, 1670), at(0, 1600),
  ])

  expect tip_texts(tab) == ["Too near Rask (1015.3). Move it toward Orsa (1011.1)."]
  tab.click(move_it)
  [line] = drawn(tab) else panic("not one line")
  expect passes(line, at(223, 1812)) and verdicts(tab) == [fits] and tip_texts(tab) == []
  end = line[line.size - 1]
  expect line[0] == at(0, 680) and end.x == 0 and end.is_within(5, at(0, 1630))
}

// What a press must leave alone.
fn the_rest(tab: BrowserTab) -> List<Text?> {
  [
    unfinished(tab),
    tab.attribute(css(".mark.low"), "transform"),
    tab.texts(css("main [aria-pressed=true]")).join(" "),
  ]
}

test "a press leaves the marks, an unfinished line, the tool and the pressure alone" {
  tab = open_tab("/")
  draw_ring(tab, 1000, tight)
  mark(tab, "Low", at(2620, 1420))
  choose_level(tab, 1012)
  stroke(tab, [at(300, 540), at(700, 520), at(1100, 560)])
  rest: List<Text?> = ["M300 540L700 520L1100 560", "translate(2620 1420)", "1012 Pencil"]
  expect the_rest(tab) == rest
  tab.click(move_it)
  expect passes(drawn(tab)[0], short_of_halden) and advice(tab) == "1000 hPa. {fits}"
  expect the_rest(tab) == rest
}

test "the debrief has no button, and nothing to polish once the line is moved" {
  tab = open_tab("/")
  draw_ring(tab, 1000, tight)
  hand_in_unfinished(tab)
  expect tab.is_visible("To polish") and tab.texts(css(".polish .words")) == [near_varn]
  expect buttons(tab) == 0
  tab.click("Back to the pencil")
  tab.click(move_it)
  hand_in_unfinished(tab)
  expect tab.is_visible("The isobars need more work.") and not tab.is_visible("To polish")
}

test "with any tool in hand, a press moves only its own line, and one Undo puts back just that" {
  set_time_limit(2m)
  tab = open_tab("/")
  draw_ring(tab, 1000, tight)
  draw_ring(tab, 1004, bulging)
  mark(tab, "Low", at(2620, 1420))
  mark(tab, "Suspect", at(3250, 1551))
  choose_level(tab, 1012)
  stroke(tab, [at(300, 540), at(700, 520)])
  before = drawn(tab)
  for tool in ["Pencil", "Nudge", "High", "Low", "Suspect", "Eraser"] {
    tab.click(tool)
    rest = the_rest(tab)
    tab.click(css(".line:last-child .tip button"))
    expect passes(drawn(tab)[0], short_of_halden) and drawn(tab)[1..] == before[1..]
    expect tab.is_focused("Label of line 1")
    expect the_rest(tab) == rest and tab.count(css(".progress", showing: "Halden")) == 1
    tab.click("Undo")
    expect drawn(tab) == before and the_rest(tab) == rest
    expect tab.count(css(".progress", showing: "Halden")) == 1
  }
}

test "the line bends just as it does for the same drag with Nudge" {
  tab = open_tab("/")
  draw_ring(tab, 1000, tight)
  crossing = tip_places(tab)[0].at
  tab.click(move_it)
  pressed = drawn(tab)
  tab.click("Undo")
  tab.click("Nudge")
  stroke(tab, [crossing, short_of_halden])
  expect drawn(tab) == pressed
}

test "a press that would cross another pressure says so, moves nothing and adds no step" {
  tab = open_tab("/")
  draw_ring(tab, 1000, tight)
  choose_level(tab, 1004)

  // This passes between the ring and where it should be, and may be left unfinished.
  fence = each([at(3200, 1200), at(3200, 1800)].list(), [at(3200, 0), at(3200, 2800)].list())
  stroke(tab, fence)
  mark(tab, "Low", at(2620, 1420))
  tab.click("Undo")
  before = drawn(tab)
  tab.click(move_it)
  expect advice(tab) == "A 1000 line can't be pulled across the 1004 line."
  expect drawn(tab) == before and tip_texts(tab) == [near_varn] and tab.is_enabled("Redo")
  expect tab.is_focused(move_it)
  tab.click("Undo")
  expect drawn(tab) == before[..1] and tab.count(css(".draft")) == 0
}

fn refusal(past: Str) -> Text {
  "Moving it there would take it past {past}. Use Nudge, or draw it again."
}

const close_round_kaldo = [
  at(2670, 1450), at(2640, 1520), at(2580, 1540), at(2510, 1520), at(2490, 1450), at(2510, 1390),
  at(2580, 1360), at(2640, 1390),
].list()

test "a press that would take the line past a station says so, moves nothing and adds no step" {
  tab = open_tab("/")
  (level, ring, station) =
    each((Level(996), close_round_kaldo, "Kaldo (994.3)"), (Level(1000), lopsided, "Varn (996.8)"))

  draw_ring(tab, level, ring)
  (before, tips) = (drawn(tab), tip_texts(tab))
  tab.click(move_it)
  expect advice(tab) == refusal(station)
  expect drawn(tab) == before and verdicts(tab) == [fits] and tip_texts(tab) == tips
  expect tab.is_focused(move_it)
  tab.click("Undo")
  expect drawn(tab) == [] and tab.is_disabled("Undo")
}

test "a press may take the line past the faulty station" {
  tab = open_tab("/?chart=B520")
  draw_ring(tab, 996, [
    at(1480, 360), at(1780, 350), at(2040, 420), at(2380, 510), at(2580, 670), at(2240, 820),
    at(1830, 890), at(1560, 810), at(1430, 640), at(1430, 400),
  ])

  expect tip_texts(tab)[0].starts_with("Too near Merrow (1002.1)")
  before = Isobar { level: 996, points: drawn(tab)[0] }
  tab.click(move_it)
  after = Isobar { level: 996, points: drawn(tab)[0] }
  torsk = chart_called("B520").survey.faulty
  expect torsk.name == "Torsk" and after.cuts_off(torsk.at) != before.cuts_off(torsk.at)
  expect advice(tab) == "996 hPa. {fits}" and tip_texts(tab) == []
}

test "a press that would take the line clean over one of another pressure is refused too" {
  tab = open_tab("/")
  draw_ring(tab, 1000, tight)
  choose_level(tab, 1004)

  // This lies between the ring and where it should be, and may be left unfinished.
  small = [at(3125, 1430), at(3195, 1450), at(3210, 1560), at(3160, 1625), at(3115, 1600)].list()
  stroke(tab, each(small + [small[0]], small[..3].list()))
  before = drawn(tab)
  tab.click(move_it)
  expect advice(tab) == refusal("the 1004 line") and drawn(tab) == before
}

test "the keyboard deals with one place at a time, and the focus ends on the line's label" {
  tab = open_tab("/")
  draw_ring(tab, 1000, tighter)
  first = drawn(tab)
  expect tip_texts(tab) == ["{near_varn} 1 more place like it."] and tip_marks(tab) == 0
  tab.press_in(css(".tip"), "tab")
  expect tab.is_focused(move_it) and tip_marks(tab) == 2
  key = each("enter", "space")
  tab.press(key)
  second = drawn(tab)
  expect passes(second[0], short_of_halden) and not passes(second[0], at(2979, 1081))
  expect tip_texts(tab) == ["Too near Varn (996.8). Move it toward Bodrin (1001.2)."]
  expect tab.is_focused(move_it) and tip_marks(tab) == 1
  expect tab.count(css(".isobar .halo")) == 1
  tab.press(key)
  expect passes(drawn(tab)[0], at(2979, 1081)) and tip_texts(tab) == []
  expect tab.is_focused("Label of line 1") and tip_marks(tab) == 0
  expect tab.count(css(".isobar .halo")) == 1
  tab.press("control+z")
  expect drawn(tab) == second
  tab.press("control+z")
  expect drawn(tab) == first and tip_marks(tab) == 0
}

test "pointing at the button marks the tip's places" {
  tab = open_tab("/")
  draw_ring(tab, 1000, tighter)
  tab.hover(move_it)
  expect tip_marks(tab) == 2
  tab.hover("Guide")
  expect tip_marks(tab) == 0
}

test "the button can be tapped on a phone" {
  tab = open_blank_tab()
  tab.add_touch_screen()
  tab.visit("/")
  draw_ring(tab, 1000, tighter)
  tab.resize(390, 800)
  expect tab.bounding_box(move_it).height >= 24.0 and not tab.overflows_horizontally(css("html"))
  tab.tap(move_it)
  expect passes(drawn(tab)[0], short_of_halden) and tab.is_focused(move_it) and tip_marks(tab) == 1
  tab.tap(move_it)
  expect tip_texts(tab) == [] and tab.is_focused("Label of line 1") and tip_marks(tab) == 0
}

test "a press in the middle of a nudge ends the nudge, and is a step of its own" {
  tab = open_tab("/")
  draw_ring(tab, 1000, tight)
  tab.click("Nudge")
  hold_and_move(tab, [at(2080, 1500), at(2050, 1500)])
  nudged = drawn(tab)
  tab.press_in(move_it, "enter")
  moved = drawn(tab)
  point_to(tab, at(2000, 1500))
  tab.pointer_up()
  expect passes(moved[0], short_of_halden) and drawn(tab) == moved
  tab.click("Undo")
  expect drawn(tab) == nudged
}
