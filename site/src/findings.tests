// What the page says of a misplaced line, and of the lines that are missing beside it.
import test_tabs { BrowserTab, css, open_tab }
import ./rules/geometry { Point }
import ./rules/isobar { Isobar, Level }
import ./testing/a1 { short_of_wyre }
import ./testing/charts { chart_called, east_of_garvo }
import ./testing/samples { at, ring }
import ./testing/screen { advice, fits, verdicts }
import ./testing/student { choose_level, circle, draw_ring, hand_in_unfinished, stroke }

with test_tabs

fn findings(tab: BrowserTab, level: Level) -> List<Text> {
  tags = tab.texts(css("#isobars .finding b"))
  var found = List<Text>()
  for i, text in tab.texts(css("#isobars .finding span")) {
    if tags[i] == "{level}" { found.push(text) }
  }

  found
}

fn dotted_gaps(tab: BrowserTab, level: Level) -> Int {
  tab.count(css(".missing[data-level='{level}'] .dash"))
}

test "a misplaced ring round Lanark doesn't hide the line that the high lacks" {
  tab = open_tab("/")
  draw_ring(tab, 1012, circle(at(1608, 925), 120.0))
  hand_in_unfinished(tab)
  expect dotted_gaps(tab, 1012) == 13
  [told, missing] = findings(tab, 1012) else panic("not two findings")
  expect told
    == "Passes on the wrong side of Lanark (1011.5). Move it, or draw another 1012 line there."
  expect missing.starts_with("Missing between ") and missing.ends_with(", and in 12 other gaps.")
}

test "a ring that only leaves out Wyre isn't called missing too" {
  tab = open_tab("/")
  draw_ring(tab, 1012, short_of_wyre)
  hand_in_unfinished(tab)
  expect findings(tab, 1012)
    == ["Passes on the wrong side of Wyre (1014.8). Move it, or draw another 1012 line there."]
  expect dotted_gaps(tab, 1012) == 0
}

fn parts(pair: Str, side: Str, level: Level) -> Text {
  "Passes between {pair}, which are both {side} {level}. Move it, or draw another {level} line there."
}

test "no station is blamed if one way has fewer stations wrong, and the other fewer hPa" {
  tab = open_tab("/?chart=B114")
  draw_ring(tab, 1004, east_of_garvo)
  [told] = verdicts(tab) else panic("not one line")
  expect told == parts("Garvo (1000.5) and Inver (1002.8)", "below", 1004)
    or told == parts("Eskin (1005.0) and Zell (1009.4)", "above", 1004)
  expect advice(tab) == "1004 hPa. {told}" and tab.count(css(".isobar.faulted")) == 1
  hand_in_unfinished(tab)
  expect findings(tab, 1004)[0] == told

  // The verdict hides no gap, not even at the stations that it names.
  survey = chart_called("B114").survey
  [blank] = survey.review([], []).missing.filter(it => it.level == 1004) else panic("not just one")
  inside: List<Text> = ["Inver", "Zell"]
  unparted = blank.gaps.count(gap => inside.has(gap.lower.name) == inside.has(gap.higher.name))
  expect dotted_gaps(tab, 1004) == unparted
}

test "no station is blamed if either way leaves as many wrong" {
  tab = open_tab("/?chart=A45")
  draw_ring(tab, 1000, [
    at(1230, 200), at(1190, 300), at(1080, 350), at(980, 300), at(930, 200), at(980, 100),
    at(1080, 80), at(1190, 100),
  ])

  [told] = verdicts(tab) else panic("not one line")
  expect told.starts_with("Passes between ") and told.contains("Lanark (1003.2)")
  expect told.contains("Porvik") != told.contains("Carnet")
}

fn draw_square(tab: BrowserTab, level: Level, middle: Point) {
  choose_level(tab, level)
  stroke(tab, ring(level, middle.x, middle.y, 80).points)
}

test "of two stations that read the same, “Can't be here” names the one inside the ring first" {
  tab = open_tab("/?chart=A7")
  draw_square(tab, 1012, at(1591, 2429))
  expect verdicts(tab) == ["Can't be here: Isby (1010.4) and Falkor (1010.4) are both below 1012."]
  tab.click("Undo")
  draw_square(tab, 1012, at(1190, 2435))
  expect verdicts(tab) == ["Can't be here: Falkor (1010.4) and Isby (1010.4) are both below 1012."]
}

test "of two stations that read the same, “Passes between” names the one inside the ring first" {
  tab = open_tab("/?chart=A12")
  draw_square(tab, 1008, at(1552, 226))
  expect verdicts(tab) == [parts("Balmor (1009.2) and Solva (1009.2)", "above", 1008)]
}

// On A3, this runs down the east side of the high, and out at the west edge.
const down_and_west =
  [at(1250, 650), at(1350, 1200), at(1220, 1700), at(1000, 2050), at(550, 2330), at(0, 2250)].list()

test "a line doesn't fit with a station close by on its wrong side, until another line mends that" {
  tab = open_tab("/?chart=A3")
  choose_level(tab, 1012)
  stroke(tab, [at(0, 300), at(200, 110), at(500, 100), at(1000, 250)] + down_and_west)
  told = "Passes on the wrong side of Ystra (1011.5). Move it, or draw another 1012 line there."
  expect advice(tab) == "1012 hPa. {told}" and verdicts(tab) == [told]
  stroke(tab, [at(0, 450), at(400, 330), at(600, 0)])
  expect verdicts(tab) == [fits, fits]
}

test "a station that's far from the line is left to the debrief" {
  tab = open_tab("/?chart=A3")
  choose_level(tab, 1012)
  stroke(tab, [at(1100, 0)] + down_and_west)
  expect verdicts(tab) == [fits]
  hand_in_unfinished(tab)
  expect findings(tab, 1012)[0].starts_with("Missing between Ystra (1011.5) and ")
}

const round_ulva = [
  at(720, 1480), at(800, 1320), at(1050, 1260), at(1300, 1350), at(1390, 1550), at(1250, 1680),
  at(950, 1690), at(780, 1600),
]

test "a ring that only lacks its partner is offered one, wherever its verdict shows" {
  set_time_limit(2m)
  tab = open_tab("/?chart=C781")
  draw_ring(tab, 1024, round_ulva)
  told = "Passes on the wrong side of Korsk (1024.7). Move it, or draw another 1024 line there."
  expect advice(tab) == "1024 hPa. {told}" and verdicts(tab) == [told]
  expect tab.count(css(".isobar.faulted")) == 1
  hand_in_unfinished(tab)
  expect findings(tab, 1024)[0] == told and dotted_gaps(tab, 1024) == 8

  tab.click("Back to the pencil")
  draw_ring(tab, 1024, [
    at(1560, 1640), at(1800, 1560), at(2200, 1680), at(2480, 1900), at(2500, 2300), at(2200, 2620),
    at(1900, 2560), at(1700, 2200), at(1540, 1850),
  ])
  expect verdicts(tab) == [fits, fits]
  hand_in_unfinished(tab)
  expect findings(tab, 1024).is_empty()
}

test "that ring's partner is missing in every gap but Korsk's" {
  survey = chart_called("C781").survey
  review = survey.review([Isobar { level: 1024, points: round_ulva + [round_ulva[0]] }], [])
  [missing] = review.missing.filter(it => it.level == 1024) else panic("not just one")
  expect missing.gaps.map(gap => "{gap.higher.name} {gap.lower.name}").sorted() == [
    "Fyrna Grisby", "Fyrna Malby", "Fyrna Unst", "Holt Malby", "Holt Varn", "Jessel Aldby",
    "Jessel Tolva", "Jessel Unst",
  ]
}

test "a ring that's drawn before the one round it is offered that one" {
  tab = open_tab("/")
  draw_ring(tab, 992, circle(at(2830, 1400), 70.0))
  told = "Can't be here without a 996 line between it and Varn (996.8). Move it, or draw that line."
  expect advice(tab) == "992 hPa. {told}" and verdicts(tab) == [told]
  expect tab.count(css(".isobar.faulted")) == 1
  draw_ring(tab, 996, [
    at(2420, 1450), at(2550, 1280), at(2800, 1250), at(2940, 1330), at(2950, 1480), at(2750, 1620),
    at(2500, 1600),
  ])
  expect tab.count(css(".isobar")) == 2 and tab.count(css(".faulted")) == 0
}
