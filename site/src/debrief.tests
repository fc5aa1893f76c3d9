import test_tabs { BrowserTab, css, open_tab, wait }
import ./rules/isobar { Level }
import ./testing/a1 { down_the_chart, first_chart, true_line }
import ./testing/charts { chart_called }
import ./testing/samples { at, named }
import ./testing/screen { fits, labels, verdicts }
import ./testing/student { choose_level, hand_in_unfinished, mark, stroke, trace_line }

with test_tabs

// On the first chart, the high is near Kirna and the low near Kaldo, and Grisby is faulty. The
// field there is 1006.62 hPa.
const high = at(850, 1200)
const low = at(2650, 1400)
const grisby = first_chart.survey.faulty.at

fn outcomes(tab: BrowserTab) -> List<Text> { tab.texts(css(".outcome")) }

test "a full analysis is accepted" {
  set_time_limit(2m)
  tab = open_tab("/")
  for line in first_chart.true_lines { trace_line(tab, line) }

  mark(tab, "High", high)
  mark(tab, "Low", low)
  mark(tab, "Suspect", grisby)
  tab.click("Hand in for the debrief")
  expect tab.is_visible("A sound analysis. Pin it up.")
  expect outcomes(tab) == ["Right", "Right", "Right"] and tab.count(css(".finding, .missing")) == 0
  sound_count = tab.count(css(".station")) - 1
  expect tab.texts(css(".panel-body section > p")) == [
    "Every line agrees with the {sound_count} sound reports, and none is missing.",
    "They're 0.0 hPa from the true field on average, which doesn't count against them.",
    "You found 2 of the 2 centers.",
    "Grisby (1015.9) read 9.3 hPa too high. It wasn't counted against any line.",
  ]

  tab.click("Back to the pencil")
  mark(tab, "Suspect", grisby)
  hand_in_unfinished(tab)
  expect tab.is_visible("Your isobars hold up.") and outcomes(tab) == ["Right", "Right", "To mend"]
}

// Grisby is outside the true 1004 ring, and reads above 1004 too. This ring takes it in.
const round_grisby_too = [
  at(2412, 760), at(2750, 700), at(2800, 350), at(3050, 350), at(3100, 800), at(3440, 1150),
  at(3601, 1440), at(3520, 1823), at(3200, 1981), at(2320, 2077), at(1949, 1900), at(1874, 1560),
  at(1986, 1200), at(2168, 920), at(2412, 760),
]

test "a line on the wrong side of the faulty station fits, and the drawing is accepted" {
  set_time_limit(2m)
  tab = open_tab("/")
  choose_level(tab, 1004)
  stroke(tab, round_grisby_too)
  expect verdicts(tab) == [fits]
  for line in first_chart.true_lines.filter(other => other.level != 1004) { trace_line(tab, line) }

  hand_in_unfinished(tab)
  expect tab.is_visible("Your isobars hold up.") and tab.count(css("#isobars .finding")) == 0
}

test "one impossible line spoils a drawing that has none missing" {
  set_time_limit(2m)
  tab = open_tab("/")
  for line in first_chart.true_lines { trace_line(tab, line) }

  // This is the ring that Grisby's reading would call for, if it were sound. Narby is nearest.
  choose_level(tab, 1012)
  stroke(tab, [at(2820, 360), at(3020, 360), at(3020, 560), at(2820, 560), at(2820, 360)])
  hand_in_unfinished(tab)
  expect tab.is_visible("The isobars need more work.")
  expect tab.texts(css("#isobars .outcome")) == ["To mend"] and tab.count(css("#isobars p")) == 0
  expect tab.texts(css("#isobars .finding span")) == [
    "Can't be here without a 1008 line between it and Narby (1007.2). Move it, or draw that line.",
  ]
}

test "missing and impossible lines are listed, and shown on the chart" {
  set_time_limit(2m)
  tab = open_tab("/")
  for level in [996, 1004, 1012] { trace_line(tab, true_line(level)) }

  choose_level(tab, 992)
  stroke(tab, [at(3300, 2800), at(3500, 2700), at(3800, 2800)])
  hand_in_unfinished(tab)
  expect tab.is_visible("The isobars need more work.")
  expect tab.texts(css("#isobars .finding b")) == ["992", "1000", "1008", "1016"]
  expect tab.texts(css("#isobars .finding span"))[0]
    == "Can't be here without a 996 line between it and Wick (1008.7). Move it, or draw that line."
  expect tab.texts(css(".missing text")) == ["1000?", "1008?", "1016?"]
  gaps = tab.count(css(".missing[data-level='1000'] .dash"))
  expect tab.texts(css("#isobars .finding span"))[1]
    == "Missing between Varn (996.8) and Balmor (1006.1), and in {gaps - 1} other gaps."
  tab.hover(css("#isobars .finding", showing: "1016"))
  expect tab.texts(css(".missing.lit text")) == ["1016?"]
}

test "a wrong mark and a wrong suspect are each explained" {
  tab = open_tab("/")
  mark(tab, "Low", low)
  mark(tab, "High", grisby)
  mark(tab, "Suspect", at(2580, 1450))
  hand_in_unfinished(tab)
  expect tab.is_visible("You found 1 of the 2 centers.")
  expect tab.texts(css("#centers .finding span, #fault .finding span")) == [
    "The high near Kirna (1018.6) isn't marked.",
    "The reports show no high near Bodrin (1001.2).",
    "You circled Kaldo (994.3), which is sound.",
  ]

  expect tab.texts(css(".unmarked, .faulty text")) == ["H?", "Faulty: Grisby is really 1006.6"]
}

test "a mark that misses its center is told so, and not that there's none" {
  tab = open_tab("/?chart=A35")
  mark(tab, "Low", at(1784, 1136))
  mark(tab, "Low", at(3100, 600))
  selby = named(chart_called("A35").survey.sound.reports, "Selby")
  mark(tab, "High", selby.at)
  hand_in_unfinished(tab)
  found = tab.texts(css("#centers .finding span"))
  expect found.has("The low near Selby (1000.8) isn't marked.")
  expect found[2..] == [
    "This L is too far from the low near Selby (1000.8).",
    "The reports show no low near Denholm (1014.6).",
    "The reports show no high near Selby (1000.8).",
  ]
}

test "a wrong mark spoils the highs and lows, even when every center is found" {
  tab = open_tab("/")
  mark(tab, "Low", low)
  mark(tab, "High", high)
  mark(tab, "High", grisby)
  hand_in_unfinished(tab)
  expect tab.is_visible("You found 2 of the 2 centers.")
  expect tab.texts(css("#centers .outcome")) == ["To mend"]
}

test "a ring round the whole chart doesn't make a high of the low, or a low of the high" {
  tab = open_tab("/")
  stroke(tab, [at(200, 200), at(3800, 200), at(3800, 2600), at(200, 2600), at(200, 200)])
  mark(tab, "High", low)
  mark(tab, "Low", high)
  hand_in_unfinished(tab)
  expect tab.is_visible("You found 0 of the 2 centers.")
  expect tab.count(css(".isobar")) == 1 and tab.count(css("#centers .finding")) == 4
}

test "it asks before giving the answers away, and says what's left to do" {
  tab = open_tab("/")
  stroke(tab, [at(1000, 1000), at(1000, 1500)])
  mark(tab, "Low", low)
  tab.click("Hand in for the debrief")
  expect tab.is_visible(
    "One line has a loose end, and won't count. There are no isobars. No station is circled. The debrief shows the answers."
  )
  tab.click("Keep working")
  expect tab.count(css(".faulty")) == 0 and tab.count(css(".draft")) == 1
}

test "nothing can be drawn during the debrief" {
  tab = open_tab("/")
  hand_in_unfinished(tab)
  stroke(tab, down_the_chart)
  tab.click("Back to the pencil")
  expect labels(tab).is_empty() and tab.count(css(".faulty, .missing")) == 0
  stroke(tab, down_the_chart)
  expect labels(tab) == ["1008"]
}

fn truth_opacity(tab: BrowserTab) -> F64? { tab.attribute(css(".truth"), "opacity")?.to_float() }

test "the findings come first, and then the true field fades in" {
  tab = open_tab("/")
  expect tab.count(css(".truth")) == 0
  hand_in_unfinished(tab)
  wait(1.9s)
  expect truth_opacity(tab) == 0.0 and tab.count(css(".finding")) > 0
  wait(1.35s)
  expect (truth_opacity(tab) else 0.0).is_near(0.5, 0.05)
  wait(1.5s)
  expect truth_opacity(tab) == 1.0
  expect tab.texts(css(".legend span")) == ["996", "1000", "1004", "1008", "1012", "1016"]
  expect tab.count(css(".true-line")) == 7 and tab.count(css(".true-center")) == 2
  start = true_line(996).points[0]
  expect tab.count(css(".true-line[d^='M{start.x} {start.y}L']")) == 1
}

test "the slider takes over from the fade, and a second debrief fades in afresh" {
  tab = open_tab("/")
  hand_in_unfinished(tab)
  wait(3s)
  tab.type("Show the true field", "20")
  wait(3s)
  expect truth_opacity(tab) == 0.2
  tab.click("Back to the pencil")
  expect tab.count(css(".truth")) == 0
  hand_in_unfinished(tab)
  expect truth_opacity(tab) == 0.0
}

// Each band's color is given twice, since the browser rewrites the one in the legend's style.
const bands: List<(Level, Text, Text)> = [
  (996, "hsl(208 75% 68%)", "rgb(112, 177, 235)"),
  (1000, "hsl(205 75% 74%)", "rgb(139, 197, 238)"),
  (1004, "hsl(202 75% 80%)", "rgb(166, 214, 242)"),
  (1008, "hsl(199 75% 86%)", "rgb(193, 229, 246)"),
  (1012, "hsl(42 75% 83%)", "rgb(244, 225, 179)"),
  (1016, "hsl(37 75% 76%)", "rgb(240, 205, 148)"),
]

test "the true field's bands have the legend's colors, and lie where its lines do" {
  tab = open_tab("/")
  hand_in_unfinished(tab)
  for i, (level, hsl, rgb) in bands {
    (band, swatch) = (css(".bands > :nth-child({i + 2})"), css(".legend li:nth-child({i + 2})"))
    point = true_line(level).points[5]
    expect (tab.attribute(band, "d") else "").contains("L{point.x} {point.y}L")
    expect tab.attribute(band, "fill") == hsl
    expect tab.attribute(swatch, "style") == "border-top-color: {rgb};"
  }
}

test "a missing line is dotted in where the readings put it, and the faulty station is struck out" {
  tab = open_tab("/")
  hand_in_unfinished(tab)

  // 996 is 17/25 of the way from Kaldo's 994.3 to Varn's 996.8.
  reports = first_chart.survey.plotted()
  (kaldo, varn) = (named(reports, "Kaldo"), named(reports, "Varn"))
  place = kaldo.at.toward(varn.at, 0.68)
  expect tab.count(css(".missing[data-level='996'] g[transform^='translate({place.x} {place.y})']"))
    == 1
  expect tab.attribute(css(".faulty"), "transform") == "translate({grisby.x} {grisby.y})"
}
