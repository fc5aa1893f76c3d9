// The worked example in README.md, step by step. If one changes, so must the other.
import test_tabs { BrowserTab, css, open_tab }
import ./rules/geometry { Point }
import ./testing/a1 { first_chart }
import ./testing/samples { at, named }
import ./testing/screen { advice, labels }
import ./testing/student { choose_level, click_out, draw_ring, mark, stroke }

with test_tabs

fn place_of(name: Str) -> Point { named(first_chart.survey.plotted(), name).at }

fn names_in(tab: BrowserTab, tint: Str) -> Text {
  tab.texts(css(".station.{tint} .name")).sorted().join(" ")
}

const short_of_corvik = [
  at(2800, 1700), at(2550, 1780), at(2200, 1830), at(2080, 1500), at(2170, 1100), at(2400, 1000),
  at(2650, 990), at(3000, 1130), at(3200, 1330), at(3150, 1560),
]

const round_nine = [
  at(2400, 740), at(2880, 760), at(3320, 1020), at(3560, 1440), at(3500, 1820), at(3100, 1990),
  at(2750, 2080), at(2320, 2040), at(1980, 1830), at(1850, 1540), at(2070, 1040),
]

const round_seven = [
  at(1450, 900), at(1100, 620), at(600, 540), at(200, 640), at(70, 900), at(250, 1650),
  at(600, 1850), at(1100, 1900), at(1400, 1400),
]

const round_two = [at(330, 1150), at(700, 950), at(1120, 1200), at(950, 1480), at(450, 1400)]

test "the worked example goes as README.md shows it" {
  set_time_limit(2m)
  tab = open_tab("/?chart=A1")
  tab.click("Draw the first one for me")
  expect labels(tab) == ["1008"]

  // Nobody clicks exactly halfway.
  choose_level(tab, 996)
  expect names_in(tab, "below") == "Kaldo"
  share = each(0.4, 0.5, 0.6)
  around: List<Text> = ["Ystra", "Bodrin", "Varn", "Corvik", "Garvo", "Ystra"]
  click_out(tab, around.map(name => place_of("Kaldo").toward(place_of(name), share)))
  expect advice(tab) == "996 hPa. Fits the reports on either side."

  choose_level(tab, 1000)
  expect names_in(tab, "below") == "Corvik Garvo Kaldo Varn Ystra"
  draw_ring(tab, 1000, short_of_corvik)
  expect advice(tab)
    == "1000 hPa. Passes on the wrong side of Corvik (999.6). Move it, or draw another 1000 line there."

  tab.click("Nudge")
  stroke(tab, [short_of_corvik[0], at(2860, 1880)])
  expect advice(tab) == "1000 hPa. Fits the reports on either side."

  choose_level(tab, 1004)
  expect names_in(tab, "below") == "Bodrin Corvik Garvo Halden Kaldo Morva Oban Varn Ystra"
  draw_ring(tab, 1004, round_nine)
  expect advice(tab) == "1004 hPa. Fits the reports on either side."

  choose_level(tab, 1016)
  expect names_in(tab, "above") == "Holt Kirna"
  draw_ring(tab, 1016, round_two)
  expect advice(tab) == "1016 hPa. Fits the reports on either side."

  choose_level(tab, 1012)
  expect names_in(tab, "above") == "Grisby Harra Holt Kirna Rask Skarn Tolva Wyre"
  draw_ring(tab, 1012, round_seven)
  expect advice(tab) == "1012 hPa. Fits the reports on either side."

  for (tool, name) in [("Low", "Kaldo"), ("High", "Kirna"), ("Suspect", "Grisby")] {
    mark(tab, tool, place_of(name))
  }

  tab.click("Hand in for the debrief")
  expect tab.is_visible("A sound analysis. Pin it up.")
  expect tab.is_visible(
    "Grisby (1015.9) read 9.3 hPa too high. It wasn't counted against any line."
  )
}
