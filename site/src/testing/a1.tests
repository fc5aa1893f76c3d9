// Chart A1, and lines that the page tests draw on it.
import test_tabs { BrowserTab }
import ../rules/isobar { Isobar, Level }
import ../rules/tips { Place, tips_for }
import ./charts { chart_called }
import ./samples { at }
import ./screen { drawn }

// The chart that a first visit opens.
pub const first_chart = chart_called("A1")

pub fn true_line(level: Level) -> Isobar {
  first_chart.true_lines.first_where(line => line.level == level) else panic("no such line")
}

pub const down_the_chart = [at(1000, 0), at(1000, 2800)]

// These go round every reading above 1012 but Wyre's.
pub const short_of_wyre = [
  at(1450, 900), at(1100, 620), at(600, 540), at(200, 640), at(70, 900), at(200, 1650),
  at(600, 1750), at(1000, 1520), at(1400, 1400),
]

const west_arc = [
  at(3000, 1790), at(2600, 1860), at(2200, 1790), at(2080, 1500), at(2170, 1230), at(2400, 1020),
  at(2650, 970),
].list()

// These are 1000 rings round the low, which differ in how they pass Varn, on its east side.
pub const well_spaced = west_arc + [at(3000, 1080), at(3230, 1330), at(3260, 1560)]
pub const tight = west_arc + [at(3000, 1080), at(3080, 1300), at(3100, 1520)]
pub const tighter = west_arc + [at(2930, 1170), at(3050, 1300), at(3060, 1520)]
pub const lopsided = west_arc + [at(3000, 1080), at(3080, 1300), at(3340, 1730)]

const kinked_arc = [
  at(2400, 770), at(2880, 760), at(3320, 1020), at(3600, 1440), at(3520, 1820), at(3150, 1950),
  at(3000, 1900), at(3000, 2130), at(2750, 2110), at(2320, 2080), at(1950, 1960),
].list()

// These are 1004 rings that cut across the wind. The second is too near Ulva as well.
pub const kinked = kinked_arc + [at(1870, 1560), at(2070, 1040)]
pub const bulging = kinked_arc + [at(1720, 1600), at(2070, 1040)]

pub const near_varn = "Too near Varn (996.8). Move it toward Halden (1001.4)."

pub const across_the_wind =
  "Cuts across the wind between Corvik and Ranna. Turn it to follow their arrows."

// The places of the tip on the page's one line, which is a 1000 ring, as it has been smoothed.
pub fn tip_places(tab: BrowserTab) -> List<Place> {
  tips_for(first_chart.survey.sound, Isobar { level: 1000, points: drawn(tab)[0] })[0].places
}
