// Reads back what the page shows.
import test_tabs { BrowserTab, css }
import ../rules/geometry { Point }

pub const fits = "Fits the reports on either side."
pub const carry_on = "Carry on from the loose end until you reach the edge again."

pub fn chosen_level(tab: BrowserTab) -> Text {
  tab.texts(css(".levels [aria-pressed=true]")).join(" ")
}

pub fn labels(tab: BrowserTab) -> List<Text> { tab.texts(css(".isobar .label")) }

// The words under the chart.
pub fn advice(tab: BrowserTab) -> Text { tab.texts(css(".advice p")).join("") }

// The verdicts in the list of lines, which has the newest first.
pub fn verdicts(tab: BrowserTab) -> List<Text> { tab.texts(css(".line p")) }

pub fn tip_texts(tab: BrowserTab) -> List<Text> { tab.texts(css(".line .tip .words")) }

pub fn tip_marks(tab: BrowserTab) -> Int { tab.count(css(".tip-mark")) }

// The points of each line on the chart, oldest first.
pub fn drawn(tab: BrowserTab) -> List<List<Point>> {
  List.filled_by(tab.count(css(".isobar")), i => {
    path = tab.attribute(css(":nth-child({i + 1} of .isobar) > .stroke"), "d") else panic("no line")
    path[1..].split('L').list().map(pair => {
      [x, y] = pair.words().list().filter_map(word => word.to_float()) else panic("not a point")
      Point.nearest(x, y)
    })
  })
}

// The unfinished line's path, as in "M1000 0L1200 1400".
pub fn unfinished(tab: BrowserTab) -> Text? {
  if tab.count(css(".draft")) == 0 { none } else { tab.attribute(css(".draft .stroke"), "d") }
}

// The lines, the unfinished one and the words under the chart.
pub type Sight = (List<List<Point>>, Text?, Text)

pub fn seen(tab: BrowserTab) -> Sight { (drawn(tab), unfinished(tab), advice(tab)) }
