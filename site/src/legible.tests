// Words on the chart keep off each other, as the browser measures them.
import test_tabs { BrowserTab, css, open_tab }
import ./rules/samples { at }
import ./student { hand_in_unfinished, mark }
import ./weather/chart { Chart }
import ./weather/code { Code, Difficulty }

with test_tabs

// The readings and names that something of this kind overlaps.
fn covered_by(tab: BrowserTab, selector: Str) -> List<Text> {
  (covers, words) = (tab.bounding_boxes(css(selector)), tab.texts(css(".station text")))
  expect not covers.is_empty()
  var covered = List<Text>()
  for i, box in tab.bounding_boxes(css(".station text")) {
    if covers.any(cover => cover.overlaps(box)) { covered.push(words[i]) }
  }

  covered
}

test "no red word covers a station's on A575 or A1" {
  tab = open_tab("/?chart={each("A575", "A1")}")
  hand_in_unfinished(tab)
  expect covered_by(tab, ".note") == []
}

test "Denholm's words make way for an H on A575's high" {
  tab = open_tab("/?chart=A575")
  hand_in_unfinished(tab)
  tab.click("Back to the pencil")
  mark(tab, "High", at(3300, 830))
  expect covered_by(tab, ".mark") == []
  expect tab.attribute(css(".mark"), "transform") == "translate(3300 830)"
}

test "on a wide screen or a phone, no note or mark covers a station's words" {
  set_time_limit(2m)
  code = Code { difficulty: each(Difficulty.settled, :changeable, :stormy), number: each(30, 781) }
  tab = open_tab("/?chart={code.name()}")
  tab.resize(each(1400, 390), 900)

  // One center is marked, and one mark is stray and right on a station.
  chart = Chart(code)
  mark(tab, "Low", chart.true_centers[0].at)
  mark(tab, "High", chart.survey.faulty.at)
  hand_in_unfinished(tab)
  expect covered_by(tab, ".note, .mark") == []
}

test "A575's faulty note names Solva, and is nearer to it than to any other station" {
  tab = open_tab("/?chart=A575")
  hand_in_unfinished(tab)
  expect tab.texts(css(".faulty text")) == ["Faulty: Solva is really 1015.0"]
  note = tab.bounding_box(css(".faulty text"))
  (x, y) = (note.x + note.width / 2.0, note.y + note.height / 2.0)
  expect tab.bounding_boxes(css(".site"))
      .min_by(site => (site.x - x).powi(2) + (site.y - y).powi(2))
    == tab.bounding_box(css("[aria-label^='Solva,'] .site"))
}

test "the stations are drawn over every mark and note, in case there's no clear place" {
  tab = open_tab("/")
  mark(tab, "High", at(2000, 2000))
  hand_in_unfinished(tab)
  for kind in [".mark", ".strike", ".missing", ".unmarked", ".faulty"] {
    expect tab.count(css("{kind} ~ .station")) > 0 and tab.count(css(".station ~ {kind}")) == 0
  }
}

test "the Guide button stays beside Charts and the chart's name" {
  tab = open_tab("/?chart={each("B417", "B888", "C888")}")
  for width in [1440, 900, 390, 320] {
    tab.resize(width, 900)
    (name, guide) = (tab.bounding_box(css(".chart-name")), tab.bounding_box("Guide"))
    expect guide.y == tab.bounding_box("Charts").y and name.x + name.width <= guide.x
    expect name.height < guide.height and not tab.overflows_horizontally(css("aside > header"))
  }
}
