// Words on the chart keep off each other, as the browser measures them.
import test_tabs { BrowserTab, css, open_tab }
import ./testing/a1 { first_chart }
import ./testing/samples { at, named }
import ./testing/student { hand_in_unfinished, mark }
import ./views/lettering { usual_offset }
import ./weather/chart { Chart }
import ./weather/code { Code, Difficulty }

with test_tabs

// The readings and names that something of this kind overlaps.
fn covered_by(tab: BrowserTab, selector: Str) -> List<Text> {
  (covers, words) = (tab.bounding_boxes(css(selector)), tab.texts(css(".station text")))
  expect not covers.is_empty()
  var covered = List<Text>()
  for i, box in tab.bounding_boxes(css(".station text")) {
    if covers.any(cover => cover.overlaps(box)) { covered.push(words[i]) }
  }

  covered
}

test "no red word covers a station's on A575 or A1" {
  tab = open_tab("/?chart={each("A575", "A1")}")
  hand_in_unfinished(tab)
  expect covered_by(tab, ".note") == []
}

test "Denholm's words make way for an H on A575's high" {
  tab = open_tab("/?chart=A575")
  hand_in_unfinished(tab)
  tab.click("Back to the pencil")
  mark(tab, "High", at(3300, 830))
  expect covered_by(tab, ".mark") == []
  expect tab.attribute(css(".mark"), "transform") == "translate(3300 830)"
}

test "on a wide screen or a phone, no note, mark or + covers a station's words" {
  set_time_limit(2m)
  code = Code { difficulty: each(Difficulty.settled, :changeable, :stormy), number: each(30, 781) }
  tab = open_tab("/?chart={code.name()}")
  tab.resize(each(1400, 390), 900)

  // One center is marked, and one mark is wrong and right on a station.
  chart = Chart(code)
  mark(tab, "Low", chart.true_centers[0].at)
  mark(tab, "High", chart.survey.faulty.at)
  hand_in_unfinished(tab)
  expect covered_by(tab, ".note, .mark, .true-center") == []
}

test "A575's faulty note names Solva, and is nearer to it than to any other station" {
  tab = open_tab("/?chart=A575")
  hand_in_unfinished(tab)
  expect tab.texts(css(".faulty text")) == ["Faulty: Solva is really 1015.0"]
  note = tab.bounding_box(css(".faulty text"))
  (x, y) = (note.x + note.width / 2.0, note.y + note.height / 2.0)
  expect tab.bounding_boxes(css(".site"))
      .min_by(site => (site.x - x).powi(2) + (site.y - y).powi(2))
    == tab.bounding_box(css("[aria-label^='Solva,'] .site"))
}

test "the stations are drawn over every mark and note, in case there's no clear place" {
  tab = open_tab("/")
  mark(tab, "High", at(2000, 2000))
  hand_in_unfinished(tab)
  for kind in [".mark", ".strike", ".missing", ".unmarked", ".faulty"] {
    expect tab.count(css("{kind} ~ .station")) > 0 and tab.count(css(".station ~ {kind}")) == 0
  }
}

test "a true center's + is over the student's mark, and clear of words and notes" {
  tab = open_tab("/")
  mark(tab, "High", at(810, 1230))
  hand_in_unfinished(tab)
  tab.type("Show the true field", "60")
  expect tab.attribute(css(".true-centers"), "opacity") == "0.6"
  expect tab.count(css(".mark ~ .station ~ .true-centers .true-center")) == 2
  expect tab.count(css(".true-centers ~ *")) == 0 and covered_by(tab, ".true-center") == []
  notes = tab.bounding_boxes(css(".note"))
  for plus in tab.bounding_boxes(css(".true-center")) {
    expect not notes.any(note => note.overlaps(plus))
  }
}

test "words only make way for a + during the debrief, so they give no center away" {
  tab = open_tab("/")

  // Kirna's words are where the high's + will be.
  kirna = named(first_chart.survey.plotted(), "Kirna")
  usual = usual_offset(kirna.wind)
  in_place = css("[aria-label^='Kirna,'] .reading[x='{usual.x}'][y='{usual.y}']")
  expect tab.count(in_place) == 1
  hand_in_unfinished(tab)
  expect tab.count(in_place) == 0
  tab.click("Back to the pencil")
  expect tab.count(in_place) == 1 and tab.count(css(".true-center")) == 0
}

test "the Guide button stays beside Charts and the chart's name" {
  tab = open_tab("/?chart={each("B417", "B888", "C888")}")
  for width in [1440, 900, 390, 320] {
    tab.resize(width, 900)
    (name, guide) = (tab.bounding_box(css(".chart-name")), tab.bounding_box("Guide"))
    expect guide.y == tab.bounding_box("Charts").y and name.x + name.width <= guide.x
    expect name.height < guide.height and not tab.overflows_horizontally(css("aside > header"))
  }
}
