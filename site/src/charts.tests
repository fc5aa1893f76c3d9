import test_tabs { BrowserTab, becomes_true, css, open_tab, wait }
import ./rules/samples { at }
import ./student { advice, hand_in_unfinished, labels, mark, stroke }
import ./weather/chart { Chart }
import ./weather/code { Code }

with test_tabs

const down_the_chart = [at(1000, 0), at(1000, 2800)]

fn chart_name(tab: BrowserTab) -> Text { tab.texts(css(".chart-name")).join("") }

fn open_by_code(tab: BrowserTab, name: Str) {
  tab.click("Charts")
  tab.type("Chart code", name)
  tab.click("Open")
}

test "a link opens its chart, and a later visit opens the same one" {
  tab = open_tab("/?chart=C417")
  reports = Chart(Code { difficulty: :stormy, number: 417 }).survey.plotted()
  expect chart_name(tab) == "Chart C417 · Stormy"
  expect tab.texts(css(".reading")) == reports.map(report => report.reading())
  tab.visit("/")
  expect tab.address() == "/?chart=C417"
}

test "a code that means nothing is explained, in a link or in the form" {
  tab = open_tab("/?chart=Z9")
  expect advice(tab) == "There's no chart called Z9, so here is A1."
  open_by_code(tab, "B1000")
  expect tab.is_visible("A code is A, B or C, and then a number from 1 to 999.")
  tab.type("Chart code", " b12")
  tab.click("Open")
  expect chart_name(tab) == "Chart B12 · Changeable" and tab.count(css("dialog")) == 0
}

test "the next chart starts with the answers hidden" {
  tab = open_tab("/")
  hand_in_unfinished(tab)
  tab.click("Next chart")
  tab.click("New changeable chart")
  wait(5s)
  expect chart_name(tab).ends_with("Changeable") and tab.count(css(".truth, .faulty")) == 0
}

test "each chart keeps its own work, through a reload and Back" {
  tab = open_tab("/")
  stroke(tab, down_the_chart)
  mark(tab, "Low", at(2000, 1000))
  open_by_code(tab, "B2")
  expect labels(tab).is_empty() and tab.is_disabled("Undo")
  tab.back()
  expect labels(tab) == ["1008"]
  tab.reload()
  expect becomes_true(2s, () => labels(tab) == ["1008"] and tab.texts(css(".mark")) == ["L"])
  tab.click("Charts")
  expect tab.texts(css(".started button")) == ["A1"]
}

test "starting over can be undone" {
  tab = open_tab("/")
  expect tab.is_disabled("Start over")
  stroke(tab, down_the_chart)
  tab.click("Start over")
  expect labels(tab).is_empty()
  tab.click("Undo")
  tab.reload()
  expect becomes_true(2s, () => labels(tab) == ["1008"])
}

test "two tabs on one chart add to the same work, and Undo can't erase the other's" {
  (first, second) = (open_tab("/"), open_tab("/"))
  stroke(first, down_the_chart)
  expect becomes_true(2s, () => labels(second).size == 1)
  stroke(second, [at(2000, 0), at(2000, 2800)])
  expect becomes_true(2s, () => labels(first).size == 2)
  expect first.is_disabled("Undo")
}

test "going back while the question is up doesn't hand in the other chart" {
  tab = open_tab("/")
  open_by_code(tab, "B2")
  tab.click("Hand in for the debrief")
  tab.back()
  expect chart_name(tab) == "Chart A1 · Settled" and tab.count(css(".faulty, dialog")) == 0
}
