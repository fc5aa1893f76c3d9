import test_tabs { BrowserTab, becomes_true, css, open_tab, wait }
import ./testing/a1 { down_the_chart }
import ./testing/charts { chart_called }
import ./testing/samples { at }
import ./testing/screen { advice, chosen_level, fits, labels, verdicts }
import ./testing/student { choose_level, hand_in_unfinished, mark, start_over, stroke }

with test_tabs

const b417_readings = """
  1016.4 1018.3 1006.2 1010.6 1012.7 1022.3 998.3 1015.6 1023.5 1011.2 1026.5 1005.1 994.6 1002.6
  1022.2 1014.3 1027.4 1005.9 998.5 1023.2 1000.7 1018.4 1022.6 1022.6 1012.6 1008.8 997.9 1009.6
  1003.3 1016.9 1015.6 1018.3 1003.3 1011.1 1017.3 1005.2 1015.0 1017.4 1011.2 1016.5 1017.3
  1020.8 1017.8 1013.4 1015.1 1017.6 1018.0 1017.0 1017.0 1018.0
  """

// A ring round Ilma, which is the only reading below 996, with a low in it.
const b417_work = `{"lines":[{"level":996,"points":[{"x":3250,"y":700},{"x":3450,"y":700},`
  + `{"x":3350,"y":900},{"x":3250,"y":700}]}],"draft":null,`
  + `"marks":[{"kind":"low","at":{"x":3348,"y":777}}],"suspect":"Arvik"}`

fn chart_name(tab: BrowserTab) -> Text { tab.texts(css(".chart-name")).join("") }

fn open_by_code(tab: BrowserTab, name: Str) {
  tab.click("Charts")
  tab.type("Chart code", name)
  tab.click("Open")
}

test "a link opens its chart, and a later visit opens the same one" {
  tab = open_tab("/?chart=C417")
  reports = chart_called("C417").survey.plotted()
  expect chart_name(tab) == "Chart C417 · Stormy"
  expect tab.texts(css(".reading")) == reports.map(report => report.reading())
  tab.visit("/")
  expect tab.address() == "/?chart=C417"
}

// The figures here are written out, so that they can't change along with the generator.
test "a link that was shared shows the weather that it always has" {
  tab = open_tab("/?chart=B417")
  expect tab.texts(css(".reading")).join(" ") == b417_readings.words().list().join(" ")
  expect tab.texts(css(".station[transform='translate(1000 152)'] text")) == ["1016.4", "Holt"]
  expect tab.texts(css(".station[transform='translate(3805 2628)'] text")) == ["1018.0", "Torsk"]
  hand_in_unfinished(tab)
  expect tab.attribute(css(".faulty"), "transform") == "translate(2099 2382)"
  expect tab.count(css(".true-center[transform='translate(2423 1473)']")) == 1
}

test "work that an earlier version saved still fits its chart" {
  tab = open_tab("/?chart=B417")
  tab.store_file("work/B417", b417_work.bytes)
  tab.reload()
  expect becomes_true(2s, () => labels(tab) == ["996"])
  expect verdicts(tab) == [fits]
  expect tab.texts(css(".progress"))
    == ["You've marked 0 highs and 1 low.", "You suspect Arvik (1020.8)."]
}

test "a code that means nothing is explained, in a link or in the form" {
  tab = open_tab("/?chart=Z9")
  expect advice(tab) == "There's no chart called Z9, so here is A1."
  open_by_code(tab, "B1000")
  expect tab.is_visible("A code is A, B or C, and then a number from 1 to 999.")
  tab.type("Chart code", " b12")
  tab.click("Open")
  expect chart_name(tab) == "Chart B12 · Changeable" and tab.count(css("dialog")) == 0
}

test "the next chart starts with the answers hidden" {
  tab = open_tab("/")
  hand_in_unfinished(tab)
  tab.click("Next chart")
  tab.click("New changeable chart")
  wait(5s)
  expect chart_name(tab).ends_with("Changeable") and tab.count(css(".truth, .faulty")) == 0
}

test "another chart offers its own pressures, with the middle one chosen" {
  tab = open_tab("/")
  choose_level(tab, 992)
  open_by_code(tab, "C781")
  expect tab.texts(css(".levels button")).join(" ")
    == "988 992 996 1000 1004 1008 1012 1016 1020 1024 1028 1032"
  expect chosen_level(tab) == "1012"
}

test "each chart keeps its own work, through a reload and Back" {
  tab = open_tab("/")
  stroke(tab, down_the_chart)
  mark(tab, "Low", at(2000, 1000))
  open_by_code(tab, "B2")
  expect labels(tab).is_empty() and tab.is_disabled("Undo")
  tab.back()
  expect labels(tab) == ["1008"]
  tab.reload()
  expect becomes_true(2s, () => labels(tab) == ["1008"] and tab.texts(css(".mark")) == ["L"])
  tab.click("Charts")
  expect tab.texts(css(".started button")) == ["A1"]
}

test "starting over can be undone" {
  tab = open_tab("/")
  expect tab.is_disabled("Start over")
  stroke(tab, down_the_chart)
  start_over(tab)
  expect labels(tab).is_empty()
  tab.click("Undo")
  tab.reload()
  expect becomes_true(2s, () => labels(tab) == ["1008"])
}

test "two tabs on one chart add to the same work, and Undo can't erase the other's" {
  (first, second) = (open_tab("/"), open_tab("/"))
  stroke(first, down_the_chart)
  expect becomes_true(2s, () => labels(second).size == 1)
  stroke(second, [at(2000, 0), at(2000, 2800)])
  expect becomes_true(2s, () => labels(first).size == 2)
  expect first.is_disabled("Undo")
}

test "going back while the question is up doesn't hand in the other chart" {
  tab = open_tab("/")
  open_by_code(tab, "B2")
  tab.click("Hand in for the debrief")
  tab.back()
  expect chart_name(tab) == "Chart A1 · Settled" and tab.count(css(".faulty, dialog")) == 0
}
