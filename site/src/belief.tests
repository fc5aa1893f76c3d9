import test_tabs { BrowserTab, css, open_tab }
import ./testing/a1 { first_chart }
import ./testing/charts { chart_called }
import ./testing/samples { at }
import ./testing/screen { labels }
import ./testing/student { circle, draw_ring, hand_in_unfinished, trace_line }

with test_tabs

fn remarks(tab: BrowserTab) -> List<Text> { tab.texts(css("#fault .remark")) }

test "a bull's-eye round Grisby is remarked on once it's well out, in an accepted drawing's debrief" {
  set_time_limit(2m)
  tab = open_tab("/")
  for line in first_chart.true_lines { trace_line(tab, line) }

  // Grisby is really 1006.6, which is only 1.4 hPa from 1008.
  grisby = at(2920, 461)
  draw_ring(tab, 1008, circle(grisby, 200.0))
  hand_in_unfinished(tab)
  expect tab.texts(css("#isobars .outcome")) == ["Right"] and remarks(tab) == []

  tab.click("Back to the pencil")
  draw_ring(tab, 1012, circle(grisby, 100.0))
  expect tab.count(css(".tip")) == 0 and not tab.screen().contains("believe")
  hand_in_unfinished(tab)
  expect tab.is_visible("Your isobars hold up.")
    and tab.texts(css("#isobars .outcome")) == ["Right"]
  expect remarks(tab) == ["Your lines believe it: they put Grisby above 1012."]

  tab.click("Back to the pencil")
  tab.click("Erase line {(labels(tab).find("996") else panic("no 996 ring")) + 1}")
  hand_in_unfinished(tab)
  expect tab.is_visible("The isobars need more work.") and remarks(tab) == []
}

test "a ring round Solva believes a reading that's too low" {
  set_time_limit(2m)
  tab = open_tab("/?chart=A575")
  for line in chart_called("A575").true_lines { trace_line(tab, line) }

  draw_ring(tab, 1012, circle(at(2657, 1753), 100.0))
  hand_in_unfinished(tab)
  expect remarks(tab) == ["Your lines believe it: they put Solva below 1012."]
}
