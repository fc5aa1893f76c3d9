import test_tabs { css, open_tab }
import ./weather/chart { Chart }
import ./weather/code { Code }

with test_tabs

test "every report is plotted where its station is, the faulty one too" {
  tab = open_tab("/")
  survey = Chart(Code { difficulty: :settled, number: 1 }).survey
  expect tab.count(css(".station")) == survey.sound.reports.size + 1
  for report in [survey.faulty, survey.sound.reports[0], survey.sound.reports[20]] {
    station = ".station[transform='translate({report.at.x} {report.at.y})']"
    expect tab.texts(css("{station} text")) == [report.reading(), report.name]
  }
}
