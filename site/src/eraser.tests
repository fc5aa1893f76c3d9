import test_tabs { css, open_tab }
import ./rules/geometry { Point }
import ./testing/a1 { first_chart }
import ./testing/samples { at }
import ./testing/student { click_at, mark, stroke }

with test_tabs

const kinds: List<Text> = [".isobar", ".draft", ".mark", ".suspect"]

// A point that's this far east and south of Grisby.
fn beside(east: Int, south: Int) -> Point {
  at(first_chart.survey.faulty.at.x + east, first_chart.survey.faulty.at.y + south)
}

test "in a crowd, the eraser takes just the thing that's clicked, on any part of it" {
  set_time_limit(2m)
  tab = open_tab("/")
  (line_x, draft_x) = (beside(270, 0).x, beside(340, 0).x)
  stroke(tab, [at(line_x, 0), at(line_x, 2800)])
  stroke(tab, [at(draft_x, 0), at(draft_x, 2000)])
  mark(tab, "High", beside(170, 240))
  mark(tab, "Suspect", beside(0, 0))
  tab.click("Eraser")

  // The circle's points are those that its curve is drawn through.
  ink: List<List<Point>> = [
    [beside(270, 0), beside(270, 240), at(line_x, 2800)],
    [beside(340, 0), at(draft_x, 0), at(draft_x, 2000)],
    [beside(170, 240), beside(225, 290), beside(115, 185)],
    [beside(40, -150), beside(-205, 15), beside(25, 158), beside(208, -15)],
  ]

  for i, kind in kinds {
    for point in ink[i] {
      click_at(tab, point)
      expect kinds.filter(other => tab.count(css(other)) == 0) == [kind]
      tab.click("Undo")
    }
  }
}
