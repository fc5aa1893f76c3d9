import ../rules/geometry { X }
import ../testing/samples { at }
import ../weather/chart { Chart }
import ../weather/code { Code }

fn blowing(name: Str, x: X, toward: Int) -> Report {
  Report { name, at: at(x, 1000), tenths: 10100, wind: Wind { toward, knots: 10 } }
}

expect usual_offset(Wind { toward: 0 }) == Offset { x: 120, y: 0 }
expect usual_offset(Wind { toward: 90 }) == Offset { x: 0, y: 78 }

test "words keep off each other, and off the edge" {
  reports = [
    blowing("A", 1000, 0), blowing("B", 1400, 180), blowing("C", 2500, 0), blowing("D", 3850, 0),
  ]
  expect letter(reports, []).values().map(offset => offset.x) == [-120, -120, 120, -120]
}

fn tangled(reports: [Report], marks: [Mark]) -> List<Ink> {
  offsets = letter(reports, marks.map(room_for_mark))
  reports
    .flat_map(report => words_of(report, offset_of(report, offsets)))
    .filter(ink => marks.any(mark => room_for_mark(mark).overlaps(ink.rect)))
}

test "the words make way for a mark on each true center, and the others stay" (code: Code) {
  chart = Chart(code)
  (reports, marks) = (chart.survey.plotted(), chart.true_centers)
  expect tangled(reports, marks) == []
  (blank, marked) = (letter(reports, []), letter(reports, marks.map(room_for_mark)))
  for report in reports {
    is_near = marks.any(mark => mark.at.is_within(400, report.at))
    expect is_near or offset_of(report, marked) == offset_of(report, blank)
  }
}

test "where there's only room for the reading, that's what is kept clear" {
  var marks = List<Mark>()
  for x in 650..=1350 by 140 {
    for y in [820, 1130] { marks.push(Mark { kind: :high, at: at(x, y) }) }
  }

  expect tangled([blowing("A", 1000, each(0, 90, 270))], marks).map(ink => ink.kind) == [:name]
}

test "no words are under a true center's +, whether or not that's marked" (code: Code) {
  chart = Chart(code)
  (reports, pluses) = (chart.survey.plotted(), chart.true_centers.map(center => center.at))
  for marks in [List<Mark>(), chart.true_centers] {
    offsets = letter(reports, marks.map(room_for_mark) + pluses.map(room_for_plus))
    words = reports.flat_map(report => words_of(report, offset_of(report, offsets)))
    expect not pluses.any(plus => words.any(ink => Rect.round(plus, 46, 46).overlaps(ink.rect)))
  }
}
