import ../rules/centers { Mark }
import ../weather/chart { Chart }
import ../weather/code { Code }
import ./lettering { inks_of, letter, room_for_mark, room_for_plus }

// The notes of a blank drawing that are on a station's words, or on a true center's +.
fn notes_on_words(chart: Chart, marks: [Mark]) -> List<Rect> {
  reports = chart.survey.plotted()
  pluses = chart.true_centers.map(center => center.at)
  signs = marks.map(room_for_mark) + pluses.map(room_for_plus)
  inks = inks_of(reports, letter(reports, signs), signs)
  notes = place_notes(chart.survey.review([], marks), chart.survey.faulty, inks)
  words = inks.filter(ink => ink.kind is :reading | :name)
  (notes.unmarked + [notes.faulty] + notes.missing).filter(
    note => words.any(ink => ink.rect.overlaps(note))
      or pluses.any(plus => Rect.round(plus, 46, 46).overlaps(note))
  )
}

test "on any chart, there's room for every note" (code: Code) {
  set_time_limit(2m)
  chart = Chart(code)
  expect notes_on_words(chart, []) == [] and notes_on_words(chart, chart.true_centers) == []
}
