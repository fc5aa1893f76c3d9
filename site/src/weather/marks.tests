// What the debrief says of a wrong H or L, on real charts.
import ../desk/wording { cite, explain_stray_mark }
import ../rules/centers { Kind, Mark }
import ../testing/charts { sixty_charts }
import ../testing/samples { at }

fn marks_everywhere() -> List<Mark> {
  var marks = List<Mark>()
  for x in 0..=4000 by 200 {
    for y in 0..=2800 by 200 {
      for kind in Kind.all { marks.push(Mark { kind, at: at(x, y) }) }
    }
  }

  marks
}

test "on sixty charts, a wrong mark is told of a center within 800 km, and none is ever denied" {
  set_time_limit(2m)
  var near_misses = 0
  for chart in sixty_charts() {
    review = chart.survey.review([], marks_everywhere())
    for mark in review.stray_marks {
      told = explain_stray_mark(mark, review.centers, chart.survey.sound)
      (letter, name) = (mark.kind.letter, mark.kind.name)
      real = review.centers.filter(center => center.kind == mark.kind).map(center => center.report)
      expect real.all(report => told != "The reports show no {name} near {cite(report)}.")

      nearest = real.sorted_by(report => report.at.squared_distance(mark.at))[0]
      if nearest.at.distance(mark.at) <= 800.0 {
        expect told == "This {letter} is too far from the {name} near {cite(nearest)}."
        near_misses += 1
      } else {
        expect told.starts_with("The reports show no {name} near ")
      }
    }
  }

  expect near_misses > 1000
}
