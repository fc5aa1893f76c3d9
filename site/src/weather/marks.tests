// What the debrief says of a wrong H or L, on real charts.
import ../desk/wording { cite, explain_wrong_mark }
import ../rules/centers { Kind, Mark }
import ../testing/charts { chart_called, sixty_charts, wrong_letter }
import ../testing/samples { Radius, at, ring_round }
import ./chart { Chart }
import ./code { Code }

test "a low that's marked on the high is wrong, though its ring has the lowest reading nearby" {
  // The true 1016 ring goes round Denholm, at 1019.3, and Oban, which is by the edge at 1016.8.
  chart = chart_called("A575")
  on_denholm = Mark { kind: :low, at: at(3134, 805) }
  expect chart.survey.review(chart.true_lines, [on_denholm]).wrong_marks == [on_denholm]
}

test "a low that's marked on the high is wrong, though the lowest reading by the edge is near" {
  // Torsk reads 1030.4, and is 398 km from Harra, which is by the edge at 1026.4.
  survey = chart_called("C175").survey
  on_torsk = Mark { kind: :low, at: at(721, 1995) }
  expect survey.review([], [on_torsk]).wrong_marks == [on_torsk]
}

test "no ring, true or not, makes the wrong letter on a center right" (code: Code, radius: Radius) {
  set_time_limit(2m)
  chart = Chart(code)
  for center in chart.survey.review([], []).centers {
    wrong = wrong_letter(center)
    rings = chart.true_lines + chart.levels().map(level => ring_round(wrong.at, level, radius))
    for line in rings {
      review = chart.survey.review([line], [wrong])
      expect review.wrong_marks == [wrong] and review.unmarked == review.centers
    }
  }
}

fn marks_everywhere() -> List<Mark> {
  var marks = List<Mark>()
  for x in 0..=4000 by 200 {
    for y in 0..=2800 by 200 {
      for kind in Kind.all { marks.push(Mark { kind, at: at(x, y) }) }
    }
  }

  marks
}

test "on sixty charts, a wrong mark is told of a center within 800 km, and none is ever denied" {
  set_time_limit(2m)
  var near_misses = 0
  for chart in sixty_charts() {
    review = chart.survey.review([], marks_everywhere())
    for mark in review.wrong_marks {
      told = explain_wrong_mark(mark, review.centers, chart.survey.sound)
      (letter, name) = (mark.kind.letter, mark.kind.name)
      real = review.centers.filter(center => center.kind == mark.kind).map(center => center.report)
      expect real.all(report => told != "The reports show no {name} near {cite(report)}.")

      nearest = real.sorted_by(report => report.at.squared_distance(mark.at))[0]
      if nearest.at.distance(mark.at) <= 800.0 {
        expect told == "This {letter} is too far from the {name} near {cite(nearest)}."
        near_misses += 1
      } else {
        expect told.starts_with("The reports show no {name} near ")
      }
    }
  }

  expect near_misses > 1000
}
