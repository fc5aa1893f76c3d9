// One exercise: the reports that the student sees, and the weather behind them.
import random { Rng }
import ../rules/centers { Mark }
import ../rules/isobar { Isobar, Level, interval, levels_between }
import ../rules/report { are_decisive }
import ../rules/survey { Survey }
import ./code { Code }
import ./contours { Surface }
import ./field { Field }
import ./invent { invent_fault, invent_field, invent_reports, is_near_error }

pub type Chart {
  pub readonly code: Code,
  pub readonly survey: Survey,
  pub readonly field: Field,
  pub readonly true_lines: List<Isobar>,
  pub readonly true_centers: List<Mark>,
}
  // The report that's set aside is the only wrong one. Each of the others reads the true field.
  claim every report in @survey.sound.reports { report.tenths == @field.reading(report.at) }
  // That one is wrong by what its difficulty promises, to within half a hectopascal.
  claim is_near_error(
    @survey.faulty.tenths - @field.reading(@survey.faulty.at),
    @code.difficulty.error,
  )
  // The debrief needs this to be sure of finding what's wrong with a drawing.
  claim are_decisive(@survey.sound.reports)

pub fn Chart.new(code: Code) -> Chart {
  claim result.code == code

  var rng = random.new(code.seed())
  loop {
    if propose(edit rng, code) is some(chart) and chart.is_fair() { return chart }
  }
}

fn propose(edit rng: Rng, code: Code) -> Chart? {
  claim if result is some(chart) { chart.code == code }

  field = invent_field(edit rng, code.difficulty)
  true_centers = field.systems.map(system => Mark {
    kind: if system.strength > 0.0 { :high } else { :low },
    at: field.center_of(system),
  })

  // Two systems of a kind can merge, and a strong one can push another off the chart.
  places = true_centers.map(center => center.at)
  if places.any(place => place.distance_to_edge() < 500) { return none }
  if places.any(place => places.count(other => other.is_within(900, place)) > 1) { return none }
  reports = invent_reports(edit rng, field, places)
  survey = try invent_fault(edit rng, reports, places, code.difficulty.error)
  Chart { code, survey, field, true_lines: isobars_of(field), true_centers }
}

fn isobars_of(field: Field) -> List<Isobar> {
  surface = Surface.sample(point => field.pressure(point))
  var lines = List<Isobar>()
  for level in levels_of(surface) {
    for points in surface.contours(F64(level)) { lines.push(Isobar { level, points }) }
  }

  lines
}

// The levels that a surface passes through.
pub fn levels_of(surface: Surface) -> List<Level> {
  levels_between(surface.lowest.ceil().to_int_clamped(), surface.highest.floor().to_int_clamped())
}

// Someone who drew the true field would get full marks, and no line of it would be faulted if it
// were drawn first.
fn Chart.is_fair(self) -> Bool {
  review = @survey.review(@true_lines, @true_centers)
  review.is_accepted
    and review.centers.size == @true_centers.size
    and review.unmarked.is_empty()
    and @true_centers.all(mark => review.centers.any(center => center.is_near(mark)))
    and @true_lines.all(line => not @survey.check([line])[0].is_fault())
}

// The levels to offer. They reach past every reading, the faulty one too, so as not to betray it.
pub fn Chart.levels(self) -> List<Level> {
  // Each line that the reports call for can be drawn.
  claim every a in @survey.sound.reports {
    every b in @survey.sound.reports {
      every level: Level {
        if a.tenths < level * 10 < b.tenths { result.has(level) }
      }
    }
  }

  readings = @survey.plotted().map(report => report.tenths)
  (lowest, highest) = (readings.min() else return [], readings.max() else return [])
  levels_between(lowest / 10 - interval + 1, highest / 10 + interval)
}
