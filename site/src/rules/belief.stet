// Whether a drawing has been taken in by the faulty report. That's only remarked on, and is no
// fault, so the review knows nothing of it.
import ./consistency { Witness, accepts, is_consistent, stations_agree, votes_decide, votes_differ }
import ./isobar { Isobar, Level, highest_level, levels_between, lowest_level }
import ./report { Report, are_decisive }
import ./survey { Survey }

// A level that's within this many tenths of the truth could fairly pass on either side.
const leeway = 20

// The level is between the truth and the reading, and over 2 hPa from the truth. Going by any sound
// station, the lines put the faulty one on its reading's side of that level.
spec fn is_believed(survey: Survey, true_tenths: Int, lines: [Isobar], level: Level) -> Bool {
  reading = survey.faulty.tenths
  (true_tenths + 20 < level * 10 < reading or reading < level * 10 < true_tenths - 20)
    and every report in survey.sound.reports { stations_agree(lines, level, survey.faulty, report) }
}

// Of the levels at which an accepted drawing believes the faulty report, the furthest from the
// truth.
pub fn believed_level(survey: Survey, true_tenths: Int, lines: [Isobar]) -> Level? {
  claim (result is not none)
    == (is_consistent(survey.sound.reports, lines)
      and any level: Level { is_believed(survey, true_tenths, lines, level) })
  claim if result is some(named) {
    is_believed(survey, true_tenths, lines, named) and every level: Level {
      if is_believed(survey, true_tenths, lines, level) {
        (level * 10 - true_tenths).abs() <= (named * 10 - true_tenths).abs()
      }
    }
  }

  if not accepts(survey.sound.reports, lines) { return none }

  proof votes_decide(lines)
  reading = survey.faulty.tenths
  levels_between(lowest_level, highest_level)
    .filter(level => min(true_tenths, reading) < level * 10 < max(true_tenths, reading))
    .filter(level => (level * 10 - true_tenths).abs() > leeway)
    .filter(level => is_on_readings_side(survey, lines, level))
    .max_by(level => (level * 10 - true_tenths).abs())
}

fn is_on_readings_side(survey: Survey, lines: [Isobar], level: Level) -> Bool {
  vote = Witness.at_station(survey.faulty).vote(lines, level)
  not survey.sound.reports.any(
    report => votes_differ(vote, Witness.at_station(report).vote(lines, level))
  )
}

// Lines that would be right if the station had read truly are never said to believe it.
pub proof fn true_lines_believe_nothing(survey: Survey, true_tenths: Int, lines: [Isobar]) {
  require are_decisive(survey.sound.reports)
  require every level: Level {
    every report in survey.sound.reports {
      stations_agree(lines, level, Report { ..survey.faulty, tenths: true_tenths }, report)
    }
  }

  claim believed_level(survey, true_tenths, lines) is none
}
