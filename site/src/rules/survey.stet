// All the reports on a chart, and the review of a drawing against them. This is where the faulty
// report is set aside, so that no other rule ever sees it.
import ./analysis { Analysis }
import ./centers { Center, Mark, centers_of }
import ./checks { check_line }
import ./consistency {
  accepts, consistent_lines_suit_stations, is_consistent, lines_between, stations_agree,
  suits_stations,
}
import ./faults {
  is_misplaced, is_stranded, only_a_stranded_line_is_left, passes_close_on_wrong_side,
}
import ./geometry { Point }
import ./isobar { Isobar, Level }
import ./missing { Missing, Blamed, has_gap, has_misplaced_line, is_listed, missing_lines }
import ./moving { with_line_moved }
import ./network { Network }
import ./report { Report, are_decisive }
import ./tips { Place, Tip, respaced, tips_for }
import ./verdict { Verdict }

pub data Survey { sound: Network, faulty: Report }

// Spoils one of the reports, by `error` tenths of a hectopascal.
pub fn Survey.new(reports: [Report], spoiled: Size, error: Int) -> Survey {
  require spoiled < reports.size
  claim result.sound.reports == reports[..spoiled] + reports[spoiled + 1..]
  claim result.faulty.at == reports[spoiled].at
  claim result.faulty.tenths == reports[spoiled].tenths + error

  Survey {
    sound: Network(reports[..spoiled] + reports[spoiled + 1..]),
    faulty: Report { ..reports[spoiled], tenths: reports[spoiled].tenths + error },
  }
}

// The reports as they're plotted, from north to south, so that their order gives nothing away.
pub fn Survey.plotted(self) -> List<Report> {
  claim is_permutation(result, @sound.reports + [@faulty])

  (@sound.reports + [@faulty]).sorted_by(report => (report.at.y, report.at.x))
}

// The verdict on each line, which is shown as soon as the line is drawn.
pub fn Survey.check(self, lines: [Isobar]) -> List<Verdict> {
  claim result.size == lines.size
  claim if is_consistent(@sound.reports, lines) { result.all(verdict => not verdict.is_fault()) }
  claim every i, line in lines {
    if is_misplaced(@sound, lines, line) or is_stranded(@sound, lines, line) {
      result[i].is_fault()
    }
  }

  claim every i, line in lines {
    every report in @sound.reports {
      if passes_close_on_wrong_side(@sound, lines, line, report) { result[i].is_fault() }
    }
  }

  claim every i, line in lines { result[i].is_true_of(@sound.reports, lines, line) }

  lines.map(line => check_line(@sound, lines, line))
}

// The tips on each line, given the verdicts on them.
pub fn Survey.tips(self, lines: [Isobar], verdicts: [Verdict]) -> List<List<Tip>> {
  require verdicts.size == lines.size
  claim result.size == lines.size
  claim every i, line in lines {
    if verdicts[i].is_fault() { result[i].is_empty() } else { result[i] == tips_for(@sound, line) }
  }

  List.filled_by(lines.size, i => if verdicts[i].is_fault() {
    []
  } else {
    tips_for(@sound, lines[i])
  })
}

// The work after a press of "Move it for me", for this place of one of its lines.
pub fn Survey.respace(self, work: Analysis, index: Size, place: Place) -> Analysis {
  require index < work.lines.all.size
  claim if succeeds and is_consistent(@sound.reports, work.lines.all) {
    is_consistent(@sound.reports, result.lines.all)
  }

  claim if succeeds {
    result.lines.all[index] == respaced(work.lines.all[index], place)
  }

  with_line_moved(work, index, respaced(work.lines.all[index], place), @sound.reports)
}

pub data Review {
  is_accepted: Bool,
  verdicts: List<Verdict>,
  missing: List<Missing>,
  centers: List<Center>,
  unmarked: List<Center>,
  wrong_marks: List<Mark>,
}

pub spec fn Review.has_findings(self) -> Bool {
  not @missing.is_empty() or any verdict in @verdicts { verdict.is_fault() }
}

pub fn Survey.review(self, lines: [Isobar], marks: [Mark]) -> Review {
  claim result.is_accepted == is_consistent(@sound.reports, lines)
  claim result.verdicts == @check(lines)

  // Something is listed just when the drawing isn't accepted.
  claim if result.is_accepted { not result.has_findings() }
  claim if are_decisive(@sound.reports) and not result.is_accepted { result.has_findings() }

  // Each level that's wrong for any two stations is named, as missing or in a line's verdict.
  claim every level: Level {
    if are_decisive(@sound.reports) and not suits_stations(@sound.reports, lines, level) {
      is_listed(result.missing, level) or is_level_named(lines, result.verdicts, level)
    }
  }

  // Every gap is listed, except at a station that its level is said to pass on the wrong side of.
  claim every level: Level {
    every link in @sound.links {
      gap = @sound.pair(link)
      has_gap(result.missing, level, gap)
        == (gap.lower.tenths < level * 10 < gap.higher.tenths
          and not is_parted(lines, result.verdicts, level, gap.lower.at, gap.higher.at)
          and not is_station_blamed(lines, result.verdicts, level, gap.lower)
          and not is_station_blamed(lines, result.verdicts, level, gap.higher))
    }
  }

  // A line is only called missing where one is needed, and any that's there has been faulted.
  claim every missing in result.missing { missing.is_true_of(@sound.reports, []) }
  claim every missing in result.missing {
    every gap in missing.gaps {
      every i, line in lines {
        if line.level == missing.level and line.separates(gap.lower.at, gap.higher.at) {
          result.verdicts[i].is_fault()
        }
      }
    }
  }

  centers = centers_of(@sound.reports)
  verdicts = @check(lines)
  meant = as_meant(lines, verdicts)
  missing = missing_lines(@sound, meant, blamed_in(lines, verdicts))

  // A level that no verdict names has the same lines as it was drawn with, and none is misplaced.
  // So if it's wrong, it's listed as missing.
  prove every level: Level {
    if not is_level_named(lines, verdicts, level) {
      suits_stations(@sound.reports, lines, level) == suits_stations(@sound.reports, meant, level)
    }
  }

  prove every level: Level {
    if not is_level_named(lines, verdicts, level) { not has_misplaced_line(@sound, meant, level) }
  } by {
    prove not has_misplaced_line(@sound, lines, level)
  }

  prove every level: Level {
    if are_decisive(@sound.reports) and not suits_stations(@sound.reports, lines, level) {
      is_listed(missing, level) or is_level_named(lines, verdicts, level)
    }
  }

  // A gap would be two stations that disagree.
  prove if is_consistent(@sound.reports, lines) { missing.is_empty() } by {
    consistent_lines_suit_stations(@sound.reports, lines)
    if missing.first() is some(first) {
      prove not is_level_named(lines, verdicts, first.level)
      prove not stations_agree(meant, first.level, first.gaps[0].lower, first.gaps[0].higher)
    }
  }

  // With no findings, every level suits the stations, and no line is stranded.
  prove if are_decisive(@sound.reports)
      and missing.is_empty()
      and verdicts.all(verdict => not verdict.is_fault()) {
    is_consistent(@sound.reports, lines)
  } by {
    prove every level: Level { not is_level_named(lines, verdicts, level) }
    only_a_stranded_line_is_left(@sound, lines)
  }

  Review {
    is_accepted: accepts(@sound.reports, lines),
    verdicts,
    missing,
    centers,
    unmarked: centers.filter(
      center => not marks.any(mark => center.is_marked_by(mark, @sound, lines))
    ),
    wrong_marks: marks.filter(mark => not mark.is_supported(@sound, lines)),
  }
}

// A line of this level is faulted, or some line is said to need this level as its label.
spec fn is_level_named(lines: [Isobar], verdicts: [Verdict], level: Level) -> Bool {
  any i, verdict in verdicts {
    i < lines.size
      and ((lines[i].level == level and verdict.is_fault()) or verdict == :mislabeled(level))
  }
}

// A line passes between the two that has this level or is told to take it, and is called for.
spec fn is_parted(lines: [Isobar], verdicts: [Verdict], level: Level, a: Point, b: Point) -> Bool {
  any i, line in lines {
    i < verdicts.size and line.separates(a, b) and match verdicts[i] {
      :mislabeled(other) => other == level
      :uncalled_for(_) => false
      else => line.level == level
    }
  }
}

// A line of this level is said to pass on the wrong side of the station.
spec fn is_station_blamed(
  lines: [Isobar],
  verdicts: [Verdict],
  level: Level,
  report: Report,
) -> Bool {
  any i, line in lines {
    i < verdicts.size
      and line.level == level
      and verdicts[i] is :wrong_side(named)
      and named.has(report)
  }
}

// The drawing with its labels put right, and without the lines that nothing calls for. Looking for
// missing lines in this keeps one slip from being reported twice, or from hiding another.
fn as_meant(lines: [Isobar], verdicts: [Verdict]) -> List<Isobar> {
  require verdicts.size == lines.size
  claim every level: Level {
    if not is_level_named(lines, verdicts, level) {
      every a: Point {
        every b: Point {
          lines_between(result, level, a, b) == lines_between(lines, level, a, b)
        }
      }
    }
  }

  claim every level: Level {
    every a: Point {
      every b: Point {
        (lines_between(result, level, a, b) > 0) == is_parted(lines, verdicts, level, a, b)
      }
    }
  }

  claim every i, line in lines { verdicts[i].is_fault() or result.has(line) }

  var meant = List<Isobar>()
  for i, line in lines {
    match verdicts[i] {
      :mislabeled(level) => meant.push(Isobar { ..line, level })
      :uncalled_for(_) => {}
      else => meant.push(line)
    }
  }

  meant
}

fn blamed_in(lines: [Isobar], verdicts: [Verdict]) -> List<Blamed> {
  require verdicts.size == lines.size
  claim every station: Blamed {
    result.has(station) == is_station_blamed(lines, verdicts, station.level, station.report)
  }

  var blamed = List<Blamed>()
  for i, line in lines {
    if verdicts[i] is :wrong_side(named) {
      blamed += named.map(report => Blamed { level: line.level, report })
    }
  }

  blamed
}

// Whatever the faulty station reads, and wherever it stands, the checks, the tips and the review
// are the same.
pub proof fn faulty_report_never_counts(
  survey: Survey,
  other: Report,
  lines: [Isobar],
  marks: [Mark],
) {
  spec changed = Survey { ..survey, faulty: other }
  claim if survey.check(lines) returns verdicts { changed.check(lines) == verdicts }
  claim if survey.check(lines) returns verdicts and survey.tips(lines, verdicts) returns tips {
    changed.tips(lines, verdicts) == tips
  }

  claim if survey.review(lines, marks) returns review { changed.review(lines, marks) == review }
}

// Nor does it play any part in where a line is moved to follow its tip, or in whether it's moved.
pub proof fn faulty_report_moves_no_line(
  survey: Survey,
  other: Report,
  work: Analysis,
  index: Size,
) {
  require index < work.lines.all.size

  spec changed = Survey { ..survey, faulty: other }
  spec lines = work.lines.all
  claim if survey.check(lines) returns verdicts and survey.tips(lines, verdicts) returns tips {
    every k, tip in tips[index] {
      place = changed.tips(lines, changed.check(lines))[index][k].worst()
      (if survey.respace(work, index, tip.worst()) returns moved {
        changed.respace(work, index, place) returns also and also == moved
      })
        and (if survey.respace(work, index, tip.worst()) fails obstacle {
          changed.respace(work, index, place) fails also and also == obstacle
        })
    }
  }
}
