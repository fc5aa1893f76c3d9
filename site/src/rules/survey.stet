// All the reports on a chart, and the review of a drawing against them. This is where the faulty
// report is set aside, so that no other rule ever sees it.
import ./centers { Center, Mark, centers_of }
import ./consistency { accepts, is_consistent }
import ./isobar { Isobar }
import ./missing { Missing, missing_lines }
import ./network { Network }
import ./report { Report }
import ./verdict { Verdict, check_line }

pub data Survey { sound: Network, faulty: Report }

// Spoils one of the reports, by `error` tenths of a hectopascal.
pub fn Survey.new(reports: [Report], spoiled: Size, error: Int) -> Survey {
  require spoiled < reports.size
  claim result.sound.reports == reports[..spoiled] + reports[spoiled + 1..]
  claim result.faulty.at == reports[spoiled].at
  claim result.faulty.tenths == reports[spoiled].tenths + error

  Survey {
    sound: Network(reports[..spoiled] + reports[spoiled + 1..]),
    faulty: Report { ..reports[spoiled], tenths: reports[spoiled].tenths + error },
  }
}

// The reports as they're plotted, from north to south, so that their order gives nothing away.
pub fn Survey.plotted(self) -> List<Report> {
  claim is_permutation(result, @sound.reports + [@faulty])

  (@sound.reports + [@faulty]).sorted_by(report => (report.at.y, report.at.x))
}

// The verdict on each line, which is shown as soon as the line is drawn.
pub fn Survey.check(self, lines: [Isobar]) -> List<Verdict> {
  claim result.size == lines.size
  claim if is_consistent(@sound.reports, lines) { result.all(verdict => not verdict.is_fault()) }

  lines.map(line => check_line(@sound, lines, line))
}

pub data Review {
  is_accepted: Bool,
  verdicts: List<Verdict>,
  missing: List<Missing>,
  centers: List<Center>,
  unmarked: List<Center>,
  stray_marks: List<Mark>,
}

pub fn Survey.review(self, lines: [Isobar], marks: [Mark]) -> Review {
  claim result.is_accepted == is_consistent(@sound.reports, lines)
  claim if result.is_accepted { result.verdicts.all(verdict => not verdict.is_fault()) }

  centers = centers_of(@sound.reports)
  verdicts = @check(lines)
  Review {
    is_accepted: accepts(@sound.reports, lines),
    verdicts,
    missing: missing_lines(@sound, as_meant(lines, verdicts)),
    centers,
    unmarked: centers.filter(center => not marks.any(mark => center.is_marked_by(mark, lines))),
    stray_marks: marks.filter(mark => not mark.is_supported(@sound, lines)),
  }
}

// The drawing with its labels put right, and without the lines that nothing calls for. Looking for
// missing lines in this keeps one slip from being reported twice, or from hiding another.
fn as_meant(lines: [Isobar], verdicts: [Verdict]) -> List<Isobar> {
  var meant = List<Isobar>()
  for i, line in lines {
    match verdicts[i] {
      :mislabeled(level) => meant.push(Isobar { ..line, level })
      :uncalled_for(_, _) => {}
      else => meant.push(line)
    }
  }

  meant
}

// Whatever the faulty station reads, and wherever it stands, the checks and the review are the
// same.
pub proof fn faulty_report_never_counts(
  survey: Survey,
  other: Report,
  lines: [Isobar],
  marks: [Mark],
) {
  spec changed = Survey { ..survey, faulty: other }
  claim if survey.check(lines) returns verdicts { changed.check(lines) == verdicts }
  claim if survey.review(lines, marks) returns review { changed.review(lines, marks) == review }
}
