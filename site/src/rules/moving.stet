// "Move it for me", which has to leave a drawing as right as it found it.
import ./analysis { Analysis }
import ./consistency { is_consistent }
import ./isobar { Isobar }
import ./report { Report }

// The work with `moved` in the place of one of its lines.
pub fn with_line_moved(work: Analysis, index: Size, moved: Isobar, reports: [Report]) -> Analysis {
  require index < work.lines.all.size, moved.level == work.lines.all[index].level

  // A move never makes an accepted drawing refused.
  claim if succeeds and is_consistent(reports, work.lines.all) {
    is_consistent(reports, result.lines.all)
  }

  // It leaves every station on the side that it was on.
  claim if succeeds {
    every report in reports {
      result.lines.all[index].cuts_off(report.at) == work.lines.all[index].cuts_off(report.at)
    }
  }

  var after = work
  after.replace_line(index, moved)
  after
}
