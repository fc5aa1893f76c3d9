import ../testing/samples { north_south, right_lines, ring, slope_reports, swerve, west_east }
import ./isobar { Level }
import ./lines { Lines }

// B2 should read 1006 hPa, and reads 1015.
const spoiled = Survey(slope_reports(), 4, 90)

test "the faulty report is plotted among the others" {
  expect spoiled.plotted().map(report => report.reading())[4..8]
    == ["1002.0", "1015.0", "1010.0", "1014.0"]
}

test "lines are accepted on either side of the faulty station, and need no ring round it" {
  middle = each(north_south(1008, 2000), swerve(1008, 2000, 1300))
  review = spoiled.review([right_lines[0], middle, right_lines[2]], [])
  expect review.is_accepted and review.missing.is_empty()
  expect review.verdicts == [:fits, :fits, :fits]
}

test "the same swerve is faulted if that station is sound" {
  other = Survey(slope_reports(), 0, 90)
  review = other.review([right_lines[0], swerve(1008, 2000, 1300), right_lines[2]], [])
  expect not review.is_accepted and review.verdicts[1] is :wrong_side(_)
}

test "a mislabeled line stands in for the level that it fits, and not for its label" {
  review = spoiled.review([north_south(1004, 3000), right_lines[1]], [])
  expect review.verdicts == [:mislabeled(1012), :fits]
  expect review.missing.map(missing => missing.level) == [1004]
}

type Step = Int where 0 <= it <= 4
type Slot = Int where 1 <= it <= 12

type Change =
  | upright(Step, Slot)
  | level(Step, Slot)
  | ring(Step, Slot, Slot, Slot)
  | swerve(Step, Slot, Slot)
  | erase(Step)

fn level_of(step: Step) -> Level { 1000 + 4 * step }

fn apply(edit lines: Lines, change: Change) {
  line = match change {
    :upright(step, x) => north_south(level_of(step), x * 310)
    :level(step, y) => west_east(level_of(step), y * 210)
    :ring(step, x, y, size) => ring(level_of(step), 300 + x * 270, 300 + y * 170, size * 23)
    :swerve(step, x, to) => swerve(level_of(step), x * 310, to * 310)
    :erase(index) => {
      if index < lines.all.size { lines.remove(index) }
      return
    }
  }

  // A line that would cross another is left out, as it is on the page.
  lines.add(line) catch _ {}
}

test "the debrief finds something wrong just when the drawing isn't accepted" (
  changes: List<Change>,
) {
  var lines = Lines.of(right_lines)
  for change in changes[..min(changes.size, 6)] {
    apply(edit lines, change)
    review = spoiled.review(lines.all, [])
    has_findings =
      not review.missing.is_empty() or review.verdicts.any(verdict => verdict.is_fault())
    expect has_findings != review.is_accepted
  }
}
