// "Move it for me", which has to leave a drawing as right as it found it.
import ./analysis { Analysis }
import ./consistency { is_consistent, only_sides_matter }
import ./geometry { paths_meet }
import ./isobar { Isobar, Level }
import ./report { Report }

// Why a move was refused.
pub type Obstacle = meets_line(Level) | past_station(Report) | past_line(Level)

// The work with `moved` in the place of one of its lines.
pub fn with_line_moved(work: Analysis, index: Size, moved: Isobar, reports: [Report]) -> Analysis {
  require index < work.lines.all.size, moved.level == work.lines.all[index].level
  spec was = work.lines.all[index]

  // A move never makes an accepted drawing refused.
  claim if succeeds and is_consistent(reports, work.lines.all) {
    is_consistent(reports, result.lines.all)
  }

  // It's made just when it meets no other pressure, and leaves everything on the side it was on.
  claim succeeds
    == (not would_meet(work, moved)
      and keeps_stations(reports, was, moved)
      and keeps_lines(work, was, moved))

  // A meeting is named first, then the first station alphabetically, and then a line.
  claim if fails obstacle {
    match obstacle {
      :meets_line(_) => would_meet(work, moved)
      :past_station(named) => not would_meet(work, moved)
        and reports.has(named)
        and not keeps_stations([named], was, moved)
        and keeps_stations(reports.filter(report => report.name < named.name), was, moved)
      :past_line(_) => not would_meet(work, moved) and keeps_stations(reports, was, moved)
    }
  }

  claim if succeeds {
    result.lines.all == work.lines.all.with_item_at(index, moved)
      and result.draft == work.draft
      and result.marks == work.marks
      and result.suspect == work.suspect
  }

  var after = work
  after.replace_line(index, moved) catch crossing { fail Obstacle.meets_line(crossing.level) }

  line = work.lines.all[index]
  passed = reports.filter(report => moved.cuts_off(report.at) != line.cuts_off(report.at))
  if passed.min_by(report => report.name[..]) is some(first) { fail Obstacle.past_station(first) }
  for other in work.lines.all {
    if not moved.lies_like(line, other) { fail Obstacle.past_line(other.level) }
  }

  if work.draft is some(draft)
      and draft.level != line.level
      and draft.points.size > 1
      and moved.cuts_off(draft.tip()) != line.cuts_off(draft.tip()) {
    fail Obstacle.past_line(draft.level)
  }

  proof only_sides_matter(reports, work.lines.all, index, moved)
  after
}

spec fn would_meet(work: Analysis, moved: Isobar) -> Bool {
  (any other in work.lines.all { moved.clashes_with(other) })
    or (work.draft is some(draft)
      and draft.level != moved.level
      and paths_meet(draft.points, moved.points))
}

spec fn keeps_stations(reports: [Report], was: Isobar, moved: Isobar) -> Bool {
  every report in reports { moved.cuts_off(report.at) == was.cuts_off(report.at) }
}

// As for meeting, an unfinished line counts from its second point on.
spec fn keeps_lines(work: Analysis, was: Isobar, moved: Isobar) -> Bool {
  (every other in work.lines.all { moved.lies_like(was, other) })
    and if work.draft is some(draft) and draft.level != was.level and draft.points.size > 1 {
      moved.cuts_off(draft.tip()) == was.cuts_off(draft.tip())
    }
}
