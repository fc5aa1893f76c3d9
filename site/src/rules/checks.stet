// Checks one line against the stations on either side of it. It judges the drawing as it stands,
// and only looks near the line, so most lines can be drawn in any order. But a line is faulted for
// now if it needs another beside it that's still to come.
import ./blame { Parting, blame_close_by, diagnose, settled_vote }
import ./consistency {
  Witness, are_at_odds, is_consistent, stations_agree, suits_stations, votes_are_unanimous,
  votes_decide, votes_differ,
}
import ./faults {
  disagrees_with_all, is_beside, is_misplaced, is_stranded, passes_close_on_wrong_side,
}
import ./flank { flanks_of, stations_of }
import ./isobar { Isobar, Level, levels_nearest }
import ./network { Network, some_link_is_split }
import ./report { Report }
import ./verdict { Verdict, is_parted_wrongly }

// A line that would fit is held to every station this close to it, in kilometers.
const close_reach = 200

// These claims are the promise that README.md makes. Those of the two checks below are only steps
// toward them, which is why they look alike: each check proves the share that it does.
pub fn check_line(network: Network, lines: [Isobar], line: Isobar) -> Verdict {
  // No line of a consistent drawing is ever faulted.
  claim if lines.has(line) and is_consistent(network.reports, lines) { not result.is_fault() }

  // Once its own level is all drawn and right, it can only be faulted over another level's lines.
  claim if suits_stations(network.reports, lines, line.level) {
    result is :fits | :unconfirmed | :out_of_order(_, _)
  }

  // A wrong line is always faulted.
  claim if is_misplaced(network, lines, line) { result.is_fault() }
  claim if is_stranded(network, lines, line) { result.is_fault() }
  claim every report in network.reports {
    if passes_close_on_wrong_side(network, lines, line, report) { result.is_fault() }
  }

  // And what's said of it is true.
  claim if lines.has(line) { result.is_true_of(network.reports, lines, line) }

  verdict = check_by_neighbors(network, lines, line)
  if verdict is :fits { check_close_by(network, lines, line) } else { verdict }
}

// The first check goes by the neighbors that the line passes between. It keeps all of the promise
// but the part about stations close by.
pub fn check_by_neighbors(network: Network, lines: [Isobar], line: Isobar) -> Verdict {
  claim if lines.has(line) and is_consistent(network.reports, lines) { not result.is_fault() }
  claim if suits_stations(network.reports, lines, line.level) {
    result is :fits | :unconfirmed | :out_of_order(_, _)
  }

  claim if is_misplaced(network, lines, line) { result.is_fault() }
  claim if is_stranded(network, lines, line) { result.is_fault() }

  // A verdict that's no fault is true even of a line that isn't one of `lines`.
  claim if lines.has(line) or not result.is_fault() {
    result.is_true_of(network.reports, lines, line)
  }

  proof votes_decide(lines)
  proof votes_are_unanimous(network.reports, lines)
  flanks = flanks_of(network, line)
  objections = flanks.filter(flank => flank.objects(lines, line.level))
  if not objections.is_empty() { return diagnose(lines, line, flanks, objections) }

  var beside = flanks.map(flank => flank.inner) + flanks.map(flank => flank.outer)
  if beside.is_empty() and network.nearest(line.inner_point()) is some(report) { beside = [report] }
  if not beside.is_empty() and skipped_level(lines, line, beside) is some(level) {
    return :out_of_order(beside[0], level)
  }

  // A line that passes between any two stations passes between some two neighbors.
  prove every i, a in network.reports {
    every j, b in network.reports {
      if line.separates(a.at, b.at) { not flanks.is_empty() }
    }
  } by {
    some_link_is_split(network, network.reports.map(report => line.cuts_off(report.at)), i, j)
  }

  if flanks.is_empty() { :unconfirmed } else { :fits }
}

// A level at which the line disagrees with every station beside it.
fn skipped_level(lines: [Isobar], line: Isobar, beside: [Report]) -> Level? {
  claim if result is some(level) {
    level != line.level and disagrees_with_all(lines, level, line, beside)
  } else {
    every level: Level {
      beside.is_empty() or not disagrees_with_all(lines, level, line, beside)
    }
  }

  proof votes_decide(lines)
  levels_nearest(line.level).first_where(level => {
    vote = Witness.on_line(line).vote(lines, level)
    beside.all(report => votes_differ(vote, Witness.at_station(report).vote(lines, level)))
  })
}

// A station can be on the wrong side though the line parts it from none of its neighbors, since
// they may all be on that side too. The second check looks for such a station close to a line that
// would fit.
fn check_close_by(network: Network, lines: [Isobar], line: Isobar) -> Verdict {
  claim result is :fits | :wrong_side(_) | :parts_wrongly(_)
  claim result is :fits or result.is_true_of(network.reports, lines, line)
  claim if suits_stations(network.reports, lines, line.level) { result is :fits }
  claim every report in network.reports {
    if passes_close_on_wrong_side(network, lines, line, report) { result.is_fault() }
  }

  // Stations further off are left to the debrief.
  claim if result is :wrong_side(named) {
    every report in named { report.at.is_within_path(200, line.points) }
  }

  proof votes_decide(lines)
  beside = stations_of(flanks_of(network, line))
  prove every report in beside {
    network.reports.has(report) and is_beside(network, line, report)
  }

  is_corner_high = settled_vote(beside, lines, line.level)

  // Where those don't settle which side is the higher, any station close by may be the wrong one.
  doubted = network.reports.filter(report => {
    Witness.at_station(report).vote(lines, line.level) != is_corner_high
      and report.at.is_within_path(close_reach, line.points)
  })

  // A station that this line doesn't part wrongly from any of those is another line's concern.
  partings = doubted.filter_map(report => wrong_parting(report, beside, lines, line))
  if partings.is_empty() { :fits } else { blame_close_by(partings, is_corner_high) }
}

// The nearest of `others` that the line wrongly parts the station from, with no line to mend that.
fn wrong_parting(report: Report, others: [Report], lines: [Isobar], line: Isobar) -> Parting? {
  claim if result is some(parting) {
    parting.station == report
      and others.has(parting.other)
      and is_parted_wrongly(line, report, parting.other)
      and not stations_agree(lines, line.level, report, parting.other)
  } else {
    every other in others {
      not is_parted_wrongly(line, report, other) or stations_agree(lines, line.level, report, other)
    }
  }

  proof votes_decide(lines)
  nearest = try others
    .filter(other => (other.tenths > line.level * 10) == (report.tenths > line.level * 10))
    .filter(other => line.separates(report.at, other.at))
    .filter(other => are_at_odds(report, other, lines, line.level))
    .min_by(other => other.at.squared_distance(report.at))
  Parting { station: report, other: nearest }
}
