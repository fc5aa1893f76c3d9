// Finds the isobars that the reports call for, and that haven't been drawn.
import ./consistency { Witness, lines_between, stations_agree, suits_stations, votes_decide }
import ./geometry { Point }
import ./isobar { Isobar, Level, highest_level, levels_between, lowest_level }
import ./network { Link, Network, some_link_is_split }
import ./pair { Pair }
import ./report { Report, are_decisive }

// A gap is two neighbors that a line of the level has to pass between, and that none does. The
// reports seldom settle how many separate lines a level lacks, so its gaps are kept together.
pub data Missing { level: Level, gaps: List<Pair> }

// The gap in which the line would be furthest from both stations, and so easiest to point out.
pub fn Missing.clearest_gap(self) -> Pair {
  @gaps.max_by(gap => {
    place = gap.place_of(@level)
    min(place.squared_distance(gap.lower.at), place.squared_distance(gap.higher.at))
  }) else panic("a missing line has no gaps")
}

// One of the stations is below the level and the other above, and none of its lines parts them.
spec fn is_open(gap: Pair, reports: [Report], lines: [Isobar], level: Level) -> Bool {
  reports.has(gap.lower)
    and reports.has(gap.higher)
    and gap.lower.tenths < level * 10 < gap.higher.tenths
    and lines_between(lines, level, gap.lower.at, gap.higher.at) == 0
}

pub spec fn Missing.is_true_of(self, reports: [Report], lines: [Isobar]) -> Bool {
  not @gaps.is_empty() and every gap in @gaps { is_open(gap, reports, lines, @level) }
}

spec fn is_disputed(network: Network, lines: [Isobar], level: Level, link: Link) -> Bool {
  (a, b) = network.ends(link)
  not stations_agree(lines, level, a, b)
}

// The level's lines are wrong for some pair of neighbors.
spec fn has_dispute(network: Network, lines: [Isobar], level: Level) -> Bool {
  any link in network.links { is_disputed(network, lines, level, link) }
}

// One of the level's lines passes between such a pair.
pub spec fn has_misplaced_line(network: Network, lines: [Isobar], level: Level) -> Bool {
  any link in network.links {
    (a, b) = network.ends(link)
    is_disputed(network, lines, level, link) and lines_between(lines, level, a.at, b.at) > 0
  }
}

pub spec fn is_listed(all: [Missing], level: Level) -> Bool {
  any missing in all { missing.level == level }
}

pub spec fn has_gap(all: [Missing], level: Level, gap: Pair) -> Bool {
  any missing in all { missing.level == level and missing.gaps.has(gap) }
}

// A station that a line of this level is said to pass on the wrong side of.
pub data Blamed { level: Level, report: Report }

// No line of the level parts the two, though one has to, and neither is already named for that.
fn is_due(gap: Pair, lines: [Isobar], blamed: [Blamed], level: Level) -> Bool {
  gap.lower.tenths < level * 10 < gap.higher.tenths
    and not lines.any(line => line.level == level and line.separates(gap.lower.at, gap.higher.at))
    and not blamed.has(Blamed { level, report: gap.lower })
    and not blamed.has(Blamed { level, report: gap.higher })
}

pub fn missing_lines(network: Network, lines: [Isobar], blamed: [Blamed]) -> List<Missing> {
  claim every missing in result { missing.is_true_of(network.reports, lines) }
  claim every level: Level {
    every link in network.links {
      gap = network.pair(link)
      has_gap(result, level, gap) == is_due(gap, lines, blamed, level)
    }
  }

  claim every level: Level {
    if are_decisive(network.reports) and not suits_stations(network.reports, lines, level) {
      is_listed(result, level)
        or has_misplaced_line(network, lines, level)
        or any station in blamed { station.level == level }
    }
  }

  proof disputes_reach_neighbors(network, lines)
  levels_between(lowest_level, highest_level)
    .filter_map(level => missing_at(network, lines, blamed, level))
}

fn missing_at(network: Network, lines: [Isobar], blamed: [Blamed], level: Level) -> Missing? {
  claim if result is some(missing) {
    missing.level == level and missing.is_true_of(network.reports, lines)
  } else {
    not has_dispute(network, lines, level)
      or has_misplaced_line(network, lines, level)
      or any station in blamed { station.level == level }
  }

  claim every link in network.links {
    gap = network.pair(link)
    (result is some(missing) and missing.gaps.has(gap)) == is_due(gap, lines, blamed, level)
  }

  gaps =
    network.links.map(link => network.pair(link)).filter(gap => is_due(gap, lines, blamed, level))
  if gaps.is_empty() { none } else { Missing { level, gaps } }
}

// If a level's lines are wrong for any two stations, they're wrong for some two neighbors.
proof fn disputes_reach_neighbors(network: Network, lines: [Isobar]) {
  claim every level: Level {
    every i, a in network.reports {
      every j, b in network.reports {
        if are_decisive(network.reports) and not stations_agree(lines, level, a, b) {
          has_dispute(network, lines, level)
        }
      }
    }
  } by {
    votes_decide(lines)
    some_link_is_split(
      network,
      network.reports.map(report => Witness.at_station(report).vote(lines, level) == true),
      i,
      j,
    )
  }
}
