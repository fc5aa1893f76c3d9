// Finds the isobars that the reports call for, and that haven't been drawn.
import ./consistency { Witness, lines_between, stations_agree, suits_stations, votes_decide }
import ./geometry { Point }
import ./isobar { Isobar, Level, highest_level, levels_between, lowest_level }
import ./network { Link, Network, some_link_is_split }
import ./report { Report, are_decisive }

// Two neighboring stations that a line has to pass between.
pub data Gap { lower: Report, higher: Report }

// The reports seldom settle how many separate lines a level lacks, so its gaps are kept together.
pub data Missing { level: Level, gaps: List<Gap> }

// Where the level falls, if the pressure changes steadily from one station to the other.
pub fn Gap.place_of(self, level: Level) -> Point {
  @lower.at.toward(
    @higher.at,
    F64(level * 10 - @lower.tenths) / F64(@higher.tenths - @lower.tenths),
  )
}

// The gap in which the line would be furthest from both stations, and so easiest to point out.
pub fn Missing.clearest_gap(self) -> Gap {
  @gaps.max_by(gap => {
    place = gap.place_of(@level)
    min(place.squared_distance(gap.lower.at), place.squared_distance(gap.higher.at))
  }) else panic("a missing line has no gaps")
}

// One of the stations is below the level and the other above, and none of its lines parts them.
spec fn Gap.is_open(self, reports: [Report], lines: [Isobar], level: Level) -> Bool {
  reports.has(@lower)
    and reports.has(@higher)
    and @lower.tenths < level * 10 < @higher.tenths
    and lines_between(lines, level, @lower.at, @higher.at) == 0
}

pub spec fn Missing.is_true_of(self, reports: [Report], lines: [Isobar]) -> Bool {
  not @gaps.is_empty() and every gap in @gaps { gap.is_open(reports, lines, @level) }
}

spec fn is_disputed(network: Network, lines: [Isobar], level: Level, link: Link) -> Bool {
  (a, b) = network.ends(link)
  not stations_agree(lines, level, a, b)
}

// The level's lines are wrong for some pair of neighbors.
spec fn has_dispute(network: Network, lines: [Isobar], level: Level) -> Bool {
  any link in network.links { is_disputed(network, lines, level, link) }
}

// One of the level's lines passes between such a pair.
pub spec fn has_stray_line(network: Network, lines: [Isobar], level: Level) -> Bool {
  any link in network.links {
    (a, b) = network.ends(link)
    is_disputed(network, lines, level, link) and lines_between(lines, level, a.at, b.at) > 0
  }
}

pub spec fn is_listed(all: [Missing], level: Level) -> Bool {
  any missing in all { missing.level == level }
}

pub spec fn has_gap(all: [Missing], level: Level, gap: Gap) -> Bool {
  any missing in all { missing.level == level and missing.gaps.has(gap) }
}

// A station that a line of this level is said to pass on the wrong side of.
pub data Stray { level: Level, report: Report }

// No line of the level parts the two, though one has to, and neither is already named for that.
fn Gap.is_due(self, lines: [Isobar], strays: [Stray], level: Level) -> Bool {
  @lower.tenths < level * 10 < @higher.tenths
    and not @has_line(lines, level)
    and not strays.has(Stray { level, report: @lower })
    and not strays.has(Stray { level, report: @higher })
}

pub fn missing_lines(network: Network, lines: [Isobar], strays: [Stray]) -> List<Missing> {
  claim every missing in result { missing.is_true_of(network.reports, lines) }
  claim every level: Level {
    every link in network.links {
      gap = gap_of(network, link)
      has_gap(result, level, gap) == gap.is_due(lines, strays, level)
    }
  }

  claim every level: Level {
    if are_decisive(network.reports) and not suits_stations(network.reports, lines, level) {
      is_listed(result, level)
        or has_stray_line(network, lines, level)
        or any stray in strays { stray.level == level }
    }
  }

  proof disputes_reach_neighbors(network, lines)
  levels_between(lowest_level, highest_level)
    .filter_map(level => missing_at(network, lines, strays, level))
}

fn missing_at(network: Network, lines: [Isobar], strays: [Stray], level: Level) -> Missing? {
  claim if result is some(missing) {
    missing.level == level and missing.is_true_of(network.reports, lines)
  } else {
    not has_dispute(network, lines, level)
      or has_stray_line(network, lines, level)
      or any stray in strays { stray.level == level }
  }

  claim every link in network.links {
    gap = gap_of(network, link)
    (result is some(missing) and missing.gaps.has(gap)) == gap.is_due(lines, strays, level)
  }

  gaps =
    network.links.map(link => gap_of(network, link)).filter(gap => gap.is_due(lines, strays, level))
  if gaps.is_empty() { none } else { Missing { level, gaps } }
}

pub fn gap_of(network: Network, link: Link) -> Gap {
  (a, b) = network.ends(link)
  if a.tenths < b.tenths { Gap { lower: a, higher: b } } else { Gap { lower: b, higher: a } }
}

fn Gap.has_line(self, lines: [Isobar], level: Level) -> Bool {
  lines.any(line => line.level == level and line.separates(@lower.at, @higher.at))
}

// If a level's lines are wrong for any two stations, they're wrong for some two neighbors.
proof fn disputes_reach_neighbors(network: Network, lines: [Isobar]) {
  claim every level: Level {
    every i, a in network.reports {
      every j, b in network.reports {
        if are_decisive(network.reports) and not stations_agree(lines, level, a, b) {
          has_dispute(network, lines, level)
        }
      }
    }
  } by {
    votes_decide(lines)
    some_link_is_split(
      network,
      network.reports.map(report => Witness.at_station(report).vote(lines, level) == true),
      i,
      j,
    )
  }
}
