// Finds the isobars that the reports call for, and that haven't been drawn.
import graph { UnionFind }
import ./consistency {
  Witness, lines_between, stations_agree, suits_stations, votes_decide, votes_differ,
}
import ./geometry { Point }
import ./isobar { Isobar, Level, highest_level, levels_between, lowest_level }
import ./network { Link, Network, some_link_is_split }
import ./report { Report, are_decisive }

// Two neighboring stations that a line has to pass between.
pub data Gap { lower: Report, higher: Report }

// The reports seldom settle how many separate lines a level lacks, so its gaps are kept together.
pub data Missing { level: Level, gaps: List<Gap> }

// Where the level falls, if the pressure changes steadily from one station to the other.
pub fn Gap.place_of(self, level: Level) -> Point {
  @lower.at.toward(
    @higher.at,
    F64(level * 10 - @lower.tenths) / F64(@higher.tenths - @lower.tenths),
  )
}

// The gap in which the line would be furthest from both stations, and so easiest to point out.
pub fn Missing.clearest_gap(self) -> Gap {
  @gaps.max_by(gap => {
    place = gap.place_of(@level)
    min(place.squared_distance(gap.lower.at), place.squared_distance(gap.higher.at))
  }) else panic("a missing line has no gaps")
}

// One of the stations is below the level and the other above, and none of its lines parts them.
spec fn Gap.is_open(self, reports: [Report], lines: [Isobar], level: Level) -> Bool {
  reports.has(@lower)
    and reports.has(@higher)
    and @lower.tenths < level * 10 < @higher.tenths
    and lines_between(lines, level, @lower.at, @higher.at) == 0
}

pub spec fn Missing.is_true_of(self, reports: [Report], lines: [Isobar]) -> Bool {
  not @gaps.is_empty() and every gap in @gaps { gap.is_open(reports, lines, @level) }
}

spec fn is_disputed(network: Network, lines: [Isobar], level: Level, link: Link) -> Bool {
  (a, b) = network.ends(link)
  not stations_agree(lines, level, a, b)
}

// The level's lines are wrong for some pair of neighbors.
spec fn has_dispute(network: Network, lines: [Isobar], level: Level) -> Bool {
  any link in network.links { is_disputed(network, lines, level, link) }
}

// One of the level's lines passes between such a pair.
pub spec fn has_stray_line(network: Network, lines: [Isobar], level: Level) -> Bool {
  any link in network.links {
    (a, b) = network.ends(link)
    is_disputed(network, lines, level, link) and lines_between(lines, level, a.at, b.at) > 0
  }
}

pub spec fn is_listed(all: [Missing], level: Level) -> Bool {
  any missing in all { missing.level == level }
}

pub spec fn has_gap(all: [Missing], level: Level, gap: Gap) -> Bool {
  any missing in all { missing.level == level and missing.gaps.has(gap) }
}

pub fn missing_lines(network: Network, lines: [Isobar]) -> List<Missing> {
  claim every missing in result { missing.is_true_of(network.reports, lines) }
  claim every level: Level {
    if are_decisive(network.reports) and not suits_stations(network.reports, lines, level) {
      is_listed(result, level) or has_stray_line(network, lines, level)
    }
  }

  proof disputes_reach_neighbors(network, lines)
  levels_between(lowest_level, highest_level).filter_map(level => missing_at(network, lines, level))
}

// If a line of the level runs along any of a border, then that line has strayed, and its own
// verdict says so. If none does, a line is missing there.
fn missing_at(network: Network, lines: [Isobar], level: Level) -> Missing? {
  claim if result is some(missing) {
    missing.level == level and missing.is_true_of(network.reports, lines)
  } else {
    not has_dispute(network, lines, level) or has_stray_line(network, lines, level)
  }

  borders = borders_at(network, lines, level)
  unlined = borders.filter(border => not border.any(gap => gap.has_line(lines, level)))
  prove every link in network.links {
    gap = gap_of(network, link)
    if is_disputed(network, lines, level, link) {
      if gap.has_line(lines, level) {
        has_stray_line(network, lines, level)
      } else {
        gap.is_open(network.reports, lines, level)
      }
    }
  }

  if unlined.is_empty() {
    none
  } else {
    Missing { level, gaps: unlined.flat_map(border => border) }
  }
}

// Neighbors that agree about the level form patches, and each border between two patches is one
// mistake.
fn borders_at(network: Network, lines: [Isobar], level: Level) -> List<List<Gap>> {
  claim if has_dispute(network, lines, level) { not result.is_empty() }
  claim every border in result { is_border(network, lines, level, border) }

  proof votes_decide(lines)
  votes = network.reports.map(report => Witness.at_station(report).vote(lines, level))
  var patches = UnionFind(), disputes = List<Link>()
  for done, link in network.links {
    invariant disputes
      == network.links[..done].filter(seen => is_disputed(network, lines, level, seen))

    prove votes_differ(votes[link.a], votes[link.b]) == is_disputed(network, lines, level, link)
    if votes_differ(votes[link.a], votes[link.b]) {
      disputes.push(link)
    } else if votes[link.a] == votes[link.b] {
      _ = patches.union(link.a, link.b)
    }
  }

  prove every link in disputes {
    network.links.has(link) and is_disputed(network, lines, level, link)
  }

  var borders = Map<(Size, Size), List<Gap>>()
  for done, link in disputes {
    invariant done == 0 or borders.size > 0
    invariant every _, border in borders { is_border(network, lines, level, border) }

    (a, b) = (patches.find(link.a), patches.find(link.b))
    borders.get_or_insert((min(a, b), max(a, b)), []).push(gap_of(network, link))
  }

  borders.values()
}

spec fn is_border(network: Network, lines: [Isobar], level: Level, gaps: [Gap]) -> Bool {
  not gaps.is_empty() and every gap in gaps {
    any link in network.links {
      gap == gap_of(network, link) and is_disputed(network, lines, level, link)
    }
  }
}

pub fn gap_of(network: Network, link: Link) -> Gap {
  (a, b) = network.ends(link)
  if a.tenths < b.tenths { Gap { lower: a, higher: b } } else { Gap { lower: b, higher: a } }
}

fn Gap.has_line(self, lines: [Isobar], level: Level) -> Bool {
  lines.any(line => line.level == level and line.separates(@lower.at, @higher.at))
}

// If a level's lines are wrong for any two stations, they're wrong for some two neighbors.
proof fn disputes_reach_neighbors(network: Network, lines: [Isobar]) {
  claim every level: Level {
    every i, a in network.reports {
      every j, b in network.reports {
        if are_decisive(network.reports) and not stations_agree(lines, level, a, b) {
          has_dispute(network, lines, level)
        }
      }
    }
  } by {
    votes_decide(lines)
    some_link_is_split(
      network,
      network.reports.map(report => Witness.at_station(report).vote(lines, level) == true),
      i,
      j,
    )
  }
}
