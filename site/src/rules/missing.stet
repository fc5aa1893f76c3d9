// Finds the isobars that the reports call for, and that haven't been drawn.
import graph { UnionFind }
import ./consistency { Witness, votes_differ }
import ./geometry { Point }
import ./isobar { Isobar, Level, highest_level, levels_between, lowest_level }
import ./network { Link, Network }
import ./report { Report }

// Two neighboring stations that a line has to pass between.
pub data Gap { lower: Report, higher: Report }

// The reports seldom settle how many separate lines a level lacks, so its gaps are kept together.
pub data Missing { level: Level, gaps: List<Gap> }

// Where the level falls, if the pressure changes steadily from one station to the other.
pub fn Gap.place_of(self, level: Level) -> Point {
  @lower.at.toward(
    @higher.at,
    F64(level * 10 - @lower.tenths) / F64(@higher.tenths - @lower.tenths),
  )
}

// The gap in which the line would be furthest from both stations, and so easiest to point out.
pub fn Missing.clearest_gap(self) -> Gap {
  @gaps.max_by(gap => {
    place = gap.place_of(@level)
    min(place.squared_distance(gap.lower.at), place.squared_distance(gap.higher.at))
  }) else panic("a missing line has no gaps")
}

pub fn missing_lines(network: Network, lines: [Isobar]) -> List<Missing> {
  levels_between(lowest_level, highest_level).filter_map(level => missing_at(network, lines, level))
}

// Neighbors that agree about the level form patches, and each border between two patches is one
// mistake. If a line of the level runs along any of a border, then that line has strayed, and its
// own verdict says so. If none does, a line is missing there.
fn missing_at(network: Network, lines: [Isobar], level: Level) -> Missing? {
  votes = network.reports.map(report => Witness.at_station(report).vote(lines, level))
  var patches = UnionFind(), disputes = List<Link>()
  for link in network.links {
    if votes_differ(votes[link.a], votes[link.b]) {
      disputes.push(link)
    } else if votes[link.a] == votes[link.b] {
      _ = patches.union(link.a, link.b)
    }
  }

  var borders = Map<(Size, Size), List<Gap>>()
  for link in disputes {
    (a, b) = (patches.find(link.a), patches.find(link.b))
    borders.get_or_insert((min(a, b), max(a, b)), []).push(gap_of(network, link))
  }

  unlined = borders.values().filter(border => not border.any(gap => gap.has_line(lines, level)))
  if unlined.is_empty() {
    none
  } else {
    Missing { level, gaps: unlined.flat_map(border => border) }
  }
}

fn gap_of(network: Network, link: Link) -> Gap {
  (a, b) = network.ends(link)
  if a.tenths < b.tenths { Gap { lower: a, higher: b } } else { Gap { lower: b, higher: a } }
}

fn Gap.has_line(self, lines: [Isobar], level: Level) -> Bool {
  lines.any(line => line.level == level and line.separates(@lower.at, @higher.at))
}
