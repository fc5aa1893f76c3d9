// Whether a drawing is consistent with some reports. The hidden field plays no part in that.
//
// To get from below 1008 hPa to above it, one has to cross the 1008 isobars an odd number of times,
// and to stay on one side, an even number. A drawing is consistent if that holds at every level,
// between every two places whose pressure is known.
import ./geometry { Point, segments_meet }
import ./isobar {
  Isobar, Level, highest_level, levels_between, lowest_level, only_a_meeting_separates,
}
import ./report { Report }

// A place whose pressure is known: a station, or a point of a labeled line.
pub data Witness { at: Point, tenths: Int }

pub fn Witness.at_station(report: Report) -> Witness {
  Witness { at: report.at, tenths: report.tenths }
}

pub fn Witness.on_line(line: Isobar) -> Witness {
  Witness { at: line.inner_point(), tenths: line.level * 10 }
}

pub spec fn witnesses(reports: [Report], lines: [Isobar]) -> [Witness] {
  reports.map(Witness.at_station) + lines.map(Witness.on_line)
}

pub spec fn lines_between(lines: [Isobar], level: Level, a: Point, b: Point) -> Int {
  lines.count(line => line.level == level and line.separates(a, b))
}

// A reading that's exactly on a level may be on either side of that level's lines.
pub spec fn agree(lines: [Isobar], level: Level, a: Witness, b: Witness) -> Bool {
  (low, high) = (min(a.tenths, b.tenths), max(a.tenths, b.tenths))
  is_odd = lines_between(lines, level, a.at, b.at) % 2 == 1
  low == level * 10 or high == level * 10 or is_odd == (low < level * 10 < high)
}

pub spec fn stations_agree(lines: [Isobar], level: Level, a: Report, b: Report) -> Bool {
  agree(lines, level, Witness.at_station(a), Witness.at_station(b))
}

// The level's lines are right for every two stations.
pub spec fn suits_stations(reports: [Report], lines: [Isobar], level: Level) -> Bool {
  every a in reports {
    every b in reports { stations_agree(lines, level, a, b) }
  }
}

pub spec fn is_consistent(reports: [Report], lines: [Isobar]) -> Bool {
  every level: Level { is_consistent_at(witnesses(reports, lines), lines, level) }
}

spec fn is_consistent_at(known: [Witness], lines: [Isobar], level: Level) -> Bool {
  every a in known {
    every b in known { agree(lines, level, a, b) }
  }
}

fn lines_cutting_off(lines: [Isobar], level: Level, point: Point) -> Int {
  lines.count(line => line.level == level and line.cuts_off(point))
}

// Going by one witness and the lines, is the chart's north-west corner above this level? Witnesses
// agree with each other just when they vote the same way, which saves comparing every pair.
pub fn Witness.vote(self, lines: [Isobar], level: Level) -> Bool? {
  if @tenths == level * 10 { return none }
  (@tenths > level * 10) != (lines_cutting_off(lines, level, @at) % 2 == 1)
}

pub fn votes_differ(a: Bool?, b: Bool?) -> Bool { a is not none and b is not none and a != b }

// The level's lines are wrong for these two.
pub fn are_at_odds(a: Report, b: Report, lines: [Isobar], level: Level) -> Bool {
  votes_differ(Witness.at_station(a).vote(lines, level), Witness.at_station(b).vote(lines, level))
}

fn accepts_level(known: [Witness], lines: [Isobar], level: Level) -> Bool {
  claim result == is_consistent_at(known, lines, level)

  proof votes_decide(lines)
  votes = known.map(witness => witness.vote(lines, level))
  not (votes.has(true) and votes.has(false))
}

pub fn accepts(reports: [Report], lines: [Isobar]) -> Bool {
  claim result == is_consistent(reports, lines)

  known = reports.map(Witness.at_station) + lines.map(Witness.on_line)
  levels_between(lowest_level, highest_level).all(level => accepts_level(known, lines, level))
}

proof fn parities_add(lines: [Isobar], level: Level, a: Point, b: Point) {
  claim lines_between(lines, level, a, b) % 2
    == (lines_cutting_off(lines, level, a) + lines_cutting_off(lines, level, b)) % 2

  if lines.size > 0 { parities_add(lines[..lines.size - 1], level, a, b) }
}

// Two witnesses agree unless they vote differently.
pub proof fn votes_decide(lines: [Isobar]) {
  claim every level: Level {
    every a: Witness {
      every b: Witness {
        agree(lines, level, a, b) == not votes_differ(a.vote(lines, level), b.vote(lines, level))
      }
    }
  } by {
    parities_add(lines, level, a.at, b.at)
  }
}

pub proof fn consistent_lines_suit_stations(reports: [Report], lines: [Isobar]) {
  claim if is_consistent(reports, lines) {
    every level: Level { suits_stations(reports, lines, level) }
  }
}

// In a consistent drawing, no station votes against another station, or against a line.
pub proof fn votes_are_unanimous(reports: [Report], lines: [Isobar]) {
  claim if is_consistent(reports, lines) {
    every level: Level {
      every report in reports {
        vote = Witness.at_station(report).vote(lines, level)
        (every other in reports {
          not votes_differ(Witness.at_station(other).vote(lines, level), vote)
        })
          and (every line in lines {
            not votes_differ(Witness.on_line(line).vote(lines, level), vote)
          })
      }
    }
  }

  votes_decide(lines)
}

// A drawing isn't accepted if it leaves out an isobar that has to pass between two stations.
pub proof fn no_line_is_left_out(
  reports: [Report],
  lines: [Isobar],
  a: Report,
  b: Report,
  level: Level,
) {
  require accepts(reports, lines), reports.has(a), reports.has(b)
  require a.tenths < level * 10 < b.tenths
  claim any line in lines { line.level == level and line.separates(a.at, b.at) }
}

// The same without any notion of sides: a ruler laid from one station to the other meets the line.
pub proof fn a_ruler_finds_the_line(
  reports: [Report],
  lines: [Isobar],
  a: Report,
  b: Report,
  level: Level,
) {
  require accepts(reports, lines), reports.has(a), reports.has(b)
  require a.tenths < level * 10 < b.tenths, not a.at.is_on_edge(), not b.at.is_on_edge()
  claim any line in lines {
    line.level == level and any i in 1..line.points.size {
      segments_meet(line.points[i - 1], line.points[i], a.at, b.at)
    }
  }

  no_line_is_left_out(reports, lines, a, b, level)
  if lines.first_where(line => line.level == level and line.separates(a.at, b.at)) is some(line) {
    only_a_meeting_separates(line, a.at, b.at)
  }
}

// A line can be swapped for any other of its level that has the same things on each side.
pub proof fn only_sides_matter(reports: [Report], lines: [Isobar], index: Size, line: Isobar) {
  require index < lines.size, line.level == lines[index].level
  require every other in lines { line.lies_like(lines[index], other) }
  require every report in reports { line.cuts_off(report.at) == lines[index].cuts_off(report.at) }
  claim if is_consistent(reports, lines) { is_consistent(reports, lines.with_item_at(index, line)) }

  (model, now) = (lines[index], lines.with_item_at(index, line))
  (known, knows) = (witnesses(reports, lines), witnesses(reports, now))
  votes_decide(lines)
  votes_decide(now)
  prove every level: Level {
    Witness.on_line(line).vote(now, level) == Witness.on_line(model).vote(lines, level)
  } by {
    if level != line.level {
      count_same(
        lines,
        other => other.level == level and other.cuts_off(line.inner_point()),
        other => other.level == level and other.cuts_off(model.inner_point()),
      )
    }
  }

  prove every level: Level {
    every i, witness in knows { witness.vote(now, level) == known[i].vote(lines, level) }
  }
}
