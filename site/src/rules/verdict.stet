// Checks one line against the stations on either side of it. It judges the drawing as it stands,
// and only looks near the line, so most lines can be drawn in any order. But a line is faulted for
// now if it needs another beside it that's still to come.
import ./consistency {
  Witness, agree, is_consistent, lines_between, stations_agree, suits_stations, votes_are_unanimous,
  votes_decide, votes_differ, witnesses,
}
import ./isobar { Isobar, Level, highest_level, levels_between, lowest_level }
import ./network { Network, some_link_is_split }
import ./pair { Pair }
import ./report { Report, are_decisive }

// A line that would fit is held to every station this close to it, in kilometers.
const close_reach = 200

pub type Verdict =
  | fits
  // It passes between no two stations, but none rules it out.
  | unconfirmed
  // It's where a line of this other level is needed.
  | mislabeled(Level)
  // It passes these stations on the wrong side.
  | wrong_side(List<Report>)
  // It passes one of these two on the wrong side, and the reports don't settle which.
  | parts_wrongly(Pair)
  // Another line of the same level passes between these two as well.
  | doubled(Pair)
  // Its level isn't between the readings anywhere along it. These two are an example.
  | uncalled_for(Pair)
  // Between it and this station, the lines of this other level don't add up.
  | out_of_order(Report, Level)

pub fn Verdict.is_fault(self) -> Bool { self is not (:fits | :unconfirmed) }

// What each verdict tells the student, of a line that's one of `lines`.
pub spec fn Verdict.is_true_of(self, reports: [Report], lines: [Isobar], line: Isobar) -> Bool {
  level = line.level
  match self {
    :fits => any a in reports {
      any b in reports { line.separates(a.at, b.at) }
    }
    :unconfirmed => every a in reports {
      every b in reports { not line.separates(a.at, b.at) }
    }
    :mislabeled(other) => other != level and any a in reports {
      any b in reports {
        line.separates(a.at, b.at) and a.tenths < other * 10 < b.tenths
      }
    }
    :wrong_side(strays) => not strays.is_empty() and every a in strays {
      reports.has(a) and any b in reports { is_parted_wrongly(line, a, b) }
    }
    :parts_wrongly(pair) | :uncalled_for(pair) => reports.has(pair.lower)
      and reports.has(pair.higher)
      and is_parted_wrongly(line, pair.lower, pair.higher)
      and pair.lower.tenths <= pair.higher.tenths
    :doubled(pair) => reports.has(pair.lower)
      and reports.has(pair.higher)
      and line.separates(pair.lower.at, pair.higher.at)
      and pair.lower.tenths < level * 10 < pair.higher.tenths
      and lines_between(lines, level, pair.lower.at, pair.higher.at) >= 2
    :out_of_order(report, other) => reports.has(report)
      and other != level
      and not agree(lines, other, Witness.on_line(line), Witness.at_station(report))
  }
}

// The line passes between the two, yet both are above its level or both are below.
spec fn is_parted_wrongly(line: Isobar, a: Report, b: Report) -> Bool {
  line.separates(a.at, b.at)
    and (max(a.tenths, b.tenths) < line.level * 10 or min(a.tenths, b.tenths) > line.level * 10)
}

// It passes between two neighbors, and its level's lines are wrong for those two.
pub spec fn is_misplaced(network: Network, lines: [Isobar], line: Isobar) -> Bool {
  any link in network.links {
    (a, b) = network.ends(link)
    line.separates(a.at, b.at) and not stations_agree(lines, line.level, a, b)
  }
}

// The station is at most 200 km from the line, which parts it from one that belongs on the same
// side. Even with the level's other lines, it's at odds with all that the line passes between.
pub spec fn strays_past(network: Network, lines: [Isobar], line: Isobar, report: Report) -> Bool {
  report.at.is_within_path(200, line.points)
    and (any other in network.reports {
      is_beside(network, line, other) and is_parted_wrongly(line, report, other)
    })
    and (every other in network.reports {
      if is_beside(network, line, other) { not stations_agree(lines, line.level, report, other) }
    })
}

// The line passes between the station and one of its neighbors.
spec fn is_beside(network: Network, line: Isobar, report: Report) -> Bool {
  any link in network.links {
    (a, b) = network.ends(link)
    line.separates(a.at, b.at) and (report == a or report == b)
  }
}

// At some level, it disagrees with all the stations.
pub spec fn is_stranded(network: Network, lines: [Isobar], line: Isobar) -> Bool {
  not network.reports.is_empty()
    and any level: Level { disagrees_with_all(lines, level, line, network.reports) }
}

spec fn disagrees_with_all(lines: [Isobar], level: Level, line: Isobar, reports: [Report]) -> Bool {
  every report in reports {
    not agree(lines, level, Witness.on_line(line), Witness.at_station(report))
  }
}

// Two neighboring stations with the line between them. `inner` is the one that it cuts off.
data Flank { inner: Report, outer: Report }

pub fn check_line(network: Network, lines: [Isobar], line: Isobar) -> Verdict {
  // No line of a consistent drawing is ever faulted.
  claim if lines.has(line) and is_consistent(network.reports, lines) { not result.is_fault() }

  // Once its own level is all drawn and right, it can only be faulted over another level's lines.
  claim if suits_stations(network.reports, lines, line.level) {
    result is :fits | :unconfirmed | :out_of_order(_, _)
  }

  // A wrong line is always faulted.
  claim if is_misplaced(network, lines, line) { result.is_fault() }
  claim if is_stranded(network, lines, line) { result.is_fault() }
  claim every report in network.reports {
    if strays_past(network, lines, line, report) { result.is_fault() }
  }

  // And what's said of it is true.
  claim if lines.has(line) { result.is_true_of(network.reports, lines, line) }

  verdict = check_by_neighbors(network, lines, line)
  if verdict is :fits { check_close_by(network, lines, line) } else { verdict }
}

// The first part of the check, which goes by the neighbors that the line passes between.
pub fn check_by_neighbors(network: Network, lines: [Isobar], line: Isobar) -> Verdict {
  claim if lines.has(line) and is_consistent(network.reports, lines) { not result.is_fault() }
  claim if suits_stations(network.reports, lines, line.level) {
    result is :fits | :unconfirmed | :out_of_order(_, _)
  }

  claim if is_misplaced(network, lines, line) { result.is_fault() }
  claim if is_stranded(network, lines, line) { result.is_fault() }
  claim if lines.has(line) or not result.is_fault() {
    result.is_true_of(network.reports, lines, line)
  }

  proof votes_decide(lines)
  proof votes_are_unanimous(network.reports, lines)
  flanks = flanks_of(network, line)
  objections = flanks.filter(flank => flank.objects(lines, line.level))
  if not objections.is_empty() { return diagnose(lines, line, flanks, objections) }

  var beside = flanks.map(flank => flank.inner) + flanks.map(flank => flank.outer)
  if beside.is_empty() and network.nearest(line.inner_point()) is some(report) { beside = [report] }
  if not beside.is_empty() and skipped_level(lines, line, beside) is some(level) {
    return :out_of_order(beside[0], level)
  }

  // A line that passes between any two stations passes between some two neighbors.
  prove every i, a in network.reports {
    every j, b in network.reports {
      if line.separates(a.at, b.at) { not flanks.is_empty() }
    }
  } by {
    some_link_is_split(network, network.reports.map(report => line.cuts_off(report.at)), i, j)
  }

  if flanks.is_empty() { :unconfirmed } else { :fits }
}

// A station can be on the wrong side though the line parts it from none of its neighbors, since
// they may all be on that side too. This looks for such a station close to a line that would fit.
fn check_close_by(network: Network, lines: [Isobar], line: Isobar) -> Verdict {
  claim result is :fits | :wrong_side(_) | :parts_wrongly(_)
  claim result is :fits or result.is_true_of(network.reports, lines, line)
  claim if suits_stations(network.reports, lines, line.level) { result is :fits }
  claim every report in network.reports {
    if strays_past(network, lines, line, report) { result.is_fault() }
  }

  // Stations further off are left to the debrief.
  claim if result is :wrong_side(named) {
    every report in named { report.at.is_within_path(200, line.points) }
  }

  proof votes_decide(lines)
  beside = stations_of(flanks_of(network, line))
  prove every report in beside {
    network.reports.has(report) and is_beside(network, line, report)
  }

  settled = settled_vote(beside, lines, line.level)

  // A station that this line doesn't part wrongly from any of those is another line's concern.
  found = network.reports.filter(report => {
    Witness.at_station(report).vote(lines, line.level) != settled
      and report.at.is_within_path(close_reach, line.points)
      and cut_from(report, beside, lines, line) is not none
  })

  first = found.first() else return :fits
  if settled is none and cut_from(first, beside, lines, line) is some(other) {
    return :parts_wrongly(Pair.of(first, other))
  }

  :wrong_side(found)
}

// The nearest of `others` that the line wrongly parts the station from, with no line to mend that.
fn cut_from(report: Report, others: [Report], lines: [Isobar], line: Isobar) -> Report? {
  claim if result is some(other) {
    others.has(other)
      and is_parted_wrongly(line, report, other)
      and not stations_agree(lines, line.level, report, other)
  } else {
    every other in others {
      not is_parted_wrongly(line, report, other) or stations_agree(lines, line.level, report, other)
    }
  }

  proof votes_decide(lines)
  others
    .filter(other => (other.tenths > line.level * 10) == (report.tenths > line.level * 10))
    .filter(other => line.separates(report.at, other.at))
    .filter(other => are_at_odds(report, other, lines, line.level))
    .min_by(other => other.at.squared_distance(report.at))
}

fn flanks_of(network: Network, line: Isobar) -> List<Flank> {
  claim every flank in result {
    network.reports.has(flank.inner) and network.reports.has(flank.outer)
  }

  claim every flank in result { line.separates(flank.inner.at, flank.outer.at) }
  claim every flank in result {
    is_beside(network, line, flank.inner) and is_beside(network, line, flank.outer)
  }

  claim every link in network.links {
    (a, b) = network.ends(link)
    if line.separates(a.at, b.at) {
      result.has(Flank { inner: a, outer: b }) or result.has(Flank { inner: b, outer: a })
    }
  }

  is_inner = network.reports.map(report => line.cuts_off(report.at))
  var flanks = List<Flank>()
  for link in network.links {
    if is_inner[link.a] == is_inner[link.b] { continue }
    (a, b) = network.ends(link)
    flanks.push(
      if is_inner[link.a] { Flank { inner: a, outer: b } } else { Flank { inner: b, outer: a } }
    )
  }

  flanks
}

// The level's lines are wrong for these two.
fn are_at_odds(a: Report, b: Report, lines: [Isobar], level: Level) -> Bool {
  votes_differ(Witness.at_station(a).vote(lines, level), Witness.at_station(b).vote(lines, level))
}

fn Flank.objects(self, lines: [Isobar], level: Level) -> Bool {
  are_at_odds(@inner, @outer, lines, level)
}

// If both read the same, the inner one comes first.
fn Flank.pair(self) -> Pair { Pair.of(@inner, @outer) }

fn Flank.straddles(self, level: Level) -> Bool {
  min(@inner.tenths, @outer.tenths) <= level * 10 <= max(@inner.tenths, @outer.tenths)
}

// Picks the most useful thing to say about a line that some of its flanks object to.
fn diagnose(lines: [Isobar], line: Isobar, flanks: [Flank], objections: [Flank]) -> Verdict {
  require not objections.is_empty()
  proved require every flank in objections {
    flanks.has(flank) and flank.objects(lines, line.level)
  }

  claim result.is_fault()
  claim match result {
    :mislabeled(other) => other != line.level
      and every flank in flanks { flank.straddles(other) and flank.objects(lines, other) }
    :uncalled_for(pair) => pair == objections[0].pair() and not objections[0].straddles(line.level)
    :doubled(pair) => pair == objections[0].pair() and objections[0].straddles(line.level)
    :wrong_side(named) => not named.is_empty() and every report in named {
      any flank in flanks {
        not flank.straddles(line.level) and (report == flank.inner or report == flank.outer)
      }
    }
    :parts_wrongly(pair) => any flank in flanks {
      not flank.straddles(line.level) and pair == flank.pair()
    }
    else => false
  }

  level = line.level
  for other in levels_nearest(level) {
    if flanks.all(flank => flank.straddles(other) and flank.objects(lines, other)) {
      return :mislabeled(other)
    }
  }

  example = objections[0].pair()
  if not flanks.any(flank => flank.straddles(level)) { return :uncalled_for(example) }

  misplaced = objections.filter(flank => not flank.straddles(level))
  if misplaced.is_empty() { return :doubled(example) }
  is_corner_high =
    settled_vote(stations_of(flanks), [line], level) else return :parts_wrongly(misplaced[0].pair())
  :wrong_side(strays(level, misplaced, not is_corner_high))
}

fn stations_of(flanks: [Flank]) -> List<Report> {
  claim every report: Report {
    result.has(report) == any flank in flanks { report == flank.inner or report == flank.outer }
  }

  var stations = List<Report>()
  for flank in flanks {
    stations.push_unique(flank.inner)
    stations.push_unique(flank.outer)
  }

  stations
}

// Whether the chart's north-west corner is above the level, and so which side of the lines is the
// higher. That's only settled if one answer wrongs fewer of the stations, and by fewer hPa in all.
fn settled_vote(stations: [Report], lines: [Isobar], level: Level) -> Bool? {
  claim result is none
    or any report in stations { Witness.at_station(report).vote(lines, level) == result }

  var lead = 0, tenths_lead = 0
  for report in stations {
    is_above = Witness.at_station(report).vote(lines, level) else continue
    sign = if is_above { 1 } else { -1 }
    lead += sign
    tenths_lead += sign * (report.tenths - level * 10).abs()
  }

  if lead > 0 and tenths_lead > 0 { return true }
  if lead < 0 and tenths_lead < 0 { false } else { none }
}

// Of each pair that's on one side of the level, this is the station on the line's other side.
fn strays(level: Level, misplaced: [Flank], is_inner_high: Bool) -> List<Report> {
  claim result.is_empty() == misplaced.is_empty()
  claim every report in result {
    any flank in misplaced { report == flank.inner or report == flank.outer }
  }

  var found = List<Report>()
  for flank in misplaced {
    are_both_high = flank.inner.tenths > level * 10
    stray = if are_both_high == is_inner_high { flank.outer } else { flank.inner }
    if not found.has(stray) { found.push(stray) }
  }

  found
}

// A level at which the line disagrees with every station beside it.
fn skipped_level(lines: [Isobar], line: Isobar, beside: [Report]) -> Level? {
  claim if result is some(level) {
    level != line.level and disagrees_with_all(lines, level, line, beside)
  } else {
    every level: Level {
      beside.is_empty() or not disagrees_with_all(lines, level, line, beside)
    }
  }

  proof votes_decide(lines)
  levels_nearest(line.level).first_where(level => {
    vote = Witness.on_line(line).vote(lines, level)
    beside.all(report => votes_differ(vote, Witness.at_station(report).vote(lines, level)))
  })
}

// All the other levels, starting with the closest.
fn levels_nearest(level: Level) -> List<Level> {
  claim every other: Level { result.has(other) == (other != level) }

  levels_between(lowest_level, highest_level)
    .filter(other => other != level)
    .sorted_by(other => (other - level).abs())
}

// Once the lines are right for every two stations, all that can still be wrong is a stranded line.
pub proof fn only_a_stranded_line_is_left(network: Network, lines: [Isobar]) {
  require are_decisive(network.reports)
  require every level: Level { suits_stations(network.reports, lines, level) }
  require every line in lines { not is_stranded(network, lines, line) }
  claim is_consistent(network.reports, lines)

  votes_decide(lines)
  first = Witness.at_station(network.reports[0])
  prove every level: Level { first.vote(lines, level) is not none }
  prove every level: Level {
    every line in lines {
      not votes_differ(Witness.on_line(line).vote(lines, level), first.vote(lines, level))
    }
  }

  prove every level: Level {
    every witness in witnesses(network.reports, lines) {
      not votes_differ(witness.vote(lines, level), first.vote(lines, level))
    }
  }
}
