// Chooses what to say of a line that's wrong, and which stations to blame for it.
import ./consistency { Witness }
import ./flank { Flank, stations_of }
import ./isobar { Isobar, Level, levels_nearest }
import ./report { Report }
import ./verdict { Verdict }

// Picks the most useful thing to say about a line that some of its flanks object to.
pub fn diagnose(lines: [Isobar], line: Isobar, flanks: [Flank], objections: [Flank]) -> Verdict {
  require not objections.is_empty()
  proved require every flank in objections {
    flanks.has(flank) and flank.objects(lines, line.level)
  }

  claim result.is_fault()
  claim match result {
    :mislabeled(other) => other != line.level
      and every flank in flanks { flank.straddles(other) and flank.objects(lines, other) }
    :uncalled_for(pair) => pair == objections[0].pair() and not objections[0].straddles(line.level)
    :doubled(pair) => pair == objections[0].pair() and objections[0].straddles(line.level)
    :wrong_side(named) => not named.is_empty() and every report in named {
      any flank in flanks {
        not flank.straddles(line.level) and (report == flank.inner or report == flank.outer)
      }
    }
    :parts_wrongly(pair) => any flank in flanks {
      not flank.straddles(line.level) and pair == flank.pair()
    }
    else => false
  }

  level = line.level
  for other in levels_nearest(level) {
    if flanks.all(flank => flank.straddles(other) and flank.objects(lines, other)) {
      return :mislabeled(other)
    }
  }

  example = objections[0].pair()
  if not flanks.any(flank => flank.straddles(level)) { return :uncalled_for(example) }

  misplaced = objections.filter(flank => not flank.straddles(level))
  if misplaced.is_empty() { return :doubled(example) }
  is_corner_high =
    settled_vote(stations_of(flanks), [line], level) else return :parts_wrongly(misplaced[0].pair())
  :wrong_side(strays(level, misplaced, not is_corner_high))
}

// Whether the chart's north-west corner is above the level, and so which side of the lines is the
// higher. That's only settled if one answer wrongs fewer of the stations, and by fewer hPa in all.
pub fn settled_vote(stations: [Report], lines: [Isobar], level: Level) -> Bool? {
  claim result is none
    or any report in stations { Witness.at_station(report).vote(lines, level) == result }

  var lead = 0, tenths_lead = 0
  for report in stations {
    is_above = Witness.at_station(report).vote(lines, level) else continue
    sign = if is_above { 1 } else { -1 }
    lead += sign
    tenths_lead += sign * (report.tenths - level * 10).abs()
  }

  if lead > 0 and tenths_lead > 0 { return true }
  if lead < 0 and tenths_lead < 0 { false } else { none }
}

// Of each pair that's on one side of the level, this is the station on the line's other side.
fn strays(level: Level, misplaced: [Flank], is_inner_high: Bool) -> List<Report> {
  claim result.is_empty() == misplaced.is_empty()
  claim every report in result {
    any flank in misplaced { report == flank.inner or report == flank.outer }
  }

  var found = List<Report>()
  for flank in misplaced {
    are_both_high = flank.inner.tenths > level * 10
    stray = if are_both_high == is_inner_high { flank.outer } else { flank.inner }
    if not found.has(stray) { found.push(stray) }
  }

  found
}
