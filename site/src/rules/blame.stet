// Chooses what to say of a line that's wrong, and which stations to blame for it.
import ./consistency { Witness }
import ./flank { Flank, stations_of }
import ./isobar { Isobar, Level, levels_nearest }
import ./pair { Pair }
import ./report { Report }
import ./verdict { Verdict }

// Picks the most useful thing to say about a line that some of its flanks object to.
pub fn diagnose(lines: [Isobar], line: Isobar, flanks: [Flank], objections: [Flank]) -> Verdict {
  require not objections.is_empty()
  proved require every flank in objections {
    flanks.has(flank) and flank.objects(lines, line.level)
  }

  claim result.is_fault()
  claim match result {
    :mislabeled(other) => other != line.level
      and every flank in flanks { flank.straddles(other) and flank.objects(lines, other) }
    :uncalled_for(pair) => pair == objections[0].pair() and not objections[0].straddles(line.level)
    :doubled(pair) => pair == objections[0].pair() and objections[0].straddles(line.level)
    :wrong_side(named) => not named.is_empty() and every report in named {
      any flank in flanks {
        not flank.straddles(line.level) and (report == flank.inner or report == flank.outer)
      }
    }
    :parts_wrongly(pair) => any flank in flanks {
      not flank.straddles(line.level) and pair == flank.pair()
    }
    else => false
  }

  level = line.level
  for other in levels_nearest(level) {
    if flanks.all(flank => flank.straddles(other) and flank.objects(lines, other)) {
      return :mislabeled(other)
    }
  }

  example = objections[0].pair()
  if not flanks.any(flank => flank.straddles(level)) { return :uncalled_for(example) }

  one_sided = objections.filter(flank => not flank.straddles(level))
  if one_sided.is_empty() { return :doubled(example) }
  is_corner_high =
    settled_vote(stations_of(flanks), [line], level) else return :parts_wrongly(one_sided[0].pair())
  :wrong_side(on_wrong_side(one_sided, level, is_corner_high))
}

// Each of these flanks is wholly above the level or wholly below, so one of its two is to blame.
fn on_wrong_side(one_sided: [Flank], level: Level, is_corner_high: Bool) -> List<Report> {
  claim result.is_empty() == one_sided.is_empty()
  claim every report in result {
    any flank in one_sided { report == flank.inner or report == flank.outer }
  }

  var found = List<Report>()
  for flank in one_sided {
    // The outer station shares the corner's side of the line, so it should share its side of the
    // level.
    is_outer_right = (flank.outer.tenths > level * 10) == is_corner_high
    found.push_unique(if is_outer_right { flank.inner } else { flank.outer })
  }

  found
}

// A station close to a line, and another on its side of the level that the line parts it from.
pub data Parting { station: Report, other: Report }

// A line that runs straight through a col has the higher readings first on one side and then on the
// other. Its higher side may not be settled, and then no one station can be blamed.
pub fn blame_close_by(partings: [Parting], is_corner_high: Bool?) -> Verdict {
  require not partings.is_empty()

  match is_corner_high {
    some(_) => :wrong_side(partings.map(parting => parting.station))
    none => :parts_wrongly(Pair.of(partings[0].station, partings[0].other))
  }
}

// Whether the chart's north-west corner is above the level, and so which side of the lines is the
// higher. That's only settled if one answer wrongs fewer of the stations, and by fewer hPa in all.
pub fn settled_vote(stations: [Report], lines: [Isobar], level: Level) -> Bool? {
  claim result is none
    or any report in stations { Witness.at_station(report).vote(lines, level) == result }

  var lead = 0, tenths_lead = 0
  for report in stations {
    is_above = Witness.at_station(report).vote(lines, level) else continue
    sign = if is_above { 1 } else { -1 }
    lead += sign
    tenths_lead += sign * (report.tenths - level * 10).abs()
  }

  if lead > 0 and tenths_lead > 0 { return true }
  if lead < 0 and tenths_lead < 0 { false } else { none }
}
