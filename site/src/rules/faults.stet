// The three ways in which a line can be wrong that the checks promise to find. Nothing here is ever
// run, and it's kept apart from the checks so that one slip can't change both.
import ./consistency {
  Witness, agree, is_consistent, stations_agree, suits_stations, votes_decide, votes_differ,
  witnesses,
}
import ./isobar { Isobar, Level }
import ./network { Network }
import ./report { Report, are_decisive }
import ./verdict { is_parted_wrongly }

// It passes between two neighbors, and its level's lines are wrong for those two.
pub spec fn is_misplaced(network: Network, lines: [Isobar], line: Isobar) -> Bool {
  any link in network.links {
    (a, b) = network.ends(link)
    line.separates(a.at, b.at) and not stations_agree(lines, line.level, a, b)
  }
}

// The station is at most 200 km from the line, which parts it from one that belongs on the same
// side. Even with the level's other lines, it's at odds with all that the line passes between.
pub spec fn passes_close_on_wrong_side(
  network: Network,
  lines: [Isobar],
  line: Isobar,
  report: Report,
) -> Bool {
  report.at.is_within_path(200, line.points)
    and (any other in network.reports {
      is_beside(network, line, other) and is_parted_wrongly(line, report, other)
    })
    and (every other in network.reports {
      if is_beside(network, line, other) { not stations_agree(lines, line.level, report, other) }
    })
}

// The line passes between the station and one of its neighbors.
pub spec fn is_beside(network: Network, line: Isobar, report: Report) -> Bool {
  any link in network.links {
    (a, b) = network.ends(link)
    line.separates(a.at, b.at) and (report == a or report == b)
  }
}

// At some level, it disagrees with all the stations.
pub spec fn is_stranded(network: Network, lines: [Isobar], line: Isobar) -> Bool {
  not network.reports.is_empty()
    and any level: Level { disagrees_with_all(lines, level, line, network.reports) }
}

pub spec fn disagrees_with_all(
  lines: [Isobar],
  level: Level,
  line: Isobar,
  reports: [Report],
) -> Bool {
  every report in reports {
    not agree(lines, level, Witness.on_line(line), Witness.at_station(report))
  }
}

// Once the lines are right for every two stations, all that can still be wrong is a stranded line.
pub proof fn only_a_stranded_line_is_left(network: Network, lines: [Isobar]) {
  require are_decisive(network.reports)
  require every level: Level { suits_stations(network.reports, lines, level) }
  require every line in lines { not is_stranded(network, lines, line) }
  claim is_consistent(network.reports, lines)

  votes_decide(lines)
  first = Witness.at_station(network.reports[0])
  prove every level: Level { first.vote(lines, level) is not none }
  prove every level: Level {
    every line in lines {
      not votes_differ(Witness.on_line(line).vote(lines, level), first.vote(lines, level))
    }
  }

  prove every level: Level {
    every witness in witnesses(network.reports, lines) {
      not votes_differ(witness.vote(lines, level), first.vote(lines, level))
    }
  }
}
