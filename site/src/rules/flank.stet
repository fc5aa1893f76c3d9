// The neighbors that a line passes between.
import ./consistency { are_at_odds }
import ./faults { is_beside }
import ./isobar { Isobar, Level }
import ./network { Network }
import ./pair { Pair }
import ./report { Report }

// Two neighboring stations with the line between them. `inner` is the one that it cuts off from the
// chart's north-west corner.
pub data Flank { inner: Report, outer: Report }

pub fn flanks_of(network: Network, line: Isobar) -> List<Flank> {
  claim every flank in result {
    network.reports.has(flank.inner) and network.reports.has(flank.outer)
  }

  claim every flank in result { line.separates(flank.inner.at, flank.outer.at) }
  claim every flank in result {
    is_beside(network, line, flank.inner) and is_beside(network, line, flank.outer)
  }

  claim every link in network.links {
    (a, b) = network.ends(link)
    if line.separates(a.at, b.at) {
      result.has(Flank { inner: a, outer: b }) or result.has(Flank { inner: b, outer: a })
    }
  }

  is_inner = network.reports.map(report => line.cuts_off(report.at))
  var flanks = List<Flank>()
  for link in network.links {
    if is_inner[link.a] == is_inner[link.b] { continue }
    (a, b) = network.ends(link)
    flanks.push(
      if is_inner[link.a] { Flank { inner: a, outer: b } } else { Flank { inner: b, outer: a } }
    )
  }

  flanks
}

pub fn stations_of(flanks: [Flank]) -> List<Report> {
  claim every report: Report {
    result.has(report) == any flank in flanks { report == flank.inner or report == flank.outer }
  }

  var stations = List<Report>()
  for flank in flanks {
    stations.push_unique(flank.inner)
    stations.push_unique(flank.outer)
  }

  stations
}

pub fn Flank.objects(self, lines: [Isobar], level: Level) -> Bool {
  are_at_odds(@inner, @outer, lines, level)
}

// If both read the same, the inner one comes first.
pub fn Flank.pair(self) -> Pair { Pair.of(@inner, @outer) }

pub fn Flank.straddles(self, level: Level) -> Bool {
  min(@inner.tenths, @outer.tenths) <= level * 10 <= max(@inner.tenths, @outer.tenths)
}
