// The stations that a drawing is checked against, and which of them are neighbors.
import ./geometry { Point }
import ./pair { Pair }
import ./report { Report }

// Two neighboring stations, by their places in the list of reports.
pub data Link { a: Size, b: Size }

pub type Network { pub readonly reports: List<Report>, pub readonly links: List<Link> }
  claim every link in @links { link.a < @reports.size and link.b < @reports.size }
  claim every b in 0..@reports.size {
    every a in 0..b { @links.has(Link { a, b }) == are_neighbors(@reports, a, b) }
  }

// Two stations are neighbors if no third is inside the circle that just spans them. That's the
// Gabriel graph, which always joins all the stations up.
fn are_neighbors(reports: [Report], a: Size, b: Size) -> Bool {
  require a < reports.size, b < reports.size

  not reports.any(other => is_between(other.at, reports[a].at, reports[b].at))
}

pub fn Network.new(reports: [Report]) -> Network {
  claim result.reports == reports

  var links = List<Link>()
  for b in 0..reports.size {
    for a in 0..b {
      invariant are_links_before(reports, links, a, b)

      if are_neighbors(reports, a, b) { links.push(Link { a, b }) }
    }
  }

  Network { reports, links }
}

spec fn are_links_before(reports: [Report], links: [Link], a: Int, b: Int) -> Bool {
  every link: Link {
    links.has(link)
      == (link.a < link.b < reports.size
        and (link.b < b or (link.b == b and link.a < a))
        and are_neighbors(reports, link.a, link.b))
  }
}

fn is_between(point: Point, a: Point, b: Point) -> Bool {
  point.squared_distance(a) + point.squared_distance(b) < a.squared_distance(b)
}

pub fn Network.ends(self, link: Link) -> (Report, Report) { (@reports[link.a], @reports[link.b]) }

pub fn Network.pair(self, link: Link) -> Pair { Pair.of(@reports[link.a], @reports[link.b]) }

pub fn Network.nearest(self, point: Point) -> Report? {
  claim if result is some(report) { @reports.has(report) } else { @reports.is_empty() }

  @reports.min_by(report => report.at.squared_distance(point))
}

// However the stations are split into two groups, some pair of neighbors is split too. So checking
// neighbors is enough to find any line that's wrong or missing.
pub proof fn some_link_is_split(network: Network, groups: [Bool], a: Size, b: Size) {
  require groups.size == network.reports.size, a < groups.size, b < groups.size
  require groups[a] != groups[b]
  claim any link in network.links { groups[link.a] != groups[link.b] }
  decreases network.reports[a].at.squared_distance(network.reports[b].at)

  // A station between the two is nearer to each, and is in another group than one of them.
  (from, to) = (network.reports[a].at, network.reports[b].at)
  if network.reports.find_where(other => is_between(other.at, from, to)) is some(middle) {
    some_link_is_split(network, groups, middle, if groups[middle] == groups[a] { b } else { a })
  } else {
    prove network.links.has(Link { a: min(a, b), b: max(a, b) })
  }
}
