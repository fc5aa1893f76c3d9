// The stations that a drawing is checked against, and which of them are neighbors.
import ./geometry { Point }
import ./report { Report }

// Two neighboring stations, by their places in the list of reports.
pub data Link { a: Size, b: Size }

pub type Network { pub readonly reports: List<Report>, pub readonly links: List<Link> }
  claim every link in @links { link.a < @reports.size and link.b < @reports.size }

// Two stations are neighbors if no third is inside the circle that just spans them. That's the
// Gabriel graph, which always joins all the stations up.
pub fn Network.new(reports: [Report]) -> Network {
  claim result.reports == reports

  var links = List<Link>()
  for b in 0..reports.size {
    for a in 0..b {
      if not reports.any(other => is_between(other.at, reports[a].at, reports[b].at)) {
        links.push(Link { a, b })
      }
    }
  }

  Network { reports, links }
}

fn is_between(point: Point, a: Point, b: Point) -> Bool {
  point.squared_distance(a) + point.squared_distance(b) < a.squared_distance(b)
}

pub fn Network.ends(self, link: Link) -> (Report, Report) { (@reports[link.a], @reports[link.b]) }

pub fn Network.nearest(self, point: Point) -> Report? {
  claim if result is some(report) { @reports.has(report) }

  @reports.min_by(report => report.at.squared_distance(point))
}
