// Highs and lows. Like the lines, the marks for them are judged by the reports and the student's
// own drawing, and not by the hidden field.
import ./checks { check_by_neighbors }
import ./consistency { Witness, votes_differ }
import ./geometry { Point }
import ./isobar { Isobar, interval }
import ./network { Network }
import ./report { Report }

pub table Kind | letter: Str | sign: Int {
  high         | "H"         | 1
  low          | "L"         | -1
}

pub data Mark { kind: Kind, at: Point }

// A report that's the highest or the lowest for some way around.
pub data Center { kind: Kind, report: Report }

const neighborhood = 800
const mark_reach = 400
const near_miss_reach = 800

// Nearer the edge than this, the real center may well be off the chart, so a mark isn't required.
const edge_margin = 450

fn extremes(reports: [Report]) -> List<Center> {
  var found = List<Center>()
  for report in reports {
    nearby = reports.filter(other => other.at.is_within(neighborhood, report.at))
    for kind in Kind.all {
      if nearby.all(other => other.tenths * kind.sign <= report.tenths * kind.sign) {
        found.push(Center { kind, report })
      }
    }
  }

  found
}

fn Center.is_clear_of_edge(self) -> Bool { @report.at.distance_to_edge() >= edge_margin }

// The centers that a finished analysis marks.
pub fn centers_of(reports: [Report]) -> List<Center> {
  extremes(reports).filter(center => center.is_clear_of_edge())
}

pub fn Center.is_near(self, mark: Mark) -> Bool {
  mark.kind == @kind and mark.at.is_within(mark_reach, @report.at)
}

pub fn Center.is_marked_by(self, mark: Mark, network: Network, lines: [Isobar]) -> Bool {
  if @is_near(mark) { return true }
  core = core_at(mark.at, network, lines) else return false
  mark.kind == @kind and core.kind == @kind and core.ring.cuts_off(@report.at)
}

// A mark is sound beside an extreme report, or in a ring that makes a center of the right kind. A
// report by the edge may only be extreme because the chart ends there, so it yields to a center.
pub fn Mark.is_supported(self, network: Network, lines: [Isobar]) -> Bool {
  nearby = extremes(network.reports).filter(center => @at.is_within(mark_reach, center.report.at))
  further_in = nearby.filter(center => center.is_clear_of_edge())
  deciding = if further_in.is_empty() { nearby } else { further_in }
  deciding.any(center => center.kind == @kind) or core_at(@at, network, lines)?.kind == @kind
}

// The center that a wrong mark has only just missed, if there is one.
pub fn Mark.meant_for(self, centers: [Center]) -> Center? {
  centers
    .filter(center => center.kind == @kind and @at.is_within(near_miss_reach, center.report.at))
    .min_by(center => center.report.at.squared_distance(@at))
}

// A ring, and the one kind of center that it makes.
data Core { ring: Isobar, kind: Kind }

// A ring makes no center if the neighbors that it passes between fault it, or if it lacks a line
// inside it.
fn core_at(point: Point, network: Network, lines: [Isobar]) -> Core? {
  ring = try innermost_rings(lines, point).first()
  if check_by_neighbors(network, lines, ring).is_fault() { return none }

  nearest = Witness.at_station(try network.nearest(point))
  just_above = Witness { at: point, tenths: ring.level * 10 + 1 }
  is_low = votes_differ(just_above.vote(lines, ring.level), nearest.vote(lines, ring.level))
  kind = if is_low { Kind.low } else { :high }
  is_filled_in = network.reports.all(report => {
    not ring.cuts_off(report.at)
      or 0 <= (report.tenths - ring.level * 10) * kind.sign < interval * 10
  })

  if is_filled_in { Core { ring, kind } } else { none }
}

// The rings round a point that have no other line in them.
fn innermost_rings(lines: [Isobar], point: Point) -> List<Isobar> {
  lines
    .filter(line => line.is_ring() and line.cuts_off(point))
    .filter(ring => lines.all(other => other == ring or not ring.cuts_off(other.inner_point())))
}

// Away from the extreme reports, no drawing makes one place right for both a high and a low.
pub proof fn no_place_is_both(network: Network, lines: [Isobar], at: Point) {
  require every center in extremes(network.reports) {
    not at.is_within(mark_reach, center.report.at)
  }

  claim not (Mark { kind: :high, at }.is_supported(network, lines)
    and Mark { kind: :low, at }.is_supported(network, lines))
}
