// Advice on a line that fits. It goes by the sound reports' readings and winds alone.
import ./geometry { Point, length_of }
import ./isobar { Isobar, Level }
import ./missing { Gap }
import ./network { Network }
import ./passage { Passage, passages_of }
import ./report { Report, Wind }

// Misses and angles are in millionths, so that a float's last digit can't decide a limit or a tie.
const million = 1_000_000
const allowed_miss = 1 * million
const allowed_angle = 35 * million

// A line is only held to winds that are this strong and this alike, and if it's this long.
const least_knots = 15
const most_degrees_apart = 60
const shortest_line = 400.0

// A wind implies an isobar this many degrees clockwise of its arrow, and a slope across that.
const isobar_turn = 15
const knots_per_hpa_per_km = 1300.0

pub type Remedy =
  // The line should move from the place's first station toward its second.
  | move
  // It has this bearing, and should turn clockwise by this many degrees, which may be negative.
  | turn(course: F64, degrees: F64)

// Where a line could be better. The stations are in the order that the tip names them.
pub data Place { at: Point, first: Report, second: Report, remedy: Remedy, badness: Int }

pub type Topic = spacing | wind

// All of a line's places on one topic, with the worst first.
pub data Tip { key topic: Topic, places: List<Place> } where not places.is_empty()

pub fn Tip.worst(self) -> Place { @places[0] }

pub fn tips_for(network: Network, line: Isobar) -> List<Tip> {
  passages = passages_of(network, line)
  spacing = passages.filter_map(passage => judge_spacing(passage, line))
  wind = passages.filter_map(passage => judge_wind(passage, line))
  [tip_of(:spacing, spacing), tip_of(:wind, wind)].filter_map(tip => tip)
}

fn tip_of(topic: Topic, places: [Place]) -> Tip? {
  if places.is_empty() { return none }
  Tip {
    topic,
    places: places.sorted_by(
      place => (-place.badness, place.first.name[..], place.second.name[..])
    ),
  }
}

fn millionths(amount: F64) -> Int {
  (amount * F64(million)).round().to_int() else panic("a miss or an angle isn't a number")
}

fn judge_spacing(passage: Passage, line: Isobar) -> Place? {
  (gap, share) = (passage.gap, passage.share(line))
  straight = millionths(straight_estimate(gap, share) - F64(line.level))
  cubic = millionths(cubic_estimate(gap, share) - F64(line.level))
  (first, second) = if max(straight, cubic) < -allowed_miss {
    (gap.lower, gap.higher)
  } else if min(straight, cubic) > allowed_miss {
    (gap.higher, gap.lower)
  } else {
    return none
  }

  badness = min(straight.abs(), cubic.abs())
  Place { at: passage.place(line), first, second, remedy: :move, badness }
}

// The estimates are of the pressure in hPa, at this share of the way from the lower station.
fn straight_estimate(gap: Gap, share: F64) -> F64 {
  (F64(gap.lower.tenths) + F64(gap.higher.tenths - gap.lower.tenths) * share) / 10.0
}

// The cubic bows away from the straight estimate by as much as each wind's slope differs from it.
fn cubic_estimate(gap: Gap, share: F64) -> F64 {
  rise = F64(gap.higher.tenths - gap.lower.tenths) / 10.0
  (at_lower, at_higher) = (implied_rise(gap.lower.wind, gap), implied_rise(gap.higher.wind, gap))
  bow = (at_lower - rise) * (1.0 - share) - (at_higher - rise) * share
  straight_estimate(gap, share) + bow * share * (1.0 - share)
}

// How many hPa the pressure would rise across the gap, if this wind blew all the way.
fn implied_rise(wind: Wind, gap: Gap) -> F64 {
  uphill = F64(wind.toward + isobar_turn + 90).to_radians()
  (east, north) = (gap.higher.at.x - gap.lower.at.x, gap.lower.at.y - gap.higher.at.y)
  (F64(east) * uphill.sin() + F64(north) * uphill.cos()) * F64(wind.knots) / knots_per_hpa_per_km
}

fn judge_wind(passage: Passage, line: Isobar) -> Place? {
  (first, second) = (passage.gap.lower, passage.gap.higher)
  apart = (second.wind.toward - first.wind.toward + 180).floor_mod(360) - 180
  if min(first.wind.knots, second.wind.knots) < least_knots { return none }
  if apart.abs() > most_degrees_apart or length_of(line.points) < shortest_line { return none }

  course = try passage.course(line)
  (to_first, to_second) = (turn_onto(course, first.wind), turn_onto(course, second.wind))
  badness = millionths(min(to_first.abs(), to_second.abs()))
  if badness <= allowed_angle { return none }

  // It should run midway between the two implied isobars.
  degrees = turn_onto(course - F64(apart) / 2.0, first.wind)
  Place { at: passage.place(line), first, second, remedy: :turn(course, degrees), badness }
}

// The least turn that lays a course along the wind's isobar, in either direction.
fn turn_onto(course: F64, wind: Wind) -> F64 {
  (F64(wind.toward + isobar_turn) - course + 90.0).floor_mod(180.0) - 90.0
}
