// Advice on a line that fits. It goes by the sound reports' readings and winds alone.
import ./geometry { Point, length_of }
import ./isobar { Isobar, Level }
import ./network { Network }
import ./pair { Pair }
import ./passage { Passage, is_judged_at, passages_of }
import ./report { Report, Wind, inflow_degrees, knots_per_hpa_per_km }
import ./shaping { end_on_same_edges, pull_segment }

// Misses and angles are in millionths, so that a float's last digit can't decide a limit or a tie.
const million = 1_000_000
const allowed_miss = 1 * million
const allowed_angle = 35 * million

// A line is only held to winds that are this strong and this alike, and if it's this long.
const least_knots = 15
const most_degrees_apart = 60
const shortest_line = 400.0

pub type Toward = lower | higher

pub type Remedy =
  // The line should move toward this one of the two stations.
  | move(Toward)
  // It has this bearing, and should turn clockwise by this many degrees, which may be negative.
  | turn(course: Int, degrees: Int)

// A passage where a line could be better. `at` is the point where the line crosses.
pub data Place { passage: Passage, at: Point, remedy: Remedy, badness: Int }

// A tip names the lower station first, unless it says to move toward that one.
pub fn Place.first(self) -> read Report {
  if @remedy is :move(:lower) { @passage.pair.higher } else { @passage.pair.lower }
}

pub fn Place.second(self) -> read Report {
  if @remedy is :move(:lower) { @passage.pair.lower } else { @passage.pair.higher }
}

pub type Topic = spacing | wind

// All of a line's places on one topic, with the worst first.
pub data Tip { key topic: Topic, places: List<Place> } where not places.is_empty()

pub fn Tip.worst(self) -> Place { @places[0] }

spec fn Tip.is_true_of(self, network: Network, line: Isobar) -> Bool {
  every place in @places {
    place.is_judged(network, line) and place.is_worth(@topic) and @worst().ranks_before(place)
  }
}

// The place is between two neighbors where the line is judged, and has the segment that crosses.
spec fn Place.is_judged(self, network: Network, line: Isobar) -> Bool {
  is_judged_at(line, @passage.pair)
    and @passage.is_crossing_of(line)
    and @names(@passage.pair)
    and any link in network.links { network.pair(link) == @passage.pair }
}

spec fn Place.names(self, pair: Pair) -> Bool {
  (@first() == pair.lower and @second() == pair.higher)
    or (@first() == pair.higher and @second() == pair.lower)
}

// What has to be so of a place before it's worth a tip on this topic.
spec fn Place.is_worth(self, topic: Topic) -> Bool {
  apart = (@first().wind.toward - @second().wind.toward).floor_mod(360)
  match topic {
    :spacing => @remedy is :move(_) and @badness > 1_000_000
    :wind => @remedy is :turn(_, _)
      and @badness > 35_000_000
      and @first().tenths < @second().tenths
      and min(@first().wind.knots, @second().wind.knots) >= 15
      and min(apart, 360 - apart) <= 60
  }
}

spec fn Place.ranks_before(self, other: Place) -> Bool {
  if @badness != other.badness { return @badness > other.badness }
  if @first().name != other.first().name { return @first().name < other.first().name }
  @second().name <= other.second().name
}

pub fn tips_for(network: Network, line: Isobar) -> List<Tip> {
  // There's at most one tip on each topic, and spacing comes first.
  claim result.size <= 1
    or (result.size == 2 and result[0].topic == :spacing and result[1].topic == :wind)
  claim every tip in result { tip.is_true_of(network, line) }

  Topic.all.filter_map(topic => tip_on(topic, network, line))
}

fn tip_on(topic: Topic, network: Network, line: Isobar) -> Tip? {
  claim if result is some(tip) { tip.topic == topic and tip.is_true_of(network, line) }

  places = places_on(topic, network, line)
  if places.is_empty() { none } else { Tip { topic, places: worst_first(places) } }
}

fn places_on(topic: Topic, network: Network, line: Isobar) -> List<Place> {
  claim every place in result { place.is_judged(network, line) and place.is_worth(topic) }

  passages_of(network, line).filter_map(passage => match topic {
    :spacing => judge_spacing(passage, line)
    :wind => judge_wind(passage, line)
  })
}

fn worst_first(places: [Place]) -> List<Place> {
  claim is_permutation(result, places)
  claim every place in result { result[0].ranks_before(place) }

  places.sorted_by(place => (-place.badness, place.first().name[..], place.second().name[..]))
}

// The line, pulled from one of its places to where the two readings alone put its level.
pub fn respaced(line: Isobar, place: Place) -> Isobar {
  claim result.level == line.level and result.is_ring() == line.is_ring()
  claim line.is_ring() or end_on_same_edges(line, result)

  pull_segment(line, place.passage.index, place.at, place.passage.pair.place_of(line.level))
}

fn rounded(amount: F64) -> Int {
  amount.round().to_int() else panic("a miss or an angle isn't a number")
}

fn millionths(amount: F64) -> Int { rounded(amount * F64(million)) }

fn judge_spacing(passage: Passage, line: Isobar) -> Place? {
  claim if result is some(place) { place.passage == passage and place.is_worth(:spacing) }

  (pair, share) = (passage.pair, passage.share(line))
  straight = millionths(straight_estimate(pair, share) - F64(line.level))
  cubic = millionths(cubic_estimate(pair, share) - F64(line.level))
  toward: Toward = if max(straight, cubic) < -allowed_miss {
    :higher
  } else if min(straight, cubic) > allowed_miss {
    :lower
  } else {
    return none
  }

  badness = min(straight.abs(), cubic.abs())
  Place { passage, at: passage.place(line), remedy: :move(toward), badness }
}

// The estimates are of the pressure in hPa, at this share of the way from the lower station.
fn straight_estimate(pair: Pair, share: F64) -> F64 {
  (F64(pair.lower.tenths) + F64(pair.higher.tenths - pair.lower.tenths) * share) / 10.0
}

// The cubic bows away from the straight estimate by as much as each wind's slope differs from it.
fn cubic_estimate(pair: Pair, share: F64) -> F64 {
  rise = F64(pair.higher.tenths - pair.lower.tenths) / 10.0
  (at_lower, at_higher) =
    (implied_rise(pair.lower.wind, pair), implied_rise(pair.higher.wind, pair))
  bow = (at_lower - rise) * (1.0 - share) - (at_higher - rise) * share
  straight_estimate(pair, share) + bow * share * (1.0 - share)
}

// How many hPa the pressure would rise across the gap, if this wind blew all the way.
fn implied_rise(wind: Wind, pair: Pair) -> F64 {
  uphill = F64(wind.toward + inflow_degrees + 90).to_radians()
  (east, north) = (pair.higher.at.x - pair.lower.at.x, pair.lower.at.y - pair.higher.at.y)
  (F64(east) * uphill.sin() + F64(north) * uphill.cos()) * F64(wind.knots) / knots_per_hpa_per_km
}

fn judge_wind(passage: Passage, line: Isobar) -> Place? {
  require passage.pair.lower.tenths < passage.pair.higher.tenths
  claim if result is some(place) { place.passage == passage and place.is_worth(:wind) }

  (first, second) = (passage.pair.lower, passage.pair.higher)
  apart = (second.wind.toward - first.wind.toward + 180).floor_mod(360) - 180
  if min(first.wind.knots, second.wind.knots) < least_knots { return none }
  if apart.abs() > most_degrees_apart or length_of(line.points) < shortest_line { return none }

  course = try passage.course(line)
  (to_first, to_second) = (turn_onto(course, first.wind), turn_onto(course, second.wind))
  badness = millionths(min(to_first.abs(), to_second.abs()))
  if badness <= allowed_angle { return none }

  // It should run midway between the two implied isobars.
  degrees = turn_onto(course - F64(apart) / 2.0, first.wind)
  remedy = Remedy.turn(rounded(course), rounded(degrees))
  Place { passage, at: passage.place(line), remedy, badness }
}

// The least turn that lays a course along the wind's isobar, in either direction.
fn turn_onto(course: F64, wind: Wind) -> F64 {
  (F64(wind.toward + inflow_degrees) - course + 90.0).floor_mod(180.0) - 90.0
}
