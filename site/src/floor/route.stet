// The line that a belt follows across the floor.
import shading { Vec2, saturate, vec2 }
import ../rules/belt { Length }
import ./plan { Station, station_at }

// How far a belt moves in one tick.
pub const belt_speed: F32 = 0.15

// How much of the floor a belt covers, from edge to edge.
pub const track_outer_width: F32 = 3.8

// A belt ends this far from its bench, which leaves room for a bin there.
const bench_gap: F32 = 2.4

// A path that comes within `least_gap` of another bench goes round it, at the `clearance`.
const least_gap: F32 = 1.5
const clearance: F32 = 4.5

const fine_spacing: F32 = 0.1
const point_spacing: F32 = 1.5
const smoothing_rounds = 14

// The points are evenly spaced, so a share of the list is the same share of the distance.
pub type Route {
  pub readonly from: Station,
  pub readonly to: Station,
  pub readonly points: List<Vec2>,
} where points.size >= 2

// A place on a route, and the direction of travel there.
pub data Spot { at: Vec2, heading: Vec2 }

// A smooth route along a path that was drawn from one bench to another. Whatever was drawn before
// it last left the one, or after it first reached the other, is dropped.
pub fn Route.between(from: Station, to: Station, path: [Vec2]) -> Route {
  claim result.from == from and result.to == to

  var points = evenly_spaced([from.center] + path + [to.center], fine_spacing)
  for station in Station.all {
    if station != from and station != to { points = steered_round(points, station) }
  }

  end = points.find_where(point => to.covers(point, margin: bench_gap)) else panic("it ends there")
  start = points[..=end].find_last_where(point => from.covers(point, margin: bench_gap))
    else panic("it starts there")
  Route { from, to, points: smoothed(points[start..=end]) }
}

// Replaces each stretch that runs into a bench by a way round it.
fn steered_round(points: [Vec2], station: Station) -> List<Vec2> {
  var steered = List<Vec2>(), first = 0
  while first < points.size {
    var end = first
    while end < points.size and station.covers(points[end], margin: clearance) { end += 1 }
    stretch = points[first..max(end, first + 1)]
    if stretch.any(point => station.covers(point, margin: least_gap)) {
      steered.append(way_round(station, stretch[0], stretch[stretch.size - 1]))
    } else {
      steered.extend(stretch)
    }

    first += stretch.size
  }

  steered
}

// The shorter of the two ways round a bench, unless another bench stands in it.
fn way_round(station: Station, from: Vec2, to: Vec2) -> List<Vec2> {
  corners = [vec2(-1, -1), vec2(1, -1), vec2(1, 1), vec2(-1, 1), vec2(-1, -1)].map(
    side => station.center + side * (station.half + clearance)
  )
  ring = evenly_spaced(corners, fine_spacing)
  [arc(ring, from, to), arc(ring.reversed(), from, to)].min_by(
    way => (way.any(point => station_at(point) is not none), way.size)
  ) else panic("there are two")
}

// The part of a ring that leads from its nearest point to `from`, on to its nearest to `to`.
fn arc(ring: [Vec2], from: Vec2, to: Vec2) -> List<Vec2> {
  (first, last) = (nearest_in(ring, from), nearest_in(ring, to))
  List.filled_by((last - first).floor_mod(ring.size) + 1, i => ring[(first + i) % ring.size])
}

fn nearest_in(points: [Vec2], target: Vec2) -> Int {
  List.filled_by(points.size, i => i).min_by(i => (points[i] - target).length())
    else panic("there are points")
}

// Rounds off the corners, but never cuts across a bench to do so.
fn smoothed(path: [Vec2]) -> List<Vec2> {
  require not path.is_empty()

  var points = evenly_spaced(path, point_spacing)
  for _ in 0..smoothing_rounds {
    before = copy points
    for i in 1..points.size - 1 {
      eased = (before[i - 1] + before[i] * 2 + before[i + 1]) / 4
      if Station.all.any(station => station.covers(eased, margin: least_gap)) { continue }
      points[i] = eased
    }
  }

  evenly_spaced(points, point_spacing)
}

fn length_of(path: [Vec2]) -> F32 {
  var length: F32 = 0
  for i in 1..path.size { length += (path[i] - path[i - 1]).length() }
  length
}

// Points along a path, from its first to its last, that are about `spacing` apart.
fn evenly_spaced(path: [Vec2], spacing: F32) -> List<Vec2> {
  length = length_of(path)
  steps = (length / spacing).round().to_int_clamped(1, 100_000)
  var points: List<Vec2> = [path[0]], covered: F32 = 0
  for i in 1..path.size {
    span = (path[i] - path[i - 1]).length()
    while points.size < steps and F32(points.size) * length / F32(steps) < covered + span {
      points.push(
        path[i - 1].mix(path[i], (F32(points.size) * length / F32(steps) - covered) / span)
      )
    }

    covered += span
  }

  points.push(path[path.size - 1])
  points
}

pub fn Route.length(self) -> F32 { length_of(@points) }

// How long a bin takes to ride it.
pub fn Route.ticks(self) -> Length { (@length() / belt_speed).to_int_clamped(1, 100_000) }

// `share` runs from 0.0 at the supplier to 1.0 at the customer.
pub fn Route.spot(self, share: F32) -> Spot {
  place = saturate(share) * F32(@points.size - 1)
  i = place.floor().to_int_clamped(0, @points.size - 2)
  Spot {
    at: @points[i].mix(@points[i + 1], place - F32(i)),
    heading: @heading_at(i).mix(@heading_at(i + 1), place - F32(i)).normalize_or_zero(),
  }
}

fn Route.heading_at(self, i: Int) -> Vec2 {
  (@points[min(i + 1, @points.size - 1)] - @points[max(i - 1, 0)]).normalize_or_zero()
}

// The route, carried on at each end so that the belt runs under the benches.
pub fn Route.track(self) -> List<Vec2> {
  (first, last) = (@spot(0), @spot(1))
  [first.at - first.heading * 2.2] + @points + [last.at + last.heading * 2.2]
}

// Whether a point is on the belt's track. This has to agree with the picture out to the track's
// very edge, so it measures to the line that's drawn.
pub fn Route.is_on_track(self, point: Vec2) -> Bool {
  track = @track()
  for i in 1..track.size {
    if distance_to_line(track[i - 1], track[i], point) <= track_outer_width / 2 { return true }
  }

  false
}

fn distance_to_line(from: Vec2, to: Vec2, point: Vec2) -> F32 {
  heading = (to - from).normalize_or_zero()
  along = min(max((point - from).dot(heading), 0), (to - from).length())
  (from + heading * along - point).length()
}

// This measures only to the route's points, and leaves out the track's ends under the benches. The
// points are close together, so that's near enough for a touch that has missed every track.
pub fn Route.rough_distance_to(self, point: Vec2) -> F32 {
  var nearest = (@points[0] - point).length()
  for other in @points { nearest = min(nearest, (other - point).length()) }
  nearest
}
