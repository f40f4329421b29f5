// The line that a belt follows across the floor.
import shading { Vec2, saturate, vec2 }
import ../rules/belt { Length }
import ./plan { Station }

// How far a belt moves in one tick.
pub const belt_speed: F32 = 0.15

// A belt ends this far from its bench, which leaves room for a bin there.
const bench_gap: F32 = 2.4
const clearance: F32 = 4.5
const point_spacing: F32 = 1.5
const smoothing_rounds = 14

// The points are evenly spaced, so a share of the list is the same share of the distance.
pub type Route {
  pub readonly from: Station,
  pub readonly to: Station,
  pub readonly points: List<Vec2>,
} where points.size >= 2

// A place on a route, and the direction of travel there.
pub data Spot { at: Vec2, heading: Vec2 }

// A smooth route along a path that was drawn from one bench to another. Whatever was drawn before
// it last left the one, or after it first reached the other, is dropped.
pub fn Route.between(from: Station, to: Station, path: [Vec2]) -> Route {
  claim result.from == from and result.to == to

  points = evenly_spaced([from.center] + path + [to.center], 0.1)
  end = points.find_where(point => to.covers(point, margin: bench_gap)) else panic("it ends there")
  start = points[..=end].find_last_where(point => from.covers(point, margin: bench_gap))
    else panic("it starts there")
  var kept = List<Vec2>()
  kept.extend(points[start..=end])
  for station in Station.all {
    if station != from and station != to { steer_round(edit kept, station) }
  }

  Route { from, to, points: smoothed(kept) }
}

// Pushes each stretch that runs into a bench out to the nearer side of it.
fn steer_round(edit points: List<Vec2>, station: Station) {
  var first = 1
  while first < points.size - 1 {
    var end = first
    while end < points.size - 1 and station.covers(points[end], margin: clearance) { end += 1 }
    if points[first..end].any(point => station.covers(point, margin: 1.5)) {
      side = (points[end] - points[first - 1]).perpendicular().normalize() else vec2(0, 1)
      step = side * (if side.dot(points[first] - station.center) < 0 { -0.1 } else { 0.1 })
      for edit point in points[first..end] {
        while station.covers(point, margin: clearance) { point += step }
      }
    }

    first = end + 1
  }
}

fn smoothed(path: [Vec2]) -> List<Vec2> {
  require not path.is_empty()

  var points = evenly_spaced(path, point_spacing)
  for _ in 0..smoothing_rounds {
    before = copy points
    for i in 1..points.size - 1 {
      points[i] = (before[i - 1] + before[i] * 2 + before[i + 1]) / 4
    }
  }

  evenly_spaced(points, point_spacing)
}

fn length_of(path: [Vec2]) -> F32 {
  var length: F32 = 0
  for i in 1..path.size { length += (path[i] - path[i - 1]).length() }
  length
}

// Points along a path, from its first to its last, that are about `spacing` apart.
fn evenly_spaced(path: [Vec2], spacing: F32) -> List<Vec2> {
  length = length_of(path)
  steps = (length / spacing).round().to_int_clamped(1, 100_000)
  var points: List<Vec2> = [path[0]], covered: F32 = 0
  for i in 1..path.size {
    span = (path[i] - path[i - 1]).length()
    while points.size < steps and F32(points.size) * length / F32(steps) < covered + span {
      points.push(
        path[i - 1].mix(path[i], (F32(points.size) * length / F32(steps) - covered) / span)
      )
    }

    covered += span
  }

  points.push(path[path.size - 1])
  points
}

pub fn Route.length(self) -> F32 { length_of(@points) }

// How long a bin takes to ride it.
pub fn Route.ticks(self) -> Length { (@length() / belt_speed).to_int_clamped(1, 100_000) }

// `share` runs from 0.0 at the supplier to 1.0 at the customer.
pub fn Route.spot(self, share: F32) -> Spot {
  place = saturate(share) * F32(@points.size - 1)
  i = place.floor().to_int_clamped(0, @points.size - 2)
  Spot {
    at: @points[i].mix(@points[i + 1], place - F32(i)),
    heading: @heading_at(i).mix(@heading_at(i + 1), place - F32(i)).normalize_or_zero(),
  }
}

fn Route.heading_at(self, i: Int) -> Vec2 {
  (@points[min(i + 1, @points.size - 1)] - @points[max(i - 1, 0)]).normalize_or_zero()
}

pub fn Route.distance_to(self, point: Vec2) -> F32 {
  var nearest = (@points[0] - point).length()
  for other in @points { nearest = min(nearest, (other - point).length()) }
  nearest
}
